.app { display: grid; gap: 1rem; max-width: 110rem; margin-inline: auto; padding: 1rem 1.25rem 2rem }
main { display: grid; gap: 1rem }
