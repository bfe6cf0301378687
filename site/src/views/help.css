h2 { outline: none }
ol { display: grid; gap: 0.375rem; margin: 0.75rem 0; padding-inline-start: 1.25rem }
p { margin-bottom: 0.75rem }
