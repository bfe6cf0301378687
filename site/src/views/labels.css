.lab { white-space: nowrap }
.lab::before {
  content: "";
  display: inline-block;
  width: 0.7em;
  height: 0.7em;
  margin-inline-end: 0.45em;
  border-radius: 3px;
  background: var(--lab);
}

/* A name may be one long word. The least width keeps ordinary names from being broken. */
.row-link { min-width: 7.5em; font-weight: 600; overflow-wrap: anywhere; text-align: start; white-space: normal }
