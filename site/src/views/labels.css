.lab { white-space: nowrap }
.lab::before {
  content: "";
  display: inline-block;
  width: 0.7em;
  height: 0.7em;
  margin-inline-end: 0.45em;
  border-radius: 3px;
  background: var(--lab);
}

.row-link { font-weight: 600; text-align: start; white-space: normal }
