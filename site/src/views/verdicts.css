.verdicts { grid-column: 1 / -1; outline: none; }
.other-figures { display: block; font-weight: 400; }
.actions { display: flex; justify-content: end; gap: .25rem; }

/* On one line, the headings would push Open and Delete out of a small laptop's window. */
.verdicts :global(thead :is(th, th > button)) { height: auto; padding-block: .15rem; white-space: normal; text-align: end; vertical-align: bottom; }
.verdicts :global(thead th:first-child) { text-align: start; }
