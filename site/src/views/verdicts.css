.verdicts { grid-column: 1 / -1; outline: none; }
.actions { display: flex; justify-content: end; gap: .25rem; }
