.damage { display: flex; flex-wrap: wrap; align-items: baseline; justify-content: space-between; gap: .25rem 1rem; margin: 0 0 .75rem; overflow-wrap: anywhere; }
.damage p { margin: 0; }
