.refused-figures { display: grid; gap: .25rem; margin: 0 0 .75rem; }
p { margin: 0; }
