.stress-test { display: grid; grid-template-columns: minmax(0, 1fr) minmax(0, 2fr); gap: 1rem; }

@media (width < 60rem) {
  .stress-test { grid-template-columns: minmax(0, 1fr); }
}
