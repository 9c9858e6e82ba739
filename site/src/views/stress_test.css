.stress-test { display: grid; grid-template-columns: minmax(0, 1fr) minmax(0, 2fr); gap: 1rem; }
label { margin-top: .9rem; }

@media (width < 60rem) {
  .stress-test { grid-template-columns: minmax(0, 1fr); }
}
