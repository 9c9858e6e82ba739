label { margin-top: 1rem; }
input[type=range] { width: 100%; }
.when { display: grid; grid-template-columns: 1fr 1fr; gap: .75rem; }
.loss { margin-top: 1rem; }
.loss b { font-family: var(--font-heading); font-size: 1.8rem; }
