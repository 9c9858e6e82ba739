.plan-screen { display: grid; grid-template-columns: minmax(0, 1.2fr) minmax(0, 1fr); gap: 1rem; }
.outlook { display: grid; grid-template-rows: auto 1fr; gap: 1rem; min-width: 0; }

@media (width < 60rem) {
  .plan-screen { grid-template-columns: minmax(0, 1fr); }
  .outlook { order: -1; grid-template: auto / repeat(auto-fit, minmax(min(20rem, 100%), 1fr)); }
}
