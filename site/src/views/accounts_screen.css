.accounts-screen { display: grid; grid-template-columns: minmax(0, 1.8fr) minmax(0, 1fr); align-items: start; gap: 1rem; }
label, .note { margin-top: .6rem; }
.line-item, .line-rounding { display: block; padding-inline-start: .9rem; font-weight: 400; }
.ledger :global(tr:has(.line-rounding) span) { color: var(--muted-foreground); font-style: italic; }
.ledger :global(tr:has(.line-total, .line-balance) span) { font-weight: 700; }
.ledger :global(tr:has(.line-total)) { --row-background: var(--selected); }
.sums { display: grid; grid-template-columns: auto 1fr; align-items: baseline; gap: .4rem 1.5rem; margin-top: .75rem; font-variant-numeric: tabular-nums; }
.sums dd { margin: 0; }
ul { margin-top: .6rem; padding-inline-start: 1.1rem; }
li + li { margin-top: .4rem; }

@media (width < 60rem) {
  .accounts-screen { grid-template-columns: minmax(0, 1fr); }
}
