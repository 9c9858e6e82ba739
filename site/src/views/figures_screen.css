.figures-screen { display: grid; grid-template-columns: minmax(0, 1fr); gap: 1rem; }
.reserve { display: grid; grid-template-columns: auto 1fr; gap: 1rem; max-width: 24rem; margin-top: .9rem; }
header + p { margin-top: .35rem; }
.reserve p { margin: 0; }
.panel :global(table) { margin-top: .5rem; }
.ministries :global(table) { max-width: 34rem; }
.panel :global(tbody .wrap) { min-width: 0; }
.free { font-variant-numeric: tabular-nums; }

@media (width > 48rem) {
  .panel :global(tbody :is(td, th)) { height: auto; padding: .45rem .25rem .05rem; vertical-align: baseline; }
  .panel :global(thead th) { padding-inline: .25rem; white-space: normal; }
}

@media (width <= 48rem) {
  .reserve { grid-template-columns: 6.75rem 1fr; align-items: start; }
  .panel :global(tbody td) { align-items: baseline; }
}
