@import "stet/look";

@palette { color: #0b7a80 }

:root {
  --font-heading: "Iowan Old Style", "Palatino Linotype", Georgia, "Liberation Serif", serif;
  --sand: light-dark(#f6f1e7, #091215);
  --deep-sea: #0a3c4c;
  --gutter: max(.75rem, 2vw, (100vw - 82rem) / 2);
}

html, body { background: var(--sand); }
main { padding: 1rem var(--gutter) 3rem; }

.ink-free { --ink: #17a2a0; }
.ink-staff { --ink: #5f6fd3; }
.ink-buildings { --ink: #eaa92f; }
.ink-upkeep { --ink: #e2704f; }
.ink-interest { --ink: #96467f; }
.ink-short { --ink: var(--destructive); }

.masthead { display: flex; flex-wrap: wrap; align-items: center; gap: .6rem .9rem; padding: .8rem var(--gutter); background: var(--deep-sea); color: white; }
.masthead > svg { width: 2.2rem; height: 2.2rem; color: #f6d58a; }
.masthead hgroup { flex: 1 1 16rem; }
.masthead h1 { font-size: 1.55rem; line-height: 1.15; }
.masthead hgroup p { margin: 0; color: #b9dde2; }
.masthead [role=tablist] { gap: 0; margin: 0 .6rem 0 0; padding: 3px; border: 0; border-radius: 99px; background: #00000040; box-shadow: none; }
.masthead [role=tab] { height: auto; margin: 0; padding: .35rem .95rem; border: 0; border-radius: 99px; box-shadow: none; color: white; font-weight: 600; }
.masthead [role=tab]::after { content: none; }
.masthead [role=tab][aria-selected=true] { background: #f6d58a; color: var(--deep-sea); }

.panel { min-width: 0; padding: 1rem 1.15rem; border: 1px solid var(--border); border-radius: 12px; background: var(--card); }
.panel h2 { margin: 0; font-family: var(--font-heading); font-size: 1.35rem; letter-spacing: 0; }
.panel h2 + p { margin-top: .1rem; }
.legend { display: flex; flex-wrap: wrap; gap: .15rem 1rem; margin: 0; padding: 0; list-style: none; font-size: .82rem; }
.legend li { margin: 0; overflow-wrap: anywhere; }

/* These are tabs that each show a name over an amount. */
.tiles { display: flex; gap: .35rem; border: 0; box-shadow: none; }
.tiles [role=tab] { display: grid; flex: 1 1 0; align-content: start; justify-items: center; gap: 0; min-width: 0; height: auto; margin: 0; padding: .35rem .15rem; border: 0; border-radius: 8px; background: var(--secondary); box-shadow: none; color: var(--foreground); line-height: 1.3; white-space: normal; }
.tiles [role=tab]::after { content: none; }
.tiles [role=tab]:hover { background: var(--accent); }
.tiles [role=tab][aria-selected=true] { background: var(--selected); box-shadow: inset 0 0 0 2px var(--primary-text); }
.tiles.quiet { gap: 0; border-bottom: 1px solid var(--border); }
.tiles.quiet [role=tab] { border-radius: 8px 8px 0 0; }
.tiles.quiet [role=tab]:not(:hover, [aria-selected=true]) { background: none; }
.tiles.quiet [role=tab][aria-selected=true] { box-shadow: inset 0 -2px var(--primary-text); }
[role=tabpanel] { padding: 0; }

.levers { display: grid; grid-template-columns: 1fr 1fr; gap: .6rem; margin-top: .75rem; }
.lever { display: flex; flex-direction: column; gap: .3rem; min-width: 0; padding: .6rem .75rem; border-radius: 8px; background: color-mix(in srgb, var(--ink) 9%, transparent); }
.lever header { display: flex; align-items: baseline; justify-content: space-between; gap: .5rem; }
.lever h3 { font: 700 1em var(--font-sans); }
.lever p { margin: 0; font-size: .8rem; }
.lever input { width: 100%; margin: 0; }

@media (width < 36rem) {
  .masthead [role=tablist] { flex: 1 0 100%; margin: 0; }
  .masthead [role=tab] { flex: 1 1 auto; justify-content: center; padding-inline: .5rem; }
  .panel { padding: .8rem .7rem; }
  .panel .amounts table { font-size: .75rem; }
  .panel .amounts tr > :first-child { min-width: 6rem; }
  .panel .amounts tr > :not(:first-child) { padding-inline: .2rem; }
  .tiles [role=tab] { font-size: .78rem; }
  .tiles [role=tab] small { font-size: .7rem; }
  .levers { grid-template-columns: 1fr; }
}

.panel tr { --row-background: var(--card); }
.panel thead th { background: var(--card); }
.panel .amounts { margin-top: .75rem; font-variant-numeric: tabular-nums; }
.panel .amounts :is(td, th) { height: auto; padding-block: .3rem; white-space: nowrap; }
.panel .amounts tr > :first-child { min-width: 8.5rem; white-space: normal; }
