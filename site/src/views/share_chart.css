svg { display: block; width: 100%; margin-block: .6rem .4rem; }
text { text-anchor: middle; }
.band { fill: var(--ink); stroke: var(--card); stroke-width: 1; }
.band.ink-short { fill-opacity: .2; stroke: var(--ink); stroke-width: 2; stroke-dasharray: 4 3; }
.share { fill: var(--primary-text); font-size: 16px; font-weight: 700; }
.share.negative { fill: var(--destructive); }
.year { fill: var(--muted-foreground); font-size: 13px; }
.share-list { display: grid; grid-template-columns: repeat(auto-fill, minmax(9.5rem, 1fr)); gap: .1rem .5rem; margin: 0 0 .6rem; padding: 0; list-style: none; }
.share-list li { margin: 0; }
.under-way { margin: .6rem 0 0; }

@media (prefers-reduced-motion: no-preference) {
  .band { transition: y .2s, height .2s; }
}

@media (width < 60rem) {
  .share { font-size: 20px; }
  .year { font-size: 16px; }
}
