.swatch { display: inline-block; flex: none; width: .7em; height: .7em; margin-inline-end: .45em; border-radius: 2px; background: var(--ink); }
.gridline line { stroke: var(--border); }
.gridline.zero line { stroke: var(--muted-foreground); }
.gridline text { fill: var(--muted-foreground); font-size: 12px; text-anchor: end; }
