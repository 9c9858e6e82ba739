.plot { display: block; width: 100%; margin-block: .6rem .3rem; }
.overdraft { fill: var(--destructive-soft); opacity: .7; }
.overdrawn { fill: var(--destructive); font-size: 13px; font-weight: 600; }
.year { fill: var(--muted-foreground); font-size: 13px; text-anchor: middle; }
.sample { display: inline-block; width: 22px; margin-inline-end: .5em; }
.series line { stroke: currentColor; stroke-width: 3; }
.series circle { fill: currentColor; }

.color-0 { color: var(--foreground); }
.color-1 { color: #eaa92f; }
.color-2 { color: #5f6fd3; }
.color-3 { color: #17a2a0; }
.color-4 { color: #d6559b; }
.color-5 { color: #7aa22b; }
.color-6 { color: #e2704f; }
.color-7 { color: #4aa8e8; }
