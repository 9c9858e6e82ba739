.purse { margin-block: .85rem; }
.bar { position: relative; display: flex; height: 1.25rem; margin-block: .55rem .4rem; overflow: hidden; border-radius: 5px; background: color-mix(in srgb, #17a2a0 22%, transparent); }
.bar span { background: var(--ink); }
.bar .excess { position: absolute; inset: 0 0 0 auto; border-left: 2px solid var(--foreground); background: repeating-linear-gradient(135deg, #a11 0 3px, transparent 3px 7px); }
.outcome { margin-top: .55rem; padding: .35rem .7rem; border-radius: 6px; background: var(--success-soft); color: var(--success); font-weight: 600; }
.outcome.deficit { background: var(--warning-soft); color: var(--warning); }
.outcome.overdrawn { background: var(--destructive-soft); color: var(--destructive); }
