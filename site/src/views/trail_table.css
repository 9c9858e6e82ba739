.cost { display: block; min-width: 3.4rem; padding: .1rem .45rem; margin-inline: -.45rem; border-radius: 5px; background: color-mix(in srgb, var(--ink) 20%, transparent); }
.cost.chosen { box-shadow: inset 0 0 0 1.5px var(--ink); font-weight: 700; }
.cost.gain { background: var(--success-soft); color: var(--success); }

@media (width < 36rem) {
  .cost { min-width: 2.4rem; margin-inline: -.15rem; padding-inline: .15rem; }
}
