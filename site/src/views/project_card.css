article { outline: none; }
dl { display: grid; grid-template-columns: 1fr auto; gap: .05rem .5rem; margin: 0 0 auto; font-size: .8rem; }
dt { color: var(--foreground); font-weight: 400; }
dd { margin: 0; font-variant-numeric: tabular-nums; font-weight: 600; text-align: end; }
.payment { display: flex; align-items: center; justify-content: space-between; gap: .5rem; margin-top: .2rem; padding-top: .45rem; border-top: 1px solid var(--border); }
.progress { display: flex; justify-content: space-between; align-items: baseline; gap: .5rem; }
