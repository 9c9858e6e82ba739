label { margin-top: 1rem; }
.when { display: grid; grid-template-columns: 1fr 1fr; gap: .75rem; }
.loss { margin-top: 1rem; }
.loss b { font-family: var(--font-heading); font-size: 1.8rem; }
.fall-notice { display: flex; flex-wrap: wrap; align-items: baseline; justify-content: space-between; gap: .25rem 1rem; margin: 0 0 .75rem; padding: .5rem 1.15rem; border: 1px solid var(--warning-mark); border-radius: 10px; background: var(--warning-soft); color: var(--warning); font-weight: 600; }
