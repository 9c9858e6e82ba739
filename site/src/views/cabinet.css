.introduction { display: flex; flex-wrap: wrap; align-items: center; justify-content: space-between; gap: .25rem 1rem; margin: -.25rem .25rem .7rem; }
.introduction p { margin: 0; }
.introduction a { display: flex; align-items: center; gap: 3px; font-weight: 600; }
.score { margin-inline-start: .35rem; }
.pip { width: .7rem; height: .7rem; }
.pip, .mark { border: 1.5px solid var(--input); border-radius: 50%; }
.pip.met, .met .mark { border-color: var(--success-mark); background: var(--success-mark); color: var(--card); }

.cabinet { align-self: start; }
ul { margin: .75rem 0 0; padding: 0; list-style: none; }
li { display: flex; align-items: center; gap: .8rem; margin: 0; padding-block: .6rem; border-top: 1px solid var(--border); }
li p { margin: 0; }
.mark { display: grid; flex: none; place-items: center; width: 1.6rem; height: 1.6rem; }
