@import "stet/look";

@palette { color: #0b7a80; gray: warm }

:root {
  --font-heading: "Iowan Old Style", "Palatino Linotype", Georgia, "Liberation Serif", serif;
  --sand: light-dark(#f6f1e7, #12191c);
  --deep-sea: #0a3c4c;
  --gutter: max(.75rem, 2vw, (100vw - 82rem) / 2);
}

body { background: var(--sand); }
main { padding: 1rem var(--gutter) 3rem; }

.ink-free { --ink: #17a2a0; }
.ink-staff { --ink: #5f6fd3; }
.ink-buildings { --ink: #eaa92f; }
.ink-upkeep { --ink: #e2704f; }
.ink-interest { --ink: #96467f; }
.ink-short { --ink: var(--destructive); }

.masthead { display: flex; flex-wrap: wrap; align-items: center; gap: .6rem .9rem; padding: .8rem var(--gutter); background: var(--deep-sea); color: white; }
.masthead > svg { width: 2.2rem; height: 2.2rem; color: #f6d58a; }
.masthead hgroup { flex: 1 1 16rem; }
.masthead h1 { font-size: 1.55rem; line-height: 1.15; }
.masthead hgroup p { margin: 0; color: #b9dde2; }

.panel { min-width: 0; padding: 1rem 1.15rem; border: 1px solid var(--border); border-radius: 12px; background: var(--card); }
.panel h2 { font-size: 1.25rem; }
.legend { display: flex; flex-wrap: wrap; gap: .15rem 1rem; margin: 0; padding: 0; list-style: none; font-size: .82rem; }
.legend li { margin: 0; }
