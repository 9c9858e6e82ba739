.toolbar { --gap: .4rem; }
.toolbar > button { border-color: transparent; background: #ffffff1f; color: white; }
.toolbar > button:hover:enabled { background: #ffffff38; }
.toolbar > button:disabled { opacity: .45; }
.toolbar > button:focus-visible { outline-color: white; }

@media (width < 36rem) {
  .toolbar, .toolbar > button:not(.icon) { flex: 1 1 auto; }
}
