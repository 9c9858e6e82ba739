.panel.postcard { position: relative; display: grid; align-content: end; overflow: hidden; padding: 0; background: #cdeef2; }
header { position: absolute; inset: .7rem .8rem auto 1.15rem; display: flex; align-items: center; justify-content: space-between; }
h2 { color: var(--deep-sea); }

@media (width < 36rem) {
  header { position: static; padding: .6rem .7rem 0; }
}
