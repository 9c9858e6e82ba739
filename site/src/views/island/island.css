svg { display: block; width: 100%; }
.district { cursor: pointer; }
.sign rect { fill: #ffffffe0; }
.sign text { fill: var(--deep-sea); font-size: 12px; font-weight: 700; text-anchor: middle; }
.district:hover .sign rect { stroke: var(--deep-sea); stroke-width: 1.5; }
.selected .sign rect { fill: var(--deep-sea); }
.selected .sign text { fill: white; }

/* A building that hasn't been started is a pale shape of what could stand there. */
[class^=stage-] { transition: opacity .4s; }
.stage-proposed, .stage-waiting { opacity: .35; filter: brightness(0) invert(1); }
.stage-building { opacity: .6; }
