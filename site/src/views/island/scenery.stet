// The parts of the island's picture that no budget changes. The picture is 600 wide and 350 high.

const palms = [
  (52, 192), (66, 180), (252, 176), (338, 186), (196, 206), (490, 186), (505, 198), (382, 208),
  (192, 286), (208, 294), (372, 288), (580, 116),
]

const waves = [(28, 104), (470, 92), (566, 178), (14, 326), (478, 330), (552, 318), (260, 342)]

pub view Scenery() {
  <rect width="600" height="72" fill="#cdeef2"/>
  <circle cx="372" cy="30" r="15" fill="#ffe08a"/>
  <path d="M372 42a8 8 0 0 1 9-9a11 11 0 0 1 21-1a8 8 0 0 1 12 10z" fill="white"/>
  <path d="M226 30a7 7 0 0 1 8-8a9 9 0 0 1 17 0a7 7 0 0 1 10 8z" fill="white"/>
  <rect y="68" width="600" height="282" fill="#1583a3"/>
  for i, (x, y) in waves key i {
    <path d="M{x} {y}q5-4 10 0t10 0" fill="none" stroke="#7fd0de" stroke-linecap="round"/>
  }

  // The wide stroke round each shore is its lagoon.
  <ellipse cx="552" cy="118" rx="40" ry="15" stroke="#4fc4c9" stroke-width="18"/>
  <Shore stroke="#4fc4c9" stroke-width="34"/>
  <Shore stroke="#b5ece4" stroke-width="8"/>
  <Shore fill="#f3dfae"/>
  <ellipse cx="552" cy="118" rx="40" ry="15" fill="#f3dfae"/>
  <ellipse cx="553" cy="116" rx="31" ry="9" fill="#8cc678"/>
  <Shore fill="#8cc678" transform="translate(11 11) scale(.96 .925)"/>
  <path
    d="M72 198Q170 172 240 184T360 192T486 206M196 184Q186 230 204 268M364 193Q376 230 362 268"
    fill="none"
    stroke="#e9dcae"
    stroke-width="5"
    stroke-linecap="round"
  />

  <path
    d="M228 138Q262 100 276 52L286 44L296 56L306 52Q318 104 352 138Q290 162 228 138"
    fill="#4c9a63"
  />
  <path d="M286 44L296 56L306 52Q318 104 352 138Q326 149 298 150Q304 100 286 44" fill="#357a55"/>
  for i, (x, y) in palms key i { <Palm x={x} y={y}/> }
}

view Shore(...path) {
  <path
    d="M30 214C26 150 70 112 150 108S330 100 420 110S522 168 524 214S478 298 400 304S300 320 220 314S36 300 30 214Z"
    ...
  />
}

view Palm(x: Int, y: Int) {
  <g transform="translate({x} {y})" fill="none" stroke-linecap="round">
    <path d="M0 0Q-2-10 2-20" stroke="#8a6239" stroke-width="2"/>
    <path
      d="M2-20q-7-3-11 3M2-20q7-3 11 3M2-20q-3-7-9-6M2-20q4-7 9-5"
      stroke="#22704a"
      stroke-width="3"
    />
  </g>
}

pub view TunaBoat(x: Int, y: Int) {
  <g class="tuna-boat" transform="translate({x} {y})">
    <path d="M-5-4v-5h7v5M5-4v-10" fill="white" stroke="#0a3c4c" stroke-width=".8"/>
    <path d="M-11-4H12L8 2H-9Z" fill="#0a3c4c"/>
  </g>
}
