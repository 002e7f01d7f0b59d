// The sea, the land and the ship, which lie under the map's pins.

const coast = "M132 300C150 280 150 250 132 232C118 220 84 226 76 200C68 172 100 160 106 132"
  + "C110 100 140 86 176 90C200 92 206 60 246 60C296 60 310 80 352 66C400 50 452 40 484 72"
  + "C508 98 494 126 522 150C556 178 556 212 520 230C486 246 480 276 446 304"
  + "C420 326 384 324 356 348C334 366 304 350 282 344C262 340 244 352 216 342"
  + "C184 330 150 330 132 300z"

const waves = [(40, 70), (96, 42), (24, 132), (548, 60), (556, 276), (176, 386), (500, 310)]
const peaks = [(276, 148), (384, 124), (376, 226), (304, 186), (344, 200)]

pub view Scenery() {
  <rect y="10" width="600" height="400" fill="#4db6c6"/>
  <g stroke-linejoin="round" stroke-linecap="round">
    <path d={coast} stroke="#6ac8cf" stroke-width="76"/>
    <path d={coast} stroke="#9de0d9" stroke-width="40"/>
    <path d={coast} fill="#b9d98c" stroke="#fbeab9" stroke-width="14"/>
    <path d={coast} fill="#9fcb7c" transform="translate(112 52) scale(0.7)"/>
    <path d={coast} fill="#86bb70" transform="translate(212 86) scale(0.42)"/>
    <path d="M420 160q-18 28 2 48t2 40t26 48" fill="none" stroke="#6ac8cf" stroke-width="5"/>
    for i, (x, y) in waves key i {
      <path d="M{x} {y}q5 -5 10 0t10 0t10 0" fill="none" stroke="#bdeeea" stroke-width="2"/>
    }
  </g>
  for i, (x, y) in peaks key i {
    <path d="M{x - 20} {y}l20 -28l20 28z" fill="#6aa565"/>
    <path d="M{x + 5} {y}l-5 -28l20 28z" fill="#538f59"/>
  }
  <Ship/>
  <text
    x="576"
    y="386"
    text-anchor="end"
    font-family="Georgia, serif"
    font-size="32"
    font-style="italic"
    fill="#0b4a55"
  >
    "St. Odile"
  </text>
}

view Ship() {
  <path d="M134 296l-34 36" stroke="#8a6238" stroke-width="8" stroke-linecap="round"/>
  <g transform="translate(18 312)">
    <path d="M56 2h13l-2 12h-13z" fill="#e8604c"/>
    <path d="M30 13h52v10h8v12h-74l6-12h5z" fill="white"/>
    <path d="M34 19h44M26 29h60" stroke="#1f3f8f" stroke-width="3" stroke-dasharray="4 3"/>
    <path d="M0 34h100l-5 17h-81z" fill="#1f3f8f"/>
  </g>
}
