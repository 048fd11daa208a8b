// The square from above, in meters. What affects the sound is drawn from the rules' own figures.
import ./rules/square { arcade_line, depth, fountain, fountain_reach, tower, width }

pub view Scenery() {
  <defs>
    <pattern id="cobbles" width="4" height="4" patternUnits="userSpaceOnUse">
      <path class="joints" d="M 0 2 a 2 1.6 0 0 1 4 0 M -2 4 a 2 1.6 0 0 1 4 0 a 2 1.6 0 0 1 4 0"/>
    </pattern>
    <radialGradient id="spray">
      <stop offset="0.2" stop-color="#6fb8e6" stop-opacity="0.5"/>
      <stop offset="1" stop-color="#6fb8e6" stop-opacity="0.06"/>
    </radialGradient>
    <radialGradient id="lamplight">
      <stop offset="0" stop-color="#ffd27a" stop-opacity="0.4"/>
      <stop offset="1" stop-color="#ffd27a" stop-opacity="0"/>
    </radialGradient>
  </defs>
  <rect class="streets" x="-8" y="-22" width="116" height="106"/>
  <rect class="paving" x="-2" y="-2" width={width + 4} height={depth + 4}/>
  <rect fill="url(#cobbles)" x="-2" y="-2" width={width + 4} height={depth + 4}/>
  <Houses/>
  <Fountain/>
  <Arcade/>
  <Tower/>
  for y in [30, 42, 54] {
    <circle class="tree" cx="12" cy={y} r="4.6"/>
    <circle class="treetop" cx="11" cy={y - 1} r="2.8"/>
  }
}

view Houses() {
  for x in [-7, 5, 17, 29, 60, 72, 84, 96] {
    <Roof x={x} y={-20 + x.floor_mod(5)} across={11} down={17 - x.floor_mod(5)}/>
  }
  for y in [0, 16, 32, 48, 64] {
    <Roof x={-13} y={y} across={10} down={15}/>
    <Roof x={103} y={y} across={10} down={15}/>
  }
}

view Roof(x: Int, y: Int, across: Int, down: Int) {
  <rect
    class="roof"
    class.slate={(x + y / 16).floor_mod(5) < 2}
    x={x}
    y={y}
    width={across}
    height={down}
  />
  <rect class="shade" x={F64(x) + F64(across) / 2.0} y={y} width={F64(across) / 2.0} height={down}/>
}

view Fountain() {
  <g transform="translate({fountain.x} {fountain.y})">
    <circle r={fountain_reach} fill="url(#spray)"/>
    <circle class="basin" r="5"/>
    <circle class="splash" r="2.6"/>
    <circle class="splash" r="0.6"/>
    <text y="11">"fountain"</text>
  </g>
}

view Arcade() {
  <rect class="arcade" x="-2" y={arcade_line} width={width + 4} height="20"/>
  for x in 2..width by 8 { <circle class="column" cx={x} cy={arcade_line} r="1"/> }
  <text x="50" y={depth + 5}>"arcade"</text>
}

view Tower() {
  <g transform="translate({tower.x} {tower.y - 10})">
    <circle r="26" fill="url(#lamplight)"/>
    <rect class="stone" x="-9" y="-9" width="18" height="18"/>
    <path class="spire" d="M -7 -7 H 7 V 7 H -7 Z"/>
    <path class="shade" d="M 7 -7 V 7 H -7 Z"/>
    <path class="ridges" d="M -7 -7 L 7 7 M 7 -7 L -7 7"/>
    <circle class="finial" r="1.2"/>
  </g>
}
