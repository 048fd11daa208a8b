// The picture of the bells, each hung above its own baton.
import ./carillon
import ./layout
import ./rules/bells { Bell, bell_count, is_sharp }

const width = 900.0
const height = 196.0

// The sharps hang from the upper beam, and the other bells from the lower.
const upper_beam = 26.0
const lower_beam = 108.0

// A bell is drawn 100 units across its lip, with the top of its crown at the origin.
const outline = "M -7 0 h 14 v 7 C 20 7 25 13 26 26 C 27 52 33 70 48 84 Q 51 87 50 91 H -50 Q -51 87 -48 84 C -33 70 -27 52 -26 26 C -25 13 -20 7 -7 7 Z"
const moldings = "M -25 22 H 25 M -26 28 H 26 M -37 71 H 37 M -44 80 H 44"

const skyline = "M 0 196 V 170 l 22 -16 l 22 16 v 8 h 18 v -20 h 8 v -8 h 10 v -8 h 10 v 8 h 10 v 8 h 8 v 24 h 30 l 14 -14 h 50 l 14 14 h 16 v -18 l 20 -18 l 20 18 v 14 h 40 l 12 -12 h 44 l 12 12 h 20 v -16 h 8 v -8 h 9 v -8 h 10 v 8 h 9 v 8 h 8 v 20 h 36 l 16 -16 h 40 l 16 16 h 22 v -22 l 18 -16 l 18 16 v 18 h 30 l 12 -12 h 40 l 12 12 h 20 v -26 l 9 -30 l 9 30 v 18 h 40 l 14 12 h 22 v -14 l 20 -16 l 20 16 v 10 H 900 V 196 Z"

fn center_of(bell: Bell) -> F64 {
  F64(layout.first_column(bell) + 1) * width / F64(layout.column_count)
}

fn beam_of(bell: Bell) -> F64 {
  if is_sharp(bell) { upper_beam } else { lower_beam }
}

// Real bells halve in width with each octave, which would leave the top ones too small to see.
fn scale_of(bell: Bell) -> F64 { 0.58 * (-F64(bell) / 22.0).exp2() }

// How brightly a bell shines, from 0 when it can't be heard to 1.
fn shine_of(bell: Bell) -> F64 {
  own = carillon.ringing.filter(overtone => overtone.strike.bell == bell)
  loudest = own.map(overtone => overtone.loudness).max() else 0
  min(F64(loudest) / 4200.0, 1.0).round_to(2)
}

pub view Belfry() {
  <svg viewBox="0 0 {width} {height}" role="img" aria-label="The belfry, with its 25 bells">
    <Paints/>
    <rect width={width} height={height} fill="url(#dusk)"/>
    <circle class="moon" cx="872" cy="62" r="11"/>
    <path class="skyline" d={skyline}/>
    for bell in 0..bell_count {
      <path class="wire" d="M {center_of(bell)} {beam_of(bell)} V {height}"/>
    }
    for beam in [upper_beam, lower_beam] key beam.to_fixed(0) {
      <rect class="beam" x="-2" y={beam - 10.0} width={width + 4.0} height="11"/>
    }
    for bell in 0..bell_count { <HungBell bell={bell}/> }
  </svg>
}

view HungBell(bell: Bell) {
  live shine = shine_of(bell)
  live swing = carillon.clapper_swing(bell)

  <g class="bell" transform="translate({center_of(bell)} {beam_of(bell)}) scale({scale_of(bell)})">
    <circle class="halo" cy="52" r="115" fill="url(#halo)" opacity={@shine}/>
    if @swing > 0.0 {
      <circle class="ripple" cy="52" r={150.0 - 90.0 * @swing} opacity={@swing}/>
    }
    <g class="clapper" transform="rotate({-27.0 * @swing} 0 20)">
      <path d="M 0 20 V 112"/>
      <circle cy="96" r="9"/>
    </g>
    <path d={outline} fill="url(#bronze)"/>
    <path d={outline} fill="url(#gold)" opacity={@shine}/>
    <path class="moldings" d={moldings}/>
  </g>
}

view Paints() {
  <defs>
    <linearGradient id="dusk" x2="0" y2="1">
      <stop offset="0" stop-color="#1a2150"/>
      <stop offset="0.55" stop-color="#3d3670"/>
      <stop offset="0.82" stop-color="#8b5274"/>
      <stop offset="1" stop-color="#d9825f"/>
    </linearGradient>
    <linearGradient id="bronze">
      <stop offset="0" stop-color="#3b2c1a"/>
      <stop offset="0.36" stop-color="#b08d4f"/>
      <stop offset="0.6" stop-color="#6d552e"/>
      <stop offset="1" stop-color="#2a2116"/>
    </linearGradient>
    <linearGradient id="gold">
      <stop offset="0" stop-color="#c07f25"/>
      <stop offset="0.36" stop-color="#fff6cf"/>
      <stop offset="0.6" stop-color="#ffcd5e"/>
      <stop offset="1" stop-color="#a5661c"/>
    </linearGradient>
    <radialGradient id="halo">
      <stop offset="0.2" stop-color="#ffd27a" stop-opacity="0.6"/>
      <stop offset="1" stop-color="#ffd27a" stop-opacity="0"/>
    </radialGradient>
  </defs>
}
