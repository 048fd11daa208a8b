// The map of the square, on which the listener is moved about.
import ./carillon
import ./rules/bells { Bell, bell_count, note_name }
import ./rules/overtones
import ./rules/square { Place, Spot, fountain }
import ./scenery { Scenery }

// The map is drawn in meters, and shows the houses round the square as well.
const left = -8.0
const top = -22.0
const width = 116.0
const height = 106.0

// An arrow key walks this many meters, and a wave is drawn for this many milliseconds.
const stride = 4
const wave_lifetime = 1600

// A bell counts as hidden once the tower takes this many decibels from it.
const noticeable_shadow = 3.0

fn place_under(event: PointerEvent) -> Place {
  x = left + event.x * width / event.width
  y = top + event.y * height / event.height
  Place.nearest(x.round().to_int_clamped(), y.round().to_int_clamped())
}

fn step(east: Int, south: Int) {
  here = carillon.listener
  carillon.walk_to(Place.nearest(here.x + east * stride, here.y + south * stride))
}

fn surroundings(place: Place) -> Str {
  if place.is_in_arcade() { return "The arcade's roof muffles the high overtones." }
  if place.full_noise() > square.murmur { return "The fountain mostly drowns high overtones." }
  if place.shadow(bell_count - 1) >= noticeable_shadow {
    return "The heavy bells hang on this side."
  }

  if place.shadow(0) >= noticeable_shadow { return "The light bells hang on this side." }
  "No bells are hidden behind the tower."
}

pub view Town() {
  live meters = carillon.listener.meters_to(square.tower).to_fixed(0)

  <section class="panel" aria-labelledby="square">
    <header>
      <h2 id="square">"The square"</h2>
      <p class="hint">"Drag to walk"</p>
    </header>
    <TownMap/>
    <div class="spots" role="group" aria-label="Places to stand">
      for spot in Spot.all {
        <button
          class="small"
          aria-pressed={spot.place == carillon.listener}
          on.click={carillon.walk_to(spot.place)}
        >
          {spot.label}
        </button>
      }
    </div>
    <p class="hint where" role="status">
      "{@meters} m from the tower. {surroundings(carillon.listener)}"
    </p>
    <Balance/>
  </section>
}

view TownMap() {
  var dragging_pointer: Int? = none

  fn start_walk(event: PointerEvent) {
    if event.button != 0 { return }
    @dragging_pointer = event.id
    carillon.walk_to(place_under(event))
  }

  <svg
    viewBox="{left} {top} {width} {height}"
    role="application"
    aria-label="Map of the square"
    aria-description="The arrow keys move the listener."
    tabindex="0"
    on.pointerdown={start_walk(event)}
    on.pointermove={if @dragging_pointer == event.id { carillon.walk_to(place_under(event)) }}
    on.pointerup={@dragging_pointer = none}
    on.pointercancel={@dragging_pointer = none}
    on.contextmenu={@dragging_pointer = none}
    on.keydown.left.prevent={step(-1, 0)}
    on.keydown.right.prevent={step(1, 0)}
    on.keydown.up.prevent={step(0, -1)}
    on.keydown.down.prevent={step(0, 1)}
  >
    <Scenery/>
    <Waves/>
    <g class="listener" transform="translate({carillon.listener.x} {carillon.listener.y})">
      <ellipse class="aura" rx="5" ry="2.4"/>
      <path
        class="figure"
        d="M -1.6 0 V -3 H -2.4 V -5.6 Q -2.4 -7.2 0 -7.2 Q 2.4 -7.2 2.4 -5.6 V -3 H 1.6 V 0 Z"
      />
      <circle class="figure" cy="-9.2" r="1.7"/>
      <text y="6">"you"</text>
    </g>
  </svg>
}

// A ring spreads from the tower for each strike, far more slowly than its sound does.
view Waves() {
  for strike in carillon.tower.between(carillon.now - wave_lifetime, carillon.now)
      key "{strike.at} {strike.bell}" {
    age = F64(carillon.now - strike.at) / F64(wave_lifetime)
    <circle
      class="wave"
      cx={F64(square.tower.x) + 6.0 * square.side_of(strike.bell)}
      cy="-8"
      r={8.0 + 80.0 * age}
      opacity={0.6 * (1.0 - age)}
    />
  }
}

view Balance() {
  <figure>
    <div class="balance" role="img" aria-label="How loud each bell is from here">
      for bell in 0..bell_count {
        <div
          data-bell={note_name(bell)}
          style.height="{overtones.presence(bell, carillon.listener) / 50}%"
        ></div>
      }
    </div>
    <figcaption class="hint">
      <span>"heavy"</span><span>"the balance from here"</span><span>"light"</span>
    </figcaption>
  </figure>
}
