// The chart of every overtone that can be heard, by pitch.
import ./carillon
import ./pointing
import ./rules/bells { Bell, Partial, Pitch, lowest_pitch, highest_pitch, note_name }
import ./rules/clashes { Clash }
import ./rules/overtones { Loudness, Overtone }
import ./rules/tower { Strike }
import ./words

live clashing = clashes.clashes(carillon.tower, carillon.listener, carillon.now)

// The overtones that a baton would add, while a mouse, a finger or the keyboard's focus is on it.
live preview = match pointing.pointed_at {
  some(bell) => overtones_of(bell)
  none => []
}

live caption = match pointing.pointed_at {
  some(bell) => describe_baton(bell)
  none => describe_air()
}

fn overtones_of(bell: Bell) -> List<Overtone> {
  stroke = Strike { bell, force: carillon.touch, at: carillon.now }
  Partial.all
    .map(partial => Overtone.of(stroke, partial, carillon.listener, carillon.now))
    .filter(overtone => overtone.loudness > 0)
}

fn describe_baton(bell: Bell) -> Text {
  warnings = carillon.baton_warnings[bell]
  worst = warnings.max_by(warning => warning.harshness())
    else return "{note_name(bell)} is clear of everything that you can hear."
  "{note_name(bell)} would make a {clashes.tint(warnings).label}: {words.warning(worst)}."
}

fn describe_air() -> Text {
  if @clashing.max_by(clash => clash.harshness()) is some(worst) {
    return "The worst clash: {words.clash(worst, carillon.now)}."
  }

  if carillon.ringing.is_empty() {
    "All is quiet."
  } else {
    "Nothing clashes. Point at a tinted baton to see why it would."
  }
}

fn loudest_at(pitch: Pitch) -> Overtone? {
  carillon.ringing
    .filter(overtone => overtone.pitch() == pitch)
    .max_by(overtone => overtone.loudness)
}

// How loud the beating is between a pitch and the one above it.
fn beating_at(pitch: Pitch) -> Loudness {
  @clashing
      .filter(clash => clash.lower.pitch() == pitch)
      .map(clash => min(clash.lower.loudness, clash.upper.loudness))
      .max()
    else 0
}

// The chart's full height is 50 decibels above the noise.
fn percent(loudness: Loudness) -> F64 { F64(loudness / 5) / 10.0 }

pub view Spectrum() {
  <section class="panel" aria-labelledby="air">
    <header>
      <h2 id="air">"In the air"</h2>
      <p class="hint key">
        <span class="tierce">"minor thirds"</span>
        <span class="other">"other overtones"</span>
        <span class="clash">"beating"</span>
        <span class="preview">"what a baton would add"</span>
      </p>
      <p class="hint counts">
        <span>
          "{carillon.ringing.size.with_noun("overtone", "overtones")} · {@clashing.size.with_noun("clash", "clashes")} · mud {clashes.mud_figure(clashes.mud(@clashing))}"
        </span>
      </p>
    </header>
    <div class="chart" role="img" aria-label="The overtones that can be heard, from low to high">
      for pitch in lowest_pitch..=highest_pitch { <Slot pitch={pitch}/> }
    </div>
    <p class="caption"><span>{@caption}</span></p>
  </section>
}

view Slot(pitch: Pitch) {
  live loudest = loudest_at(pitch)
  live beating = beating_at(pitch)
  live ghost = @preview.first_where(overtone => overtone.pitch() == pitch)

  <div class="slot" data-pitch={note_name(pitch)}>
    if @loudest is some(overtone) {
      <div
        class="bar"
        class.tierce={overtone.partial == :tierce}
        style.height="{percent(overtone.loudness)}%"
      ></div>
    }
    if @beating > 0 {
      <div class="beating" style.height="{percent(@beating)}%"></div>
    }
    if @ghost is some(overtone) {
      <div class="ghost-bar" style.height="{percent(overtone.loudness)}%">
        <span>{overtone.partial.label}</span>
      </div>
    }
    if pitch.floor_mod(12) == 0 { <span class="tick">{note_name(pitch)}</span> }
  </div>
}
