// The bells, and the overtones that each one rings with.

pub const bell_count = 25

// A bell is known by its note, in semitones above middle C. Bell 0 is the heaviest.
pub type Bell = Int where 0 <= it < bell_count

// An overtone's pitch is also in semitones above middle C.
pub const lowest_pitch = -12
pub const highest_pitch = 48
pub type Pitch = Int where lowest_pitch <= it <= highest_pitch

// How long the heaviest and the lightest clapper take to swing back, in milliseconds.
const slowest_return = 720
const quickest_return = 120

pub fn return_time(bell: Bell) -> Int {
  claim quickest_return <= result <= slowest_return

  slowest_return - (slowest_return - quickest_return) / (bell_count - 1) * bell
}

pub proof fn heavier_clappers_are_slower(heavier: Bell, lighter: Bell) {
  claim if heavier < lighter { return_time(heavier) > return_time(lighter) }
}

// The overtones that a bell founder tunes. `interval` is in semitones from the bell's note.
// Levels are in hundredths of a decibel, so that the rules can use whole numbers: `strength` is
// the level of a hard stroke, and `decay` is what the heaviest bell loses of it in a second.
pub table Partial | label: Str   | interval: Int | strength: Int | decay: Int {
  hum             | "hum"        | -12           | 6800          | 320
  prime           | "prime"      | 0             | 7100          | 560
  tierce          | "tierce"     | 3             | 7200          | 470
  quint           | "quint"      | 7             | 5200          | 800
  nominal         | "nominal"    | 12            | 7500          | 760
  twelfth         | "twelfth"    | 19            | 6500          | 1300
  octave          | "top octave" | 24            | 6100          | 1900
}

// The tierce is a minor third, and it starts louder and lasts longer than the note itself.
claim Partial.tierce.interval == Partial.prime.interval + 3
claim Partial.tierce.strength > Partial.prime.strength
claim Partial.tierce.decay < Partial.prime.decay

pub fn pitch_of(bell: Bell, partial: Partial) -> Pitch { bell + partial.interval }

// The level that an overtone loses in a second. The lightest bell fades 2.5 times as fast as the
// heaviest.
pub fn fade_rate(bell: Bell, partial: Partial) -> Int {
  claim partial.decay <= result <= 3 * partial.decay

  partial.decay * (16 + bell) / 16
}

pub proof fn lighter_bells_fade_faster(heavier: Bell, lighter: Bell, partial: Partial) {
  claim if heavier < lighter { fade_rate(heavier, partial) < fade_rate(lighter, partial) }
  claim 2 * fade_rate(24, partial) == 5 * fade_rate(0, partial)
}

pub proof fn each_overtone_has_its_own_rate(bell: Bell, one: Partial, other: Partial) {
  claim if one != other { fade_rate(bell, one) != fade_rate(bell, other) }
}

const middle_c_hertz = 261.6256

pub fn hertz(pitch: Pitch) -> F64 { middle_c_hertz * (F64(pitch) / 12.0).exp2() }

const note_letters: List<Text> = ["C", "C♯", "D", "E♭", "E", "F", "F♯", "G", "G♯", "A", "B♭", "B"]

pub fn note_name(pitch: Pitch) -> Text {
  "{note_letters[pitch.floor_mod(12)]}{4 + pitch.floor_div(12)}"
}

pub fn is_sharp(pitch: Pitch) -> Bool { pitch.floor_mod(12) is 1 | 3 | 6 | 8 | 10 }
