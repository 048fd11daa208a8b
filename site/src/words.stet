// How the page puts the rules' values into words.
import ./rules/bells { note_name }
import ./rules/clashes { Clash, Warning }
import ./rules/overtones { Overtone }

// As in "the tierce of C4".
pub fn overtone(named: Overtone) -> Text {
  "the {named.partial.label} of {note_name(named.strike.bell)}"
}

pub fn clash(named: Clash) -> Text {
  (lower, upper) = (overtone(named.lower), overtone(named.upper))
  "{lower} beats against {upper}, {named.beats_a_second().to_fixed(0)} times a second"
}

pub fn warning(named: Warning) -> Text {
  "its {named.fresh.partial.label} would beat against {overtone(named.ringing)}"
}

// Mud is shown in hundreds, rounded up so that only a moment with no clash at all scores 0.
pub fn mud_score(mud: Int) -> Int { mud.ceil_div(100) }
