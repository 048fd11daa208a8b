// How the page puts the rules' values into words.
import ./rules/bells { note_name, return_time }
import ./rules/clashes { Clash, Warning }
import ./rules/draft { Refusal }
import ./rules/overtones { Overtone, longest_ring }
import ./rules/tempo { Tempo, played_time }
import ./rules/tower { Strike, Time }

// As in "the tierce of C4".
pub fn overtone(named: Overtone) -> Text {
  "the {named.partial.label} of {note_name(named.strike.bell)}"
}

// As in "the tierce of C4, struck 2.0 s ago".
fn overtone_with_age(named: Overtone, now: Time) -> Text {
  "{overtone(named)}, struck {seconds(now - named.strike.at)} ago"
}

pub fn clash(named: Clash, now: Time) -> Text {
  (lower, upper) = (overtone_with_age(named.lower, now), overtone_with_age(named.upper, now))
  "{lower}, beats against {upper}, {named.beats_a_second().to_fixed(0)} times a second"
}

pub fn warning(named: Warning) -> Text {
  "its {named.fresh.partial.label} would beat against {overtone(named.ringing)}"
}

pub fn seconds(milliseconds: Int) -> Text { "{(F64(milliseconds) / 1000.0).to_fixed(1)} s" }

// How long a written stretch of time takes to play. If that isn't a whole number of milliseconds,
// it depends on how the times at its ends are rounded.
pub fn at_tempo(written: Time, tempo: Tempo) -> Text {
  played = played_time(written, tempo)
  if played * tempo == written * 100 { "{played} ms" } else { "about {played} ms" }
}

// `from` is when the take began. A bell may still be ringing from before then.
pub fn strike(named: Strike, from: Time) -> Text {
  (note, offset) = (note_name(named.bell), named.at - from)
  if offset < 0 {
    "{note}, {seconds(-offset)} before this take"
  } else {
    "{note} at {seconds(offset)}"
  }
}

pub fn refusal(why: Refusal) -> Text {
  // A draft's list numbers its strikes from 1.
  numbers = why.places.map(place => "{place + 1}").join(" and ")
  reason = match why.fault {
    :no_strikes => "no strike would be left"
    :long_gap(pair) => "strikes {numbers} would be {seconds(pair.apart)} apart, and each gap has to be under {longest_ring / 1000} s"
    :clapper(bell, pair) => "strikes {numbers} would be {pair.apart} ms apart, and {note_name(bell)}'s clapper needs {return_time(bell)} ms to return"
  }

  "That change is refused: {reason}."
}
