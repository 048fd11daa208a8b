// How the drum keeps time when a note is late.

// The drum makes up a delay of up to this many milliseconds.
const most_to_catch_up = 1000

// Once a note has sounded, this is the time that the next one's gap is counted from.
pub fn start_of_next_gap(due: Int, sounded: Int, is_first: Bool) -> Int {
  // A small delay isn't passed on, so small delays can't add up.
  claim if not is_first and sounded <= due + 1000 { result == due }
  claim if is_first or sounded > due + 1000 { result == sounded }

  // A late note never brings the rest forward, or leaves more than a second of them to come at
  // once.
  claim if sounded >= due { result >= due and sounded - 1000 <= result <= sounded }

  if is_first or sounded - due > most_to_catch_up { sounded } else { due }
}
