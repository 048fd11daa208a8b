// Writes a take's pegs as text that fits in a link, and reads them back.
// A peg is its gap, its bell and its force, as in "500.4.1", and a dash goes between two.
import ./bells { Bell }
import ./overtones { longest_ring }
import ./pegs { Peg }
import ./takes { most_strikes }
import ./tower { Force }

pub fn write(pegs: [Peg]) -> Text {
  pegs.map(peg => "{peg.gap}.{peg.bell}.{Int(peg.force)}").join("-")
}

// Anyone can write a link, so this refuses one that's longer or slower than a take could be.
// A saved draft has a limit of its own, since its gaps may be played quicker than they're written.
pub fn parse(text: Str, gap_limit: Int = longest_ring) -> List<Peg>? {
  claim if result is some(pegs) {
    pegs.size <= most_strikes and every peg in pegs { 0 <= peg.gap < gap_limit }
  }

  var pegs = List<Peg>()
  for part in text.split('-') {
    if pegs.size == most_strikes { return none }
    pegs.push(try parse_peg(part, gap_limit))
  }

  pegs
}

fn parse_peg(text: Str, gap_limit: Int) -> Peg? {
  claim if result is some(peg) { 0 <= peg.gap < gap_limit }

  [gap_text, bell_text, force_text] = text.split('.').list() else return none
  gap = try gap_text.to_int()
  if not (0 <= gap < gap_limit) { return none }
  Peg {
    gap,
    bell: try Bell.of(try bell_text.to_int()),
    force: try Force.all.get(try force_text.to_int()),
  }
}
