// Tunes for the drum, the pegged barrel that plays a carillon when nobody's at the keyboard.
import ./bells { Bell, bell_count, note_name }
import ./tower { Force, Strike }

// `gap` is the number of milliseconds since the peg before.
pub data Peg { gap: Int, bell: Bell, force: Force }
pub data Tune { key title: Text, pegs: List<Peg> }

pub const all: List<Tune> = [
  Tune { title: "Westminster Quarters", pegs: read_notation(620, quarters) },
  Tune { title: "Greensleeves", pegs: read_notation(215, greensleeves) },
  Tune { title: "Frère Jacques", pegs: read_notation(250, frere_jacques) },
  Tune { title: "Carol of the Bells", pegs: read_notation(190, carol) },
]

const quarters = "C5 E5 D5 G4:3 C5 D5 E5 C5:3 E5 C5 D5 G4:3 G4 D5 E5 C5:5 C4:4 C4:4 C4"

const greensleeves = "D5:2 F5+D4:4 G5:2 A5+F4:3 B♭5 A5:2 G5+C4:4 E5:2 C5+G4:3 D5 E5:2"
  + " F5+D4:4 D5:2 D5+F4:3 C♯5 D5:2 E5+A4:4 C♯5:2 A4:4"
  + " D5:2 F5+D4:4 G5:2 A5+F4:3 B♭5 A5:2 G5+C4:4 E5:2 C5+G4:3 D5 E5:2"
  + " F5+D4:3 E5 D5:2 C♯5+A4:3 B4 C♯5:2 D5+D4"

const frere_jacques = "C5+C4:2 D5:2 E5:2 C5:2 C5+C4:2 D5:2 E5:2 C5:2"
  + " E5+C4:2 F5:2 G5+E4:4 E5+C4:2 F5:2 G5+E4:4"
  + " G5+C4 A5 G5 F5 E5+G4:2 C5:2 G5+C4 A5 G5 F5 E5+G4:2 C5:2"
  + " C5+E4:2 G4:2 C5+C4:4 C5+E4:2 G4:2 C5+C4"

const carol = "C6:2 B5 C6 A5:2 C6:2 B5 C6 A5:2"
  + " C6+A4:2 B5 C6 A5:2 C6+G4:2 B5 C6 A5:2 C6+F4:2 B5 C6 A5:2 C6+E4:2 B5 C6 A5:2"
  + " E5+E4 F♯5 G♯5 A5 B5 C6 B5+B4:2 G♯5:2 E5:2"
  + " C6+A4:2 B5 C6 A5:2 C6+E4:2 B5 C6 A5+A4"

// In this notation, "F5+D4:3" is the note F5 over a soft D4, and the next note is three beats
// later.
fn read_notation(beat: Int, notation: Str) -> List<Peg> {
  var pegs = List<Peg>(), gap = 0
  for chord in notation.split(' ') {
    (notes, beats) = chord.cut(':')
    (melody, bass) = notes.cut('+')
    pegs.push(Peg { gap, bell: bell_named(melody), force: :medium })
    if bass is some(name) {
      pegs.push(Peg { gap: 0, bell: bell_named(name), force: :soft })
    }

    gap = beat * ((beats else "1").to_int() else panic("a note's length isn't a number"))
  }

  pegs
}

fn bell_named(name: Str) -> Bell {
  for bell in 0..bell_count {
    if note_name(bell) == name { return bell }
  }

  panic("a tune has a note that the tower doesn't")
}

// The pegs that would play these strikes again.
pub fn pegs_for(strikes: [Strike]) -> List<Peg> {
  var pegs = List<Peg>()
  for i, strike in strikes {
    gap = if i == 0 { 0 } else { strike.at - strikes[i - 1].at }
    pegs.push(Peg { gap, bell: strike.bell, force: strike.force })
  }

  pegs
}

// The drum makes up a delay of up to this many milliseconds.
const most_to_catch_up = 1000

// Once a note has sounded, this is the time that the next one's gap is counted from.
pub fn counted_from(due: Int, sounded: Int, is_first: Bool) -> Int {
  // A small delay isn't passed on, so small delays can't add up.
  claim if not is_first and sounded <= due + 1000 { result == due }
  claim if is_first or sounded > due + 1000 { result == sounded }

  // A late note never brings the rest forward, or leaves more than a second of them to come at
  // once.
  claim if sounded >= due { result >= due and sounded - 1000 <= result <= sounded }

  if is_first or sounded - due > most_to_catch_up { sounded } else { due }
}
