// Tunes for the drum, the pegged barrel that plays a carillon when nobody's at the keyboard.
import ./bells { Bell, bell_count, note_name }
import ./pegs { Peg }

pub data Tune { key title: Text, pegs: List<Peg> }

pub const all: List<Tune> = [
  Tune { title: "Westminster Quarters", pegs: read_notation(620, quarters) },
  Tune { title: "Greensleeves", pegs: read_notation(215, greensleeves) },
  Tune { title: "Frère Jacques", pegs: read_notation(250, frere_jacques) },
  Tune { title: "Carol of the Bells", pegs: read_notation(190, carol) },
]

const quarters = "C5 E5 D5 G4:3 C5 D5 E5 C5:3 E5 C5 D5 G4:3 G4 D5 E5 C5:5 C4:4 C4:4 C4"

const greensleeves = "D5:2 F5+D4:4 G5:2 A5+F4:3 B♭5 A5:2 G5+C4:4 E5:2 C5+G4:3 D5 E5:2"
  + " F5+D4:4 D5:2 D5+F4:3 C♯5 D5:2 E5+A4:4 C♯5:2 A4:4"
  + " D5:2 F5+D4:4 G5:2 A5+F4:3 B♭5 A5:2 G5+C4:4 E5:2 C5+G4:3 D5 E5:2"
  + " F5+D4:3 E5 D5:2 C♯5+A4:3 B4 C♯5:2 D5+D4"

const frere_jacques = "C5+C4:2 D5:2 E5:2 C5:2 C5+C4:2 D5:2 E5:2 C5:2"
  + " E5+C4:2 F5:2 G5+E4:4 E5+C4:2 F5:2 G5+E4:4"
  + " G5+C4 A5 G5 F5 E5+G4:2 C5:2 G5+C4 A5 G5 F5 E5+G4:2 C5:2"
  + " C5+E4:2 G4:2 C5+C4:4 C5+E4:2 G4:2 C5+C4"

const carol = "C6:2 B5 C6 A5:2 C6:2 B5 C6 A5:2"
  + " C6+A4:2 B5 C6 A5:2 C6+G4:2 B5 C6 A5:2 C6+F4:2 B5 C6 A5:2 C6+E4:2 B5 C6 A5:2"
  + " E5+E4 F♯5 G♯5 A5 B5 C6 B5+B4:2 G♯5:2 E5:2"
  + " C6+A4:2 B5 C6 A5:2 C6+E4:2 B5 C6 A5+A4"

// In this notation, "F5+D4:3" is the note F5 over a soft D4, and the next note is three beats
// later.
fn read_notation(beat: Int, notation: Str) -> List<Peg> {
  var pegs = List<Peg>(), gap = 0
  for chord in notation.split(' ') {
    (notes, beats) = chord.cut(':')
    (melody, bass) = notes.cut('+')
    pegs.push(Peg { gap, bell: bell_named(melody), force: :medium })
    if bass is some(name) {
      pegs.push(Peg { gap: 0, bell: bell_named(name), force: :soft })
    }

    gap = beat * ((beats else "1").to_int() else panic("a note's length isn't a number"))
  }

  pegs
}

fn bell_named(name: Str) -> Bell {
  for bell in 0..bell_count {
    if note_name(bell) == name { return bell }
  }

  panic("a tune has a note that the tower doesn't")
}
