// The drum and links hold pegs, which are timed by their gaps. Strikes are timed from one start.
import ./bells { Bell }
import ./score { gap_before }
import ./tower { Force, Strike, Time }

// `gap` is the number of milliseconds since the peg before.
pub data Peg { gap: Int, bell: Bell, force: Force }

// The pegs that would play these strikes again.
pub fn pegs_for(strikes: [Strike]) -> List<Peg> {
  List<Peg>.filled_by(strikes.size, i => Peg {
    gap: gap_before(strikes, i),
    bell: strikes[i].bell,
    force: strikes[i].force,
  })
}

// The strikes that these pegs ask for, if the drum starts at 0.
pub fn strikes_for(pegs: [Peg]) -> List<Strike> {
  var strikes = List<Strike>(), at: Time = 0
  for peg in pegs {
    at += peg.gap
    strikes.push(Strike { bell: peg.bell, force: peg.force, at })
  }

  strikes
}
