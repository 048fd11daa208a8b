import ./pegs { pegs_for }
import ./tower { Strike, Tower }

test "a notation's chords and lengths become pegs" {
  expect read_notation(100, "F5+D4:3 C♯4 C6") == [
    Peg { gap: 0, bell: 17, force: :medium },
    Peg { gap: 0, bell: 2, force: :soft },
    Peg { gap: 300, bell: 1, force: :medium },
    Peg { gap: 100, bell: 24, force: :medium },
  ]
}

test "no tune outruns a clapper, and its strikes give back its pegs" {
  for tune in all {
    var tower = Tower(), at = 5000
    for peg in tune.pegs {
      at += peg.gap
      expect tower.strike(Strike { bell: peg.bell, force: peg.force, at })
    }

    expect pegs_for(tower.strikes) == tune.pegs
  }
}
