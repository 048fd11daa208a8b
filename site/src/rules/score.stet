// Strikes that are written down, and that the drum can play just as they're written, in one take.
import ./bells { Bell, return_time }
import ./overtones { longest_ring }
import ./takes { most_strikes }
import ./tower { Strike, Time, Tower }

// Why some strikes can't be played. A gap is in milliseconds.
pub type Refusal = no_strikes | long_gap(gap: Int) | clapper(bell: Bell)

pub spec fn are_in_order(strikes: [Strike]) -> Bool {
  every later in 0..strikes.size {
    every earlier in 0..later { strikes[earlier].at <= strikes[later].at }
  }
}

spec fn comes_too_soon(bell: Bell, strikes: [Strike]) -> Bool {
  any later in 0..strikes.size {
    any earlier in 0..later {
      strikes[earlier].bell == bell
        and strikes[later].bell == bell
        and strikes[later].at - strikes[earlier].at < return_time(bell)
    }
  }
}

pub spec fn is_playable(strikes: [Strike]) -> Bool {
  not strikes.is_empty()
    and (every i in 1..strikes.size { strikes[i].at - strikes[i - 1].at < 14_000 })
    and every bell: Bell { not comes_too_soon(bell, strikes) }
}

// The refusal gives a reason that's true of these strikes.
pub spec fn explains(refusal: Refusal, strikes: [Strike]) -> Bool {
  match refusal {
    :no_strikes => strikes.is_empty()
    :long_gap(gap) => gap >= 14_000
      and any i in 1..strikes.size { strikes[i].at - strikes[i - 1].at == gap }
    :clapper(bell) => comes_too_soon(bell, strikes)
  }
}

// `tower` is an imagined one, which was silent until the score began. It keeps the clappers' rule
// as the real one does, but nothing that it holds has been sounded.
pub type Score { pub readonly tower: Tower }
  claim 1 <= @tower.strikes.size <= 240 and @tower.strikes[0].at == 0
  claim every i in 1..@tower.strikes.size {
    @tower.strikes[i].at - @tower.strikes[i - 1].at < 14_000
  }

// Counts the strikes' times from the first of them.
pub fn Score.of(strikes: [Strike]) -> Score fails Refusal {
  proved require are_in_order(strikes) and strikes.size <= most_strikes
  claim succeeds == is_playable(strikes)
  claim if fails refusal { explains(refusal, strikes) }
  claim if succeeds {
    result.tower.strikes
      == strikes.map(strike => Strike { ..strike, at: strike.at - strikes[0].at })
  }

  first = strikes.first() else fail Refusal.no_strikes
  var tower = Tower()
  for i, strike in strikes {
    gap = gap_before(strikes, i)
    if gap >= longest_ring { fail Refusal.long_gap(gap) }
    if not tower.strike(Strike { ..strike, at: strike.at - first.at }) {
      fail Refusal.clapper(strike.bell)
    }
  }

  Score { tower }
}

pub fn Score.strikes(self) -> read List<Strike> { @tower.strikes }

// The time of its last strike.
pub fn Score.end(self) -> Time { @tower.strikes[@tower.strikes.size - 1].at }

pub fn gap_before(strikes: [Strike], index: Size) -> Int {
  if index == 0 { 0 } else { strikes[index].at - strikes[index - 1].at }
}
