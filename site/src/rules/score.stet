// Strikes that are written down, and that the drum can play just as they're written, in one take.
import ./bells { Bell, return_time }
import ./overtones { longest_ring }
import ./takes { most_strikes }
import ./tower { Strike, Time, Tower }

// The positions of two strikes, and how many milliseconds `apart` they would be played.
pub data Pair { earlier: Size, later: Size, apart: Int }

// Why some strikes can't be played.
pub type Fault = no_strikes | long_gap(pair: Pair) | clapper(bell: Bell, pair: Pair)

// The positions of the strikes that are at fault.
pub fn Fault.positions(self) -> List<Size> {
  claim if self is :long_gap(pair) | :clapper(_, pair) {
    result == [pair.earlier, pair.later]
  } else {
    result.is_empty()
  }

  (:long_gap(pair) | :clapper(_, pair)) = self else return []
  [pair.earlier, pair.later]
}

pub spec fn are_in_order(strikes: [Strike]) -> Bool {
  every later in 0..strikes.size {
    every earlier in 0..later { strikes[earlier].at <= strikes[later].at }
  }
}

spec fn comes_too_soon(bell: Bell, strikes: [Strike]) -> Bool {
  any later in 0..strikes.size {
    any earlier in 0..later {
      strikes[earlier].bell == bell
        and strikes[later].bell == bell
        and strikes[later].at - strikes[earlier].at < return_time(bell)
    }
  }
}

pub spec fn is_playable(strikes: [Strike]) -> Bool {
  not strikes.is_empty()
    and (every i in 1..strikes.size { strikes[i].at - strikes[i - 1].at < 14_000 })
    and every bell: Bell { not comes_too_soon(bell, strikes) }
}

// The fault's two strikes break the rule that it gives, and no pair that ends sooner breaks either.
pub spec fn explains(fault: Fault, strikes: [Strike]) -> Bool {
  (:long_gap(pair) | :clapper(_, pair)) = fault else return strikes.is_empty()
  Pair { earlier, later, apart } = pair
  earlier < later < strikes.size
    and apart == strikes[later].at - strikes[earlier].at
    and is_playable(strikes[..later])
    and if fault is :clapper(bell, _) {
      strikes[earlier].bell == bell and strikes[later].bell == bell and apart < return_time(bell)
    } else {
      later == earlier + 1 and apart >= 14_000
    }
}

// `tower` is an imagined one, which was silent until the score began. It keeps the clappers' rule
// as the real one does, but nothing that it holds has been sounded.
pub type Score { pub readonly tower: Tower }
  claim 1 <= @tower.strikes.size <= 240 and @tower.strikes[0].at == 0
  claim every i in 1..@tower.strikes.size {
    @tower.strikes[i].at - @tower.strikes[i - 1].at < 14_000
  }

// Counts the strikes' times from the first of them.
pub fn Score.of(strikes: [Strike]) -> Score fails Fault {
  proved require are_in_order(strikes) and strikes.size <= most_strikes
  claim succeeds == is_playable(strikes)
  claim if fails fault { explains(fault, strikes) }
  claim if succeeds {
    result.tower.strikes
      == strikes.map(strike => Strike { ..strike, at: strike.at - strikes[0].at })
  }

  first = strikes.first() else fail Fault.no_strikes
  var tower = Tower()
  for i, strike in strikes {
    gap = gap_before(strikes, i)
    if gap >= longest_ring { fail Fault.long_gap(pair_of(strikes, i - 1, i)) }
    if not tower.strike(Strike { ..strike, at: strike.at - first.at }) {
      earlier = strikes[..i].find_last_where(other => other.bell == strike.bell)
        else panic("a bell that hadn't struck was refused")
      fail Fault.clapper(strike.bell, pair_of(strikes, earlier, i))
    }
  }

  Score { tower }
}

fn pair_of(strikes: [Strike], earlier: Size, later: Size) -> Pair {
  Pair { earlier, later, apart: strikes[later].at - strikes[earlier].at }
}

pub fn Score.strikes(self) -> read List<Strike> { @tower.strikes }

// The time of its last strike.
pub fn Score.end(self) -> Time { @tower.strikes[@tower.strikes.size - 1].at }

pub fn gap_before(strikes: [Strike], index: Size) -> Int {
  if index == 0 { 0 } else { strikes[index].at - strikes[index - 1].at }
}
