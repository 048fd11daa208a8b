// The tower's record of every strike, and the rule that a clapper has to return between two.
import ./bells { Bell, return_time }

// Milliseconds since the page opened.
pub type Time = Int where 0 <= it <= 1 << 44

// `softening` is how far a stroke's level is below that of a hard one.
pub table Force | label: Str | softening: Int {
  soft          | "Soft"     | 1100
  medium        | "Medium"   | 400
  hard          | "Hard"     | 0
}

pub data Strike { bell: Bell, force: Force, at: Time }

// Whether one strike can come after another.
pub spec fn can_follow(earlier: Strike, later: Strike) -> Bool {
  wait = if earlier.bell == later.bell { return_time(earlier.bell) } else { 0 }
  later.at >= earlier.at + wait
}

// Only this file can write `strikes`, and all that it can do is add one. There's no damper, so
// nothing here can end a ring.
pub type Tower { pub readonly strikes: List<Strike> }
  claim every later in 0..@strikes.size {
    every earlier in 0..later { can_follow(@strikes[earlier], @strikes[later]) }
  }

pub fn Tower.new() -> Tower { Tower { strikes: [] } }

pub fn Tower.last_strike_of(self, bell: Bell) -> Strike? {
  @strikes.last_where(strike => strike.bell == bell)
}

// How many more milliseconds the bell's clapper needs to get back.
pub fn Tower.clapper_wait(self, bell: Bell, now: Time) -> Int {
  claim result >= 0
  claim (result == 0)
    == every strike in @strikes { strike.bell != bell or now >= strike.at + return_time(bell) }

  last = @last_strike_of(bell) else return 0
  max(last.at + return_time(bell) - now, 0)
}

// Returns false if the clapper isn't back, or if the strike is dated before the latest one.
pub fn Tower.strike(edit self, strike: Strike) -> Bool {
  claim result == every earlier in old @strikes { can_follow(earlier, strike) }
  claim @strikes == if result { old @strikes + [strike] } else { old @strikes }

  if @strikes.last() is some(last) and strike.at < last.at { return false }
  if @clapper_wait(strike.bell, strike.at) > 0 { return false }
  @strikes.push(strike)
  true
}

// The strikes from one time to another, both included.
pub fn Tower.between(self, from: Int, to: Time) -> List<Strike> {
  claim every strike in result { @strikes.has(strike) and from <= strike.at <= to }
  claim every strike in @strikes {
    if from <= strike.at <= to { result.has(strike) }
  }

  first = @strikes.partition_point(strike => strike.at < from)
  end = @strikes.partition_point(strike => strike.at <= to)
  @strikes[first..max(first, end)]
}

// The tower as it was after this many strikes.
pub fn Tower.after(self, count: Size) -> Tower {
  require count <= @strikes.size
  claim result.strikes == @strikes[..count]

  Tower { strikes: @strikes[..count] }
}
