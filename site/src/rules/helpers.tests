// What several files' tests share.
import ./bells { Bell }
import ./tower { Force, Strike, Time, Tower }

// A tower that has had a medium stroke of each of these bells, at each of these times.
pub fn tower_after(notes: [(Bell, Time)]) -> Tower {
  var tower = Tower()
  for (bell, at) in notes {
    if not tower.strike(Strike { bell, force: :medium, at }) { panic("the tower refused a note") }
  }

  tower
}

type Gap = Int where 0 <= it <= 3000
pub data Attempt { gap: Gap, bell: Bell, force: Force }

// The tower after someone has tried each of these, and the time of the last.
pub fn play(attempts: [Attempt]) -> (Tower, Time) {
  var tower = Tower(), now: Time = 0
  for attempt in attempts {
    now += attempt.gap
    _ = tower.strike(Strike { bell: attempt.bell, force: attempt.force, at: now })
  }

  (tower, now)
}
