// Divides the tower's strikes into takes, each of which can be reviewed. A take is only a stretch
// of time, so starting a new one forgets nothing and silences nothing.
import ./overtones { longest_ring }
import ./tower { Time }

// A longer take would be too crowded to read, and slow to review while it's being played.
pub const most_strikes = 240

const by_hand = "Your playing"

pub data Take { key number: Int, title: Text, from: Time, to: Time, size: Int }

pub type Takes {
  pub readonly all: List<Take>,
  next_title: Text = by_hand,
  pub readonly is_open: Bool = false,
}

pub fn Takes.new() -> Takes { Takes { all: [] } }

// The next strike will begin a new take.
pub fn Takes.cut(edit self, next_title: Str = by_hand) {
  @is_open = false
  @next_title = next_title
}

// A strike joins the latest take, unless that's been cut, is full, or has died away.
pub fn Takes.record(edit self, at: Time) {
  if @is_open
      and edit @all.last() is some(open)
      and open.size < most_strikes
      and at - open.to < longest_ring {
    open.to = at
    open.size += 1
    return
  }

  @all.push(Take { number: @all.size + 1, title: @next_title, from: at, to: at, size: 1 })
  @is_open = true
}
