// Divides the tower's strikes into takes, each of which can be reviewed. A take is only a stretch
// of the tower's record, so starting a new one forgets nothing and silences nothing.
import ./overtones { longest_ring }
import ./tower { Strike, Time, Tower }

// A longer take would be too crowded to read, and slow to review while it's being played.
pub const most_strikes = 240

const by_hand = "Your playing"

// `first` is the position of its first strike among all of the tower's.
pub data Take { key number: Int, title: Text, first: Int, size: Int, from: Time, to: Time }

pub fn Take.strikes(self, tower: Tower) -> List<Strike> { tower.strikes[@first..@first + @size] }

pub type Takes {
  pub readonly all: List<Take>,
  next_title: Text = by_hand,
  pub readonly is_open: Bool = false,
}

pub fn Takes.new() -> Takes { Takes { all: [] } }

// The next strike will begin a new take.
pub fn Takes.cut(edit self, next_title: Str = by_hand) {
  @is_open = false
  @next_title = next_title
}

// The tower's newest strike joins the latest take, unless that's been cut, is full, or has died
// away.
pub fn Takes.record(edit self, tower: Tower) {
  newest = tower.strikes.size - 1
  at = tower.strikes[newest].at
  if @is_open
      and edit @all.last() is some(open)
      and open.size < most_strikes
      and at - open.to < longest_ring {
    open.to = at
    open.size += 1
    return
  }

  @all.push(Take {
    number: @all.size + 1,
    title: @next_title,
    first: newest,
    size: 1,
    from: at,
    to: at,
  })

  @is_open = true
}
