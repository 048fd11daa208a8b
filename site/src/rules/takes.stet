// Divides the tower's strikes into takes, each of which can be reviewed. A take is only a stretch
// of the tower's record, so starting a new one forgets nothing and silences nothing.
import ./overtones { longest_ring }
import ./tower { Strike, Time, Tower, can_follow }

// A longer take would be too crowded to read, and slow to review while it's being played.
pub const most_strikes = 240

const by_hand = "Your playing"

// `first` is the position of its first strike among all of the tower's.
pub data Take { key number: Int, title: Text, first: Int, size: Int, from: Time, to: Time }

pub fn Take.strikes(self, tower: Tower) -> List<Strike> { tower.strikes[@first..@first + @size] }

fn Take.can_go_on_at(self, at: Time) -> Bool { @size < most_strikes and at - @to < longest_ring }

// The take is a stretch of these strikes with no silence in it, and its times are theirs.
spec fn is_stretch_of(listed: Take, strikes: [Strike]) -> Bool {
  end = listed.first + listed.size
  1 <= listed.size <= 240
    and 0 <= listed.first
    and end <= strikes.size
    and listed.from == strikes[listed.first].at
    and listed.to == strikes[end - 1].at
    and every i in listed.first + 1..end { strikes[i].at - strikes[i - 1].at < 14_000 }
}

// The tower is kept here, so that nothing can strike it and leave the takes out of step.
pub type Takes {
  pub readonly tower: Tower,
  pub readonly all: List<Take>,
  next_title: Text = by_hand,
  pub readonly is_open: Bool = false,
}
  claim every i in 0..@all.size {
    @all[i].number == i + 1 and is_stretch_of(@all[i], @tower.strikes)
  }
  // No strike is in two takes, and an open take has the newest one.
  claim every later in 0..@all.size {
    every earlier in 0..later {
      @all[earlier].first + @all[earlier].size <= @all[later].first
    }
  }
  claim if @is_open {
    @all.last() is some(open) and open.first + open.size == @tower.strikes.size
  }
  // Nothing that's done with takes removes a strike, or changes a take that has ended.
  claim every method {
    ended = old @all[..@all.size - if @is_open { 1 } else { 0 }]
    is_prefix(old @tower.strikes, @tower.strikes) and is_prefix(ended, @all)
  }

spec fn is_prefix<T: Equal>(start: [T], whole: [T]) -> Bool {
  start.size <= whole.size and whole[..start.size] == start
}

pub fn Takes.new() -> Takes { Takes { tower: Tower(), all: [] } }

// The next strike will begin a new take.
pub fn Takes.cut(edit self, next_title: Str = by_hand) {
  claim identical(self, Takes { ..old self, is_open: false, next_title })

  @is_open = false
  @next_title = next_title
}

// A strike joins the latest take, unless that's been cut, is full, or has died away.
spec fn Takes.has_room_at(self, at: Time) -> Bool {
  @is_open and @all.last() is some(open) and open.size < 240 and at - open.to < 14_000
}

// Whether a strike at this time would join the take that has this number.
pub fn Takes.is_under_way(self, number: Int, now: Time) -> Bool {
  claim result == (@has_room_at(now) and @all.last()?.number == number)

  @is_open and @all.last() is some(open) and open.number == number and open.can_go_on_at(now)
}

// Returns false if the tower refuses the stroke.
pub fn Takes.strike(edit self, stroke: Strike, is_replay: Bool = false) -> Bool {
  spec was = old self
  claim result == every earlier in was.tower.strikes { can_follow(earlier, stroke) }
  claim if result { @tower.strikes == was.tower.strikes + [stroke] } else { identical(self, was) }
  claim @next_title == was.next_title

  // A replay only goes into a take if someone has begun to play along with it.
  spec is_taken = result and (not is_replay or was.is_open)
  claim if is_taken { @is_open } else { @all == was.all and @is_open == was.is_open }
  claim if is_taken and was.has_room_at(stroke.at) {
    open = was.all[was.all.size - 1]
    @all == was.all[..was.all.size - 1] + [Take { ..open, size: open.size + 1, to: stroke.at }]
  }

  claim if is_taken and not was.has_room_at(stroke.at) {
    begun = @all[@all.size - 1]
    @all == was.all + [begun] and begun.size == 1 and begun.title == was.next_title
  }

  if not @tower.strike(stroke) { return false }
  if is_replay and not @is_open { return true }
  if @is_open and edit @all.last() is some(open) and open.can_go_on_at(stroke.at) {
    open.to = stroke.at
    open.size += 1
    return true
  }

  @all.push(Take {
    number: @all.size + 1,
    title: @next_title,
    first: @tower.strikes.size - 1,
    size: 1,
    from: stroke.at,
    to: stroke.at,
  })

  @is_open = true
  true
}
