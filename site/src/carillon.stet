// The state of the instrument: what has been struck, what the time is, and who's listening where.
import ./rules/bells { Bell, return_time }
import ./rules/clashes
import ./rules/overtones { longest_ring }
import ./rules/square { Place, Spot }
import ./rules/takes { Takes }
import ./rules/tower { Force, Strike, Time, Tower }
import ./sound

var opened_at = Clock.monotonic()

pub var takes = Takes()
pub live tower = @takes.tower

pub var listener = Spot.door.place

// The review shows the latest take, unless another has been picked since the last strike.
var picked_take: Int? = none

pub live reviewed =
  @takes.all.first_where(listed => listed.number == @picked_take) else @takes.all.last()

// How hard a key or a tap strikes.
pub var touch = Force.medium

// The time that the page is drawn for. It stands still while the tower is silent.
pub var now: Time = 0

pub live ringing = overtones.audible(@tower, @listener, @now)

// Each baton's warnings, for a stroke with the chosen touch.
pub live baton_warnings = clashes.baton_warnings(@tower, @listener, @now, @touch)

live is_ringing = @tower.strikes.last() is some(last) and @now < last.at + longest_ring

task keep_time {
  run while @is_ringing

  loop {
    _ = await Window.next_frame()
    @now = read_clock()
  }
}

pub fn read_clock() -> Time { (Clock.monotonic() - @opened_at).ms() }

// Brings `now` up to the time of the stroke, which is lost if the bell's clapper hasn't returned.
pub fn strike(bell: Bell, force: Force, is_replay: Bool = false) {
  claim before sound.ring(sounded) { last Tower.strike(_, sounded) returned true }

  // The tower is asked for just this stroke, which sounds once if it's accepted.
  claim before Tower.strike(_, asked) { asked.bell == bell and asked.force == force }
  claim Tower.strike.calls.size == 1 and sound.ring.calls.size <= 1
  claim after Tower.strike returned true { sound.ring called }

  // This can take a tenth of a second the first time, and a strike is dated when it sounds.
  sound.prepare(@listener)
  @now = read_clock()
  stroke = Strike { bell, force, at: @now }
  if not @takes.strike(stroke, is_replay: is_replay) { return }
  sound.ring(stroke)

  // A replay that went into no take leaves the review where it was.
  if @takes.is_open { @picked_take = none }
}

pub fn clapper_wait(bell: Bell) -> Duration {
  Duration.from_ms(@tower.clapper_wait(bell, read_clock()))
}

pub fn start_take(title: Str) { @takes.cut(next_title: title) }

pub fn end_take() { @takes.cut() }

pub fn review_take(number: Int) { @picked_take = number }

pub fn walk_to(place: Place) {
  @listener = place
  sound.hear_from(place)
}

pub fn set_touch(force: Force) { @touch = force }

// How far the clapper still has to swing back, from 1 as it strikes to 0 when it's ready.
pub fn clapper_swing(bell: Bell) -> F64 {
  F64(@tower.clapper_wait(bell, @now)) / F64(return_time(bell))
}
