// A hand on a baton. Pulling it all the way down strikes, and a quicker pull strikes harder.
import ./tower { Force }

// These are in pixels. A hand that sinks less than `slack` is only tapping.
const travel = 40.0
const slack = 10.0

// `since` is when the baton left the top, in milliseconds.
type Stage = raised | falling(since: F64) | struck

// The last three fields say what has happened at any time since the press began.
pub type Pull {
  pub readonly pointer: Int,
  first_y: F64,
  y: F64,
  depth: F64 = 0.0,
  stage: Stage = :raised,
  has_sunk: Bool = false,
  has_slid_off: Bool = false,
  has_struck: Bool = false,
}

pub fn Pull.new(pointer: Int, y: F64) -> Pull {
  claim result.is_tap()

  Pull { pointer, first_y: y, y }
}

// How far down the baton is, from 0 to 1.
pub fn Pull.fraction(self) -> F64 { @depth / travel }

pub fn Pull.is_tap(self) -> Bool { not @has_struck and (@has_slid_off or not @has_sunk) }

// Follows the hand, and returns the stroke's force if the baton has just reached the bottom. It
// then has to be raised to the top before it can strike again. A hand `is_off` its baton when it's
// above it or beside it.
pub fn Pull.follow(edit self, y: F64, time: F64, is_off: Bool) -> Force? {
  spec is_pulled = old @has_struck or result is not none
  spec has_left = old @has_slid_off or is_off
  claim @has_struck == is_pulled and @has_slid_off == has_left

  // A full pull is never also a tap, and nothing else loses the tap of a hand that has slid off.
  claim if is_pulled { not @is_tap() } else if has_left { @is_tap() }

  if is_off { @has_slid_off = true }
  if y - @first_y >= slack { @has_sunk = true }
  @depth = (@depth + y - @y).clamp(0.0, travel)
  @y = y
  if @depth < slack {
    @stage = :raised
    return none
  }

  if @stage is :raised { @stage = :falling(time) }
  :falling(since) = @stage else return none
  if @depth < travel { return none }
  @stage = :struck
  @has_struck = true
  force_of_fall(time - since)
}

fn force_of_fall(milliseconds: F64) -> Force {
  if milliseconds < 45.0 { :hard } else if milliseconds < 180.0 { :medium } else { :soft }
}
