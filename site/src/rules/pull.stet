// A hand on a baton. Pulling it all the way down strikes, and a quicker pull strikes harder.
import ./tower { Force }

// These are in pixels. A hand that moves less than `slack` is only tapping.
const travel = 40.0
const slack = 10.0

// `since` is when the baton left the top, in milliseconds.
type Stage = resting | falling(since: F64) | struck | raised

pub type Pull { pub readonly pointer: Int, y: F64, depth: F64 = 0.0, stage: Stage = :resting }

pub fn Pull.new(pointer: Int, y: F64) -> Pull { Pull { pointer, y } }

// How far down the baton is, from 0 to 1.
pub fn Pull.fraction(self) -> F64 { @depth / travel }

pub fn Pull.is_tap(self) -> Bool { @stage is :resting }

// Follows the hand, and returns the stroke's force if the baton has just reached the bottom. It
// then has to be raised to the top before it can strike again.
pub fn Pull.follow(edit self, y: F64, time: F64) -> Force? {
  @depth = (@depth + y - @y).clamp(0.0, travel)
  @y = y
  if @depth < slack {
    if @stage is not :resting { @stage = :raised }
    return none
  }

  if @stage is :resting | :raised { @stage = :falling(time) }
  :falling(since) = @stage else return none
  if @depth < travel { return none }
  @stage = :struck
  force_of_fall(time - since)
}

fn force_of_fall(milliseconds: F64) -> Force {
  if milliseconds < 45.0 { :hard } else if milliseconds < 180.0 { :medium } else { :soft }
}
