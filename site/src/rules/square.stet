// The town square, and what it does to a bell's sound on the way to the listener.
import ./bells { Bell, Partial, Pitch, bell_count, pitch_of }

// The square is measured in meters, east and south from its north-west corner.
pub const width = 100
pub const depth = 76

pub data Place { x: Int, y: Int } where 0 <= x <= width and 0 <= y <= depth

// The tower stands in the middle of the north side.
pub const tower = Place { x: 50, y: 0 }
const belfry_height = 24.0

pub const fountain = Place { x: 70, y: 42 }
pub const fountain_reach = 18

// A roofed arcade runs along the south side, from this line to the edge.
pub const arcade_line = 66

// The level of the town's own murmur. Nothing quieter can be heard anywhere.
pub const murmur = 2600
const fountain_roar = 1800

// The fountain is a hiss. Below F♯5, its level falls by `hiss_slope` with each semitone.
const hiss_pitch = 18
const hiss_slope = 60

// The place in the square that's nearest to a point, which may be outside it.
pub fn Place.nearest(x: Int, y: Int) -> Place {
  Place { x: x.clamp(0, width), y: y.clamp(0, depth) }
}

pub fn Place.meters_to(self, other: Place) -> F64 { diagonal(F64(@x - other.x), F64(@y - other.y)) }

pub fn Place.is_in_arcade(self) -> Bool { @y >= arcade_line }

// An overtone of this pitch has to be louder than this to be heard here.
pub fn Place.noise(self, pitch: Pitch) -> Int {
  claim murmur <= result <= @full_noise()

  // It's at its full from F♯5 up. Below that it falls by 0.6 dB a semitone, as far as the murmur.
  claim if pitch >= 18 { result == @full_noise() }
  claim if pitch < 18 { result == max(@full_noise() - 60 * (18 - pitch), 2600) }

  // However near the fountain is, it takes nothing from the lowest hum.
  claim if pitch == -12 { result == murmur }

  max(@full_noise() - hiss_slope * max(hiss_pitch - pitch, 0), murmur)
}

// The noise at the high pitches where the fountain hisses.
pub fn Place.full_noise(self) -> Int {
  claim murmur <= result <= murmur + fountain_roar

  nearness = 1.0 - @meters_to(fountain) / F64(fountain_reach)
  murmur + (nearness * F64(fountain_roar)).round().to_int_clamped(0, fountain_roar)
}

// The level that an overtone loses between its bell and this place.
pub fn Place.loss(self, bell: Bell, partial: Partial) -> Int {
  claim 0 <= result <= 10_000

  meters = @meters_to_belfry()
  octaves_up = F64(max(pitch_of(bell, partial), 0)) / 12.0

  spreading = 20.0 * (meters / belfry_height).log10()
  air = 0.015 * meters * octaves_up
  roof = if @is_in_arcade() { 5.0 * octaves_up } else { 0.0 }
  decibels = spreading + air + roof + @shadow(bell)
  (decibels * 100.0).round().to_int_clamped(0, 10_000)
}

// Where a bell hangs, from -1 for the heaviest on the west side to 1 for the lightest on the east.
pub fn side_of(bell: Bell) -> F64 { 2.0 * F64(bell) / F64(bell_count - 1) - 1.0 }

// The tower's own stone takes up to 16 decibels from the bells on its far side.
pub fn Place.shadow(self, bell: Bell) -> F64 {
  // This goes from -1 in the far west to 1 in the far east.
  bearing = F64(@x - tower.x) / @meters_to_belfry()
  16.0 * max(-bearing * side_of(bell), 0.0)
}

fn Place.meters_to_belfry(self) -> F64 { diagonal(@meters_to(tower), belfry_height) }

// A review calls this many thousands of times, and `hypot` is several times slower in a browser.
fn diagonal(one: F64, other: F64) -> F64 { (one * one + other * other).sqrt() }

pub table Spot | label: Str   | place: Place {
  door         | "Tower door" | Place { x: 50, y: 18 }
  west         | "West side"  | Place { x: 10, y: 14 }
  east         | "East side"  | Place { x: 90, y: 14 }
  fountain     | "Fountain"   | Place { x: 64, y: 44 }
  arcade       | "Arcade"     | Place { x: 34, y: 71 }
}
