// Where each bell's baton is on the keyboard, and which computer key plays it.
import ./rules/bells { Bell, bell_count }

// The keyboard is a grid in which a baton is two columns wide, and a sharp sits between its
// neighbors in a row above them.
pub const column_count = 30
const columns_in_octave = 14
const first_columns = [0, 1, 2, 3, 4, 6, 7, 8, 9, 10, 11, 12]

pub fn first_column(bell: Bell) -> Int { bell / 12 * columns_in_octave + first_columns[bell % 12] }

// Two rows of keys make each octave, in the shape of the batons.
const keys = "ZSXDCVGBHNJMQ2W3ER5T6Y7UI"

pub fn key_of(bell: Bell) -> Text { "{Char(keys[bell])}" }

// `code` names a key by its position, so the shape is the same in any keyboard layout.
pub fn bell_for_key(code: Str) -> Bell? {
  for bell in 0..bell_count {
    if code == "Key{key_of(bell)}" or code == "Digit{key_of(bell)}" { return bell }
  }

  none
}

test bell_for_key {
  "KeyZ"   => 0
  "Digit2" => 13
  "KeyI"   => 24
  "KeyA"   => none
  "Space"  => none
}
