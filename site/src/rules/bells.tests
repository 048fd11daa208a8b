test note_name {
  -12 => "C3"
  -1  => "B3"
  0   => "C4"
  3   => "E♭4"
  13  => "C♯5"
  48  => "C8"
}

test return_time {
  0  => 720
  12 => 420
  24 => 120
}

test "the bells are tuned to A 440" {
  expect hertz(pitch_of(9, :prime)).is_near(440.0, 0.01)
  expect hertz(pitch_of(9, :hum)).is_near(220.0, 0.01)
  expect hertz(pitch_of(9, :tierce)).is_near(523.25, 0.01)
}

test "the sharps are the notes whose names have a sign" (bell: Bell) {
  expect is_sharp(bell) == (note_name(bell).char_count() == 3)
}
