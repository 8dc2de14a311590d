fn scaled(units: Coordinate, chord: Chord) -> Coordinate {
  [point] = from_chords([Point { x: units, y: -units }], chord) else panic("there's one point")
  expect point.y == -point.x
  point.x
}

test "a coordinate is rounded to the nearest billionth of a meter" {
  expect scaled(15_000_000_000, 0.15) == 2_250_000_000 and scaled(0, 0.15) == 0
  expect scaled(4_457, 0.3) == 1_337 and scaled(4_459, 0.3) == 1_338
  expect scaled(499, 0.001) == 0 and scaled(500, 0.001) == 1
}

test "no digit is lost far from the wing, or from a chord that has many" {
  expect scaled(999_999_999_999_999, 100.0) == 99_999_999_999_999_900
  expect scaled(999_999_999_999_999, 99.9) == 99_899_999_999_999_900
  expect scaled(1_000_000_000_000_000, 99.99999999999999) == 99_999_999_999_999_990
  expect scaled(1_000_000_000_000_000, 0.0012345678901234567) == 1_234_567_890_123
}

// Ten million chords either way.
type Units = Int where -10_000_000_000_000_000 <= it <= 10_000_000_000_000_000

test "a chord of 1 changes nothing" (units: Units) { expect scaled(units, 1.0) == units }

test "a coordinate is within half a unit of its product with the chord as it's shown" (
  units: Units,
  chord: Chord,
) {
  shown = "{chord}"
  figures = shown.replace(".", "").to_int() else panic("it has no exponent")
  zeros = "0".repeat(shown.cut('.').1?.size else 0)
  divisor = i128.parse("1{zeros}")
  error = i128(scaled(units, chord)) * divisor - i128(units) * figures
  expect -divisor <= 2 * error <= divisor
}
