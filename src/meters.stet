// The model's real size, for a grid that's exported in meters.
import ./exact { Coordinate, Point }

// In meters.
pub type Chord = F64 where 0.001 <= it <= 100.0

// A chord as the exact fraction that it's shown as. A product of floats would be out by more than a
// billionth of a meter far from the wing.
data Scale { numerator: i128, denominator: i128 } where numerator >= 1 and denominator >= 1

fn Scale.of(chord: Chord) -> Scale {
  (digits, exponent) = chord.decimal_digits() else panic("it's finite")
  Scale {
    numerator: digits * power_of_ten(max(exponent, 0)),
    denominator: power_of_ten(max(-exponent, 0)),
  }
}

// A chord can have 19 decimals, which is too many for an Int.
fn power_of_ten(exponent: Size) -> i128 {
  var power: i128 = 1
  for _ in 0..exponent { power *= 10 }
  power
}

// A tie goes away from zero, so a symmetric grid stays symmetric.
fn Scale.times(self, units: Coordinate) -> Coordinate {
  Int((i128(units) * @numerator).div_round(@denominator, :half_up) else never)
}

// Whether a point is within half a billionth of a meter, each way, of its place times the chord.
pub spec fn is_scaled(in_meters: Point, in_chords: Point, chord: Chord) -> Bool {
  is_nearest(in_meters.x, in_chords.x, Scale.of(chord))
    and is_nearest(in_meters.y, in_chords.y, Scale.of(chord))
}

spec fn is_nearest(scaled: Int, units: Int, scale: Scale) -> Bool {
  -scale.denominator
    <= 2 * (scaled * scale.denominator - units * scale.numerator)
    <= scale.denominator
}

// Turns billionths of a chord into billionths of a meter. The points must be within ten million
// chords of the wing, as those of a sound grid are.
pub fn from_chords(points: [Point], chord: Chord) -> List<Point> {
  claim result.size == points.size
  claim every at, point in points { is_scaled(result[at], point, chord) }

  scale = Scale.of(chord)
  points.map(point => Point { x: scale.times(point.x), y: scale.times(point.y) })
}
