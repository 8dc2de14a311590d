// The usual first layout for a wing: blocks that wrap round the nose in a C, and trail behind it.
import ./bunching { Bunching }
import ./four
import ./layout { FreePoint, Layout, Place, Settings, Sketch, Stroke }
import ./plane { Vec, vec }
import ./wing { Station, Wing }

// In chords from the nose. The inlet is a half circle that ends above and below the shoulders.
const half_height = 2.0
const shoulder_x = 0.25
const outlet_x = 4.0

pub fn around(model: Wing) -> Layout {
  (upper_tail, lower_tail) = (model.tails[0], model.tails[model.tails.size - 1])
  upper_shoulder = wing.station(model.nose - wing.station(model.nose - upper_tail) * 0.25)
  lower_shoulder = wing.station(model.nose + wing.station(lower_tail - model.nose) * 0.25)
  upper = half(model, upper_shoulder, upper_tail, half_height, "top")
  lower = half(model, lower_shoulder, lower_tail, -half_height, "bottom")

  var sketches = upper + lower.map(mirrored)
  if upper_tail != lower_tail {
    sketches.push(behind_blunt_tail(model, upper_tail, lower_tail))
  }

  Layout.of(sketches)
}

// The three blocks above the wing. With a negative `wall_y` they're below it, and run clockwise.
fn half(
  model: Wing,
  shoulder: Station,
  tail: Station,
  wall_y: F64,
  wall: layout.Name,
) -> List<Sketch> {
  (nose, ahead) = (Place.on_wing(model.nose), Place.free(vec(shoulder_x - half_height, 0.0)))
  over_shoulder = Place.free(vec(shoulder_x, wall_y))
  over_tail = in_range(vec(model.point_at(tail).x + 0.25, wall_y))
  outward = Settings { bunching: Bunching { toward: :start, ratio: 30.0 } }
  inward = outward.flipped()
  front = [
    Stroke { corner: nose, side: Settings { cells: 16, bunching: downstream(12.0) } },
    Stroke { corner: :on_wing(shoulder), side: outward },
    Stroke { corner: over_shoulder, side: Settings { bend: 90, name: "inlet" } },
    Stroke { corner: ahead, side: Settings { ..inward, cells: 24 } },
  ]

  rear = [
    Stroke { corner: :on_wing(shoulder), side: Settings { cells: 24 } },
    Stroke { corner: :on_wing(tail), side: outward },
    Stroke { corner: over_tail, side: Settings { name: wall } },
    Stroke { corner: over_shoulder },
  ]

  wake = [
    Stroke { corner: :on_wing(tail), side: Settings { cells: 24, bunching: downstream(10.0) } },
    Stroke { corner: at_outlet(model, tail), side: Settings { ..outward, name: "outlet" } },
    Stroke {
      corner: :free(vec(outlet_x, wall_y)),
      side: Settings { name: wall, bunching: downstream(4.0).flipped() },
    },
    Stroke { corner: over_tail },
  ]

  [front, rear, wake]
}

fn downstream(ratio: bunching.Ratio) -> Bunching { Bunching { toward: :start, ratio } }

fn at_outlet(model: Wing, tail: Station) -> Place {
  in_range(vec(outlet_x, model.point_at(tail).y))
}

fn in_range(point: Vec) -> Place { :free(FreePoint.of(point) else fail layout.Refusal.too_far) }

// Turns a clockwise mirror image counterclockwise. Each side still bulges outward if it did.
fn mirrored(sketch: Sketch) -> Sketch {
  four.map([0, 3, 2, 1], at => {
    side = sketch[(at + 3) % 4].side
    Stroke { corner: sketch[at].corner, side: Settings { ..side.flipped(), bend: side.bend } }
  })
}

fn behind_blunt_tail(model: Wing, upper: Station, lower: Station) -> Sketch {
  [
    Stroke { corner: :on_wing(upper), side: Settings { cells: 4 } },
    Stroke { corner: :on_wing(lower) },
    Stroke { corner: at_outlet(model, lower), side: Settings { name: "outlet" } },
    Stroke { corner: at_outlet(model, upper) },
  ]
}
