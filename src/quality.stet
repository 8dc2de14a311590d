// How good each cell's shape is.
import math { pi }
import ./exact { Point, turn }
import ./mesh { Cell, Mesh }
import ./plane { Vec }

// Skew is how far a cell's worst corner is from square, where 1 stands for 90 degrees.
pub const skewed_above = 0.5
pub const badly_skewed_above = 0.8

pub type Grade = good | skewed | badly_skewed | inside_out

pub data Quality {
  // One for each cell.
  grades: List<Grade>,
  // How many cells have each bad grade.
  skewed: Size,
  badly_skewed: Size,
  inside_out: Size,
  // Of the cells that aren't inside out.
  worst_skew: F64,
}

// Whether a cell goes counterclockwise with no corner that's flat or folded in. This is the
// solver's test, that the Jacobian is positive at each corner.
pub spec fn is_right_side_out(points: [Point], cell: Cell) -> Bool {
  (every number in cell { number < points.size }) and every at in 0..4 {
    jacobian(points[cell[at]], points[cell[(at + 1) % 4]], points[cell[(at + 3) % 4]]) > 0
  }
}

spec fn jacobian(corner: Point, next: Point, previous: Point) -> Int {
  (next.x - corner.x) * (previous.y - corner.y) - (previous.x - corner.x) * (next.y - corner.y)
}

spec fn doubled_area(a: Point, b: Point, c: Point, d: Point) -> Int {
  (a.x * b.y - b.x * a.y)
    + (b.x * c.y - c.x * b.y)
    + (c.x * d.y - d.x * c.y)
    + (d.x * a.y - a.x * d.y)
}

// A solver never meets a negative or an empty volume in a cell that passes.
pub proof fn has_positive_area(points: [Point], cell: Cell) {
  require is_right_side_out(points, cell)
  claim doubled_area(points[cell[0]], points[cell[1]], points[cell[2]], points[cell[3]]) > 0
}

pub fn is_inside_out(points: [Point], cell: Cell) -> Bool {
  claim result == not is_right_side_out(points, cell)

  (a, b, c, d) = (points[cell[0]], points[cell[1]], points[cell[2]], points[cell[3]])
  turn(a, b, d) <= 0 or turn(b, c, a) <= 0 or turn(c, d, b) <= 0 or turn(d, a, c) <= 0
}

// Returns the sine of the angle by which the worst corner misses being square.
fn lean(corners: [Vec; 4]) -> F64 {
  var worst = 0.0
  for at, corner in corners {
    (forward, back) = (corners[(at + 1) % 4] - corner, corners[(at + 3) % 4] - corner)
    overlap = forward.dot(back)
    worst = max(worst, overlap * overlap / (forward.length_squared() * back.length_squared()))
  }

  min(worst, 1.0).sqrt()
}

pub fn assess(mesh: Mesh) -> Quality {
  claim result.grades.size == mesh.cells.size
  claim every at, cell in mesh.cells {
    (result.grades[at] is :inside_out) == not is_right_side_out(mesh.points, cell)
  }

  // Comparing sines saves an arcsine for each cell.
  (skewed, badly_skewed) = ((skewed_above * pi / 2.0).sin(), (badly_skewed_above * pi / 2.0).sin())
  var grades = List<Grade>(), worst = 0.0
  for cell in mesh.cells {
    if is_inside_out(mesh.points, cell) {
      grades.push(:inside_out)
    } else {
      sine = lean(mesh.places(cell))
      worst = max(worst, sine)
      grades.push(
        if sine > badly_skewed { :badly_skewed } else if sine > skewed { :skewed } else { :good }
      )
    }
  }

  Quality {
    skewed: grades.count(grade => grade is :skewed),
    badly_skewed: grades.count(grade => grade is :badly_skewed),
    inside_out: grades.count(grade => grade is :inside_out),
    worst_skew: worst.asin() / (pi / 2.0),
    grades,
  }
}
