// Keys that the tests type into the editor. "\r" is Enter, and a space puts a corner.
import ./plane { Vec }

pub fn going_to(point: Vec) -> Text { "g{point.x} {point.y}\r" }

// Draws a block by going to each corner, such as "0 2".
pub fn typed_block(corners: [Str; 4]) -> Text { corners.map(corner => "g{corner}\r ").join("") }

// Gives the name `wall` to the next edges that `p` goes to.
pub fn naming_walls(count: Size) -> Text { "pnwall\r".repeat(count) }

// Brings the cursor onto its round steps, and draws a block above the wing, clockwise.
pub const steered_block = "hlkj K LL J "

// Draws a unit square above the wing, and selects its bottom edge, E1.
pub const typed_square = typed_block(["0 2", "1 2", "1 3", "0 3"]) + "g0.5 2\r"

// That square as a ready grid of a single cell.
pub const one_cell = typed_square + "c1\rec1\r" + naming_walls(4)

// A ready block that's 15 chords long. The cursor is on its lower edge, E1, which asks for 4 cells.
pub const strip = typed_block(["0 2", "15 2", "15 3", "0 3"]) + naming_walls(4) + "g7 2\rc4\r"

// The same, with a size that makes those cells 1, 2, 4 and 8 chords long.
pub const sized_strip = strip + "z1 -\r"

// The README's viscous grid: a C-grid with 80 cells off the wall, the first of them at a y+ of 1.
pub const viscous = "tR6e6\rg-1 0\rc80\rz- y1\rB"

// Nearly every command, for tests that press keys at random.
pub const busy_keys = [
  " ", " ", " ", "H", "J", "K", "L", "l", "k", "\t", "\t", "e", "p", "+", "-", "f", "w", "m", "s",
  "d", "u", "U", "b", "B", ")", "(", "\x1b", "\x7f", "c1\r", "c3\r", "c\r", "r1e9\r", "nwall\r",
  "a20\r", "g1e6 -1e6\r", "z0.01 -\r", "z1e-7 y1\r", "z\r", "R1e6\r", "v", "C1e-3\r", "C100\r",
  "C\r",
]
