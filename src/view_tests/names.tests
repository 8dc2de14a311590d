// Naming boundaries, and the names that edges lose when they're put on the wing.
import extra/term_ui as ui
import ../app { App }
import ../design { Design }
import ../drawings { Drawing }
import ../layout
import ../plane
import ../typing { going_to, typed_block }
import ./rig { Rig, after, layout_after, panel_of }

test "a shared edge can't be named" { expect after("tg-1 0\rn").contains("isn't a boundary") }

// How many cell sides each boundary has.
fn boundaries_after(keys: Str) -> Map<Text, Size> {
  var rig = Rig()
  _ = rig.press(keys)
  Map.of(rig.app.review.boundaries, boundary => ("{boundary.name}", boundary.links.size))
}

// The message, with its two lines run together.
fn message_of(screen: Str) -> Text { screen.lines()[22..].join(" ").words().list().join(" ") }

// Gives this name to the edge at each of these places.
fn naming(name: Str, middles: [Str]) -> Text {
  middles.map(middle => "g{middle}\rn{name}\r").join("")
}

const half_tunnel = typed_block(["-0.1 0", "1.1 0", "1.1 1", "-0.1 1"])
  + naming("tunnel", [".5 0", "1.1 .5", ".5 1", "-.1 .5"])

const tunnel = half_tunnel
  + typed_block(["-0.1 0", "-0.1 -1", "1.1 -1", "1.1 0"])
  + naming("tunnel", ["-.1 -.5", ".5 -1", "1.1 -.5"])

test "both halves of a named edge are the wing once it's opened, until they're named there" {
  snapped = "{tunnel}g.5 0\rs"
  expect boundaries_after(snapped) == Map.of_pairs([("wing", 16), ("tunnel", 48)])
  expect after(snapped).contains("128 cells") and after(snapped).contains("name tunnel was dropped")

  renamed = "{snapped}g.5 .1\rnupper\rs"
  expect not after(renamed).contains("dropped")
  expect boundaries_after("{renamed}a5\r")
    == Map.of_pairs([("upper", 8), ("wing", 8), ("tunnel", 48)])
}

test "an edge that's snapped or moved onto the wing loses its name, and undo brings it back" {
  (before, last_step) =
    each((half_tunnel, "g.5 0\rs"), ("{half_tunnel}g-.1 0\rmg0 0\r ", "g1.1 0\rmg1 0\r "))
  expect boundaries_after(before + last_step) == Map.of_pairs([("wing", 8), ("tunnel", 24)])
  expect after(before + last_step).contains("name tunnel was dropped")
  expect not after(before).contains("dropped")
  expect layout_after("{before}{last_step}u") == layout_after(before)
}

test "a neighbor that s brings onto the wing loses its name too, and one undo brings both back" {
  drawn = typed_block(["0 0", ".3 .2", ".3 1", "-.5 .5"])
    + typed_block([".3 .2", ".8 .2", ".8 1", ".3 1"])
    + naming("front", [".15 .1"])
    + naming("rear", [".55 .2"])
    + naming("far", [".8 .6", ".55 1", "-.1 .75", "-.25 .25"])

  var rig = Rig()
  screen = rig.press("{drawn}g.55 .2\rs")
  expect message_of(screen)
    == "The edge follows the wing. The names front, rear were dropped. Press u to undo."
  expect screen.starts_with(" READY ") and panel_of(screen).contains("Follows the wing")
  expect (rig.app.review.mesh.points.size, rig.app.review.mesh.cells.size) == (153, 128)
  expect boundaries_after("{drawn}g.55 .2\rs") == Map.of_pairs([("wing", 16), ("far", 32)])

  _ = rig.press("u")
  expect rig.app.design.layout == layout_after(drawn)
}

test "every name is told when one corner puts two edges on the wing" {
  drawn = typed_block(["0 0", ".5 .5", "1 0", ".5 1"]) + "g.25 .25\rnfront\rg.75 .25\rnrear\r"
  on_wing = Design(:naca("0012")).wing.value.point_at(0.25)
  expect message_of(after("{drawn}g.5 .5\rm{going_to(on_wing)} "))
    == "The corner is on the wing. The names front, rear were dropped. Press u to undo."
}

// Each `u8` picks an edge, a corner or a place on the wing.
type Step =
  | name(u8)
  | snap(u8)
  | onto_wing(corner: u8, u8)
  | onto_corner(corner: u8, u8)
  | into_air(corner: u8)
  | delete_beside(u8)
  | other(u8)

// An edge is named `model` if it's on the wing, and `air` if it isn't.
fn Step.keys(self, app: App) -> Text {
  design = app.design.value
  (edges, corners) = (design.layout.edges, design.layout.corners)
  if edges.is_empty() { return "u" }
  middles = edges.map(edge => design.point_on(edge, 0.5))
  places = corners.map(corner => design.position(corner))
  (corner, target) = match self {
    :name(pick) => {
      middle = middles[Int(pick) % edges.size]
      edge = edges[design.nearest_edge(middle) else panic("there are edges")]
      name = if design.layout.follows_wing(edge) { "model" } else { "air" }
      return if edge.is_shared { "" } else { "{going_to(middle)}n{name}\r" }
    }
    :snap(pick) => return "{going_to(middles[Int(pick) % edges.size])}s"
    :delete_beside(pick) => return "{going_to(middles[Int(pick) % edges.size])}kd"
    :other(pick) => return ["u", "U", "a5\r"][Int(pick) % 3]
    :onto_wing(corner, pick) => (corner, design.wing.value.point_at(F64(pick) / 256.0))
    :onto_corner(corner, pick) => (corner, places[Int(pick) % places.size])
    :into_air(corner) => (corner, plane.vec(F64(corner) / 256.0, 0.5))
  }

  "{going_to(places[Int(corner) % places.size])}m{going_to(target)} "
}

// The edge on each side of each block.
fn sides_of(drawn: layout.Layout) -> List<layout.Edge> {
  drawn.blocks.flat_map(block => block.sides.map(side => drawn.edges[side.edge]))
}

test "the wing has just the names that were given on it, and none is dropped without a word" (
  drawing: Drawing,
  steps: List<Step>,
) {
  var rig = Rig { app: App(drawing.design(), is_saved: true), session: ui.Session.new((80, 24)) }
  _ = rig.screen()
  for step in steps.first_items(8) {
    before = copy rig.app.design.layout
    message = message_of(rig.press(step.keys(rig.app)))
    _ = rig.press("\x1b")
    now = rig.app.design.layout
    for edge in now.edges {
      if now.follows_wing(edge) { expect now.boundary_name(edge) is some("wing" | "model") }
    }

    if step is :name(_) | :delete_beside(_) | :other(_) { continue }
    edges_now = sides_of(now)
    for at, was in sides_of(before) {
      (edge, name) = (edges_now[at], was.settings.name)
      if not now.follows_wing(edge) {
        expect edge.settings.name is not none or name is none
      } else if before.follows_wing(was) {
        expect edge.settings.name == name
      } else {
        expect now.boundary_name(edge) == "wing"
        if name is some(lost) {
          expect message.contains(lost) and message.contains("dropped")
        }
      }
    }
  }
}
