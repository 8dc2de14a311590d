// Asking for an edge's cells, bunching and bend.
import ../bunching
import ../layout
import ../typing { typed_block, typed_square }
import ./rig { after, layout_after }

fn settings_after(keys: Str) -> layout.Settings {
  layout_after("{typed_square}{keys}").edges[0].settings
}

test "an edge's cells and name are typed in, and cleared by typing nothing" {
  expect after("{typed_square}c").contains("Cells for E1:")
  expect settings_after("c12\rnquiet-wall\r") == layout.Settings { cells: 12, name: "quiet-wall" }
  expect settings_after("c12\rnwall\rc\rn\r") == layout.Settings {}
}

test "a bad answer can be corrected or dropped" {
  expect after("{typed_square}c1o\r").contains("Can't do that: type a whole number")
  expect settings_after("c1o\r\x7f0\r").cells == 10 and settings_after("c12\x1b").cells is none
}

test "b goes through the kinds of bunching, and r sets how strong it is" {
  expect settings_after("bb").bunching.toward is :end
    and settings_after("bbbbb") == layout.Settings {}
  expect settings_after("r20\r").bunching == bunching.Bunching { toward: :start, ratio: 20.0 }
  expect settings_after("bbr20\r").bunching == bunching.Bunching { toward: :end, ratio: 20.0 }
  expect layout_after("{typed_square}bB").edges[2].settings.bunching.toward is :end
}

test "an edge bends as far as a half circle, unless it's on the wing" {
  expect settings_after(")))(").bend == 30 and settings_after(")".repeat(14)).bend == 180
  expect after("tg0.1 0.05\r)").contains("that edge follows the wing")
}

test "an edge stays selected when it bends away from the cursor" {
  thin = typed_block(["0 2", "1 2", "1 2.1", "0 2.1"]) + "g0.5 2\r"
  expect layout_after(thin + ")".repeat(8)).edges.map(edge => edge.settings.bend) == [120, 0, 0, 0]
}
