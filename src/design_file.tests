import system { FakeDisk }
import ./c_grid
import ./drawings { Drawing }
import ./layout { Settings }
import ./outline_file
import ./samples { Tile, row, tiled }

with Fs, Disk, FileInfo, FileControl = FakeDisk.new()

fn with_blocks(count: Size) -> Design { Design(:naca("2412"), layout: row(count)) }

test "a design reads back the same" (
  tiles: List<Tile>,
  angle: Angle,
  reynolds: Reynolds?,
  chord: Chord?,
  changes: List<(u8, Settings)>,
) {
  var drawn = tiled(tiles)
  for (edge, settings) in changes {
    if Int(edge) < drawn.edges.size {
      drawn.change_edge(Int(edge), stored => stored = copy settings)
    }
  }

  design = Design(:naca("2412"), angle, drawn, reynolds, chord)
  expect decode(encode(design)) == design
}

test "a design on the wing reads back the same" (drawing: Drawing) {
  design = drawing.design()
  expect decode(encode(design)) == design
}

test "an outline from a file is kept with its design, and corners stay on its landmarks" {
  section = outline_file.parse("Wedge\n3 0.01\n1 0.2\n0 0\n1 -0.1\n3 -0.01")
  design = Design(section, 0.0, c_grid.around(wing.Wing(section, 0.0)))
  expect decode(encode(design)) == design
}

test "a file that was edited into nonsense is refused" {
  (from, to) = each(
    (`"2412"`, `"24"`),
    (`"angle": 0`, `"angle": 200`),
    (`"angle": 0`, `"angle": 0, "reynolds": 999`),
    (`"angle": 0`, `"angle": 0, "chord": 0`),
    (`"angle": 0`, `"angle": 0, "chord": 101`),
    (`"bend": 0`, `"bend": 0, "cells": 0`),
    (`"bend": 0`, `"bend": 0, "name": "two words"`),
    (`"bend": 0`, `"bend": 0, "cels": 4`),
    (`"bend": 0`, `"bend": 0, "sizes": {}`),
    (`"bend": 0`, `"bend": 0, "sizes": {"first": {"chords": 0}}`),
    (`"y": 3`, `"y": 3e9`),
    (`"y": 3`, `"y": 2`),
  )

  text = encode(with_blocks(1)).utf8_lossy()
  expect text.contains(from)
  expect decode(text.replace(from, to)) fails _
}

test "a file that was edited to give an edge both sizes and bunching is refused" {
  drawn = samples.sized(row(1), 0, :chords(0.1), none)
  text = encode(Design(:naca("0012"), layout: drawn)).utf8_lossy()
  expect decode(text).layout == drawn and decode(text.replace("nowhere", "start")) fails _
}

test "the second of two editors doesn't save over the first" {
  var (first, _) = open("wing.json"), (second, _) = open("wing.json")
  first.save(with_blocks(1))
  first.save(with_blocks(2))
  expect second.save(with_blocks(3)) fails io.Error { reason: :changed, .. }
  expect Fs.files["wing.json"] == encode(with_blocks(2))
}

test "a design that can't be read isn't taken for a new one" {
  Fs.files["wing.json"] = encode(with_blocks(1))
  Fs.denied = ["wing.json"]
  expect open("wing.json") fails io.Error { reason: :denied, .. }
}

test "wherever a save fails, the file is whole, and the next save works" {
  var (file, _) = open("wing.json")
  file.save(with_blocks(1))
  before = Fs.changes_tried
  file.save(with_blocks(2))
  Fs.failing_changes = [each(0..Fs.changes_tried - before)]
  file.save(with_blocks(3)) catch _ {}
  expect [2, 3].any(count => Fs.files["wing.json"] == encode(with_blocks(count)))

  file.save(with_blocks(4))
  expect Fs.files["wing.json"] == encode(with_blocks(4))
}

test "an earlier version that someone has put back isn't saved over" {
  var (file, _) = open("wing.json")
  file.save(with_blocks(1))
  file.save(with_blocks(2))
  Fs.files["wing.json"] = encode(with_blocks(1))
  expect file.save(with_blocks(3)) fails io.Error { reason: :changed, .. }
  expect Fs.files["wing.json"] == encode(with_blocks(1))
}

test "an edge that was saved on the wing with a name keeps it" {
  var design = Design(:naca("0012"), layout: c_grid.around(wing.Wing(:naca("0012"), 0.0)))
  design.layout.change_edge(0, settings => settings.name = "tunnel")
  reread = decode(encode(design)).layout
  expect reread.follows_wing(reread.edges[0]) and reread.boundary_name(reread.edges[0]) == "tunnel"
}
