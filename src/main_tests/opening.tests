// Starting the editor: its options, the design's file and the outline's.
import server/scenarios { read_file, remove_file, run_command, write_file }
import ../exact { Point }
import ../main
import ../plane
import ./editor { expect_saved, export_after, points_in, quit, screen, start }
import ./sample_files { flat_nose, uncentered_design }

test "a file that isn't a design is left alone" with scenarios {
  scenarios.run(main.main, autostart: false, () => {
    contents = each("", "notes", "\{}")
    write_file("wing.json", contents)
    result = run_command("wing.json wing.su2")
    expect result.exit_code == 1 and result.stderr.contains("can't open the design")
    expect read_file("wing.json") == contents
  })
}

test "the wing can come from a file, but a design keeps its own" with scenarios {
  scenarios.run(main.main, autostart: false, () => {
    write_file("wedge.dat", "Wedge\n1 0.1\n0 0\n1 -0.1\n")
    for _ in 0..2 { expect quit(start("--outline wedge.dat")) == 0 }
    expect_saved("Wedge at 0°")
    result = run_command("wing.json wing.su2 --naca 0012")
    expect result.exit_code == 1 and result.stderr.contains("for another wing")
  })
}

test "it says what's wrong with an outline, the options or the terminal" with scenarios {
  scenarios.run(main.main, autostart: false, () => {
    write_file("wedge.dat", "Wedge\n1 0.1\n0 O\n1 -0.1\n")
    (options, exit_code, message) = each(
      ("--outline wedge.dat", 1, "line 3 isn't two numbers"),
      ("--naca 23012", 2, "four-digit"),
      ("--naca 0012 --outline wedge.dat", 2, "not both"),
      ("", 1, "can't use the terminal"),
    )

    result = run_command("wing.json wing.su2 {options}")
    expect result.exit_code == exit_code and result.stderr.contains(message)
    expect read_file("wing.json") is none
  })
}

test "a bad outline is refused for a saved design too" with scenarios {
  scenarios.run(main.main, autostart: false, () => {
    write_file("wing.json", uncentered_design)
    write_file("wing.dat", "W\n1 0\nx y\n")
    result = run_command("wing.json wing.su2 --outline {each("wing.dat", "missing.dat")}")
    expect result.exit_code == 1 and result.stderr.contains("can't use the outline")
  })
}

test "if both the design and the outline are bad, only the design is blamed" with scenarios {
  scenarios.run(main.main, autostart: false, () => {
    outline = "W\n1 0\nx y\n"
    write_file("wing.json", "notes")
    write_file("wing.dat", outline)
    result = run_command("wing.json wing.su2 --outline wing.dat")
    expect result.exit_code == 1 and result.stderr.contains("can't open the design")
    expect not result.stderr.contains("outline") and not result.stderr.contains("two numbers")
    expect read_file("wing.json") == "notes" and read_file("wing.dat") == outline
  })
}

// Exports the C-grid of a new design.
fn c_grid_around(outline: Str) -> Text {
  write_file("wing.dat", outline)
  editor = start("--outline wing.dat")
  exported = export_after(editor, "t", "chords")
  expect quit(editor) == 0
  remove_file("wing.json")
  exported
}

test "a symmetric wing with no point at its nose is exported on its center line" with scenarios {
  scenarios.run(main.main, autostart: false, () => {
    exported = c_grid_around(flat_nose)
    points = points_in(exported)
    expect exported.contains("NELEM= 3072\n")
    expect points.has("0.000000000 0.000000000") and points.has("1.000000000 0.000000000")
    expect c_grid_around(flat_nose.lines().reversed().join("\n")) == exported

    places = Set.of(points.filter_map(plane.parse_pair).map(Point.nearest))
    expect places.size == 3200 and places.all(point => {
      [-1, 0, 1].any(x => [-1, 0, 1].any(y => places.has(Point { x: point.x + x, y: y - point.y })))
    })
  })
}

test "a tilted outline stays tilted" with scenarios {
  scenarios.run(main.main, autostart: false, () => {
    write_file("wing.dat", "2 -0.2\n1 0.1\n0 0\n1 -0.2\n2 -0.2")
    editor = start("--outline wing.dat")
    points = points_in(export_after(editor, "tC0.15\r", "meters"))
    expect screen(editor).starts_with(" READY ")
    expect points[0] == "0.000000000 0.000000000" and points.has("0.150000000 -0.015000000")
    expect quit(editor) == 0
  })
}
