import server/scenarios {
  HostProcess, becomes_true, read_file, remove_file, run_command, start_command, write_file,
}
import ./exact { Point }
import ./main_tests/editor { expect_saved, export_after, points_in, press, quit, screen, start }
import ./main_tests/older { flat_nose, old_design, uncentered_design, uncentered_reversed }
import ./plane
import ./typing { one_cell, sized_strip, viscous }

test "a file that isn't a design is left alone" with scenarios {
  scenarios.run(main, autostart: false, () => {
    contents = each("", "notes", "\{}")
    write_file("wing.json", contents)
    result = run_command("wing.json wing.su2")
    expect result.exit_code == 1 and result.stderr.contains("can't open the design")
    expect read_file("wing.json") == contents
  })
}

test "the wing can come from a file, but a design keeps its own" with scenarios {
  scenarios.run(main, autostart: false, () => {
    write_file("wedge.dat", "Wedge\n1 0.1\n0 0\n1 -0.1\n")
    for _ in 0..2 { expect quit(start("--outline wedge.dat")) == 0 }
    expect_saved("Wedge at 0°")
    result = run_command("wing.json wing.su2 --naca 0012")
    expect result.exit_code == 1 and result.stderr.contains("for another wing")
  })
}

test "it says what's wrong with an outline, the options or the terminal" with scenarios {
  scenarios.run(main, autostart: false, () => {
    write_file("wedge.dat", "Wedge\n1 0.1\n0 O\n1 -0.1\n")
    (options, exit_code, message) = each(
      ("--outline wedge.dat", 1, "line 3 isn't two numbers"),
      ("--naca 23012", 2, "four-digit"),
      ("--naca 0012 --outline wedge.dat", 2, "not both"),
      ("", 1, "can't use the terminal"),
    )

    result = run_command("wing.json wing.su2 {options}")
    expect result.exit_code == exit_code and result.stderr.contains(message)
    expect read_file("wing.json") is none
  })
}

test "only a ready grid is exported, and the last one stays until then" with scenarios {
  scenarios.run(main, autostart: false, () => {
    editor = start()
    press(editor, "x", "Can't export: the grid isn't ready")
    expect read_file("wing.su2") is none

    press(editor, "{one_cell}x", "Exported 4 points and 1 cell in chords to wing.su2.")
    exported = read_file("wing.su2") else panic("it was exported")
    expect exported.starts_with("NDIME= 2\nNELEM= 1\n9 0 1 2 3 0\n")

    press(editor, "g1 2\rmg0.1 2.9\r x", "Can't export: the grid isn't ready")
    expect read_file("wing.su2") == exported
    press(editor, "uc2\rx", "Can't export: the grid isn't ready")
    press(editor, "pc\rx", "Exported 6 points and 2 cells")
    expect quit(editor) == 0
  })
}

test "an export never replaces another kind of file" with scenarios {
  scenarios.run(main, autostart: false, () => {
    write_file("wing.su2", each("notes", "a much longer note"))
    before = read_file("wing.su2")
    editor = start()
    press(editor, "{one_cell}x", "something other than a grid")
    expect quit(editor) == 0 and read_file("wing.su2") == before
  })
}

test "an export to a full disk says so, and leaves the last one whole" with scenarios {
  scenarios.run(main, autostart: false, () => {
    write_file("wing.su2", "NDIME= 2\n")
    editor = start()
    scenarios.set_disk_fault(:full)
    press(editor, "{one_cell}x", "Can't export")
    scenarios.set_disk_fault(:ok)
    expect quit(editor) == 0 and read_file("wing.su2") == "NDIME= 2\n"
  })
}

test "a design from before there were sizes is exported and saved as it was" with scenarios {
  scenarios.run(main, autostart: false, () => {
    write_file("wing.json", old_design)
    editor = start()
    press(editor, "a5\rux", "Exported 8 points and 3 cells")
    expect quit(editor) == 0
    expect (read_file("wing.json") else "").words().list().join("") == old_design
    expect (read_file("wing.su2") else "").contains("""
      0.142356806 1.983960240 4
      0.428371210 1.967898016 5
      0.666666667 3.000000000 6
      0.333333333 3.000000000 7
      """)
  })
}

test "a grid isn't exported while an edge can't have its sizes" with scenarios {
  scenarios.run(main, autostart: false, () => {
    editor = start()
    press(editor, "{one_cell}z0.5 -\rx", "Can't export: the grid isn't ready")
    expect quit(editor) == 0 and read_file("wing.su2") is none
  })
}

test "the strip is exported in meters, and is still drawn in chords" with scenarios {
  scenarios.run(main, autostart: false, () => {
    editor = start()
    points = points_in(export_after(editor, "{sized_strip}C0.15\r", "meters"))
    expect points.filter(point => point.ends_with(" 0.300000000")).sorted()
      == ["0.00", "0.15", "0.45", "1.05", "2.25"].map(x => "{x}0000000 0.300000000")
    expect points[2] == "2.250000000 0.450000000" and screen(editor).contains("Size 1 at C1")
    expect quit(editor) == 0
  })
}

test "a chord at either limit is exported, and one that's refused changes nothing" with scenarios {
  scenarios.run(main, autostart: false, () => {
    editor = start()
    smallest = export_after(editor, "{sized_strip}C1e-3\r", "meters")
    largest = export_after(editor, "C100\r", "meters")
    expect points_in(smallest)[2] == "0.015000000 0.003000000"
    expect points_in(largest)[2] == "1500.000000000 300.000000000"

    for refused in ["0", "-1", "0.0009", "101", "nan", "0.15 m"] {
      press(editor, "C{refused}\r", "Can't do that")
      press(editor, "\x1b", "x export")
      expect export_after(editor, "", "meters") == largest
    }

    expect quit(editor) == 0
  })
}

test "the C-grid differs in meters only in its coordinates, and can be had back" with scenarios {
  scenarios.run(main, autostart: false, () => {
    editor = start()
    plain = export_after(editor, "t", "chords")
    scaled = export_after(editor, "C0.25\r", "meters")
    expect scaled.contains("NELEM= 3072\n") and scaled.contains("NPOIN= 3200\n")
    (before, now) = (points_in(plain), points_in(scaled))
    expect now.find("1.000000000 0.500000000") is some(at)
      and before[at] == "4.000000000 2.000000000"
    expect now.find("-0.437500000 0.000000000") is some(at)
      and before[at] == "-1.750000000 0.000000000"
    expect without_coordinates(scaled) == without_coordinates(plain)

    expect export_after(editor, "C1\r", "meters") == plain
    expect export_after(editor, "C0.25\rC\r", "chords") == plain
    expect quit(editor) == 0 and not (read_file("wing.json") else "chord").contains("chord")
  })
}

fn without_coordinates(exported: Str) -> List<Text> {
  exported.lines()
    .map(line => if line.contains(".") { "{line.cut_last(' ').1 else ""}" } else { "{line}" })
}

test "a chord that's set first scales a turned wing about the origin" with scenarios {
  scenarios.run(main, autostart: false, () => {
    editor = start()
    points = points_in(export_after(editor, "C0.2\rta10\r", "meters"))
    expect points.has("0.000759612 0.008682409") and points.has("0.197721163 -0.026047227")
    expect quit(editor) == 0
  })
}

test "a viscous grid keeps its y+ in meters, and isn't exported if it would collapse"
    with scenarios {
  scenarios.run(main, autostart: false, () => {
    editor = start()
    exported = export_after(editor, "{viscous}C0.3\r", "meters")
    expect points_in(exported).has("-0.000001337 0.000000000")
    expect screen(editor).starts_with(" READY ")
    for text in ["Re 6e6", "Chord 0.3 m", "10,240 cells, worst", "y+ 1 at C1 is 4.457e-6"] {
      expect screen(editor).contains(text)
    }

    press(editor, "z- 1e-7\rBC0.001\rx", "Can't export: the grid isn't ready")
    expect quit(editor) == 0 and read_file("wing.su2") == exported
  })
}

test "the chord is undone, redone and saved, and the export follows it" with scenarios {
  scenarios.run(main, autostart: false, () => {
    editor = start()
    plain = export_after(editor, sized_strip, "chords")
    scaled = export_after(editor, "C0.15\r", "meters")
    expect export_after(editor, "C100\ru", "meters") == scaled
    expect export_after(editor, "u", "chords") == plain
    press(editor, "U", "Chord 0.15 m")
    expect quit(editor) == 0

    again = start()
    expect export_after(again, "", "meters") == scaled and screen(again).contains("Chord 0.15 m")
    expect quit(again) == 0
  })
}

// Exports the C-grid of a new design.
fn c_grid_around(outline: Str) -> Text {
  write_file("wing.dat", outline)
  editor = start("--outline wing.dat")
  exported = export_after(editor, "t", "chords")
  expect quit(editor) == 0
  remove_file("wing.json")
  exported
}

test "a symmetric wing with no point at its nose is exported on its center line" with scenarios {
  scenarios.run(main, autostart: false, () => {
    exported = c_grid_around(flat_nose)
    points = points_in(exported)
    expect exported.contains("NELEM= 3072\n")
    expect points.has("0.000000000 0.000000000") and points.has("1.000000000 0.000000000")
    expect c_grid_around(flat_nose.lines().reversed().join("\n")) == exported

    places = Set.of(points.filter_map(plane.parse_pair).map(Point.nearest))
    expect places.size == 3200 and places.all(point => {
      [-1, 0, 1].any(x => [-1, 0, 1].any(y => places.has(Point { x: point.x + x, y: y - point.y })))
    })
  })
}

test "a design from before noses were centered keeps its wing, and refuses another" with scenarios {
  scenarios.run(main, autostart: false, () => {
    write_file("wing.json", uncentered_design)
    write_file("wing.dat", flat_nose)
    write_file("thicker.dat", flat_nose.replace("0.06", "0.07"))
    for other in ["--naca 2412", "--outline thicker.dat"] {
      result = run_command("wing.json wing.su2 {other}")
      expect result.exit_code == 1 and result.stderr.contains("for another wing")
    }

    editor = start(each("", "--outline wing.dat"))
    points = points_in(export_after(editor, "t", "chords"))
    expect points[0] == "0.000000000 0.000000000" and points.has("1.000000000 -0.002000200")
    expect quit(editor) == 0
  })
}

test "a design from before noses were centered keeps a nose that isn't the origin" with scenarios {
  scenarios.run(main, autostart: false, () => {
    write_file("wing.json", uncentered_reversed)
    write_file("wing.dat", flat_nose.lines().reversed().join("\n"))
    editor = start(each("", "--outline wing.dat"))
    press(editor, "g-.1 0\r\t", "x 0  y 0.0040004")
    expect points_in(export_after(editor, "t", "chords"))[0] == "0.000000000 0.004000400"
    expect quit(editor) == 0
  })
}

test "a tilted outline stays tilted" with scenarios {
  scenarios.run(main, autostart: false, () => {
    write_file("wing.dat", "2 -0.2\n1 0.1\n0 0\n1 -0.2\n2 -0.2")
    editor = start("--outline wing.dat")
    points = points_in(export_after(editor, "tC0.15\r", "meters"))
    expect screen(editor).starts_with(" READY ")
    expect points[0] == "0.000000000 0.000000000" and points.has("0.150000000 -0.015000000")
    expect quit(editor) == 0
  })
}

test "if both the design and the outline are bad, only the design is blamed" with scenarios {
  scenarios.run(main, autostart: false, () => {
    outline = "W\n1 0\nx y\n"
    write_file("wing.json", "notes")
    write_file("wing.dat", outline)
    result = run_command("wing.json wing.su2 --outline wing.dat")
    expect result.exit_code == 1 and result.stderr.contains("can't open the design")
    expect not result.stderr.contains("outline") and not result.stderr.contains("two numbers")
    expect read_file("wing.json") == "notes" and read_file("wing.dat") == outline
  })
}

test "a bad outline is refused for a saved design too" with scenarios {
  scenarios.run(main, autostart: false, () => {
    write_file("wing.json", uncentered_design)
    write_file("wing.dat", "W\n1 0\nx y\n")
    result = run_command("wing.json wing.su2 --outline {each("wing.dat", "missing.dat")}")
    expect result.exit_code == 1 and result.stderr.contains("can't use the outline")
  })
}
