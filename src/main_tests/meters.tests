// Exporting in meters, once there's a chord.
import server/scenarios { read_file }
import ../main
import ../typing { sized_strip, viscous }
import ./editor { export_after, points_in, press, quit, screen, start }

test "the strip is exported in meters, and is still drawn in chords" with scenarios {
  scenarios.run(main.main, autostart: false, () => {
    editor = start()
    points = points_in(export_after(editor, "{sized_strip}C0.15\r", "meters"))
    expect points.filter(point => point.ends_with(" 0.300000000")).sorted()
      == ["0.00", "0.15", "0.45", "1.05", "2.25"].map(x => "{x}0000000 0.300000000")
    expect points[2] == "2.250000000 0.450000000" and screen(editor).contains("Size 1 at C1")
    expect quit(editor) == 0
  })
}

test "a chord at either limit is exported, and one that's refused changes nothing" with scenarios {
  scenarios.run(main.main, autostart: false, () => {
    editor = start()
    smallest = export_after(editor, "{sized_strip}C1e-3\r", "meters")
    largest = export_after(editor, "C100\r", "meters")
    expect points_in(smallest)[2] == "0.015000000 0.003000000"
    expect points_in(largest)[2] == "1500.000000000 300.000000000"

    for refused in ["0", "-1", "0.0009", "101", "nan", "0.15 m"] {
      press(editor, "C{refused}\r", "Can't do that")
      press(editor, "\x1b", "x export")
      expect export_after(editor, "", "meters") == largest
    }

    expect quit(editor) == 0
  })
}

fn without_coordinates(exported: Str) -> List<Text> {
  exported.lines()
    .map(line => if line.contains(".") { "{line.cut_last(' ').1 else ""}" } else { "{line}" })
}

test "the C-grid differs in meters only in its coordinates, and can be had back" with scenarios {
  scenarios.run(main.main, autostart: false, () => {
    editor = start()
    plain = export_after(editor, "t", "chords")
    scaled = export_after(editor, "C0.25\r", "meters")
    expect scaled.contains("NELEM= 3072\n") and scaled.contains("NPOIN= 3200\n")
    (before, now) = (points_in(plain), points_in(scaled))
    expect now.find("1.000000000 0.500000000") is some(at)
      and before[at] == "4.000000000 2.000000000"
    expect now.find("-0.437500000 0.000000000") is some(at)
      and before[at] == "-1.750000000 0.000000000"
    expect without_coordinates(scaled) == without_coordinates(plain)

    expect export_after(editor, "C1\r", "meters") == plain
    expect export_after(editor, "C0.25\rC\r", "chords") == plain
    expect quit(editor) == 0 and not (read_file("wing.json") else "chord").contains("chord")
  })
}

test "a chord that's set first scales a turned wing about the origin" with scenarios {
  scenarios.run(main.main, autostart: false, () => {
    editor = start()
    points = points_in(export_after(editor, "C0.2\rta10\r", "meters"))
    expect points.has("0.000759612 0.008682409") and points.has("0.197721163 -0.026047227")
    expect quit(editor) == 0
  })
}

test "a viscous grid keeps its y+ in meters, and isn't exported if it would collapse"
    with scenarios {
  scenarios.run(main.main, autostart: false, () => {
    editor = start()
    exported = export_after(editor, "{viscous}C0.3\r", "meters")
    expect points_in(exported).has("-0.000001337 0.000000000")
    expect screen(editor).starts_with(" READY ")
    for text in ["Re 6e6", "Chord 0.3 m", "10,240 cells, worst", "y+ 1 at C1 is 4.457e-6"] {
      expect screen(editor).contains(text)
    }

    press(editor, "z- 1e-7\rBC0.001\rx", "Can't export: the grid isn't ready")
    expect quit(editor) == 0 and read_file("wing.su2") == exported
  })
}

test "the chord is undone, redone and saved, and the export follows it" with scenarios {
  scenarios.run(main.main, autostart: false, () => {
    editor = start()
    plain = export_after(editor, sized_strip, "chords")
    scaled = export_after(editor, "C0.15\r", "meters")
    expect export_after(editor, "C100\ru", "meters") == scaled
    expect export_after(editor, "u", "chords") == plain
    press(editor, "U", "Chord 0.15 m")
    expect quit(editor) == 0

    again = start()
    expect export_after(again, "", "meters") == scaled and screen(again).contains("Chord 0.15 m")
    expect quit(again) == 0
  })
}
