// These tests run the real main on a simulated machine, and type into its terminal.
import extra/tui
import server/scenarios {
  HostProcess, becomes_true, read_file, remove_file, run_command, start_command, write_file,
}
import ./exact { Point }
import ./plane
import ./typing { one_cell, sized_strip, viscous }

fn screen(editor: HostProcess) -> Text {
  var pane = tui.Pane.new(80, 24, 0)
  _ = pane.push(editor.terminal_output().bytes)
  pane.frame(0).text()
}

// Types the keys, and waits for the screen to show the text.
fn press(editor: HostProcess, keys: Str, expected: Str) {
  editor.type_text(keys)
  expect becomes_true(5s, () => screen(editor).contains(expected))
}

fn start(options: Str = "") -> HostProcess {
  editor = start_command("wing.json wing.su2 {options}", has_terminal: true)
  expect becomes_true(5s, () => screen(editor).contains("READY"))
  editor
}

fn quit(editor: HostProcess) -> Int? {
  editor.type_text("q")
  editor.wait_for_exit(10s)
}

fn expect_saved(text: Str) {
  editor = start()
  press(editor, "", text)
  expect quit(editor) == 0
}

test "the last change is saved however the editor ends" with scenarios {
  scenarios.run(main, autostart: false, () => {
    editor = start("--naca 4412")
    press(editor, "ta3\r", "at 3°")
    (keys, exit_code) = each(("q", 0), ("\x03", 130))
    editor.type_text(keys)
    expect editor.wait_for_exit(10s) == exit_code
    expect_saved(" READY   NACA 4412 at 3°")
  })
}

test "the last change is saved at a signal, and the terminal is put back" with scenarios {
  scenarios.run(main, autostart: false, () => {
    editor = start()
    press(editor, "ta3\r", "at 3°")
    editor.signal(each(:term, :hup))
    _ = editor.wait_for_exit(10s)
    expect editor.terminal_output().contains("\x1b[?1049l")
    expect_saved(" READY   NACA 0012 at 3°")
  })
}

test "a change survives a power cut a second later" with scenarios {
  scenarios.run(main, autostart: false, () => {
    press(start(), "ta3\r", "at 3°")
    scenarios.wait(1s)
    scenarios.power_loss()
    expect_saved(" READY   NACA 0012 at 3°")
  })
}

test "an undo and a redo are saved like any other change" with scenarios {
  scenarios.run(main, autostart: false, () => {
    editor = start()
    steps = [("ta3\r", "at 3°"), ("a5\r", "at 5°"), ("u", "at 3°"), ("U", "at 5°")]
    last = each(2, 3)
    for (keys, shown) in steps[..=last] {
      press(editor, keys, shown)
      scenarios.wait(1s)
    }

    scenarios.power_loss()
    expect_saved(steps[last].1)
  })
}

test "a change is saved within half a second, even if the keys keep coming" with scenarios {
  scenarios.run(main, autostart: false, () => {
    editor = start()
    scenarios.wait(each(0ms, 1300ms))
    for angle in 1..=6 {
      editor.type_text("a{angle}\r")
      scenarios.wait(100ms)
    }

    expect (read_file("wing.json") else "").contains(`"angle": `)
    expect not (read_file("wing.json") else "").contains(`"angle": 0`)
  })
}

test "a change is saved before Ctrl-Z suspends the editor" with scenarios {
  scenarios.run(main, autostart: false, () => {
    editor = start()
    scenarios.wait(1s)
    editor.type_text("a3\r\x1a")
    scenarios.wait(100ms)
    scenarios.power_loss()
    expect_saved("at 3°")
  })
}

test "whatever key follows a change, the change is saved first" with scenarios {
  scenarios.run(main, autostart: false, () => {
    editor = start()
    scenarios.wait(1s)
    (change, shown) =
      each(("a3\r", "at 3°"), ("a3\ra5\ru", "at 3°"), ("a3\ruU", "at 3°"), ("t", "3,072 cells"))

    next_key =
      each("\x1a", "\x0c", "\x1b[C", "\x1b[200~pasted\x1b[201~", "x", "b", "g", "?", "z", "y")
    editor.type_text(change + next_key)

    // The power fails before a timer could save it.
    scenarios.wait(200ms)
    scenarios.power_loss()
    expect_saved(shown)
  })
}

test "a full disk is reported, and the design is saved once there's room" with scenarios {
  scenarios.run(main, autostart: false, () => {
    editor = start()
    scenarios.set_disk_fault(:full)
    press(editor, "ta3\r", "NOT SAVED")
    scenarios.set_disk_fault(:ok)
    expect becomes_true(5s, () => not screen(editor).contains("NOT SAVED"))
    editor.signal(:kill)
    expect_saved("at 3°")
  })
}

test "when two editors save at once, one is told, and prints its design" with scenarios {
  scenarios.run(main, autostart: false, () => {
    expect quit(start()) == 0
    (first, second) = (start(), start())
    first.type_text("a1\rq")
    second.type_text("a2\rq")
    codes = (first.wait_for_exit(10s), second.wait_for_exit(10s))
    expect codes == (0, 1) or codes == (1, 0)
    (loser, kept, printed) = if codes.0 == 0 { (second, 1, 2) } else { (first, 2, 1) }
    expect loser.terminal_output().contains("\"angle\": {printed}")
    expect_saved("at {kept}°")
  })
}

test "a file that isn't a design is left alone" with scenarios {
  scenarios.run(main, autostart: false, () => {
    contents = each("", "notes", "\{}")
    write_file("wing.json", contents)
    result = run_command("wing.json wing.su2")
    expect result.exit_code == 1 and result.stderr.contains("can't open the design")
    expect read_file("wing.json") == contents
  })
}

test "the wing can come from a file, but a design keeps its own" with scenarios {
  scenarios.run(main, autostart: false, () => {
    write_file("wedge.dat", "Wedge\n1 0.1\n0 0\n1 -0.1\n")
    for _ in 0..2 { expect quit(start("--outline wedge.dat")) == 0 }
    expect_saved("Wedge at 0°")
    result = run_command("wing.json wing.su2 --naca 0012")
    expect result.exit_code == 1 and result.stderr.contains("for another wing")
  })
}

test "it says what's wrong with an outline, the options or the terminal" with scenarios {
  scenarios.run(main, autostart: false, () => {
    write_file("wedge.dat", "Wedge\n1 0.1\n0 O\n1 -0.1\n")
    (options, exit_code, message) = each(
      ("--outline wedge.dat", 1, "line 3 isn't two numbers"),
      ("--naca 23012", 2, "four-digit"),
      ("--naca 0012 --outline wedge.dat", 2, "not both"),
      ("", 1, "can't use the terminal"),
    )

    result = run_command("wing.json wing.su2 {options}")
    expect result.exit_code == exit_code and result.stderr.contains(message)
    expect read_file("wing.json") is none
  })
}

test "only a ready grid is exported, and the last one stays until then" with scenarios {
  scenarios.run(main, autostart: false, () => {
    editor = start()
    press(editor, "x", "Can't export: the grid isn't ready")
    expect read_file("wing.su2") is none

    press(editor, "{one_cell}x", "Exported 4 points and 1 cell in chords to wing.su2.")
    exported = read_file("wing.su2") else panic("it was exported")
    expect exported.starts_with("NDIME= 2\nNELEM= 1\n9 0 1 2 3 0\n")

    press(editor, "g1 2\rmg0.1 2.9\r x", "Can't export: the grid isn't ready")
    expect read_file("wing.su2") == exported
    press(editor, "uc2\rx", "Can't export: the grid isn't ready")
    press(editor, "pc\rx", "Exported 6 points and 2 cells")
    expect quit(editor) == 0
  })
}

test "an export never replaces another kind of file" with scenarios {
  scenarios.run(main, autostart: false, () => {
    write_file("wing.su2", each("notes", "a much longer note"))
    before = read_file("wing.su2")
    editor = start()
    press(editor, "{one_cell}x", "something other than a grid")
    expect quit(editor) == 0 and read_file("wing.su2") == before
  })
}

test "an export to a full disk says so, and leaves the last one whole" with scenarios {
  scenarios.run(main, autostart: false, () => {
    write_file("wing.su2", "NDIME= 2\n")
    editor = start()
    scenarios.set_disk_fault(:full)
    press(editor, "{one_cell}x", "Can't export")
    scenarios.set_disk_fault(:ok)
    expect quit(editor) == 0 and read_file("wing.su2") == "NDIME= 2\n"
  })
}

// As the program wrote it before there were sizes, apart from the spaces.
const old_design = `{"section":{"naca":"0012"},"angle":3,"blocks":[[`
  + `{"corner":{"free":{"x":0,"y":2}},`
  + `"side":{"cells":3,"bunching":{"toward":"start","ratio":4},"bend":15,"name":"wall"}},`
  + `{"corner":{"free":{"x":1,"y":2}},`
  + `"side":{"cells":1,"bunching":{"toward":"nowhere","ratio":5},"bend":0,"name":"wall"}},`
  + `{"corner":{"free":{"x":1,"y":3}},`
  + `"side":{"bunching":{"toward":"nowhere","ratio":5},"bend":0,"name":"wall"}},`
  + `{"corner":{"free":{"x":0,"y":3}},`
  + `"side":{"bunching":{"toward":"nowhere","ratio":5},"bend":0,"name":"wall"}}]]}`

test "a design from before there were sizes is exported and saved as it was" with scenarios {
  scenarios.run(main, autostart: false, () => {
    write_file("wing.json", old_design)
    editor = start()
    press(editor, "a5\rux", "Exported 8 points and 3 cells")
    expect quit(editor) == 0
    expect (read_file("wing.json") else "").words().list().join("") == old_design
    expect (read_file("wing.su2") else "").contains("""
      0.142356806 1.983960240 4
      0.428371210 1.967898016 5
      0.666666667 3.000000000 6
      0.333333333 3.000000000 7
      """)
  })
}

test "sizes and the Reynolds number are saved, and give the same export again" with scenarios {
  scenarios.run(main, autostart: false, () => {
    editor = start()
    press(editor, "{viscous}R1e6\ra10\rc60\rx", "and 7,680 cells in chords to wing.su2")
    expect quit(editor) == 0
    exported = read_file("wing.su2")
    write_file("wing.su2", "")

    again = start()
    press(again, "x", "and 7,680 cells in chords to wing.su2")
    expect quit(again) == 0 and read_file("wing.su2") == exported
  })
}

test "a grid isn't exported while an edge can't have its sizes" with scenarios {
  scenarios.run(main, autostart: false, () => {
    editor = start()
    press(editor, "{one_cell}z0.5 -\rx", "Can't export: the grid isn't ready")
    expect quit(editor) == 0 and read_file("wing.su2") is none
  })
}

// Types the keys, exports, and returns the file. The message has to name the unit.
fn export_after(editor: HostProcess, keys: Str, unit: Str) -> Text {
  write_file("wing.su2", "")
  editor.type_text("{keys}x")
  expect becomes_true(5s, () => read_file("wing.su2") != "")
  press(editor, "", "in {unit} to wing.su2.")
  read_file("wing.su2") else panic("it was exported")
}

// Each point's x and y, as they're written.
fn points_in(exported: Str) -> List<Text> {
  exported.lines().filter(line => line.contains(".")).map(line => "{line.cut_last(' ').0}")
}

test "the strip is exported in meters, and is still drawn in chords" with scenarios {
  scenarios.run(main, autostart: false, () => {
    editor = start()
    points = points_in(export_after(editor, "{sized_strip}C0.15\r", "meters"))
    expect points.filter(point => point.ends_with(" 0.300000000")).sorted()
      == ["0.00", "0.15", "0.45", "1.05", "2.25"].map(x => "{x}0000000 0.300000000")
    expect points[2] == "2.250000000 0.450000000" and screen(editor).contains("Size 1 at C1")
    expect quit(editor) == 0
  })
}

test "a chord at either limit is exported, and one that's refused changes nothing" with scenarios {
  scenarios.run(main, autostart: false, () => {
    editor = start()
    smallest = export_after(editor, "{sized_strip}C1e-3\r", "meters")
    largest = export_after(editor, "C100\r", "meters")
    expect points_in(smallest)[2] == "0.015000000 0.003000000"
    expect points_in(largest)[2] == "1500.000000000 300.000000000"

    for refused in ["0", "-1", "0.0009", "101", "nan", "0.15 m"] {
      press(editor, "C{refused}\r", "Can't do that")
      press(editor, "\x1b", "x export")
      expect export_after(editor, "", "meters") == largest
    }

    expect quit(editor) == 0
  })
}

test "the C-grid differs in meters only in its coordinates, and can be had back" with scenarios {
  scenarios.run(main, autostart: false, () => {
    editor = start()
    plain = export_after(editor, "t", "chords")
    scaled = export_after(editor, "C0.25\r", "meters")
    expect scaled.contains("NELEM= 3072\n") and scaled.contains("NPOIN= 3200\n")
    (before, now) = (points_in(plain), points_in(scaled))
    expect now.find("1.000000000 0.500000000") is some(at)
      and before[at] == "4.000000000 2.000000000"
    expect now.find("-0.437500000 0.000000000") is some(at)
      and before[at] == "-1.750000000 0.000000000"
    expect without_coordinates(scaled) == without_coordinates(plain)

    expect export_after(editor, "C1\r", "meters") == plain
    expect export_after(editor, "C0.25\rC\r", "chords") == plain
    expect quit(editor) == 0 and not (read_file("wing.json") else "chord").contains("chord")
  })
}

fn without_coordinates(exported: Str) -> List<Text> {
  exported.lines()
    .map(line => if line.contains(".") { "{line.cut_last(' ').1 else ""}" } else { "{line}" })
}

test "a chord that's set first scales a turned wing about the origin" with scenarios {
  scenarios.run(main, autostart: false, () => {
    editor = start()
    points = points_in(export_after(editor, "C0.2\rta10\r", "meters"))
    expect points.has("0.000759612 0.008682409") and points.has("0.197721163 -0.026047227")
    expect quit(editor) == 0
  })
}

test "a viscous grid keeps its y+ in meters, and isn't exported if it would collapse"
    with scenarios {
  scenarios.run(main, autostart: false, () => {
    editor = start()
    exported = export_after(editor, "{viscous}C0.3\r", "meters")
    expect points_in(exported).has("-0.000001337 0.000000000")
    expect screen(editor).starts_with(" READY ")
    for text in ["Re 6e6", "Chord 0.3 m", "10,240 cells, worst", "y+ 1 at C1 is 4.457e-6"] {
      expect screen(editor).contains(text)
    }

    press(editor, "z- 1e-7\rBC0.001\rx", "Can't export: the grid isn't ready")
    expect quit(editor) == 0 and read_file("wing.su2") == exported
  })
}

test "the chord is undone, redone and saved, and the export follows it" with scenarios {
  scenarios.run(main, autostart: false, () => {
    editor = start()
    plain = export_after(editor, sized_strip, "chords")
    scaled = export_after(editor, "C0.15\r", "meters")
    expect export_after(editor, "C100\ru", "meters") == scaled
    expect export_after(editor, "u", "chords") == plain
    press(editor, "U", "Chord 0.15 m")
    expect quit(editor) == 0

    again = start()
    expect export_after(again, "", "meters") == scaled and screen(again).contains("Chord 0.15 m")
    expect quit(again) == 0
  })
}

// A symmetric wing that has no point at the very nose.
const flat_nose = "1 0\n0.3 0.06\n0.0001 0.002\n0.0001 -0.002\n0.3 -0.06\n1 0"

// Exports the C-grid of a new design.
fn c_grid_around(outline: Str) -> Text {
  write_file("wing.dat", outline)
  editor = start("--outline wing.dat")
  exported = export_after(editor, "t", "chords")
  expect quit(editor) == 0
  remove_file("wing.json")
  exported
}

test "a symmetric wing with no point at its nose is exported on its center line" with scenarios {
  scenarios.run(main, autostart: false, () => {
    exported = c_grid_around(flat_nose)
    points = points_in(exported)
    expect exported.contains("NELEM= 3072\n")
    expect points.has("0.000000000 0.000000000") and points.has("1.000000000 0.000000000")
    expect c_grid_around(flat_nose.lines().reversed().join("\n")) == exported

    places = Set.of(points.filter_map(plane.parse_pair).map(Point.nearest))
    expect places.size == 3200 and places.all(point => {
      [-1, 0, 1].any(x => [-1, 0, 1].any(y => places.has(Point { x: point.x + x, y: y - point.y })))
    })
  })
}

// As the program placed that wing before noses were centered.
const uncentered_design = `{"section":{"listed":{"name":"Wing section","points":[`
  + `{"x":1,"y":-0.0020002},{"x":0.299929993,"y":0.058005801},{"x":0,"y":0},`
  + `{"x":0,"y":-0.0040004},{"x":0.299929993,"y":-0.062006201},{"x":1,"y":-0.0020002}]}},`
  + `"angle":0,"blocks":[]}`

test "a design from before noses were centered keeps its wing, and refuses another" with scenarios {
  scenarios.run(main, autostart: false, () => {
    write_file("wing.json", uncentered_design)
    write_file("wing.dat", flat_nose)
    write_file("thicker.dat", flat_nose.replace("0.06", "0.07"))
    for other in ["--naca 2412", "--outline thicker.dat"] {
      result = run_command("wing.json wing.su2 {other}")
      expect result.exit_code == 1 and result.stderr.contains("for another wing")
    }

    editor = start(each("", "--outline wing.dat"))
    points = points_in(export_after(editor, "t", "chords"))
    expect points[0] == "0.000000000 0.000000000" and points.has("1.000000000 -0.002000200")
    expect quit(editor) == 0
  })
}

// The same wing, as it was placed then if its file ran the other way.
const uncentered_reversed = `{"section":{"listed":{"name":"Wing section","points":[`
  + `{"x":1,"y":0.0020002},{"x":0.299929993,"y":0.062006201},{"x":0,"y":0.0040004},`
  + `{"x":0,"y":0},{"x":0.299929993,"y":-0.058005801},{"x":1,"y":0.0020002}]}},`
  + `"angle":0,"blocks":[]}`

test "a design from before noses were centered keeps a nose that isn't the origin" with scenarios {
  scenarios.run(main, autostart: false, () => {
    write_file("wing.json", uncentered_reversed)
    write_file("wing.dat", flat_nose.lines().reversed().join("\n"))
    editor = start(each("", "--outline wing.dat"))
    press(editor, "g-.1 0\r\t", "x 0  y 0.0040004")
    expect points_in(export_after(editor, "t", "chords"))[0] == "0.000000000 0.004000400"
    expect quit(editor) == 0
  })
}

test "a tilted outline stays tilted" with scenarios {
  scenarios.run(main, autostart: false, () => {
    write_file("wing.dat", "2 -0.2\n1 0.1\n0 0\n1 -0.2\n2 -0.2")
    editor = start("--outline wing.dat")
    points = points_in(export_after(editor, "tC0.15\r", "meters"))
    expect screen(editor).starts_with(" READY ")
    expect points[0] == "0.000000000 0.000000000" and points.has("0.150000000 -0.015000000")
    expect quit(editor) == 0
  })
}

test "if both the design and the outline are bad, only the design is blamed" with scenarios {
  scenarios.run(main, autostart: false, () => {
    outline = "W\n1 0\nx y\n"
    write_file("wing.json", "notes")
    write_file("wing.dat", outline)
    result = run_command("wing.json wing.su2 --outline wing.dat")
    expect result.exit_code == 1 and result.stderr.contains("can't open the design")
    expect not result.stderr.contains("outline") and not result.stderr.contains("two numbers")
    expect read_file("wing.json") == "notes" and read_file("wing.dat") == outline
  })
}

test "a bad outline is refused for a saved design too" with scenarios {
  scenarios.run(main, autostart: false, () => {
    write_file("wing.json", uncentered_design)
    write_file("wing.dat", "W\n1 0\nx y\n")
    result = run_command("wing.json wing.su2 --outline {each("wing.dat", "missing.dat")}")
    expect result.exit_code == 1 and result.stderr.contains("can't use the outline")
  })
}

// Starts a new design, and waits for its C-grid to be saved. Returns the file's contents too.
fn with_saved_c_grid() -> (HostProcess, Text) {
  editor = start()
  press(editor, "t", "3,072 cells")
  scenarios.wait(1s)
  (editor, read_file("wing.json") else panic("it was saved"))
}

// What was printed once the terminal had been put back.
fn parting_words(editor: HostProcess) -> Text {
  editor.terminal_output().cut_text("\x1b[?1049l").1?.replace("\r\n", "\n") else panic("it left")
}

test "a file that's removed after the last save is written again on leaving" with scenarios {
  scenarios.run(main, autostart: false, () => {
    (editor, saved) = with_saved_c_grid()
    remove_file("wing.json")
    expect quit(editor) == 0 and read_file("wing.json") == saved
    expect_saved("3,072 cells")
  })
}

test "a file that's replaced after the last save is left, and the design printed" with scenarios {
  scenarios.run(main, autostart: false, () => {
    (editor, saved) = with_saved_c_grid()
    write_file("wing.json", old_design)
    expect quit(editor) == 1 and read_file("wing.json") == old_design
    expect parting_words(editor).starts_with("{saved}airgrid: can't save the design")
  })
}

test "an editor that has saved nothing doesn't look at its file on leaving" with scenarios {
  scenarios.run(main, autostart: false, () => {
    expect quit(with_saved_c_grid().0) == 0
    editor = start()
    other: Text? = each(none, old_design)
    if other is some(text) { write_file("wing.json", text) } else { remove_file("wing.json") }
    expect quit(editor) == 0 and parting_words(editor) == "" and read_file("wing.json") == other
  })
}

type Happening = change | undo | pause | file_removed | file_replaced(is_design: Bool)

type Happenings = List<Happening> where it.size <= 6

type Leaving = quit | interrupt | signal

test "however I leave, a design that I changed is in its file, or else it's printed" (
  happenings: Happenings,
  leaving: Leaving,
) with scenarios {
  scenarios.run(main, autostart: false, () => {
    write_file("wing.json", old_design)
    editor = start()
    var angles: List<Int> = [3], has_changed = false, theirs: Text? = none
    for at, happening in happenings {
      match happening {
        :change => {
          angles.push(10 + at)
          has_changed = true
          press(editor, "a{10 + at}\r", "at {10 + at}°")
        }
        :undo => if angles.size > 1 {
          _ = angles.pop()
          press(editor, "u", "at {angles[angles.size - 1]}°")
        }
        :pause => scenarios.wait(1s)
        :file_removed => {
          theirs = none
          if read_file("wing.json") is not none { remove_file("wing.json") }
        }
        :file_replaced(is_design) => {
          contents: Text = if is_design { uncentered_design } else { "" }
          write_file("wing.json", contents)
          theirs = contents
        }
      }
    }

    match leaving {
      :quit => editor.type_text("q")
      :interrupt => editor.type_text("\x03")
      :signal => editor.signal(:term)
    }

    exit_code = editor.wait_for_exit(10s)
    (mine, is_told) = ("\"angle\": {angles[angles.size - 1]},", has_changed and theirs is not none)
    if theirs is some(contents) {
      expect read_file("wing.json") == contents
    } else if has_changed {
      expect (read_file("wing.json") else "").contains(mine)
    }

    expect if is_told { parting_words(editor).contains(mine) } else { parting_words(editor) == "" }
    expect exit_code == match leaving {
      :signal => 143
      :quit | :interrupt if is_told => 1
      :quit => 0
      :interrupt => 130
    }
  })
}

test "on a full disk, leaving fails only if the file has to be written again" with scenarios {
  scenarios.run(main, autostart: false, () => {
    (editor, saved) = with_saved_c_grid()
    is_removed = each(false, true)
    if is_removed { remove_file("wing.json") }
    scenarios.set_disk_fault(:full, optional: not is_removed)
    expect quit(editor) == if is_removed { 1 } else { 0 }
    expect parting_words(editor).starts_with(saved) == is_removed
  })
}
