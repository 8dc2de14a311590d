// When a grid is exported, and which files it may replace.
import server/scenarios { read_file, write_file }
import ../main
import ../typing { one_cell }
import ./editor { expect_saved, press, quit, start }

test "the README's first example runs as it's shown" with scenarios {
  scenarios.run(main.main, autostart: false, () => {
    editor = start("--naca 2412")
    press(editor, "tx", "Exported 3,200 points and 3,072 cells in chords to wing.su2.")
    expect quit(editor) == 0
    expect_saved(" READY   NACA 2412 at 0°")
  })
}

test "only a ready grid is exported, and the last one stays until then" with scenarios {
  scenarios.run(main.main, autostart: false, () => {
    editor = start()
    press(editor, "x", "Can't export: the grid isn't ready")
    expect read_file("wing.su2") is none

    press(editor, "{one_cell}x", "Exported 4 points and 1 cell in chords to wing.su2.")
    exported = read_file("wing.su2") else panic("it was exported")
    expect exported.starts_with("NDIME= 2\nNELEM= 1\n9 0 1 2 3 0\n")

    press(editor, "g1 2\rmg0.1 2.9\r x", "Can't export: the grid isn't ready")
    expect read_file("wing.su2") == exported
    press(editor, "uc2\rx", "Can't export: the grid isn't ready")
    press(editor, "pc\rx", "Exported 6 points and 2 cells")
    expect quit(editor) == 0
  })
}

test "a grid isn't exported while an edge can't have its sizes" with scenarios {
  scenarios.run(main.main, autostart: false, () => {
    editor = start()
    press(editor, "{one_cell}z0.5 -\rx", "Can't export: the grid isn't ready")
    expect quit(editor) == 0 and read_file("wing.su2") is none
  })
}

test "an export never replaces another kind of file" with scenarios {
  scenarios.run(main.main, autostart: false, () => {
    write_file("wing.su2", each("notes", "a much longer note"))
    before = read_file("wing.su2")
    editor = start()
    press(editor, "{one_cell}x", "something other than a grid")
    expect quit(editor) == 0 and read_file("wing.su2") == before
  })
}

test "an export to a full disk says so, and leaves the last one whole" with scenarios {
  scenarios.run(main.main, autostart: false, () => {
    write_file("wing.su2", "NDIME= 2\n")
    editor = start()
    scenarios.set_disk_fault(:full)
    press(editor, "{one_cell}x", "Can't export")
    scenarios.set_disk_fault(:ok)
    expect quit(editor) == 0 and read_file("wing.su2") == "NDIME= 2\n"
  })
}
