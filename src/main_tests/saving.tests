// Saving while the editor runs.
import server/scenarios { becomes_true, read_file, write_file }
import ../main
import ../typing { viscous }
import ./editor { expect_saved, press, quit, screen, start }

test "a change survives a power cut a second later" with scenarios {
  scenarios.run(main.main, autostart: false, () => {
    press(start(), "ta3\r", "at 3°")
    scenarios.wait(1s)
    scenarios.power_loss()
    expect_saved(" READY   NACA 0012 at 3°")
  })
}

test "an undo and a redo are saved like any other change" with scenarios {
  scenarios.run(main.main, autostart: false, () => {
    editor = start()
    steps = [("ta3\r", "at 3°"), ("a5\r", "at 5°"), ("u", "at 3°"), ("U", "at 5°")]
    last = each(2, 3)
    for (keys, shown) in steps[..=last] {
      press(editor, keys, shown)
      scenarios.wait(1s)
    }

    scenarios.power_loss()
    expect_saved(steps[last].1)
  })
}

test "a change is saved within half a second, even if the keys keep coming" with scenarios {
  scenarios.run(main.main, autostart: false, () => {
    editor = start()
    scenarios.wait(each(0ms, 1300ms))
    for angle in 1..=6 {
      editor.type_text("a{angle}\r")
      scenarios.wait(100ms)
    }

    expect (read_file("wing.json") else "").contains(`"angle": `)
    expect not (read_file("wing.json") else "").contains(`"angle": 0`)
  })
}

test "a change is saved before Ctrl-Z suspends the editor" with scenarios {
  scenarios.run(main.main, autostart: false, () => {
    editor = start()
    scenarios.wait(1s)
    editor.type_text("a3\r\x1a")
    scenarios.wait(100ms)
    scenarios.power_loss()
    expect_saved("at 3°")
  })
}

test "whatever key follows a change, the change is saved first" with scenarios {
  scenarios.run(main.main, autostart: false, () => {
    editor = start()
    scenarios.wait(1s)
    (change, shown) =
      each(("a3\r", "at 3°"), ("a3\ra5\ru", "at 3°"), ("a3\ruU", "at 3°"), ("t", "3,072 cells"))

    next_key =
      each("\x1a", "\x0c", "\x1b[C", "\x1b[200~pasted\x1b[201~", "x", "b", "g", "?", "z", "y")
    editor.type_text(change + next_key)

    // The power fails before a timer could save it.
    scenarios.wait(200ms)
    scenarios.power_loss()
    expect_saved(shown)
  })
}

test "a full disk is reported, and the design is saved once there's room" with scenarios {
  scenarios.run(main.main, autostart: false, () => {
    editor = start()
    scenarios.set_disk_fault(:full)
    press(editor, "ta3\r", "NOT SAVED")
    scenarios.set_disk_fault(:ok)
    expect becomes_true(5s, () => not screen(editor).contains("NOT SAVED"))
    editor.signal(:kill)
    expect_saved("at 3°")
  })
}

test "when two editors save at once, one is told, and prints its design" with scenarios {
  scenarios.run(main.main, autostart: false, () => {
    expect quit(start()) == 0
    (first, second) = (start(), start())
    first.type_text("a1\rq")
    second.type_text("a2\rq")
    codes = (first.wait_for_exit(10s), second.wait_for_exit(10s))
    expect codes == (0, 1) or codes == (1, 0)
    (loser, kept, printed) = if codes.0 == 0 { (second, 1, 2) } else { (first, 2, 1) }
    expect loser.terminal_output().contains("\"angle\": {printed}")
    expect_saved("at {kept}°")
  })
}

test "sizes and the Reynolds number are saved, and give the same export again" with scenarios {
  scenarios.run(main.main, autostart: false, () => {
    editor = start()
    press(editor, "{viscous}R1e6\ra10\rc60\rx", "and 7,680 cells in chords to wing.su2")
    expect quit(editor) == 0
    exported = read_file("wing.su2")
    write_file("wing.su2", "")

    again = start()
    press(again, "x", "and 7,680 cells in chords to wing.su2")
    expect quit(again) == 0 and read_file("wing.su2") == exported
  })
}
