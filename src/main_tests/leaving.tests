// Leaving the editor, after which a changed design is in its file or has been printed.
import server/scenarios { HostProcess, read_file, remove_file, write_file }
import ../main
import ./editor { expect_saved, press, quit, start }
import ./sample_files { old_design, uncentered_design }

test "the last change is saved however the editor ends" with scenarios {
  scenarios.run(main.main, autostart: false, () => {
    editor = start("--naca 4412")
    press(editor, "ta3\r", "at 3°")
    (keys, exit_code) = each(("q", 0), ("\x03", 130))
    editor.type_text(keys)
    expect editor.wait_for_exit(10s) == exit_code
    expect_saved(" READY   NACA 4412 at 3°")
  })
}

test "the last change is saved at a signal, and the terminal is put back" with scenarios {
  scenarios.run(main.main, autostart: false, () => {
    editor = start()
    press(editor, "ta3\r", "at 3°")
    editor.signal(each(:term, :hup))
    _ = editor.wait_for_exit(10s)
    expect editor.terminal_output().contains("\x1b[?1049l")
    expect_saved(" READY   NACA 0012 at 3°")
  })
}

// Starts a new design, and waits for its C-grid to be saved. Returns the file's contents too.
fn with_saved_c_grid() -> (HostProcess, Text) {
  editor = start()
  press(editor, "t", "3,072 cells")
  scenarios.wait(1s)
  (editor, read_file("wing.json") else panic("it was saved"))
}

// What was printed once the terminal had been put back.
fn parting_words(editor: HostProcess) -> Text {
  editor.terminal_output().cut_text("\x1b[?1049l").1?.replace("\r\n", "\n") else panic("it left")
}

test "a file that's removed after the last save is written again on leaving" with scenarios {
  scenarios.run(main.main, autostart: false, () => {
    (editor, saved) = with_saved_c_grid()
    remove_file("wing.json")
    expect quit(editor) == 0 and read_file("wing.json") == saved
    expect_saved("3,072 cells")
  })
}

test "a file that's replaced after the last save is left, and the design printed" with scenarios {
  scenarios.run(main.main, autostart: false, () => {
    (editor, saved) = with_saved_c_grid()
    write_file("wing.json", old_design)
    expect quit(editor) == 1 and read_file("wing.json") == old_design
    expect parting_words(editor).starts_with("{saved}airgrid: can't save the design")
  })
}

test "the same design, laid out differently, is left too, and the design printed" with scenarios {
  scenarios.run(main.main, autostart: false, () => {
    (editor, saved) = with_saved_c_grid()
    on_one_line = saved.words().list().join("")
    write_file("wing.json", on_one_line)
    expect quit(editor) == 1 and read_file("wing.json") == on_one_line
    expect parting_words(editor).starts_with(saved)
  })
}

test "an editor that has saved nothing doesn't look at its file on leaving" with scenarios {
  scenarios.run(main.main, autostart: false, () => {
    expect quit(with_saved_c_grid().0) == 0
    editor = start()
    other: Text? = each(none, old_design)
    if other is some(text) { write_file("wing.json", text) } else { remove_file("wing.json") }
    expect quit(editor) == 0 and parting_words(editor) == "" and read_file("wing.json") == other
  })
}

test "on a full disk, leaving fails only if the file has to be written again" with scenarios {
  scenarios.run(main.main, autostart: false, () => {
    (editor, saved) = with_saved_c_grid()
    is_removed = each(false, true)
    if is_removed { remove_file("wing.json") }
    scenarios.set_disk_fault(:full, optional: not is_removed)
    expect quit(editor) == if is_removed { 1 } else { 0 }
    expect parting_words(editor).starts_with(saved) == is_removed
  })
}

type Happening = change | undo | pause | file_removed | file_replaced(is_design: Bool)

type Happenings = List<Happening> where it.size <= 6

type Leaving = quit | interrupt | signal

test "however I leave, a design that I changed is in its file, or else it's printed" (
  happenings: Happenings,
  leaving: Leaving,
) with scenarios {
  scenarios.run(main.main, autostart: false, () => {
    write_file("wing.json", old_design)
    editor = start()
    var angles: List<Int> = [3], has_changed = false, theirs: Text? = none
    for at, happening in happenings {
      match happening {
        :change => {
          angles.push(10 + at)
          has_changed = true
          press(editor, "a{10 + at}\r", "at {10 + at}°")
        }
        :undo => if angles.size > 1 {
          _ = angles.pop()
          press(editor, "u", "at {angles[angles.size - 1]}°")
        }
        :pause => scenarios.wait(1s)
        :file_removed => {
          theirs = none
          if read_file("wing.json") is not none { remove_file("wing.json") }
        }
        :file_replaced(is_design) => {
          contents: Text = if is_design { uncentered_design } else { "" }
          write_file("wing.json", contents)
          theirs = contents
        }
      }
    }

    match leaving {
      :quit => editor.type_text("q")
      :interrupt => editor.type_text("\x03")
      :signal => editor.signal(:term)
    }

    exit_code = editor.wait_for_exit(10s)
    (mine, is_told) = ("\"angle\": {angles[angles.size - 1]},", has_changed and theirs is not none)
    if theirs is some(contents) {
      expect read_file("wing.json") == contents
    } else if has_changed {
      expect (read_file("wing.json") else "").contains(mine)
    }

    expect if is_told { parting_words(editor).contains(mine) } else { parting_words(editor) == "" }
    expect exit_code == match leaving {
      :signal => 143
      :quit | :interrupt if is_told => 1
      :quit => 0
      :interrupt => 130
    }
  })
}
