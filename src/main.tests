// These tests run the real main on a fake terminal. Time is simulated, so waiting takes no time.
import sockets { FakeSignals }
import system { FakeDisk, FakeEnv, FakeLog, FakeStdin, FakeStdout }
import unix { FakeTerminal }
import extra/tui

with Env = FakeEnv.new(),
  Fs, Disk = FakeDisk.new(),
  Log = FakeLog.new(),
  Signals = FakeSignals.new(),
  Stdin = FakeStdin { input: [], stays_open: true },
  Stdout, Console = FakeStdout.new(),
  Terminal = FakeTerminal.new()

// Plays the program's output on a terminal emulator, up to each place where it moves the cursor.
fn has_shown(text: Str) -> Bool {
  var pane = tui.Pane.new(80, 24, 0)
  for piece in Stdout.out.split('H') {
    _ = pane.push(concat([piece, "H"]))
    if pane.frame(0).text().contains(text) { return true }
  }

  false
}

test "q quits, and the terminal is put back" {
  // If the q were lost, the program would rightly keep running.
  run_as_written()
  Stdin.after(2s, "q")
  expect main() == 0 and Terminal.mode is :normal
  expect has_shown("NACA 0012")
}

test "Ctrl-C isn't a success" {
  run_as_written()
  Stdin.after(1s, "\x03")
  expect main() == 130
}

test "the terminal is put back after SIGTERM" {
  run_as_written()  // If the signal were lost, the program would rightly keep running.
  Signals.after(1s, :term)
  _ = main()
  expect Terminal.mode is :normal and Signals.exit_signal == :term
}

test "it says so if there's no terminal" {
  Terminal.attached = false
  expect main() == 1 and Log.lines.any(line => line.contains("can't use the terminal"))
}

test "the wing can come from a file" {
  run_as_written()
  Env.arguments = ["--outline", "wedge.dat"]
  Fs.files["wedge.dat"] = copy "Wedge\n1 0.1\n0 0\n1 -0.1\n".bytes
  Stdin.after(1s, "q")
  expect main() == 0 and has_shown("Wedge")
}

test "a damaged outline is refused, with its line" {
  run_as_written()
  Env.arguments = ["--outline", "wedge.dat"]
  Fs.files["wedge.dat"] = copy "Wedge\n1 0.1\n0 O\n1 -0.1\n".bytes
  expect main() == 1 and Log.lines.any(line => line.contains("line 3 isn't two numbers"))
}
