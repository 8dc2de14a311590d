// The tests in this folder run the real main on a simulated machine, and type into its terminal.
import extra/tui
import server/scenarios { HostProcess, becomes_true, read_file, start_command, write_file }

pub fn screen(editor: HostProcess) -> Text {
  var pane = tui.Pane.new(80, 24, 0)
  _ = pane.push(editor.terminal_output().bytes)
  pane.frame(0).text()
}

// Types the keys, and waits for the screen to show the text.
pub fn press(editor: HostProcess, keys: Str, expected: Str) {
  editor.type_text(keys)
  expect becomes_true(5s, () => screen(editor).contains(expected))
}

pub fn start(options: Str = "") -> HostProcess {
  editor = start_command("wing.json wing.su2 {options}", has_terminal: true)
  expect becomes_true(5s, () => screen(editor).contains("READY"))
  editor
}

pub fn quit(editor: HostProcess) -> Int? {
  editor.type_text("q")
  editor.wait_for_exit(10s)
}

// Opens the design again, and expects the screen to show the text.
pub fn expect_saved(text: Str) {
  editor = start()
  press(editor, "", text)
  expect quit(editor) == 0
}

// Types the keys, exports, and returns the file. The message has to name the unit.
pub fn export_after(editor: HostProcess, keys: Str, unit: Str) -> Text {
  write_file("wing.su2", "")
  editor.type_text("{keys}x")
  expect becomes_true(5s, () => read_file("wing.su2") != "")
  press(editor, "", "in {unit} to wing.su2.")
  read_file("wing.su2") else panic("it was exported")
}

// Each point's x and y, as they're written.
pub fn points_in(exported: Str) -> List<Text> {
  exported.lines().filter(line => line.contains(".")).map(line => "{line.cut_last(' ').0}")
}
