// Exports a grid to its file.
import io
import ./review { Review }
import ./su2

pub type Refusal = not_ready | not_a_grid(Text)

pub Refusal is Shown {
  fn text(self) -> Text {
    match self {
      :not_ready => "the grid isn't ready, and p goes to each problem"
      :not_a_grid(name) => "{name} holds something other than a grid"
    }
  }
}

pub fn export(path: Path, grid: Review) {
  // A grid that isn't ready never replaces the last one that was.
  claim if not grid.is_ready() { fails and io.save_with never called }

  if not grid.is_ready() { fail Refusal.not_ready }
  if holds_something_else(path) { fail Refusal.not_a_grid(path.display()) }
  io.save_with(path, add => su2.write(grid, text => add(text)))
}

// A slip on the command line could name the design or the outline.
fn holds_something_else(path: Path) -> Bool {
  file = io.open(path) catch io.Error { reason: :missing, .. } { return false }
  file.size() > 0 and file.read_exact(0, su2.first_word.size) != copy su2.first_word.bytes
}
