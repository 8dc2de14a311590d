// The state of the editor, and what each command does to it. There are no ports here.
import ./c_grid
import ./camera { Camera, Viewport }
import ./command { Command }
import ./cursor { Cursor }
import ./design { Design }
import ./plane { Bounds, vec }
import ./review { Review }

const zoom_factor = 1.6

// What's in view before there are any blocks.
const first_view = Bounds { low: vec(-1.0, -1.0), high: vec(2.5, 1.0) }

// Why a command can't be carried out now.
pub data Refused { reason: Text }

pub Refused is Shown {
  fn text(self) -> Text { @reason }
}

pub type Notice = nothing | done(Text) | warning(Text)

pub type App {
  pub readonly design: Frozen<Design>,
  // This is always the review of `design`, since only `App.adopt` changes either.
  pub readonly review: Frozen<Review>,
  pub readonly camera: Camera,
  pub readonly cursor: Cursor = Cursor { at: vec(0.5, 0.5) },
  pub notice: Notice = :nothing,
  pub shows_help: Bool = false,
}

pub fn App.new(take design: Design) -> App {
  App { review: Frozen.of(Review.of(design)), camera: overview(design), design: Frozen.of(design) }
}

fn overview(design: Design) -> Camera {
  Camera.fitted(if design.layout.blocks.is_empty() { first_view } else { design.bounds() })
}

// A command that's refused changes nothing, and leaves the reason as a notice.
pub fn App.run(edit self, command: Command, viewport: Viewport) {
  @notice = :nothing
  @carry_out(command, viewport) catch refusal { @notice = :warning("Can't do that: {refusal}.") }
}

fn App.carry_out(edit self, command: Command, viewport: Viewport) {
  match command {
    :steer(right, up) => @point(@cursor.steered(right, up, viewport), viewport)
    :next_stop(steps) => @point(@cursor.at_next_stop(@design.value, steps), viewport)
    :next_edge(steps) => {
      _ = @selected_edge()
      @point(@cursor.at_next_edge(@design.value, steps), viewport)
    }
    :zoom_in => @camera.zoom(zoom_factor, @cursor.at)
    :zoom_out => @camera.zoom(1.0 / zoom_factor, @cursor.at)
    :fit_all => @look(overview(@design.value), viewport)
    :fit_wing => @look(Camera.fitted(Bounds.around(@design.wing.outline)), viewport)
    :lay_c_grid => @lay_c_grid(viewport)
    :help => @shows_help = true
    // This is for the view to do.
    :quit => {}
  }
}

fn App.point(edit self, moved: Cursor?, viewport: Viewport) {
  @cursor = moved else fail Refused { reason: "that's over a million chords from the wing" }
  @camera.follow(@cursor.at, viewport)
}

// Changes the view, and brings the cursor along if it would be left out of sight.
fn App.look(edit self, camera: Camera, viewport: Viewport) {
  @camera = camera
  if not camera.viewport(viewport.columns, viewport.rows).is_near(@cursor.at, 0.0) {
    @cursor = Cursor.sent_to(camera.center) else @cursor
  }
}

fn App.selected_edge(self) -> Size {
  @cursor.selected_edge(@design.value) else fail Refused { reason: "there are no blocks yet" }
}

fn App.change<E>(edit self, edit_design: fn(edit Design) fails E) {
  var changed = copy @design.value
  edit_design(edit changed)
  @adopt(Frozen.of(changed))
}

fn App.adopt(edit self, take design: Frozen<Design>) {
  if design.layout.edges.size != @design.layout.edges.size { @cursor.edge = none }
  @review = Frozen.of(Review.of(design.value))
  @design = design
}

fn App.lay_c_grid(edit self, viewport: Viewport) {
  if not @design.layout.blocks.is_empty() { fail Refused { reason: "there are blocks already" } }
  @change(design => design.layout = c_grid.around(design.wing.value))
  @look(overview(@design.value), viewport)
}
