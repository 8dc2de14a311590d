// The state of the editor, and what each command does to it. There are no ports here.
import ./c_grid
import ./bunching { Bunching, Toward }
import ./camera { Camera, Viewport }
import ./chain
import ./command { Command }
import ./cursor { Cursor }
import ./design { Design }
import ./grid_lines { Lines }
import ./layout { Bend, Moved, Place, Settings, block_label, edge_label }
import ./meters { Chord }
import ./plane { Bounds, vec }
import ./problems
import ./question { Question }
import ./review { Problem, Review }
import ./sizes { Sizes }

const zoom_factor = 1.6

// What's in view before there are any blocks.
const first_view = Bounds { low: vec(-1.0, -1.0), high: vec(2.5, 1.0) }

// Why a command can't be carried out now.
pub data Refused { reason: Text }

fn no_blocks() -> Refused { Refused { reason: "there are no blocks yet" } }

pub type Notice = nothing | done(Text) | warning(Text)

pub type SaveStatus = saved | due | failed(Text)

pub type Mode =
  | looking
  // The corners so far of a new block.
  | drawing(List<Place>)
  | moving(corner: Size)

pub type App {
  pub readonly design: Frozen<Design>,
  pub readonly review: Frozen<Review>,
  // For drawing the grid. They take too long to work out again at every key.
  pub readonly lines: Frozen<List<Lines>>,
  earlier: List<Frozen<Design>> = [],
  undone: List<Frozen<Design>> = [],
  pub readonly mode: Mode = :looking,
  pub readonly camera: Camera,
  pub readonly cursor: Cursor = Cursor { at: vec(0.5, 0.5) },
  // The last of the problems' places that the cursor was sent to, since the design changed.
  last_visit: Size? = none,
  // What's being typed in, if anything is.
  pub readonly question: Question? = none,
  pub typed: Text = "",
  pub readonly save_status: SaveStatus,
  pub notice: Notice = :nothing,
  pub shows_help: Bool = false,
}
  // The grid that's shown and exported, and its verdict, are never those of an earlier design.
  claim identical(@review.value, Review.of(@design.value))
  claim identical(@lines.value, grid_lines.of(@review.mesh))
  // A design that has changed counts as unsaved until `note_saved` is called.
  claim every method except [note_saved] {
    if @save_status is :saved {
      old @save_status is :saved and identical(@design, old @design)
    }
  }

pub fn App.new(take design: Design, is_saved: Bool) -> App {
  reviewed = Review.of(design)
  App {
    save_status: if is_saved { :saved } else { :due },
    lines: Frozen.of(grid_lines.of(reviewed.mesh)),
    review: Frozen.of(reviewed),
    camera: overview(design),
    design: Frozen.of(design),
  }
}

pub fn App.note_saved(edit self) { @save_status = :saved }

pub fn App.note_failed_save(edit self, reason: Str) { @save_status = :failed(reason) }

fn overview(design: Design) -> Camera {
  Camera.fitted(if design.layout.blocks.is_empty() { first_view } else { design.bounds() })
}

// A command that's refused changes nothing, and leaves the reason as a notice.
pub fn App.run(edit self, command: Command, viewport: Viewport) {
  @notice = :nothing
  @carry_out(command, viewport) catch failure {
    reason: Text = match failure {
      Refused(refused) => refused.reason
      layout.Refusal(refusal) => "{refusal}"
    }

    @notice = :warning("Can't do that: {reason}.")
  }
}

fn App.carry_out(edit self, command: Command, viewport: Viewport) {
  match command {
    :steer(right, up) => @point(@cursor.steered(right, up, viewport), viewport)
    :next_stop(steps) => @point(@cursor.at_next_stop(@design.value, steps), viewport)
    :next_edge(steps) => {
      _ = @selected_edge()
      @point(@cursor.at_next_edge(@design.value, steps), viewport)
    }
    :next_problem => @next_problem(viewport)
    :worst_jump => @visit_worst_jump(viewport)
    :zoom_in => @camera.zoom(zoom_factor, @cursor.at)
    :zoom_out => @camera.zoom(1.0 / zoom_factor, @cursor.at)
    :fit_all => @look(overview(@design.value), viewport)
    :fit_wing => @look(Camera.fitted(Bounds.around(@design.wing.outline)), viewport)
    :put_corner => @put_corner(@target(viewport))
    :take_back_corner => @take_back_corner()
    :cancel => if @question is none { @mode = :looking } else { @question = none }
    :submit => @submit(viewport)
    :pick_up_corner => @pick_up_corner(viewport)
    :snap_edge => @snap_edge()
    :delete_block => @delete_block()
    :lay_c_grid => @lay_c_grid(viewport)
    :ask(question) => @ask(question)
    :next_bunching => @change_bunching(bunching => {
      bunching.toward = Toward.all[(Int(bunching.toward) + 1) % Toward.all.size]
    })
    :spread_spacing => @spread_spacing()
    :bend(degrees) => @bend(degrees)
    :undo => @undo()
    :redo => @redo()
    :help => @shows_help = true
    // These reach outside the editor, so the view does them.
    :export | :quit => {}
  }
}

fn App.point(edit self, moved: Cursor?, viewport: Viewport) {
  @cursor = moved else fail Refused { reason: "that's over a million chords from the wing" }
  @camera.follow(@cursor.at, viewport)
}

// Visits each place of each problem in turn.
fn App.next_problem(edit self, viewport: Viewport) {
  visits = @review.problems.flat_map(problem => {
    @places_of(problem).map(place => (place, problems.describe(problem)))
  })

  if visits.is_empty() { fail Refused { reason: "there's no problem to go to" } }
  next = if @last_visit is some(last) { (last + 1) % visits.size } else { 0 }
  (place, description) = visits[next]
  @point(place, viewport)
  (@last_visit, @notice) = (next, :warning(description))
}

fn App.places_of(self, problem: Problem) -> List<Cursor> {
  match problem {
    :no_blocks => [@cursor]
    :too_many_cells => {
      largest = @design.layout.edges.find_max_by(edge => edge.settings.cells else 0)
      [Cursor.on_edge(@design.value, largest else panic("cells need edges"))]
    }
    :inside_out(_, cell, _) | :inside_out_in_meters(_, cell) => {
      [Cursor.sent_to(@review.mesh.center(@review.mesh.cells[cell]))]
    }
    :coverage(:wing_covered) => [Cursor.sent_to(@design.wing.core)]
    :conflict(_) | :unmet_sizes(_, _) | :coverage(_) | :overlap_in_meters(_) | :unnamed(_) => {
      problems.edges_at_fault(problem).map(edge => Cursor.on_edge(@design.value, edge))
    }
  }
}

fn App.visit_worst_jump(edit self, viewport: Viewport) {
  worst = @review.jumps.worst else fail Refused { reason: "there's no jump to go to" }
  side = worst.side.segment(@review.mesh.points)
  @point(Cursor.sent_to(side.from.place().mix(side.to.place(), 0.5)), viewport)
}

// Changes the view, and brings the cursor along if it would be left out of sight.
fn App.look(edit self, camera: Camera, viewport: Viewport) {
  @camera = camera
  if not camera.viewport(viewport.columns, viewport.rows).overlaps(Bounds.at(@cursor.at)) {
    @cursor = Cursor.sent_to(camera.center)
  }
}

fn App.selected_edge(self) -> Size { @cursor.selected_edge(@design.value) else fail no_blocks() }

// An edit that leaves the design as it was isn't a step to undo.
fn App.change<E>(edit self, edit_design: fn(edit Design) fails E) {
  var changed = copy @design.value
  edit_design(edit changed)
  if changed == @design.value { return }

  @earlier.push(@design)
  @undone.clear()
  @adopt(Frozen.of(changed))
}

fn App.adopt(edit self, take design: Frozen<Design>) {
  // Corners and edges may have been numbered afresh.
  if design.layout.corners != @design.layout.corners
      or design.layout.blocks != @design.layout.blocks {
    @cursor.edge = none
    if @mode is :moving(_) { @mode = :looking }
  }

  @review = Frozen.of(Review.of(design.value))
  @lines = Frozen.of(grid_lines.of(@review.mesh))
  @design = design
  @last_visit = none
  if @save_status is :saved { @save_status = :due }
}

fn App.undo(edit self) {
  previous = @earlier.pop() else fail Refused { reason: "there's nothing to undo" }
  @undone.push(@design)
  @adopt(previous)
}

fn App.redo(edit self) {
  next = @undone.pop() else fail Refused { reason: "there's nothing to redo" }
  @earlier.push(@design)
  @adopt(next)
}

// Where Space would put a corner.
pub fn App.target(self, viewport: Viewport) -> Place {
  moving: Size? = if @mode is :moving(corner) { corner } else { none }
  @cursor.target(@design.value, viewport, moving)
}

fn App.put_corner(edit self, place: Place) {
  match @mode {
    :looking => @mode = :drawing([place])
    :drawing(corners) if corners.has(place) => fail layout.Refusal.repeated_corner
    :drawing([a, b, c]) => {
      @change(design => design.add_block([a, b, c, place]))
      @mode = :looking
      @notice = :done("Added {block_label(@design.layout.blocks.size - 1)}.")
    }
    :drawing(corners) => @mode = :drawing(corners + [place])
    :moving(corner) => {
      moved = @design.layout.with_corners_moved([(corner, place)])
      @make_move(moved, "The corner is on the wing.")
      @mode = :looking
    }
  }
}

fn App.take_back_corner(edit self) {
  :drawing(corners) = @mode else return
  @mode = if corners.size > 1 { :drawing(copy corners[..corners.size - 1]) } else { :looking }
}

fn App.pick_up_corner(edit self, viewport: Viewport) {
  corner = @cursor.nearest_corner(@design.value) else fail no_blocks()
  @point(Cursor.sent_to(@design.value.corner_position(corner)), viewport)
  @mode = :moving(corner)
}

fn App.snap_edge(edit self) {
  moved = @design.value.with_edge_snapped(@design.layout.edges[@selected_edge()])
  outcome = "The edge follows the wing."
  @notice = :done(outcome)
  @make_move(moved, outcome)
}

// Every move of corners is made here, so that no name is dropped without a word. If any is, the
// notice gives `outcome` and then the names.
fn App.make_move(edit self, moved: Moved, outcome: Str) {
  @change(design => design.layout = moved.layout)
  dropped = match moved.dropped_names {
    [] => return
    [name] => "The name {name} was dropped."
    names => "The names {names.join(", ")} were dropped."
  }

  @notice = :done("{outcome} {dropped} Press u to undo.")
}

fn App.delete_block(edit self) {
  block = @design.value.block_at(@cursor.at)
    else fail Refused { reason: "the cursor isn't in a block" }
  @change(design => design.layout = design.layout.without_block(block))
  @notice = :done("Deleted {block_label(block)}. Press u to undo.")
}

fn App.lay_c_grid(edit self, viewport: Viewport) {
  if not @design.layout.blocks.is_empty() { fail Refused { reason: "there are blocks already" } }
  @change(design => design.layout = c_grid.around(design.wing.value))
  @look(overview(@design.value), viewport)
}

fn App.change_edge<E>(edit self, edit_settings: fn(edit Settings) fails E) {
  edge = @selected_edge()
  @change(design => design.layout.change_edge(edge, edit_settings))

  // The edge stays selected, even if it has bent away from the cursor.
  @cursor.edge = edge
}

// An edge that has sizes loses them, and starts from even spacing.
fn App.change_bunching(edit self, edit_bunching: fn(edit Bunching)) {
  edge = @selected_edge()
  has_sizes = @design.layout.edges[edge].settings.sizes is not none
  @change_edge(settings => {
    if has_sizes { settings = settings.with_sizes(none) }
    edit_bunching(edit settings.bunching)
  })

  if has_sizes {
    @notice = :done("{edge_label(edge)}'s sizes were dropped. Press u to undo.")
  }
}

fn App.set_sizes(edit self, sizes: Sizes?) {
  if sizes is some(asked) and asked.in_chords(@design.reynolds) is none {
    fail Refused { reason: "a y+ needs a Reynolds number. Press Esc, and R to set one" }
  }

  @change_edge(settings => settings = settings.with_sizes(sizes))
}

fn App.set_chord(edit self, chord: Chord?) {
  claim @design.chord == chord

  // Nothing that's been drawn or asked of an edge changes, and nor does a y+.
  claim identical(@design.layout, old @design.layout) and identical(@design.wing, old @design.wing)
  claim identical(@design.reynolds, old @design.reynolds)

  @change(design => design.chord = chord)
}

fn App.bend(edit self, degrees: Int) {
  if @design.layout.follows_wing(@design.layout.edges[@selected_edge()]) {
    fail Refused { reason: "that edge follows the wing" }
  }

  @change_edge(settings => {
    settings.bend = Bend.of(settings.bend + degrees)
      else fail Refused { reason: "it's a half circle already" }
  })
}

fn App.spread_spacing(edit self) {
  edge = @selected_edge()
  @change(design => chain.spread_spacing(edit design.layout, edge))
  has_sizes = @design.layout.edges[edge].settings.sizes is not none
  outcome = if has_sizes { "have its sizes" } else { "are bunched as it is" }
  @notice = :done("The edges that are tied to {edge_label(edge)} {outcome}.")
}

fn App.ask(edit self, question: Question) {
  if question.is_about_edge {
    edge = @selected_edge()
    if question is :boundary and @design.layout.edges[edge].is_shared {
      fail Refused { reason: "{edge_label(edge)} is between two blocks, so it isn't a boundary" }
    }
  }

  (@question, @typed) = (question, "")
}

// The question stays open until it has an answer that can be used.
fn App.submit(edit self, viewport: Viewport) {
  question = @question else return
  answer = question.read(@typed) else fail Refused { reason: "type {question.expected}" }
  match answer {
    :cells(cells) => @change_edge(settings => settings.cells = cells)
    :ratio(ratio) => @change_bunching(bunching => {
      bunching.ratio = ratio
      if bunching.toward is :nowhere { bunching.toward = :start }
    })
    :sizes(sizes) => @set_sizes(sizes)
    :boundary(name) => @change_edge(settings => settings.name = name)
    :angle(angle) => @change(design => design.set_angle(angle))
    :reynolds(reynolds) => @change(design => design.reynolds = reynolds)
    :chord(chord) => @set_chord(chord)
    :place(point) => @point(Cursor.sent_to(point), viewport)
  }

  @question = none
}
