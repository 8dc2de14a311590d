// What each key means, and the help that lists them.
import extra/tui { Key }
import ./question { Question }

// How many steps a capital letter or a shifted arrow moves the cursor.
const stride = 5

// In degrees.
const bend_step = 15

pub type Command =
  | steer(right: Int, up: Int)
  | next_stop(Int)
  | next_edge(Int)
  | next_problem
  | worst_jump
  | zoom_in
  | zoom_out
  | fit_all
  | fit_wing
  | put_corner
  | take_back_corner
  | cancel
  // Takes what was typed as the answer to a question.
  | submit
  | pick_up_corner
  | snap_edge
  | delete_block
  | lay_c_grid
  | ask(Question)
  | next_bunching
  | spread_spacing
  | bend(degrees: Int)
  | undo
  | redo
  | export
  | help
  | quit

pub table for_key(key: Key, has_shift: Bool) -> Command? {
  :left                    | true  => :steer(-stride, 0)
  :right                   | true  => :steer(stride, 0)
  :up                      | true  => :steer(0, stride)
  :down                    | true  => :steer(0, -stride)
  :left or :char('h')      | _     => :steer(-1, 0)
  :right or :char('l')     | _     => :steer(1, 0)
  :up or :char('k')        | _     => :steer(0, 1)
  :down or :char('j')      | _     => :steer(0, -1)
  :char('H')               | _     => :steer(-stride, 0)
  :char('L')               | _     => :steer(stride, 0)
  :char('K')               | _     => :steer(0, stride)
  :char('J')               | _     => :steer(0, -stride)
  :tab                     | false => :next_stop(1)
  :tab                     | true  => :next_stop(-1)
  :char('e')               | _     => :next_edge(1)
  :char('E')               | _     => :next_edge(-1)
  :char('p')               | _     => :next_problem
  :char('v')               | _     => :worst_jump
  :char('+') or :char('=') | _     => :zoom_in
  :char('-')               | _     => :zoom_out
  :char('f')               | _     => :fit_all
  :char('w')               | _     => :fit_wing
  :char(' ') or :enter     | _     => :put_corner
  :backspace               | _     => :take_back_corner
  :escape                  | _     => :cancel
  :char('m')               | _     => :pick_up_corner
  :char('s')               | _     => :snap_edge
  :char('d')               | _     => :delete_block
  :char('g')               | _     => :ask(:place)
  :char('c')               | _     => :ask(:cells)
  :char('r')               | _     => :ask(:ratio)
  :char('z')               | _     => :ask(:sizes)
  :char('n')               | _     => :ask(:boundary)
  :char('a')               | _     => :ask(:angle)
  :char('R')               | _     => :ask(:reynolds)
  :char('C')               | _     => :ask(:chord)
  :char('b')               | _     => :next_bunching
  :char('B')               | _     => :spread_spacing
  :char(')')               | _     => :bend(bend_step)
  :char('(')               | _     => :bend(-bend_step)
  :char('u')               | _     => :undo
  :char('U')               | _     => :redo
  :char('t')               | _     => :lay_c_grid
  :char('x')               | _     => :export
  :char('?')               | _     => :help
  :char('q')               | _     => :quit
  _                        | _     => none
}

pub table for_key_while_typing(key: Key) -> Command? {
  :enter  => :submit
  :escape => :cancel
  else    => none
}

pub table Topic | title: Str {
  looking       | "Looking around"
  blocks        | "Blocks"
  edges         | "The edge nearest the cursor"
  whole         | "The whole grid"
}

pub const help: [(Topic, Str, Str)] = [
  (:looking, "arrows", "move, or hjkl; Shift is 5x"),
  (:looking, "g", "go to an exact x and y"),
  (:looking, "Tab", "next corner, nose or tail"),
  (:looking, "e E", "next, previous edge"),
  (:looking, "p", "next problem"),
  (:looking, "v", "worst jump in cell size"),
  (:looking, "+ -", "zoom in, out"),
  (:looking, "f w", "fit everything, the wing"),
  (:blocks, "Space", "put a corner; 4 make a block"),
  (:blocks, "Bksp", "take one back; Esc drops all"),
  (:blocks, "m", "move the nearest corner"),
  (:blocks, "d", "delete the block here"),
  (:blocks, "t", "start from a C-grid"),
  (:edges, "s", "snap it to the wing"),
  (:edges, "c", "ask for a number of cells"),
  (:edges, "b", "change where its cells bunch"),
  (:edges, "r", "set how strongly they bunch"),
  (:edges, "z", "size its first and last cells"),
  (:edges, "B", "space its tied edges alike"),
  (:edges, "( )", "bend it into an arc"),
  (:edges, "n", "name it as a boundary"),
  (:whole, "a", "set the angle of attack"),
  (:whole, "R", "set the Reynolds number"),
  (:whole, "C", "set the chord in meters"),
  (:whole, "u U", "undo, redo"),
  (:whole, "x", "export it, if it's ready"),
  (:whole, "q", "quit"),
]
