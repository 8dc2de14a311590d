// The file that a design is kept in.
import io
import json { Json }
import ./design { Design }
import ./layout { Layout, Sketch }
import ./meters { Chord }
import ./section { Section }
import ./sizes { Reynolds }
import ./wing { Angle }

// Each block is saved by itself. They're joined again as they're read, just as when they were
// drawn, so not even a file that was edited by hand can give a layout that's joined wrongly.
data Saved {
  section: Section,
  angle: Angle,
  reynolds: Reynolds? = none,
  chord: Chord? = none,
  blocks: List<Sketch>,
}

Saved is Json { is_saved = true }

fn encode(design: Design) -> List<u8> {
  saved = Saved {
    section: design.section.value,
    angle: design.angle,
    reynolds: design.reynolds,
    chord: design.chord,
    blocks: design.layout.sketches(),
  }

  concat([json.pretty(json.encode(saved)), "\n"])
}

// An unknown field is refused, since the next save would drop it.
fn decode(bytes: [u8]) -> Design {
  saved = json.decode_strict<Saved>(bytes)
  Design(saved.section, saved.angle, Layout.of(saved.blocks), saved.reynolds, saved.chord)
}

pub type DesignFile {
  path: Path,
  // What the file may hold if nobody else has written to it. A save that fails may still have
  // replaced it, so there can be several.
  own_contents: List<List<u8>> = [],
  // Whether a save has succeeded since it was opened.
  pub readonly has_saved: Bool = false,
}

// There's no design if the file doesn't exist yet.
pub fn open(path: Path) -> (DesignFile, Design?) {
  bytes = io.read(path) catch io.Error { reason: :missing, .. } {
    return (DesignFile { path }, none)
  }

  design = decode(bytes)
  (DesignFile { path, own_contents: [bytes] }, design)
}

// Fails with `changed` if someone else has written to the file, and leaves their work there.
pub fn DesignFile.save(edit self, design: Design) {
  claim if succeeds { @has_saved }

  bytes = encode(design)
  @own_contents.push_unique(bytes)
  io.update(@path, wait: 2s, had => {
    if had is some(found) and not @own_contents.any(own => own == found) {
      fail io.error(@path, :changed)
    }

    bytes
  })

  (@own_contents, @has_saved) = ([bytes], true)
}

// Whether the file can be read, and has this design as it would be saved. Unlike a save, this needs
// no room on the disk and no turn at the file.
pub fn DesignFile.holds(self, design: Design) -> Bool {
  bytes = encode(design)

  // Reading a pipe could wait forever.
  details = io.stat(@path) catch _ { return false }
  if details?.kind is not some(:file) { return false }
  (io.read(@path, max_bytes: bytes.size) catch _ { return false }) == bytes
}

// For when the file can't be written.
pub fn print(design: Design) { io.write_stdout(encode(design)) }
