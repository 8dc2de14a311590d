// The state of the editor. This module knows nothing about the screen.
import ./camera { Camera }
import ./plane { Bounds }
import ./section { Section }

pub data App { section: Section, camera: Camera }

pub fn App.new(section: Section) -> App {
  App { section, camera: Camera.fitted(Bounds.around(section.outline())) }
}
