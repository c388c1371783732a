// Searches for a way to seat a section in which every group sits together.

import ./progress { Progress }
import ./sections { Section }
import ./standards { Standard }
import ./wedge { seat_as_wedge }

// Returns the row of each seat in the order that they're taken, if it finds a way.
pub fn seat_together(section: Section, standard: Standard) -> List<Size>? {
  limits = standard.limits(section.rows)
  var progress = Progress.new(section.rows)
  for part in section.parts {
    if not seat_as_wedge(edit progress, part, limits) { return none }
  }

  progress.order
}
