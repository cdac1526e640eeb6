// Wells and a job for the other tests.

import ./caliper { Hole, Reading }
import ./cement { Cement }
import ./placing { Placing, Zone }
import ./pumping { Pipe }
import ./row { Job }
import ./units { Depth, Feet, Inches, Span }
import ./well { Well }

pub fn span(top: Depth, bottom: Depth) -> Span { Span { top, bottom } }
pub fn zone(top: Feet, bottom: Feet) -> Zone { Zone { top, bottom } }

// Returns 2000 ft of 8.5 in hole, with a reading in the middle of each foot. Each change gives some
// feet another diameter, or takes their readings away if that's 0. Over 12 in is washed out, and
// gaps of up to 10 ft are bridged.
pub fn well_with(changes: [(Int, Int, Inches)]) -> Well {
  var readings = List.filled_by(2000, foot => Reading { depth: Feet(foot) + 0.5, diameter: 8.5 })
  for (top, bottom, diameter) in changes {
    for foot in top..bottom { readings[foot].diameter = diameter }
  }

  Well(Hole { total_depth: 2000, casing: none, washout_diameter: 12, max_gap: 10 }, readings)
}

pub const usual_job = Job {
  pipe: Pipe { outside: 2.875, inside: 2.441 },
  cement: Cement { sack_yield: 1.15, excess_percent: 0 },
  placing: Placing { margin: 50, seat: 20, max_shift: 100 },
}
