// A well and a job for the other tests, and a way to change a log.

import ./caliper { Hole, Reading }
import ./cement { Cement }
import ./placing { Placing, Zone }
import ./pumping { Pipe }
import ./row { Job }
import ./units { Depth, Feet, Inches, Span }
import ./well { Well }

pub fn span(top: Depth, bottom: Depth) -> Span { Span { top, bottom } }
pub fn zone(top: Feet, bottom: Feet) -> Zone { Zone { top, bottom } }

// Gives a diameter to every reading from one depth to another, including both ends. A diameter of 0
// takes those readings away.
pub type Change = (Feet, Feet, Inches)

pub fn changed(take log: List<Reading>, changes: [Change]) -> List<Reading> {
  for (top, bottom, diameter) in changes {
    for edit reading in log {
      if top <= reading.depth <= bottom { reading.diameter = diameter }
    }
  }

  log
}

// Returns 2000 ft of 8.5 in open hole. Its readings are in the middle of each foot, so a new
// diameter from 900 to 950 ft applies to exactly those depths. Over 12 in is washed out, and gaps
// of up to 10 ft are bridged.
pub fn open_well(changes: [Change]) -> Well {
  hole = Hole { total_depth: 2000, casing: none, washout_diameter: 12, max_gap: 10 }
  log = List.filled_by(2000, foot => Reading { depth: Feet(foot) + 0.5, diameter: 8.5 })
  Well(hole, changed(log, changes))
}

pub const usual_job = Job {
  pipe: Pipe { outside: 2.875, inside: 2.441 },
  cement: Cement { sack_yield: 1.15, excess_percent: 0 },
  placing: Placing { margin: 50, seat: 20, max_shift: 100 },
}
