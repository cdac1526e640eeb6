// What both families of drawn wells share.

import random { Rng }
import /src/caliper { Hole }
import /src/units { Inches }

// Gives the hole one or both of the caliper's limits.
pub fn limit_caliper(edit hole: Hole, edit rng: Rng, closed: Inches, reach: Inches) {
  which = rng.below(4)
  if which != 0 { hole.closed_diameter = closed }
  if which != 1 { hole.full_reach = reach }
}
