// What both families of drawn wells share.

import random { Rng }
import /src/caliper { Hole }
import /src/units { Inches }

// The parts of a case that are drawn separately. `well` includes the log, the zones and the rest of
// the job.
pub type Draw = well | max_column | min_batch | scale

// Each part has its own stream of numbers, so that a setting can be added to a seed's well without
// changing the well, or reusing the numbers that chose its depth. The four seeds only have to
// differ, but other ones would draw other cases for the tests to count.
pub fn rng_for(draw: Draw, seed: u64) -> Rng {
  random.new(match draw {
    :well => seed
    :max_column => ~seed
    :min_batch => seed +% 1
    :scale => seed +% 2
  })
}

// Gives the hole one or both ends of its caliper's scale.
pub fn give_scale(edit hole: Hole, edit rng: Rng, closed: Inches, reach: Inches) {
  which = rng.below(4)
  if which != 0 { hole.closed_diameter = closed }
  if which != 1 { hole.full_reach = reach }
}
