// Draws wells of up to 20,000 ft, with real bits, pipes and cement.

import random { Rng }
import /src/caliper { Casing, Hole, Reading }
import /src/cement { Cement, CubicFeet }
import /src/placing { Placing, Zone }
import /src/pumping { Pipe }
import /src/row { Job }
import /src/units { Feet, Inches }
import ./comparing { Case }
import ./drawing { give_scale, rng_for }

const bits = [6125, 7875, 8500, 12_250, 17_500]

const pipes = [
  Pipe { outside: 2.375, inside: 1.995 },
  Pipe { outside: 2.875, inside: 2.441 },
  Pipe { outside: 5, inside: 4.276 },
]

pub fn real_case(seed: u64) -> Case {
  var rng = rng_for(:well, seed)
  total_depth = feet(edit rng, 500, 20_000)
  bit = bits[rng.below(bits.size)]
  casing = Casing {
    shoe: feet(edit rng, 40, min(total_depth, 3000)),
    inside: Inches.units(bit + 400),
  }

  hole = Hole {
    total_depth,
    casing: if rng.chance(0.7) { casing } else { none },
    washout_diameter: Inches.units(bit + rng.between(2000, 5000)),
    max_gap: feet(edit rng, 3, 10),
  }

  job = Job {
    pipe: pipes[rng.below(pipes.size)],
    cement: Cement {
      sack_yield: CubicFeet.units(rng.between(1000, 2500)),
      excess_percent: rng.between(0, 100),
    },
    placing: Placing {
      margin: feet(edit rng, 25, 100),
      seat: feet(edit rng, 5, 50),
      max_shift: feet(edit rng, 0, 200),
    },
  }

  // Some zones start at the surface, and some end on the bottom.
  zones = List.filled_by(rng.between(1, 12), _ => {
    top = feet(edit rng, -400, total_depth + 400).clamp(0, total_depth - 10)
    Zone { top, bottom: min(top + feet(edit rng, 10, 300), total_depth) }
  })

  Case { hole, log: real_log(edit rng, hole, bit), job, zones }
}

pub fn staged_real_case(seed: u64) -> Case {
  var case = real_case(seed), rng = rng_for(:max_column, seed)
  case.job.max_column = feet(edit rng, 20, 400)
  case
}

pub fn batched_real_case(seed: u64) -> Case {
  var rng = rng_for(:min_batch, seed)
  var case = if rng.chance(0.5) { staged_real_case(seed) } else { real_case(seed) }
  case.job.cement.min_batch = rng.between(1, 300)
  case
}

pub fn scaled_real_case(seed: u64) -> Case {
  var rng = rng_for(:scale, seed)
  var case = if rng.chance(0.5) { batched_real_case(seed) } else { real_case(seed) }
  closed = Inches.units(rng.between(2000, 4000))
  reach = case.hole.washout_diameter + Inches.units(rng.between(0, 6000))
  give_scale(edit case.hole, edit rng, closed, reach)
  case
}

// A reading every 6 in to 2 ft, in beds that are mostly near the size of the casing or the bit.
fn real_log(edit rng: Rng, hole: Hole, bit: Int) -> List<Reading> {
  step = feet(edit rng, 0.5, 2)
  var log = List<Reading>(), depth = feet(edit rng, 0, 3)
  while depth <= hole.total_depth {
    (least, most) = match rng.below(600) {
      0 => (1500, 3500)
      1..=24 => (-999_250, -999_250)
      25..=120 => (bit, 3 * bit)
      else => if hole.casing is some(casing) and depth < casing.shoe {
        (casing.inside.units - 200, casing.inside.units + 200)
      } else {
        (bit - 125, bit + 1500)
      }
    }

    thickest: Feet = if rng.chance(0.3) { 6 } else { 250 }
    bed_bottom = min(depth + feet(edit rng, 0, thickest), hole.total_depth)
    while depth <= bed_bottom {
      log.push(Reading { depth, diameter: Inches.units(rng.between(least, most)) })
      depth += step
    }
  }

  log
}

fn feet(edit rng: Rng, low: Feet, high: Feet) -> Feet {
  Feet.units(rng.between(low.units, high.units))
}
