// Draws wells and jobs whose settings are often at the ends of their ranges.

import random { Rng }
import /src/caliper { Casing, Hole, Reading }
import /src/cement { Cement, CubicFeet }
import /src/placing { Placing, Zone }
import /src/pumping { Pipe }
import /src/row { Job }
import /src/units { Feet, Inches }
import ./comparing { Case }
import ./drawing { give_scale, rng_for }

// The largest depth, diameter and yield that the library takes, in their smallest steps.
pub const deepest = 100_000_00
const widest = 200_000
const largest_yield = 100_000

pub fn extreme_case(seed: u64) -> Case {
  var rng = rng_for(:well, seed)
  depth = extreme(edit rng, 1, deepest)
  outside = extreme(edit rng, 2, widest)

  // Most of the hole lets the pipe through, if only just, or few plugs would be planned.
  narrowest = min(outside + 1, widest)
  casing = Casing {
    shoe: Feet.units(extreme(edit rng, 1, depth)),
    inside: Inches.units(extreme(edit rng, outside, widest)),
  }

  hole = Hole {
    total_depth: Feet.units(depth),
    casing: if rng.chance(0.3) { casing } else { none },
    washout_diameter: Inches.units(
      if rng.chance(0.5) { widest } else { extreme(edit rng, 1, widest) }
    ),
    max_gap: Feet.units(extreme(edit rng, 1, if rng.chance(0.5) { depth } else { deepest })),
  }

  // If they were always drawn from their whole range, nearly every plug would fill the hole.
  longest = if rng.chance(0.25) { deepest } else { 1 + depth / 50 }
  job = Job {
    pipe: Pipe {
      outside: Inches.units(outside),
      inside: Inches.units(extreme(edit rng, 1, outside - 1)),
    },
    cement: Cement {
      sack_yield: CubicFeet.units(extreme(edit rng, 1, largest_yield)),
      excess_percent: extreme(edit rng, 0, 1000),
    },
    placing: Placing {
      margin: Feet.units(extreme(edit rng, 0, longest)),
      seat: Feet.units(extreme(edit rng, 1, longest)),
      max_shift: Feet.units(extreme(edit rng, 0, deepest)),
    },
  }

  zones = List.filled_by(rng.between(1, 6), _ => {
    top = extreme(edit rng, 0, depth - 1)
    bottom = min(top + extreme(edit rng, 1, longest), depth)
    Zone { top: Feet.units(top), bottom: Feet.units(bottom) }
  })

  Case { hole, log: extreme_log(edit rng, hole, narrowest), job, zones }
}

// The seat keeps a plug to about 200 stages. hosts/c/tests.c has one with far more.
pub fn staged_extreme_case(seed: u64) -> Case {
  var case = extreme_case(seed), rng = rng_for(:max_column, seed)
  depth = case.hole.total_depth.units
  case.job.placing.seat = max(case.job.placing.seat, Feet.units(depth / 200))
  longest = if rng.chance(0.1) { deepest } else { max(depth >> rng.below(5), 1) }
  case.job.max_column = Feet.units(extreme(edit rng, 1, longest))
  case
}

pub fn batched_extreme_case(seed: u64) -> Case {
  var rng = rng_for(:min_batch, seed)
  var case = if rng.chance(0.5) { staged_extreme_case(seed) } else { extreme_case(seed) }
  case.job.cement.min_batch = extreme(edit rng, 1, 1000)
  case
}

// An end of the caliper's scale is often the very diameter of a reading, or just misses it.
pub fn scaled_extreme_case(seed: u64) -> Case {
  var rng = rng_for(:scale, seed)
  var case = if rng.chance(0.5) { batched_extreme_case(seed) } else { extreme_case(seed) }
  diameters = case.log.filter(r => r.diameter > 0).map(r => r.diameter.units)
  closed = extreme(edit rng, 1, min(diameters.min() else widest, widest - 1))
  reach = extreme(edit rng, max(diameters.max() else 0, closed + 1), widest)
  give_scale(edit case.hole, edit rng, Inches.units(closed), Inches.units(reach))
  case
}

fn extreme_log(edit rng: Rng, hole: Hole, narrowest: Int) -> List<Reading> {
  depth = hole.total_depth.units
  var depths = List.filled_by(rng.below(12), _ => extreme(edit rng, 0, depth)).sorted()
  depths.dedup()
  depths.map(at => {
    diameter = match rng.below(20) {
      0 => -extreme(edit rng, 0, 999_250)
      1 => extreme(edit rng, 1, narrowest)
      else => if hole.casing is some(casing) and at < casing.shoe.units and rng.chance(0.7) {
        // Many of these are just on one side or the other of damage.
        min(casing.inside.units + extreme(edit rng, -1001, 1001), widest)
      } else {
        extreme(edit rng, narrowest, widest)
      }
    }

    Reading { depth: Feet.units(at), diameter: Inches.units(diameter) }
  })
}

// Returns a number that's at an end of the range, or just inside one, or of any magnitude.
fn extreme(edit rng: Rng, low: Int, high: Int) -> Int {
  inward = match rng.below(4) {
    0 => 0
    1 => min(rng.below(4), high - low)
    else => rng.between(0, (high - low) >> rng.below(16))
  }

  if rng.chance(0.5) { low + inward } else { high - inward }
}
