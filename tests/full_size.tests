// Compares whole plans with the exact model, on wells of real sizes and at the limits.

import random { Rng }
import ../plugs { plan }
import ../src/caliper { Casing, Hole, Reading }
import ../src/cement { Cement, CubicFeet }
import ../src/placing { Placing, Zone }
import ../src/pumping { Pipe }
import ../src/row { Job, Row }
import ../src/units { Feet, Inches, Span }
import ../src/well { Well }
import ./full_size/exact_model { Model, is_intact, is_off_scale, model_of, nearest_barrels, span }

type Case { hole: Hole, log: List<Reading>, job: Job, zones: List<Zone> }

fn Case.model(self) -> Model { model_of(@hole, @log, @job) }

// Checks a planned plug against the log itself, since the model could lose the same readings as the
// library.
fn Case.expect_no_warning(self, plug: Span) {
  seat = @job.placing.seat
  for Reading { depth, diameter } in @log {
    if diameter <= 0 { continue }
    if depth < plug.bottom { expect diameter > @job.pipe.outside }
    is_in_bottom_seat =
      plug.bottom < @hole.total_depth and max(plug.bottom - seat, 0) < depth < plug.bottom
    if plug.top < depth < plug.top + seat or is_in_bottom_seat {
      if @hole.casing is some(casing) and depth <= casing.shoe {
        expect depth == casing.shoe or is_intact(casing, diameter)
      } else {
        expect diameter <= @hole.washout_diameter
      }
    }
  }
}

// Returns the log with other numbers that are off the scale, which stop or pass the pipe as before.
fn Case.with_other_off_scale_readings(self) -> List<Reading> {
  others = [@hole.closed_diameter, @hole.full_reach, some(0.001), some(200)].filter_map(d => d)
  @log.map(r => {
    if r.diameter <= 0 or not is_off_scale(@hole, r.diameter) { return r }

    other = others.first_where(d => {
      d != r.diameter
        and is_off_scale(@hole, d)
        and (d > @job.pipe.outside) == (r.diameter > @job.pipe.outside)
    })

    Reading { depth: r.depth, diameter: other else r.diameter }
  })
}

// Plans the case both ways, and returns its rows.
fn Case.compare(self) -> List<Row> {
  (well, model) = (Well(@hole, @log), @model())
  rows = plan(well, @job, @zones)
  expect rows == model.plan(@zones)

  // Neither the order of the zones nor a repeated one changes the table.
  expect plan(well, @job, @zones.reversed() + @zones) == rows

  // Nor does what a reading that's off the scale says.
  expect plan(Well(@hole, @with_other_off_scale_readings()), @job, @zones) == rows

  for row in rows {
    :planned(schedule) = row.outcome else continue
    @expect_no_warning(row.plug)
    volume = model.volume(row.plug.top.units, row.plug.bottom.units)
    expect well.barrels_in(row.plug) == nearest_barrels(volume)
    expect F64(schedule.sacks) * F64(@job.cement.sack_yield)
      >= model.cubic_feet(row.plug) * (1.0 + F64(@job.cement.excess_percent) / 100.0)
    for stage in schedule.stages {
      expect F64(stage.pumping.sacks) * F64(@job.cement.sack_yield)
        >= model.cubic_feet(stage.span) * (1.0 + F64(@job.cement.excess_percent) / 100.0)
    }
  }

  rows
}

// Expects at least this many rows of each kind, so that agreeing with the model means something.
fn expect_every_kind(rows: [Row], least: Int) {
  expect rows.count(row => row.stages().any(stage => stage.pumping.water > 0)) >= 10 * least
  expect rows.count(row => row.stages().any(stage => stage.pumping.top_up > 0)) >= least
  expect rows.count(row => row.outcome is :refused(:too_tight(_))) >= least
  expect rows.count(row => row.outcome is :refused(:no_seat(_))) >= least
  for is_above_plug in [false, true] {
    expect rows.count(row => {
      row.outcome is :refused(:unmeasured(gaps))
        and (gaps[0].bottom <= row.plug.top) == is_above_plug
    }) >= least
  }
}

fn feet(edit rng: Rng, low: Feet, high: Feet) -> Feet {
  Feet.units(rng.between(low.units, high.units))
}

// A reading every 6 in to 2 ft, in beds that are mostly near the size of the casing or the bit.
fn real_log(edit rng: Rng, hole: Hole, bit: Int) -> List<Reading> {
  step = feet(edit rng, 0.5, 2)
  var log = List<Reading>(), depth = feet(edit rng, 0, 3)
  while depth <= hole.total_depth {
    (least, most) = match rng.below(600) {
      0 => (1500, 3500)
      1..=24 => (-999_250, -999_250)
      25..=120 => (bit, 3 * bit)
      else => if hole.casing is some(casing) and depth < casing.shoe {
        (casing.inside.units - 200, casing.inside.units + 200)
      } else {
        (bit - 125, bit + 1500)
      }
    }

    thickest: Feet = if rng.chance(0.3) { 6 } else { 250 }
    bed_bottom = min(depth + feet(edit rng, 0, thickest), hole.total_depth)
    while depth <= bed_bottom {
      log.push(Reading { depth, diameter: Inches.units(rng.between(least, most)) })
      depth += step
    }
  }

  log
}

const bits = [6125, 7875, 8500, 12_250, 17_500]

const pipes = [
  Pipe { outside: 2.375, inside: 1.995 },
  Pipe { outside: 2.875, inside: 2.441 },
  Pipe { outside: 5, inside: 4.276 },
]

fn real_case(seed: u64) -> Case {
  var rng = random.new(seed)
  total_depth = feet(edit rng, 500, 20_000)
  bit = bits[rng.below(bits.size)]
  casing = Casing {
    shoe: feet(edit rng, 40, min(total_depth, 3000)),
    inside: Inches.units(bit + 400),
  }

  hole = Hole {
    total_depth,
    casing: if rng.chance(0.7) { casing } else { none },
    washout_diameter: Inches.units(bit + rng.between(2000, 5000)),
    max_gap: feet(edit rng, 3, 10),
  }

  job = Job {
    pipe: pipes[rng.below(pipes.size)],
    cement: Cement {
      sack_yield: CubicFeet.units(rng.between(1000, 2500)),
      excess_percent: rng.between(0, 100),
    },
    placing: Placing {
      margin: feet(edit rng, 25, 100),
      seat: feet(edit rng, 5, 50),
      max_shift: feet(edit rng, 0, 200),
    },
  }

  // Some zones start at the surface, and some end on the bottom.
  zones = List.filled_by(rng.between(1, 12), _ => {
    top = feet(edit rng, -400, total_depth + 400).clamp(0, total_depth - 10)
    Zone { top, bottom: min(top + feet(edit rng, 10, 300), total_depth) }
  })

  Case { hole, log: real_log(edit rng, hole, bit), job, zones }
}

test "a real well's plan agrees with the model" (seed: u64) { _ = real_case(seed).compare() }

test "the real wells have every kind of outcome" {
  var rows = List<Row>()
  for seed in 0..150 { rows.append(real_case(u64(seed)).compare()) }

  expect_every_kind(rows, 5)
  expect rows.count(row => row.outcome is :planned(_) and row.plug.top > 15_000) >= 5
}

test "the real wells have damaged casing, and plugs that rest on an unsound bottom" {
  var filled = 0, unmeasured = 0, collapsed = 0, resting = 0
  for seed in 0..400 {
    case = real_case(u64(seed))
    (model, shoe) = (case.model(), case.hole.casing?.shoe else 0)
    for Row { plug, outcome } in case.compare() {
      crossed = model.between(plug.top.units, plug.bottom.units)
      match outcome {
        :planned(_) => {
          if crossed.any(s => not s.is_sound and s.top < shoe.units) { filled += 1 }
          if crossed.any(s => not s.is_sound and s.bottom == model.depth) { resting += 1 }
        }
        :refused(:unmeasured(gaps)) if gaps[0].top < shoe => unmeasured += 1
        :refused(:too_tight(depth)) if depth < shoe => collapsed += 1
        else => {}
      }
    }
  }

  expect [filled, unmeasured, collapsed, resting].all(count => count >= 5)
}

// Expects at least this many rows of each kind that a limit on the column adds.
fn expect_every_kind_of_stage(rows: [Row], least: Int) {
  staged = rows.filter(row => row.stages().size > 1)
  expect staged.count(row => row.stages().size > 2) >= 10 * least
  expect staged.count(row => row.stages().any(stage => stage.is_unseated)) >= least
  expect staged.count(row => row.stages().any(stage => stage.pumping.top_up > 0)) >= least
  for is_first_stage in [false, true] {
    expect rows.count(row => {
      row.outcome is :refused(:cannot_stage(depth)) and (depth == row.plug.bottom) == is_first_stage
    }) >= least
  }
}

fn staged_real_case(seed: u64) -> Case {
  var case = real_case(seed), rng = random.new(~seed)
  case.job.max_column = feet(edit rng, 20, 400)
  case
}

test "a real well's stages agree with the model" (seed: u64) {
  _ = staged_real_case(seed).compare()
}

test "the real wells have every kind of stage" {
  var rows = List<Row>()
  for seed in 0..150 { rows.append(staged_real_case(u64(seed)).compare()) }

  expect_every_kind(rows, 5)
  expect_every_kind_of_stage(rows, 5)
}

// Expects at least this many of each thing that a smallest batch can do to a plan.
fn expect_every_effect_of_a_batch(seeds: Int, case_for: fn(u64) -> Case, least: Int) {
  var raised = 0, merged = 0, in_gap = 0, too_long = 0
  for seed in 0..seeds {
    var case = case_for(u64(seed))
    rows = case.compare()
    case.job.cement.min_batch = none
    before = plan(Well(case.hole, case.log), case.job, case.zones)
    if rows.size < before.size { merged += 1 }
    for row in rows {
      if not before.any(other => other.plug == row.plug and other.outcome is :planned(_)) {
        continue
      }

      if row.stages().any(stage => stage.pumping.added_sacks > 0) { raised += 1 }
      if row.outcome is :refused(:unmeasured(_)) { in_gap += 1 }
      if row.outcome is :refused(:batch_too_long(_)) { too_long += 1 }
    }
  }

  expect raised >= 10 * least
  expect merged >= least
  expect too_long >= least
  expect in_gap >= least
}

fn batched_real_case(seed: u64) -> Case {
  var rng = random.new(seed +% 1)
  var case = if rng.chance(0.5) { staged_real_case(seed) } else { real_case(seed) }
  case.job.cement.min_batch = rng.between(1, 300)
  case
}

test "a real well's batches agree with the model" (seed: u64) {
  _ = batched_real_case(seed).compare()
}

test "the real wells have every effect of a smallest batch" {
  expect_every_effect_of_a_batch(300, batched_real_case, 5)
}

// Gives the case one or both of the caliper's limits.
fn Case.limit_caliper(edit self, edit rng: Rng, closed: Inches, reach: Inches) {
  which = rng.below(4)
  if which != 0 { @hole.closed_diameter = closed }
  if which != 1 { @hole.full_reach = reach }
}

// Expects at least this many plugs of each kind that the caliper's limits refuse, and more that
// they leave.
fn expect_every_effect_of_a_scale(seeds: Int, case_for: fn(u64) -> Case, least: Int) {
  var kept = 0, in_casing = 0, in_rock = 0, risen_into = 0
  for seed in 0..seeds {
    case = case_for(u64(seed))
    believing = Well(Hole { ..case.hole, closed_diameter: none, full_reach: none }, case.log)
    planned = plan(believing, case.job, case.zones).filter(row => row.outcome is :planned(_))
    for row in case.compare() {
      if planned.has(row) { kept += 1 }
      :refused(:unmeasured(gaps)) = row.outcome else continue
      if not planned.any(other => other.plug == row.plug) { continue }

      if gaps[0].top < (case.hole.casing?.shoe else 0) { in_casing += 1 } else { in_rock += 1 }
      if gaps[0].bottom <= row.plug.top { risen_into += 1 }
    }
  }

  expect kept >= 10 * least
  expect in_casing >= least
  expect in_rock >= least
  expect risen_into >= least
}

fn scaled_real_case(seed: u64) -> Case {
  var rng = random.new(seed +% 2)
  var case = if rng.chance(0.5) { batched_real_case(seed) } else { real_case(seed) }
  closed = Inches.units(rng.between(2000, 4000))
  reach = case.hole.washout_diameter + Inches.units(rng.between(0, 6000))
  case.limit_caliper(edit rng, closed, reach)
  case
}

test "a real well that's logged by a caliper with limits agrees with the model" (seed: u64) {
  _ = scaled_real_case(seed).compare()
}

test "the real wells have every effect of the caliper's limits" {
  expect_every_effect_of_a_scale(300, scaled_real_case, 5)
}

// The largest depth, diameter and yield that the library takes, in their smallest steps.
const deepest = 100_000_00
const widest = 200_000
const largest_yield = 100_000

// Returns a number that's at an end of the range, or just inside one, or of any magnitude.
fn extreme(edit rng: Rng, low: Int, high: Int) -> Int {
  inward = match rng.below(4) {
    0 => 0
    1 => min(rng.below(4), high - low)
    else => rng.between(0, (high - low) >> rng.below(16))
  }

  if rng.chance(0.5) { low + inward } else { high - inward }
}

fn extreme_log(edit rng: Rng, hole: Hole, narrowest: Int) -> List<Reading> {
  depth = hole.total_depth.units
  var depths = List.filled_by(rng.below(12), _ => extreme(edit rng, 0, depth)).sorted()
  depths.dedup()
  depths.map(at => {
    diameter = match rng.below(20) {
      0 => -extreme(edit rng, 0, 999_250)
      1 => extreme(edit rng, 1, narrowest)
      else => if hole.casing is some(casing) and at < casing.shoe.units and rng.chance(0.7) {
        // Many of these are just on one side or the other of damage.
        min(casing.inside.units + extreme(edit rng, -1001, 1001), widest)
      } else {
        extreme(edit rng, narrowest, widest)
      }
    }

    Reading { depth: Feet.units(at), diameter: Inches.units(diameter) }
  })
}

fn extreme_case(seed: u64) -> Case {
  var rng = random.new(seed)
  depth = extreme(edit rng, 1, deepest)
  outside = extreme(edit rng, 2, widest)

  // Most of the hole lets the pipe through, if only just, or few plugs would be planned.
  narrowest = min(outside + 1, widest)
  casing = Casing {
    shoe: Feet.units(extreme(edit rng, 1, depth)),
    inside: Inches.units(extreme(edit rng, outside, widest)),
  }

  hole = Hole {
    total_depth: Feet.units(depth),
    casing: if rng.chance(0.3) { casing } else { none },
    washout_diameter: Inches.units(
      if rng.chance(0.5) { widest } else { extreme(edit rng, 1, widest) }
    ),
    max_gap: Feet.units(extreme(edit rng, 1, if rng.chance(0.5) { depth } else { deepest })),
  }

  // If they were always drawn from their whole range, nearly every plug would fill the hole.
  longest = if rng.chance(0.25) { deepest } else { 1 + depth / 50 }
  job = Job {
    pipe: Pipe {
      outside: Inches.units(outside),
      inside: Inches.units(extreme(edit rng, 1, outside - 1)),
    },
    cement: Cement {
      sack_yield: CubicFeet.units(extreme(edit rng, 1, largest_yield)),
      excess_percent: extreme(edit rng, 0, 1000),
    },
    placing: Placing {
      margin: Feet.units(extreme(edit rng, 0, longest)),
      seat: Feet.units(extreme(edit rng, 1, longest)),
      max_shift: Feet.units(extreme(edit rng, 0, deepest)),
    },
  }

  zones = List.filled_by(rng.between(1, 6), _ => {
    top = extreme(edit rng, 0, depth - 1)
    bottom = min(top + extreme(edit rng, 1, longest), depth)
    Zone { top: Feet.units(top), bottom: Feet.units(bottom) }
  })

  Case { hole, log: extreme_log(edit rng, hole, narrowest), job, zones }
}

test "a plan at the limits agrees with the model" (seed: u64) { _ = extreme_case(seed).compare() }

test "the plans at the limits have every kind of outcome, and the largest numbers" {
  var rows = List<Row>()
  for seed in 0..40_000 { rows.append(extreme_case(u64(seed)).compare()) }

  expect_every_kind(rows, 50)
  expect rows.any(row => row.outcome is :planned(_) and row.plug == span(0, deepest))
  expect rows.any(row => row.outcome is :planned(_) and row.plug == span(0, 1))
  expect rows.any(row => row.stages().any(stage => stage.pumping.sacks > 200_000_000_000))
  expect rows.any(row => row.stages().any(stage => stage.pumping.water > 3_800_000))
}

// The seat keeps a plug to about 200 stages. hosts/c/tests.c has one with far more.
fn staged_extreme_case(seed: u64) -> Case {
  var case = extreme_case(seed), rng = random.new(~seed)
  depth = case.hole.total_depth.units
  case.job.placing.seat = max(case.job.placing.seat, Feet.units(depth / 200))
  longest = if rng.chance(0.1) { deepest } else { max(depth >> rng.below(5), 1) }
  case.job.max_column = Feet.units(extreme(edit rng, 1, longest))
  case
}

test "stages at the limits agree with the model" (seed: u64) {
  _ = staged_extreme_case(seed).compare()
}

test "the plans at the limits have every kind of stage" {
  var rows = List<Row>()
  for seed in 0..40_000 { rows.append(staged_extreme_case(u64(seed)).compare()) }

  expect_every_kind_of_stage(rows, 5)
}

fn batched_extreme_case(seed: u64) -> Case {
  var rng = random.new(seed +% 1)
  var case = if rng.chance(0.5) { staged_extreme_case(seed) } else { extreme_case(seed) }
  case.job.cement.min_batch = extreme(edit rng, 1, 1000)
  case
}

test "batches at the limits agree with the model" (seed: u64) {
  _ = batched_extreme_case(seed).compare()
}

test "the plans at the limits have every effect of a smallest batch" {
  expect_every_effect_of_a_batch(40_000, batched_extreme_case, 5)
}

// A limit is often the very diameter of a reading, or just misses it.
fn scaled_extreme_case(seed: u64) -> Case {
  var rng = random.new(seed +% 2)
  var case = if rng.chance(0.5) { batched_extreme_case(seed) } else { extreme_case(seed) }
  diameters = case.log.filter(r => r.diameter > 0).map(r => r.diameter.units)
  closed = extreme(edit rng, 1, min(diameters.min() else widest, widest - 1))
  reach = extreme(edit rng, max(diameters.max() else 0, closed + 1), widest)
  case.limit_caliper(edit rng, Inches.units(closed), Inches.units(reach))
  case
}

test "a caliper's scale at the limits agrees with the model" (seed: u64) {
  _ = scaled_extreme_case(seed).compare()
}

test "the plans at the limits have every effect of the caliper's scale" {
  expect_every_effect_of_a_scale(40_000, scaled_extreme_case, 5)
}
