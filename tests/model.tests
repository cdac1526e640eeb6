// Compares whole plans with a slow, plain model that looks at every 0.01 ft of the hole, works in
// floating point, and calls none of the library's code. Its wells are only a few feet deep, and are
// wide so that they still hold some barrels.

import math { pi }
import random
import ../plugs { plan }
import ../src/caliper { Casing, Hole, Reading }
import ../src/cement { Cement, CubicFeet }
import ../src/placing { Placing, Zone }
import ../src/pumping { Pipe, Pumping }
import ../src/row { Job, Outcome, Row, Schedule, Stage }
import ../src/units { Barrels, Feet, Inches, Span }
import ../src/well { Well }

// The model's depths are all in hundredths of a foot, and a cell is one of those.
type Cell = measured(Inches, Bool) | missing(Span)
type Model { cells: List<Cell>, casing: Casing?, readings: List<Reading>, job: Job }

fn span(top: Int, bottom: Int) -> Span { Span { top: Feet.units(top), bottom: Feet.units(bottom) } }

fn cell_at(at: Int, hole: Hole, readings: [Reading]) -> Cell {
  shoe = hole.casing?.shoe.units else 0
  if hole.casing is some(casing) and at < shoe {
    steel = readings.filter(r => r.depth.units < shoe)
    if off_scale_gap(at, span(0, shoe), hole, steel) is some(gap) { return :missing(gap) }
    return cased_cell_at(at, hole, casing, steel)
  }

  rock = readings.filter(r => hole.casing is none or r.depth.units > shoe)
  if off_scale_gap(at, span(shoe, hole.total_depth.units), hole, rock) is some(gap) {
    return :missing(gap)
  }

  top = rock.last_where(r => r.depth.units <= at)?.depth.units else shoe
  bottom = rock.first_where(r => r.depth.units > at)?.depth.units else hole.total_depth.units
  if bottom - top > hole.max_gap.units { return :missing(span(top, bottom)) }

  diameter = nearest_diameter(at, rock) else return :missing(span(top, bottom))
  :measured(diameter, diameter <= hole.washout_diameter)
}

// Returns the stretch that the cell is in, if that's around one of this side's readings that's off
// the scale.
fn off_scale_gap(at: Int, side: Span, hole: Hole, readings: [Reading]) -> Span? {
  for off in readings {
    if is_on_scale(hole, off) { continue }
    above = readings.last_where(r => r.depth < off.depth and is_on_scale(hole, r))
    below = readings.first_where(r => r.depth > off.depth and is_on_scale(hole, r))
    gap = Span { top: above?.depth else side.top, bottom: below?.depth else side.bottom }
    if gap.top.units <= at < gap.bottom.units { return gap }
  }

  none
}

fn is_on_scale(hole: Hole, reading: Reading) -> Bool {
  (hole.closed_diameter?.units else 0)
    < reading.diameter.units
    < (hole.full_reach?.units else Int.max_value())
}

fn cased_cell_at(at: Int, hole: Hole, casing: Casing, steel: [Reading]) -> Cell {
  above = steel.last_where(r => r.depth.units <= at)
  below = steel.first_where(r => r.depth.units > at)
  gap = Span { top: above?.depth else 0, bottom: below?.depth else casing.shoe }
  if gap.bottom - gap.top <= hole.max_gap and nearest_diameter(at, steel) is some(diameter) {
    return :measured(diameter, not is_damaged(casing, diameter))
  }

  if above is some(r) and is_damaged(casing, r.diameter) { return :missing(gap) }
  if below is some(r) and is_damaged(casing, r.diameter) { return :missing(gap) }
  :measured(casing.inside, true)
}

fn is_damaged(casing: Casing, diameter: Inches) -> Bool {
  diameter.units > casing.inside.units + 1000 or diameter.units < casing.inside.units - 1000
}

// The deeper reading wins a tie.
fn nearest_diameter(at: Int, readings: [Reading]) -> Inches? {
  readings.min_by(r => ((2 * r.depth.units - (2 * at + 1)).abs(), -r.depth.units))?.diameter
}

fn Model.is_sound(self, top: Int, bottom: Int) -> Bool {
  @cells[top..bottom].all(cell => cell is :measured(_, true))
}

fn Model.seats_top(self, top: Int) -> Bool {
  top >= 0 and @is_sound(top, min(top + @job.placing.seat.units, @cells.size))
}

fn Model.seats_bottom(self, bottom: Int) -> Bool {
  if bottom == @cells.size { return true }
  bottom < @cells.size and @is_sound(max(bottom - @job.placing.seat.units, 0), bottom)
}

fn Model.place(self, zone: Zone) -> Span {
  reach = max(@job.placing.margin, @job.placing.seat).units
  top = max(zone.top.units - reach, 0)
  bottom = min(zone.bottom.units + reach, @cells.size)
  shifts = List.filled_by(@job.placing.max_shift.units + 1, shift => shift)
  up = shifts.first_where(shift => @seats_top(top - shift)) else 0
  down = shifts.first_where(shift => @seats_bottom(bottom + shift)) else 0
  span(top - up, bottom + down)
}

fn cubic_feet_per_cell(diameter: Inches) -> F64 { pi / 4.0 * (F64(diameter) / 12.0).powi(2) * 0.01 }

fn to_barrels(cubic_feet: F64, rounding: Round) -> Barrels {
  Barrels.from_float(cubic_feet * 1728.0 / 231.0 / 42.0, rounding) else panic("it's small")
}

// Pours the slurry in from the bottom, and returns where it stops and how much is left.
fn Model.pour(self, bottom: Int, slurry: F64, steel: F64) -> (Int, F64) {
  var top = bottom, left = slurry
  while left > 0.0 and top > 0 {
    top -= 1
    :measured(diameter, _) = @cells[top] else break
    left -= cubic_feet_per_cell(diameter) - steel
  }

  (top, max(left, 0.0))
}

fn Model.stops_pipe(self, at: Int) -> Bool {
  pipe = @job.pipe.outside
  match @cells[at] {
    :measured(diameter, _) => diameter <= pipe
    :missing(_) => @casing is some(casing) and at < casing.shoe.units and pipe >= casing.inside
  }
}

fn Model.outcome(self, plug: Span) -> Outcome {
  (top, bottom) = (plug.top.units, plug.bottom.units)
  var gaps = List<Span>()
  for cell in @cells[top..bottom] {
    if cell is :missing(gap) { gaps.push_unique(gap) }
  }

  if not gaps.is_empty() { return :refused(:unmeasured(gaps)) }

  pipe = @job.pipe
  tight_readings = @readings.filter(r => r.diameter <= pipe.outside).map(r => r.depth.units)
  for at in 0..bottom {
    if tight_readings.has(at) or @stops_pipe(at) { return :refused(:too_tight(Feet.units(at))) }
  }

  (seat, shift) = (@job.placing.seat.units, @job.placing.max_shift.units)
  if not @seats_top(top) {
    return :refused(:no_seat(span(max(top - shift, 0), min(top + seat, @cells.size))))
  }

  if not @seats_bottom(bottom) {
    return :refused(:no_seat(span(max(bottom - seat, 0), min(bottom + shift, @cells.size))))
  }

  @staged(top, bottom)
}

fn Model.staged(self, top: Int, plug_bottom: Int) -> Outcome {
  (seat, shift) = (@job.placing.seat.units, @job.placing.max_shift.units)
  max_column = @job.max_column?.units else Int.max_value()
  var stages = List<Stage>(), bottom = plug_bottom
  loop {
    whole = @stage(top, bottom)
    if @cells[whole.pumping.top_pipe_in.units] is :missing(gap)
        and bottom - gap.bottom.units < max_column {
      return :refused(:unmeasured([gap]))
    }

    if column(whole) <= max_column {
      stages.push(whole)
      return :planned(Schedule { sacks: stages.sum(stage => stage.pumping.sacks), stages })
    }

    depths = List.filled_by(bottom - top, down => top + down)
    highest =
      depths.first_where(at => at - top >= seat and column(@stage(at, bottom)) <= max_column)
    joint = highest else bottom
    if bottom - joint < seat {
      if @column_of_min_batch(bottom) > max_column {
        return :refused(:batch_too_long(Feet.units(bottom)))
      }

      return :refused(:cannot_stage(Feet.units(bottom)))
    }

    seated = depths.first_where(at => {
      joint <= at <= joint + shift and at + seat <= bottom and @is_sound(at, at + seat)
    })

    stages.push(@stage(seated else joint, bottom, is_unseated: seated is none))
    bottom = seated else joint
  }
}

fn column(stage: Stage) -> Int { (stage.span.bottom - stage.pumping.top_pipe_in).units }

fn Model.column_of_min_batch(self, bottom: Int) -> Int {
  slurry = F64(@job.cement.min_batch else 0) * F64(@job.cement.sack_yield)
  steel = cubic_feet_per_cell(@job.pipe.outside) - cubic_feet_per_cell(@job.pipe.inside)
  bottom - @pour(bottom, slurry, steel).0
}

fn Model.stage(self, top: Int, bottom: Int, is_unseated: Bool = false) -> Stage {
  var volume = 0.0
  for cell in @cells[top..bottom] {
    :measured(diameter, _) = cell else panic("it's measured")
    volume += cubic_feet_per_cell(diameter)
  }

  sack = F64(@job.cement.sack_yield)
  needed = (volume * (1.0 + F64(@job.cement.excess_percent) / 100.0) / sack).ceil()
  var sacks = needed, added_sacks = 0
  while @job.cement.min_batch is some(least) and sacks < F64(least) {
    sacks += 1.0
    added_sacks += 1
  }

  bore = cubic_feet_per_cell(@job.pipe.inside)
  (top_in, left) = @pour(bottom, sacks * sack, cubic_feet_per_cell(@job.pipe.outside) - bore)
  pumping = Pumping {
    sacks: sacks.to_int() else panic("it's small"),
    added_sacks,
    slurry: to_barrels(sacks * sack, :half_up),
    top_pipe_in: Feet.units(top_in),
    top_pipe_out: Feet.units(@pour(bottom, sacks * sack, 0.0).0),
    water: to_barrels(bore * F64(top_in), :floor),
    top_up: to_barrels(left, :half_up),
  }

  Stage { span: span(top, bottom), pumping, is_unseated }
}

fn top_of_set_cement(outcome: Outcome) -> Feet? {
  :planned(schedule) = outcome else return none
  schedule.stages[schedule.stages.size - 1].pumping.top_pipe_out
}

// Merges the deepest two plugs that meet, until no two do.
fn Model.plan(self, zones: [Zone]) -> List<Row> {
  var spans = zones.map(zone => @place(zone)).sorted_by(plug => -plug.bottom), upper = 1
  while upper < spans.size {
    lower = spans[upper - 1]
    reach = top_of_set_cement(@outcome(lower)) else lower.top
    if spans[upper].bottom < reach {
      upper += 1
    } else {
      spans[upper - 1] = Span { top: min(spans.remove(upper).top, lower.top), bottom: lower.bottom }
      upper = 1
    }
  }

  spans.map(plug => Row { plug, outcome: @outcome(plug) })
}

fn random_log(edit rng: random.Rng, hole: Hole) -> List<Reading> {
  var log = List<Reading>(), at = rng.below(3)
  while at <= hole.total_depth.units {
    diameter = match rng.below(200) {
      0 => 40_000
      1..=10 => -999_250
      11..=30 => 100_000 + 20_000 * rng.below(6)
      else => if hole.casing is some(casing) and at < casing.shoe.units {
        casing.inside.units + 500 * rng.between(-2, 2)
      } else {
        60_000 + rng.below(40_000)
      }
    }

    log.push(Reading { depth: Feet.units(at), diameter: Inches.units(diameter) })
    at += 1 + rng.below(if rng.below(40) == 0 { 30 } else { 6 })
  }

  log
}

// Plans a random job both ways, and returns its rows.
fn compare(
  seed: u64,
  has_max_column: Bool = false,
  has_min_batch: Bool = false,
  has_scale: Bool = false,
) -> List<Row> {
  var rng = random.new(seed)
  depth = 1 + rng.below(400)
  casing = Casing { shoe: Feet.units(1 + rng.below(depth)), inside: 110 }
  var hole = Hole {
    total_depth: Feet.units(depth),
    casing: if rng.below(3) == 0 { casing } else { none },
    washout_diameter: 100,
    max_gap: Feet.units(4 + rng.below(20)),
  }

  var job = Job {
    pipe: Pipe { outside: 40, inside: Inches(10 + rng.below(30)) },
    cement: Cement {
      sack_yield: CubicFeet.units(1 + rng.below(2000)),
      excess_percent: 25 * rng.below(4),
    },
    placing: Placing {
      margin: Feet.units(rng.below(12)),
      seat: Feet.units(1 + rng.below(10)),
      max_shift: Feet.units(rng.below(20)),
    },
  }

  log = random_log(edit rng, hole)
  zones = List.filled_by(rng.below(7), _ => {
    top = rng.below(depth)
    Zone { top: Feet.units(top), bottom: Feet.units(min(top + 1 + rng.below(25), depth)) }
  })

  if has_max_column { job.max_column = Feet.units(1 + rng.below(60)) }
  if has_min_batch { job.cement.min_batch = 1 + rng.below(30) }
  if has_scale and rng.chance(0.7) { hole.closed_diameter = Inches(40 + 21 * rng.below(2)) }
  if has_scale and rng.chance(0.7) { hole.full_reach = Inches(200 - 20 * rng.below(3)) }

  rows = plan(Well(hole, log), job, zones)
  readings = log.filter(r => r.diameter > 0)
  cells = List.filled_by(depth, at => cell_at(at, hole, readings))
  expect rows == Model { cells, casing: hole.casing, readings, job }.plan(zones)
  rows
}

test "a plan agrees with the model" (seed: u64) { _ = compare(seed) }

test "the random jobs have every kind of outcome" {
  var rows = List<Row>()
  for seed in 0..300 { rows.append(compare(u64(seed))) }

  outcomes = rows.map(row => row.outcome)
  expect rows.count(row => row.stages().any(stage => stage.pumping.water > 0)) >= 100
  expect rows.count(row => row.stages().any(stage => stage.pumping.top_up > 0)) >= 10
  expect outcomes.count(outcome => outcome is :refused(:unmeasured(_))) >= 10
  expect outcomes.count(outcome => outcome is :refused(:too_tight(_))) >= 10
  expect outcomes.count(outcome => outcome is :refused(:no_seat(_))) >= 10
}

test "a plan with a longest column agrees with the model" (seed: u64) {
  _ = compare(seed, has_max_column: true)
}

test "the random jobs with a longest column have every kind of stage" {
  var rows = List<Row>()
  for seed in 0..1000 { rows.append(compare(u64(seed), has_max_column: true)) }

  staged = rows.filter(row => row.stages().size > 1)
  expect staged.count(row => row.stages().size > 2) >= 100
  expect staged.count(row => row.stages().any(stage => stage.is_unseated)) >= 10
  expect staged.count(row => row.stages().any(stage => stage.pumping.top_up > 0)) >= 10
  for is_first_stage in [false, true] {
    expect rows.count(row => {
      row.outcome is :refused(:cannot_stage(depth)) and (depth == row.plug.bottom) == is_first_stage
    }) >= 10
  }
}

test "a plan with a smallest batch agrees with the model" (seed: u64, has_max_column: Bool) {
  _ = compare(seed, has_max_column, has_min_batch: true)
}

test "the random jobs with a smallest batch raise every kind of stage" {
  var rows = List<Row>()
  for seed in 0..2000 {
    rows.append(compare(u64(seed), has_max_column: true, has_min_batch: true))
  }

  added = rows.map(row => row.stages().map(stage => stage.pumping.added_sacks))
  expect added.count(stages => stages is [0]) >= 10
  expect added.count(stages => stages is [only] and only > 0) >= 10
  expect added.count(stages => stages is [first, _, ..] and first > 0) >= 10
  expect added.count(stages => stages is [_, .., last] and last > 0) >= 10
  expect rows.count(row => row.outcome is :refused(:batch_too_long(_))) >= 10
  expect rows.count(row => row.outcome is :refused(:cannot_stage(_))) >= 10
}

test "a plan with the caliper's scale agrees with the model" (
  seed: u64,
  has_max_column: Bool,
  has_min_batch: Bool,
) {
  _ = compare(seed, has_max_column, has_min_batch, has_scale: true)
}

test "the caliper's scale refuses some of the random plugs, and leaves others" {
  var refused = 0, kept = 0
  for seed in 0..300 {
    planned = compare(u64(seed)).filter(row => row.outcome is :planned(_))
    for row in compare(u64(seed), has_scale: true) {
      if planned.has(row) { kept += 1 }
      if row.outcome is :refused(:unmeasured(_)) and planned.any(other => other.plug == row.plug) {
        refused += 1
      }
    }
  }

  expect refused >= 10 and kept >= 10
}
