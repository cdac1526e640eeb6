// A slow, plain model for wells of any size. The one in ../model.tests can't go that deep, since it
// visits every 0.01 ft and its floats would blur the last digit. This one walks from reading to
// reading in exact arithmetic, and also calls none of the library's code.

import math { pi }
import /src/caliper { Casing, Hole, Reading }
import /src/placing { Placing, Zone }
import /src/pumping { Pumping }
import /src/row { Job, Outcome, Row, Schedule, Stage }
import /src/units { Barrels, Feet, Inches, Span }

// The model's depths are in hundredths of a foot. A stretch has no diameter if it's unmeasured.
pub data Stretch { top: Int, bottom: Int, diameter: Inches? = none, is_sound: Bool = false }

pub data Model {
  depth: Int,
  casing: Casing?,
  stretches: List<Stretch>,
  readings: List<Reading>,
  job: Job,
}

// Its volumes count 10^-17 cubic inches, which makes these whole. A thread is 0.001 in across and
// 0.12 in long, so it holds 3 * pi * 10^-8 cubic inches, and pi is taken to nine places.
const thread: i128 = 3 * 3_141_592_654
const cubic_inch: i128 = 100_000_000_000_000_000
const cubic_foot: i128 = 12 * 12 * 12 * cubic_inch
const barrel: i128 = 42 * 231 * cubic_inch

pub fn span(top: Int, bottom: Int) -> Span {
  Span { top: Feet.units(top), bottom: Feet.units(bottom) }
}

fn cylinder(diameter: Inches, length: Int) -> i128 {
  i128(diameter.units * diameter.units * length) * thread
}

fn barrels_down(volume: i128) -> Barrels { Barrels.units(Int(volume * 100 / barrel)) }
pub fn nearest_barrels(volume: i128) -> Barrels { barrels_down(volume + barrel / 200) }

pub fn model_of(hole: Hole, log: [Reading], job: Job) -> Model {
  (shoe, depth) = (hole.casing?.shoe.units else 0, hole.total_depth.units)
  readings = log.filter(r => r.diameter > 0)
  steel = Side { hole, top: 0, bottom: shoe, casing: hole.casing }
  rock = Side { hole, top: shoe, bottom: depth, casing: none }
  stretches = steel.stretches(readings.filter(r => r.depth.units < shoe))
    + rock.stretches(readings.filter(r => hole.casing is none or r.depth.units > shoe))

  Model {
    depth,
    casing: hole.casing,
    stretches: stretches.filter(s => s.top < s.bottom),
    readings,
    job,
  }
}

// The hole above the shoe, which has the casing, or the rock below it, which has none.
type Side { hole: Hole, top: Int, bottom: Int, casing: Casing? }

fn Side.stretches(self, readings: [Reading]) -> List<Stretch> {
  if readings.is_empty() { return [@unlogged(@top, @bottom)] }

  (kept, is_lost) = on_scale(@hole, readings)
  var stretches = List<Stretch>()
  for at in 0..=kept.size {
    top = kept.get(at - 1)?.depth.units else @top
    bottom = kept.get(at)?.depth.units else @bottom
    if is_lost[at] {
      stretches.push(Stretch { top, bottom })
      continue
    }

    (above, below) = (kept[max(at - 1, 0)].diameter, kept[min(at, kept.size - 1)].diameter)
    if bottom - top <= @hole.max_gap.units {
      stretches.push(@measured(top, (top + bottom) / 2, above))
      stretches.push(@measured((top + bottom) / 2, bottom, below))
    } else if @is_sound(above) and @is_sound(below) {
      stretches.push(@unlogged(top, bottom))
    } else {
      stretches.push(Stretch { top, bottom })
    }
  }

  stretches
}

fn Side.measured(self, top: Int, bottom: Int, diameter: Inches) -> Stretch {
  Stretch { top, bottom, diameter, is_sound: @is_sound(diameter) }
}

// With no reading to go by, casing is the size that it was given as, and rock is unmeasured.
fn Side.unlogged(self, top: Int, bottom: Int) -> Stretch {
  casing = @casing else return Stretch { top, bottom }
  @measured(top, bottom, casing.inside)
}

fn Side.is_sound(self, diameter: Inches) -> Bool {
  if @casing is some(casing) { return is_intact(casing, diameter) }
  diameter <= @hole.washout_diameter
}

pub fn is_intact(casing: Casing, diameter: Inches) -> Bool {
  -1000 <= diameter.units - casing.inside.units <= 1000
}

pub fn is_off_scale(hole: Hole, diameter: Inches) -> Bool {
  diameter <= (hole.closed_diameter else 0)
    or (hole.full_reach is some(reach) and reach <= diameter)
}

// Returns the readings that are on the scale, and whether any others came before each, or after the
// last.
fn on_scale(hole: Hole, readings: [Reading]) -> (List<Reading>, List<Bool>) {
  var kept = List<Reading>(), is_lost: List<Bool> = [false]
  for reading in readings {
    if is_off_scale(hole, reading.diameter) {
      is_lost[kept.size] = true
    } else {
      kept.push(reading)
      is_lost.push(false)
    }
  }

  (kept, is_lost)
}

pub fn Model.between(self, top: Int, bottom: Int) -> List<Stretch> {
  @stretches.filter(s => s.top < bottom and top < s.bottom)
}

fn Model.gaps(self, top: Int, bottom: Int) -> List<Span> {
  @between(top, bottom).filter(s => s.diameter is none).map(s => span(s.top, s.bottom))
}

pub fn Model.volume(self, top: Int, bottom: Int) -> i128 {
  @between(top, bottom).sum(s => {
    cylinder(s.diameter else panic("it's measured"), min(s.bottom, bottom) - max(s.top, top))
  })
}

// Lists the runs of sound hole that are long enough for a seat, and moves each end to the nearest.
// A bottom can also move to total depth.
fn Model.place(self, zone: Zone) -> Span {
  Placing { margin, seat, max_shift } = @job.placing
  length = min(seat.units, @depth)
  var runs = List<Stretch>(), run_top = 0
  for flaw in @stretches.filter(s => not s.is_sound) + [Stretch { top: @depth, bottom: @depth }] {
    if flaw.top - run_top >= length { runs.push(Stretch { top: run_top, bottom: flaw.top }) }
    run_top = flaw.bottom
  }

  top = max(zone.top.units - max(margin, seat).units, 0)
  bottom = min(zone.bottom.units + max(margin, seat).units, @depth)
  up = runs.filter(run => run.top <= top).map(run => max(top + length - run.bottom, 0))
  down = runs.filter(run => run.bottom >= bottom).map(run => max(run.top + length - bottom, 0))
  span(top - least_shift(up, max_shift), bottom + least_shift(down + [@depth - bottom], max_shift))
}

fn least_shift(shifts: [Int], max_shift: Feet) -> Int {
  shifts.filter(shift => shift <= max_shift.units).min() else 0
}

// Pours the slurry in from the bottom, and returns where it stops and how much is left. It stops
// just inside a gap. `steel` is what 0.01 ft of the pipe takes up.
fn Model.pour(self, bottom: Int, slurry: i128, steel: i128) -> (Int, i128) {
  var top = bottom, left = slurry
  for stretch in reverse @between(0, bottom) {
    if left <= 0 { break }
    diameter = stretch.diameter else return (top - 1, left)
    room = cylinder(diameter, 1) - steel
    rise = min((left + room - 1) / room, i128(top - stretch.top))
    top -= Int(rise)
    left -= rise * room
  }

  (top, max(left, 0))
}

fn Model.stops_pipe(self, stretch: Stretch) -> Bool {
  pipe = @job.pipe.outside
  if stretch.diameter is some(diameter) { return diameter <= pipe }
  @casing is some(casing) and stretch.bottom <= casing.shoe.units and pipe >= casing.inside
}

fn Model.outcome(self, plug: Span) -> Outcome {
  (pipe, placing) = (@job.pipe, @job.placing)
  (top, bottom) = (plug.top.units, plug.bottom.units)
  gaps = @gaps(top, bottom)
  if not gaps.is_empty() { return :refused(:unmeasured(gaps)) }

  tight = @stretches.filter(s => @stops_pipe(s)).map(s => s.top)
    + @readings.filter(r => r.diameter <= pipe.outside).map(r => r.depth.units)
  if tight.min() is some(at) and at < bottom { return :refused(:too_tight(Feet.units(at))) }

  (seat, shift) = (placing.seat.units, placing.max_shift.units)
  if @between(top, top + seat).any(s => not s.is_sound) {
    return :refused(:no_seat(span(max(top - shift, 0), min(top + seat, @depth))))
  }

  if bottom < @depth and @between(bottom - seat, bottom).any(s => not s.is_sound) {
    return :refused(:no_seat(span(max(bottom - seat, 0), min(bottom + shift, @depth))))
  }

  @staged(top, bottom)
}

fn Model.staged(self, top: Int, plug_bottom: Int) -> Outcome {
  (seat, shift) = (@job.placing.seat.units, @job.placing.max_shift.units)
  max_column = @job.max_column?.units else Int.max_value()
  var stages = List<Stage>(), bottom = plug_bottom
  loop {
    whole = @stage(top, bottom)
    top_in = whole.pumping.top_pipe_in.units
    met = @gaps(top_in, bottom).filter(gap => bottom - gap.bottom.units < max_column)
    if not met.is_empty() { return :refused(:unmeasured(met)) }

    if bottom - top_in <= max_column {
      stages.push(whole)
      return :planned(Schedule { sacks: stages.sum(stage => stage.pumping.sacks), stages })
    }

    joint = max(@top_of_longest_stage(bottom, max_column), top + seat)
    if bottom - joint < seat {
      batch = i128(@job.cement.min_batch else 0) * @sack() / thread * thread
      if bottom - @pour(bottom, batch, @steel()).0 > max_column {
        return :refused(:batch_too_long(Feet.units(bottom)))
      }

      return :refused(:cannot_stage(Feet.units(bottom)))
    }

    // If the joint has to move, its nearest seat begins where some stretch ends.
    seated = ([joint] + @between(joint, bottom).map(s => s.bottom)).first_where(at => {
      at <= min(joint + shift, bottom - seat) and @between(at, at + seat).all(s => s.is_sound)
    })

    stages.push(@stage(seated else joint, bottom, is_unseated: seated is none))
    bottom = seated else joint
  }
}

// The library searches for this. Here it's worked backward, from the sacks that the column holds to
// the hole that they're enough for. A column that can't hold the smallest batch fills no hole.
fn Model.top_of_longest_stage(self, bottom: Int, max_column: Int) -> Int {
  room = @volume(bottom - max_column, bottom) - @steel() * i128(max_column)
  sacks = (room + thread - 1) / @sack()
  if @job.cement.min_batch is some(least) and sacks < least { return bottom }

  filled = sacks * @sack() * 100 / i128(100 + @job.cement.excess_percent)
  @pour(bottom, filled + 1, 0).0 + 1
}

fn Model.sack(self) -> i128 { i128(@job.cement.sack_yield.units) * cubic_foot / 1000 }

fn Model.steel(self) -> i128 {
  cylinder(@job.pipe.outside, 1) - cylinder(@job.pipe.inside, 1)
}

fn Model.stage(self, top: Int, bottom: Int, is_unseated: Bool = false) -> Stage {
  sack = @sack()
  wanted = @volume(top, bottom) * i128(100 + @job.cement.excess_percent)
  needed = (wanted + 100 * sack - 1) / (100 * sack)
  added = if @job.cement.min_batch is some(least) and needed < least { least - needed } else { 0 }
  sacks = needed + added

  // Slurry is counted in whole threads. That only shows in a hole that's as thin as a hair.
  slurry = sacks * sack / thread * thread
  (top_in, left) = @pour(bottom, slurry, @steel())
  pumping = Pumping {
    sacks: Int(sacks),
    added_sacks: Int(added),
    slurry: nearest_barrels(slurry),
    top_pipe_in: Feet.units(top_in),
    top_pipe_out: Feet.units(@pour(bottom, slurry, 0).0),
    water: barrels_down(cylinder(@job.pipe.inside, top_in)),
    top_up: nearest_barrels(left),
  }

  Stage { span: span(top, bottom), pumping, is_unseated }
}

fn top_of_set_cement(outcome: Outcome) -> Feet? {
  :planned(schedule) = outcome else return none
  schedule.stages[schedule.stages.size - 1].pumping.top_pipe_out
}

// Starts a row with the deepest plug that's left, and takes in the next for as long as they meet.
pub fn Model.plan(self, zones: [Zone]) -> List<Row> {
  var left = zones.map(zone => @place(zone)).sorted_by(plug => plug.bottom), rows = List<Row>()
  while left.pop() is some(plug) {
    outcome = @outcome(plug)
    reach = top_of_set_cement(outcome) else plug.top
    if left.last() is some(next) and next.bottom >= reach {
      left[left.size - 1] = Span { top: min(next.top, plug.top), bottom: plug.bottom }
    } else {
      rows.push(Row { plug, outcome })
    }
  }

  rows
}

// The cubic feet in a plug, by the textbook's formula and the real pi.
pub fn Model.cubic_feet(self, plug: Span) -> F64 {
  @between(plug.top.units, plug.bottom.units).sum(s => {
    length = min(s.bottom, plug.bottom.units) - max(s.top, plug.top.units)
    pi / 4.0 * (F64(s.diameter else panic("it's measured")) / 12.0).powi(2) * F64(length) / 100.0
  })
}
