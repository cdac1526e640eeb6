// What the worked cases share: the owner's well and job, and how to write and read an answer.

import ../plugs { plan }
import ../src/caliper { Casing, Hole, Reading }
import ../src/cement { Cement, MinBatch, Percent }
import ../src/placing { Placing, Zone }
import ../src/pumping { Pumping }
import ../src/row { Job, Refusal, Row, Schedule, Stage }
import ../src/sample { Change, changed, span, usual_job }
import ../src/units { Barrels, Depth, Diameter, Feet, Length, Span }
import ../src/well { Well }

pub const cased_hole = Hole {
  total_depth: 2000,
  casing: Casing { shoe: 800, inside: 8.097 },
  washout_diameter: 11,
  max_gap: 5,
}

// It has a reading at every whole foot, from 0 to 2000 ft.
pub fn cased_log(changes: [Change]) -> List<Reading> {
  log = List.filled_by(2001, foot => {
    Reading { depth: Feet(foot), diameter: if foot < 800 { 8.097 } else { 7.875 } }
  })

  changed(log, changes)
}

// `inside` is what the casing is said to be, and doesn't change its readings.
pub fn cased_well(
  changes: [Change],
  inside: Diameter = 8.097,
  closed_diameter: Diameter? = none,
  full_reach: Diameter? = none,
) -> Well {
  casing = Casing { shoe: 800, inside }
  Well(Hole { ..cased_hole, casing, closed_diameter, full_reach }, cased_log(changes))
}

// In sound hole, their plugs are 1450 to 1560 ft, 1000 to 1200 ft and 900 to 1900 ft.
pub const thin_zone = Zone { top: 1500, bottom: 1510 }
pub const medium_zone = Zone { top: 1050, bottom: 1150 }
pub const long_zone = Zone { top: 950, bottom: 1850 }

pub fn job_with(
  min_batch: MinBatch? = none,
  max_column: Length? = none,
  excess_percent: Percent = 20,
  max_shift: Depth = 100,
) -> Job {
  Job {
    pipe: usual_job.pipe,
    cement: Cement { sack_yield: 1.18, excess_percent, min_batch },
    placing: Placing { ..usual_job.placing, max_shift },
    max_column,
  }
}

pub const plain_job = job_with()

pub fn row_for(well: Well, zone: Zone, job: Job = plain_job) -> Row {
  [row] = plan(well, job, [zone]) else panic("one zone has one row")
  row
}

// These write a whole answer.

pub fn refused(top: Depth, bottom: Depth, take reason: Refusal) -> Row {
  Row { plug: span(top, bottom), outcome: :refused(reason) }
}

// The stages are deepest first. The row's plug spans them, and its sacks are their total.
pub fn planned(take stages: List<Stage>) -> Row {
  plug = span(stages[stages.size - 1].span.top, stages[0].span.bottom)
  sacks = stages.sum(part => part.pumping.sacks)
  Row { plug, outcome: :planned(Schedule { sacks, stages }) }
}

// The tops are with the pipe in, and then out.
pub fn stage(
  part: Span,
  sacks: Int,
  slurry: Barrels,
  tops: (Depth, Depth),
  water: Barrels,
  added_sacks: Int = 0,
  top_up: Barrels = 0,
) -> Stage {
  (top_pipe_in, top_pipe_out) = tops
  pumping = Pumping { sacks, added_sacks, slurry, top_pipe_in, top_pipe_out, water, top_up }
  Stage { span: part, pumping, is_unseated: false }
}

// These read a part of an answer, for a case that gives only some of its figures.

pub fn total_of(row: Row) -> Int? {
  if row.outcome is :planned(schedule) { schedule.sacks } else { none }
}

pub fn plug_and_sacks(row: Row) -> (Span, Int)? { (row.plug, try total_of(row)) }

pub fn sacks_and_water(row: Row) -> (Int, Barrels)? {
  [only] = row.stages() else return none
  (only.pumping.sacks, only.pumping.water)
}

pub fn sacks_of(row: Row) -> List<Int> { row.stages().map(part => part.pumping.sacks) }
pub fn joints(row: Row) -> List<Depth> { row.stages()[1..].map(upper => upper.span.bottom) }

pub fn tops_of(part: Stage) -> (Depth, Depth) {
  (part.pumping.top_pipe_in, part.pumping.top_pipe_out)
}
