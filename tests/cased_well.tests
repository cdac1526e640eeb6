// The owner's worked cases, and others at the edges of the same rules.

import ../plugs { plan }
import ../src/caliper { Casing, Hole, Reading }
import ../src/cement { Cement }
import ../src/placing { Placing }
import ../src/pumping { Pumping }
import ../src/row { Job, Refusal, Row, Schedule, Stage }
import ../src/sample { span, usual_job, zone }
import ../src/units { Depth, Diameter, Feet, Inches, Span }
import ../src/well { Well }

const job = Job { ..usual_job, cement: Cement { sack_yield: 1.18, excess_percent: 0 } }

// Returns 2000 ft of hole that's cased to 800 ft, with a reading at every whole foot. Each change
// gives a range of them another diameter, including both of its ends, or takes them away if
// that's 0.
pub fn well_with(
  changes: [(Int, Int, Inches)],
  inside: Diameter = 8.097,
  closed_diameter: Diameter? = none,
  full_reach: Diameter? = none,
) -> Well {
  var readings = List.filled_by(2001, foot => {
    Reading { depth: Feet(foot), diameter: if foot < 800 { 8.097 } else { 7.875 } }
  })

  for (first, last, diameter) in changes {
    for foot in first..=last { readings[foot].diameter = diameter }
  }

  casing = Casing { shoe: 800, inside }
  hole = Hole {
    total_depth: 2000,
    casing,
    washout_diameter: 11,
    max_gap: 5,
    closed_diameter,
    full_reach,
  }

  Well(hole, readings)
}

fn row_for(well: Well, top: Depth, bottom: Depth, max_shift: Depth = 100) -> Row {
  placing = Placing { ..job.placing, max_shift }
  [row] = plan(well, Job { ..job, placing }, [zone(top, bottom)]) else panic("one zone has one row")
  row
}

pub fn refused(top: Depth, bottom: Depth, take reason: Refusal) -> Row {
  Row { plug: span(top, bottom), outcome: :refused(reason) }
}

fn planned(top: Depth, bottom: Depth, pumping: Pumping) -> Row {
  stage = Stage { span: span(top, bottom), pumping, is_unseated: false }
  Row { plug: stage.span, outcome: :planned(Schedule { sacks: pumping.sacks, stages: [stage] }) }
}

fn plug_and_sacks(row: Row) -> (Span, Int)? {
  if row.outcome is :planned(schedule) { (row.plug, schedule.sacks) } else { none }
}

test "parted casing is filled as it was measured" {
  well = well_with([(400, 440, 20)])
  expect well.barrels_in(span(400, 440)) == 15.54
  expect row_for(well, 400, 440) == planned(350, 490, Pumping {
    sacks: 106,
    slurry: 22.28,
    top_pipe_in: 344.22,
    top_pipe_out: 349.35,
    water: 1.99,
    top_up: 0,
  })
}

test "collapsed casing refuses the plugs below it" {
  well = well_with([(300, 310, 2)])
  expect row_for(well, 1050, 1150) == refused(1000, 1200, :too_tight(299.5))
  expect plug_and_sacks(row_for(well, 100, 140)) == (span(50, 190), 43)
}

test "a tight reading at the shoe refuses the plugs below it, and is named at its own depth" {
  well = well_with([(800, 800, each(2, 2.875))])
  expect row_for(well, 1050, 1150) == refused(1000, 1200, :too_tight(800))
  expect row_for(well, 710, 750.01) == refused(660, 800.01, :too_tight(800))
  expect plug_and_sacks(row_for(well, 710, 750)) == (span(660, 800), 43)
}

test "a reading at the shoe that lets the pipe pass changes nothing" {
  (top, bottom): (Depth, Depth) = each((700, 760), (790, 810), (840, 900))
  expect row_for(well_with([(800, 800, each(2.876, 20))]), top, bottom)
    == row_for(well_with([]), top, bottom)
}

test "casing is damaged once it's more than 1 in wider or narrower than was given" {
  worn = well_with([(355, 355, each(9.097, 7.097))])
  expect plug_and_sacks(row_for(worn, 400, 440)) == (span(350, 490), 43)

  damaged = well_with([(355, 355, each(9.098, 7.096))])
  expect plug_and_sacks(row_for(damaged, 400, 440)) == (span(334.5, 490), 48)
}

test "wide, worn casing is sound, whatever the washout diameter is" {
  well = well_with([(0, 799, 12.7)], inside: 12.615)
  expect row_for(well, 400, 440) == planned(350, 490, Pumping {
    sacks: 105,
    slurry: 22.07,
    top_pipe_in: 347.11,
    top_pipe_out: 349.15,
    water: 2,
    top_up: 0,
  })
}

test "a long gap between sound readings is casing of the size that was given" {
  expect plug_and_sacks(row_for(well_with([(401, 499, 0)]), 440, 460)) == (span(390, 510), 37)
  expect well_with([(400, 440, 9), (401, 439, 0)]).barrels_in(span(400, 440)) == 2.55
}

test "a long gap with a damaged reading at either end is unmeasured" {
  gap = span(400, 500)
  above = well_with([(401, 499, 0), (400, 400, 20)])
  expect row_for(above, 440, 460) == refused(379.5, 520, :unmeasured([gap]))
  expect above.barrels_in(span(440, 460)) fails :unmeasured([gap])

  below = well_with([(401, 499, 0), (500, 500, 7)])
  expect row_for(below, 440, 460) == refused(380, 520.5, :unmeasured([gap]))
}

test "unmeasured stretches that meet at the shoe are named as two" {
  expect row_for(well_with([(790, 790, 20), (791, 809, 0)]), 790, 810)
    == refused(740, 860, :unmeasured([span(790, 800), span(800, 810)]))
}

test "a log that starts at the shoe leaves the casing as it was given" {
  expect row_for(well_with([(0, 799, 0), (800, 800, 12.25)]), 790, 810)
    == planned(740, 860, Pumping {
      sacks: 36,
      slurry: 7.57,
      top_pipe_in: 733.5,
      top_pipe_out: 737.95,
      water: 4.24,
      top_up: 0,
    })
}

test "damaged casing at the surface is no seat" {
  expect row_for(well_with([(0, 0, 20)]), 0, 10) == refused(0, 60, :no_seat(span(0, 20)))
}

test "a plug rests on a washed-out bottom, if that's within reach" {
  well = well_with([(1900, 2000, 18)])
  expect row_for(well, 1800, 1860, max_shift: 90) == planned(1750, 2000, Pumping {
    sacks: 194,
    slurry: 40.77,
    top_pipe_in: 1738.02,
    top_pipe_out: 1747.76,
    water: 10.06,
    top_up: 0,
  })

  expect row_for(well, 1800, 1860, max_shift: 89.99)
    == refused(1750, 1910, :no_seat(span(1890, 1999.99)))
}

test "a plug that rests on the bottom still needs a seat for its top" {
  expect row_for(well_with([(1700, 2000, 18)]), 1950, 2000)
    == refused(1900, 2000, :no_seat(span(1800, 1920)))
}

test "a plug that crosses unmeasured hole on its way to the bottom is refused" {
  expect row_for(well_with([(1900, 1970, 18), (1971, 2000, 0)]), 1800, 1860)
    == refused(1750, 2000, :unmeasured([span(1970, 2000)]))
}

test "a plug is refused if the pipe can't follow it to the bottom" {
  expect row_for(well_with([(1900, 1999, 18), (2000, 2000, 2)]), 1800, 1860)
    == refused(1750, 2000, :too_tight(1999.5))
}

test "two refused plugs aren't joined, unless their zones are passed as one" {
  well = well_with([(1100, 1600, 18)])
  expect plan(well, job, [zone(1050, 1100), zone(1600, 1650)]) == [
    refused(1550, 1700, :no_seat(span(1450, 1570))),
    refused(1000, 1150, :no_seat(span(1130, 1250))),
  ]
  joined = row_for(well, 1050, 1650)
  expect joined.plug == span(1000, 1700) and joined.outcome is :planned(_)
}

test "casing that was given as too tight stops the pipe, even where it's unmeasured" {
  unlogged = well_with([(0, 799, 0)], inside: 2.5)
  expect row_for(unlogged, 1050, 1150) == refused(1000, 1200, :too_tight(0))

  unmeasured = well_with([(0, 799, 0), (400, 400, 20)], inside: 2.5)
  expect row_for(unmeasured, 1050, 1150) == refused(1000, 1200, :too_tight(0))
}

test "unmeasured casing is too tight from its top, unless it was given as wider than the pipe" {
  // Every reading lets the pipe through, and the casing is unmeasured from 400 to 500 ft.
  log: List<(Int, Int, Inches)> = [(0, 799, 3), (400, 400, 20), (401, 499, 0)]
  tight = well_with(log, inside: 2.875)
  expect row_for(tight, 1050, 1150) == refused(1000, 1200, :too_tight(400))
  expect row_for(tight, 200, 250).outcome is :planned(_)
  expect row_for(tight, 440, 460).outcome == :refused(:unmeasured([span(400, 500)]))

  wider = well_with(log, inside: 2.876)
  expect plug_and_sacks(row_for(wider, 1050, 1150)) == (span(1000, 1200), 58)
}

test "unmeasured open hole lets the pipe through, whatever the casing above it was given as" {
  well = well_with([(0, 799, 3), (800, 850, 0)], inside: 2.875)
  expect plug_and_sacks(row_for(well, 1050, 1150)) == (span(1000, 1200), 58)
}
