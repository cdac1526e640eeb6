// The owner's worked cases for casing and the bottom of the hole, and others at the edges of the
// same rules.

import ../plugs { plan }
import ../src/sample { Change, span, zone }
import ../src/units { Depth }
import ./worked {
  cased_well, job_with, medium_zone, planned, plug_and_sacks, refused, row_for, stage,
}

const no_excess = job_with(excess_percent: 0)

test "parted casing is filled as it was measured" {
  well = cased_well([(400, 440, 20)])
  expect well.barrels_in(span(400, 440)) == 15.54
  expect row_for(well, zone(400, 440), no_excess)
    == planned([stage(span(350, 490), 106, 22.28, (344.22, 349.35), 1.99)])
}

test "collapsed casing refuses the plugs below it" {
  well = cased_well([(300, 310, 2)])
  expect row_for(well, medium_zone, no_excess) == refused(1000, 1200, :too_tight(299.5))
  expect plug_and_sacks(row_for(well, zone(100, 140), no_excess)) == (span(50, 190), 43)
}

test "a tight reading at the shoe refuses the plugs below it, and is named at its own depth" {
  well = cased_well([(800, 800, each(2, 2.875))])
  expect row_for(well, medium_zone, no_excess) == refused(1000, 1200, :too_tight(800))
  expect row_for(well, zone(710, 750.01), no_excess) == refused(660, 800.01, :too_tight(800))
  expect plug_and_sacks(row_for(well, zone(710, 750), no_excess)) == (span(660, 800), 43)
}

test "a reading at the shoe that lets the pipe pass changes nothing" {
  (top, bottom): (Depth, Depth) = each((700, 760), (790, 810), (840, 900))
  expect row_for(cased_well([(800, 800, each(2.876, 20))]), zone(top, bottom), no_excess)
    == row_for(cased_well([]), zone(top, bottom), no_excess)
}

test "casing is damaged once it's more than 1 in wider or narrower than was given" {
  worn = cased_well([(355, 355, each(9.097, 7.097))])
  expect plug_and_sacks(row_for(worn, zone(400, 440), no_excess)) == (span(350, 490), 43)

  damaged = cased_well([(355, 355, each(9.098, 7.096))])
  expect plug_and_sacks(row_for(damaged, zone(400, 440), no_excess)) == (span(334.5, 490), 48)
}

test "wide, worn casing is sound, whatever the washout diameter is" {
  well = cased_well([(0, 799, 12.7)], inside: 12.615)
  expect row_for(well, zone(400, 440), no_excess)
    == planned([stage(span(350, 490), 105, 22.07, (347.11, 349.15), 2)])
}

test "a long gap between sound readings is casing of the size that was given" {
  expect plug_and_sacks(row_for(cased_well([(401, 499, 0)]), zone(440, 460), no_excess))
    == (span(390, 510), 37)
  expect cased_well([(400, 440, 9), (401, 439, 0)]).barrels_in(span(400, 440)) == 2.55
}

test "a long gap with a damaged reading at either end is unmeasured" {
  gap = span(400, 500)
  above = cased_well([(401, 499, 0), (400, 400, 20)])
  expect row_for(above, zone(440, 460), no_excess) == refused(379.5, 520, :unmeasured([gap]))
  expect above.barrels_in(span(440, 460)) fails :unmeasured([gap])

  below = cased_well([(401, 499, 0), (500, 500, 7)])
  expect row_for(below, zone(440, 460), no_excess) == refused(380, 520.5, :unmeasured([gap]))
}

test "unmeasured stretches that meet at the shoe are named as two" {
  expect row_for(cased_well([(790, 790, 20), (791, 809, 0)]), zone(790, 810), no_excess)
    == refused(740, 860, :unmeasured([span(790, 800), span(800, 810)]))
}

test "a log that starts at the shoe leaves the casing as it was given" {
  expect row_for(cased_well([(0, 799, 0), (800, 800, 12.25)]), zone(790, 810), no_excess)
    == planned([stage(span(740, 860), 36, 7.57, (733.5, 737.95), 4.24)])
}

test "damaged casing at the surface is no seat" {
  expect row_for(cased_well([(0, 0, 20)]), zone(0, 10), no_excess)
    == refused(0, 60, :no_seat(span(0, 20)))
}

test "a plug rests on a washed-out bottom, if that's within reach" {
  well = cased_well([(1900, 2000, 18)])
  expect row_for(well, zone(1800, 1860), job_with(excess_percent: 0, max_shift: 90))
    == planned([stage(span(1750, 2000), 194, 40.77, (1738.02, 1747.76), 10.06)])

  expect row_for(well, zone(1800, 1860), job_with(excess_percent: 0, max_shift: 89.99))
    == refused(1750, 1910, :no_seat(span(1890, 1999.99)))
}

test "a plug that rests on the bottom still needs a seat for its top" {
  expect row_for(cased_well([(1700, 2000, 18)]), zone(1950, 2000), no_excess)
    == refused(1900, 2000, :no_seat(span(1800, 1920)))
}

test "a plug that crosses unmeasured hole on its way to the bottom is refused" {
  expect row_for(cased_well([(1900, 1970, 18), (1971, 2000, 0)]), zone(1800, 1860), no_excess)
    == refused(1750, 2000, :unmeasured([span(1970, 2000)]))
}

test "a plug is refused if the pipe can't follow it to the bottom" {
  expect row_for(cased_well([(1900, 1999, 18), (2000, 2000, 2)]), zone(1800, 1860), no_excess)
    == refused(1750, 2000, :too_tight(1999.5))
}

test "two refused plugs aren't joined, unless their zones are passed as one" {
  well = cased_well([(1100, 1600, 18)])
  expect plan(well, no_excess, [zone(1050, 1100), zone(1600, 1650)]) == [
    refused(1550, 1700, :no_seat(span(1450, 1570))),
    refused(1000, 1150, :no_seat(span(1130, 1250))),
  ]
  joined = row_for(well, zone(1050, 1650), no_excess)
  expect joined.plug == span(1000, 1700) and joined.outcome is :planned(_)
}

test "casing that was given as too tight stops the pipe, even where it's unmeasured" {
  unlogged = cased_well([(0, 799, 0)], inside: 2.5)
  expect row_for(unlogged, medium_zone, no_excess) == refused(1000, 1200, :too_tight(0))

  unmeasured = cased_well([(0, 799, 0), (400, 400, 20)], inside: 2.5)
  expect row_for(unmeasured, medium_zone, no_excess) == refused(1000, 1200, :too_tight(0))
}

test "unmeasured casing is too tight from its top, unless it was given as wider than the pipe" {
  // Every reading lets the pipe through, and the casing is unmeasured from 400 to 500 ft.
  log: List<Change> = [(0, 799, 3), (400, 400, 20), (401, 499, 0)]
  tight = cased_well(log, inside: 2.875)
  expect row_for(tight, medium_zone, no_excess) == refused(1000, 1200, :too_tight(400))
  expect row_for(tight, zone(200, 250), no_excess).outcome is :planned(_)
  expect row_for(tight, zone(440, 460), no_excess).outcome
    == :refused(:unmeasured([span(400, 500)]))

  wider = cased_well(log, inside: 2.876)
  expect plug_and_sacks(row_for(wider, medium_zone, no_excess)) == (span(1000, 1200), 58)
}

test "unmeasured open hole lets the pipe through, whatever the casing above it was given as" {
  well = cased_well([(0, 799, 3), (800, 850, 0)], inside: 2.875)
  expect plug_and_sacks(row_for(well, medium_zone, no_excess)) == (span(1000, 1200), 58)
}
