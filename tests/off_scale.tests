// The owner's worked cases for a caliper at its limits, and others at the edges of the same rules.

import ../plugs { plan }
import ../src/sample { Change, span, zone }
import ../src/units { Diameter }
import ../src/well { Well }
import ./worked {
  cased_well, job_with, joints, long_zone, medium_zone, plain_job, refused, row_for,
  sacks_and_water, sacks_of, thin_zone,
}

const shoe_zone = zone(790, 810)

fn logged(changes: [Change], closed_diameter: Diameter? = 3.5, full_reach: Diameter? = 16) -> Well {
  cased_well(changes, closed_diameter: closed_diameter, full_reach: full_reach)
}

test "a washout that's read at full reach refuses its plug, and has no volume" {
  well = logged([(1480, 1530, 16)], closed_diameter: each(none, some(Diameter(3.5))))
  [deep, shallow] = plan(well, plain_job, [thin_zone, medium_zone]) else panic("they aren't merged")
  expect deep == refused(1450, 1560, :unmeasured([span(1479, 1531)]))
  expect well.barrels_in(span(1500, 1510)) fails :unmeasured([span(1479, 1531)])
  expect shallow.plug == span(1000, 1200) and sacks_and_water(shallow) == (69, 5.49)
}

test "a washout that's read short of full reach is believed" {
  well = logged([(1480, 1530, 16)], full_reach: each(none, some(Diameter(16.001))))
  expect sacks_and_water(row_for(well, thin_zone)) == (93, 8.03)
}

test "hole that's read with the caliper closed refuses its plug" {
  well = logged([(1900, 2000, 3.5)], full_reach: each(none, some(Diameter(16))))
  expect row_for(well, zone(1900, 1950)) == refused(1850, 2000, :unmeasured([span(1899, 2000)]))
}

test "a caliper that's only just open is believed" {
  well = logged([(1900, 2000, 3.5)], closed_diameter: each(none, some(Diameter(3.499))))
  expect sacks_and_water(row_for(well, zone(1900, 1950))) == (24, 10.58)
}

test "one reading that's off the scale isn't bridged, as a missing one is" {
  expect row_for(logged([(1500, 1500, each(17, 3.5))]), thin_zone)
    == refused(1450, 1560, :unmeasured([span(1499, 1501)]))
  expect sacks_and_water(row_for(logged([(1500, 1500, each(0, -999.25))]), thin_zone)) == (38, 8.23)
}

test "one reading on the scale parts two unmeasured stretches" {
  expect row_for(logged([(1499, 1499, 16), (1501, 1501, 3.5)]), thin_zone)
    == refused(1450, 1560, :unmeasured([span(1498, 1500), span(1500, 1502)]))
}

test "a plug is refused if its cement would rise to a reading that's off the scale" {
  expect row_for(logged([(1430, 1430, 16)]), thin_zone)
    == refused(1450, 1560, :unmeasured([span(1429, 1431)]))
}

test "an end that moves across a reading that's off the scale makes the plug cross it" {
  expect row_for(logged([(1455, 1455, 3.5)]), thin_zone)
    == refused(1434, 1560, :unmeasured([span(1454, 1456)]))
}

test "casing that's read off the scale is unmeasured" {
  expect row_for(logged([(400, 440, 16)]), zone(400, 440))
    == refused(350, 490, :unmeasured([span(399, 441)]))
  expect row_for(logged([(0, 0, 3.5)]), zone(0, 10)) == refused(0, 60, :unmeasured([span(0, 1)]))
}

test "readings that are off the scale on both sides of the shoe leave two stretches" {
  expect row_for(logged([(795, 805, 16)]), shoe_zone)
    == refused(740, 860, :unmeasured([span(794, 800), span(800, 806)]))
}

test "a reading that's off the scale leaves the other side of the shoe measured" {
  expect row_for(logged([(799, 799, 16)]), shoe_zone)
    == refused(740, 860, :unmeasured([span(798, 800)]))
  expect row_for(logged([(801, 801, 16)]), shoe_zone)
    == refused(740, 860, :unmeasured([span(800, 802)]))
}

test "a reading at the shoe that's off the scale only counts for the pipe" {
  expect sacks_and_water(row_for(logged([(800, 800, each(16, 3.5))]), shoe_zone)) == (43, 4.10)
  expect row_for(logged([(800, 800, 2.875)]), thin_zone) == refused(1450, 1560, :too_tight(800))
}

test "a reading that's off the scale still stops a pipe that's no narrower" {
  expect row_for(logged([(1000, 1000, 2.875)]), thin_zone) == refused(1450, 1560, :too_tight(1000))
  expect sacks_and_water(row_for(logged([(1000, 1000, 2.876)]), thin_zone)) == (38, 8.23)
}

test "casing that's read off the scale stops a pipe if it was given as too tight" {
  well = cased_well([(0, 799, 3), (400, 400, 16)], inside: 2.875, full_reach: 16)
  expect row_for(well, thin_zone) == refused(1450, 1560, :too_tight(399))
}

test "the widest scale gives the usual plug" {
  expect sacks_and_water(row_for(logged([], 0.001, 200), thin_zone)) == (38, 8.23)
}

test "stages can keep a plug's cement below a reading that's off the scale" {
  well = cased_well([(830, 830, 16)], full_reach: 16)
  expect row_for(well, long_zone) == refused(900, 1900, :unmeasured([span(829, 831)]))

  row = row_for(well, long_zone, job_with(max_column: 500))
  expect row.plug == span(900, 1900)
  expect sacks_of(row) == [137, 137, 70] and joints(row) == [1501.72, 1103.44]
}
