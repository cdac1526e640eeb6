// The owner's worked cases for odd logs, and for calls that have several things wrong.

import ../src/caliper { BadLog, Hole, Reading }
import ../src/sample { span, zone }
import ../src/units { Depth }
import ../src/well { Well }
import ./worked {
  cased_hole, cased_log, cased_well, refused, row_for, sacks_and_water, thin_zone, tops_of,
}

test "open hole with no reading is unmeasured, even if there's only six inches of it" {
  (hole, log) =
    (Hole { ..cased_hole, total_depth: 800.50 }, cased_log([]).filter(r => r.depth <= 800))
  expect row_for(Well(hole, log), zone(700, 760))
    == refused(650, 800.50, :unmeasured([span(800, 800.50)]))

  row = row_for(Well(hole, log + [Reading { depth: 800.50, diameter: 7.875 }]), zone(700, 760))
  expect row.plug == span(650, 800.50) and sacks_and_water(row) == (55, 3.54)
  expect tops_of(row.stages()[0]) == (612.35, 618.97)
}

test "halfway between two readings is rounded toward the surface" {
  (depth, halfway): (Depth, Depth) = each((1000.03, 1000.01), (1000.04, 1000.02))
  log = (cased_log([]) + [Reading { depth, diameter: 2 }]).sorted_by(r => r.depth)
  expect row_for(Well(cased_hole, log), thin_zone) == refused(1450, 1560, :too_tight(halfway))
}

test "null readings are skipped even outside the hole, but count toward a bad reading's number" {
  nulls: List<Reading> = [
    Reading { depth: 5000, diameter: -999.25 },
    Reading { depth: -10, diameter: 0 },
  ]
  log = nulls + cased_log([])
  expect sacks_and_water(row_for(Well(cased_hole, log), thin_zone)) == (38, 8.23)

  expect Well(cased_hole, log + [Reading { depth: 2000, diameter: 7.875 }]) fails :out_of_order(
    2003
  )
  expect BadLog.out_of_order(2003).message() == "reading 2004 isn't deeper than the one before it"
}

test "a plug is refused for a gap, then a tight hole, then its top's seat, then its bottom's" {
  expect row_for(cased_well([(1300, 1700, 12), (1000, 1000, 2), (1501, 1509, 0)]), thin_zone)
    == refused(1450, 1560, :unmeasured([span(1500, 1510)]))
  expect row_for(cased_well([(1300, 1700, 12), (1000, 1000, 2)]), thin_zone)
    == refused(1450, 1560, :too_tight(999.50))
  expect row_for(cased_well([(1300, 1700, 12)]), thin_zone)
    == refused(1450, 1560, :no_seat(span(1350, 1470)))
  expect row_for(cased_well([(1500, 1700, 12)]), thin_zone)
    == refused(1450, 1560, :no_seat(span(1540, 1660)))
}

test "a volume that's both unmeasured and below the bottom is refused as below the bottom" {
  well = cased_well([(1991, 2000, 0)])
  expect well.barrels_in(span(1900, 1990)) == 5.42
  expect well.barrels_in(span(1900, 2000)) fails :unmeasured([span(1990, 2000)])
  expect well.barrels_in(span(1900, 2000.01)) fails :below_bottom
}
