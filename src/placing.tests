import ./sample { span, well_with, zone }

const usual = Placing { margin: 50, seat: 20, max_shift: 100 }
const usual_zone = Zone { top: 1000, bottom: 1100 }

test "in sound hole a plug is its zone plus the margin" {
  expect usual.place(well_with([]), usual_zone) == span(950, 1150)
  expect usual.missing_seat(well_with([]), span(950, 1150)) is none
}

test "a seat that's longer than the margin takes its place" {
  expect Placing { ..usual, margin: 0 }.place(well_with([]), usual_zone) == span(980, 1120)
}

test "a washout between the seats, or just beyond them, doesn't move a plug" {
  well = well_with([(900, 950, 20), (970, 1130, 20), (1150, 1200, 20)])
  expect usual.place(well, usual_zone) == span(950, 1150)
}

test "each end moves past a washout to the nearest seat" {
  well = well_with([(940, 951, 20), (1130, 1131, 12.001)])
  expect usual.place(well, usual_zone) == span(920, 1151)
}

test "sound rock that's shorter than the seat is passed over" {
  well = well_with([(940, 960, 20), (920, 921, 20), (1140, 1160, 20), (1179, 1180, 20)])
  expect usual.place(well, usual_zone) == span(900, 1200)
}

test "an end moves as far as the limit and no further" {
  expect usual.place(well_with([(870, 1230, 20)]), usual_zone) == span(850, 1250)

  above = well_with([(869, 1000, 20)])
  expect usual.place(above, usual_zone) == span(950, 1150)
  expect usual.missing_seat(above, span(950, 1150)) == span(850, 970)

  below = well_with([(1100, 1231, 20)])
  expect usual.place(below, usual_zone) == span(950, 1150)
  expect usual.missing_seat(below, span(950, 1150)) == span(1130, 1250)
}

test "a plug stops at the surface and the bottom, and only the surface needs a seat" {
  well = well_with([(0, 90, 20), (1900, 2000, 20)])
  expect usual.place(well, zone(10, 100)) == span(0, 150)
  expect usual.place(well, zone(130, 1880)) == span(80, 2000)
  expect usual.missing_seat(well, span(0, 2000)) == span(0, 20)
  expect usual.missing_seat(well, span(1000, 2000)) is none
}

test "an end moves to the surface only if a whole seat is left there, unlike the bottom" {
  enough = well_with([(20, 90, 20), (1900, 1980, 20)])
  expect usual.place(enough, zone(130, 1880)) == span(0, 2000)
  expect usual.missing_seat(enough, span(0, 2000)) is none

  too_little = well_with([(19, 90, 20), (1900, 1981, 20)])
  expect usual.place(too_little, zone(130, 1880)) == span(80, 2000)
}

test "a seat that's nearer than total depth comes first" {
  expect usual.place(well_with([(1900, 1950, 20), (1970, 2000, 20)]), zone(1800, 1860))
    == span(1750, 1970)
}

test "a hole that's shorter than the seat has to be sound throughout" {
  placing = Placing { ..usual, seat: 3000 }
  expect placing.place(well_with([]), usual_zone) == span(0, 2000)
  expect placing.missing_seat(well_with([]), span(0, 2000)) is none
  expect placing.missing_seat(well_with([(700, 701, 20)]), span(0, 2000)) == span(0, 2000)
}

test "a bridged gap can be a seat, and an unmeasured one can't" {
  expect usual.place(well_with([(955, 964, 0)]), usual_zone) == span(950, 1150)
  expect usual.place(well_with([(955, 965, 0)]), usual_zone) == span(934.5, 1150)
}

test "a joint needs sound wall only below it" {
  expect usual.seat_joint(well_with([(900, 1000, 20)]), span(1000, 1400)) == 1000
}

test "a joint passes over sound wall that's shorter than the seat, as far as the limit" {
  well = well_with([(1019, 1020, 20), (1039, 1100, 20)])
  expect usual.seat_joint(well, span(1000, 1400)) == 1100
  expect usual.seat_joint(well, span(999.99, 1400)) is none
}

test "a joint's seat has to be all inside its stage" {
  well = well_with([(990, 1030, 20)])
  expect usual.seat_joint(well, span(1000, 1050)) == 1030
  expect usual.seat_joint(well, span(1000, 1049.99)) is none
}
