import ./sample { open_well, span, zone }

const usual = Placing { margin: 50, seat: 20, max_shift: 100 }
const usual_zone = Zone { top: 1000, bottom: 1100 }

test "in sound hole a plug is its zone plus the margin" {
  expect usual.place(open_well([]), usual_zone) == span(950, 1150)
  expect usual.missing_seat(open_well([]), span(950, 1150)) is none
}

test "a seat that's longer than the margin takes its place" {
  expect Placing { ..usual, margin: 0 }.place(open_well([]), usual_zone) == span(980, 1120)
}

test "a washout between the seats, or just beyond them, doesn't move a plug" {
  well = open_well([(900, 950, 20), (970, 1130, 20), (1150, 1200, 20)])
  expect usual.place(well, usual_zone) == span(950, 1150)
}

test "each end moves past a washout to the nearest seat" {
  well = open_well([(940, 951, 20), (1130, 1131, 12.001)])
  expect usual.place(well, usual_zone) == span(920, 1151)
}

test "sound rock that's shorter than the seat is passed over" {
  well = open_well([(940, 960, 20), (920, 921, 20), (1140, 1160, 20), (1179, 1180, 20)])
  expect usual.place(well, usual_zone) == span(900, 1200)
}

test "an end moves as far as the limit and no further" {
  expect usual.place(open_well([(870, 1230, 20)]), usual_zone) == span(850, 1250)

  above = open_well([(869, 1000, 20)])
  expect usual.place(above, usual_zone) == span(950, 1150)
  expect usual.missing_seat(above, span(950, 1150)) == span(850, 970)

  below = open_well([(1100, 1231, 20)])
  expect usual.place(below, usual_zone) == span(950, 1150)
  expect usual.missing_seat(below, span(950, 1150)) == span(1130, 1250)
}

test "a plug stops at the surface and the bottom, and only the surface needs a seat" {
  well = open_well([(0, 90, 20), (1900, 2000, 20)])
  expect usual.place(well, zone(10, 100)) == span(0, 150)
  expect usual.place(well, zone(130, 1880)) == span(80, 2000)
  expect usual.missing_seat(well, span(0, 2000)) == span(0, 20)
  expect usual.missing_seat(well, span(1000, 2000)) is none
}

test "an end moves to the surface only if a whole seat is left there, unlike the bottom" {
  enough = open_well([(20, 90, 20), (1900, 1980, 20)])
  expect usual.place(enough, zone(130, 1880)) == span(0, 2000)
  expect usual.missing_seat(enough, span(0, 2000)) is none

  too_little = open_well([(19, 90, 20), (1900, 1981, 20)])
  expect usual.place(too_little, zone(130, 1880)) == span(80, 2000)
}

test "a seat that's nearer than total depth comes first" {
  expect usual.place(open_well([(1900, 1950, 20), (1970, 2000, 20)]), zone(1800, 1860))
    == span(1750, 1970)
}

test "a hole that's shorter than the seat has to be sound throughout" {
  placing = Placing { ..usual, seat: 3000 }
  expect placing.place(open_well([]), usual_zone) == span(0, 2000)
  expect placing.missing_seat(open_well([]), span(0, 2000)) is none
  expect placing.missing_seat(open_well([(700, 701, 20)]), span(0, 2000)) == span(0, 2000)
}

test "a bridged gap can be a seat, and an unmeasured one can't" {
  expect usual.place(open_well([(955, 964, 0)]), usual_zone) == span(950, 1150)
  expect usual.place(open_well([(955, 965, 0)]), usual_zone) == span(934.5, 1150)
}

test "a joint needs sound wall only below it" {
  expect usual.seat_joint(open_well([(900, 1000, 20)]), span(1000, 1400)) == 1000
}

test "a joint passes over sound wall that's shorter than the seat, as far as the limit" {
  well = open_well([(1019, 1020, 20), (1039, 1100, 20)])
  expect usual.seat_joint(well, span(1000, 1400)) == 1100
  expect usual.seat_joint(well, span(999.99, 1400)) is none
}

test "a joint's seat has to be all inside its stage" {
  well = open_well([(990, 1030, 20)])
  expect usual.seat_joint(well, span(1000, 1050)) == 1030
  expect usual.seat_joint(well, span(1000, 1049.99)) is none
}
