const open_hole = Hole { total_depth: 100, casing: none, washout_diameter: 12, max_gap: 20 }
const cased_hole = Hole { ..open_hole, casing: Casing { shoe: 80, inside: 12.415 } }

fn sections(hole: Hole, log: [(Feet, Inches)]) -> List<Section> {
  sections_of(hole, log.map(((depth, diameter)) => Reading { depth, diameter }))
}

fn section(top: Depth, bottom: Depth, wall: Wall) -> Section {
  Section { span: Span { top, bottom }, wall }
}

test "each depth has the nearest reading's diameter, out to the ends of the hole" {
  expect sections(Hole { ..open_hole, total_depth: 30 }, [(5, 8.5), (20, 9)]) == [
    section(0, 2.5, :sound(8.5)),
    section(2.5, 5, :sound(8.5)),
    section(5, 12.5, :sound(8.5)),
    section(12.5, 20, :sound(9)),
    section(20, 25, :sound(9)),
    section(25, 30, :sound(9)),
  ]
}

test "a gap is bridged up to the limit, and is unmeasured beyond it" {
  expect sections(open_hole, [(30, 12), (50, 12.001), (70.01, 9)]) == [
    section(0, 30, :unmeasured),
    section(30, 40, :sound(12)),
    section(40, 50, :unsound(12.001)),
    section(50, 70.01, :unmeasured),
    section(70.01, 100, :unmeasured),
  ]
}

test "a null reading is part of a gap" {
  expect sections(open_hole, [(30, 9), (45, each(0, -999.25)), (60, 9)])
    == sections(open_hole, [(30, 9), (60, 9)])
}

test "a log with no readings leaves even a short hole unmeasured" {
  expect sections(Hole { ..open_hole, total_depth: 10 }, []) == [section(0, 10, :unmeasured)]
}

test "casing with no readings is sound, however wide or short it is" {
  expect sections(cased_hole, [(80, 30), (100, 9)])
    == [section(0, 80, :sound(12.415)), section(80, 90, :sound(9)), section(90, 100, :sound(9))]
  expect sections(Hole { ..cased_hole, total_depth: 80, max_gap: each(20, 80) }, [])
    == [section(0, 80, :sound(12.415))]
}

test "no reading speaks for the other side of the shoe, even if it's nearer" {
  expect sections(cased_hole, [(60, 13), (82, 20)]) == [
    section(0, 60, :sound(12.415)),
    section(60, 70, :sound(13)),
    section(70, 80, :sound(13)),
    section(80, 81, :unsound(20)),
    section(81, 82, :unsound(20)),
    section(82, 91, :unsound(20)),
    section(91, 100, :unsound(20)),
  ]
}

test "damage leaves a long gap unmeasured, out to the surface or the shoe" {
  expect sections(cased_hole, [(20.01, 3)]) == [
    section(0, 20.01, :unmeasured),
    section(20.01, 80, :unmeasured),
    section(80, 100, :unmeasured),
  ]
}

test "a bad log is refused, with the reading that's wrong" {
  hole = each(open_hole, cased_hole)
  expect sections(hole, [(10, 9), (10, 9)]) fails :out_of_order(1)
  expect sections(hole, [(10, 9), (11, 0), (9, 9)]) fails :out_of_order(2)
  expect sections(hole, [(-0.01, 9)]) fails :outside_hole(0)
  expect sections(hole, [(100, 9), (100.01, 9)]) fails :outside_hole(1)
  expect sections(hole, [(10, 200), (11, 200.001)]) fails :too_wide(1)
  expect sections(Hole { ..cased_hole, total_depth: 79.99 }, []) fails :casing_too_deep
}

test "a problem's message counts readings from 1" {
  expect BadLog.out_of_order(1).message() == "reading 2 isn't deeper than the one before it"
  expect BadLog.outside_hole(0).message()
    == "reading 1 is above the surface or below the total depth"
  expect BadLog.too_wide(4).message() == "reading 5 is wider than 200 in"
  expect BadLog.casing_too_deep.message() == "the casing's shoe is below the total depth"
}

const limited_hole = Hole { ..open_hole, closed_diameter: 3.5, full_reach: 16 }

test "the hole is unmeasured between the readings on each side of those that are off the scale" {
  expect sections(limited_hole, [(30, 9), (31, 16), (32, 0), (33, 3.5), (34, 9), (36, 15.999)]) == [
    section(0, 30, :unmeasured),
    section(30, 34, :unmeasured),
    section(34, 35, :sound(9)),
    section(35, 36, :unsound(15.999)),
    section(36, 100, :unmeasured),
  ]
}

test "casing whose readings are all off the scale is unmeasured, unlike casing that has none" {
  // The reading is within 1 in of the casing's size, so it doesn't show damage.
  hole = Hole { ..cased_hole, total_depth: 80, full_reach: 12 }
  expect sections(hole, [(each(0, 40, 79.99), 12)]) == [section(0, 80, :unmeasured)]
}

test "a reading that's off the scale can still make a bad log" {
  expect sections(limited_hole, [(10, 9), (10, 16)]) fails :out_of_order(1)
  expect sections(limited_hole, [(10, 3.5), (9, 9)]) fails :out_of_order(1)
  expect sections(limited_hole, [(100.01, 16)]) fails :outside_hole(0)
  expect sections(limited_hole, [(10, 200.001)]) fails :too_wide(0)
}
