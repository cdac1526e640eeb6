import ./src/caliper { Hole, Reading }
import ./src/cement { Cement }
import ./src/sample { open_well, span, usual_job, zone }
import ./src/units { Feet }

fn plugs(rows: [Row]) -> List<Span> { rows.map(row => row.plug) }

test "zones that are far apart get a plug each, deepest first" {
  rows = plan(open_well([]), usual_job, [zone(500, 600), zone(1500, 1600), zone(1050, 1150)])
  expect plugs(rows) == [span(1450, 1650), span(1000, 1200), span(450, 650)]
  expect rows.all(row => row.outcome is :planned(schedule) and schedule.sacks == 69)
}

test "no zones need no plugs" { expect plan(open_well([]), usual_job, []).is_empty() }

test "plugs that overlap, touch, repeat or lie inside one another are merged" {
  zones = [zone(500, 600), zone(1000, 1010), zone(700, 800), zone(500, 600), zone(850, 1100)]
  expect plugs(plan(open_well([]), usual_job, zones)) == [span(450, 1150)]
}

test "plugs that only overlap once they've moved past a washout are merged" {
  zones = [zone(500, 600), zone(800, 900)]
  expect plan(open_well([]), usual_job, zones).size == 2
  expect plugs(plan(open_well([(640, 730, 20)]), usual_job, zones)) == [span(450, 950)]
}

test "a plug is merged with one that its spare cement would reach" {
  // The lower plug is from 1000 to 1200 ft, and its cement sets at 957.77 ft.
  job = Job { ..usual_job, cement: Cement { sack_yield: 1.15, excess_percent: 20 } }
  well = open_well([])
  expect plugs(plan(well, job, [zone(1050, 1150), zone(800, 907.76)]))
    == [span(1000, 1200), span(750, 957.76)]
  expect plugs(plan(well, job, [zone(1050, 1150), zone(800, 907.77)])) == [span(750, 1200)]
}

test "an end that's merged away needs no seat" {
  rows = plan(open_well([(500, 1000, 20)]), usual_job, [zone(500, 700), zone(750, 1000)])
  expect rows is [row] and row.plug == span(450, 1050) and row.outcome is :planned(_)
}

test "a hole that's washed out from the surface to the bottom gets no plug" {
  hole = Hole { total_depth: 200, casing: none, washout_diameter: 12, max_gap: 10 }
  well = Well(hole, List.filled_by(201, foot => Reading { depth: Feet(foot), diameter: 20 }))
  expect plan(well, usual_job, [zone(90, 110)])
    == [Row { plug: span(40, 200), outcome: :refused(:no_seat(span(0, 60))) }]
}

test "a refused plug keeps its row, and the others are still planned" {
  rows = plan(open_well([(1100, 1120, 0)]), usual_job, [
    zone(500, 600),
    zone(1050, 1150),
    zone(1500, 1600),
  ])
  expect rows is [deep, _, shallow]
    and deep.outcome is :planned(_)
    and shallow.outcome is :planned(_)
  expect rows[1]
    == Row { plug: span(1000, 1200), outcome: :refused(:unmeasured([span(1099.5, 1120.5)])) }
}

test "a zone below the bottom fails the whole plan" {
  expect plan(open_well([]), usual_job, [zone(0, 2000), zone(1900, 2000.01)]) fails BadZone {
    index: 1,
    fault: :below_total_depth,
  }
}

fn complaint_about(top: Feet, bottom: Feet) -> Text? {
  (well, zones) = (open_well([]), [zone(400, 410), zone(top, bottom), zone(1990, 2010)])
  _ = plan(well, usual_job, zones) catch bad { return bad.message() }
  none
}

test complaint_about {
  1510, 1500    => "zone 2's top isn't above its bottom"
  1500, 1500    => "zone 2's top isn't above its bottom"
  2500, -5      => "zone 2's top isn't above its bottom"
  -5, 10        => "zone 2 starts above the surface"
  -5, 2500      => "zone 2 starts above the surface"
  -0.01, 0      => "zone 2 starts above the surface"
  1990, 150_000 => "zone 2 goes below the total depth"
  1500, 1510    => "zone 3 goes below the total depth"
  0, 0.01       => "zone 3 goes below the total depth"
}

test "a tight reading refuses the plugs below it, even if it's alone between two long gaps" {
  well = open_well([(480, 520, 0), (500, 501, 2)])
  expect plan(well, usual_job, [zone(1050, 1150)])
    == [Row { plug: span(1000, 1200), outcome: :refused(:too_tight(500.5)) }]
  expect plan(well, usual_job, [zone(200, 300)]) is [above] and above.outcome is :planned(_)
}

test "a tight reading refuses the plugs below it, even if the next is only 0.01 ft deeper" {
  // The reading is at the surface, or is the first after a long gap.
  depth: Feet = each(0, 1500)
  hole = Hole { total_depth: 2000, casing: none, washout_diameter: 12, max_gap: 1000 }
  well = Well(hole, [
    Reading { depth, diameter: 2 },
    Reading { depth: depth + 0.01, diameter: 8.5 },
    Reading { depth: depth + 500, diameter: 8.5 },
  ])
  expect plan(well, usual_job, [zone(depth + 200, depth + 300)]) is [row]
    and row.outcome == :refused(:too_tight(depth))
}
