import ./units { Inches }

// Returns 3000 ft of open hole that has only these readings.
fn sparse_well(log: [(Feet, Inches)]) -> Well {
  hole = Hole { total_depth: 3000, casing: none, washout_diameter: 12, max_gap: 1000 }
  Well(hole, log.map(((depth, diameter)) => Reading { depth, diameter }))
}

fn barrels_between(top: Depth, bottom: Depth) -> Barrels {
  sparse_well([(1000, 8.5), (2000, 17)]).barrels_in(Span { top, bottom })
}

// 1000 ft holds 70.186 barrels at 8.5 in, and 280.743 at 17 in.
test barrels_between {
  0, 1000       => 70.19
  2000, 3000    => 280.74
  1000, 2000    => 175.46
  0, 3000       => 526.39
  1400, 1600    => 35.09
  1234.56, 1300 => 4.59
}

test "a volume isn't given across an unmeasured stretch, but is on each side of one" {
  well = sparse_well([(500, 8.5), (1500.01, 8.5), (1900, 8.5)])
  upper = Span { top: 500, bottom: 1500.01 }
  lower = Span { top: 1900, bottom: 3000 }
  expect well.barrels_in(Span { top: 0, bottom: 500 }) == 35.09
  expect well.barrels_in(Span { top: 1500.01, bottom: 1900 }) == 28.07
  expect well.barrels_in(Span { top: 0, bottom: 500.01 }) fails :unmeasured([upper])
  expect well.barrels_in(Span { top: 600, bottom: 2000 }) fails :unmeasured([upper, lower])
}

test "a volume isn't given below the bottom" {
  expect barrels_between(2000, 3000.01) fails NoVolume.below_bottom
}

test "the deepest and widest hole doesn't overflow" {
  hole = Hole { total_depth: 100_000, casing: none, washout_diameter: 200, max_gap: 100_000 }
  well = Well(hole, [Reading { depth: 0, diameter: 200 }])
  expect well.barrels_in(Span { top: 0, bottom: 100_000 }) == 3_885_705.20
}
