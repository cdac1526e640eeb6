import ./units { Depth, Diameter, area, barrels }

fn sacks_for(diameter: Diameter, length: Depth, sack_yield: SackYield, excess: Percent) -> Int {
  Cement { sack_yield, excess_percent: excess }.batch_for(area(diameter) * length.units).sacks
}

// 100 ft of 8.5 in hole is 39.406 cubic feet.
test sacks_for {
  8.5, 100, 1.15, 0         => 35
  8.5, 100, 1.15, 20        => 42
  8.5, 100, 39.407, 0       => 1
  8.5, 100, 39.406, 0       => 2
  0.001, 0.01, 100, 0       => 1
  8.5, 0, 1.15, 20          => 0
  200, 100_000, 0.001, 1000 => 239_982_772_181
}

test "the slurry is all that the whole sacks make" {
  batch = Cement { sack_yield: 1.15, excess_percent: 0 }.batch_for(area(8.5) * 100_00)
  expect barrels(batch.slurry, :half_up) == 7.17  // 35 sacks make 40.25 cubic feet.
}
