fn barrels_in(diameter: Diameter, length: Depth, rounding: Round) -> Barrels {
  barrels(area(diameter) * length.units, rounding)
}

// These were worked out apart from the library, as pi / 4 * diameter^2 * length.
test barrels_in {
  8.5, 1000, :half_up     => 70.19
  12.25, 1000, :half_up   => 145.77
  2.441, 10_000, :half_up => 57.88
  8.5, 1000, :floor       => 70.18
  8.5, 0, :half_up        => 0
  200, 100_000, :half_up  => 3_885_705.20
}

test "spans overlap only if they share some length" {
  span = Span { top: 100, bottom: 200 }
  expect span.overlaps(Span { top: 199.99, bottom: 300 })
  expect span.overlaps(Span { top: 120, bottom: 130 })
  expect not span.overlaps(Span { top: 200, bottom: 300 })
  expect not span.overlaps(Span { top: 0, bottom: 100 })
}
