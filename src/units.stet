// Lengths and volumes. They're all whole numbers underneath, so a volume doesn't drift as it's
// added up, and a plan is the same on every machine.

pub type Feet = Decimal(2)
pub type Inches = Decimal(3)
pub type Barrels = Decimal(2)

// The upper limits are far beyond any well. They keep every volume within 64 bits.
pub type Depth = Feet where 0 <= it <= 100_000
pub type Length = Feet where 0 < it <= 100_000
pub type Diameter = Inches where 0 < it <= 200

// A stretch of the hole. Depths grow downward, so the top is the smaller.
pub data Span { top: Depth, bottom: Depth } where top < bottom

Span is Shown {
  fn text(self) -> Text { "{@top} to {@bottom} ft" }
}

pub fn Span.length(self) -> Feet { @bottom - @top }

// Two spans that only touch don't overlap.
pub fn Span.overlaps(self, other: Span) -> Bool {
  claim result == (max(@top, other.top) < min(@bottom, other.bottom))

  @top < other.bottom and other.top < @bottom
}

// A volume counts threads, which are cylinders 0.001 in across and 0.01 ft long. Any round hole
// holds a whole number of them, so pi comes in only once, when the total becomes barrels or sacks.
pub type Volume = Int where 0 <= it <= 5_000_000_000_000_000_000

// What one hole can hold, which leaves a Volume room for the excess cement.
pub type HoleVolume = Int where 0 <= it <= 400_000_000_000_000_000

// Returns the threads in each 0.01 ft of a round hole.
pub fn area(diameter: Diameter) -> Int {
  claim result == diameter.units * diameter.units and 0 < result <= 40_000_000_000

  diameter.units * diameter.units
}

// A thread is pi / 57,600,000,000 cubic feet, which is this fraction. Pi is rounded up, so that its
// error can only add cement.
pub const thread_numerator: i128 = 3_141_592_654
pub const thread_denominator: i128 = 57_600_000_000 * 1_000_000_000

// A barrel is 42 US gallons.
const cubic_inches_per_barrel: i128 = 9702
const cubic_inches_per_cubic_foot: i128 = 1728

pub fn barrels(volume: Volume, rounding: Round) -> Barrels {
  claim if rounding is :floor {
    fits_in(result.units, volume) and not fits_in(result.units + 1, volume)
  }

  claim if rounding is :half_up { is_nearest_to(result, volume) }

  hundredths = i128(volume).mul_div(
    100 * thread_numerator * cubic_inches_per_cubic_foot,
    thread_denominator * cubic_inches_per_barrel,
    rounding,
  ) else never

  Barrels.units(Int(hundredths))
}

// Whether this many hundredths of a barrel are no more than the volume.
pub spec fn fits_in(hundredths: Int, volume: Int) -> Bool {
  hundredths * cubic_inches_per_barrel * thread_denominator
    <= volume * 100 * cubic_inches_per_cubic_foot * thread_numerator
}

// Whether the amount is within half of 0.01 barrel of the volume, with a tie going to the larger.
// Both sides are doubled, to keep them whole.
pub spec fn is_nearest_to(amount: Barrels, volume: Int) -> Bool {
  fits_in(2 * amount.units - 1, 2 * volume) and not fits_in(2 * amount.units + 1, 2 * volume)
}
