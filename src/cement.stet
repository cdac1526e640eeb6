// Turns a volume of hole into sacks of cement, and sacks into the slurry that they make.

import ./units { HoleVolume, Volume, thread_numerator, thread_denominator }

pub type CubicFeet = Decimal(3)
pub type SackYield = CubicFeet where 0 < it <= 100
pub type Percent = Int where 0 <= it <= 1000
pub type MinBatch = Int where 1 <= it <= 1000

pub data Cement {
  // The slurry that one sack makes, such as 1.15 for neat class G.
  sack_yield: SackYield,
  // How much to mix beyond the measured volume.
  excess_percent: Percent,
  // The fewest sacks that may be mixed. A stage that needs fewer is given this many.
  min_batch: MinBatch? = none,
}

// The largest hole takes just under this many, with the least yield and the most excess.
pub type Sacks = Int where 0 <= it <= 240_000_000_000

// Whole sacks, how many of them only make up the smallest batch, and the slurry that they all make.
pub data Batch { sacks: Sacks, added_sacks: Sacks, slurry: Volume }

// Whether the sacks make at least the volume plus the excess. Both sides are cubic feet, with their
// denominators multiplied out.
pub spec fn Cement.is_enough(self, sacks: Int, volume: Int) -> Bool {
  sacks * @sack_yield.units * 100 * thread_denominator
    >= volume * (100 + @excess_percent) * 1000 * thread_numerator
}

// Whether the sacks are the fewest that are enough, plus any that it takes to make up the smallest
// batch.
pub spec fn Cement.is_right_count(self, sacks: Int, added: Int, volume: Int) -> Bool {
  needed = sacks - added
  @is_enough(needed, volume)
    and not @is_enough(needed - 1, volume)
    and if @min_batch is some(least) and needed < least { sacks == least } else { added == 0 }
}

pub spec fn Cement.sacks_for(self, volume: Int) -> Int {
  if @min_batch is some(least) { max(@needed_for(volume), least) } else { @needed_for(volume) }
}

spec fn Cement.needed_for(self, volume: Int) -> Int {
  claim if volume >= 0 {
    @is_enough(result, volume) and not @is_enough(result - 1, volume)
  }

  sack = @sack_yield.units * 100 * thread_denominator
  wanted = volume * (100 + @excess_percent) * 1000 * thread_numerator
  (wanted + sack - 1) / sack
}

// The whole threads of slurry that the sacks make.
pub spec fn Cement.slurry_of(self, sacks: Int) -> Int {
  sacks * @sack_yield.units * thread_denominator / (1000 * thread_numerator)
}

pub fn Cement.batch_for(self, volume: HoleVolume) -> Batch {
  // **Never short.** It's the fewest sacks that are enough, and that the mixer can mix.
  claim @is_enough(result.sacks, volume)
  claim @is_right_count(result.sacks, result.added_sacks, volume)
  claim result.slurry == @slurry_of(result.sacks) and result.slurry >= volume

  wanted = i128(volume) * i128(100 + @excess_percent) * (thread / 100)
  needed = Int(wanted.div_round(@sack(), :ceiling) else never)
  sacks = if @min_batch is some(least) { max(needed, least) } else { needed }
  Batch { sacks, added_sacks: sacks - needed, slurry: Int(@threads_from(sacks)) }
}

// Returns the slurry that the smallest batch makes, if there is one.
pub fn Cement.min_batch_slurry(self) -> Volume? { Int(@threads_from(try @min_batch)) }

fn Cement.threads_from(self, sacks: Sacks) -> i128 { i128(sacks) * @sack() / thread }

// These two are in thousandths of a cubic foot, times thread_denominator.
const thread = 1000 * thread_numerator
fn Cement.sack(self) -> i128 { i128(@sack_yield.units) * thread_denominator }

pub proof fn sacks_are_unique(cement: Cement, sacks: Int, added: Int, volume: Int) {
  require volume >= 0, cement.is_right_count(sacks, added, volume)
  claim sacks == cement.sacks_for(volume)
}

pub proof fn more_hole_takes_more_slurry(cement: Cement, less: Int, more: Int) {
  require 0 <= less <= more
  claim cement.slurry_of(cement.sacks_for(less)) <= cement.slurry_of(cement.sacks_for(more))
}
