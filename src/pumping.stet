// Works out a balanced plug. The work pipe's open end hangs at the plug's bottom, and water pushes
// the cement down until it's level inside and outside the pipe. The level falls as the pipe is
// pulled out.

import ./cement { Cement, Sacks, more_hole_takes_more_slurry, sacks_are_unique }
import ./units {
  Barrels, Depth, Diameter, Feet, Span, Volume, area, barrels, fits_in, is_nearest_to,
}
import ./well { Well, holds_more, holds_the_pipe }

pub data Pipe { outside: Diameter, inside: Diameter } where inside < outside

// The tops are where all of the slurry stands, including the excess and any added sacks, if the
// hole is as it was measured.
pub data Pumping {
  sacks: Sacks,
  // How many of `sacks` were added to make up the cement's `min_batch`.
  added_sacks: Sacks = 0,
  slurry: Barrels,
  top_pipe_in: Depth,
  top_pipe_out: Depth,
  // What to pump behind the cement. It's rounded down, since too much would wash into the plug.
  water: Barrels,
  // The part of the slurry that would overflow at the surface with the pipe in. Hold it back, and
  // pour it as the pipe comes out.
  top_up: Barrels,
}

// The answer only means something if the pipe fits, and the hole is measured up to `top_pipe_in`.
pub fn balance(well: Well, plug: Span, pipe: Pipe, cement: Cement) -> Pumping {
  require plug.bottom <= well.total_depth
  claim result.is_right_for(well, plug, pipe, cement)

  batch = cement.batch_for(well.volume(plug.top, plug.bottom))
  steel = pipe.steel()
  top_pipe_in = level(well, plug, steel, batch.slurry)
  left_over = batch.slurry - room(well, top_pipe_in, plug.bottom, steel)

  Pumping {
    sacks: batch.sacks,
    added_sacks: batch.added_sacks,
    slurry: barrels(batch.slurry, :half_up),
    top_pipe_in,
    top_pipe_out: level(well, plug, 0, batch.slurry),
    water: barrels(area(pipe.inside) * top_pipe_in.units, :floor),
    top_up: barrels(max(left_over, 0), :half_up),
  }
}

// Returns whether the plug's cement would stand above this depth with the pipe in. That's much
// quicker than finding where it stands.
pub fn rises_above(well: Well, plug: Span, pipe: Pipe, cement: Cement, depth: Depth) -> Bool {
  require plug.bottom <= well.total_depth
  claim result == would_rise_above(well, plug, pipe, cement, depth)

  if depth > plug.top { return true }

  batch = cement.batch_for(well.volume(plug.top, plug.bottom))
  proof sacks_are_unique(cement, batch.sacks, batch.added_sacks, well.holds(plug.top, plug.bottom))
  slurry_rises_above(well, plug.bottom, pipe, batch.slurry, depth)
}

// Returns the same for any slurry that's pumped from `bottom`. It can't rise above the surface.
pub fn slurry_rises_above(
  well: Well,
  bottom: Depth,
  pipe: Pipe,
  slurry: Volume,
  depth: Depth,
) -> Bool {
  require depth <= bottom <= well.total_depth

  depth > 0 and slurry > room(well, depth, bottom, pipe.steel())
}

// The cross section of a pipe's wall, or 0 for no pipe.
type Steel = Int where 0 <= it <= 40_000_000_000

fn Pipe.steel(self) -> Steel { area(@outside) - area(@inside) }

// Returns the depth that the slurry rises to from the plug's bottom, rounded toward the surface.
fn level(well: Well, plug: Span, steel: Steel, slurry: Volume) -> Depth {
  require plug.bottom <= well.total_depth
  claim is_level(well, plug, steel, slurry, result)

  Feet.units(
    plug.top.units.partition_point(
      top => room(well, Feet.units(top + 1), plug.bottom, steel) >= slurry
    )
  )
}

fn room(well: Well, top: Depth, bottom: Depth, steel: Steel) -> Int {
  require top <= bottom <= well.total_depth

  well.volume(top, bottom) - steel * (bottom - top).units
}

// The rest of this file is the terms that the claims use.

pub spec fn Pumping.is_right_for(self, well: Well, plug: Span, pipe: Pipe, cement: Cement) -> Bool {
  volume = well.holds(plug.top, plug.bottom)
  slurry = cement.slurry_of(@sacks)
  bore = pipe.inside.units * pipe.inside.units
  steel = pipe.outside.units * pipe.outside.units - bore
  overflow = slurry - (well.holds(0, plug.bottom) - steel * plug.bottom.units)

  cement.is_enough(@sacks, volume)
    and cement.is_right_count(@sacks, @added_sacks, volume)
    and slurry >= volume
    and is_nearest_to(@slurry, slurry)
    and is_level(well, plug, steel, slurry, @top_pipe_in)
    and is_level(well, plug, 0, slurry, @top_pipe_out)
    and fits_in(@water.units, bore * @top_pipe_in.units)
    and not fits_in(@water.units + 1, bore * @top_pipe_in.units)
    and if @top_pipe_in > 0 { @top_up == 0 } else { is_nearest_to(@top_up, max(overflow, 0)) }
}

// Whether the slurry fits below `top`, unless that's the surface, and doesn't fit 0.01 ft lower.
spec fn is_level(well: Well, plug: Span, steel: Int, slurry: Int, top: Depth) -> Bool {
  length = (plug.bottom - top).units
  top <= plug.top
    and (top == 0 or slurry <= well.holds(top, plug.bottom) - steel * length)
    and (top == plug.top or slurry > well.holds(top + 0.01, plug.bottom) - steel * (length - 1))
}

// Whether the slurry is too much for the hole below this depth, with the pipe in. It can't rise
// above the surface.
pub spec fn would_rise_above(
  well: Well,
  plug: Span,
  pipe: Pipe,
  cement: Cement,
  depth: Depth,
) -> Bool {
  slurry = cement.slurry_of(cement.sacks_for(well.holds(plug.top, plug.bottom)))
  steel = pipe.outside.units * pipe.outside.units - pipe.inside.units * pipe.inside.units
  depth > plug.top
    or (depth > 0 and slurry > well.holds(depth, plug.bottom) - steel * (plug.bottom - depth).units)
}

// So that's just a way to ask where the top of cement is, without finding it.
pub proof fn rises_to_its_top(
  pumping: Pumping,
  well: Well,
  plug: Span,
  pipe: Pipe,
  cement: Cement,
  depth: Depth,
) {
  require plug.bottom <= well.total_depth, well.is_clear(pipe.outside, plug.bottom)
  require pumping.is_right_for(well, plug, pipe, cement)
  claim would_rise_above(well, plug, pipe, cement, depth) == (pumping.top_pipe_in < depth)

  sacks_are_unique(cement, pumping.sacks, pumping.added_sacks, well.holds(plug.top, plug.bottom))
  if depth <= pumping.top_pipe_in {
    holds_the_steel(well, pipe, depth, pumping.top_pipe_in)
  } else if depth <= plug.top {
    holds_the_steel(well, pipe, pumping.top_pipe_in + 0.01, depth)
  }
}

pub proof fn holds_the_steel(well: Well, pipe: Pipe, top: Depth, bottom: Depth) {
  require top <= bottom <= well.total_depth, well.is_clear(pipe.outside, bottom)
  claim well.holds(top, bottom) >= pipe.steel() * (bottom - top).units

  holds_the_pipe(well, pipe.outside, top, bottom)
}

pub proof fn longer_plugs_rise_too(
  well: Well,
  plug: Span,
  pipe: Pipe,
  cement: Cement,
  depth: Depth,
  top: Depth,
) {
  require top <= plug.top, would_rise_above(well, plug, pipe, cement, depth)
  claim would_rise_above(well, Span { top, bottom: plug.bottom }, pipe, cement, depth)

  holds_more(well, plug.top, plug.bottom, plug.bottom)
  more_hole_takes_more_slurry(
    cement,
    well.holds(plug.top, plug.bottom),
    well.holds(top, plug.bottom),
  )
}

// What a crew would check by eye: the cement reaches the plug's top, and doesn't rise as the pipe
// comes out. No more is held back than was mixed, and none from a plug that's pushed by water.
pub spec fn Pumping.is_plausible(self, plug: Span) -> Bool {
  @top_pipe_in <= @top_pipe_out <= plug.top
    and 0 <= @top_up <= @slurry
    and @water >= 0
    and (@water == 0 or @top_up == 0)
}

// `plan` uses this to claim that of every stage.
pub proof fn right_is_plausible(
  pumping: Pumping,
  well: Well,
  plug: Span,
  pipe: Pipe,
  cement: Cement,
) {
  require plug.bottom <= well.total_depth, well.is_clear(pipe.outside, plug.bottom)
  require pumping.is_right_for(well, plug, pipe, cement)
  claim pumping.is_plausible(plug)

  // The pipe only takes up room. Without this step, the search can miss that.
  prove pipe.steel() * (plug.bottom - pumping.top_pipe_in).units >= 0

  holds_more(well, pumping.top_pipe_out + 0.01, pumping.top_pipe_in, plug.bottom)
  holds_the_pipe(well, pipe.outside, 0, plug.bottom)
}
