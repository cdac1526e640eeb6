// Works out what the hole holds between two depths, from a running volume.

part of well

// Each span in `unmeasured` is a whole stretch that the log doesn't measure.
pub type NoVolume = below_bottom | unmeasured(List<Span>)

// Returns what the empty hole holds between two depths, to the nearest 0.01 barrel.
export fn Well.barrels_in(self, span: Span) -> Barrels fails NoVolume {
  claim succeeds == (span.bottom <= @total_depth and @is_measured(span))
  claim if succeeds { is_nearest_to(result, @holds(span.top, span.bottom)) }
  claim if fails :below_bottom { span.bottom > @total_depth }
  claim if fails :unmeasured(named) { @are_gaps_in(named, span) and named.size > 0 }

  if span.bottom > @total_depth { fail :below_bottom }
  gaps = @gaps_in(span)
  if not gaps.is_empty() { fail :unmeasured(gaps) }

  barrels(@volume(span.top, span.bottom), :half_up)
}

// The answer only means something if there's no gap between the two depths.
pub fn Well.volume(self, top: Depth, bottom: Depth) -> HoleVolume {
  require top <= bottom <= @total_depth
  claim result == @holds(top, bottom)

  @volume_above(bottom) - @volume_above(top)
}

fn Well.volume_above(self, depth: Depth) -> HoleVolume {
  require depth <= @total_depth
  claim result == @sections.sum(s => part_above(s, depth))

  at = @section_at(depth)
  section = @sections[at]
  proof sum_above(@sections, @total_depth, at, depth)
  @volumes_above[at] + wall_area(section.wall) * (depth - section.span.top).units
}

// Returns the index of the section that has this depth, or the upper one if two meet there.
fn Well.section_at(self, depth: Depth) -> Size {
  require depth <= @total_depth
  claim result < @sections.size
    and @sections[result].span.top <= depth <= @sections[result].span.bottom

  @sections.partition_point(section => section.span.bottom < depth)
}

// Returns what the hole holds above each section.
fn running_volumes(sections: [Section]) -> List<HoleVolume> {
  proved require any depth: Depth { run_down_to(sections, depth) }
  claim result.size == sections.size
  claim every i in 0..sections.size {
    result[i] == sections[..i].sum(s => whole_volume(s))
      and result[i] <= widest_area * sections[i].span.top.units
  }

  var volumes_above = List<HoleVolume>(), volume = 0
  for index, section in sections {
    invariant volume == sections[..index].sum(s => whole_volume(s))
    invariant 0
      <= volume
      <= widest_area * if index == 0 { 0 } else { sections[index - 1].span.bottom.units }
    invariant volumes_above.size == index

    volumes_above.push(volume)
    volume += wall_area(section.wall) * section.span.length().units
  }

  volumes_above
}

const widest_area = 40_000_000_000

// A gap counts as the widest hole that there can be, so that the search for a cement top finds more
// room with every step up. No volume or top that rests on this is ever given to a caller.
fn wall_area(wall: Wall) -> Int {
  claim 0 < result <= widest_area

  match wall {
    :sound(diameter) | :unsound(diameter) => area(diameter)
    :unmeasured => widest_area
  }
}

// The rest of this file is the terms and lemmas that the claims use.

// The volume between two depths, added up section by section.
pub spec fn Well.holds(self, top: Feet, bottom: Feet) -> Int {
  @sections.sum(s => part_above(s, bottom)) - @sections.sum(s => part_above(s, top))
}

spec fn part_above(section: Section, depth: Feet) -> Int {
  squared_diameter(section.wall)
    * max(0, min(depth.units, section.span.bottom.units) - section.span.top.units)
}

spec fn whole_volume(section: Section) -> Int {
  squared_diameter(section.wall) * (section.span.bottom.units - section.span.top.units)
}

spec fn squared_diameter(wall: Wall) -> Int {
  match wall {
    :sound(diameter) | :unsound(diameter) => diameter.units * diameter.units
    :unmeasured => widest_area
  }
}

// A stretch holds at least as much as any shorter one that has the same bottom.
pub proof fn holds_more(well: Well, higher: Depth, lower: Depth, bottom: Depth) {
  claim if higher <= lower { well.holds(higher, bottom) >= well.holds(lower, bottom) }
}

// Hole that a pipe can pass holds at least what the pipe displaces.
pub proof fn holds_the_pipe(well: Well, pipe: Diameter, top: Depth, bottom: Depth) {
  require top <= bottom <= well.total_depth, well.is_clear(pipe, bottom)
  claim well.holds(top, bottom) >= pipe.units * pipe.units * (bottom - top).units

  sections = well.sections
  displaced = pipe.units * pipe.units
  prove every s in sections {
    part_above(s, bottom) - part_above(s, top)
      >= displaced
        * (length_above(s.span.bottom, top, bottom) - length_above(s.span.top, top, bottom))
  } by {
    length = length_above(s.span.bottom, top, bottom) - length_above(s.span.top, top, bottom)
    prove part_above(s, bottom) - part_above(s, top) == squared_diameter(s.wall) * length
    prove length == 0 or squared_diameter(s.wall) >= displaced
  }

  prove every n in 1..=sections.size {
    sections[..n].sum(s => part_above(s, bottom)) - sections[..n].sum(s => part_above(s, top))
      >= displaced * length_above(sections[n - 1].span.bottom, top, bottom)
  }
}

// How much of the stretch from `top` to `bottom` lies above this depth.
spec fn length_above(depth: Depth, top: Depth, bottom: Depth) -> Int {
  max(0, min(depth.units, bottom.units) - top.units)
}

proof fn sum_above(sections: [Section], total_depth: Feet, at: Int, depth: Feet) {
  require run_down_to(sections, total_depth), 0 <= at < sections.size
  require sections[at].span.top <= depth <= sections[at].span.bottom
  claim sections.sum(s => part_above(s, depth))
    == sections[..at].sum(s => whole_volume(s)) + part_above(sections[at], depth)

  in_order(sections, total_depth)
  sum_same(sections[..at], s => part_above(s, depth), s => whole_volume(s))
  prove sections[at + 1..].sum(s => part_above(s, depth)) == 0
}
