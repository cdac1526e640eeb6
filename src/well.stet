// A well's shape, with a running volume from the surface down.

part well/clearance, well/flaws

import ./caliper {
  BadLog, Casing, Hole, Reading, Section, Wall, off_scale_is_unmeasured, run_down_to,
}
import ./units {
  Barrels, Depth, Diameter, Feet, HoleVolume, Length, Span, area, barrels, is_nearest_to,
}

// Its fields are private, so C gets a handle. Nothing changes it once it's built.
pub type Well {
  pub readonly total_depth: Length,
  casing: Casing?,
  pub readonly sections: List<Section>,
  // The running volume: what the hole holds above each section.
  volumes_above: List<HoleVolume>,
  // The unmeasured sections, from the surface down.
  pub readonly gaps: List<Span>,
  // The sections that are washed out, damaged or unmeasured, in the same order.
  flaws: List<Span>,
  narrowings: List<Narrowing>,
}
  claim run_down_to(@sections, @total_depth)
  claim @volumes_above.size == @sections.size
  claim every i in 0..@sections.size {
    @volumes_above[i] == @sections[..i].sum(s => whole_volume(s))
  }
  claim every i in 0..@sections.size {
    @volumes_above[i] <= widest_area * @sections[i].span.top.units
  }
  claim @gaps == @sections.filter(s => s.wall is :unmeasured).map(s => s.span)
  claim @flaws == @sections.filter(s => s.wall is not :sound(_)).map(s => s.span)

// Builds a well from its caliper log, whose readings go from shallow to deep.
export fn Well.new(hole: Hole, readings: [Reading]) -> Well fails BadLog {
  claim terminates
  claim succeeds == hole.is_good_log(readings)
  claim if fails problem { hole.is_first_problem(problem, readings) }
  claim if succeeds {
    result.total_depth == hole.total_depth
      and result.casing == hole.casing
      and hole.is_described_by(result.sections, readings)
      and are_narrowings(result.narrowings, readings)
  }

  // **No reading is lost.** A plan only sees the well, so the well has to heed every warning in the
  // log.
  claim if succeeds {
    every reading in readings {
      if reading.diameter > 0 { result.stops_wider_pipes_at(reading) }
    }
  }

  claim if succeeds {
    every reading in readings {
      if hole.shows_unsound_wall(reading) {
        result.has_no_seat_across(reading.depth) and result.has_no_other_size_at(reading)
      }
    }
  }

  // **Nothing is worked out from a reading that's off the scale.** Sacks, water and volumes are
  // only given for measured hole. None of that touches such a reading, unless it's at the shoe, and
  // none has its diameter from one.
  claim if succeeds {
    every reading in readings {
      if hole.is_off_scale(reading) and hole.casing?.shoe != reading.depth {
        result.is_unmeasured_around(reading.depth)
      }
    }
  }

  claim if succeeds {
    every section in result.sections {
      if section.wall is :sound(diameter) | :unsound(diameter) {
        hole.casing?.inside == diameter or any reading in readings {
          reading.diameter == diameter and not hole.is_off_scale(reading)
        }
      }
    }
  }

  sections = caliper.sections_of(hole, readings)
  var volumes_above = List<HoleVolume>(), volume = 0
  for index, section in sections {
    invariant volume == sections[..index].sum(s => whole_volume(s))
    invariant 0
      <= volume
      <= widest_area * if index == 0 { 0 } else { sections[index - 1].span.bottom.units }
    invariant volumes_above.size == index

    volumes_above.push(volume)
    volume += wall_area(section.wall) * section.span.length().units
  }

  gaps = sections.filter(s => s.wall is :unmeasured).map(s => s.span)
  flaws = sections.filter(s => s.wall is not :sound(_)).map(s => s.span)
  narrowings = narrowings_of(hole, readings)
  well = Well {
    total_depth: hole.total_depth,
    casing: hole.casing,
    sections,
    volumes_above,
    gaps,
    flaws,
    narrowings,
  }

  prove every reading in readings {
    if hole.shows_unsound_wall(reading) {
      well.has_no_seat_across(reading.depth) and well.has_no_other_size_at(reading)
    }
  } by {
    unsound_wall_is_kept(well, hole, readings, reading)
  }

  prove every reading in readings {
    if hole.is_off_scale(reading) and hole.casing?.shoe != reading.depth {
      well.is_unmeasured_around(reading.depth)
    }
  } by {
    off_scale_is_kept(well, hole, readings, reading)
  }

  well
}

// Each span in `unmeasured` is a whole stretch that the log doesn't measure.
pub type NoVolume = below_bottom | unmeasured(List<Span>)

// Returns what the empty hole holds between two depths, to the nearest 0.01 barrel.
export fn Well.barrels_in(self, span: Span) -> Barrels fails NoVolume {
  claim succeeds == (span.bottom <= @total_depth and @is_measured(span))
  claim if succeeds { is_nearest_to(result, @holds(span.top, span.bottom)) }
  claim if fails :below_bottom { span.bottom > @total_depth }
  claim if fails :unmeasured(named) { @are_gaps_in(named, span) and named.size > 0 }

  if span.bottom > @total_depth { fail :below_bottom }
  gaps = @gaps_in(span)
  if not gaps.is_empty() { fail :unmeasured(gaps) }

  barrels(@volume(span.top, span.bottom), :half_up)
}

// Returns as much of these depths as is inside the hole.
pub fn Well.part(self, top: Feet, bottom: Feet) -> Span {
  require top < bottom, top < @total_depth, bottom > 0

  Span { top: max(top, 0), bottom: min(bottom, @total_depth) }
}

// The answer only means something if there's no gap between the two depths.
pub fn Well.volume(self, top: Depth, bottom: Depth) -> HoleVolume {
  require top <= bottom <= @total_depth
  claim result == @holds(top, bottom)

  @volume_above(bottom) - @volume_above(top)
}

fn Well.volume_above(self, depth: Depth) -> HoleVolume {
  require depth <= @total_depth
  claim result == @sections.sum(s => part_above(s, depth))

  at = @section_at(depth)
  section = @sections[at]
  proof sum_above(@sections, @total_depth, at, depth)
  @volumes_above[at] + wall_area(section.wall) * (depth - section.span.top).units
}

// Returns the index of the section that has this depth, or the upper one if two meet there.
fn Well.section_at(self, depth: Depth) -> Size {
  require depth <= @total_depth
  claim result < @sections.size
    and @sections[result].span.top <= depth <= @sections[result].span.bottom

  @sections.partition_point(section => section.span.bottom < depth)
}

const widest_area = 40_000_000_000

// A gap counts as the widest hole that there can be, so that the search for a cement top finds more
// room with every step up. No volume or top that rests on this is ever given to a caller.
fn wall_area(wall: Wall) -> Int {
  claim 0 < result <= widest_area

  match wall {
    :sound(diameter) | :unsound(diameter) => area(diameter)
    :unmeasured => widest_area
  }
}

// The rest of this file is the terms that the claims use.

// Whether every stretch of the hole that touches this depth is unmeasured, however short it is.
spec fn Well.is_unmeasured_around(self, depth: Feet) -> Bool {
  every span: Span {
    if span.top <= depth <= span.bottom <= @total_depth { not @is_measured(span) }
  }
}

spec fn Well.has_no_seat_across(self, depth: Feet) -> Bool {
  every seat: Span {
    not (seat.top < depth < seat.bottom and @is_sound(seat.top, seat.bottom))
  }
}

// Whether the hole just above the reading has its diameter, unless it's unmeasured and so has no
// volume to give.
spec fn Well.has_no_other_size_at(self, reading: Reading) -> Bool {
  every section in @sections {
    if section.span.top < reading.depth <= section.span.bottom
        and section.wall is :sound(d) | :unsound(d) {
      d == reading.diameter
    }
  }
}

// The volume between two depths, added up section by section.
pub spec fn Well.holds(self, top: Feet, bottom: Feet) -> Int {
  @sections.sum(s => part_above(s, bottom)) - @sections.sum(s => part_above(s, top))
}

spec fn part_above(section: Section, depth: Feet) -> Int {
  squared_diameter(section.wall)
    * max(0, min(depth.units, section.span.bottom.units) - section.span.top.units)
}

spec fn whole_volume(section: Section) -> Int {
  squared_diameter(section.wall) * (section.span.bottom.units - section.span.top.units)
}

spec fn squared_diameter(wall: Wall) -> Int {
  match wall {
    :sound(diameter) | :unsound(diameter) => diameter.units * diameter.units
    :unmeasured => widest_area
  }
}

// A stretch holds at least as much as any shorter one that has the same bottom.
pub proof fn holds_more(well: Well, higher: Depth, lower: Depth, bottom: Depth) {
  claim if higher <= lower { well.holds(higher, bottom) >= well.holds(lower, bottom) }
}

// Hole that a pipe can pass holds at least what the pipe displaces.
pub proof fn holds_the_pipe(well: Well, pipe: Diameter, top: Depth, bottom: Depth) {
  require top <= bottom <= well.total_depth, well.is_clear(pipe, bottom)
  claim well.holds(top, bottom) >= pipe.units * pipe.units * (bottom - top).units

  sections = well.sections
  displaced = pipe.units * pipe.units
  prove every s in sections {
    part_above(s, bottom) - part_above(s, top)
      >= displaced
        * (length_above(s.span.bottom, top, bottom) - length_above(s.span.top, top, bottom))
  } by {
    length = length_above(s.span.bottom, top, bottom) - length_above(s.span.top, top, bottom)
    prove part_above(s, bottom) - part_above(s, top) == squared_diameter(s.wall) * length
    prove length == 0 or squared_diameter(s.wall) >= displaced
  }

  prove every n in 1..=sections.size {
    sections[..n].sum(s => part_above(s, bottom)) - sections[..n].sum(s => part_above(s, top))
      >= displaced * length_above(sections[n - 1].span.bottom, top, bottom)
  }
}

// How much of the stretch from `top` to `bottom` lies above this depth.
spec fn length_above(depth: Depth, top: Depth, bottom: Depth) -> Int {
  max(0, min(depth.units, bottom.units) - top.units)
}

// The hole just above an unsound reading is either unmeasured, or is nearest to that reading.
proof fn unsound_wall_is_kept(well: Well, hole: Hole, readings: [Reading], reading: Reading) {
  require hole.is_good_log(readings), readings.has(reading)
  require hole.is_described_by(well.sections, readings)
  claim if hole.shows_unsound_wall(reading) {
    well.has_no_seat_across(reading.depth) and well.has_no_other_size_at(reading)
  }

  if hole.shows_unsound_wall(reading) and reading.depth > 0 {
    section = well.sections[well.sections.partition_point(s => s.span.bottom < reading.depth)]
    prove section.span.top < reading.depth <= section.span.bottom

    if hole.is_off_scale(reading) { off_scale_is_unmeasured(hole, section, readings, reading) }

    // Any seat across the reading would have to include this section.
    prove section.wall is not :sound(_)
  }
}

// Any stretch that touches the reading overlaps the section just above it, or the one just below.
proof fn off_scale_is_kept(well: Well, hole: Hole, readings: [Reading], reading: Reading) {
  require hole.is_good_log(readings), readings.has(reading)
  require hole.is_described_by(well.sections, readings)
  require hole.is_off_scale(reading), hole.casing?.shoe != reading.depth
  claim well.is_unmeasured_around(reading.depth)

  above = well.sections[well.sections.partition_point(s => s.span.bottom < reading.depth)]
  off_scale_is_unmeasured(hole, above, readings, reading)
  if reading.depth < well.total_depth {
    below = well.sections[well.sections.partition_point(s => s.span.bottom <= reading.depth)]

    // This one is for a stretch that only begins at the reading.
    off_scale_is_unmeasured(hole, below, readings, reading)
  }
}

proof fn in_order(sections: [Section], depth: Feet) {
  require run_down_to(sections, depth)
  claim every j in 0..sections.size {
    every i in 0..j { sections[i].span.bottom <= sections[j].span.top }
  }
}

proof fn sum_above(sections: [Section], total_depth: Feet, at: Int, depth: Feet) {
  require run_down_to(sections, total_depth), 0 <= at < sections.size
  require sections[at].span.top <= depth <= sections[at].span.bottom
  claim sections.sum(s => part_above(s, depth))
    == sections[..at].sum(s => whole_volume(s)) + part_above(sections[at], depth)

  in_order(sections, total_depth)
  sum_same(sections[..at], s => part_above(s, depth), s => whole_volume(s))
  prove sections[at + 1..].sum(s => part_above(s, depth)) == 0
}
