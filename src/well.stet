// A well's shape, which is built once from its log. Each part answers one kind of question about
// it.

part well/clearance, well/flaws, well/volumes

import ./caliper {
  BadLog, Casing, Hole, Reading, Section, Wall, off_scale_is_unmeasured, run_down_to,
}
import ./units {
  Barrels, Depth, Diameter, Feet, HoleVolume, Length, Span, area, barrels, is_nearest_to,
}

// Its fields are private, so C gets a handle. Nothing changes it once it's built.
pub type Well {
  pub readonly total_depth: Length,
  casing: Casing?,
  pub readonly sections: List<Section>,
  // The running volume: what the hole holds above each section.
  volumes_above: List<HoleVolume>,
  // The unmeasured sections, from the surface down.
  pub readonly gaps: List<Span>,
  // The sections that are washed out, damaged or unmeasured, in the same order.
  flaws: List<Span>,
  narrowings: List<Narrowing>,
}
  claim run_down_to(@sections, @total_depth)
  claim @volumes_above.size == @sections.size
  claim every i in 0..@sections.size {
    @volumes_above[i] == @sections[..i].sum(s => whole_volume(s))
  }
  claim every i in 0..@sections.size {
    @volumes_above[i] <= widest_area * @sections[i].span.top.units
  }
  claim @gaps == @sections.filter(s => s.wall is :unmeasured).map(s => s.span)
  claim @flaws == @sections.filter(s => s.wall is not :sound(_)).map(s => s.span)

// Builds a well from its caliper log, whose readings go from shallow to deep.
export fn Well.new(hole: Hole, readings: [Reading]) -> Well fails BadLog {
  claim terminates
  claim succeeds == hole.is_good_log(readings)
  claim if fails problem { hole.is_first_problem(problem, readings) }
  claim if succeeds {
    result.total_depth == hole.total_depth
      and result.casing == hole.casing
      and hole.is_described_by(result.sections, readings)
      and are_narrowings(result.narrowings, readings)
  }

  // **No reading is lost.** A plan only sees the well, so the well has to heed every warning in the
  // log.
  claim if succeeds {
    every reading in readings {
      if reading.diameter > 0 { result.stops_wider_pipes_at(reading) }
    }
  }

  claim if succeeds {
    every reading in readings {
      if hole.shows_unsound_wall(reading) {
        result.has_no_seat_across(reading.depth) and result.has_no_other_size_at(reading)
      }
    }
  }

  // **Nothing is worked out from a reading that's off the scale.** Sacks, water and volumes are
  // only given for measured hole. None of that touches such a reading, unless it's at the shoe, and
  // none has its diameter from one.
  claim if succeeds {
    every reading in readings {
      if hole.is_off_scale(reading) and hole.casing?.shoe != reading.depth {
        result.is_unmeasured_around(reading.depth)
      }
    }
  }

  claim if succeeds {
    every section in result.sections {
      if section.wall is :sound(diameter) | :unsound(diameter) {
        hole.casing?.inside == diameter or any reading in readings {
          reading.diameter == diameter and not hole.is_off_scale(reading)
        }
      }
    }
  }

  sections = caliper.sections_of(hole, readings)
  volumes_above = running_volumes(sections)
  gaps = sections.filter(s => s.wall is :unmeasured).map(s => s.span)
  flaws = sections.filter(s => s.wall is not :sound(_)).map(s => s.span)
  narrowings = narrowings_of(hole, readings)
  well = Well {
    total_depth: hole.total_depth,
    casing: hole.casing,
    sections,
    volumes_above,
    gaps,
    flaws,
    narrowings,
  }

  prove every reading in readings {
    if hole.shows_unsound_wall(reading) {
      well.has_no_seat_across(reading.depth) and well.has_no_other_size_at(reading)
    }
  } by {
    unsound_wall_is_kept(well, hole, readings, reading)
  }

  prove every reading in readings {
    if hole.is_off_scale(reading) and hole.casing?.shoe != reading.depth {
      well.is_unmeasured_around(reading.depth)
    }
  } by {
    off_scale_is_kept(well, hole, readings, reading)
  }

  well
}

// Returns as much of these depths as is inside the hole.
pub fn Well.part(self, top: Feet, bottom: Feet) -> Span {
  require top < bottom, top < @total_depth, bottom > 0

  Span { top: max(top, 0), bottom: min(bottom, @total_depth) }
}

// The rest of this file is the terms and lemmas that the claims use.

// Whether every stretch of the hole that touches this depth is unmeasured, however short it is.
spec fn Well.is_unmeasured_around(self, depth: Feet) -> Bool {
  every span: Span {
    if span.top <= depth <= span.bottom <= @total_depth { not @is_measured(span) }
  }
}

spec fn Well.has_no_seat_across(self, depth: Feet) -> Bool {
  every seat: Span {
    not (seat.top < depth < seat.bottom and @is_sound(seat.top, seat.bottom))
  }
}

// Whether the hole just above the reading has its diameter, unless it's unmeasured and so has no
// volume to give.
spec fn Well.has_no_other_size_at(self, reading: Reading) -> Bool {
  every section in @sections {
    if section.span.top < reading.depth <= section.span.bottom
        and section.wall is :sound(d) | :unsound(d) {
      d == reading.diameter
    }
  }
}

// The hole just above an unsound reading is either unmeasured, or is nearest to that reading.
proof fn unsound_wall_is_kept(well: Well, hole: Hole, readings: [Reading], reading: Reading) {
  require hole.is_good_log(readings), readings.has(reading)
  require hole.is_described_by(well.sections, readings)
  claim if hole.shows_unsound_wall(reading) {
    well.has_no_seat_across(reading.depth) and well.has_no_other_size_at(reading)
  }

  if hole.shows_unsound_wall(reading) and reading.depth > 0 {
    section = well.sections[well.sections.partition_point(s => s.span.bottom < reading.depth)]
    prove section.span.top < reading.depth <= section.span.bottom

    if hole.is_off_scale(reading) { off_scale_is_unmeasured(hole, section, readings, reading) }

    // Any seat across the reading would have to include this section.
    prove section.wall is not :sound(_)
  }
}

// Any stretch that touches the reading overlaps the section just above it, or the one just below.
proof fn off_scale_is_kept(well: Well, hole: Hole, readings: [Reading], reading: Reading) {
  require hole.is_good_log(readings), readings.has(reading)
  require hole.is_described_by(well.sections, readings)
  require hole.is_off_scale(reading), hole.casing?.shoe != reading.depth
  claim well.is_unmeasured_around(reading.depth)

  above = well.sections[well.sections.partition_point(s => s.span.bottom < reading.depth)]
  off_scale_is_unmeasured(hole, above, readings, reading)
  if reading.depth < well.total_depth {
    below = well.sections[well.sections.partition_point(s => s.span.bottom <= reading.depth)]

    // This one is for a stretch that only begins at the reading.
    off_scale_is_unmeasured(hole, below, readings, reading)
  }
}

proof fn in_order(sections: [Section], depth: Feet) {
  require run_down_to(sections, depth)
  claim every j in 0..sections.size {
    every i in 0..j { sections[i].span.bottom <= sections[j].span.top }
  }
}
