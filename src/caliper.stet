// Turns a caliper log into sections of hole that run from the surface to the bottom, bridging the
// short gaps in the log and marking the hole that it leaves unmeasured.

import ./units { Depth, Diameter, Feet, Inches, Length, Span }

// A diameter of zero or less means that there's no reading, so a LAS file's -999.25 can be passed
// as is.
pub data Reading { depth: Feet, diameter: Inches }

// Casing that runs from the surface down to its shoe. It's damaged where a reading is more than 1
// in wider or narrower than `inside`.
pub data Casing { shoe: Length, inside: Diameter }

pub data Hole {
  total_depth: Length,
  casing: Casing?,
  // Rock that's wider than this is badly washed out.
  washout_diameter: Diameter,
  // Readings that are further apart than this leave the hole between them unmeasured, unless both
  // are of sound casing.
  max_gap: Length,
  // What the caliper reads with its arms closed, and with them as far out as they go. A reading at
  // or beyond either is off its scale, and leaves the hole around it unmeasured.
  closed_diameter: Diameter? = none,
  full_reach: Diameter? = none,
} where if closed_diameter is some(closed) and full_reach is some(reach) { closed < reach }

// Each number is the index of the reading that's wrong.
pub type BadLog = out_of_order(Size) | outside_hole(Size) | too_wide(Size) | casing_too_deep

BadLog is Shown {
  fn text(self) -> Text {
    match self {
      :out_of_order(index) => "reading {index + 1} isn't deeper than the one before it"
      :outside_hole(index) => "reading {index + 1} is above the surface or below the total depth"
      :too_wide(index) => "reading {index + 1} is wider than 200 in"
      :casing_too_deep => "the casing's shoe is below the total depth"
    }
  }
}

// Returns the problem in words, counting readings from 1. Free it when you're done.
export fn BadLog.message(self) -> Text { "{self}" }

// The two sides of the shoe. No reading on one speaks for the other.
type Side = cased(Casing) | open

// An unsound wall is badly washed-out rock or damaged casing.
pub type Wall = sound(Diameter) | unsound(Diameter) | unmeasured
pub data Section { span: Span, wall: Wall }

pub fn sections_of(hole: Hole, readings: [Reading]) -> List<Section> fails BadLog {
  claim succeeds == hole.is_good_log(readings)
  claim if succeeds { hole.is_described_by(result, readings) }
  claim if fails problem { hole.is_first_problem(problem, readings) }

  check_log(hole, readings)

  var sections = List<Section>()
  if hole.casing is some(casing) { hole.add_side(edit sections, :cased(casing), readings) }
  hole.add_side(edit sections, :open, readings)
  sections
}

// Adds the sections on one side of the shoe. Being inline gives each side a loop of its own, which
// makes a long log quicker to read.
inline fn Hole.add_side(self, edit sections: List<Section>, side: Side, readings: [Reading]) {
  proved require @is_good_log(readings)
  proved require if side is :cased(casing) { @casing == casing }
  proved require @is_described_to(@top_of(side), sections, readings)
  claim @is_described_to(@bottom_of(side), sections, readings)

  (start, end): (Depth, Depth) = if side is :open { (@shoe(), @total_depth) } else { (0, @shoe()) }

  // The sections so far end at `top`. That's the last reading on the scale, if there's been one,
  // and `above` is its wall. If the caliper has gone off its scale since then, the next stretch is
  // unmeasured, however short it is.
  var top = start, above: Wall? = none, went_off_scale = false
  for index, reading in readings {
    invariant run_down_to(sections, top) and start <= top <= end
    invariant every section in sections { @is_true(section, readings) }
    invariant every done in readings[..index] { not @measures(side, done) or done.depth <= top }
    invariant if above is some(wall) {
      any done in readings[..index] {
        @measures(side, done) and done.depth == top and @is_as_read(wall, done)
      }
    } else {
      top == start
    }

    invariant if went_off_scale {
      any done in readings[..index] {
        @belongs_to(side, done) and @is_off_scale(done) and done.depth >= top
      }
    } else {
      every done in readings[..index] {
        if @belongs_to(side, done) { above is not none and done.depth <= top }
      }
    }

    if not @is_from_side(side, reading) { continue }

    if not @is_on_scale(reading.diameter) {
      went_off_scale = true
      continue
    }

    wall = @wall(side, reading.diameter)
    if went_off_scale {
      add_section(edit sections, top, reading.depth, :unmeasured)
    } else {
      @bridge(edit sections, side, top, reading.depth, above else wall, wall)
    }

    (top, above, went_off_scale) = (reading.depth, wall, false)
  }

  if went_off_scale {
    add_section(edit sections, top, end, :unmeasured)
  } else if above is some(last) {
    @bridge(edit sections, side, top, end, last, last)
  } else {
    add_section(edit sections, top, end, side.unlogged_wall())
  }
}

fn check_log(hole: Hole, readings: [Reading]) fails BadLog {
  claim succeeds == hole.is_good_log(readings)
  claim if fails problem { hole.is_first_problem(problem, readings) }

  if hole.shoe() > hole.total_depth { fail :casing_too_deep }

  var previous: Size? = none
  for index, reading in readings {
    invariant if previous is some(at) { at < index and readings[at].diameter > 0 }

    if reading.diameter <= 0 { continue }
    if Diameter.of(reading.diameter) is none { fail :too_wide(index) }
    if not 0 <= reading.depth <= hole.total_depth { fail :outside_hole(index) }
    if previous is some(at) and reading.depth <= readings[at].depth { fail :out_of_order(index) }
    previous = index
  }
}

// Returns where the open hole begins.
fn Hole.shoe(self) -> Depth { @casing?.shoe else 0 }

// Returns whether the reading was taken on this side of the shoe, even if it's off the scale. One
// that's exactly at the shoe could be of steel or of rock, so it's from neither side.
fn Hole.is_from_side(self, side: Side, reading: Reading) -> Bool {
  reading.diameter > 0 and match side {
    :cased(casing) => reading.depth < casing.shoe
    :open => @casing is none or reading.depth > @shoe()
  }
}

// At either end of its scale, a caliper reads the same however wide the hole is.
fn Hole.is_on_scale(self, diameter: Diameter) -> Bool {
  if @closed_diameter is some(closed) and diameter <= closed { return false }
  if @full_reach is some(reach) and diameter >= reach { return false }
  true
}

// Casing is damaged where it reads further than this from its inside diameter.
const casing_tolerance: Inches = 1

fn Hole.wall(self, side: Side, diameter: Diameter) -> Wall {
  is_sound = match side {
    :cased(casing) => (diameter - casing.inside).abs() <= casing_tolerance
    :open => diameter <= @washout_diameter
  }

  if is_sound { :sound(diameter) } else { :unsound(diameter) }
}

// Returns what the wall is taken to be, where the log neither measures it nor gives reason to doubt
// it.
fn Side.unlogged_wall(self) -> Wall {
  if self is :cased(casing) { :sound(casing.inside) } else { :unmeasured }
}

// Adds the hole between two neighboring readings that are both on the scale, or between one and an
// end of its side. Unless the gap is long, each stands for the half that's nearer to it, which
// gives the same volume as the trapezoid rule.
fn Hole.bridge(
  self,
  edit sections: List<Section>,
  side: Side,
  top: Depth,
  bottom: Depth,
  above: Wall,
  below: Wall,
) {
  proved require top <= bottom

  if bottom - top > @max_gap {
    // Nobody knows how far damage runs into a long gap.
    wall: Wall = if above is :sound(_) and below is :sound(_) {
      side.unlogged_wall()
    } else {
      :unmeasured
    }

    add_section(edit sections, top, bottom, wall)
    return
  }

  middle = Feet.units((top.units + bottom.units) / 2)
  add_section(edit sections, top, middle, above)
  add_section(edit sections, middle, bottom, below)
}

fn add_section(edit sections: List<Section>, top: Depth, bottom: Depth, wall: Wall) {
  if top < bottom { sections.push(Section { span: Span { top, bottom }, wall }) }
}

// The rest of this file is the terms that the claims use.

pub spec fn Hole.is_good_log(self, readings: [Reading]) -> Bool {
  (@casing?.shoe else 0) <= @total_depth and every i in 0..readings.size {
    readings[i].diameter <= 0
      or (readings[i].diameter <= 200
        and 0 <= readings[i].depth <= @total_depth
        and every j in 0..i {
          readings[j].diameter <= 0 or readings[j].depth < readings[i].depth
        })
  }
}

// Whether the log has this problem, and is good up to the reading that it names.
pub spec fn Hole.is_first_problem(self, problem: BadLog, readings: [Reading]) -> Bool {
  match problem {
    :casing_too_deep => @casing is some(casing) and casing.shoe > @total_depth
    :too_wide(at) => @is_good_until(at, readings) and readings[at].diameter > 200
    :outside_hole(at) =>
      @is_good_until(at, readings) and not 0 <= readings[at].depth <= @total_depth
    :out_of_order(at) => @is_good_until(at, readings) and any before in readings[..at] {
      before.diameter > 0 and before.depth >= readings[at].depth
    }
  }
}

// Whether there's a reading at this index, and nothing is wrong before it.
spec fn Hole.is_good_until(self, at: Size, readings: [Reading]) -> Bool {
  at < readings.size and readings[at].diameter > 0 and @is_good_log(readings[..at])
}

pub spec fn Hole.is_described_by(self, sections: [Section], readings: [Reading]) -> Bool {
  @is_described_to(@total_depth, sections, readings)
}

spec fn Hole.is_described_to(self, depth: Depth, sections: [Section], readings: [Reading]) -> Bool {
  run_down_to(sections, depth) and every section in sections { @is_true(section, readings) }
}

// Whether the sections run in order from the surface to `depth`, with nothing left out.
pub spec fn run_down_to(sections: [Section], depth: Feet) -> Bool {
  if sections.size == 0 { return depth == 0 }

  sections[0].span.top == 0
    and sections[sections.size - 1].span.bottom == depth
    and every i in 1..sections.size { sections[i - 1].span.bottom == sections[i].span.top }
}

// Whether the section lies on one side of the shoe, and says what the log of that side does about
// its depths.
pub spec fn Hole.is_true(self, section: Section, readings: [Reading]) -> Bool {
  @is_true_on(@side_below(section.span.top), section, readings)
}

spec fn Hole.is_true_on(self, side: Side, section: Section, readings: [Reading]) -> Bool {
  span = section.span
  if span.bottom > @bottom_of(side) { return false }

  if @is_unbridged(side, span, readings) or every r in readings { not @belongs_to(side, r) } {
    is_by_damage = any r in readings {
      @shows_damage(r) and (r.depth == span.top or r.depth == span.bottom)
    }

    is_in_doubt = is_by_damage or @goes_off_scale(side, span, readings)
    return @is_whole_gap(side, span, readings)
      and if side is :cased(casing) and not is_in_doubt {
        section.wall == :sound(casing.inside)
      } else {
        section.wall is :unmeasured
      }
  }

  (any r in readings {
    @is_nearest(side, r, span, readings) and @is_as_read(section.wall, r)
  })
    and every gap: Span {
      not (@is_unbridged(side, gap, readings) and gap.overlaps(span))
    }
}

spec fn Hole.is_as_read(self, wall: Wall, reading: Reading) -> Bool {
  match wall {
    :sound(diameter) => diameter == reading.diameter and not @shows_unsound_wall(reading)
    :unsound(diameter) => diameter == reading.diameter and @shows_unsound_wall(reading)
    :unmeasured => false
  }
}

pub spec fn Hole.shows_unsound_wall(self, reading: Reading) -> Bool {
  @shows_damage(reading) or (@belongs_to(:open, reading) and reading.diameter > @washout_diameter)
}

spec fn Hole.shows_damage(self, reading: Reading) -> Bool {
  @casing is some(casing)
    and @belongs_to(:cased(casing), reading)
    and not casing.inside - 1 <= reading.diameter <= casing.inside + 1
}

// Whether the span is on this side, has no reading on the scale between its ends, and either is too
// long to bridge or has a reading that's off the scale.
spec fn Hole.is_unbridged(self, side: Side, span: Span, readings: [Reading]) -> Bool {
  @top_of(side) <= span.top
    and span.bottom <= @bottom_of(side)
    and (span.bottom - span.top > @max_gap or @goes_off_scale(side, span, readings))
    and every r in readings {
      not @measures(side, r) or r.depth <= span.top or r.depth >= span.bottom
    }
}

spec fn Hole.goes_off_scale(self, side: Side, span: Span, readings: [Reading]) -> Bool {
  any r in readings {
    @belongs_to(side, r) and @is_off_scale(r) and span.top <= r.depth <= span.bottom
  }
}

// Whether each end of the span is at a reading on the scale, or at an end of its side.
spec fn Hole.is_whole_gap(self, side: Side, span: Span, readings: [Reading]) -> Bool {
  (span.top == @top_of(side) or @reads_on_scale_at(side, span.top, readings))
    and (span.bottom == @bottom_of(side) or @reads_on_scale_at(side, span.bottom, readings))
}

spec fn Hole.reads_on_scale_at(self, side: Side, depth: Depth, readings: [Reading]) -> Bool {
  any r in readings { @measures(side, r) and r.depth == depth }
}

// Whether the reading measures this side, and no other that does is nearer to any part of the span,
// to within 0.01 ft.
spec fn Hole.is_nearest(
  self,
  side: Side,
  reading: Reading,
  span: Span,
  readings: [Reading],
) -> Bool {
  @measures(side, reading) and every other in readings {
    halfway = (other.depth.units + reading.depth.units) / 2
    not @measures(side, other)
      or other.depth == reading.depth
      or if other.depth < reading.depth {
        halfway <= span.top.units
      } else {
        halfway >= span.bottom.units
      }
  }
}

// Whether the reading was taken on this side of the shoe, even if it's off the scale. It doesn't
// call `is_from_side`, since it has to check it.
spec fn Hole.belongs_to(self, side: Side, reading: Reading) -> Bool {
  reading.diameter > 0 and match side {
    :cased(casing) => reading.depth < casing.shoe
    :open => @casing is none or reading.depth > @top_of(:open)
  }
}

// Whether the reading gives this side a diameter, so it both belongs to it and is on the scale.
spec fn Hole.measures(self, side: Side, reading: Reading) -> Bool {
  @belongs_to(side, reading) and not @is_off_scale(reading)
}

pub spec fn Hole.is_off_scale(self, reading: Reading) -> Bool {
  (@closed_diameter is some(closed) and 0 < reading.diameter <= closed)
    or (@full_reach is some(reach) and reading.diameter >= reach)
}

spec fn Hole.side_below(self, depth: Depth) -> Side {
  if @casing is some(casing) and depth < casing.shoe { :cased(casing) } else { :open }
}

spec fn Hole.top_of(self, side: Side) -> Depth {
  if side is :open { @casing?.shoe else 0 } else { 0 }
}

spec fn Hole.bottom_of(self, side: Side) -> Depth {
  if side is :cased(casing) { casing.shoe } else { @total_depth }
}

// A section that touches such a reading would overlap the 0.01 ft beside it, which isn't bridged.
pub proof fn off_scale_is_unmeasured(
  hole: Hole,
  section: Section,
  readings: [Reading],
  reading: Reading,
) {
  require hole.is_true(section, readings), readings.has(reading)
  require hole.is_off_scale(reading), hole.casing?.shoe != reading.depth
  require section.span.top <= reading.depth <= section.span.bottom
  claim section.wall is :unmeasured

  top = min(reading.depth, section.span.bottom - 0.01)
  beside = Span { top, bottom: top + 0.01 }
  prove hole.is_unbridged(hole.side_below(section.span.top), beside, readings)
}
