// Finds how deep a pipe can be run.

part of well

// A reading that's narrower than all those above it.
type Narrowing { depth: Depth, diameter: Diameter }

// The sections can't say on their own where a pipe stops, since a reading may stand for no length
// of hole, as one at the shoe or between two long gaps does.
fn narrowings_of(hole: Hole, readings: [Reading]) -> List<Narrowing> {
  proved require hole.is_good_log(readings)
  claim are_narrowings(result, readings)

  var narrowings = List<Narrowing>()
  for reading in readings {
    if reading.diameter <= 0 { continue }
    if narrowings.last() is some(above) and above.diameter <= reading.diameter { continue }
    narrowings.push(Narrowing { depth: reading.depth, diameter: reading.diameter })
  }

  narrowings
}

// Returns how deep a pipe can be run before it meets a section or a reading that's too tight.
pub fn Well.clear_depth(self, pipe: Diameter) -> Depth {
  claim every depth: Depth {
    if depth <= @total_depth { (depth <= result) == @is_clear(pipe, depth) }
  }

  claim result == @total_depth or @is_first_tight_spot(pipe, result)

  proof in_order(@sections, @total_depth)
  tight = @sections.first_where(section => @opening(section) is some(d) and d <= pipe)
  var depth = tight?.span.top else @total_depth

  // Without this step, the proof takes a long search.
  prove every section in @sections {
    if @is_too_tight(section, pipe) { depth <= section.span.top }
  }

  for at, narrowing in @narrowings {
    invariant every done in @narrowings[..at] { done.diameter > pipe or depth <= done.depth }

    if narrowing.diameter <= pipe { depth = min(depth, narrowing.depth) }
  }

  depth
}

// Returns the diameter that a pipe has to pass. Unmeasured open hole has none.
fn Well.opening(self, section: Section) -> Diameter? {
  match section.wall {
    :sound(diameter) | :unsound(diameter) => diameter
    :unmeasured if @casing is some(casing) and section.span.top < casing.shoe => casing.inside
    :unmeasured => none
  }
}

// The rest of this file is the terms that the claims use.

// Whether each is a reading, and no reading is narrower than all those down to it.
spec fn are_narrowings(narrowings: [Narrowing], readings: [Reading]) -> Bool {
  (every n in narrowings {
    any r in readings { r.depth == n.depth and r.diameter == n.diameter }
  })
    and every r in readings {
      if r.diameter > 0 {
        any n in narrowings { n.depth <= r.depth and n.diameter <= r.diameter }
      }
    }
}

pub spec fn Well.is_clear(self, pipe: Diameter, depth: Depth) -> Bool {
  (every section in @sections {
    if section.span.top < depth { not @is_too_tight(section, pipe) }
  }) and every narrowing in @narrowings { narrowing.depth >= depth or narrowing.diameter > pipe }
}

spec fn Well.is_too_tight(self, section: Section, pipe: Diameter) -> Bool {
  if section.wall is :sound(diameter) | :unsound(diameter) { return diameter <= pipe }

  @casing is some(casing) and section.span.top < casing.shoe and casing.inside <= pipe
}

// Whether the pipe passes all the hole above this depth, but not the hole just below it.
pub spec fn Well.is_first_tight_spot(self, pipe: Diameter, depth: Depth) -> Bool {
  starts_tight_section = any section in @sections {
    section.span.top == depth and @is_too_tight(section, pipe)
  }

  has_tight_reading = any n in @narrowings { n.depth == depth and n.diameter <= pipe }
  @is_clear(pipe, depth) and (starts_tight_section or has_tight_reading)
}

// Whether a pipe has to be narrower than the reading to get below it.
spec fn Well.stops_wider_pipes_at(self, reading: Reading) -> Bool {
  every pipe: Diameter {
    every depth: Depth {
      if reading.depth < depth and @is_clear(pipe, depth) { pipe < reading.diameter }
    }
  }
}
