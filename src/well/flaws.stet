// Finds the gaps and flaws in a span. A gap is an unmeasured section. A flaw is any section that
// can't be part of a seat: badly washed-out rock, damaged casing or a gap.

part of well

// Returns the unmeasured stretches that the span crosses.
pub fn Well.gaps_in(self, span: Span) -> [Span] {
  claim result.is_empty() == @is_measured(span)
  claim @are_gaps_in(result, span)

  proof gaps_are_listed(self)
  crossed = overlapping(@gaps, span)

  // Without this step, the proof takes a long search.
  prove every section in @sections {
    if section.wall is :unmeasured and section.span.overlaps(span) { crossed.has(section.span) }
  }

  crossed
}

// Returns the deepest unmeasured stretch that the span crosses.
pub fn Well.last_gap_in(self, span: Span) -> Span? {
  claim (result is none) == @is_measured(span)
  claim if result is some(gap) {
    @is_gap(gap) and gap.overlaps(span) and every section in @sections {
      if section.wall is :unmeasured and section.span.overlaps(span) {
        section.span.bottom <= gap.bottom
      }
    }
  }

  @gaps_in(span).last()
}

// Returns the sections in the span that are washed out, damaged or unmeasured, from the surface
// down.
pub fn Well.flaws_in(self, span: Span) -> [Span] {
  claim result.is_empty() == @is_sound(span.top, span.bottom)
  claim every flaw in result {
    flaw.overlaps(span)
      and any section in @sections { section.span == flaw and section.wall is not :sound(_) }
  }

  proof flaws_are_listed(self)
  overlapping(@flaws, span)
}

// This runs for each zone, and a log can have millions of gaps or flaws, so it mustn't read them
// all.
fn overlapping(spans: [Span], span: Span) -> [Span] {
  proved require go_downward(spans)
  claim every other: Span {
    result.has(other) == (spans.has(other) and other.overlaps(span))
  }

  claim go_downward(result)

  rest = spans[spans.partition_point(other => other.bottom <= span.top)..]
  rest[..rest.partition_point(other => other.top < span.bottom)]
}

// The rest of this file is the terms and lemmas that the claims use.

pub spec fn Well.is_measured(self, span: Span) -> Bool {
  every section in @sections {
    not (section.wall is :unmeasured and section.span.overlaps(span))
  }
}

// Whether these are all the unmeasured sections that the span crosses, from the surface down.
pub spec fn Well.are_gaps_in(self, gaps: [Span], span: Span) -> Bool {
  every gap: Span { gaps.has(gap) == (@is_gap(gap) and gap.overlaps(span)) } and go_downward(gaps)
}

spec fn go_downward(spans: [Span]) -> Bool {
  every j in 0..spans.size {
    every i in 0..j { spans[i].bottom <= spans[j].top }
  }
}

pub spec fn Well.is_gap(self, span: Span) -> Bool {
  @sections.has(Section { span, wall: :unmeasured })
}

pub spec fn Well.is_sound(self, top: Feet, bottom: Feet) -> Bool {
  every section in @sections {
    section.wall is :sound(_) or section.span.bottom <= top or section.span.top >= bottom
  }
}

proof fn gaps_are_listed(well: Well) {
  claim go_downward(well.gaps)
  claim every gap in well.gaps { well.is_gap(gap) }
  claim every section in well.sections {
    if section.wall is :unmeasured { well.gaps.has(section.span) }
  }

  in_order(well.sections, well.total_depth)
}

proof fn flaws_are_listed(well: Well) {
  claim go_downward(well.flaws)
  claim every flaw in well.flaws {
    any section in well.sections { section.span == flaw and section.wall is not :sound(_) }
  }

  claim every section in well.sections {
    if section.wall is not :sound(_) { well.flaws.has(section.span) }
  }

  in_order(well.sections, well.total_depth)
}
