// Chooses where a plug's ends go, so that it covers its zone and seals against sound hole.

import ./units { Depth, Feet, Length, Span }
import ./well { Well }

// Depths that need covering. They may be any numbers, unlike a Span's, so that a plan can name a
// zone that's wrong.
pub data Zone { top: Feet, bottom: Feet }

pub data Placing {
  // How far a plug has to reach above and below its zone.
  margin: Depth,
  // The unbroken length of sound rock or casing that each end of a plug has to stand in. It lies
  // outside the zone where the hole has room, so it also serves as the margin if it's longer. A
  // bottom at total depth needs none. A joint between two stages looks for the same length below
  // it.
  seat: Length,
  // How much further than that an end may move to find its seat, and how far a joint may move down.
  max_shift: Depth,
}

// Returns the shortest plug that covers the zone and has both ends seated. An end that has no seat
// within reach stays at the margin, since it may yet be merged into another plug.
pub fn Placing.place(self, well: Well, zone: Zone) -> Span {
  require 0 <= zone.top < zone.bottom <= well.total_depth
  claim @covers(well, result, zone) and result.bottom <= well.total_depth
  claim @is_plug_for(well, zone, result)

  reach = max(@margin, @seat)
  least = well.part(zone.top - reach, zone.bottom + reach)
  Span { top: @top_from(well, least.top), bottom: @bottom_from(well, least.bottom) }
}

// Returns the depths that were searched in vain, if one of the plug's ends has no seat.
pub fn Placing.missing_seat(self, well: Well, plug: Span) -> Span? {
  require plug.bottom <= well.total_depth
  claim (result is none) == @is_seated(well, plug)
  claim if result is some(searched) { @is_around_unseated_end(well, plug, searched) }

  if @flaw_at_top(well, plug.top) is not none {
    return well.part(plug.top - @max_shift, plug.top + @seat)
  }

  if @flaw_at_bottom(well, plug.bottom) is not none {
    return well.part(plug.bottom - @seat, plug.bottom + @max_shift)
  }

  none
}

// Returns the nearest depth that the joint at the stage's top can move down to, and have a seat
// that's all inside the stage.
pub fn Placing.seat_joint(self, well: Well, stage: Span) -> Depth? {
  claim if result is some(found) { @can_seat_joint(well, stage, found) }
  claim every other: Depth {
    if @can_seat_joint(well, stage, other) { result is some(found) and found <= other }
  }

  var joint = stage.top
  while joint <= min(stage.top + @max_shift, stage.bottom - @seat) {
    // This is why the first seat that's found is the nearest.
    invariant every depth: Depth { not (depth < joint and @can_seat_joint(well, stage, depth)) }
    decreases (stage.bottom - joint).units

    flaw = well.flaws_in(Span { top: joint, bottom: joint + @seat }).last() else return joint
    joint = flaw.bottom
  }

  none
}

// If a seat has several flaws, these two return the one that moves the end furthest.
fn Placing.flaw_at_top(self, well: Well, top: Depth) -> Span? {
  require top < well.total_depth

  well.flaws_in(well.part(top, top + @seat)).first()
}

fn Placing.flaw_at_bottom(self, well: Well, bottom: Length) -> Span? {
  require bottom <= well.total_depth

  // The bottom of the hole holds the cement up, whatever the wall is like there.
  if bottom == well.total_depth { return none }

  well.flaws_in(well.part(bottom - @seat, bottom)).last()
}

fn Placing.top_from(self, well: Well, start: Depth) -> Depth {
  require start < well.total_depth
  claim @is_best_top(well, start, result)

  var top: Feet = start
  while top >= max(start - @max_shift, 0) {
    invariant every depth: Depth { not (top < depth <= start and @is_top_seated(well, depth)) }
    decreases (top + @seat).units

    flaw = @flaw_at_top(well, top) else return top
    top = flaw.top - @seat
  }

  start
}

fn Placing.bottom_from(self, well: Well, start: Length) -> Depth {
  require start <= well.total_depth
  claim @is_best_bottom(well, start, result)

  var bottom: Feet = start
  while bottom <= start + @max_shift {
    // This is why the first seat that's found is the nearest.
    invariant every depth: Depth {
      not (start <= depth < bottom and @is_bottom_seated(well, depth))
    }

    decreases (well.total_depth - bottom).units

    flaw = @flaw_at_bottom(well, bottom) else return bottom
    bottom = min(flaw.bottom + @seat, well.total_depth)
  }

  start
}

// The rest of this file is the terms that the claims use.

// Whether the plug covers the zone and as much of its margin as is inside the hole.
pub spec fn Placing.covers(self, well: Well, plug: Span, zone: Zone) -> Bool {
  plug.top <= max(zone.top - @margin, 0)
    and plug.bottom >= min(zone.bottom + @margin, well.total_depth)
}

// Whether this is the zone's own plug, which is the one that it has before any are merged.
pub spec fn Placing.is_plug_for(self, well: Well, zone: Zone, plug: Span) -> Bool {
  reach = max(@margin, @seat)
  @is_best_top(well, max(zone.top - reach, 0), plug.top)
    and @is_best_bottom(well, min(zone.bottom + reach, well.total_depth), plug.bottom)
}

pub spec fn Placing.is_seated(self, well: Well, plug: Span) -> Bool {
  @is_top_seated(well, plug.top) and @is_bottom_seated(well, plug.bottom)
}

// Whether the span runs from the seat that an end lacks, out to as far as that end may move. It's
// the top, if neither end is seated.
pub spec fn Placing.is_around_unseated_end(self, well: Well, plug: Span, span: Span) -> Bool {
  if not @is_top_seated(well, plug.top) {
    return span.top == max(plug.top - @max_shift, 0)
      and span.bottom == min(plug.top + @seat, well.total_depth)
  }

  not @is_bottom_seated(well, plug.bottom)
    and span.top == max(plug.bottom - @seat, 0)
    and span.bottom == min(plug.bottom + @max_shift, well.total_depth)
}

// Whether the span has an unbroken sound stretch that's as long as a seat, or is the whole hole.
pub spec fn Placing.has_seat_in(self, well: Well, span: Span) -> Bool {
  any stretch: Span {
    span.top <= stretch.top
      and stretch.bottom <= span.bottom
      and stretch.bottom - stretch.top >= min(@seat, well.total_depth)
      and well.is_sound(stretch.top, stretch.bottom)
  }
}

pub spec fn Placing.is_top_seated(self, well: Well, top: Depth) -> Bool {
  well.is_sound(top, top + @seat)
}

spec fn Placing.is_bottom_seated(self, well: Well, bottom: Depth) -> Bool {
  bottom == well.total_depth or well.is_sound(bottom - @seat, bottom)
}

// Whether the joint at the stage's top may move to this depth, and would have a seat there.
pub spec fn Placing.can_seat_joint(self, well: Well, stage: Span, depth: Depth) -> Bool {
  stage.top <= depth <= stage.top + @max_shift
    and depth + @seat <= stage.bottom
    and well.is_sound(depth, depth + @seat)
}

// Whether `top` is the nearest seat within reach of `start`, or is `start` because there's none.
spec fn Placing.is_best_top(self, well: Well, start: Feet, top: Depth) -> Bool {
  is_found = @is_top_seated(well, top)
  start - @max_shift <= top <= start and (is_found or top == start) and every other: Depth {
    if start - @max_shift <= other <= start and @is_top_seated(well, other) {
      is_found and other <= top
    }
  }
}

spec fn Placing.is_best_bottom(self, well: Well, start: Feet, bottom: Depth) -> Bool {
  is_found = @is_bottom_seated(well, bottom)
  limit = min(start + @max_shift, well.total_depth)
  start <= bottom <= limit and (is_found or bottom == start) and every other: Depth {
    if start <= other <= limit and @is_bottom_seated(well, other) { is_found and bottom <= other }
  }
}

// An end is only left without a seat if there was none within its reach, even once it's the end of
// a merged plug.
pub proof fn no_seat_is_overlooked(placing: Placing, well: Well, plug: Span, searched: Span) {
  require plug.bottom <= well.total_depth
  require placing.is_around_unseated_end(well, plug, searched)
  require any zone: Zone {
    any own: Span { placing.is_plug_for(well, zone, own) and own.top == plug.top }
  }

  require any zone: Zone {
    any own: Span {
      placing.is_plug_for(well, zone, own) and own.bottom == plug.bottom
    }
  }

  claim not placing.has_seat_in(well, searched)
  claim if placing.is_top_seated(well, plug.top) {
    plug.bottom + placing.max_shift < well.total_depth
  }
}
