// Plans the cement plugs that seal an abandoned well, from a caliper log of its diameter.

// A panic would end the C program that calls this, so none is allowed here or in src/.
must not panic

import ./src/placing { Zone, no_seat_is_overlooked }
import ./src/pumping { right_is_plausible }
import ./src/row { Job, Row, Schedule, go_up_from }
import ./src/units { Depth, Span, area, fits_in }
import ./src/well { Well }

// A zone that has several of these is given the first.
pub type ZoneFault = top_not_above_bottom | above_surface | below_total_depth

// The index of the first zone that's wrong, and what's wrong with it.
pub data BadZone { index: Size, fault: ZoneFault }

BadZone is Shown {
  fn text(self) -> Text {
    match @fault {
      :top_not_above_bottom => "zone {@index + 1}'s top isn't above its bottom"
      :above_surface => "zone {@index + 1} starts above the surface"
      :below_total_depth => "zone {@index + 1} goes below the total depth"
    }
  }
}

// Returns the problem in words, counting zones from 1. Free it when you're done.
export fn BadZone.message(self) -> Text { "{self}" }

// Each of the plan's claims is marked as one of three kinds:
// - A rule says what the answer is.
// - A harm says what must never happen. It follows from the rules, and is stated beside them on
//   purpose, so that a slip in one, such as `is_right`, can't allow it.
// - A repeat only spells out a part of `is_right`, for those who read these claims in plugs.h.

// Returns a row for each plug, deepest first, which is the order that they're set in. The zones can
// be in any order, and can overlap. A plug that can't be set still has its row, which says why.
export fn plan(well: Well, job: Job, zones: [Zone]) -> List<Row> fails BadZone {
  claim terminates

  // **Bad zones.** Rule: the first is named, whatever its numbers are.
  claim succeeds == every zone in zones { is_good(well, zone) }
  claim if fails bad { is_first_bad_zone(well, zones, bad) }

  // **Each row.** Rule: it has the right stages, cement and water for a seated plug in measured
  // hole, or else a true refusal.
  claim if succeeds { result.all(row => job.is_right(well, row)) }

  // **Where plugs go.** Rule: they're the zones' own plugs, with their nearest seats, merged only
  // where they must be. Each ends above the cement of those that were set before it.
  claim if succeeds { are_placed_for(well, job, zones, result) }
  claim if succeeds { are_apart(result) }

  // Harm: no zone is left uncovered, and no plug runs on beyond its zones' reach.
  claim if succeeds { zones.all(zone => is_covered(well, job, zone, result)) }
  claim if succeeds {
    result.all(row => is_near_its_zones(well, job, zones, row.plug))
  }

  // Harm: no end is in a washout or damaged casing, and no seat is overlooked.
  claim if succeeds { result.all(row => has_no_unsound_end(well, row)) }
  claim if succeeds { result.all(row => overlooks_no_seat(well, job, row)) }
  claim if succeeds {
    result.all(row => takes_total_depth_as_a_seat(well, job, row))
  }

  // **Stages.** Harm: the pipe never stands in too long a column, and no joint is wrongly marked.
  claim if succeeds { result.all(row => keeps_within_max_column(job, row)) }
  claim if succeeds { result.all(row => marks_unseated_joints(well, job, row)) }

  // Repeat: they join from the plug's bottom to its top.
  claim if succeeds { result.all(row => has_joined_stages(row)) }

  // **What's pumped.** Harm: no stage is short of cement, is pushed past balance, or enters an
  // unmeasured stretch. None has figures that contradict each other.
  claim if succeeds { result.all(row => is_safe_to_pump(well, job, row)) }
  claim if succeeds { result.all(row => has_plausible_figures(row)) }

  // **The smallest batch.** Harm: no stage is too small to mix, or has a sack to spare otherwise.
  claim if succeeds { result.all(row => is_mixable_without_waste(well, job, row)) }

  // Repeat: it's blamed exactly when a plug can't be staged, and that batch alone stands too long.
  claim if succeeds { result.all(row => blames_batch_rightly(well, job, row)) }

  check_zones(well, zones)

  places = zones.map(zone => job.placing.place(well, zone)).sorted_by(place => -place.bottom)
  rows = merge(well, job, places)
  prove every row in rows { overlooks_no_seat(well, job, row) } by {
    if row.outcome is :refused(:no_seat(searched)) {
      no_seat_is_overlooked(job.placing, well, row.plug, searched)
    }
  }

  prove every row in rows { has_plausible_figures(row) } by { stages_are_plausible(well, job, row) }
  rows
}

fn check_zones(well: Well, zones: [Zone]) fails BadZone {
  claim succeeds == every zone in zones { is_good(well, zone) }
  claim if fails bad { is_first_bad_zone(well, zones, bad) }

  for index, zone in zones {
    if zone.top >= zone.bottom { fail BadZone { index, fault: :top_not_above_bottom } }
    if zone.top < 0 { fail BadZone { index, fault: :above_surface } }
    if zone.bottom > well.total_depth { fail BadZone { index, fault: :below_total_depth } }
  }
}

// Works up the hole, since how high a plug's cement stands decides whether it meets the next.
fn merge(well: Well, job: Job, places: [Span]) -> List<Row> {
  proved require every place in places { place.bottom <= well.total_depth }
  proved require every j in 0..places.size {
    every i in 0..j { places[i].bottom >= places[j].bottom }
  }

  claim are_merged_from(well, job, result, places)
  claim are_apart(result) and every row in result { job.is_right(well, row) }

  clear_depth = well.clear_depth(job.pipe.outside)
  var rows = List<Row>()

  // This is the plug that's still growing, and has no row yet.
  var plug = places.first() else return rows

  // Its deep stages are kept, or a plug that grew by many zones would be staged in full for each.
  var settled = Schedule {}
  for at, place in places {
    // A merge only makes the plug longer, so what was covered stays covered.
    invariant every done in places[..at] {
      contains(plug, done) or any row in rows { contains(row.plug, done) }
    }

    // A merge keeps the lower bottom, so the merged plug stays clear of the rows below it.
    invariant are_apart(rows)
    invariant every row in rows { job.is_right(well, row) and is_above(plug, row) }
    invariant every i in at..places.size { places[i].bottom <= plug.bottom }

    // A plug only grows to a place's top, and only when that place meets it or its cement.
    invariant is_made_of(plug, places) and cannot_stop_sooner(well, job, plug, places)
    invariant every row in rows { is_made_of(row.plug, places) }
    invariant every row in rows { cannot_stop_sooner(well, job, row.plug, places) }

    invariant plug.bottom <= well.total_depth and job.is_settled(well, plug, settled)

    // A refusal lists its gaps, so a row is only worked out once no more places touch its plug.
    if place.bottom < plug.top {
      row = job.row_for(well, clear_depth, plug, settled)
      if place.bottom < row.highest() {
        rows.push(row)
        (plug, settled) = (place, Schedule {})
        continue
      }

      settled = job.settled_stages(well, row)
    }

    plug = Span { top: min(place.top, plug.top), bottom: plug.bottom }
  }

  rows.push(job.row_for(well, clear_depth, plug, settled))
  rows
}

// The rest of this file is the terms and lemmas that the claims use, under the same subjects.

// **Bad zones**

spec fn is_good(well: Well, zone: Zone) -> Bool { 0 <= zone.top < zone.bottom <= well.total_depth }

spec fn is_first_bad_zone(well: Well, zones: [Zone], bad: BadZone) -> Bool {
  bad.index < zones.size
    and is_first_fault(well, zones[bad.index], bad.fault)
    and every zone in zones[..bad.index] { is_good(well, zone) }
}

spec fn is_first_fault(well: Well, zone: Zone, fault: ZoneFault) -> Bool {
  match fault {
    :top_not_above_bottom => zone.top >= zone.bottom
    :above_surface => zone.top < zone.bottom and zone.top < 0
    :below_total_depth => 0 <= zone.top < zone.bottom and zone.bottom > well.total_depth
  }
}

// **Where plugs go**

spec fn are_placed_for(well: Well, job: Job, zones: [Zone], rows: [Row]) -> Bool {
  any places: List<Span> {
    are_own_plugs(well, job, zones, places) and are_merged_from(well, job, rows, places)
  }
}

// Whether each zone has its own plug among the places, and there are no others.
spec fn are_own_plugs(well: Well, job: Job, zones: [Zone], places: [Span]) -> Bool {
  (every zone in zones {
    any place in places { job.placing.is_plug_for(well, zone, place) }
  })
    and every place in places {
      any zone in zones { job.placing.is_plug_for(well, zone, place) }
    }
}

// Whether each place is inside a row, and the rows are no longer than it takes to keep them apart.
spec fn are_merged_from(well: Well, job: Job, rows: [Row], places: [Span]) -> Bool {
  places.all(place => rows.any(row => contains(row.plug, place))) and every row in rows {
    is_made_of(row.plug, places) and cannot_stop_sooner(well, job, row.plug, places)
  }
}

// Whether each end of the plug is the end of a place that's inside it.
spec fn is_made_of(plug: Span, places: [Span]) -> Bool {
  (any place in places { contains(plug, place) and place.top == plug.top })
    and any place in places { contains(plug, place) and place.bottom == plug.bottom }
}

// Whether the plug would meet another place, if it stopped at any place's top below its own.
spec fn cannot_stop_sooner(well: Well, job: Job, plug: Span, places: [Span]) -> Bool {
  every place in places {
    if plug.top < place.top < plug.bottom {
      meets_a_higher_place(well, job, Span { top: place.top, bottom: plug.bottom }, places)
    }
  }
}

spec fn meets_a_higher_place(well: Well, job: Job, plug: Span, places: [Span]) -> Bool {
  any place in places {
    place.top < plug.top
      and (place.bottom >= plug.top or cement_reaches(well, job, plug, place.bottom))
  }
}

// Whether the plug can be set, and its cement would then stand at this depth or higher.
spec fn cement_reaches(well: Well, job: Job, plug: Span, depth: Depth) -> Bool {
  any row: Row {
    row.plug == plug
      and job.is_right(well, row)
      and row.stages().last() is some(last)
      and last.pumping.top_pipe_out <= depth
  }
}

spec fn are_apart(rows: [Row]) -> Bool {
  every upper in 0..rows.size {
    every lower in 0..upper { is_above(rows[upper].plug, rows[lower]) }
  }
}

// Whether the plug ends above both the row's plug and its set cement, without touching them.
spec fn is_above(plug: Span, row: Row) -> Bool {
  plug.bottom < row.plug.top
    and if row.stages().last() is some(last) { plug.bottom < last.pumping.top_pipe_out }
}

spec fn is_covered(well: Well, job: Job, zone: Zone, rows: [Row]) -> Bool {
  any row in rows { job.placing.covers(well, row.plug, zone) }
}

// Whether each end of the plug is within reach of a zone that's inside it.
spec fn is_near_its_zones(well: Well, job: Job, zones: [Zone], plug: Span) -> Bool {
  reach = max(job.placing.margin, job.placing.seat) + job.placing.max_shift
  zones.any(zone => contains_zone(well, plug, zone) and zone.top - plug.top <= reach)
    and zones.any(zone => contains_zone(well, plug, zone) and plug.bottom - zone.bottom <= reach)
}

// Only a good zone is sure to be a Span.
spec fn contains_zone(well: Well, plug: Span, zone: Zone) -> Bool {
  is_good(well, zone) and contains(plug, Span { top: zone.top, bottom: zone.bottom })
}

spec fn contains(outer: Span, inner: Span) -> Bool {
  outer.top <= inner.top and inner.bottom <= outer.bottom
}

spec fn has_no_unsound_end(well: Well, row: Row) -> Bool {
  if row.outcome is :planned(_) { not ends_in_unsound_wall(well, row.plug) }
}

// A bottom at total depth rests on the bottom of the hole, and not on its wall.
spec fn ends_in_unsound_wall(well: Well, plug: Span) -> Bool {
  any section in well.sections {
    span = section.span
    section.wall is :unsound(_)
      and (span.top <= plug.top < span.bottom
        or (span.top < plug.bottom <= span.bottom and plug.bottom != well.total_depth))
  }
}

// The depths that such a refusal names are all that the end can reach.
spec fn overlooks_no_seat(well: Well, job: Job, row: Row) -> Bool {
  if row.outcome is :refused(:no_seat(searched)) { not job.placing.has_seat_in(well, searched) }
}

// A bottom that can reach total depth is never why a plug has no seat.
spec fn takes_total_depth_as_a_seat(well: Well, job: Job, row: Row) -> Bool {
  if row.outcome is :refused(:no_seat(_)) and job.placing.is_top_seated(well, row.plug.top) {
    row.plug.bottom + job.placing.max_shift < well.total_depth
  }
}

// **Stages**

// With no `max_column`, a plug is one stage.
spec fn keeps_within_max_column(job: Job, row: Row) -> Bool {
  every stage in row.stages() {
    if job.max_column is some(limit) {
      stage.span.bottom - stage.pumping.top_pipe_in <= limit
    } else {
      stage.span == row.plug
    }
  }
}

// Whether the crew is told of every joint that has no seat, and of no other.
spec fn marks_unseated_joints(well: Well, job: Job, row: Row) -> Bool {
  every stage in row.stages() {
    stage.is_unseated == not job.placing.is_top_seated(well, stage.span.top)
  }
}

spec fn has_joined_stages(row: Row) -> Bool {
  if row.outcome is :planned(schedule) {
    go_up_from(row.plug.bottom, schedule.stages)
      and schedule.stages.last()?.span.top == row.plug.top
  }
}

// **What's pumped**

spec fn is_safe_to_pump(well: Well, job: Job, row: Row) -> Bool {
  every stage in row.stages() {
    (span, pumping) = (stage.span, stage.pumping)
    job.cement.slurry_of(pumping.sacks) >= well.holds(span.top, span.bottom)
      and fits_in(pumping.water.units, area(job.pipe.inside) * pumping.top_pipe_in.units)
      and well.is_measured(Span { top: pumping.top_pipe_in, bottom: span.bottom })
  }
}

spec fn has_plausible_figures(row: Row) -> Bool {
  every stage in row.stages() { stage.pumping.is_plausible(stage.span) }
}

proof fn stages_are_plausible(well: Well, job: Job, row: Row) {
  require row.plug.bottom <= well.total_depth, job.is_right(well, row)
  claim has_plausible_figures(row)

  stages = row.stages()
  prove every i in 0..stages.size { stages[i].span.bottom <= row.plug.bottom }
  prove every stage in stages { stage.pumping.is_plausible(stage.span) } by {
    right_is_plausible(stage.pumping, well, stage.span, job.pipe, job.cement)
  }
}

// **The smallest batch**

spec fn is_mixable_without_waste(well: Well, job: Job, row: Row) -> Bool {
  every stage in row.stages() {
    (sacks, volume) = (stage.pumping.sacks, well.holds(stage.span.top, stage.span.bottom))
    (if job.cement.min_batch is some(least) { sacks >= least })
      and if job.cement.is_enough(sacks - 1, volume) { job.cement.min_batch == sacks }
  }
}

spec fn blames_batch_rightly(well: Well, job: Job, row: Row) -> Bool {
  match row.outcome {
    :refused(:batch_too_long(bottom)) => job.is_batch_too_long(well, bottom)
    :refused(:cannot_stage(bottom)) => not job.is_batch_too_long(well, bottom)
    else => true
  }
}
