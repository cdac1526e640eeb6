// Splits a plug into stages. The crew pumps one, pulls up to its top, circulates the spare cement
// out, and pumps the next from there.

part of row

pub data Stage {
  span: Span,
  pumping: Pumping,
  // Whether its top is a joint that found no seat. If so, tag the cement before going on.
  is_unseated: Bool,
}

// There's no total of water, since a crew might pump it in one go.
pub data Schedule {
  // The total for all the stages.
  sacks: Int = 0,
  // Deepest first, which is the order that they're pumped in. A row has at least one.
  stages: List<Stage> = [],
}

// Splits the plug into stages, from its bottom up, or fails with the reason that one can't be set.
// `schedule` has any of the plug's first stages that are already known.
fn Job.stage_plug(self, well: Well, plug: Span, take schedule: Schedule) -> Schedule fails Refusal {
  require plug.bottom <= well.total_depth
  proved require well.is_measured(plug) and well.is_clear(@pipe.outside, plug.bottom)
  proved require @is_start_of(well, plug, schedule)
  claim if succeeds { @is_whole_of(well, plug, result) }
  claim if fails reason { @stops_staging(well, plug, reason) }

  var bottom = schedule.stages.last()?.span.top else plug.bottom
  while bottom > plug.top {
    invariant @is_start_of(well, plug, schedule)
    invariant bottom == next_bottom(plug, schedule.stages) and plug.top <= bottom <= plug.bottom
    decreases bottom.units

    stage = @next_stage(well, Span { top: plug.top, bottom })
    schedule.stages.push(stage)
    proof total_fits(plug.bottom, schedule.stages)
    schedule.sacks += stage.pumping.sacks
    bottom = stage.span.top
  }

  schedule
}

// Returns the stages that would come out the same, if the row's plug grew upward and was staged
// afresh. Those are the ones whose longest column can't come within a seat of its top.
pub fn Job.settled_stages(self, well: Well, take row: Row) -> Schedule {
  proved require @is_right(well, row)
  claim @is_settled(well, row.plug, result)

  plug = row.plug
  :planned(planned) = take row.outcome else return Schedule {}
  var schedule = planned
  while schedule.stages.last() is some(last)
      and @ceiling(last.span.bottom) < plug.top + @placing.seat {
    invariant @is_start_of(well, plug, schedule)
    decreases schedule.stages.size

    schedule.sacks -= last.pumping.sacks
    _ = schedule.stages.pop()
  }

  schedule
}

// Returns the deepest stage of `rest`, which is all that's left of a plug.
fn Job.next_stage(self, well: Well, rest: Span) -> Stage fails Refusal {
  require rest.bottom <= well.total_depth
  proved require well.is_measured(rest) and well.is_clear(@pipe.outside, rest.bottom)
  claim if succeeds {
    result.span.bottom == rest.bottom and @is_right_stage(well, rest.top, result)
  }

  claim if fails reason { @stops_stage(well, rest, reason) }

  if @first_gap_met(well, rest) is some(gap) { fail :unmeasured([gap]) }

  var span = rest, is_unseated = false
  if rises_above(well, rest, @pipe, @cement, @ceiling(rest.bottom)) {
    span.top = @highest_joint(well, rest) else fail @why_no_joint(well, rest.bottom)
    spec longest = span
    if @placing.seat_joint(well, span) is some(joint) {
      span.top = joint
    } else {
      is_unseated = true
    }

    prove @is_longest_stage(well, rest, longest)
    prove if @is_too_long(well, span) { @is_too_long(well, longest) } by {
      longer_plugs_rise_too(well, span, @pipe, @cement, @ceiling(rest.bottom), longest.top)
    }
  }

  stage = Stage { span, pumping: balance(well, span, @pipe, @cement), is_unseated }
  proof stage_is_safe(self, well, rest, stage)
  stage
}

fn Job.why_no_joint(self, well: Well, bottom: Depth) -> Refusal {
  require bottom <= well.total_depth

  if @cement.min_batch_slurry() is some(slurry)
      and slurry_rises_above(well, bottom, @pipe, slurry, @ceiling(bottom)) {
    :batch_too_long(bottom)
  } else {
    :cannot_stage(bottom)
  }
}

// Nobody knows how far cement gets once it's in a gap, so only the first that it meets is named.
fn Job.first_gap_met(self, well: Well, rest: Span) -> Span? {
  require rest.bottom <= well.total_depth
  proved require well.is_measured(rest) and well.is_clear(@pipe.outside, rest.bottom)
  claim if result is some(gap) {
    @meets_gap(well, rest, gap) and well.is_measured(Span { top: gap.bottom, bottom: rest.bottom })
  } else {
    @meets_no_gap(well, rest)
  }

  nearest = try well.last_gap_in(Span { top: @ceiling(rest.bottom), bottom: rest.bottom })
  if rises_above(well, rest, @pipe, @cement, nearest.bottom) { return nearest }

  prove every depth: Depth {
    if depth <= nearest.bottom { not would_rise_above(well, rest, @pipe, @cement, depth) }
  } by {
    holds_the_steel(well, @pipe, depth, nearest.bottom)
  }

  none
}

// Returns the shallowest depth that cement may stand at, with the pipe's end at `bottom`.
fn Job.ceiling(self, bottom: Depth) -> Depth {
  if @max_column is some(limit) { max(bottom - limit, 0) } else { 0 }
}

// Returns the shallowest depth that keeps the column within the limit, and has a seat's length of
// the plug on each side.
fn Job.highest_joint(self, well: Well, rest: Span) -> Depth? {
  require rest.bottom <= well.total_depth
  claim if result is some(found) { @can_end_at(well, rest, found) }
  claim every other: Depth {
    if @can_end_at(well, rest, other) { result is some(found) and found <= other }
  }

  ceiling = @ceiling(rest.bottom)
  highest = max(rest.top + @placing.seat, ceiling)
  lowest = rest.bottom - @placing.seat
  if highest > lowest { return none }

  shift = ((lowest - highest).units + 1).partition_point(down => {
    span = Span { top: highest + Feet.units(down), bottom: rest.bottom }
    rises_above(well, span, @pipe, @cement, ceiling)
  })

  joint = highest + Feet.units(shift)
  prove every other: Depth {
    if other < joint { not @can_end_at(well, rest, other) }
  } by {
    if highest <= other {
      too_long = Span { top: joint - 0.01, bottom: rest.bottom }
      longer_plugs_rise_too(well, too_long, @pipe, @cement, ceiling, other)
    }
  }

  if joint > lowest { return none }

  prove not rises_above(well, Span { top: joint, bottom: rest.bottom }, @pipe, @cement, ceiling)
  joint
}

// The rest of this file is the terms and lemmas that the claims use.

spec fn Job.is_whole_of(self, well: Well, plug: Span, schedule: Schedule) -> Bool {
  @is_start_of(well, plug, schedule) and next_bottom(plug, schedule.stages) == plug.top
}

// Whether these are the plug's first stages, and would be if its top were any higher.
pub spec fn Job.is_settled(self, well: Well, plug: Span, schedule: Schedule) -> Bool {
  every top: Depth {
    if top <= plug.top {
      @is_start_of(well, Span { top, bottom: plug.bottom }, schedule)
    }
  }
}

spec fn Job.is_start_of(self, well: Well, plug: Span, schedule: Schedule) -> Bool {
  stages = schedule.stages
  schedule.sacks == stages.sum(stage => stage.pumping.sacks)
    and (every stage in stages { @is_right_stage(well, plug.top, stage) })
    and go_up_from(plug.bottom, stages)
}

pub spec fn go_up_from(bottom: Depth, stages: [Stage]) -> Bool {
  (stages.size == 0 or stages[0].span.bottom == bottom)
    and every i in 1..stages.size { stages[i].span.bottom == stages[i - 1].span.top }
}

spec fn next_bottom(plug: Span, stages: [Stage]) -> Depth {
  stages.last()?.span.top else plug.bottom
}

// Whether the stages go up as they should, until one of them is stopped for this reason.
spec fn Job.stops_staging(self, well: Well, plug: Span, reason: Refusal) -> Bool {
  any done: Schedule {
    bottom = next_bottom(plug, done.stages)
    @is_start_of(well, plug, done)
      and plug.top < bottom
      and @stops_stage(well, Span { top: plug.top, bottom }, reason)
  }
}

spec fn Job.stops_stage(self, well: Well, rest: Span, reason: Refusal) -> Bool {
  match reason {
    :unmeasured(gaps) => {
      gaps.size == 1
        and @meets_gap(well, rest, gaps[0])
        and well.is_measured(Span { top: gaps[0].bottom, bottom: rest.bottom })
    }
    :cannot_stage(depth) | :batch_too_long(depth) => {
      depth == rest.bottom
        and @meets_no_gap(well, rest)
        and @is_too_long(well, rest)
        and (every joint: Depth { not @can_end_at(well, rest, joint) })
        and (reason is :batch_too_long(_)) == @is_batch_too_long(well, depth)
    }
    :too_tight(_) | :no_seat(_) => false
  }
}

// Whether it's the stage that the rules give from its bottom, in a plug that has this top.
spec fn Job.is_right_stage(self, well: Well, top: Depth, stage: Stage) -> Bool {
  if stage.span.top < top { return false }

  rest = Span { top, bottom: stage.span.bottom }
  @is_safe(well, stage)
    and @meets_no_gap(well, rest)
    and if @is_too_long(well, rest) {
      any longest: Span {
        @is_longest_stage(well, rest, longest) and @is_moved_from(well, longest, stage)
      }
    } else {
      stage.span == rest and not stage.is_unseated
    }
}

spec fn Job.is_safe(self, well: Well, stage: Stage) -> Bool {
  stage.pumping.is_right_for(well, stage.span, @pipe, @cement)
    and well.is_measured(Span { top: stage.pumping.top_pipe_in, bottom: stage.span.bottom })
    and if @max_column is some(limit) { stage.span.bottom - stage.pumping.top_pipe_in <= limit }
}

// Whether the span's column would be longer than the limit, if it were one stage.
spec fn Job.is_too_long(self, well: Well, span: Span) -> Bool {
  @max_column is some(limit)
    and limit < span.bottom
    and would_rise_above(well, span, @pipe, @cement, span.bottom - limit)
}

// Whether the smallest batch is more than the longest column above this depth holds, with the pipe
// in. A column that would reach the surface overflows instead.
pub spec fn Job.is_batch_too_long(self, well: Well, bottom: Depth) -> Bool {
  steel = @pipe.outside.units * @pipe.outside.units - @pipe.inside.units * @pipe.inside.units
  @cement.min_batch is some(least)
    and @max_column is some(limit)
    and limit < bottom
    and @cement.slurry_of(least) > well.holds(bottom - limit, bottom) - steel * limit.units
}

spec fn Job.can_end_at(self, well: Well, rest: Span, joint: Depth) -> Bool {
  rest.top + @placing.seat <= joint <= rest.bottom - @placing.seat
    and not @is_too_long(well, Span { top: joint, bottom: rest.bottom })
}

spec fn Job.is_longest_stage(self, well: Well, rest: Span, span: Span) -> Bool {
  span.bottom == rest.bottom and @can_end_at(well, rest, span.top) and every other: Depth {
    if @can_end_at(well, rest, other) { span.top <= other }
  }
}

// Whether the joint moved to its nearest seat, or else has none, and stayed and was marked.
spec fn Job.is_moved_from(self, well: Well, longest: Span, stage: Stage) -> Bool {
  joint = stage.span.top
  (if stage.is_unseated {
    joint == longest.top
  } else {
    @placing.can_seat_joint(well, longest, joint)
  })
    and every other: Depth {
      if @placing.can_seat_joint(well, longest, other) { not stage.is_unseated and joint <= other }
    }
}

// Whether the cement for all of `rest` would rise into this gap, less than the limit above its
// bottom.
spec fn Job.meets_gap(self, well: Well, rest: Span, gap: Span) -> Bool {
  well.is_gap(gap)
    and gap.bottom <= rest.top
    and would_rise_above(well, rest, @pipe, @cement, gap.bottom)
    and if @max_column is some(limit) { rest.bottom - gap.bottom < limit }
}

spec fn Job.meets_no_gap(self, well: Well, rest: Span) -> Bool {
  every gap: Span { not @meets_gap(well, rest, gap) }
}

// A stage's cement stands no higher than the cement for all that's left would, so it stays out of
// the near gaps. The limit keeps it out of the others.
proof fn stage_is_safe(job: Job, well: Well, rest: Span, stage: Stage) {
  require rest.bottom <= well.total_depth, well.is_clear(job.pipe.outside, rest.bottom)
  require well.is_measured(rest), job.meets_no_gap(well, rest)
  require rest.top <= stage.span.top, stage.span.bottom == rest.bottom
  require stage.pumping.is_right_for(well, stage.span, job.pipe, job.cement)
  require not job.is_too_long(well, stage.span)
  claim job.is_safe(well, stage)

  rises_to_its_top(stage.pumping, well, stage.span, job.pipe, job.cement, job.ceiling(rest.bottom))
  prove every depth: Depth {
    if stage.pumping.top_pipe_in < depth {
      would_rise_above(well, rest, job.pipe, job.cement, depth)
    }
  } by {
    rises_to_its_top(stage.pumping, well, stage.span, job.pipe, job.cement, depth)
    longer_plugs_rise_too(well, stage.span, job.pipe, job.cement, depth, rest.top)
  }
}

// Each stage takes up at least 0.01 ft, so there can't be enough of them to overflow their total.
proof fn total_fits(bottom: Depth, stages: [Stage]) {
  require go_up_from(bottom, stages)
  claim 0 <= stages.sum(stage => stage.pumping.sacks) <= Int.max_value()

  prove every i in 0..stages.size { stages[i].span.top.units < bottom.units - i }
}
