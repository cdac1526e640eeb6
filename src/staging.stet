// Splits a plug into stages. The crew pumps one, pulls up to its top, circulates the spare cement
// out, and pumps the next from there.

part of row

pub data Stage {
  span: Span,
  pumping: Pumping,
  // Whether its top is a joint that found no seat. If so, tag the cement before going on.
  is_unseated: Bool,
}

// There's no total of water, since a crew might pump it in one go.
pub data Schedule {
  // The total for all the stages.
  sacks: Int = 0,
  // Deepest first, which is the order that they're pumped in. A row has at least one.
  stages: List<Stage> = [],
}

// The plug has to be in measured hole that the pipe can reach. `schedule` has any of its first
// stages that are already known.
fn Job.finish(self, well: Well, plug: Span, take schedule: Schedule) -> Schedule fails Refusal {
  require plug.bottom <= well.total_depth

  var bottom = schedule.stages.last()?.span.top else plug.bottom
  while bottom > plug.top {
    decreases bottom.units

    stage = @next_stage(well, Span { top: plug.top, bottom })
    schedule.stages.push(stage)
    schedule.sacks += stage.pumping.sacks
    bottom = stage.span.top
  }

  schedule
}

// Returns the stages that would come out the same, if the row's plug grew upward and was staged
// afresh. Those are the ones whose longest column can't come within a seat of its top.
pub fn Job.settled_stages(self, take row: Row) -> Schedule {
  :planned(planned) = take row.outcome else return Schedule {}
  var schedule = planned
  while schedule.stages.last() is some(last)
      and @ceiling(last.span.bottom) < row.plug.top + @placing.seat {
    decreases schedule.stages.size

    schedule.sacks -= last.pumping.sacks
    _ = schedule.stages.pop()
  }

  schedule
}

// Returns the deepest stage of `rest`, which is all that's left of a plug.
fn Job.next_stage(self, well: Well, rest: Span) -> Stage fails Refusal {
  require rest.bottom <= well.total_depth

  // Nobody knows how far cement gets once it's in a gap, so only the first that it meets is named.
  ceiling = @ceiling(rest.bottom)
  if well.last_gap_in(Span { top: ceiling, bottom: rest.bottom }) is some(gap)
      and rises_above(well, rest, @pipe, @cement, gap.bottom) {
    fail :unmeasured([gap])
  }

  var span = rest, is_unseated = false
  if rises_above(well, rest, @pipe, @cement, ceiling) {
    span.top = @highest_joint(well, rest) else fail :cannot_stage(rest.bottom)
    if @placing.seat_joint(well, span) is some(joint) {
      span.top = joint
    } else {
      is_unseated = true
    }
  }

  Stage { span, pumping: balance(well, span, @pipe, @cement), is_unseated }
}

// Returns the shallowest depth that cement may stand at, with the pipe's end at `bottom`.
fn Job.ceiling(self, bottom: Depth) -> Depth {
  if @max_column is some(limit) { max(bottom - limit, 0) } else { 0 }
}

// Returns the shallowest depth that keeps the column within the limit, and has a seat's length of
// the plug on each side.
fn Job.highest_joint(self, well: Well, rest: Span) -> Depth? {
  require rest.bottom <= well.total_depth

  ceiling = @ceiling(rest.bottom)
  highest = max(rest.top + @placing.seat, ceiling)
  lowest = rest.bottom - @placing.seat
  if highest > lowest { return none }

  shift = ((lowest - highest).units + 1).partition_point(down => {
    span = Span { top: highest + Feet.units(down), bottom: rest.bottom }
    rises_above(well, span, @pipe, @cement, ceiling)
  })

  joint = highest + Feet.units(shift)
  if joint <= lowest { joint } else { none }
}
