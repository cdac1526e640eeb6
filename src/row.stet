// Decides whether one plug can be set, and fills in its row of the table.

part staging

import ./cement { Cement }
import ./placing { Placing }
import ./pumping {
  Pipe, Pumping, balance, holds_the_steel, longer_plugs_rise_too, rises_above, rises_to_its_top,
  slurry_rises_above, would_rise_above,
}
import ./units { Depth, Feet, Length, Span }
import ./well { Well }

pub data Job {
  pipe: Pipe,
  cement: Cement,
  placing: Placing,
  // The longest column of cement that the pipe may stand in. Without it, every plug is one stage.
  max_column: Length? = none,
}

pub type Refusal =
  // The unmeasured stretches that the plug crosses, or else the one that its cement rises
  // into.
  | unmeasured(List<Span>)
  // The depth at which the hole is first no wider than the work pipe.
  | too_tight(Depth)
  // The depths in which one of the plug's ends found no seat.
  | no_seat(Span)
  // The bottom of a stage that can't keep within `max_column` and have a seat's length of plug on
  // each side of its joint, though `min_batch` alone wouldn't stand too long.
  | cannot_stage(Depth)
  // The bottom of a stage from which `min_batch` alone would stand longer than `max_column`.
  | batch_too_long(Depth)

Refusal is Shown {
  fn text(self) -> Text {
    match self {
      :unmeasured(gaps) =>
        "the hole is unmeasured from {gaps.map(gap => "{gap}").join(" and from ")}"
      :too_tight(depth) => "the work pipe can't pass {depth} ft"
      :no_seat(span) => "there's too little sound rock or casing to seat an end from {span}"
      :cannot_stage(depth) => "the plug can't be staged within the longest column from {depth} ft"
      :batch_too_long(depth) =>
        "the smallest batch alone would stand longer than the longest column from {depth} ft"
    }
  }
}

// Returns the reason in words, with its depths. Free it when you're done.
export fn Refusal.message(self) -> Text { "{self}" }

pub type Outcome = planned(Schedule) | refused(Refusal)
pub data Row { plug: Span, outcome: Outcome }

// `clear_depth` is how deep the pipe can be run. Finding it reads the whole log, so a plan does
// that once. `settled` has the stages that are known from a shorter plug with the same bottom.
pub fn Job.row_for(
  self,
  well: Well,
  clear_depth: Depth,
  plug: Span,
  take settled: Schedule = Schedule {},
) -> Row {
  require plug.bottom <= well.total_depth
  proved require (plug.bottom <= clear_depth) == well.is_clear(@pipe.outside, plug.bottom)
  proved require plug.bottom <= clear_depth or well.is_first_tight_spot(@pipe.outside, clear_depth)
  proved require @is_start_of(well, plug, settled)
  claim result.plug == plug and @is_right(well, result)

  crossed = well.gaps_in(plug)
  if not crossed.is_empty() { return refuse(plug, :unmeasured(crossed)) }
  if plug.bottom > clear_depth { return refuse(plug, :too_tight(clear_depth)) }
  if @placing.missing_seat(well, plug) is some(searched) { return refuse(plug, :no_seat(searched)) }

  schedule = @stage_plug(well, plug, settled) catch reason { return refuse(plug, reason) }
  Row { plug, outcome: :planned(schedule) }
}

fn refuse(plug: Span, take reason: Refusal) -> Row { Row { plug, outcome: :refused(reason) } }

// Returns the shallowest depth that the row takes up once its cement is set. Only the last stage's
// spare cement stays in the hole.
pub fn Row.highest(self) -> Depth { @stages().last()?.pumping.top_pipe_out else @plug.top }

// A refused row has none.
pub fn Row.stages(self) -> [Stage] {
  // The plan's claims about every stage go through this, so it mustn't leave one out.
  claim if @outcome is :planned(schedule) { result == schedule.stages } else { result.is_empty() }

  if @outcome is :planned(schedule) { schedule.stages } else { [] }
}

// The rest of this file is the terms that the claims use.

// Whether the row is a safe plug, or else is refused for the first reason that's true, and names
// the right depths.
pub spec fn Job.is_right(self, well: Well, row: Row) -> Bool {
  plug = row.plug
  is_measured = well.is_measured(plug)
  is_clear = well.is_clear(@pipe.outside, plug.bottom)
  is_seated = @placing.is_seated(well, plug)

  match row.outcome {
    :planned(schedule) =>
      is_measured and is_clear and is_seated and @is_whole_of(well, plug, schedule)
    :refused(:unmeasured(gaps)) if not is_measured => well.are_gaps_in(gaps, plug)
    :refused(:too_tight(depth)) =>
      is_measured and depth < plug.bottom and well.is_first_tight_spot(@pipe.outside, depth)
    :refused(:no_seat(searched)) =>
      is_measured and is_clear and @placing.is_around_unseated_end(well, plug, searched)
    :refused(reason) =>
      is_measured and is_clear and is_seated and @stops_staging(well, plug, reason)
  }
}
