// Decides whether one plug can be set, and fills in its row of the table.

import ./cement { Cement }
import ./placing { Placing }
import ./pumping { Pipe, Pumping, balance }
import ./units { Depth, Span }
import ./well { Well }

pub data Job { pipe: Pipe, cement: Cement, placing: Placing }

pub type Refusal =
  // The long unmeasured stretches that the plug crosses, or else the one that its cement rises
  // into.
  | unmeasured(List<Span>)
  // The depth at which the hole is first no wider than the work pipe.
  | too_tight(Depth)
  // The depths in which one of the plug's ends found no seat.
  | no_seat(Span)

Refusal is Shown {
  fn text(self) -> Text {
    match self {
      :unmeasured(gaps) =>
        "the hole is unmeasured from {gaps.map(gap => "{gap}").join(" and from ")}"
      :too_tight(depth) => "the work pipe can't pass {depth} ft"
      :no_seat(span) => "there's too little sound rock to seat an end from {span}"
    }
  }
}

// Returns the reason in words, with its depths. Free it when you're done.
export fn Refusal.message(self) -> Text { "{self}" }

pub type Outcome = planned(Pumping) | refused(Refusal)
pub data Row { plug: Span, outcome: Outcome }

// `clear_depth` is how deep the pipe can be run. Finding it reads the whole log, so a plan does
// that once.
pub fn Job.row_for(self, well: Well, clear_depth: Depth, plug: Span) -> Row {
  require plug.bottom <= well.total_depth
  proved require (plug.bottom <= clear_depth) == well.is_clear(@pipe.outside, plug.bottom)
  claim result.plug == plug and @is_right(well, result)

  crossed = well.gaps_in(plug)
  if not crossed.is_empty() { return refuse(plug, :unmeasured(crossed)) }
  if plug.bottom > clear_depth { return refuse(plug, :too_tight(clear_depth)) }
  if @placing.missing_seat(well, plug) is some(searched) { return refuse(plug, :no_seat(searched)) }

  pumping = balance(well, plug, @pipe, @cement)

  // Nobody knows how far cement gets once it's in a gap, so only the first that it meets is named.
  column = Span { top: pumping.top_pipe_in, bottom: plug.bottom }
  if well.gaps_in(column).last() is some(gap) { return refuse(plug, :unmeasured([gap])) }

  Row { plug, outcome: :planned(pumping) }
}

fn refuse(plug: Span, take reason: Refusal) -> Row { Row { plug, outcome: :refused(reason) } }

// Returns the shallowest depth that the row takes up once its cement is set.
pub fn Row.highest(self) -> Depth {
  if @outcome is :planned(pumping) { pumping.top_pipe_out } else { @plug.top }
}

// Whether the row is a safe plug, or else is refused for a reason that's true.
pub spec fn Job.is_right(self, well: Well, row: Row) -> Bool {
  plug = row.plug
  match row.outcome {
    :planned(pumping) => {
      pumping.is_right_for(well, plug, @pipe, @cement)
        and well.is_measured(Span { top: pumping.top_pipe_in, bottom: plug.bottom })
        and well.is_clear(@pipe.outside, plug.bottom)
        and @placing.is_seated(well, plug)
    }
    :refused(:unmeasured(gaps)) if not well.is_measured(plug) => well.are_gaps_in(gaps, plug)
    :refused(:unmeasured(gaps)) => {
      gaps.size == 1 and well.is_gap(gaps[0]) and any pumping: Pumping {
        pumping.is_right_for(well, plug, @pipe, @cement)
          and gaps[0].overlaps(Span { top: pumping.top_pipe_in, bottom: plug.bottom })
      }
    }
    :refused(:too_tight(_)) =>
      well.is_measured(plug) and not well.is_clear(@pipe.outside, plug.bottom)
    :refused(:no_seat(_)) => well.is_measured(plug) and not @placing.is_seated(well, plug)
  }
}
