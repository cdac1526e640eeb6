import ./sample { Change, open_well, span, usual_job }

// The plug is from 1000 to 1200 ft, and in even hole its cement rises to 991.99 ft with the pipe
// in.
fn refusal(changes: [Change]) -> Refusal? {
  well = open_well(changes)
  row = usual_job.row_for(well, well.clear_depth(usual_job.pipe.outside), span(1000, 1200))
  if row.outcome is :refused(reason) { reason } else { none }
}

test "a plug across a short gap is planned" { expect refusal([(1100, 1109, 0)]) is none }

test "a plug across long gaps is refused, and each is named whole" {
  reason = refusal([(500, 600, 0), (1100, 1110, 0), (1190, 1300, 0)]) else panic("it's refused")
  expect reason == :unmeasured([span(1099.5, 1110.5), span(1189.5, 1300.5)])
  expect "{reason}"
    == "the hole is unmeasured from 1099.50 to 1110.50 ft and from 1189.50 to 1300.50 ft"
}

test "long gaps that the cement doesn't reach don't matter" {
  expect refusal([(0, 991, 0), (1201, 2000, 0)]) is none
}

test "a plug is refused if its cement rises into a long gap, even only with the pipe in" {
  expect refusal([(950, 960, 0), (980, 992, 0)]) == :unmeasured([span(979.5, 992.5)])
}

test "only the first gap that the cement meets is named, however much cement there is" {
  well = open_well([(950, 960, 0), (980, 992, 0), (1100, 1150, 200)])
  job = Job { ..usual_job, cement: Cement { sack_yield: 1.15, excess_percent: 100 } }
  expect job.row_for(well, 2000, span(1000, 1200)).outcome
    == :refused(:unmeasured([span(979.5, 992.5)]))
}

test "a plug is refused if the pipe can't get to its bottom" {
  expect refusal([(300, 301, 2.875), (400, 401, 2)]) == :too_tight(300)
  expect refusal([(1199, 1200, 2)]) == :too_tight(1199)
  expect refusal([(300, 301, 2.876), (1200, 1201, 2)]) is none
  expect "{Refusal.too_tight(300)}" == "the work pipe can't pass 300.00 ft"
}

test "a plug is refused if an end is in washed-out rock" {
  expect refusal([(1019, 1020, 13)]) == :no_seat(span(900, 1020))
  expect refusal([(1180, 1181, 13)]) == :no_seat(span(1180, 1300))
  expect refusal([(1020, 1180, 13)]) is none
  expect Refusal.no_seat(span(900, 1020)).message()
    == "there's too little sound rock or casing to seat an end from 900.00 to 1020.00 ft"
}

test "a gap comes first, if the same stage can't be staged either" {
  // The plug is too short for a joint, and its column would be about 33 ft.
  (job, plug) = (Job { ..usual_job, max_column: 31 }, span(1000, 1030))
  expect job.row_for(open_well([]), 2000, plug).outcome == :refused(:cannot_stage(1030))
  expect job.row_for(open_well([(980, 999, 0)]), 2000, plug).outcome
    == :refused(:unmeasured([span(979.5, 999.5)]))
  expect Refusal.cannot_stage(1030).message()
    == "the plug can't be staged within the longest column from 1030.00 ft"
}
