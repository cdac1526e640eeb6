// The owner's worked cases for stages, and others at the edges of the same rules.

import ../plugs { plan }
import ../src/row { Row }
import ../src/sample { span, zone }
import ./worked {
  cased_well, job_with, joints, long_zone, medium_zone, plain_job, planned, plug_and_sacks, refused,
  row_for, sacks_of, stage, tops_of,
}

fn marks(row: Row) -> List<Bool> { row.stages().map(part => part.is_unseated) }

test "a long plug is set in three stages" {
  row = row_for(cased_well([]), long_zone, job_with(max_column: 500))
  expect row == planned([
    stage(span(1501.72, 1900), 137, 28.79, (1403.59, 1422.05), 8.12),
    stage(span(1103.44, 1501.72), 137, 28.79, (1005.31, 1023.77), 5.81),
    stage(span(900, 1103.44), 70, 14.71, (849.80, 859.23), 4.91),
  ])
  expect plug_and_sacks(row) == (span(900, 1900), 344)
}

test "with no limit, or the largest, it's one stage" {
  expect row_for(cased_well([]), long_zone, job_with(max_column: each(none, 100_000)))
    == planned([stage(span(900, 1900), 344, 72.30, (661.75, 705.32), 3.83)])
}

test "a column may equal the limit" {
  expect row_for(cased_well([]), medium_zone, job_with(max_column: 250.02))
    == planned([stage(span(1000, 1200), 69, 14.50, (949.98, 959.28), 5.49)])
}

test "a joint leaves a seat's length of plug above it" {
  row = row_for(cased_well([]), medium_zone, job_with(max_column: 250.01))
  expect row.stages().map(part => (part.span, part.pumping.sacks, part.pumping.water))
    == [(span(1020, 1200), 62, 5.64), (span(1000, 1020), 7, 5.75)]
}

test "a joint moves down below a washout" {
  row = row_for(cased_well([(1450, 1520, 12)]), long_zone, job_with(max_column: 500))
  expect joints(row) == [1520.50, 1137.59] and sacks_of(row) == [131, 164, 82]
  expect marks(row) == [false, false, false]
}

test "a joint with no seat within reach stays, and the stage below it is marked" {
  row = row_for(cased_well([(1450, 1600, 12)]), long_zone, job_with(max_column: 500))
  expect joints(row) == [1485.35, 1093.76] and sacks_of(row) == [195, 151, 67]
  expect marks(row) == [true, false, false]
}

test "a last stage at the surface needs no water, and is topped up" {
  [first, last] = row_for(cased_well([]), zone(0, 850), job_with(max_column: 500)).stages()
    else panic("there are two")
  expect first == stage(span(498.60, 900), 144, 30.26, (401.87, 419.39), 2.32)
  expect last.span == span(0, 498.60) and last.pumping.sacks == 182 and tops_of(last) == (0, 0)
  expect last.pumping.water == 0 and last.pumping.top_up == 7.61
}

test "only the last stage's spare cement can reach the next plug" {
  (well, zones) = (cased_well([]), [long_zone, zone(700, 750)])
  [lower, upper] = plan(well, job_with(max_column: 500), zones) else panic("they aren't merged")
  expect lower == row_for(well, long_zone, job_with(max_column: 500))
  expect upper.plug == span(650, 800) and sacks_of(upper) == [55]
  expect plan(well, plain_job, zones) is [merged] and merged.plug == span(650, 1900)

  // The last stage's cement sets at 859.23 ft.
  expect plan(well, job_with(max_column: 500), [long_zone, zone(700, 809.22)]).size == 2
  expect plan(well, job_with(max_column: 500), [long_zone, zone(700, 809.23)]).size == 1
}

test "spare cement that's circulated out merges nothing, even if it stood in the next plug" {
  rows = plan(cased_well([]), job_with(max_column: 250.01), [medium_zone, zone(900, 940)])
  expect rows.map(row => row.plug) == [span(1000, 1200), span(850, 990)]
  expect rows[0].stages()[0].pumping.top_pipe_out < 990
}

test "a merged plug is staged afresh" {
  [row] = plan(cased_well([]), job_with(max_column: 500), [long_zone, zone(700, 810)])
    else panic("they merge")
  expect row.plug == span(650, 1900)
  expect joints(row) == [1501.72, 1103.44, 699.29] and sacks_of(row) == [137, 137, 141, 18]
}

test "a joint that was held down by a plug's top isn't kept once that plug is merged" {
  well = cased_well([])
  rows = plan(well, job_with(max_column: 250.01), [medium_zone, zone(900, 949)])
  expect rows == [row_for(well, zone(900, 1150), job_with(max_column: 250.01))]
    and joints(rows[0])[0] < 1020
}

test "a gap that only one long stage would rise into doesn't refuse a staged plug" {
  well = cased_well([(821, 839, 0)])
  expect row_for(well, long_zone, job_with(max_column: 500))
    == row_for(cased_well([]), long_zone, job_with(max_column: 500))
  expect row_for(well, long_zone) == refused(900, 1900, :unmeasured([span(820, 840)]))
}

test "a gap that the last stage would rise into refuses the whole plug" {
  expect row_for(cased_well([(821, 869, 0)]), long_zone, job_with(max_column: each(none, 500)))
    == refused(900, 1900, :unmeasured([span(820, 870)]))
}

test "a gap counts for a stage only if it's less than the limit above its bottom" {
  well = cased_well([(951, 969, 0)])
  expect row_for(well, medium_zone, job_with(max_column: 230)).stages().size == 2
  expect row_for(well, medium_zone, job_with(max_column: 230.01))
    == refused(1000, 1200, :unmeasured([span(950, 970)]))
}

test "a limit that's too low refuses the plug, and names the stage's bottom" {
  well = cased_well([])
  expect row_for(well, medium_zone, job_with(max_column: each(0.01, 25)))
    == refused(1000, 1200, :cannot_stage(1200))
  expect row_for(well, medium_zone, job_with(max_column: 26))
    == refused(1000, 1200, :cannot_stage(1037.20))

  row = row_for(well, medium_zone, job_with(max_column: 40))
  expect sacks_of(row) == [11, 11, 11, 11, 11, 7, 7] and joints(row).last() == 1020
}

test "an earlier stage that can't be set comes before a later one's gap" {
  well = cased_well([(981, 999, 0)])
  expect row_for(well, medium_zone, job_with(max_column: 25)).outcome
    == :refused(:cannot_stage(1200))
  expect row_for(well, medium_zone, job_with(max_column: 40)).outcome
    == :refused(:unmeasured([span(980, 1000)]))
}

test "the plug's own reasons come before any stage's" {
  expect row_for(cased_well([(1051, 1059, 0)]), medium_zone, job_with(max_column: 25)).outcome
    == :refused(:unmeasured([span(1050, 1060)]))
  expect row_for(cased_well([(900, 900, 2)]), medium_zone, job_with(max_column: 25)).outcome
    == :refused(:too_tight(899.5))
  expect row_for(cased_well([(850, 1050, 12)]), medium_zone, job_with(max_column: 25)).outcome
    == :refused(:no_seat(span(900, 1020)))
}

test "unmeasured casing stops the pipe only if it was given as too narrow" {
  wide = cased_well([(0, 799, 0), (400, 400, 20)])
  expect sacks_of(row_for(wide, medium_zone, job_with(max_column: 500))) == [69]

  narrow = cased_well([(0, 799, 0), (400, 400, 20)], inside: 2.5)
  expect row_for(narrow, medium_zone, job_with(max_column: 500))
    == refused(1000, 1200, :too_tight(0))
}
