// The owner's worked cases for the smallest batch, and others where it meets the older rules.

import ../plugs { plan }
import ../src/cement { Cement, MinBatch }
import ../src/placing { Zone }
import ../src/pumping { Pumping }
import ../src/row { Job, Row }
import ../src/sample { span, usual_job, zone }
import ../src/units { Barrels, Depth, Length, Span }
import ../src/well { Well }
import ./cased_well { refused, well_with }

const thin_zone = Zone { top: 1500, bottom: 1510 }
const thick_zone = Zone { top: 1050, bottom: 1150 }
const surface_zone = Zone { top: 0, bottom: 10 }

fn job_with(min_batch: MinBatch?, max_column: Length? = none) -> Job {
  Job {
    ..usual_job,
    cement: Cement { sack_yield: 1.18, excess_percent: 20, min_batch },
    max_column,
  }
}

fn row_for(well: Well, zone: Zone, min_batch: MinBatch?, max_column: Length? = none) -> Row {
  [row] = plan(well, job_with(min_batch, max_column), [zone]) else panic("one zone has one row")
  row
}

// The tops are with the pipe in, and then out.
fn pumped(
  sacks: Int,
  added_sacks: Int,
  slurry: Barrels,
  tops: (Depth, Depth),
  water: Barrels,
  top_up: Barrels = 0,
) -> Pumping {
  Pumping { sacks, added_sacks, slurry, top_pipe_in: tops.0, top_pipe_out: tops.1, water, top_up }
}

fn stages_of(row: Row) -> List<(Span, Pumping)> {
  row.stages().map(stage => (stage.span, stage.pumping))
}

fn sacks_and_added(row: Row) -> List<(Int, Int)> {
  row.stages().map(stage => (stage.pumping.sacks, stage.pumping.added_sacks))
}

fn total_of(row: Row) -> Int? {
  if row.outcome is :planned(schedule) { schedule.sacks } else { none }
}

fn reason_of(row: Row) -> Text? {
  if row.outcome is :refused(reason) { reason.message() } else { none }
}

test "a short plug is raised to the smallest batch, and all of it is pumped" {
  row = row_for(well_with([]), thin_zone, 50)
  expect stages_of(row) == [(span(1450, 1560), pumped(50, 12, 10.51, (1378.82, 1385.56), 7.98))]
  expect total_of(row) == 50
}

test "a plug that already has the smallest batch isn't raised" {
  expect stages_of(row_for(well_with([]), thin_zone, each(none, 1, 38)))
    == [(span(1450, 1560), pumped(38, 0, 7.99, (1422.31, 1427.43), 8.23))]
}

test "a plug that's one sack short of the smallest batch gets just that sack" {
  expect stages_of(row_for(well_with([]), thin_zone, 39))
    == [(span(1450, 1560), pumped(39, 1, 8.20, (1418.68, 1423.94), 8.21))]
}

test "a small last stage is raised, and the row's total counts it" {
  zones = [zone(700, 810), zone(950, 1850)]
  [row] = plan(well_with([]), job_with(25, 500), zones) else panic("they merge")
  expect sacks_and_added(row) == [(137, 0), (137, 0), (141, 0), (25, 7)]
  expect stages_of(row)[3] == (span(650, 699.29), pumped(25, 7, 5.25, (613.78, 616.79), 3.55))
  expect total_of(row) == 440
}

test "a raised plug at the surface has a larger top-up" {
  expect stages_of(row_for(well_with([]), surface_zone, 25))
    == [(span(0, 60), pumped(25, 3, 5.25, (0, 0), 0, top_up: 1.57))]
}

test "each row is raised or refused by itself" {
  zones = [zone(400, 410), thick_zone, thin_zone]
  rows = plan(well_with([(1481, 1519, 0)]), job_with(50), zones)
  [deep, middle, shallow] = rows else panic("they aren't merged")
  expect deep == refused(1450, 1560, :unmeasured([span(1480, 1520)]))
  expect middle.plug == span(1000, 1200) and sacks_and_added(middle) == [(69, 0)]
  expect stages_of(shallow) == [(span(350, 460), pumped(50, 9, 10.51, (288.98, 295), 1.67))]
}

test "the smallest batch goes from 1 to 1,000 sacks" {
  expect stages_of(row_for(well_with([]), surface_zone, 1000))
    == [(span(0, 60), pumped(1000, 978, 210.17, (0, 0), 0, top_up: 206.48))]
  expect MinBatch.of(each(-1, 0, 1001)) is none
}

test "a lower stage is raised too, and the joints stay where they were" {
  well = well_with([])
  row = row_for(well, thick_zone, 11, 40)
  expect sacks_and_added(row) == [(11, 0), (11, 0), (11, 0), (11, 0), (11, 0), (11, 4), (11, 4)]
  expect row.stages().map(stage => stage.span)
    == row_for(well, thick_zone, none, 40).stages().map(stage => stage.span)
}

test "a plug is refused if the smallest batch would stand longer than the limit" {
  // With the pipe in, 50 sacks stand from 1560 up to 1378.82 ft.
  well = well_with([])
  expect row_for(well, thin_zone, 50, 181.18) == row_for(well, thin_zone, 50)
  expect row_for(well, thin_zone, 50, 181.17) == refused(1450, 1560, :batch_too_long(1560))
  expect total_of(row_for(well, thin_zone, 49, 181.17)) == 49
}

test "a batch that's only too long in narrower hole names that stage's bottom" {
  well = well_with([(1100, 1300, 10.5)])
  joint = row_for(well, thick_zone, none, 120).stages()[0].span.top
  expect row_for(well, thick_zone, 40, 120) == refused(1000, 1200, :batch_too_long(joint))
}

test "a refusal says when the smallest batch alone would stand too long, and from where" {
  expect reason_of(row_for(well_with([]), thin_zone, 50, 181.17))
    == "the smallest batch alone would stand longer than the longest column from 1560.00 ft"

  row = row_for(well_with([(1400, 1600, 11)]), zone(1300, 1510), 50, 170)
  expect row.plug == span(1250, 1560)
  expect reason_of(row)
    == "the smallest batch alone would stand longer than the longest column from 1294.03 ft"
}

test "the smallest batch is blamed only if it stands too long, even where no batch would do" {
  well = well_with([])
  expect reason_of(row_for(well, thin_zone, 6, 20))
    == "the smallest batch alone would stand longer than the longest column from 1560.00 ft"
  expect reason_of(row_for(well, thin_zone, each(none, 5), 20))
    == "the plug can't be staged within the longest column from 1560.00 ft"
}

test "a gap comes before a smallest batch that stands too long, if it's within the limit" {
  well = well_with([(1381, 1399, 0)])
  expect reason_of(row_for(well, thin_zone, 50, 160.01))
    == "the hole is unmeasured from 1380.00 to 1400.00 ft"
  expect reason_of(row_for(well, thin_zone, 50, 160))
    == "the smallest batch alone would stand longer than the longest column from 1560.00 ft"
}

test "a plug is refused if its added sacks would rise into a gap" {
  // With the pipe in, 44 sacks stand just below 1400 ft.
  (well, limit) = (well_with([(1381, 1399, 0)]), each(none, some(Length(500))))
  expect total_of(row_for(well, thin_zone, 44, limit)) == 44
  expect row_for(well, thin_zone, 45, limit) == refused(1450, 1560, :unmeasured([span(1380, 1400)]))
}

test "a plug is merged with one that its added sacks would reach, and may then need none" {
  // The lower plug's 50 sacks set at 1385.56 ft.
  (well, reached) = (well_with([]), zone(1300, 1335.56))
  expect plan(well, job_with(50), [thin_zone, zone(1300, 1335.55)]).size == 2
  expect plan(well, job_with(none), [thin_zone, reached]).size == 2
  expect plan(well, job_with(50), [thin_zone, reached]) == [row_for(well, zone(1300, 1510), none)]
}
