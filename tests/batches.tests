// The owner's worked cases for the smallest batch, and others where it meets the older rules.

import ../plugs { plan }
import ../src/cement { MinBatch }
import ../src/row { Row }
import ../src/sample { span, zone }
import ../src/units { Length }
import ./worked {
  cased_well, job_with, medium_zone, plain_job, planned, plug_and_sacks, refused, row_for, stage,
  thin_zone, total_of,
}

const surface_zone = zone(0, 10)

fn sacks_and_added(row: Row) -> List<(Int, Int)> {
  row.stages().map(part => (part.pumping.sacks, part.pumping.added_sacks))
}

fn reason_of(row: Row) -> Text? {
  if row.outcome is :refused(reason) { reason.message() } else { none }
}

test "a short plug is raised to the smallest batch, and all of it is pumped" {
  row = row_for(cased_well([]), thin_zone, job_with(min_batch: 50))
  expect row
    == planned([stage(span(1450, 1560), 50, 10.51, (1378.82, 1385.56), 7.98, added_sacks: 12)])
  expect total_of(row) == 50
}

test "a plug that already has the smallest batch isn't raised" {
  expect row_for(cased_well([]), thin_zone, job_with(min_batch: each(none, 1, 38)))
    == planned([stage(span(1450, 1560), 38, 7.99, (1422.31, 1427.43), 8.23)])
}

test "a plug that's one sack short of the smallest batch gets just that sack" {
  expect row_for(cased_well([]), thin_zone, job_with(min_batch: 39))
    == planned([stage(span(1450, 1560), 39, 8.20, (1418.68, 1423.94), 8.21, added_sacks: 1)])
}

test "a small last stage is raised, and the row's total counts it" {
  zones = [zone(700, 810), zone(950, 1850)]
  [row] =
    plan(cased_well([]), job_with(min_batch: 25, max_column: 500), zones) else panic("they merge")
  expect sacks_and_added(row) == [(137, 0), (137, 0), (141, 0), (25, 7)]
  expect row.stages()[3]
    == stage(span(650, 699.29), 25, 5.25, (613.78, 616.79), 3.55, added_sacks: 7)
  expect total_of(row) == 440
}

test "a raised plug at the surface has a larger top-up" {
  expect row_for(cased_well([]), surface_zone, job_with(min_batch: 25))
    == planned([stage(span(0, 60), 25, 5.25, (0, 0), 0, added_sacks: 3, top_up: 1.57)])
}

test "each row is raised or refused by itself" {
  zones = [zone(400, 410), medium_zone, thin_zone]
  rows = plan(cased_well([(1481, 1519, 0)]), job_with(min_batch: 50), zones)
  [deep, middle, shallow] = rows else panic("they aren't merged")
  expect deep == refused(1450, 1560, :unmeasured([span(1480, 1520)]))
  expect middle.plug == span(1000, 1200) and sacks_and_added(middle) == [(69, 0)]
  expect shallow == planned([stage(span(350, 460), 50, 10.51, (288.98, 295), 1.67, added_sacks: 9)])
}

test "the smallest batch goes from 1 to 1,000 sacks" {
  expect row_for(cased_well([]), surface_zone, job_with(min_batch: 1000))
    == planned([stage(span(0, 60), 1000, 210.17, (0, 0), 0, added_sacks: 978, top_up: 206.48)])
  expect MinBatch.of(each(-1, 0, 1001)) is none
}

test "a lower stage is raised too, and the joints stay where they were" {
  well = cased_well([])
  row = row_for(well, medium_zone, job_with(min_batch: 11, max_column: 40))
  expect sacks_and_added(row) == [(11, 0), (11, 0), (11, 0), (11, 0), (11, 0), (11, 4), (11, 4)]
  expect row.stages().map(part => part.span)
    == row_for(well, medium_zone, job_with(max_column: 40)).stages().map(part => part.span)
}

test "a plug is refused if the smallest batch would stand longer than the limit" {
  // With the pipe in, 50 sacks stand from 1560 up to 1378.82 ft.
  well = cased_well([])
  expect row_for(well, thin_zone, job_with(min_batch: 50, max_column: 181.18))
    == row_for(well, thin_zone, job_with(min_batch: 50))
  expect row_for(well, thin_zone, job_with(min_batch: 50, max_column: 181.17))
    == refused(1450, 1560, :batch_too_long(1560))
  expect total_of(row_for(well, thin_zone, job_with(min_batch: 49, max_column: 181.17))) == 49
}

test "a batch that's only too long in narrower hole names that stage's bottom" {
  well = cased_well([(1100, 1300, 10.5)])
  joint = row_for(well, medium_zone, job_with(max_column: 120)).stages()[0].span.top
  expect row_for(well, medium_zone, job_with(min_batch: 40, max_column: 120))
    == refused(1000, 1200, :batch_too_long(joint))
}

test "a refusal says when the smallest batch alone would stand too long, and from where" {
  expect reason_of(row_for(cased_well([]), thin_zone, job_with(min_batch: 50, max_column: 181.17)))
    == "the smallest batch alone would stand longer than the longest column from 1560.00 ft"

  row = row_for(
    cased_well([(1400, 1600, 11)]),
    zone(1300, 1510),
    job_with(min_batch: 50, max_column: 170),
  )
  expect row.plug == span(1250, 1560)
  expect reason_of(row)
    == "the smallest batch alone would stand longer than the longest column from 1294.03 ft"
}

test "the smallest batch is blamed only if it stands too long, even where no batch would do" {
  well = cased_well([])
  expect reason_of(row_for(well, thin_zone, job_with(min_batch: 6, max_column: 20)))
    == "the smallest batch alone would stand longer than the longest column from 1560.00 ft"
  expect reason_of(row_for(well, thin_zone, job_with(min_batch: each(none, 5), max_column: 20)))
    == "the plug can't be staged within the longest column from 1560.00 ft"
}

test "a gap comes before a smallest batch that stands too long, if it's within the limit" {
  well = cased_well([(1381, 1399, 0)])
  expect reason_of(row_for(well, thin_zone, job_with(min_batch: 50, max_column: 160.01)))
    == "the hole is unmeasured from 1380.00 to 1400.00 ft"
  expect reason_of(row_for(well, thin_zone, job_with(min_batch: 50, max_column: 160)))
    == "the smallest batch alone would stand longer than the longest column from 1560.00 ft"
}

test "a plug is refused if its added sacks would rise into a gap" {
  // With the pipe in, 44 sacks stand just below 1400 ft.
  (well, limit) = (cased_well([(1381, 1399, 0)]), each(none, some(Length(500))))
  expect total_of(row_for(well, thin_zone, job_with(min_batch: 44, max_column: limit))) == 44
  expect row_for(well, thin_zone, job_with(min_batch: 45, max_column: limit))
    == refused(1450, 1560, :unmeasured([span(1380, 1400)]))
}

test "a plug is merged with one that its added sacks would reach, and may then need none" {
  // The lower plug's 50 sacks set at 1385.56 ft.
  (well, reached) = (cased_well([]), zone(1300, 1335.56))
  expect plan(well, job_with(min_batch: 50), [thin_zone, zone(1300, 1335.55)]).size == 2
  expect plan(well, plain_job, [thin_zone, reached]).size == 2
  expect plan(well, job_with(min_batch: 50), [thin_zone, reached])
    == [row_for(well, zone(1300, 1510))]
}

test "a plug is merged with one that its added sacks would reach, even if that one is refused" {
  (well, zones) = (cased_well([(1291, 1309, 0)]), [thin_zone, zone(1330, 1340)])
  [deep, shallow] = plan(well, plain_job, zones) else panic("they aren't merged")
  expect plug_and_sacks(deep) == (span(1450, 1560), 38)
  expect shallow == refused(1270, 1390, :unmeasured([span(1290, 1310)]))
  expect plan(well, job_with(min_batch: 50), zones)
    == [refused(1270, 1560, :unmeasured([span(1290, 1310)]))]
}
