// Tests what only a caller in C can see: bad arguments, threads, and the largest logs and their speed.
#include <pthread.h>
#include <stdio.h>
#include <stdlib.h>
#include <string.h>
#include <time.h>
#include "plugs.h"

#define EXPECT(condition) \
  do { if (!(condition)) { fprintf(stderr, "tests.c:%d: failed: %s\n", __LINE__, #condition); exit(1); } } while (0)

enum { FOOT = 100, THREADS = 4 };

static const plugs_Hole usual_hole = {.total_depth = 2000 * FOOT, .washout_diameter = 12000, .max_gap = 1000 * FOOT};
static const plugs_Reading usual_log[] = {{0, 8500}, {500 * FOOT, -999250}, {1000 * FOOT, 8500}, {1500 * FOOT, 8500}};
static const plugs_Zone usual_zone = {.top = 1050 * FOOT, .bottom = 1150 * FOOT};
static const plugs_Job usual_job = {
  .pipe = {.outside = 2875, .inside = 2441},
  .cement = {.sack_yield = 1150, .excess_percent = 0},
  .placing = {.margin = 50 * FOOT, .seat = 20 * FOOT, .max_shift = 100 * FOOT},
};

static plugs_CasingOrNone cased_to(plugs_Decimal2 shoe, plugs_Decimal3 inside) {
  return (plugs_CasingOrNone){.is_some = true, .value = {.shoe = shoe, .inside = inside}};
}

static plugs_Decimal3OrNone given(plugs_Decimal3 diameter) {
  return (plugs_Decimal3OrNone){.is_some = true, .value = diameter};
}

static plugs_Job limited_to(plugs_Decimal2 max_column) {
  plugs_Job job = usual_job;
  job.max_column.is_some = true;
  job.max_column.value = max_column;
  return job;
}

static plugs_Job mixing_at_least(int64_t sacks) {
  plugs_Job job = usual_job;
  job.cement.min_batch.is_some = true;
  job.cement.min_batch.value = sacks;
  return job;
}

static plugs_Well build(plugs_Hole hole, const plugs_Reading *readings, size_t count) {
  plugs_WellOrBadLog well = plugs_Well_new(&hole, (plugs_ReadingSlice){readings, count});
  EXPECT(well.kind == plugs_WellOrBadLog_ok);
  return well.ok;
}

static plugs_RowList plan(const plugs_Well *well, plugs_Job job, const plugs_Zone *zones, size_t count) {
  plugs_RowListOrBadZone table = plugs_plan(well, &job, (plugs_ZoneSlice){zones, count});
  EXPECT(table.kind == plugs_RowListOrBadZone_ok);
  return table.ok;
}

static bool says(plugs_Text message, const char *words) {
  bool is_same = message.size == strlen(words) && memcmp(message.data, words, message.size) == 0;
  plugs_drop_Text(&message);
  return is_same;
}

static void expect_usual_plan(const plugs_Well *well) {
  plugs_RowList rows = plan(well, usual_job, &usual_zone, 1);
  EXPECT(rows.size == 1 && rows.data[0].outcome.kind == plugs_Outcome_planned);
  plugs_Schedule schedule = rows.data[0].outcome.planned;
  EXPECT(schedule.sacks == 69 && schedule.stages.size == 1);
  plugs_Pumping pumping = schedule.stages.data[0].pumping;
  EXPECT(pumping.sacks == 69 && pumping.top_pipe_in == 99199 && pumping.top_pipe_out == 99863 && pumping.water == 574);
  EXPECT(pumping.added_sacks == 0);
  plugs_drop_RowList(&rows);
}

static void test_failures_name_what_is_wrong(const plugs_Well *well) {
  plugs_Reading backward[] = {{200, 8500}, {100, 8500}};
  plugs_WellOrBadLog bad = plugs_Well_new(&usual_hole, (plugs_ReadingSlice){backward, 2});
  EXPECT(bad.kind == plugs_WellOrBadLog_failed && bad.failed.kind == plugs_BadLog_out_of_order);
  EXPECT(bad.failed.out_of_order == 1);
  EXPECT(says(plugs_BadLog_message(&bad.failed), "reading 2 isn't deeper than the one before it"));

  plugs_Zone deep = {.top = 0, .bottom = 2001 * FOOT};
  plugs_RowListOrBadZone table = plugs_plan(well, &usual_job, (plugs_ZoneSlice){&deep, 1});
  EXPECT(table.kind == plugs_RowListOrBadZone_failed);
  EXPECT(says(plugs_BadZone_message(&table.failed), "zone 1 goes below the total depth"));
}

static void test_a_bad_zone_is_named_whatever_its_numbers_are(const plugs_Well *well) {
  const struct { plugs_Zone zone; int fault; const char *words; } cases[] = {
    {{1510 * FOOT, 1500 * FOOT}, plugs_ZoneFault_top_not_above_bottom, "zone 2's top isn't above its bottom"},
    {{1500 * FOOT, 1500 * FOOT}, plugs_ZoneFault_top_not_above_bottom, "zone 2's top isn't above its bottom"},
    {{2500 * FOOT, -5 * FOOT}, plugs_ZoneFault_top_not_above_bottom, "zone 2's top isn't above its bottom"},
    {{INT64_MAX, INT64_MIN}, plugs_ZoneFault_top_not_above_bottom, "zone 2's top isn't above its bottom"},
    {{-5 * FOOT, 10 * FOOT}, plugs_ZoneFault_above_surface, "zone 2 starts above the surface"},
    {{-5 * FOOT, 2500 * FOOT}, plugs_ZoneFault_above_surface, "zone 2 starts above the surface"},
    {{INT64_MIN, INT64_MAX}, plugs_ZoneFault_above_surface, "zone 2 starts above the surface"},
    {{1990 * FOOT, 150000 * FOOT}, plugs_ZoneFault_below_total_depth, "zone 2 goes below the total depth"},
    {{INT64_MAX - 1, INT64_MAX}, plugs_ZoneFault_below_total_depth, "zone 2 goes below the total depth"},
    {{1500 * FOOT, 1510 * FOOT}, plugs_ZoneFault_below_total_depth, "zone 3 goes below the total depth"},
  };
  for (size_t i = 0; i < sizeof cases / sizeof *cases; i++) {
    plugs_Zone zones[] = {{400 * FOOT, 410 * FOOT}, cases[i].zone, {1990 * FOOT, 2010 * FOOT}};
    plugs_RowListOrBadZone table;
    EXPECT(plugs_try_plan(NULL, well, &usual_job, (plugs_ZoneSlice){zones, 3}, &table) == plugs_RETURNED);
    EXPECT(table.kind == plugs_RowListOrBadZone_failed && table.failed.fault == cases[i].fault);
    EXPECT(says(plugs_BadZone_message(&table.failed), cases[i].words));
  }
}

static void test_an_empty_log_is_one_gap(void) {
  plugs_Well well = build(usual_hole, NULL, 0);
  plugs_RowList rows = plan(&well, usual_job, &usual_zone, 1);
  EXPECT(rows.size == 1 && rows.data[0].outcome.kind == plugs_Outcome_refused);
  plugs_Refusal *refusal = &rows.data[0].outcome.refused;
  EXPECT(refusal->kind == plugs_Refusal_unmeasured && refusal->unmeasured.size == 1);
  EXPECT(refusal->unmeasured.data[0].top == 0 && refusal->unmeasured.data[0].bottom == 2000 * FOOT);
  plugs_drop_RowList(&rows);
  plugs_drop_Well(&well);
}

static bool is_rejected(const plugs_Well *well, plugs_Job job, plugs_Zone zone) {
  plugs_RowListOrBadZone table;
  return plugs_try_plan(NULL, well, &job, (plugs_ZoneSlice){&zone, 1}, &table) != plugs_RETURNED;
}

static void test_numbers_out_of_range_are_rejected(const plugs_Well *well) {
  plugs_Job jobs[] = {usual_job, usual_job, usual_job, usual_job, usual_job, limited_to(0), limited_to(100000 * FOOT + 1)};
  jobs[0].pipe.inside = jobs[0].pipe.outside;
  jobs[1].cement.sack_yield = 0;
  jobs[2].cement.excess_percent = -1;
  jobs[3].placing.margin = -1;
  jobs[4].placing.seat = 0;
  for (size_t i = 0; i < sizeof jobs / sizeof *jobs; i++) EXPECT(is_rejected(well, jobs[i], usual_zone));
  EXPECT(!is_rejected(well, limited_to(1), usual_zone) && !is_rejected(well, limited_to(100000 * FOOT), usual_zone));

  plugs_Decimal2OrNoVolume volume;
  EXPECT(plugs_try_Well_barrels_in(NULL, well, &(plugs_Span){.top = 200, .bottom = 100}, &volume) != plugs_RETURNED);
  EXPECT(plugs_try_Well_barrels_in(NULL, well, &(plugs_Span){.top = INT64_MIN, .bottom = INT64_MAX}, &volume) != plugs_RETURNED);

  plugs_WellOrBadLog unused;
  EXPECT(plugs_try_Well_new(NULL, &(plugs_Hole){0}, (plugs_ReadingSlice){usual_log, 4}, &unused) != plugs_RETURNED);

  expect_usual_plan(well);  // The well is still good.
}

static void test_the_smallest_batch_is_from_1_to_1000(const plugs_Well *well) {
  const int64_t bad[] = {INT64_MIN, -1, 0, 1001, 65536 + 25, INT64_MAX};
  for (size_t i = 0; i < sizeof bad / sizeof *bad; i++) EXPECT(is_rejected(well, mixing_at_least(bad[i]), usual_zone));
  EXPECT(!is_rejected(well, mixing_at_least(1), usual_zone));

  plugs_RowList rows = plan(well, mixing_at_least(1000), &usual_zone, 1);
  EXPECT(rows.size == 1 && rows.data[0].outcome.kind == plugs_Outcome_planned);
  plugs_Schedule schedule = rows.data[0].outcome.planned;
  EXPECT(schedule.sacks == 1000 && schedule.stages.data[0].pumping.added_sacks == 1000 - 69);
  plugs_drop_RowList(&rows);
}

static void test_a_bad_setting_comes_before_a_bad_zone(const plugs_Well *well) {
  const plugs_ZoneSlice zones = {&(plugs_Zone){.top = 1510 * FOOT, .bottom = 1500 * FOOT}, 1};
  const plugs_Job bad = mixing_at_least(1001), good = mixing_at_least(50);
  plugs_RowListOrBadZone table;
  EXPECT(plugs_try_plan(NULL, well, &bad, zones, &table) == plugs_PANICKED);

  EXPECT(plugs_try_plan(NULL, well, &good, zones, &table) == plugs_RETURNED);
  EXPECT(table.kind == plugs_RowListOrBadZone_failed);
  EXPECT(says(plugs_BadZone_message(&table.failed), "zone 1's top isn't above its bottom"));
}

static void test_a_batch_that_stands_too_long_has_its_own_reason(const plugs_Well *well) {
  plugs_Job job = limited_to(20 * FOOT);
  plugs_RowList rows = plan(well, job, &usual_zone, 1);
  EXPECT(rows.size == 1 && rows.data[0].outcome.kind == plugs_Outcome_refused);
  EXPECT(rows.data[0].outcome.refused.kind == plugs_Refusal_cannot_stage);
  plugs_drop_RowList(&rows);

  job.cement = mixing_at_least(50).cement;
  rows = plan(well, job, &usual_zone, 1);
  EXPECT(rows.size == 1 && rows.data[0].outcome.kind == plugs_Outcome_refused);
  plugs_Refusal *refusal = &rows.data[0].outcome.refused;
  EXPECT(refusal->kind == plugs_Refusal_batch_too_long && refusal->batch_too_long == 1200 * FOOT);
  plugs_drop_RowList(&rows);
}

static bool is_in_range(plugs_Decimal3OrNone closed_diameter, plugs_Decimal3OrNone full_reach) {
  plugs_Hole hole = usual_hole;
  hole.closed_diameter = closed_diameter;
  hole.full_reach = full_reach;
  plugs_WellOrBadLog well;
  if (plugs_try_Well_new(NULL, &hole, (plugs_ReadingSlice){usual_log, 4}, &well) != plugs_RETURNED) return false;
  EXPECT(well.kind == plugs_WellOrBadLog_ok);
  plugs_drop_Well(&well.ok);
  return true;
}

static void test_the_calipers_limits_are_diameters_in_order(void) {
  const plugs_Decimal3OrNone unset = {.is_some = false};
  const int64_t bad[] = {INT64_MIN, -1, 0, 200001, INT64_MAX};
  for (size_t i = 0; i < sizeof bad / sizeof *bad; i++) {
    EXPECT(!is_in_range(given(bad[i]), unset) && !is_in_range(given(bad[i]), given(16000)));
    EXPECT(!is_in_range(unset, given(bad[i])) && !is_in_range(given(3500), given(bad[i])));
  }
  EXPECT(!is_in_range(given(16000), given(16000)) && !is_in_range(given(16001), given(16000)));
  EXPECT(is_in_range(given(15999), given(16000)) && is_in_range(given(1), given(200000)));
  EXPECT(is_in_range(given(200000), unset) && is_in_range(unset, given(1)));
}

// The table is left in the heap.
static plugs_TryStatus plan_in(plugs_Heap *heap, const plugs_Well *well, plugs_Job job) {
  plugs_RowListOrBadZone table;
  plugs_TryStatus status = plugs_try_plan(heap, well, &job, (plugs_ZoneSlice){&usual_zone, 1}, &table);
  if (status == plugs_RETURNED) EXPECT(table.kind == plugs_RowListOrBadZone_ok && table.ok.data[0].outcome.planned.sacks == 69);
  return status;
}

static plugs_Well build_in(plugs_Heap *heap) {
  plugs_WellOrBadLog well;
  EXPECT(plugs_try_Well_new(heap, &usual_hole, (plugs_ReadingSlice){usual_log, 4}, &well) == plugs_RETURNED);
  EXPECT(well.kind == plugs_WellOrBadLog_ok);
  return well.ok;
}

static void test_a_bad_setting_loses_a_well_that_shares_its_heap(void) {
  plugs_Heap heap = {0};
  plugs_Well well = build_in(&heap);
  EXPECT(plan_in(&heap, &well, usual_job) == plugs_RETURNED);
  EXPECT(plan_in(&heap, &well, mixing_at_least(1001)) == plugs_PANICKED && heap.size == 0);
  EXPECT(plan_in(&heap, &well, usual_job) == plugs_HEAP_LOST);
}

// These are the ways that README.md gives to keep it.
static void test_a_well_outlives_a_bad_setting_in_another_heap(plugs_Heap *own_heap) {
  plugs_Well well = build_in(own_heap);
  const plugs_Job jobs[] = {usual_job, mixing_at_least(1001), usual_job};
  for (int i = 0; i < 3; i++) {
    plugs_Heap heap = {0};
    EXPECT(plan_in(&heap, &well, jobs[i]) == (i == 1 ? plugs_PANICKED : plugs_RETURNED));
    plugs_free_heap(&heap);
  }

  EXPECT(is_rejected(&well, mixing_at_least(1001), usual_zone));
  expect_usual_plan(&well);
  EXPECT(plugs_try_drop_Well(own_heap, &well) == plugs_RETURNED);
  if (own_heap) plugs_free_heap(own_heap);
}

static void *plan_repeatedly(void *well) {
  for (int i = 0; i < 2000; i++) expect_usual_plan(well);
  return NULL;
}

static void test_threads_can_share_a_well(plugs_Well *well) {
  pthread_t threads[THREADS];
  for (int i = 0; i < THREADS; i++) EXPECT(pthread_create(&threads[i], NULL, plan_repeatedly, well) == 0);
  for (int i = 0; i < THREADS; i++) EXPECT(pthread_join(threads[i], NULL) == 0);
}

// The deepest and widest hole, with a reading at every depth that there is.
static void test_the_largest_log(plugs_CasingOrNone casing) {
  enum { DEPTH = 100000 * FOOT, ZONES = 10000 };
  plugs_Reading *readings = malloc((DEPTH + 1) * sizeof *readings);
  EXPECT(readings);
  for (int at = 0; at <= DEPTH; at++) readings[at] = (plugs_Reading){.depth = at, .diameter = 200000};
  plugs_Hole hole = {.total_depth = DEPTH, .casing = casing, .washout_diameter = 200000, .max_gap = 1};
  plugs_Well well = build(hole, readings, DEPTH + 1);
  free(readings);

  plugs_Decimal2OrNoVolume volume = plugs_Well_barrels_in(&well, &(plugs_Span){.top = 0, .bottom = DEPTH});
  EXPECT(volume.kind == plugs_Decimal2OrNoVolume_ok && volume.ok == 388570520);

  static plugs_Zone zones[ZONES];
  for (int i = 0; i < ZONES; i++) zones[i] = (plugs_Zone){.top = (10 * i + 4) * FOOT, .bottom = (10 * i + 6) * FOOT};

  plugs_Job job = usual_job;
  job.placing = (plugs_Placing){.margin = FOOT, .seat = FOOT, .max_shift = 0};
  plugs_RowList rows = plan(&well, job, zones, ZONES);
  EXPECT(rows.size == ZONES);
  for (int i = 0; i < ZONES; i++) EXPECT(rows.data[i].outcome.kind == plugs_Outcome_planned && rows.data[i].outcome.planned.sacks == 759);
  plugs_drop_RowList(&rows);

  // With the usual margin they all merge, and this cement takes the most sacks that there can be.
  job = usual_job;
  job.cement = (plugs_Cement){.sack_yield = 1, .excess_percent = 1000};
  rows = plan(&well, job, zones, ZONES);
  EXPECT(rows.size == 1 && rows.data[0].plug.top == 0 && rows.data[0].plug.bottom == DEPTH);
  EXPECT(rows.data[0].outcome.kind == plugs_Outcome_planned && rows.data[0].outcome.planned.sacks == 239982772181);
  plugs_drop_RowList(&rows);

  // A foot of this hole takes 190 sacks, which stand a little over a foot high.
  job = limited_to(FOOT + 1);
  job.placing.seat = FOOT;
  rows = plan(&well, job, zones, ZONES);
  EXPECT(rows.size == 1 && rows.data[0].outcome.kind == plugs_Outcome_planned);
  EXPECT(rows.data[0].outcome.planned.stages.size == 100000 && rows.data[0].outcome.planned.sacks == 190 * 100000);
  plugs_drop_RowList(&rows);
  plugs_drop_Well(&well);
}

// Every second reading is off the scale, which leaves the most stretches that such readings can.
static void test_the_largest_log_that_goes_off_the_scale(void) {
  enum { DEPTH = 100000 * FOOT };
  const plugs_Decimal3 diameters[] = {8500, 3500, 8500, 16000};
  plugs_Reading *readings = malloc((DEPTH + 1) * sizeof *readings);
  EXPECT(readings);
  for (int at = 0; at <= DEPTH; at++) readings[at] = (plugs_Reading){.depth = at, .diameter = diameters[at % 4]};
  plugs_Hole hole = usual_hole;
  hole.total_depth = DEPTH;
  hole.closed_diameter = given(3500);
  hole.full_reach = given(16000);
  plugs_Well well = build(hole, readings, DEPTH + 1);
  free(readings);

  plugs_RowList rows = plan(&well, usual_job, &(plugs_Zone){.top = 0, .bottom = DEPTH}, 1);
  EXPECT(rows.size == 1 && rows.data[0].outcome.kind == plugs_Outcome_refused);
  plugs_Refusal *refusal = &rows.data[0].outcome.refused;
  EXPECT(refusal->kind == plugs_Refusal_unmeasured && refusal->unmeasured.size == DEPTH / 2);
  for (int i = 0; i < DEPTH / 2; i++) EXPECT(refusal->unmeasured.data[i].top == 2 * i && refusal->unmeasured.data[i].bottom == 2 * i + 2);
  plugs_drop_RowList(&rows);
  plugs_drop_Well(&well);
}

enum { LONG_DEPTH = 100000 * FOOT, LONG_STEP = 20, LONG_READINGS = LONG_DEPTH / LONG_STEP + 1, MANY_ZONES = 1000 };

// Plans a long log of even hole, and returns how many times longer that took than building its well.
// A plan that reads the log once takes about as long, and one that reads it for each zone is far slower.
static double planning_cost(plugs_Hole hole, plugs_Job job) {
  static plugs_Reading readings[LONG_READINGS];
  for (int i = 0; i < LONG_READINGS; i++) readings[i] = (plugs_Reading){.depth = i * LONG_STEP, .diameter = 8500};

  plugs_Zone zones[MANY_ZONES];
  for (int i = 0; i < MANY_ZONES; i++) zones[i] = (plugs_Zone){.top = (100 * i + 45) * FOOT, .bottom = (100 * i + 55) * FOOT};

  clock_t started = clock();
  plugs_Well well = build(hole, readings, LONG_READINGS);
  clock_t built = clock();
  plugs_RowList rows = plan(&well, job, zones, MANY_ZONES);
  clock_t planned = clock();

  plugs_drop_RowList(&rows);
  plugs_drop_Well(&well);
  return (double)(planned - built) / (built - started);
}

static void test_no_job_reads_the_log_for_each_zone(void) {
  const struct { const char *name; plugs_Hole hole; } logs[] = {
    {"sound", {.total_depth = LONG_DEPTH, .washout_diameter = 12000, .max_gap = LONG_STEP}},
    {"washed out", {.total_depth = LONG_DEPTH, .washout_diameter = 8000, .max_gap = LONG_STEP}},
    {"all gaps", {.total_depth = LONG_DEPTH, .washout_diameter = 12000, .max_gap = LONG_STEP - 1}},
    {"damaged casing", {.total_depth = LONG_DEPTH, .casing = cased_to(LONG_DEPTH, 7000), .washout_diameter = 12000, .max_gap = LONG_STEP}},
  };
  const struct { const char *name; plugs_Placing placing; } jobs[] = {
    {"separate plugs", {.margin = 10 * FOOT, .seat = 10 * FOOT, .max_shift = 0}},
    {"merged plugs", usual_job.placing},
    {"a long seat", {.margin = 0, .seat = 10000 * FOOT, .max_shift = 0}},
    {"a long shift", {.margin = 0, .seat = 100 * FOOT, .max_shift = 5000 * FOOT}},
  };

  bool are_all_quick = true;
  for (size_t i = 0; i < sizeof logs / sizeof *logs; i++) {
    for (size_t j = 0; j < sizeof jobs / sizeof *jobs; j++) {
      plugs_Job job = usual_job;
      job.placing = jobs[j].placing;
      double cost = planning_cost(logs[i].hole, job);
      if (cost < 10) continue;
      fprintf(stderr, "%s, with %s: planning took %.0f times as long as building\n", logs[i].name, jobs[j].name, cost);
      are_all_quick = false;
    }
  }
  EXPECT(are_all_quick);
}

// These plugs are 0.02 ft apart, so each is only merged once the spare cement below it is known.
static void test_a_growing_plug_is_not_staged_in_full_for_each_zone(void) {
  plugs_Job job = limited_to(200 * FOOT);
  job.cement.excess_percent = 20;
  job.placing.margin = 45 * FOOT - 1;
  EXPECT(planning_cost((plugs_Hole){.total_depth = LONG_DEPTH, .washout_diameter = 12000, .max_gap = LONG_STEP}, job) < 10);
}

int main(void) {
  plugs_Well well = build(usual_hole, usual_log, 4);
  test_failures_name_what_is_wrong(&well);
  test_a_bad_zone_is_named_whatever_its_numbers_are(&well);
  test_an_empty_log_is_one_gap();
  test_numbers_out_of_range_are_rejected(&well);
  test_the_smallest_batch_is_from_1_to_1000(&well);
  test_a_bad_setting_comes_before_a_bad_zone(&well);
  test_a_batch_that_stands_too_long_has_its_own_reason(&well);
  test_the_calipers_limits_are_diameters_in_order();
  test_threads_can_share_a_well(&well);
  plugs_drop_Well(&well);
  test_a_bad_setting_loses_a_well_that_shares_its_heap();
  test_a_well_outlives_a_bad_setting_in_another_heap(NULL);
  test_a_well_outlives_a_bad_setting_in_another_heap(&(plugs_Heap){0});
  test_the_largest_log((plugs_CasingOrNone){.is_some = false});
  test_the_largest_log(cased_to(50000 * FOOT, 200000));
  test_the_largest_log(cased_to(100000 * FOOT, 200000));
  test_the_largest_log_that_goes_off_the_scale();
  test_no_job_reads_the_log_for_each_zone();
  test_a_growing_plug_is_not_staged_in_full_for_each_zone();
}
