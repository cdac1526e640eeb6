// A small job planner. It keeps the paperwork for one well, and prints the library's table of plugs.
#include <stdio.h>
#include "plugs.h"

// The library counts hundredths of a foot or a barrel, and thousandths of an inch or a cubic foot.
#define FEET(x) ((plugs_Decimal2)((x) * 100 + 0.5))
#define INCHES(x) ((plugs_Decimal3)((x) * 1000 + 0.5))
#define CUBIC_FEET(x) INCHES(x)
#define COUNT(array) (sizeof(array) / sizeof *(array))

static const plugs_Hole hole = {
  .total_depth = FEET(2000),
  .casing = {.is_some = true, .value = {.shoe = FEET(600), .inside = INCHES(8.921)}},
  .washout_diameter = INCHES(12),
  .max_gap = FEET(100),
  .closed_diameter = {.is_some = true, .value = INCHES(3.5)},
  .full_reach = {.is_some = true, .value = INCHES(22)},
};

// A real log has a reading every few inches, and a max_gap of a few feet.
static const plugs_Reading readings[] = {
  {FEET(610), INCHES(9.4)},   {FEET(650), INCHES(8.9)},   {FEET(700), INCHES(8.6)},
  {FEET(750), INCHES(8.6)},   {FEET(800), INCHES(8.7)},   {FEET(850), INCHES(8.5)},
  {FEET(900), 0},             {FEET(950), 0},             {FEET(1000), INCHES(8.8)},
  {FEET(1050), INCHES(8.6)},  {FEET(1100), INCHES(8.5)},  {FEET(1150), 0},
  {FEET(1200), INCHES(8.7)},  {FEET(1250), INCHES(8.6)},  {FEET(1300), INCHES(8.9)},
  {FEET(1350), INCHES(9.8)},  {FEET(1400), INCHES(16.2)}, {FEET(1450), INCHES(10.4)},
  {FEET(1500), INCHES(9.1)},  {FEET(1550), INCHES(8.7)},  {FEET(1600), INCHES(8.5)},
  {FEET(1650), INCHES(8.6)},  {FEET(1700), INCHES(8.8)},  {FEET(1750), INCHES(8.5)},
  {FEET(1800), INCHES(8.5)},  {FEET(1850), INCHES(8.6)},  {FEET(1900), INCHES(8.5)},
  {FEET(1950), INCHES(8.5)},
};

static const plugs_Job job = {
  .pipe = {.outside = INCHES(2.875), .inside = INCHES(2.441)},
  .cement = {.sack_yield = CUBIC_FEET(1.15), .excess_percent = 10, .min_batch = {.is_some = true, .value = 30}},
  .placing = {.margin = FEET(50), .seat = FEET(20), .max_shift = FEET(100)},
  .max_column = {.is_some = true, .value = FEET(200)},
};

static const char *const zone_names[] = {"surface", "casing shoe", "brine", "gas", "oil"};
static const plugs_Zone zones[] = {
  {.top = FEET(0), .bottom = FEET(10)},
  {.top = FEET(590), .bottom = FEET(610)},
  {.top = FEET(980), .bottom = FEET(1020)},
  {.top = FEET(1460), .bottom = FEET(1520)},
  {.top = FEET(1600), .bottom = FEET(1680)},
};

static void print_message(FILE *to, const char *lead, plugs_Text message) {
  fprintf(to, "%s%.*s", lead, (int)message.size, message.data);
  plugs_drop_Text(&message);
}

static void print_span(plugs_Span span) { printf("%8.2f %8.2f", span.top / 100.0, span.bottom / 100.0); }

static void print_pumping(const plugs_Pumping *p) {
  printf(" %6lld %6lld %7.2f %8.2f %8.2f %6.2f %7.2f", (long long)p->sacks, (long long)p->added_sacks,
         p->slurry / 100.0, p->top_pipe_in / 100.0, p->top_pipe_out / 100.0, p->water / 100.0, p->top_up / 100.0);
}

static void print_stages(const plugs_StageList *stages) {
  for (size_t i = 0; i < stages->size; i++) {
    const plugs_Stage *stage = &stages->data[i];
    putchar('\n');
    print_span(stage->span);
    print_pumping(&stage->pumping);
    printf("    stage %zu%s", i + 1, stage->is_unseated ? ", UNSEATED: tag it before going on" : "");
  }
}

// A plug of several stages has a line for its total sacks, and then one for each stage.
static void print_row(const plugs_Row *row) {
  const plugs_Schedule *schedule = row->outcome.kind == plugs_Outcome_planned ? &row->outcome.planned : NULL;
  print_span(row->plug);
  if (!schedule) {
    printf(" %-54s", " REFUSED");
  } else if (schedule->stages.size == 1) {
    print_pumping(&schedule->stages.data[0].pumping);
  } else {
    printf(" %6lld %-47s", (long long)schedule->sacks, "in all, set in stages");
  }

  const char *separator = "  ";
  for (size_t i = 0; i < COUNT(zones); i++) {
    if (zones[i].top < row->plug.top || zones[i].bottom > row->plug.bottom) continue;
    printf("%s%s", separator, zone_names[i]);
    separator = ", ";
  }

  if (!schedule) {
    print_message(stdout, "\n                   ", plugs_Refusal_message(&row->outcome.refused));
  } else if (schedule->stages.size > 1) {
    print_stages(&schedule->stages);
  }
  putchar('\n');
}

// Returns whether there's a table. A setting that's out of range makes a plugs_try_ function give a
// status, where the plain function would abort.
static bool print_plan(const plugs_Well *well) {
  plugs_RowListOrBadZone table;
  if (plugs_try_plan(NULL, well, &job, (plugs_ZoneSlice){zones, COUNT(zones)}, &table) != plugs_RETURNED) {
    fprintf(stderr, "Bad job: %s\n", plugs_stopped());
    return false;
  }
  if (table.kind == plugs_RowListOrBadZone_failed) {
    print_message(stderr, "Bad job: ", plugs_BadZone_message(&table.failed));
    fputc('\n', stderr);
    return false;
  }

  puts("     top   bottom  sacks  added  slurry  pipe in pipe out  water  top up  zones");
  puts("      ft       ft                   bbl       ft       ft    bbl     bbl");
  for (size_t i = 0; i < table.ok.size; i++) print_row(&table.ok.data[i]);
  plugs_drop_RowList(&table.ok);
  return true;
}

int main(void) {
  plugs_WellOrBadLog well;
  if (plugs_try_Well_new(NULL, &hole, (plugs_ReadingSlice){readings, COUNT(readings)}, &well) != plugs_RETURNED) {
    fprintf(stderr, "Bad hole: %s\n", plugs_stopped());
    return 1;
  }
  if (well.kind == plugs_WellOrBadLog_failed) {
    print_message(stderr, "Bad log: ", plugs_BadLog_message(&well.failed));
    fputc('\n', stderr);
    return 1;
  }

  bool has_table = print_plan(&well.ok);
  plugs_drop_Well(&well.ok);
  return has_table ? 0 : 1;
}
