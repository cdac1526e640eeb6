# plugs

This library plans the cement plugs that seal an abandoned well. It's written in Stet, and is called from C.
You give it the hole's measured diameters, your pipe and cement, and the depths that have to be sealed. It returns
a table with a row for each plug, which says where the plug goes, how many sacks it takes and how much water
pushes it down, or else why it can't be set.

Its main rules are [proved](#whats-proved) for every input, such as that each zone is covered and that no plug is
short of cement for the hole as it was measured. Its unit constants, messages, speed and C interface are
[only tested](#whats-only-tested). Read its [limits](#limits) before you rely on a plan.

## Terms
- A **caliper** is a tool whose arms measure the hole's diameter. Its **log** is a list of **readings**, each a
  depth and a diameter. A **washout** is rock that has worn much wider than it was drilled.
- The **casing** is the steel pipe that lines the top of the well, and the **shoe** is its lower end. Below that
  is **open hole**, which is bare rock down to the bottom, or **total depth**.
- A **zone** is a range of depths that has to be sealed, and a **plug** is the cement that covers it.
- A **seat** is the unbroken length of sound rock or casing that each end of a plug needs, to seal against.
- The crew pumps **slurry**, which is mixed cement, down the **work pipe**. Water pushes it until it's
  **balanced**, or level inside and outside the pipe. Its top then falls as the pipe is pulled out.
- A long plug may be pumped in **stages**, one on top of another. A **joint** is the depth where two meet. If one
  has no seat, the crew should **tag** it, which means lowering the pipe to feel that the cement is there.
- A stage's **column** runs from its bottom to its top of cement with the pipe in.

## A first plan
This program plans two plugs in a well that's 500 ft deep. Save it as example.c, in this folder.

```c
#include <stdio.h>
#include "plugs.h"

// Feet and barrels count hundredths. Inches and cubic feet count thousandths.
enum { FT = 100 };

static const plugs_Hole hole = {
  .total_depth = 500 * FT,
  .casing = {.is_some = true, .value = {.shoe = 100 * FT, .inside = 8097}},
  .washout_diameter = 11000,
  .max_gap = 50 * FT,  // A real log has far more readings, and a max_gap of a few feet.
  .closed_diameter = {.is_some = true, .value = 3500},
  .full_reach = {.is_some = true, .value = 16000},
};
static const plugs_Reading readings[] = {
  {110 * FT, 7900}, {300 * FT, 8100}, {350 * FT, 7875}, {400 * FT, 9400}, {450 * FT, 8000},
};
static const plugs_Job job = {
  .pipe = {.outside = 2875, .inside = 2441},
  .cement = {.sack_yield = 1180, .excess_percent = 20},
  .placing = {.margin = 50 * FT, .seat = 20 * FT, .max_shift = 0},
};
static const plugs_Zone zones[] = {{90 * FT, 110 * FT}, {410 * FT, 430 * FT}};

static void say(FILE *to, plugs_Text message) {
  fprintf(to, "%.*s\n", (int)message.size, message.data);
  plugs_drop_Text(&message);
}

int main(void) {
  plugs_WellOrBadLog well;
  plugs_TryStatus status = plugs_try_Well_new(NULL, &hole, (plugs_ReadingSlice){readings, 5}, &well);
  if (status != plugs_RETURNED) { fprintf(stderr, "%s\n", plugs_stopped()); return 1; }
  if (well.kind == plugs_WellOrBadLog_failed) { say(stderr, plugs_BadLog_message(&well.failed)); return 1; }

  plugs_RowListOrBadZone table;
  status = plugs_try_plan(NULL, &well.ok, &job, (plugs_ZoneSlice){zones, 2}, &table);
  plugs_drop_Well(&well.ok);
  if (status != plugs_RETURNED) { fprintf(stderr, "%s\n", plugs_stopped()); return 1; }
  if (table.kind == plugs_RowListOrBadZone_failed) { say(stderr, plugs_BadZone_message(&table.failed)); return 1; }

  for (size_t i = 0; i < table.ok.size; i++) {
    const plugs_Row *row = &table.ok.data[i];
    printf("%.2f to %.2f ft\n", row->plug.top / 100.0, row->plug.bottom / 100.0);
    if (row->outcome.kind == plugs_Outcome_refused) {
      printf("  refused: ");
      say(stdout, plugs_Refusal_message(&row->outcome.refused));
      continue;
    }
    for (size_t j = 0; j < row->outcome.planned.stages.size; j++) {
      const plugs_Stage *stage = &row->outcome.planned.stages.data[j];
      printf("  %lld sacks, then %.2f bbl of water%s\n", (long long)stage->pumping.sacks,
             stage->pumping.water / 100.0, stage->is_unseated ? ", then tag it" : "");
    }
  }
  plugs_drop_RowList(&table.ok);
}
```

Build the library and the program, and run it:

```sh
stet release plugs.stet --lib c -o dist/c
cc -O2 -iquote dist/c example.c dist/c/plugs_rt.c dist/c/plugs_try.c dist/c/libplugs.a -pthread -o dist/example
dist/example
```

It prints the deepest plug first. The upper one is refused, since it reaches a long gap in the log.

```output
360.00 to 480.00 ft
  50 sacks, then 1.86 bbl of water
40.00 to 160.00 ft
  refused: the hole is unmeasured from 110.00 to 300.00 ft
```

[hosts/c/planner.c](hosts/c/planner.c) is a fuller caller, which is built in the same way. In its table, "pipe in"
and "pipe out" are the top of the cement before and after the work pipe is pulled. "Added" is how many of the
sacks only make up the mixer's smallest batch, which is 30 here. "Top up" is slurry that would overflow at the
surface, so it's held back and poured as the pipe comes out.

```text
     top   bottom  sacks  added  slurry  pipe in pipe out  water  top up  zones
      ft       ft                   bbl       ft       ft    bbl     bbl
 1355.00  1730.00    209 in all, set in stages                            gas, oil
 1555.31  1730.00     68      0   13.93  1532.05  1538.08   8.86    0.00    stage 1
 1425.00  1555.31     62      0   12.70  1419.11  1420.31   8.21    0.00    stage 2
 1355.00  1425.00     79      0   16.18  1336.05  1338.19   7.73    0.00    stage 3
  830.00  1070.00  REFUSED                                                brine
                   the hole is unmeasured from 850.00 to 1000.00 ft
  540.00   660.00     52      0   10.65   521.38   525.39   3.01    0.00  casing shoe
    0.00    60.00     30      5    6.14     0.00     0.00   0.00    1.64  surface
```

## Calling it
dist/c/plugs.h describes every field.

| Function | What it does |
|-|-|
| `plugs_Well_new(&hole, readings)` | Builds the running volumes from a log that goes from shallow to deep |
| `plugs_plan(&well, &job, zones)` | Returns the table, deepest plug first. Each row is planned, or refused with its depths |
| `plugs_Well_barrels_in(&well, &span)` | Returns what the hole holds between two depths |
| `plugs_Refusal_message`, `plugs_BadLog_message`, `plugs_BadZone_message` | Put a problem into words |

- **Numbers are scaled integers.** Feet and barrels count hundredths, and inches and cubic feet count
  thousandths, so 8.5 in is 8500. Depths go to 100,000 ft and diameters to 200 in. There's no metric form.
- **Give the caliper's limits,** as the hole's `closed_diameter` and `full_reach`. You may give either or both,
  and the first must be less than the second. A reading at or beyond one is off the scale, and isn't believed.
- **A zone is a `plugs_Zone`,** and may be any two numbers. If any is bad, the plan fails with the `index` of the
  first, and its `fault`. That's the first of these that's true: `top_not_above_bottom`, `above_surface`,
  `below_total_depth`.
- **A planned row has its total `sacks` and its `stages`,** deepest first. Each stage has its depths, what
  to pump, and `is_unseated`, which tells the crew to tag it before going on. A plug is one stage unless the
  job gives `max_column`, the longest column of cement that the pipe may stand in.
- **A job may give its smallest batch,** as `cement.min_batch`, from 1 to 1,000 sacks. A stage that would have
  fewer is raised to it, and its `added_sacks` says how many of its `sacks` were added. For no smallest
  batch, leave `is_some` false, since a value of 0 is out of range.
- **Use the `plugs_try_` forms,** as the planner does. If a setting is out of its range, they return a status,
  where the plain forms abort.
- **Don't let a well share a `plugs_Heap` with its plans.** A call that's stopped frees everything in its heap,
  so one bad setting, such as a batch of 1,001, would free the well and any earlier tables. The next good job
  would get `plugs_HEAP_LOST`, and no table. A bad span for `barrels_in` does the same. To keep the well, do
  either of these:
  - Pass NULL for every heap, as the planner does.
  - Build the well with NULL, or with a heap that only builds and frees it. Give each plan a new heap,
    `plugs_Heap heap = {0}`, and call `plugs_free_heap(&heap)` when you're done with its table.
- **Free each result** with its `plugs_drop_` function, or with `plugs_try_drop_` and its heap if it has one.
  Threads can share a well.

## How it plans
1. Each depth takes the diameter of the nearest reading on its own side of the shoe, which bridges gaps of
   up to `max_gap`. A reading exactly at the shoe only counts for whether the pipe passes.
   - Around a reading that's off the scale, the rock or casing is unmeasured, however short that stretch is. It
     runs to the nearest readings on the scale, on that side of the shoe, or else to that side's end. The
     reading still stops a pipe that's no narrower.
   - Rock wider than `washout_diameter` is badly washed out. A longer gap in the open hole is unmeasured.
   - Casing that reads more than 1 in wider or narrower than its `inside` is damaged. A longer gap with a
     damaged reading at either end is unmeasured. Any other, and casing with no readings, is sound casing
     of diameter `inside`.
2. A plug covers its zone plus `margin`, or plus `seat` if that's longer. Each end then moves outward, by up
   to `max_shift`, until it stands in `seat` feet of unbroken sound rock or casing. Total depth is always a
   seat for a bottom.
3. Plugs that overlap or touch are merged, and so is one that the set cement of the plug below would reach.
   Only its last stage's spare cement stays in the hole. A merged plug is staged afresh.
4. Stages go up from the plug's bottom, until all that's left is within `max_column`. Each joint is as
   shallow as that limit allows, with `seat` feet of plug above it and of its stage below. It then moves
   down, by up to `max_shift`, to the nearest `seat` feet of sound wall inside its stage. If there's none, it
   stays and the stage is marked.
5. A stage's sacks cover its volume plus `excess_percent`, rounded up. If that's fewer than `min_batch`, they're
   raised to exactly that. The whole batch is used, so it counts in steps 3, 4 and 6. The water leaves the
   cement level inside and outside the pipe, and is rounded down.
6. A plug is refused if it crosses an unmeasured stretch, if the pipe can't reach its bottom, or if an end
   has no seat. It's also refused if, before some stage, the cement for all that's left would rise into an
   unmeasured stretch that's less than `max_column` above that stage's bottom, or if step 4 has no joint.
   That last reason is `batch_too_long` if the smallest batch alone would stand longer than `max_column` from
   the stage's bottom, and otherwise `cannot_stage`.

[NOTES.md](NOTES.md) has the choices that were made where the spec is silent.

## Limits
- **Without `closed_diameter` and `full_reach`, a caliper that's closed or at full reach is believed.** The hole
  may be much wider than it reads, so the sacks can fall short with no warning.
- **A caliper that's only partly open is believed, even with those settings.** So is one whose closed reading
  drifts just above `closed_diameter`, or whose arms stop just short of `full_reach`.
- **It can't tell a change of casing size from damage.** Readings that shouldn't count have to be left out, or
  passed as zero.
- **A sparse log doesn't show wear.** Between sound readings that are more than `max_gap` apart, the casing's
  diameter is taken to be `inside`, even if both read up to 1 in wider or narrower. If it's really wider, the
  sacks can fall short. If it's narrower, the column is longer than planned, and the water goes past balance.
- **Two refused plugs aren't joined in order to seat them.** Zones on each side of a washout that's too long
  for `max_shift` are both refused. Passing them as one zone gives the joined plug.
- **It doesn't search for stages that would avoid a refusal.** A plug just below an unmeasured stretch can be
  refused with one `max_column`, and planned with a lower one.
- **It relies on the crew to circulate out a lower stage's spare cement** before they pump the next stage. The
  plan takes that cement to be gone, even where it stood in the depths of another plug.
- **A smallest batch can merge or refuse a plug,** since its added sacks stand higher. They may reach the next
  plug or an unmeasured stretch. If the batch alone would stand longer than `max_column`, the plug can't be
  staged, and the refusal says so. A merge, or a refusal for an unmeasured stretch, doesn't mention the batch.

## What's proved
These hold for the values that the library returns, on every input that's in range. They take two things on
trust, and [Limits](#limits) says more about both:
- The real hole is as step 1 builds it, even where it assumes the casing's diameter.
- The crew circulates out each lower stage's spare cement, so a plug's set cement ends at its last stage's top
  with the pipe out.

**The hole**
- It's built as step 1 says, and each unmeasured stretch runs the whole way between two readings on the
  scale, or to an end of the casing or the open hole.
- No sacks, water or volume are worked out from a reading that's off the scale. No measured hole has its
  diameter from one. None even touches one, except for a reading that's exactly at the shoe.
- No plug is planned below a reading that's too tight for the pipe, whether it's in the casing, at the shoe
  or in the open hole.
- No seat runs across a damaged or washed-out reading, except for a bottom at total depth. The hole just
  above such a reading has that reading's diameter, or else is unmeasured.
- A log is only refused if its shoe is too deep or a reading is wrong, and the error names the first such
  reading.
- Zones are refused exactly when one is bad, whatever its numbers are. The error names the first, and the
  first thing that's wrong with it.
- `barrels_in` gives the volume of any measured span in the hole, to the nearest 0.01 barrel.

**Where plugs go**
- Every zone and its margin, as far as the hole goes, lies inside one row's plug.
- No plug overlaps another, or the set cement of one below it.
- Every row has a zone, and each of its ends is where step 2 puts an end for one of its zones. That's the
  nearest seat within reach, or where the search began if there's none.
- Plugs are merged only where the lower one, or its set cement, would meet the upper one. That includes an
  upper one that would be refused.
- A planned plug's ends are seated. They're never in damaged casing or badly washed-out rock, even at the
  surface, except for a bottom at total depth.
- The pipe fits through all the measured hole down to a planned plug's bottom. Unmeasured casing is taken to
  have its `inside` diameter, and unmeasured open hole is taken to let the pipe through.

**Stages**
- The pipe never stands in a longer column than `max_column`. Without it, a plug is one stage.
- A plug's stages join from its bottom to its top, with no gap or overlap. Its sacks are their total.
- Each joint is where step 4 puts it, in a merged plug too. A stage is marked exactly when its top lacks
  `seat` feet of sound wall below it.

**What's pumped**
- No stage has fewer sacks than `min_batch`. Each has the fewest whole sacks that fill it with the excess, or
  exactly `min_batch` if that's more. `added_sacks` is the difference, and is 0 if it wasn't raised.
- Both cement tops are right to 0.01 ft for all of a stage's sacks, and the cement never rises as the pipe
  comes out.
- A stage's water is what the pipe holds above the cement, rounded down to 0.01 barrel.
- `slurry` is what the sacks make, and `top_up` is the part that doesn't fit in the hole with the pipe in,
  each to the nearest 0.01 barrel. `top_up` is never more than `slurry`, and is 0 if there's any water.

**Refusals**
- Neither a planned plug nor any stage's cement crosses an unmeasured stretch. A plug that crosses any is
  refused, and names them all, from the surface down. If it's refused because its cement would rise into one,
  it names the first that the cement meets.
- A plug is refused only for a reason in step 6, and gives the first in the order that NOTES.md lists.
- A plug that can't be staged names the bottom of the stage that has no joint. It blames the smallest batch
  exactly when that alone would stand longer than `max_column` from there.
- A tight hole is named at the first depth that the pipe can't pass.
- A refusal for no seat names all the depths that the end's seat could have been in, and there's no seat
  anywhere in them. A bottom that can reach total depth is never refused for this.

Building a well and planning always end, and nothing panics, unless memory runs out.

## What's checked at run time
The ranges of the settings, and of the span for `barrels_in`, are checked on each call from C. A span is out of
range if it's upside down, has no length, or is outside 0 to 100,000 ft.

## What's only tested
Tests check these, and no proof does:
- The constants for pi, feet and barrels, which the proofs take as given. Tests compare them with
  figures that were worked out separately, and check that the sacks are enough by the real pi.
- That the table is the same when the zones are reversed or repeated, or when readings that are off the scale
  are changed to others that stop the same pipe.
- The messages, and the example above, which test/hosts.sh builds and runs from this page.
- The C interface, by [hosts/c/tests.c](hosts/c/tests.c). That includes keeping a well after a bad setting,
  and the largest log, of ten million readings, which takes about a second and 470 MB with 10,000 zones.
- That planning doesn't read a long log again for each zone, whether it's sound, washed out, damaged or
  full of gaps. An end's search still takes about one step for each `seat` feet that it has to move, so
  it's slow with a tiny `seat` and a huge `max_shift`.
- That a plug isn't staged in full for each zone that's merged into it. The most stages that there can be
  is ten million, which took a minute and 1 GB when it was run by hand.

Two slow, plain models also check whole tables, on random wells, with and without `max_column`, `min_batch` and
the caliper's limits. [tests/model.tests](tests/model.tests) looks at every 0.01 ft of a tiny one.
[tests/full_size.tests](tests/full_size.tests) draws wells of up to 20,000 ft with real bits and pipes,
and others at the ends of each setting's range. No test uses a log from a real well.
