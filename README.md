# plugs

Plans the cement plugs that seal an abandoned well. It's a library for programs in C. Give it a caliper
log, the work pipe, the cement and the zones to cover, and it returns a table with a row for each plug:

```text
     top   bottom  sacks  slurry  pipe in pipe out  water  top up  zones
      ft       ft            bbl       ft       ft    bbl     bbl
 1355.00  1730.00    209   42.81  1296.37  1309.00   7.50    0.00  gas, oil
  830.00  1070.00  REFUSED                                         brine
                   the hole is unmeasured from 850.00 to 1000.00 ft
  540.00   660.00     52   10.65   521.38   525.39   3.01    0.00  casing shoe
    0.00    60.00     25    5.12     0.00     0.00   0.00    0.62  surface
```

That's the output of [hosts/c/planner.c](hosts/c/planner.c), a small caller to start from. "Pipe in" and
"pipe out" are the top of the cement before and after the work pipe is pulled. To build and run it:

```sh
stet release plugs.stet --lib c -o dist/c
cc -O2 -iquote dist/c hosts/c/planner.c dist/c/plugs_rt.c dist/c/plugs_try.c dist/c/libplugs.a -pthread -o dist/planner
dist/planner
```

## Calling it
dist/c/plugs.h describes every field.

| Function | What it does |
|-|-|
| `plugs_Well_new(&hole, readings)` | Builds the running volumes from a log that goes from shallow to deep |
| `plugs_plan(&well, &job, zones)` | Returns the table, deepest plug first. Each row is planned, or refused with its depths |
| `plugs_Well_barrels_in(&well, &span)` | Returns what the hole holds between two depths |
| `plugs_Refusal_message`, `plugs_BadLog_message`, `plugs_BadZone_message` | Put a problem into words |

- **Numbers are scaled integers.** Feet and barrels count hundredths, and inches and cubic feet count
  thousandths, so 8.5 in is 8500. Depths go to 100,000 ft and diameters to 200 in.
- **Use the `plugs_try_` forms,** as the planner does. If a setting or a zone is out of its range, they
  return a status, where the plain forms abort.
- **Free each result** with its `plugs_drop_` function. Threads can share a well.

## How it plans
1. Each depth takes the diameter of the nearest reading, or of the casing. That bridges gaps of up to
   `max_gap`, and a longer one is unmeasured. Rock wider than `washout_diameter` is badly washed out.
2. A plug covers its zone plus `margin`. Each end then moves outward, by up to `max_shift`, until it
   stands in `seat` feet of unbroken sound rock or casing.
3. Plugs that overlap or touch are merged, and so is one that the cement of the plug below would reach.
4. Sacks cover the plug's volume plus `excess_percent`, rounded up. The water leaves the cement level
   inside and outside the pipe, and is rounded down.
5. A plug is refused if it or its cement crosses an unmeasured stretch, if the pipe can't reach its
   bottom, or if an end has no seat.

[NOTES.md](NOTES.md) has the choices that were made where the spec is silent.

## What's proved
For every input that's in range:
- Every zone and its margin, as far as the hole goes, lies inside one row's plug.
- No plug overlaps another, or the set cement of one below it.
- The hole is built as step 1 says, and a log is only refused if something is wrong with it.
- A planned plug has the fewest whole sacks that fill it with the excess. Both cement tops are right to
  0.01 ft. Its water is what the pipe holds above the cement, rounded down to 0.01 barrel.
- Neither a planned plug nor its cement with the pipe in crosses an unmeasured stretch. A plug that
  crosses any is refused, and names them all.
- A planned plug's ends are seated, even at the surface or the bottom, and the pipe fits through all
  the measured hole down to it. A plug is refused only for a reason in step 5.
- Each zone's plug, before merging, takes the nearest seats that are within reach.
- Building a well and planning always end, and nothing panics, unless memory runs out.

## What's only tested
- The constants for pi, feet and barrels, which the proofs take as given. Tests compare them with
  figures that were worked out separately.
- That plugs are merged only when they have to be, and that a merged plug ends where its parts did.
- The `slurry` and `top_up` columns, the number that `barrels_in` returns, the depths named for a tight
  hole or a missing seat, which reading or zone an error names, and the messages.
- The C interface, by [hosts/c/tests.c](hosts/c/tests.c). That includes the largest log, of ten million
  readings, which takes about a second and 470 MB with 10,000 zones.

[tests/model.tests](tests/model.tests) also compares whole tables with a slow, plain model, on random wells.
