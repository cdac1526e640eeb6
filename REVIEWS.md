# Reviews

## What became of the cases below
The owner has decided all nine, so none is open.

- **1, 2, 4 and 8 are settled,** and stand as built. NOTES.md lists them under "Settled by the owner".
- **3:** a smallest batch that alone stands too long is now a reason of its own.
- **5:** any bad zone is now named.
- **6 and 7:** a hole may now give its caliper's limits, and readings at them leave the hole unmeasured.
- **9:** README.md now warns of it, and says how to keep the well.

## 2027-01-08, of 68d0809: no bug found
I called the released C library from a caller that isn't committed.

- **The ticket's six cases** give its figures. README.md's commands print its table.
- **192,000 random jobs** give the same tables and messages as a new model in exact fractions, and the same
  again with their zones doubled and shuffled. They have casing, damage, washouts, gaps, tight spots, limits
  and batches. With the real pi in place of 3.141592654, two of 179,000 jobs had depths that differed by
  0.01 ft, and none had other sacks.
- **Edges:** batches of -1, 0, 1, 1,000 and 1,001, a batch that just meets the limit, a gap or the next plug,
  no zones, upside-down zones, reversed and repeated readings, and the largest 64-bit numbers.
- **The C side:** four threads on one well, with every second call out of range, all got the right sacks.
  Valgrind found no error or leak in 500 jobs, with bad ones among them.
- **Size:** 10,000 zones on up to ten million readings plan in under a second, whether the hole is sound,
  washed out or all gaps. A million equal zones take under 2 s. The slow search that README.md names took
  17 s, for 100 zones with a 1 ft seat and a `max_shift` of 100,000 ft in a hole that's all washed out.

### For the owner to decide
Each of these follows the rules as written, but could hurt. The well and the job are those of TICKET.md's cases.

1. **A sparse log of the casing gives wrong sacks or water, with no warning.** The zone is 400 to 440 ft with no
   excess, and the casing is read every 6 ft, which is just over `max_gap`. The readings' diameters are then
   ignored, and the plug of 350 to 490 ft gets 43 sacks and 1.98 bbl of water.
   - If every reading is 9.097 in, the hole takes 54 sacks, as it's given when read every 5 ft. The 43 stop near
     378 ft, 28 ft short of the plug's top.
   - If every reading is 7.097 in, those 43 sacks stand at 296.43 ft with the pipe in, and balance with 1.71 bbl.
     So the water is 0.27 bbl past balance, and a `max_column` of 150 ft passes a column of 193.57 ft.

   Should such a gap take its readings' diameter, or be marked?
2. **A smallest batch can lose a good plug to a refused one above it.** The zones are 1,330 to 1,340 ft and 1,500
   to 1,510 ft, with no readings from 1,291 to 1,309 ft. With no batch, the deep plug has 38 sacks and only the
   upper one is refused. With a batch of 50, there's one refused row of 1,270 to 1,560 ft, though the deep plug's
   cement would stand 68 ft below the gap. Should spare cement merge a plug with one that won't be set?
3. **A refusal doesn't say when the batch caused it.** Case 1 with a `max_column` of 181.17 ft "can't be staged
   within the longest column from 1560.00 ft", where a batch of 49 would do. Nor does item 2's refusal name it.
4. **A lower stage's spare cement can stand in the next plug, and the table doesn't flag it.** The zones are 1,350
   to 1,380 ft and 1,500 to 1,850 ft, and `max_column` is 500 ft. The first stage's top with the pipe out is
   1,422.05 ft, inside the next row's plug of 1,300 to 1,430 ft. You've settled that the crew circulates it out.
5. **An upside-down zone isn't named.** A zone of 1,510 to 1,500 ft, of no length, or above the surface gives only
   a status, and words such as "the host's value isn't a valid Span". One below total depth is named by its number.

## 2027-01-08, of 7e61da4: no bug found
A second look at the same code, where the review above didn't look. I called the released C library from
callers that aren't committed. I had no real well's log either.

- **`barrels_in`** gives a cone's known volume. For 785,000 spans of 26,000 random wells, it agrees with a
  separate sum, or names the right gaps. Many spans ended within 0.01 ft of a gap, the shoe or total depth.
- **Null and bad readings:** nulls at any depth change no table, and a bad reading among them is named by its
  place in the caller's array.
- **Changing one thing,** in 209,000 random jobs: a row is the same when its zones are planned alone or as one
  zone. An uncased well's depths and sacks are the same with every diameter doubled and the yield quadrupled.
  One zone's unstaged plug is the same with the largest `max_shift`, or a `max_column` equal to its column.
- **Pumping the table's own figures,** for 613,000 stages: by the real pi, none is short or goes past balance.
- **The C side:** results outlive their well and their thread, and a well outlives its readings. Junk in an
  unset option is ignored, and an 80 KB stack is enough. Failing each of a heap's allocations in turn gives a
  status, and Valgrind found no error or leak. The small caller rightly prints an unseated joint, a tight hole,
  and a bad log, zone or setting.
- **Speed with stages and batches:** of 2,016 mixes of settings and logs, on 300,000 readings with up to 3,000
  zones, the slowest took 2.2 s.

### For the owner to decide
These follow the rules too, and use the same well and job.

6. **In open hole, a closed caliper counts as sound rock, and the sacks fall short with no warning.** A caliper
   is run in closed, so a raw log may begin this way. The zone is 1,900 to 1,950 ft, and the log reads 3.5 in from
   1,900 ft down. The plug of 1,850 to 2,000 ft gets 24 sacks, where the real hole takes 52. They stop at
   1,916.27 ft, which leaves the zone's top 16 ft open. README.md says to leave such readings out, but its "can't
   tell a closed caliper from damage" only holds in casing. Should a hole give its bit size, to catch this?
7. **A caliper at full reach also gives too few sacks.** The zone is 1,500 to 1,510 ft, and a 24 in washout from 1,480
   to 1,530 ft reads 16 in, as far as the arms go. The plug gets 93 sacks, where the real hole takes 184. They
   stop near 1,499 ft, in the washout and 49 ft below the plug's top. README.md doesn't name this limit. Should
   readings at the tool's reach count as unmeasured?
8. **Six inches of unlogged hole below the shoe refuse a cased well's bottom plug.** Total depth is 800.50 ft,
   the log ends at the shoe, and the zone is 700 to 760 ft. The plug is refused as "unmeasured from 800.00 to
   800.50 ft", though `max_gap` is 5 ft. NOTES.md gives that rule, but SPEC.md only refuses a long stretch.
9. **One bad setting frees the well, if the caller uses one `plugs_Heap` for both.** After a batch of 1,001, a
   good job gets `plugs_HEAP_LOST`. plugs_rt.h says so, but README.md doesn't. With a NULL heap, as in the small
   caller, the well is kept.
