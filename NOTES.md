# Notes

## Open questions
None.

## Rules that must always hold
1. Every plug covers its zones plus my margin, and no zone is left out of the table.
2. No two plugs overlap.
3. I'm never short of cement: sacks are whole, round up, and fill the hole as it was measured, inside the
   casing or below it.
4. I'm never given a plug that crosses an unmeasured stretch, and a refusal names those depths.
5. A plug's ends never stand in damaged casing or badly washed-out rock, except for a bottom that rests at
   total depth.
6. The water never pushes the cement past its balance, where it would wash into the plug.
7. I'm never given a plug below any reading that my pipe can't pass.
8. My pipe never stands in a longer column of cement than my limit.
9. A plug's stages join from its bottom to its top, with no gap or overlap, and each has the sacks to fill
   its own part.
10. No stage's water pushes its cement past balance, and no stage's cement enters an unmeasured stretch.
11. No planned stage has fewer sacks than my smallest batch.
12. No stage has more sacks than it needs with the excess, except to make up that batch.
13. Once I give the caliper's limits, no sacks, water or volume are worked out from a reading that's off its
    scale.
14. A refusal blames my smallest batch exactly when the plug can't be staged and that batch alone stands too
    long.
15. Every list with a bad zone gives an error that names the first one.

## Other rules
- The casing and the open hole each have their own gaps, which include the stretches from their top to
  their first reading, and from their last reading to their bottom. A short one of those takes the diameter
  of its one reading.
- Two unmeasured stretches that meet at the shoe, or at one reading on the scale, are named as two.
- The hole around a reading that's off the scale is unmeasured, however short that stretch is, in casing too.
  It runs between the nearest readings on the scale on that side of the shoe, or else to that side's end.
- Such a reading still stops a pipe that's no narrower, and is named at its own depth. It can still make a bad
  log, so one over 200 in does, whatever the full reach is.
- The point halfway between two readings is rounded toward the surface, to 0.01 ft.
- There's one string of casing at most, which starts at the surface.
- A tight reading exactly at the shoe is named at its own depth.
- A reading whose diameter is zero or less is skipped, whatever its depth. Any other that's out of order,
  repeats a depth or is outside the hole fails the whole log.
- A job's settings are checked before its zones, so a call that has both wrong only gives the status for the
  setting.
- A seat lies outside its zone, so a seat that's longer than the margin serves as the margin. At the
  surface or the bottom it can run into the zone, and a hole that's shorter than the seat has to be sound
  throughout.
- Unmeasured hole is never a seat. An end that moves across it to find one, or to reach total depth, makes
  the plug cross it, and the plug is then refused for that stretch.
- A refused plug is still merged with those that it overlaps, and the merged plug is judged as a whole.
  Other rows aren't affected.
- A refusal gives one reason, the first of these: the plug crosses a gap, the pipe can't pass, the top has
  no seat, the bottom has no seat. Then, for each stage from the bottom up: the cement rises into a gap, the
  plug can't be staged.
- One reading that's no wider than the pipe refuses every plug below it, even if the hole is unmeasured on
  both sides of it. Unmeasured casing stops a pipe that's no narrower than the inside diameter that was
  given, from that stretch's top. Otherwise, unmeasured hole above a plug is taken to let the pipe through.
- A job may limit the column, which runs from a stage's bottom to its top of cement with the pipe in. It may
  equal the limit. With no limit, a plug is one stage.
- Each stage is worked out as a plug of its own. Spare cement from the stage below never counts toward it.
- Stages go up from the plug's bottom, until all that's left is within the limit. A joint is at the
  shallowest depth that keeps the column within the limit and leaves `seat` feet of plug above. If that
  leaves less than `seat` feet below, the plug can't be staged, and the refusal names that stage's bottom.
  Earlier joints aren't moved to avoid it.
- A joint then moves down, by up to `max_shift`, to the nearest depth with `seat` feet of sound wall just
  below, all inside its stage. If there's none it stays, and that stage is marked unseated. It may lie in
  a zone.
- Before each stage, all that's left is taken as one. If that cement would rise into a gap whose bottom is
  less than the limit above the stage's bottom, the plug is refused.
- A planned row gives its total sacks, but no total of water, which a crew might pump in one go.
- A job may give a smallest batch, of 1 to 1,000 sacks, so 0 is out of range. A stage that has fewer, after
  the excess and rounding up, is raised to exactly that, and gives how many sacks were added.
- The whole batch is used. A stage's slurry, tops, water and top-up, and its row's total, count the excess,
  the rest of the last sack and any added sacks.
- Added sacks also count toward a stage's column, the gaps that it rises into and the plugs that it reaches.
  So if the smallest batch alone would stand longer than the limit from a stage's bottom, the plug can't be
  staged. That's a reason of its own, which names that bottom. It's given even if no smaller batch would do.
- Slurry that would overflow at the surface with the pipe in is given as `top_up`. It's part of the
  sacks, and isn't in addition to them. It includes the excess and any added sacks, so some may be left once
  the hole is full.
- The water is for pushing only. It doesn't include mixing water, or the lines at the surface.

### Settled by the owner
- The pipe needs no clearance. Pipe of 2.875 in passes a hole of 2.876 in.
- A seat may lie in a bridged gap, even where it has no reading at all.
- A long gap between sound readings of the casing takes the casing's given diameter, and isn't marked.
- Open hole with no reading at all is unmeasured, however short it is, even just below the shoe.
- Two refused plugs aren't joined in order to seat them.
- A plug never moves off its zone. Each end moves outward until it has a seat, and if there's none within
  reach, the plug is refused. A washout or damaged casing between the ends is filled.
- A margin that runs past the surface or the bottom of the hole stops there. A zone that is itself outside
  the hole is an error.
- An end at the surface needs a seat, so a washout or damaged casing in the first `seat` feet refuses a plug
  that has to end there.
- A plug crosses a stretch that only its cement rises into, even if that's only with the pipe in.
- Plugs overlap if one's spare cement reaches the next, so they're merged. Only the last stage's counts, and
  a merged plug is staged afresh from its bottom. They're merged even if added sacks are what reach the next
  plug, and that one is refused.
- The library doesn't search for other stages to avoid a refusal.
- The crew circulates out a lower stage's spare cement, and the plan relies on that. The table doesn't flag
  such cement, even where it stands in the next plug.
- There's no spacer. The well is taken to be full of the same water that pushes the cement, so the cement
  balances when it's level inside and outside the pipe.
- The units are feet, inches, barrels and cubic feet per sack. There's no metric form.
