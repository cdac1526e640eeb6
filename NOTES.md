# Notes

## Rules that must always hold
1. Every plug covers its zones plus my margin, and no zone is left out of the table.
2. No two plugs overlap.
3. I'm never short of cement. A plug's stages join from its bottom to its top, with no gap or overlap. Each
   one's sacks are whole, round up, and fill its part of the hole as it was measured, inside the casing or
   below it.
4. Neither a plug that I'm given nor any stage's cement enters an unmeasured stretch, and a refusal names
   those depths.
5. A plug's ends never stand in damaged casing or badly washed-out rock, except for a bottom that rests at
   total depth.
6. No stage's water pushes its cement past balance, where it would wash into the plug.
7. I'm never given a plug below any reading that my pipe can't pass.
8. My pipe never stands in a longer column of cement than my limit.
9. No planned stage has fewer sacks than my smallest batch, or more than it needs with the excess, except to
   make up that batch.
10. A refusal blames my smallest batch exactly when the plug can't be staged and that batch alone stands too
    long.
11. Once I give the caliper's limits, no sacks, water or volume are worked out from a reading that's off its
    scale.
12. Every list with a bad zone gives an error that names the first one.

## Other rules
These are the ones that neither SPEC.md nor README.md gives.

### The log
- A reading whose diameter is zero or less is skipped, whatever its depth, but counts when a bad reading is
  numbered. Any other fails the whole log if it's out of order, repeats a depth, is outside the hole or is
  over 200 in, even if it's off the scale.
- There's one string of casing at most, which starts at the surface.
- The casing and the open hole each have their own gaps, which include the stretches from their top to
  their first reading, and from their last reading to their bottom. A short one of those takes the diameter
  of its one reading.
- Open hole with no reading at all is unmeasured, however short it is, even just below the shoe.
- Two unmeasured stretches that meet at the shoe, or at one reading on the scale, are named as two.
- The point halfway between two readings is rounded toward the surface, to 0.01 ft.

### The pipe
- The pipe needs no clearance. Pipe of 2.875 in passes a hole of 2.876 in, but not one of 2.875 in.
- A tight reading that's exactly at the shoe, or is off the scale, is named at its own depth.

### Seats and stages
- A plug's seat can run into its zone only at the surface or the bottom, but a joint may lie in a zone
  anywhere. A hole that's shorter than the seat has to be sound throughout.
- A seat may lie in a bridged gap, even where it has no reading at all.
- Unmeasured hole is never a seat. An end that moves across it to find one, or to reach total depth, makes
  the plug cross it, and the plug is then refused for that stretch.
- A washout or damaged casing between a plug's ends is filled.
- A column may equal `max_column`.

### What's pumped
- Each stage is worked out as a plug of its own. Spare cement from the stage below never counts toward it.
- `top_up` is part of the sacks, and isn't in addition to them. It includes the excess and any added sacks,
  so some may be left once the hole is full.
- The water is for pushing only. It doesn't include mixing water, or the lines at the surface.
- There's no spacer. The well is taken to be full of the same water that pushes the cement.
- A planned row gives no total of water, which a crew might pump in one go.
- The table doesn't flag casing whose diameter is assumed, or a lower stage's spare cement that stands in
  the next plug.

### Refusals and errors
- A refusal gives one reason, the first of these: the plug crosses a gap, the pipe can't pass, the top has
  no seat, the bottom has no seat. Then, for each stage from the bottom up: the cement rises into a gap, the
  plug can't be staged.
- Cement rises into a gap even if it only reaches it with the pipe in.
- A refused plug is still merged with those that it overlaps, and the merged plug is judged as a whole.
  Other rows aren't affected.
- A job's settings are checked before its zones, so a call that has both wrong only gives the status for the
  setting.
- `barrels_in` refuses a span that goes below the bottom for that reason, even if it's also unmeasured.
