# Notes

## Open questions
SPEC.md is a brief, and leaves these open. Each has the answer that the library gives today.

- **Should readings inside the casing count?** They don't, since the casing is taken to be as it was
  described. So where the log shows it collapsed to 2 in, a plug below is still planned for 2.875 in pipe.
  Where the log shows 20 in, as at parted casing, an end can be seated there and the sacks are too few.
  Such readings could count as rock does, but then noise in the casing would refuse good plugs.
- **How much clearance does the pipe need?** Any. Pipe of 2.875 in passes a hole of 2.876 in, with no
  allowance for its couplings or for flow around it. That would take another setting.
- **Can a seat be in a bridged gap?** Yes. If `max_gap` is longer than `seat`, an end can be seated where
  there's no reading at all, on the word of the readings at each side.
- **Should two refused plugs be joined, if that would seat them?** They aren't. Zones on each side of a
  washout that's too long for `max_shift` are both refused, though one plug across it would do. Passing
  them as one zone gives that plug.
- **What does avoiding a washout mean, when the zone has to be covered anyway?** A plug never moves off
  its zone. Each end moves outward until it stands in a length of sound hole, and if there's none
  within reach, the plug is refused. A washout between the ends is filled.
- **What if the margin runs past the surface or the bottom of the hole?** The plug stops there, since
  there's no more hole to cover. A zone that is itself outside the hole is an error.
- **Does an end at the surface or on the bottom need a seat?** Yes, since rule 5 has no exception. That
  end can't move any further, so a washout in the hole's first or last `seat` feet refuses a plug that
  has to end there. If a plug may rest on a washed-out bottom, rule 5 has to change first.
- **Does a plug cross a stretch that only its cement rises into?** Yes. Cement stands higher than the
  plug's top, most of all with the pipe in, and the water can't be worked out without that volume.
- **Do plugs overlap if only one's spare cement reaches the next?** Yes, so they're merged. Otherwise the
  pipe couldn't be run to the bottom of the upper one.
- **Is there a spacer?** No. The well is taken to be full of the same water that pushes the cement, so
  the cement balances when it's level inside and outside the pipe.
- **Which units?** Feet, inches, barrels and cubic feet per sack. There's no metric form.

## Rules that must always hold
1. Every plug covers its zones plus my margin, and no zone is left out of the table.
2. No two plugs overlap.
3. I'm never short of cement: sacks are whole, round up, and fill the hole as it was measured.
4. I'm never given a plug that crosses a long unmeasured stretch, and a refusal names those depths.
5. A plug's ends never stand in badly washed-out rock.
6. The water never pushes the cement past its balance, where it would wash into the plug.

## Other rules
- The stretches from the surface or the shoe to the first reading, and from the last reading to the total
  depth, are gaps like any other. A short one takes the diameter of its one reading. Open hole with no
  reading at all is unmeasured, however short it is.
- The point halfway between two readings is rounded toward the surface, to 0.01 ft.
- There's one string of casing at most, which starts at the surface. Readings at or above its shoe are
  checked, and then ignored.
- A reading whose diameter is zero or less is skipped, whatever its depth. Any other that's out of order,
  repeats a depth or is outside the hole fails the whole log.
- A seat lies outside its zone, so a seat that's longer than the margin serves as the margin. At the
  surface or the bottom it can run into the zone, and a hole that's shorter than the seat has to be sound
  throughout.
- Unmeasured hole is never a seat. An end that moves across it to find one makes the plug cross it, and the
  plug is then refused for that stretch.
- A refused plug is still merged with those that it overlaps, and the merged plug is judged as a whole.
  Other rows aren't affected.
- A refusal gives one reason, the first of these: the plug crosses a gap, the pipe can't pass, the top has
  no seat, the bottom has no seat, the cement rises into a gap.
- One reading of the rock that's no wider than the pipe refuses every plug below it, even if the hole is
  unmeasured on both sides of it. Otherwise, unmeasured hole above a plug is taken to let the pipe through.
- Cement tops count all of the slurry, including the excess and the rest of the last sack.
- Slurry that would overflow at the surface with the pipe in is given as `top_up`. It's part of the
  sacks, and isn't in addition to them. It includes the excess, so some may be left once the hole is full.
- The water is for pushing only. It doesn't include mixing water, or the lines at the surface.
