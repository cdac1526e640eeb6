# Notes

## Open questions
SPEC.md is a brief, and leaves these open. Each has the answer that the library gives today.

- **What does avoiding a washout mean, when the zone has to be covered anyway?** A plug never moves off
  its zone. Each end moves outward until it stands in a length of sound hole, and if there's none
  within reach, the plug is refused. A washout between the ends is filled.
- **What if the margin runs past the surface or the bottom of the hole?** The plug stops there, since
  there's no more hole to cover. A zone that is itself outside the hole is an error.
- **Does a plug cross a stretch that only its cement rises into?** Yes. Cement stands higher than the
  plug's top, most of all with the pipe in, and the water can't be worked out without that volume.
- **Do plugs overlap if only one's spare cement reaches the next?** Yes, so they're merged. Otherwise the
  pipe couldn't be run to the bottom of the upper one.
- **Is there a spacer?** No. The well is taken to be full of the same water that pushes the cement, so
  the cement balances when it's level inside and outside the pipe.
- **Which units?** Feet, inches, barrels and cubic feet per sack. There's no metric form.

## Rules that must always hold
1. Every plug covers its zones plus my margin, and no zone is left out of the table.
2. No two plugs overlap.
3. I'm never short of cement: sacks are whole, round up, and fill the hole as it was measured.
4. I'm never given a plug that crosses a long unmeasured stretch, and a refusal names those depths.
5. A plug's ends never stand in badly washed-out rock.
6. The water never pushes the cement past its balance, where it would wash into the plug.
