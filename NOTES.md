# Notes

## Open questions about the spec
- **What if a stretch of wall can't be built within the rules,** such as a 30 mm pier between two
  fixed openings? No rule is bent. As little as possible is left as a gap, and reported as a misfit.
  An opening that merely causes extra cuts isn't a misfit, and shows in the cutting list.
- **How is the offset between joints measured?** Edge to edge, so it's the length by which one brick
  laps another. That's stricter than center to center by one joint. An offset of 0 means no rule.
- **Are suggested shifts applied?** Not to the wall as drawn. They come from a second call, with the
  plan that they'd give, so that a quote never rests on a move that the client hasn't agreed to.
- **What if a sill, a head or the top of the wall falls partway up a row?** Bricks are never cut in
  height. The strip that's left over is reported as a misfit, and isn't in the quantities.

## Rules that must always hold
1. Every row adds up: its bricks, joints, openings and any reported gaps make exactly the wall's
   length, in whole millimeters.
2. I'm never asked to lay a piece smaller than my minimum, or a joint outside my limits.
3. Vertical joints in neighboring rows are at least my offset apart.
4. No brick stands in an opening, and whatever is left unbuilt is reported as a misfit.
5. A fixed opening never moves, and no other moves further than I allow.
6. A suggested shift leaves me better off: fewer misfits, or as many and fewer cuts.
7. The cutting list and the quantities are those of the rows, so I don't run short.
