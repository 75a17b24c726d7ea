# Notes

## Open questions about the spec
- **What if a stretch of wall can't be built within the rules,** such as a 30 mm pier between two
  fixed openings? No rule is bent. As little as possible is left as a gap, and reported as a misfit.
  An opening that merely causes extra cuts isn't a misfit, and shows in the cutting list.
- **How is the offset between joints measured?** Edge to edge, so it's the length by which one brick
  laps another. That's stricter than center to center by one joint. An offset of 0 means no rule.
- **Are suggested shifts applied?** Not to the wall as drawn. They come from a second call, with the
  plan that they'd give, so that a quote never rests on a move that the client hasn't agreed to.
- **What if a sill, a head or the top of the wall falls partway up a row?** Bricks are never cut in
  height. The strip that's left over is reported as a misfit, and isn't in the quantities.

## Rules that must always hold
1. Every row adds up: its bricks, joints, openings and any reported gaps make exactly the wall's
   length, in whole millimeters.
2. I'm never asked to lay a piece smaller than my minimum, or a joint outside my limits.
3. Vertical joints in neighboring rows are at least my offset apart.
4. No brick stands in an opening, and whatever is left unbuilt is reported as a misfit.
5. A fixed opening never moves, and no other moves further than I allow.
6. A suggested shift leaves me better off: fewer misfits, or as many and fewer cuts.
7. The cutting list and the quantities are those of the rows, so I don't run short.

## Other rules that a user would notice
- A row is a bed joint with its bricks on top, so the wall's height includes the joint under the
  first row. There's no joint at a jamb or at the wall's ends, and lintels aren't modeled.
- A jamb doesn't count as a vertical joint for the offset.
- If the bed joints can't meet every sill, head and top, they meet the greatest length of them.
- An opening that reaches partway into a row takes out that row's bricks across its width.
- The pattern gives way to the rules: a joint may leave its place, or a header stand in for part of
  a stretcher. To save one cut, a joint moves by no more than about a third of a brick.
- A wall is refused if its pattern laps by less than the offset at the ideal joint, or if it has
  headers and two of them with an acceptable joint don't make a stretcher.
- A whole header counts as a piece, so the minimum can't be above its width. Joints are at least 1 mm.
- A half brick counts as a cut. One brick gives at most two pieces, of the same face, if both fit
  with the saw's kerf.
- Mortar fills every joint to the wall's full thickness. Nothing is allowed for frogs, breakage or
  waste.
- Shifts go along, up or down, and are meant to be made together. Of two that are as good, the
  smaller wins. None makes a pier appear or vanish.
