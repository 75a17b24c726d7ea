# Notes

## Open questions about the spec
There are none.

## Rules that must always hold
1. Every row adds up: its bricks, ends, joints, openings and any reported gaps make exactly the
   wall's length, in whole millimeters.
2. I'm never asked to lay a piece smaller than my minimum, or a joint outside my limits. The end of a
   corner brick isn't a piece.
3. Vertical joints in neighboring rows are at least my offset apart.
4. No rule about pieces, joints or the offset is bent to close a gap, keep the bond, save a cut or
   round one. The bond wins over the cut step too.
5. No brick stands in an opening, and whatever else is left unbuilt is reported as a misfit, once.
6. At every corner the rows are level, and each has exactly one whole corner brick, from each wall in
   turn.
7. The cutting list and the quantities are those of the rows, so I don't run short. In a job, nothing
   at a corner is counted twice or left out.
8. Within the limits that README.md gives for gaps, I'm never told that a wall of one or two storeys,
   or a job of one, can't be built.
9. Within the limits that README.md gives for the bond, I get the bond that I asked for, with or
   without openings, with its piers tied by headers, and with only a few cuts in each pier's or
   opening's width. In a bond other than English or Flemish, that's only for a wall with no openings.
10. A fixed opening never moves, and no other moves further than I allow, out of the wall, into
    another opening, off the ground or nearer to a corner than a brick's length.
11. Openings that I drew in line, or touching, stay that way after any suggested shift. Those that I
    drew level stay level even in different walls of a job.
12. A suggested shift leaves me better off: less area unbuilt, or just as much and fewer cut pieces.
    A job is judged as a whole. If I draw the openings there, I get the plan that was suggested.
13. A cut step changes only cut pieces and the joints beside them, and never the misfits, the number
    of cut pieces or the suggested shifts. A piece goes to the multiple just under or just over its
    length, or else keeps its length, and stays shorter than its whole face.

## Other rules that a user would notice

### Settled by the owner
- Raking bond needn't repeat every three rows, and at some lengths it can't. Every row still laps the
  last by about a third.
- Flemish bond has its headers centered on the stretchers. A pattern that's written off center, as with
  indents of 0 and 3, gets the same search, but a narrow pier may have no header.

### Rows and openings
- A row is a bed joint with its bricks on top, so the wall's height includes the joint under the
  first row. Lintels aren't modeled.
- Bricks are never cut in height. An opening that reaches partway into a row takes out that row's
  bricks across its width.
- An opening that merely causes extra cuts isn't a misfit.
- Where an opening touches another or the wall's edge, there's no sill, head or jamb to suit.
- The offset is measured edge to edge, so it's the length by which one brick laps another. A jamb
  doesn't count as a vertical joint for it, and an offset of 0 means no rule.
- A wall is refused if its pattern laps by less than the offset at the ideal joint, or if it has
  headers and two of them with an acceptable joint don't make a stretcher.
- A whole header counts as a piece, so the minimum can't be above its width. Joints are at least 1 mm.

### The bond and the cuts
- Fewer gaps come first, then keeping the bond with no chopping, and then fewer cuts. So closing a gap
  or keeping the bond can add cuts, even in rows far from the trouble.
- A row in a pattern with headers is chopped if it has more than four cut pieces side by side, or
  between one jamb or end of the wall and the next.
- The pattern gives way to the rules: a joint may leave its place, or a header stand in for part of
  a stretcher. To save one cut, a joint moves by no more than about a third of a brick, and up to four
  bricks in a run may be out of order.
- A tie, or a plain wall's limit of four cuts in a row, is worth any number of cuts. But a wall is only
  laid again for either if that leaves all of it with no gap and in its bond. So outside README.md's
  limits, one bad pier can leave another untied.
- A run under two bricks long isn't laid again to get a tie.
- A half brick counts as a cut. There's no least amount that can be cut off a brick, so a piece may be
  just 1 mm short of whole.
- Two pieces only come from one brick if they're of the same face.
- Mortar fills every joint to the wall's full thickness. Nothing is allowed for frogs, breakage or
  waste.

### Corners
- At each corner, the wall that runs through in the bottom row is whichever gives the job fewer gaps,
  and then fewer cuts.
- A wall with a corner on its left takes its bond from that corner, whatever the pattern's indents.
- If a brick's end isn't half its length, a long wall has a cut near the corner to get to a half lap.
- A corner brick is laid even where that leaves a gap between it and a jamb. With ordinary bricks, a
  65 mm minimum and a 56 mm offset, that's so of a pier from 216 to 287 mm wide, or from 330 to 351.
- Since a job's walls share their rows, one may have a misfit that it wouldn't have alone. A strip under
  the top of a job is a misfit in each wall, along the whole of its face.

### Shifts
- Any saving in unbuilt area, however small, is worth any number of cuts or of separate misfits. So a
  40 mm pier that can't be widened enough to build may be narrowed to 1 mm, though it's never closed.
- Openings that have to move together are tried together. If one of them is fixed, or is on the wall's
  edge and would have to leave it, none moves that way, even where that leaves a misfit or more cuts.
- A shift may bring openings into line that weren't drawn so, leave two staggered ones with no height
  in common, or take one past the height of an opening in another wall.

### Rounding
- More pieces on a multiple come first, then more on their nearer one, and then even shares. So a piece
  may take its further multiple, or an uneven share, to let a neighbor be rounded.
- A rounded piece doesn't slide: a shorter one stays within its old place, and a longer one covers it.
- A cut stretcher is still one if it's rounded to a header's length, or less.
- Rounding takes no account of which pieces share a brick, so it can add bricks as well as save them.
