# Notes

## Open questions about the spec
- In raking bond, must the rows repeat every three courses? At some lengths no three rows can: none of
  2035 mm do with an offset and a minimum piece of 65, however many cuts they have. So I took it that
  they needn't. Where whole bricks can't reach both ends, every row still laps the last by about a
  third, and a line of cut pieces rakes through the wall.
- Is it Flemish bond if the headers aren't centered on the stretchers, as with indents of 0 and 3? I
  took it not to be. It gets the same search, but a narrow pier may have no header.

## Rules that must always hold
1. Every row adds up: its bricks, ends, joints, openings and any reported gaps make exactly the
   wall's length, in whole millimeters.
2. I'm never asked to lay a piece smaller than my minimum, or a joint outside my limits. The end of a
   corner brick isn't a piece.
3. Vertical joints in neighboring rows are at least my offset apart.
4. No brick stands in an opening, and whatever else is left unbuilt is reported as a misfit, once.
5. A fixed opening never moves, and no other moves further than I allow, out of the wall, into
   another opening, off the ground or nearer to a corner than a brick's length.
6. A suggested shift leaves me better off: less area unbuilt, or just as much and fewer cut pieces.
   A job is judged as a whole. If I draw the openings there, I get the plan that was suggested.
7. The cutting list and the quantities are those of the rows, so I don't run short. In a job, nothing
   at a corner is counted twice or left out.
8. No rule about pieces, joints or the offset is bent to close a gap, keep the bond, save a cut or
   round one.
9. Within the limits that README.md gives for gaps, I'm never told that a wall of one or two storeys,
   or a job of one, can't be built.
10. Within the limits that README.md gives for the bond, I get the bond that I asked for, with or
    without openings, with its piers tied by headers, and with only a few cuts in each pier's or
    opening's width. In a bond other than English or Flemish, that's only for a wall with no openings.
11. Openings that I drew in line, or touching, stay that way after any suggested shift. Those that I
    drew level stay level even in different walls of a job.
12. At every corner the rows are level, and each has exactly one whole corner brick, from each wall in
    turn.
13. A cut step changes only cut pieces and the joints beside them. A piece goes to the multiple just
    under or just over its length, if it changes at all, and stays shorter than its whole face.
14. The misfits, the number of cut pieces and the suggested shifts are the same with a step as without.
15. The minimum piece, the joint limits, the offset and the bond all win over the cut step. A piece
    takes the further multiple, or else keeps its length.

## Other rules that a user would notice
- What no layout was found for is left as a gap, and reported as a misfit. Outside the limits in
  README.md, a gap may be avoidable. An opening that merely causes extra cuts isn't a misfit.
- The offset is measured edge to edge, so it's the length by which one brick laps another. An offset
  of 0 means no rule.
- Bricks are never cut in height. The strip that's left where a sill, a head or the top of the wall
  falls partway up a row is a misfit, and isn't in the quantities.
- Shifts are never applied to the wall as drawn. They come from a second call, with their own plan.
- Fewer gaps come first, then keeping the bond with no chopping, and then fewer cuts. So closing a gap
  or keeping the bond can add cuts, even in rows far from the trouble.
- Up to four bricks out of order in a run don't count as losing the bond, and may be laid to save a
  cut.
- A tie is worth any number of cuts. A run under two bricks long isn't laid again to get one.
- A wall is only laid again for a tie, or for a plain row's cuts, if that leaves all of it with no gap
  and in its bond. So outside README.md's limits, one bad pier can leave another untied.
- A row in a pattern with headers is chopped if it has more than four cut pieces side by side, or
  between one jamb or end of the wall and the next.
- A row is a bed joint with its bricks on top, so the wall's height includes the joint under the
  first row. There's no joint at a jamb or at the wall's ends, and lintels aren't modeled.
- A jamb doesn't count as a vertical joint for the offset.
- If the bed joints can't meet every sill, head and top, they meet the greatest length of them. In a
  job, that's over all its walls, so a wall may have a misfit that it wouldn't have alone.
- Where an opening touches another or the wall's edge, there's no sill, head or jamb to suit. So a hole
  gets the same rows whether it's drawn as one opening or as several.
- An opening that reaches partway into a row takes out that row's bricks across its width.
- The pattern gives way to the rules: a joint may leave its place, or a header stand in for part of
  a stretcher. To save one cut, a joint moves by no more than about a third of a brick.
- A wall is refused if its pattern laps by less than the offset at the ideal joint, or if it has
  headers and two of them with an acceptable joint don't make a stretcher.
- A whole header counts as a piece, so the minimum can't be above its width. Joints are at least 1 mm.
- There's no least amount that can be cut off a brick, so a piece may be just 1 mm short of whole.
- For the limit of four cuts in one pier's or opening's width, a cut piece that crosses a jamb's line
  counts once, on the side where its middle is.
- A half brick counts as a cut. One brick gives at most two pieces, of the same face, if both fit
  with the saw's kerf.
- Mortar fills every joint to the wall's full thickness. Nothing is allowed for frogs, breakage or
  waste.
- Any saving in unbuilt area, however small, is worth any number of cuts or of separate misfits.
- Shifts go along, up or down, and are meant to be made together. Of two that are as good, the
  smaller wins. None makes a pier appear or vanish by parting an opening from another or from the
  wall's edge, or by closing up to one. None takes an opening to the other side of another.
- A shift may narrow a pier that's too narrow to build, if it can't widen it enough. So a 40 mm pier
  may be cut down to 1 mm, but is never closed.
- A shift may leave two staggered openings with no height in common.
- Openings that have to move together are tried together. If one of them is fixed, or is on the wall's
  edge and would have to leave it, none moves that way, even where that leaves a misfit or more cuts.
- A shift may bring openings into line that weren't drawn so.
- At each corner, the wall that runs through in the bottom row is whichever gives the job fewer gaps,
  and then fewer cuts.
- A wall with a corner on its left takes its bond from that corner, whatever the pattern's indents.
- A corner brick is laid even where that leaves a gap between it and a jamb. With ordinary bricks, a
  65 mm minimum and a 56 mm offset, that's so of a pier from 216 to 287 mm wide, or from 330 to 351.
- If a brick's end isn't half its length, a long wall has a cut near the corner to get to a half lap.
- An opening may be shifted past the height of one in another wall.
- A strip under the top of a job is a misfit in each wall, along the whole of its face.
- In rounding, more pieces on a multiple come first, then more on their nearer one, and then even shares.
  So a piece may take its further multiple, or an uneven share, to let a neighbor be rounded.
- A rounded piece doesn't slide: a shorter one stays within its old place, and a longer one covers it.
- A cut stretcher is still one if it's rounded to a header's length, or less.
- Rounding takes no account of which pieces share a brick, so it can add bricks as well as save them.
