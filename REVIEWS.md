# Reviews

The three bugs below have since been fixed, and so have the untied piers and the lost headers.

## 2027-01-09, of 8f1d9b6

Unless a case says otherwise, the wall is 2400 high and in stretcher bond, bricks are 215 by 102 by 65
mm, both joints are 8 to 12 mm and ideally 10, the minimum piece is 65, the offset is 56, the kerf is 3
and there's no step. An opening is x, y, width and height. Rows count from 1 at the bottom.

### Bug: English bond is lost at an offset of 46 if its header course has the indent

**Input.** `set_out` with an offset of 46, and English bond written as stretchers at indent 0 and then
headers at indent 9 (a three-quarter brick) or 3 (a closer). The library accepts both patterns.

| Headers' indent | Length | Openings | What it did |
|-|-|-|-|
| 3 | 2710 | (1130, 1050, 630, 1050) | Nine of the 16 header courses (rows 2 to 14, 30 and 32) have too many stretchers. Rows 2 and 32 have seven side by side, which is over half the wall |
| 9 | 8540 | (1420, 0, 1200, 2100), (3270, 1050, 1770, 1050), (6360, 1050, 630, 1050), (7440, 900, 630, 1200) | Header courses 30 and 32 each have 22 bricks out of order, with stretchers scattered along them |

Neither plan has a misfit, so nothing warns of it. It happened in 5% of 94,000 drawn house walls with
those two patterns, and more rarely with the header course first. It wasn't seen at an offset of 45 or
less, in Flemish bond, or with English bond written as in README.md's table.

**Right answer.** No run has more than four bricks out of order. README.md and rule 10 in NOTES.md
promise that for English bond "with any offset that's accepted", and every pier and opening here is at
least 450 mm wide. Both walls can be built in bond at 46: the library does it when given stretchers at
indent 9 and then headers at indent 0.

### For the owner to decide

README.md or NOTES.md allows each of these, but they could cost you.
- **A shift can miss a large saving.** A wall 4490 long has doors at (904, 0, 910, 2025) and (2257, 0,
  1360, 2025), and 154 cut pieces. With 50 mm allowed, it moves the first by 1 mm, for 126. Moving them
  14 and 17 mm left gives 84, all of one size. When the openings of 6,000 walls and jobs that suit
  their bricks were nudged, 1 in 40 came back with more cuts than before, and none with more unbuilt.
- **A shift can make a pier that nobody would build.** A wall 4040 long has a fixed door at (665, 0, 910,
  2100) and a window at (1595, 1050, 1135, 1050). With 30 mm allowed, the 20 mm pier between them is
  narrowed to 1 mm, and is still a misfit in 14 rows.
- **A pier of about a brick and a half at a corner has gaps.** In a job of walls 5840 and 3590 long, a door
  at (340, 0, 2260, 2100) in the second leaves a 3 mm gap in every other row beside it.
- **Pieces stay between the saw's marks, and nothing flags them.** Take that 4040 wall with its window at
  x = 2270. At a step of 10, 51 of its 95 pieces are off the marks. At 5 none is, but its 60 halves
  become two sizes, 100 and 105. This is the open question in NOTES.md.
- **A piece won't slide by 1 mm to reach its nearer mark.** Take a wall 2784 by 1200 with a door at (403,
  0, 1002, 900), a minimum piece of 100 and a step of 5. The 199 in row 1 goes to 195, though 200
  between two 8 mm joints keeps every rule. That was so of 1 piece in 700, and each was still on a mark.

### What else was tried, with no bug found

All of it was through the released C library, with checks written apart from the project's.
- 48,000 walls and jobs with eight sizes of brick, 13 patterns, and openings that touch or stand over
  each other, each with and without a step. None aborted or had a gap that could be bricked up, and the
  step changed no misfit, shift or number of cuts.
- The promises about gaps and the bond, on over 500,000 walls and jobs at and near their limits, up to
  40 m long, with the bonds written in many ways. Only the bug above broke them.
- 2.2 million rounded pieces, each against every other place and multiple that it could have had.
- Openings listed in reverse, a screen wall with 200 holes, walls a kilometer long or high, the largest
  and smallest 64-bit numbers, and four threads at once. Memory didn't grow over 3,600 calls.
- Shifts for two-storey houses took up to 11 s for a wall, and 52 s for a job with 26 openings.

## 2027-01-09, second review, of f3d4755

The defaults are those of the review above. The code hasn't changed, so its bug is still open. This one
looked at patterns and offsets that README.md's promises leave out, and at the number of cuts.

### Bug: a plain wall in raking bond is chopped up, and worse with every row

**Input.** `set_out` for a wall 3850 long with no openings. The pattern is three courses of stretchers,
at indents 0, 4 and 8.

**What it did.** It gave 262 cut pieces in 42 sizes, and 587 bricks, with no misfit. Rows 1 to 4 have two
cuts each. From there, short pieces spread leftward from the wall's end, until from row 25 up about every
other piece in a row is a cut, mostly of 65 to 85 mm, and the pattern is gone. At 4800 high it has 662.
A wall 10 mm longer or shorter has 42. Of the lengths from 2000 to 6000, 4% have a row with more than
six cuts, and 8% do at an offset of 65. It wasn't seen at 45 or less.

**Right answer.** About 64 cut pieces, and 555 bricks. README.md says that "the rows
follow the pattern, and the plain stretches between openings aren't chopped up". It allows that the
fewest cuts may be missed, and that a row may leave its bond, but nobody would quote for this wall. These
three rows keep every rule when they're repeated, and the library lays them itself for indents 0, 8, 4:
- 16 stretchers, 184 and 65
- 65, 16 stretchers and 195
- 140, 16 stretchers and 131

### Bug: near a full half lap, a plain wall in stretcher bond has strings of shaved bricks

**Input.** `set_out` with no openings, and stretcher bond as in README.md's table. Offsets up to 102 are
accepted.

| Length | Offset | What it did | Right answer |
|-|-|-|-|
| 5640 | 102 | 206 cut pieces, of which 156 are 212 mm. Row 2 has 12 of those side by side | 48 cut pieces. Rows of 65 and 24 stretchers take turns with rows of 175, 24 stretchers and 101 |
| 2260 | 100 | 116 cut pieces, of which 55 are 208 mm. Row 1 has six of those side by side | 64 cut pieces. Rows of 65, 9 stretchers and 178 take turns with rows of 173, 9 stretchers and 67 |

The same sentence in README.md rules this out. The library gives those right answers for indents 3 and
9, and its own rows for 0 and 6 already start with the same two pieces. Of 700 lengths from 2000 to
8990, 79 had a row with more than four cuts at an offset of 102, 19 at 100 and 16 at 95. No plain wall had
more than four cuts side by side at 90 or less, unless the minimum piece was raised to 102.

### For the owner to decide

README.md or NOTES.md allows each of these, but they could cost you.
- **A pier in a one-brick wall can have no header at all,** so nothing ties its two skins together. That's
  within the promise about the bond, which allows four bricks out of order in each run. Take a wall 2380
  long with a door at (687, 0, 1135, 2100), in Flemish bond at an offset of 40. The 558 mm pier on the
  right has no header in its 28 rows. In English bond at 46, so has the left pier of a wall 2405 long with
  a door at (588, 0, 1135, 2100). It was up to 1 in 75 drawn walls with piers of 450 to 900 mm.
- **Other bonds with headers can lose nearly all of them at an offset of 46,** even with no openings, and
  with no misfit. English garden wall bond (stretchers at 0, 6 and 0, then headers at 9) in a wall 4840
  long has 2 headers in each header course, against 40 at an offset of 45. Header bond (0 and 9) in a wall
  8980 long has 38 stretchers side by side in row 2. Try these when the first review's bug is fixed.
- **An offset of 100 leaves gaps in 1 in 5 drawn house walls, and makes shifts slow.** A wall 2300 long
  with a window at (1126, 750, 630, 1350) has 18 gaps, and none with indents 3 and 9. Shifts of 50 mm for
  a two-storey wall with eight openings took 79 s, against 1.2 s at an offset of 56.
- **Allowing a larger shift can give a worse suggestion,** as it did for 3% of drawn walls. A wall 6750
  long has openings at (575, 0, 1135, 2100), (2859, 750, 1135, 1350) and (5203, 0, 504, 2100). It gets 106
  cut pieces with 25 mm allowed, and 124 with 50.
- **With a thick blade, a step of 5 can nearly double the bricks to cut.** Take a wall 2132 long with a door
  at (554, 0, 910, 2100), and a kerf of 6. Its halves of 102 nearly all go to 105, and two no longer come
  from one brick. So it takes 220 bricks in place of 192.

### What else was tried, with no bug found

All of it was through the released C library.
- 490,000 tiny walls and jobs with odd bricks, joints, patterns and steps, some with shifts. None aborted
  or hung.
- The promises about gaps and the bond, on 31,000 walls and jobs with openings of any height from 1 mm,
  and with two storeys of 70 openings each. Splitting one storey's openings changed no row, and
  starting a garage from its next wall changed neither its misfits' area nor its number of cuts.
- English and Flemish bond with five other sizes of brick, and plain jobs in blocks and with thin joints.
- Shifts in walls with piers just over 450 mm never lost the bond, and a limit of 2^62 took under 8 s.
