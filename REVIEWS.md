# Reviews

## 2027-01-09, of 8f1d9b6

Unless a case says otherwise, the wall is 2400 high and in stretcher bond, bricks are 215 by 102 by 65
mm, both joints are 8 to 12 mm and ideally 10, the minimum piece is 65, the offset is 56, the kerf is 3
and there's no step. An opening is x, y, width and height. Rows count from 1 at the bottom.

### Bug: English bond is lost at an offset of 46 if its header course has the indent

**Input.** `set_out` with an offset of 46, and English bond written as stretchers at indent 0 and then
headers at indent 9 (a three-quarter brick) or 3 (a closer). The library accepts both patterns.

| Headers' indent | Length | Openings | What it did |
|-|-|-|-|
| 3 | 2710 | (1130, 1050, 630, 1050) | Nine of the 16 header courses (rows 2 to 14, 30 and 32) have too many stretchers. Rows 2 and 32 have seven side by side, which is over half the wall |
| 9 | 8540 | (1420, 0, 1200, 2100), (3270, 1050, 1770, 1050), (6360, 1050, 630, 1050), (7440, 900, 630, 1200) | Header courses 30 and 32 each have 22 bricks out of order, with stretchers scattered along them |

Neither plan has a misfit, so nothing warns of it. It happened in 5% of 94,000 drawn house walls with
those two patterns, and more rarely with the header course first. It wasn't seen at an offset of 45 or
less, in Flemish bond, or with English bond written as in README.md's table.

**Right answer.** No run has more than four bricks out of order. README.md and rule 10 in NOTES.md
promise that for English bond "with any offset that's accepted", and every pier and opening here is at
least 450 mm wide. Both walls can be built in bond at 46: the library does it when given stretchers at
indent 9 and then headers at indent 0.

### For the owner to decide

README.md or NOTES.md allows each of these, but they could cost you.
- **A shift can miss a large saving.** A wall 4490 long has doors at (904, 0, 910, 2025) and (2257, 0,
  1360, 2025), and 154 cut pieces. With 50 mm allowed, it moves the first by 1 mm, for 126. Moving them
  14 and 17 mm left gives 84, all of one size. When the openings of 6,000 walls and jobs that suit
  their bricks were nudged, 1 in 40 came back with more cuts than before, and none with more unbuilt.
- **A shift can make a pier that nobody would build.** A wall 4040 long has a fixed door at (665, 0, 910,
  2100) and a window at (1595, 1050, 1135, 1050). With 30 mm allowed, the 20 mm pier between them is
  narrowed to 1 mm, and is still a misfit in 14 rows.
- **A pier of about a brick and a half at a corner has gaps.** In a job of walls 5840 and 3590 long, a door
  at (340, 0, 2260, 2100) in the second leaves a 3 mm gap in every other row beside it.
- **Pieces stay between the saw's marks, and nothing flags them.** Take that 4040 wall with its window at
  x = 2270. At a step of 10, 51 of its 95 pieces are off the marks. At 5 none is, but its 60 halves
  become two sizes, 100 and 105. This is the open question in NOTES.md.
- **A piece won't slide by 1 mm to reach its nearer mark.** Take a wall 2784 by 1200 with a door at (403,
  0, 1002, 900), a minimum piece of 100 and a step of 5. The 199 in row 1 goes to 195, though 200
  between two 8 mm joints keeps every rule. That was so of 1 piece in 700, and each was still on a mark.

### What else was tried, with no bug found

All of it was through the released C library, with checks written apart from the project's.
- 48,000 walls and jobs with eight sizes of brick, 13 patterns, and openings that touch or stand over
  each other, each with and without a step. None aborted or had a gap that could be bricked up, and the
  step changed no misfit, shift or number of cuts.
- The promises about gaps and the bond, on over 500,000 walls and jobs at and near their limits, up to
  40 m long, with the bonds written in many ways. Only the bug above broke them.
- 2.2 million rounded pieces, each against every other place and multiple that it could have had.
- Openings listed in reverse, a screen wall with 200 holes, walls a kilometer long or high, the largest
  and smallest 64-bit numbers, and four threads at once. Memory didn't grow over 3,600 calls.
- Shifts for two-storey houses took up to 11 s for a wall, and 52 s for a job with 26 openings.
