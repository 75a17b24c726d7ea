# brickwall

A library for C that sets out a brick wall around its doors and windows. It lays every row, adjusts
the mortar joints within your limits to avoid slivers, and returns the rows, a cutting list, and the
bricks and mortar needed. It also suggests small shifts of the openings that would save cutting.
It does the same for a job of two, three or four walls that meet at corners, such as a garage.

## Build it, and run the sample caller

    stet release brickwall.stet --lib c -o out
    cc -O2 -iquote out hosts/c/estimate.c out/libbrickwall.a -pthread -o out/estimate
    out/estimate out/garage.svg

That sets out one wall, and then a garage of four with its cuts rounded to fives. It draws the garage
in out/garage.svg, and prints:

    One wall, as drawn: 32 rows, 0 misfits
      cut   7 stretchers to 185 mm
      cut   7 stretchers to 170 mm
      cut   7 stretchers to 133 mm
      cut  60 stretchers to 102 mm
      cut   7 stretchers to 73 mm
      cut   7 stretchers to 65 mm
      398 bricks, of which 55 are cut into 95 pieces, and 114 liters of mortar
    Move opening 2 by -26 mm along and +0 mm up
    Then: 32 rows, 0 misfits
      cut  74 stretchers to 102 mm
      394 bricks, of which 37 are cut into 74 pieces, and 114 liters of mortar
    A garage, as drawn, with a cut step of 5 mm:
      wall 1: 32 rows, 0 misfits
      wall 2: 32 rows, 0 misfits
      wall 3: 32 rows, 0 misfits
      wall 4: 32 rows, 0 misfits
      cut   7 stretchers to 185 mm
      cut   7 stretchers to 170 mm
      cut   7 stretchers to 135 mm
      cut  14 stretchers to 105 mm
      cut  14 stretchers to 100 mm
      cut   7 stretchers to 70 mm
      cut   7 stretchers to 65 mm
      2278 bricks, of which 39 are cut into 63 pieces, and 672 liters of mortar
    Move opening 1 of wall 2 by -12 mm along and +0 mm up
    Then:
      wall 1: 32 rows, 0 misfits
      wall 2: 32 rows, 0 misfits
      wall 3: 32 rows, 0 misfits
      wall 4: 32 rows, 0 misfits
      cut  21 stretchers to 105 mm
      cut  21 stretchers to 100 mm
      2274 bricks, of which 21 are cut into 42 pieces, and 672 liters of mortar

## Call it

All lengths are whole millimeters, from the wall's bottom left corner. out/brickwall.h describes
every field.

```c
#include <stdio.h>
#include "brickwall.h"

int main(void) {
  brickwall_Face stretchers[] = {brickwall_Face_stretcher};
  brickwall_Course bond[] = {{{stretchers, 1, 0}, .indent = 0}, {{stretchers, 1, 0}, .indent = 6}};
  brickwall_Opening door = {.x = 890, .y = 0, .width = 910, .height = 2100, .is_fixed = true};
  brickwall_Wall wall = {
    .length = 2690, .height = 2400,
    .openings = {&door, 1, 0},  // A list is its data, its size and a 0.
    .brick = {.length = 215, .width = 102, .height = 65},
    .pattern = {bond, 2, 0},
    .vertical_joint = {.min = 8, .ideal = 10, .max = 12},
    .bed_joint = {.min = 8, .ideal = 10, .max = 12},
    .min_piece = 65, .min_offset = 50, .saw_kerf = 3,
  };

  brickwall_PlanOrProblem plan = brickwall_set_out(&wall);
  if (plan.kind == brickwall_PlanOrProblem_failed) return 1;  // brickwall_describe says why.

  // The quantities leave out any misfits, so look at those before you quote.
  printf("%zu misfits, %lld bricks\n", plan.ok.misfits.size, (long long)plan.ok.quantities.bricks);
  brickwall_drop_Plan(&plan.ok);
}
```

| Call | Returns | Free it with |
|-|-|-|
| `brickwall_set_out(&wall)` | The plan, with every opening where it's drawn | `brickwall_drop_Plan` |
| `brickwall_suggest_shifts(&wall, max_shift)` | A shift for each opening, and the plan that they'd give | `brickwall_drop_Suggestion` |
| `brickwall_describe(&problem)` | Why a wall was refused, as text with no zero byte after it | `brickwall_drop_Text` |
| `brickwall_set_out_job(&job)` | Each wall's rows and misfits, and the job's cutting list and quantities | `brickwall_drop_JobPlan` |
| `brickwall_suggest_job_shifts(&job, max_shift)` | Each wall's shifts, the walls after them, and the plan that they'd give | `brickwall_drop_JobSuggestion` |
| `brickwall_describe_job_problem(&problem)` | Why a job was refused, naming any wall at fault by its number from 1 | `brickwall_drop_Text` |

A **misfit** is a rectangle that the rules left unbuilt: a gap in a row, or a strip where a sill, a
head or the top of the wall falls between rows.

A **pattern** is a list of courses from the bottom up. Each has faces that repeat along the row, and
an indent, which is the cut piece that it starts with, in twelfths of a brick.

| Bond | Courses |
|-|-|
| Stretcher | stretcher, at indents 0 and 6 |
| English | header at indent 0, and then stretcher at 9 |
| Flemish | header and stretcher, at indents 0 and 9 |
| Raking | stretcher, at indents 0, 4 and 8 |
| English garden wall | stretcher at indents 0, 6 and 0, and then header at 9 |
| Header | header, at indents 0 and 9 |

A pattern with headers makes a wall one brick thick, and the quantities include the stretchers behind
the face. Any other is half a brick thick. NOTES.md has the smaller rules.

Setting out a house wall takes a few milliseconds, or up to a tenth of a second if it has to be laid
again to close a gap or keep its bond. Suggesting shifts of up to 50 mm takes about half a second for
3 openings, 5 seconds for 10 along a 23 m wall, and a few minutes for 30 at that spacing. At offsets
of 45 and 46, English and Flemish usually take two or three times as long, and at worst ten. No length
may be over a kilometer, and a wall that's a kilometer each way takes from 10 seconds and 4 GB to 100
seconds and 12 GB. Closing a gap between two storeys is slower: up to a minute for a crowded wall 150
m long, and another 1.5 seconds for each 1,000 square meters. Those figures are for ordinary bricks
and joints. The memory grows with the number of bricks, and the time with the vertical joint's range
too, so don't give a huge maximum to mean that there's none. A call that runs out of memory aborts the
process.

## Walls that meet at corners

A **job** is two, three or four walls in stretcher bond, from left to right as seen from outside. Each
one's right end meets the next one's left end at a square outside corner. Four close into a rectangle,
and with fewer, the two outer ends are finished like a single wall's. Each wall has its own openings
and a length along its outside face, and they share everything else. With `bond` from above:

```c
brickwall_Opening door = {.x = 665, .y = 0, .width = 2260, .height = 2100, .is_fixed = true};
brickwall_JobWall walls[] = {{3590, {&door, 1, 0}}, {.length = 5840}, {.length = 3590}, {.length = 5840}};
brickwall_Job garage = {
  .walls = {walls, 4, 0}, .height = 2400,
  .brick = {.length = 215, .width = 102, .height = 65},
  .pattern = {bond, 2, 0},
  .vertical_joint = {.min = 8, .ideal = 10, .max = 12},
  .bed_joint = {.min = 8, .ideal = 10, .max = 12},
  .min_piece = 65, .min_offset = 56, .saw_kerf = 3,
};

brickwall_JobPlanOrJobProblem plan = brickwall_set_out_job(&garage);
if (plan.kind == brickwall_JobPlanOrJobProblem_failed) return 1;

// This is 2,330 whole bricks and 28 cut pieces. Each of plan.ok.walls has its rows and its misfits.
printf("%lld bricks\n", (long long)plan.ok.quantities.bricks);
brickwall_drop_JobPlan(&plan.ok);
```

All the walls have the same rows. At a corner, one wall runs through with a whole stretcher, and the
other shows that brick's **end**, a part that's as long as a brick is wide. They swap at every row. The
brick and the mortar under it count once. An end isn't a piece, so the minimum doesn't apply to it.

Shifts are judged on the whole job. Openings with level sills or heads go up or down together even in
different walls, but plumb and touching only count within a wall.

A job is refused if:
- It has under two walls or over four, or four with opposite lengths unequal.
- Its pattern isn't stretcher bond.
- A brick's length, less its width and an ideal joint, is under the offset.
- A wall is under two bricks' lengths long for each corner that it has.
- An opening is nearer to a corner than a brick's length.
- Any wall, or the limit for shifts, would be refused by the calls for one wall.

Setting out a garage takes about a twentieth of a second, and up to a quarter. Shifts of up to 50 mm
for four openings take 1 to 5 seconds, or up to 20 if they're all out of gauge in one long wall. For
32 openings in four 23 m walls, they take about a minute. Four walls that are a kilometer long and
200 m high take 45 seconds and 5 GB, and both grow with the area.

## Cutting to round sizes

Set `.cut_step = 5` in a wall or a job if your saw's stop is marked in fives. A step of 0 or 1 means
none, and one that's negative or over a kilometer is refused.

The rows are set out as they are with no step. Then each cut piece goes to the multiple just under or
just over its length: the nearer, or in a tie the shorter. The joints beside it take up the difference,
as evenly as the rules allow. The rows, the cutting list and the quantities all show the rounded
pieces, in a suggestion too. Whole bricks, the ends of corner bricks, the misfits, the number of cut
pieces and the shifts don't change.

**Your other rules come first, so some pieces may still fall between the marks.** A piece takes the
further multiple if the nearer would be a whole face or more, or would break your minimum piece, your
joint limits, your offset or the bond's limit of four cuts. If both would, it keeps its length. With a
step of 5 and joints of 8 to 12 mm:

| Piece | Beside it | Becomes |
|-|-|-|
| 117 | Two 10 mm joints | 115, with two of 11 |
| 117 | One 10 mm joint | 115, with a joint of 12 |
| 117 | One 11 mm joint | 120, with a joint of 8 |
| 213 | One 9 mm joint | 210, with a joint of 12 |
| 213 | One 10 mm joint | 213, since 210 would need a joint of 13 |
| 117 | No joint, as it fills a pier | 117 |

In drawn house walls with those joints, a 65 mm minimum and a 56 mm offset, over 99 in 100 of the
pieces that were off a five were rounded. With a 100 mm minimum or a 75 mm offset it was 90 to 95, and
in English bond at its full lap of 46 mm, about 75. A step that's much wider than the joints' range
rounds far fewer. Rounding adds little to the time or the memory.

## What's promised about gaps, cuts and the bond

These are for bricks of 215 by 102 by 65 mm, with joints of 8 to 12 mm that are ideally 10.

**In stretcher bond, no row has a gap** when all of these hold:
- No opening is over another, and each is at least 450 mm wide.
- Every pier is at least 450 mm wide, including the two at the wall's ends.
- The minimum piece is up to 102 mm with an offset up to 56 mm, or up to 65 mm with an offset up to
  75 mm.

**That goes for a wall of two storeys too.** It has a band at least 1200 mm high, along its whole
length, that no opening reaches into. The openings under the band must meet those limits when taken
by themselves, and so must those over it. The two storeys' openings needn't be in line. To get from
one storey's jambs to the other's, the joints may step sideways from row to row, which takes more cuts.

**It also goes for a job of one storey,** if each wall is within those limits and every pier at a corner
is at least 665 mm wide. A wall with no openings is one pier. Nothing is promised for a job of two
storeys.

**In English or Flemish bond, you get the bond that you asked for** when all of these hold:
- No opening is over another, and each is at least 450 mm wide.
- Every pier is at least 450 mm wide, including the two at the wall's ends. A wall with no openings
  is one pier.
- The minimum piece is up to 65 mm, with any offset that's accepted.

Either course may come first, and either may have the indent, so long as the headers are centered on
the other course's stretchers. The promise means four things:
- No run has more than four bricks out of order. A **run** is a row's brickwork from a jamb or an end
  of the wall to the next in that row. A whole brick is **out of order** if it directly follows a
  whole brick that it never follows in its course of the pattern.
- No row has a gap.
- No row shows more than four cut pieces in one pier's width, or in one opening's width under or over
  it. A piece that crosses the line of a jamb counts on the side where its middle is.
- Of any two runs that lie one on the other, at least one has a header, whole or cut. So every pier
  has its two skins tied together.

**A plain wall keeps its bond, with only a few cuts,** when all of these hold:
- It's a single wall in stretcher, raking, English garden wall or header bond, as in the table.
- It has no openings, and is at least 2000 mm long, or 3000 at an offset over 100 mm. It may be any
  height.
- The minimum piece is up to 65 mm, with any offset that's accepted.

Then no row has a gap, shows more than four cut pieces, or has more than four bricks out of order. The
rows still follow the pattern, though they may start with another piece than the indent gives. In
raking bond, some lengths also take a line of cut pieces that rakes through the wall with the bond.

All these promises hold with a cut step. They go for a suggestion's plan too, if its openings are
within the limits after their shifts.

Other walls and bricks get the same search, but it doesn't try every layout. So **outside these
limits, a reported gap may be avoidable, and a row may leave its bond.** In any wall, a sill, a head
or a top that falls between rows is still a misfit.

## How far you can trust it

Every proof is about the calls that return. That a call does return, without aborting the process, is
only tested. So is the step that hands each wall of a job the job's brick, joints and other settings.

**Checked on every call,** by a check that's proved to pass only rows that keep these rules. The
searches that lay the rows and round their pieces aren't proved to keep them. If a bug in either broke
a rule, the call would abort the process rather than return the plan.
- Each row's bricks, joints, openings and gaps add up to the wall's length.
- No piece is under the minimum, and no header is laid in a half-brick wall.
- A cut piece is shorter than its whole face.
- Every vertical joint and bed joint is within its limits, and no two bricks in a row touch.
- A vertical joint has a piece or a gap on each side, so it's never beside another, at a jamb or at
  the wall's end.
- Vertical joints in neighboring rows keep the offset.
- The rows stack from the base without passing the top, until there's no room for another on an ideal
  joint.
- Nothing is laid in an opening, and a row is only open where an opening reaches into it.
- A gap is shorter than the minimum piece, or longer than a brick. Beside a corner brick, it may also
  be as short as the thinnest joint, or shorter. The check doesn't ask whether a gap was avoidable, so even a
  whole row left unbuilt would pass, and be reported as a misfit.
- In a job, all of those hold on each wall's face. An end is only at a corner, and is as long as a
  brick is wide.
- At each corner the two walls' rows are level. In every row one has a whole stretcher there and the
  other an end, and they swap in the next.

**Proved of every plan,** from any call, once its rows have passed that check:
- Each square millimeter of the wall that's neither built nor an opening is in exactly one misfit. No
  misfit is empty, or covers anything else.
- The cutting list has one line for each size of cut piece in the rows, with its true count, and no
  other line.
- The counts of whole bricks and cut pieces are those of the rows, and the total is the whole bricks
  plus the bricks to cut.
- In a wall one brick thick, the list and the counts have each stretcher twice, whole or cut, for the
  one behind the face.
- The bricks to cut give all the cut pieces, at most two from each, with room for the saw's kerf. One
  brick fewer wouldn't do, if short pieces are paired with long ones in order of size.
- The mortar is the volume that's built, less its bricks, and is rounded up to liters.
- In a job, each wall has its own misfits, and the rest is true of all the walls' rows together. An
  end counts for no brick and no mortar, so each corner brick counts once, as the other wall's
  stretcher.

**Proved of rounding,** by comparing the rows before it and after:
- With a step of 0 or 1, it changes nothing.
- Each row keeps its level, and the same kinds of part in the same order, and so as many cut pieces.
- No whole brick, end, opening or gap moves or changes its length, nor any joint that isn't beside a
  cut piece.
- A cut piece is either left as it was, or is on a multiple less than a step from its old length.
  That it's rounded when it can be is only tested.

**Proved of every suggestion:**
- A fixed opening never moves. No other moves further than `max_shift` on either axis, or changes
  size.
- The openings stay inside the wall and clear of each other. Each touches just the edges of the wall
  and the other openings that it was drawn touching, so a door stays on the ground. None goes from
  wholly on one side of another to wholly on its opposite side.
- Two openings move the same distance up or down if their sills or their heads were drawn exactly
  level. They move the same distance along if their left jambs, their right jambs or their center
  lines were drawn exactly plumb. If they touch, even at a corner, they get the same shift both ways.
  That holds however far apart they are, and through any chain of openings.
- `set_out` doesn't refuse the wall with those openings, and the plan is the one that it gives.
- Either the plan is better than the wall as drawn, with a smaller total area of misfits, or the same
  area and fewer cut pieces, or else nothing moves and it's the plan as drawn.
- In a job, the first three hold within each wall, and the last two of the whole job and
  `set_out_job`. Two openings in different walls also move the same distance up or down if their
  sills or heads were drawn level, and none ends up nearer to a corner than a brick's length.

**Proved of refusals:** a call is refused if, and only if, a length, a joint or the cut step is out of
range, the pattern is malformed or laps by less than the offset, its headers don't suit the brick or the
minimum piece, an opening is outside the wall or overlaps another, or `max_shift` is negative. A job is
refused if, and only if, one of the reasons listed for jobs applies. Working out how far a pattern laps
is only tested.

**Only tested:**
- The three promises about gaps, cuts and the bond, including those for two storeys and for jobs.
- No gap could be bricked up with the rest of the wall left as it is, before any rounding.
- A step makes no difference to the rows before they're rounded, to the list of misfits or to the shifts.
- No one piece could be rounded any better, short of sliding it along the row or changing others.
  Pieces that are in each other's way are tried together, but a longer chain of changes may round a
  few more.
- The rows follow the pattern, and at ordinary offsets the plain stretches between openings aren't
  chopped up. The search doesn't always find the fewest cuts.
- The bed joints meet as great a length of the sills, the heads and the top as any could, over all the
  walls of a job.
- A job's mortar is what fills its walls as seen from above, with each corner counted once.
- A hole gets the same rows whether it's drawn as one opening or as several.
- Each misfit's kind, and how what's unbuilt is divided into misfits.
- The order of the cutting list, and that no other way of pairing the pieces takes fewer bricks.
- The search for shifts finds useful ones, and prefers the smaller. It doesn't try them all. Along
  the wall it skips most millimeters, and for about one wall in five, another would save more cuts.
- Which reason a refusal gives, and which wall it names.

The tests in C are in hosts/c/tests.c, and test/hosts.sh builds and runs them. They include 20,000
small walls with odd bricks, joints and patterns, and 1,500 such jobs.
