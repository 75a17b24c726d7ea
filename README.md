# brickwall

This is a C library for a bricklayer who wants to find the awkward cuts before quoting for a wall. You
give it the wall's size, its doors and windows, the brick, the bond and the mortar joints that you'll
accept. It lays every row, adjusts the joints to avoid slivers, and returns the rows, a cutting list,
and the bricks and mortar needed. Any part of the wall that it can't build within your rules is
reported as a **misfit**.

It can also suggest small **shifts** of the openings that would save cutting, round the cut pieces to
a **cut step** that suits your saw, and set out a **job** of two, three or four walls that meet at
corners. It's written in Stet, whose compiler proves some of what it does.

## Set out a wall

Save this as wall.c. It sets out a wall with one door, in stretcher bond. All lengths are whole
millimeters, from the wall's bottom left corner.

```c
#include <stdio.h>
#include "brickwall.h"

int main(void) {
  // Every other row starts with half a brick, which is an indent of 6 twelfths.
  brickwall_Face stretchers[] = {brickwall_Face_stretcher};
  brickwall_Course bond[] = {{{stretchers, 1, 0}, .indent = 0}, {{stretchers, 1, 0}, .indent = 6}};
  brickwall_Opening door = {.x = 890, .y = 0, .width = 910, .height = 2100, .is_fixed = true};
  brickwall_Wall wall = {
    .length = 2690, .height = 2400,
    .openings = {&door, 1, 0},  // A list is its data, its size and a 0.
    .brick = {.length = 215, .width = 102, .height = 65},
    .pattern = {bond, 2, 0},
    .vertical_joint = {.min = 8, .ideal = 10, .max = 12},
    .bed_joint = {.min = 8, .ideal = 10, .max = 12},
    .min_piece = 65,   // No piece may be shorter than this.
    .min_offset = 50,  // Vertical joints in neighboring rows must be this far apart.
    .saw_kerf = 3,
  };

  brickwall_PlanOrProblem made = brickwall_set_out(&wall);
  if (made.kind == brickwall_PlanOrProblem_failed) return 1;  // brickwall_describe says why.

  // The quantities leave out any misfits, so look at those before you quote.
  brickwall_Plan plan = made.ok;
  printf("%zu rows, %zu misfits\n", plan.rows.size, plan.misfits.size);
  for (size_t i = 0; i < plan.cuts.size; i++) {
    printf("cut %lld pieces to %lld mm\n", (long long)plan.cuts.data[i].count, (long long)plan.cuts.data[i].length);
  }
  printf("%lld bricks, %lld liters of mortar\n", (long long)plan.quantities.bricks, (long long)plan.quantities.mortar_liters);
  brickwall_drop_Plan(&plan);
}
```

Build the library and run the program, from this folder:

```sh
stet release brickwall.stet --lib c -o out
cc -O2 -iquote out wall.c out/libbrickwall.a -pthread -o out/wall
out/wall
```

It prints:

```text
32 rows, 0 misfits
cut 60 pieces to 102 mm
272 bricks, 79 liters of mortar
```

out/brickwall.h describes every field. hosts/c/estimate.c is a fuller sample, which asks for shifts and
sets out a garage. Build it in the same way, and give it a name such as out/garage.svg to get a drawing.

## What's proved, and what's only tested

In short, every plan is checked against your rules before you get it, and its misfits and quantities
are proved true of its rows. That the plan is a good one, with few gaps and few cuts, is only tested.

Every proof is about the calls that return. That a call does return, without aborting the process, is
only tested. So is the step that hands each wall of a job the job's brick, joints and other settings.

### Checked on every call
The searches that lay the rows and round their pieces aren't proved. Their rows go through a check
that's proved to pass only those that keep these rules, and a call aborts rather than return any other.
- Each row's bricks, joints, openings and gaps add up to the wall's length.
- No piece is under the minimum, a cut piece is shorter than its whole face, and no header is laid in a
  half-brick wall.
- Every joint is within its limits, and vertical joints in neighboring rows keep the offset.
- No two bricks in a row touch. A vertical joint has a piece or a gap on each side, so it's never
  beside another, at a jamb or at the wall's end.
- The rows stack from the base without passing the top, until there's no room for another on an ideal
  joint.
- Nothing is laid in an opening, and a row is only open where an opening reaches into it.
- A gap is shorter than the minimum piece, or longer than a brick. Beside a corner brick, it may also
  be no longer than the thinnest joint. The check doesn't ask whether a gap was avoidable, so even a
  whole row left unbuilt would pass, and be reported as a misfit.
- In a job, all of those hold on each wall's face. At each corner the rows are level, and one wall has
  a whole stretcher while the other shows its end. They swap at every row. An end is only at a corner,
  and is as long as a brick is wide.

### Proved of every plan that passes the check
- Each square millimeter of the wall that's neither built nor an opening is in exactly one misfit. No
  misfit is empty, or covers anything else.
- The cutting list has one line for each size of cut piece in the rows, with its true count, and no
  other line.
- The counts of whole bricks and cut pieces are those of the rows, and the total is the whole bricks
  plus the bricks to cut. In a wall one brick thick, the list and the counts have each stretcher twice,
  whole or cut, for the one behind the face.
- The bricks to cut give all the cut pieces, at most two from each, with room for the saw's kerf. One
  brick fewer wouldn't do, if short pieces are paired with long ones in order of size.
- The mortar is the volume that's built, less its bricks, and is rounded up to liters.
- In a job, each wall has its own misfits, and the rest is true of all the walls' rows together. An
  end counts for no brick and no mortar, so each corner brick counts once.

### Proved of every suggestion
- A fixed opening never moves. No other moves further than `max_shift` on either axis, or changes size.
- The openings stay inside the wall and clear of each other. Each touches just the edges of the wall
  and the other openings that it was drawn touching, so a door stays on the ground. None goes from
  wholly on one side of another to wholly on its opposite side.
- Two openings move the same distance up or down if their sills or their heads were drawn exactly
  level. They move the same distance along if their left jambs, their right jambs or their center
  lines were drawn exactly plumb. If they touch, even at a corner, they get the same shift both ways.
  That holds however far apart they are, and through any chain of openings.
- `set_out` doesn't refuse the wall with the moved openings, and the plan is the one that it gives.
- Either the plan is better than the wall as drawn, with a smaller total area of misfits, or the same
  area and fewer cut pieces, or else nothing moves and it's the plan as drawn.
- In a job, the first three hold within each wall, and the last two of the whole job and
  `set_out_job`. Two openings in different walls also move the same distance up or down if their
  sills or heads were drawn level, and none ends up nearer to a corner than a brick's length.

### Proved of rounding to a cut step
- With a step of 0 or 1, it changes nothing.
- Each row keeps its level, and the same kinds of part in the same order, and so as many cut pieces.
- No whole brick, end, opening or gap moves or changes its length, nor any joint that isn't beside a
  cut piece.
- A cut piece is either left as it was, or is on a multiple less than a step from its old length.

### Proved of refusals
A call is refused if, and only if, a length, a joint or the cut step is out of range, the pattern is
malformed or laps by less than the offset, its headers don't suit the brick or the minimum piece, an
opening is outside the wall or overlaps another, or `max_shift` is negative. A job is refused if, and
only if, one of the reasons under [Walls that meet at corners](#walls-that-meet-at-corners) applies.

### Only tested
- The three promises in the next section hold.
- A gap can almost never be bricked up with the rest of the wall left as it is, before any rounding.
  The tests look for such a gap in 20,000 small walls and 1,500 jobs with odd bricks and joints. But
  outside the limits in the next section, a single wall can very rarely have one.
- The rows follow the pattern, and at ordinary offsets the stretches between openings aren't chopped
  up. The search doesn't always find the fewest cuts.
- The bed joints meet as great a length of the sills, the heads and the top as any could, over all the
  walls of a job.
- A hole gets the same rows whether it's drawn as one opening or as several.
- Each misfit has the right kind, and what's unbuilt is rightly divided into misfits.
- The cutting list is in order, and no other way of pairing the pieces takes fewer bricks.
- A job's mortar is what fills its walls as seen from above, with each corner counted once.
- The search for shifts finds useful ones, and of two that are as good it takes the smaller. Along the
  wall it skips most millimeters, and for about one wall in five, another shift would save more cuts.
- A step makes no difference to the rows before they're rounded, to the list of misfits or to the shifts.
- A piece is rounded when it can be, and no one piece could be rounded any better, short of sliding it
  along the row or changing others. Pieces that are in each other's way are tried together, but a
  longer chain of changes may round a few more.
- How far a pattern laps is worked out correctly, and a refusal names the right reason and wall.

To run the proofs and all the tests, use `stet prove --thorough` and `stet test --thorough --scripts`.

## What's promised about gaps, cuts and the bond

These promises are for bricks of 215 by 102 by 65 mm, with joints of 8 to 12 mm that are ideally 10.
They hold with a cut step too, and for a suggestion's plan if its openings are within the limits after
their shifts.

A **pier** is the brickwork between two openings, or between one and an end of the wall. A wall with no
openings is one pier. The first two promises are for a **roomy** wall, in which no opening is over
another, and every opening and every pier is at least 450 mm wide.

**In stretcher bond, no row of a roomy wall has a gap.** The minimum piece may be up to 102 mm with an
offset up to 56 mm, or up to 65 mm with an offset up to 75 mm. With those same settings:
- A wall of two storeys has no gap if each storey is roomy when taken by itself, and a band at least
  1200 mm high runs between them, along the whole wall, that no opening reaches into. The storeys'
  openings needn't be in line, but then the joints may step sideways from row to row, with more cuts.
- A job of one storey has no gap if each wall is roomy, and every pier at a corner is at least 665 mm
  wide. Nothing is promised for a job of two storeys.

**In English or Flemish bond, a roomy wall gets the bond that you asked for.** The minimum piece may be
up to 65 mm, with any offset that's accepted. Either course may come first, and either may have the
indent, so long as the headers are centered on the other course's stretchers. That means four things:
- No row has a gap.
- No run has more than four bricks out of order. A **run** is a row's brickwork from a jamb or an end
  of the wall to the next in that row. A whole brick is **out of order** if it directly follows a
  whole brick that it never follows in its course of the pattern.
- No row shows more than four cut pieces in one pier's width, or in one opening's width under or over
  it. A piece that crosses the line of a jamb counts on the side where its middle is.
- Of any two runs that lie one on the other, at least one has a header, whole or cut. So every pier
  has its two skins tied together.

**A plain wall, which has no openings, keeps its bond with only a few cuts.** That's for a single wall
of any height in stretcher, raking, English garden wall or header bond, as in the table below. It must
be at least 2000 mm long, or 3000 at an offset over 100 mm. The minimum piece may be up to 65 mm, with
any offset that's accepted.

No row of such a wall has a gap, shows more than four cut pieces, or has more than four bricks out of
order. The rows follow the pattern, though they may start with another piece than the indent gives. In
raking bond, some lengths also take a line of cut pieces that rakes through the wall with the bond.

Other walls and bricks get the same search, but it doesn't try every layout. So **outside these
limits, a reported gap may be avoidable, and a row may leave its bond.** In any wall, a sill, a head
or a top that falls between rows leaves a strip, which is a misfit just as a gap is.

## The calls

| Call | Returns | Free it with |
|-|-|-|
| `brickwall_set_out(&wall)` | The plan, with every opening where it's drawn | `brickwall_drop_Plan` |
| `brickwall_suggest_shifts(&wall, max_shift)` | A shift for each opening, to be made together, and the plan that they'd give | `brickwall_drop_Suggestion` |
| `brickwall_describe(&problem)` | Why a wall was refused, as text with no zero byte after it | `brickwall_drop_Text` |
| `brickwall_set_out_job(&job)` | Each wall's rows and misfits, and the job's cutting list and quantities | `brickwall_drop_JobPlan` |
| `brickwall_suggest_job_shifts(&job, max_shift)` | Each wall's shifts, the walls after them, and the plan that they'd give | `brickwall_drop_JobSuggestion` |
| `brickwall_describe_job_problem(&problem)` | Why a job was refused, naming any wall at fault by its number from 1 | `brickwall_drop_Text` |

No length may be over a kilometer. NOTES.md has the smaller rules.

### Patterns
A pattern is a list of courses from the bottom up. Each has faces that repeat along the row, and an
indent, which is the cut piece that it starts with, in twelfths of a brick. A pattern with headers
makes a wall one brick thick, and any other makes one half a brick thick.

| Bond | Courses |
|-|-|
| Stretcher | stretcher, at indents 0 and 6 |
| English | header at indent 0, and then stretcher at 9 |
| Flemish | header and stretcher, at indents 0 and 9 |
| Raking | stretcher, at indents 0, 4 and 8 |
| English garden wall | stretcher at indents 0, 6 and 0, and then header at 9 |
| Header | header, at indents 0 and 9 |

### Walls that meet at corners
A job lists its walls from left to right, as seen from outside. Each one's right end meets the next
one's left end at a square outside corner. Four close into a rectangle, and with fewer, the two outer
ends are finished like a single wall's. Each wall has its own openings and a length along its outside
face, and they share their rows and all the other settings. hosts/c/estimate.c shows how to write one.

At a corner, one wall runs through with a whole stretcher, and the other shows that brick's **end**. An
end isn't a piece, so the minimum doesn't apply to it.

A job is refused if:
- It has under two walls or over four, or four with opposite lengths unequal.
- Its pattern isn't stretcher bond.
- A brick's length, less its width and an ideal joint, is under the offset.
- A wall is under two bricks' lengths long for each corner that it has.
- An opening is nearer to a corner than a brick's length.
- Any wall, or the limit for shifts, would be refused by the calls for one wall.

### Cutting to round sizes
Set `.cut_step = 5` in a wall or a job if your saw's stop is marked in fives. A step of 0 or 1 means
none, and one that's negative or over a kilometer is refused.

The rows are set out as they are with no step. Then each cut piece goes to the nearer multiple, or in a
tie the shorter, and the joints beside it take up the difference as evenly as the rules allow. The
rows, the cutting list and the quantities all show the rounded pieces, in a suggestion too.

**Your other rules come first, so some pieces may still fall between the marks.** A piece takes the
multiple on its other side if the nearer would be a whole face or more, or would break your minimum
piece, your joint limits, your offset or the bond's limit of four cuts. If both would, it keeps its
length. With a step of 5 and joints of 8 to 12 mm:

| Piece | Beside it | Becomes |
|-|-|-|
| 117 | Two 10 mm joints | 115, with two of 11 |
| 117 | One 11 mm joint | 120, with a joint of 8 |
| 213 | One 9 mm joint | 210, with a joint of 12 |
| 213 | One 10 mm joint | 213, since 210 would need a joint of 13 |
| 117 | No joint, as it fills a pier | 117 |

In randomly drawn house walls with those joints, a 65 mm minimum and a 56 mm offset, over 99 in 100 of
the pieces that were off a five were rounded. With a 100 mm minimum or a 75 mm offset it was 90 to 95,
and in English bond at its full lap of 46 mm, about 75. A step that's much wider than the joints' range
rounds far fewer.

## Time and memory

These figures are for ordinary bricks and joints, and for shifts of up to 50 mm.

| Work | Takes |
|-|-|
| A house wall | A few milliseconds, or up to a tenth of a second if it has to be laid again |
| A garage | About a twentieth of a second, and up to a quarter |
| Shifts in one wall | Half a second for 3 openings, 5 seconds for 10 along 23 m, and a few minutes for 30 at that spacing |
| Shifts in a garage with 4 openings | 1 to 5 seconds, or up to 20 if they all miss the rows in one long wall |
| Shifts in four 23 m walls with 32 openings | About a minute |
| Closing a gap between two storeys | Up to a minute for a crowded wall 150 m long, and 1.5 seconds more for each 1,000 square meters |
| A wall that's a kilometer each way | From 10 seconds and 4 GB to 100 seconds and 12 GB |
| Four walls a kilometer long and 200 m high | 45 seconds and 5 GB |

At offsets of 45 and 46 mm, English and Flemish bond usually take two or three times as long, and at
worst ten. Rounding adds little. Time and memory grow with the number of bricks, and a call that runs
out of memory aborts the process. The time also grows with the vertical joint's range, so don't give a
huge maximum to mean that there's none.
