// Says how well a job would come out, for a search that asks about many that are much alike.
//
// Moving an opening along leaves the other walls as they were, and moving it up often changes only
// the bed joints. So each wall's score is kept, under all that decides how its rows are laid.

import ./edges { Edge }
import ./elevation { Elevation, Showing }
import ./gauge
import ./job { Job }
import ./rows { Stage }
import ./run { Span }
import ./turns { Score }

// The area that's left unbuilt, and then the number of cut pieces.
pub type Trouble = (Int, Int)

// It judges each wall by its rows at one stage.
pub type Judge { stage: Stage, scores: Map<Shape, Score> = Map() }

// An elevation, without the heights of its rows.
data Shape {
  length: Int,
  rows: Int,
  left: Showing?,
  right: Showing?,
  // Where each opening is along the wall, and which rows it reaches into.
  holes: List<(Span, Span)>,
  run_starts: List<Edge>,
  run_ends: List<Edge>,
}

pub fn Judge.new(stage: Stage) -> Judge { Judge { stage } }

pub fn Judge.trouble(edit self, job: Job) -> Trouble {
  var unbuilt = 0, cut_pieces = 0
  for way in @choose(job) {
    score = @score(way)
    unbuilt += way.wall.length * way.wall.height
      - way.wall.openings.sum(hole => hole.width * hole.height)
    for row, level in way.levels { unbuilt -= score.built[row] * (level.top - level.bottom) }
    cut_pieces += score.cut_pieces
  }

  (unbuilt, cut_pieces)
}

// Returns whether two judges give each wall the same score, in the way that each would lay it.
pub fn Judge.agrees_with(edit self, edit other: Judge, job: Job) -> Bool {
  @scores_of(job) == other.scores_of(job)
}

fn Judge.scores_of(edit self, job: Job) -> List<Score> { @choose(job).map(way => @score(way)) }

fn Judge.choose(edit self, job: Job) -> List<Elevation> {
  turns.choose(job, gauge.levels(job), way => @score(way))
}

fn Judge.score(edit self, way: Elevation) -> Score {
  shape = shape_of(way)
  if @scores.get(shape) is some(known) { return known }
  score = Score.of(way.wall, rows.lay_rows(way, @stage))
  @scores[shape] = score
  score
}

fn shape_of(way: Elevation) -> Shape {
  holes = way.wall.openings.map(hole => {
    first = way.levels.partition_point(level => level.top <= hole.y)
    end = way.levels.partition_point(level => level.bottom < hole.head())
    (Span { start: hole.x, end: hole.right() }, Span { start: first, end })
  })

  Shape {
    length: way.wall.length,
    rows: way.levels.size,
    left: way.left,
    right: way.right,
    holes,
    run_starts: edges.run_starts(way.wall),
    run_ends: edges.run_ends(way.wall),
  }
}
