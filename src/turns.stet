// Chooses which wall runs through each corner in the bottom row. They take turns from there up.
//
// A wall's rows depend only on its own two corners. So each wall is tried in up to four ways, and
// the job gets the best of those that agree at every corner.

import ./elevation { Elevation, Showing }
import ./flaws { Flaws }
import ./gauge { Level }
import ./job { Job }
import ./materials
import ./plan { Row }
import ./wall { Wall }

// How well a wall came out.
pub data Score {
  flaws: Flaws,
  cut_pieces: Int,
  // The length of each row that's neither open nor a gap.
  built: List<Int>,
}

pub fn Score.of(wall: Wall, rows: [Row]) -> Score {
  Score {
    cut_pieces: materials.quantities(wall, rows).cut_pieces,
    built: rows.map(row => row.parts.sum(part => if part.kind is :opening | :gap {
      0
    } else {
      part.length
    })),
    flaws: Flaws.of(wall, rows),
  }
}

// Returns a wall with each choice at each of its corners.
pub fn ways(job: Job, index: Int, levels: [Level]) -> List<Elevation> {
  corners = job.corners(index)
  choices(corners.left).flat_map(left => {
    choices(corners.right)
      .map(right => Elevation.new(job.wall(job.walls[index]), levels, left, right))
  })
}

fn choices(is_corner: Bool) -> List<Showing?> {
  if is_corner { [:stretcher, :end] } else { [none] }
}

// Returns one way for each wall, to give the fewest gaps and then the fewest cuts.
pub fn choose(job: Job, levels: [Level], score_of: fn(Elevation) -> Score) -> List<Elevation> {
  all_ways = List.filled_by(job.walls.size, index => ways(job, index, levels))

  // Scoring takes as long as laying, and a wall by itself has no choice.
  if all_ways is [only] { return only }
  var chains: List<Chain> = [Chain { picks: [], total: (0, 0, 0) }]
  for own_ways in all_ways {
    scores = own_ways.map(way => score_of(way))
    chains = chains.flat_map(
      chain => List.filled_by(scores.size, pick => chain.with_next(pick, scores[pick]))
    )
  }

  best = chains.filter(chain => chain.agrees(all_ways)).min_by(chain => chain.total)
    else panic("every wall can run through its right corner")

  List.filled_by(all_ways.size, index => all_ways[index][best.picks[index]])
}

// The index of a way for each wall so far, and their scores added up.
data Chain { picks: List<Int>, total: (Int, Int, Int) }

fn Chain.with_next(self, pick: Int, score: Score) -> Chain {
  (gaps, missing, cut_pieces) = @total
  Chain {
    picks: @picks + [pick],
    total: (gaps + score.flaws.gaps, missing + score.flaws.missing, cut_pieces + score.cut_pieces),
  }
}

// If the walls don't close, the last one's right and the first one's left are both none.
fn Chain.agrees(self, all_ways: [List<Elevation>]) -> Bool {
  every index in 0..@picks.size {
    next = (index + 1) % @picks.size
    all_ways[index][@picks[index]].right?.other() == all_ways[next][@picks[next]].left
  }
}
