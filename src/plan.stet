// What the caller gets back.

import ./job { JobWall }
import ./wall { Face, Opening }

// A cut header is narrowed along its length, like a queen closer. A gap is a misfit. An end is
// the end of a corner brick, which is a stretcher in the wall that this one meets.
pub type PartKind = stretcher | header | cut_stretcher | cut_header | joint | opening | gap | end

pub data Part { kind: PartKind, x: Int, length: Int }

pub data Row {
  // The bottom of the row's bed joint. Its bricks stand on that joint.
  y: Int,
  bed_joint: Int,
  // From left to right, with nothing between them.
  parts: List<Part>,
}

pub type MisfitKind =
  // A gap in one row that's shorter than the minimum piece, as in a very narrow pier. Beside a
  // corner brick, it may be one that's too short even for a joint.
  | sliver
  // A gap in one row that's longer than a brick, where no place was found for a joint.
  | no_bond
  // The strip between a sill and the last whole row under it.
  | sill
  // The strip between an opening's head and the first whole row over it.
  | head
  // The strip between the last row and the top of the wall.
  | top

// A rectangle of wall that's left unbuilt, and isn't in the quantities.
pub data Misfit { kind: MisfitKind, x: Int, y: Int, width: Int, height: Int }

// One line of the cutting list: `count` pieces that each show `length` of a face.
pub data Cut { face: Face, length: Int, count: Int }

// These allow nothing for breakage or spilled mortar.
pub data Quantities {
  // The sum of the next two.
  bricks: Int,
  whole_bricks: Int,
  // One brick gives two of the cut pieces where they fit.
  bricks_to_cut: Int,
  cut_pieces: Int,
  mortar_cubic_mm: Int,
  // The same, rounded up.
  mortar_liters: Int,
  // A brick's length if the pattern has headers, and otherwise its width.
  wall_thickness: Int,
}

pub data Plan {
  // From the bottom up.
  rows: List<Row>,
  misfits: List<Misfit>,
  cuts: List<Cut>,
  quantities: Quantities,
}

// One wall of a job, as seen from outside.
pub data WallPlan { rows: List<Row>, misfits: List<Misfit> }

pub data JobPlan {
  // One for each wall, in the same order.
  walls: List<WallPlan>,
  // These are for the whole job. A corner brick counts once, as a whole brick.
  cuts: List<Cut>,
  quantities: Quantities,
}

// A move to the right and upward. Either may be negative.
pub data Shift { dx: Int, dy: Int }

// The shifts are meant to be made together.
pub data Suggestion {
  // One for each opening, in the same order. It's all zero for one that stays.
  shifts: List<Shift>,
  // The openings after their shifts.
  openings: List<Opening>,
  // The wall with those openings.
  plan: Plan,
}

// The shifts are meant to be made together.
pub data JobSuggestion {
  // A list for each wall, with one shift for each of its openings.
  shifts: List<List<Shift>>,
  // The walls, with their openings after those shifts.
  walls: List<JobWall>,
  // The job with those walls.
  plan: JobPlan,
}

pub fn Part.end(self) -> Int { @x + @length }

pub fn Part.middle(self) -> Int { @x + @length / 2 }

pub fn Part.is_piece(self) -> Bool { @kind is :stretcher | :header | :cut_stretcher | :cut_header }

pub fn Part.is_cut(self) -> Bool { @kind is :cut_stretcher | :cut_header }

pub fn Part.is_brick(self) -> Bool { @is_piece() or @kind is :end }

pub fn area_of(misfits: [Misfit]) -> Int { misfits.sum(misfit => misfit.width * misfit.height) }
