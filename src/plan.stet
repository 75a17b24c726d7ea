// What the caller gets back.

// A cut header is narrowed along its length, like a queen closer. A gap is a misfit.
pub type PartKind = stretcher | header | cut_stretcher | cut_header | joint | opening | gap

pub data Part { kind: PartKind, x: Int, length: Int }

pub data Row {
  // The bottom of the row's bed joint. Its bricks stand on that joint.
  y: Int,
  bed_joint: Int,
  // From left to right, with nothing between them.
  parts: List<Part>,
}

pub type MisfitKind =
  // A gap in one row that's shorter than the minimum piece, as in a very narrow pier.
  | sliver
  // A gap in one row that's longer than a brick, where no place was found for a joint.
  | no_bond
  // The strip between a sill and the last whole row under it.
  | sill
  // The strip between an opening's head and the first whole row over it.
  | head
  // The strip between the last row and the top of the wall.
  | top

// A rectangle of wall that's left unbuilt, and isn't in the quantities.
pub data Misfit { kind: MisfitKind, x: Int, y: Int, width: Int, height: Int }

pub data Plan {
  // From the bottom up.
  rows: List<Row>,
  misfits: List<Misfit>,
}

pub fn Part.end(self) -> Int { @x + @length }

pub fn Part.is_piece(self) -> Bool { @kind is :stretcher | :header | :cut_stretcher | :cut_header }
