// Lays the rows from the bottom up, each one bonded to the one below.
//
// That gives few cuts, but a row can leave the next with no good way to be laid. So a wall that
// comes out with a flaw is laid again in other ways, and the best is kept. If even that breaks a
// promise, it's laid straight from the pattern.

import ./bond
import ./elevation { Elevation }
import ./flaws { Layout }
import ./methods
import ./plan { Row }

pub fn lay_rows(elevation: Elevation) -> List<Row> {
  wall = elevation.wall
  var best = search(elevation)
  if elevation.is_plain() and not best.keeps_promises() {
    best.take_if_promises_kept(wall, methods.lay_plain_wall(elevation))
  }

  if wall.has_headers() and not best.keeps_promises() { restore_bond(edit best, elevation) }
  take best.rows
}

// Returns the rows that `lay_rows` does, unless they break a promise.
pub fn lay_by_search(elevation: Elevation) -> List<Row> { take search(elevation).rows }

fn search(elevation: Elevation) -> Layout {
  wall = elevation.wall
  var best = Layout.new(wall, methods.lay_from_base(elevation))
  first_gaps = best.flaws.gaps

  // The tight rod meets more jambs, and so takes fewer cuts. But only the ideal one is sure to keep
  // the lap that the wall was accepted for.
  if best.flaws.surplus.cuts_and_strays > 0 {
    best.take_if_better(wall, methods.lay_over_dry_bond(elevation, bond.tight_rod(wall)))
  }

  if best.flaws.outweigh_cuts() {
    best.take_if_better(wall, methods.lay_over_dry_bond(elevation, bond.ideal_rod(wall)))
  }

  // A dry bond carries each jamb's cuts through every row. Now that it has shown that gaps can be
  // closed, it's worth trying a slower way that often closes them with fewer cuts.
  if best.flaws.gaps < first_gaps { best.take_if_better(wall, methods.lay_from_top(elevation)) }

  // A dry bond may also step out of order at each jamb, and a long run has all of those.
  if best.flaws.off_bond() > 0 {
    for rod in [bond.tight_rod(wall), bond.ideal_rod(wall)] {
      best.take_if_better(wall, methods.lay_over_pattern(elevation, rod))
    }
  }

  // Every search is free to leave the pattern, and this isn't.
  if wall.has_headers() and (best.flaws.gaps > 0 or best.flaws.off_bond() > 0) {
    best.take_if_better(wall, methods.cut_on(elevation, bond.ideal_rod(wall)))
  }

  // No one dry bond may suit the jambs of two storeys. Racking takes more cuts, so it comes last.
  if wall.is_stretcher_bond() and best.flaws.gaps > 0 {
    best.take_if_better(wall, methods.lay_racked(elevation))
  }

  best
}

// Rows that are cut from the pattern keep the bond wherever it's promised. Once they've shown
// that this wall can keep it, it's worth looking for a way that does so with fewer cuts.
fn restore_bond(edit best: Layout, elevation: Elevation) {
  wall = elevation.wall
  (ideal, cut) = methods.cut_from_pattern(elevation) else return
  best.take_if_promises_kept(wall, cut)
  if not best.keeps_promises() { return }
  for rod in [bond.tight_rod(wall), ideal] {
    best.take_if_promises_kept(wall, methods.lay_over_pattern(elevation, rod))
    best.take_if_promises_kept(wall, methods.lay_over_dry_bond(elevation, rod))
  }
}
