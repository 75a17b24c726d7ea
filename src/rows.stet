// Chooses how to lay a wall's rows. It makes a draft, and then goes down one ladder of other
// methods, each of which is only tried for a flaw that the best rows so far still have.
//
// Each promise in README.md rests on one method, which keeps it for any wall within its limits:
//
//   No gap in a wall of one storey, or in a job   lay_over_dry_bond, on the ideal rod
//   No gap in a wall of two storeys               lay_racked
//   A plain wall's bond and few cuts              lay_plain_wall
//   English and Flemish bond, with their ties     cut_from_pattern
//
// Those are the fallbacks, and tend to take many cuts. The rest are tried because they often do as
// well with fewer. A job also relies on turns.stet, to choose corners that suit its walls.

import ./bond
import ./elevation { Elevation }
import ./flaws { Layout }
import ./methods
import ./plan { Row }

// How far down the ladder a wall is taken.
pub type Stage =
  // Laid once, from the base. That's quick, and is mostly the same as the finished rows.
  | draft
  // The rows with the best rank. Their gaps are closed and their bricks put in order, as far as any
  // method did that, but a pier may be untied and a plain wall may have too many cuts.
  | mended
  // The rows of the plan. If the mended rows break a promise, these are any that were found to keep
  // them all, however many more cuts that takes.
  | finished

pub fn lay_rows(elevation: Elevation, stage: Stage = :finished) -> List<Row> {
  draft = methods.lay_from_base(elevation)
  if stage is :draft { return draft }

  var best = Layout.new(elevation.wall, draft)
  mend_over_dry_bond(edit best, elevation)
  mend_from_pattern(edit best, elevation)
  mend_two_storeys(edit best, elevation)
  if stage is :mended { return take best.rows }

  finish_plain_wall(edit best, elevation)
  finish_bond_with_headers(edit best, elevation)
  take best.rows
}

// Closes the gaps of one storey, and saves cuts in a wall of any kind.
fn mend_over_dry_bond(edit best: Layout, elevation: Elevation) {
  (wall, gaps_before) = (elevation.wall, best.flaws.gaps)

  // The tight rod meets more jambs, and so takes fewer cuts. But only the ideal one is sure to keep
  // the lap that the wall was accepted for.
  if best.flaws.surplus.cuts_and_strays > 0 {
    best.take_if_better(wall, methods.lay_over_dry_bond(elevation, bond.tight_rod(wall)))
  }

  if best.flaws.outweigh_cuts() {
    best.take_if_better(wall, methods.lay_over_dry_bond(elevation, bond.ideal_rod(wall)))
  }

  // A dry bond carries each jamb's cuts through every row. Now that it has shown that gaps can be
  // closed, it's worth trying a slower way that often closes them with fewer cuts.
  if best.flaws.gaps < gaps_before { best.take_if_better(wall, methods.lay_from_top(elevation)) }
}

// Brings a pattern with headers back into its bond. A dry bond may step out of order at each jamb,
// and a long run has all of those.
fn mend_from_pattern(edit best: Layout, elevation: Elevation) {
  wall = elevation.wall
  if not wall.has_headers() { return }
  if best.flaws.off_bond() > 0 {
    for rod in [bond.tight_rod(wall), bond.ideal_rod(wall)] {
      best.take_if_better(wall, methods.lay_over_pattern(elevation, rod))
    }
  }

  // Every method so far is free to leave the pattern, and this isn't.
  if best.flaws.gaps > 0 or best.flaws.off_bond() > 0 {
    best.take_if_better(wall, methods.cut_on(elevation, bond.ideal_rod(wall)))
  }
}

// No one dry bond may suit the jambs of two storeys. Racking takes more cuts, so it comes last.
fn mend_two_storeys(edit best: Layout, elevation: Elevation) {
  if not elevation.wall.is_stretcher_bond() or best.flaws.gaps == 0 { return }
  best.take_if_better(elevation.wall, methods.lay_racked(elevation))
}

fn finish_plain_wall(edit best: Layout, elevation: Elevation) {
  if not elevation.is_plain() or best.keeps_promises() { return }
  best.take_if_promises_kept(elevation.wall, methods.lay_plain_wall(elevation))
}

fn finish_bond_with_headers(edit best: Layout, elevation: Elevation) {
  wall = elevation.wall
  if not wall.has_headers() or best.keeps_promises() { return }
  (ideal_rod, cut) = methods.cut_from_pattern(elevation) else return
  best.take_if_promises_kept(wall, cut)
  if not best.keeps_promises() { return }

  // This wall can keep the promises, so it's worth looking for a way that takes fewer cuts. Mending
  // may have tried some of these, but it went by rank alone, and so passed over any whose ties cost
  // a cut. They're laid again, since a large wall's rows take too much memory to keep them all.
  for rod in [bond.tight_rod(wall), ideal_rod] {
    best.take_if_promises_kept(wall, methods.lay_over_pattern(elevation, rod))
    best.take_if_promises_kept(wall, methods.lay_over_dry_bond(elevation, rod))
  }
}
