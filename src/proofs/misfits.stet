// Terms and lemmas that only the proof about misfits uses.

part of misfits

spec fn is_left_by(wall: Wall, row: Row, spot: Spot) -> Bool {
  0 <= spot.x < wall.length
    and row.y <= spot.y < rules.top_of(wall, row)
    and not is_in_opening(wall.openings, spot)
    and not is_built_by(wall, row, spot)
}

spec fn is_level_with(level: Level, spot: Spot) -> Bool { level.bottom <= spot.y < level.top }

spec fn are_uncovered(kept: [Misfit], candidates: [Misfit], openings: [Opening]) -> Bool {
  have_area(kept) and every spot: Spot {
    times_reported(kept, spot)
      == once_if(times_reported(candidates, spot) > 0 and not is_in_opening(openings, spot))
  }
}

spec fn is_rest_of(strip: Misfit, rest: [Misfit], openings: [Opening], kept: [Misfit]) -> Bool {
  have_area(rest) and every spot: Spot {
    times_reported(rest, spot) == once_if(
      covers(strip, spot) and not is_in_opening(openings, spot) and times_reported(kept, spot) == 0
    )
  }
}

proof fn one_part_spans(parts: [Part], length: Int, x: Int) {
  require rules.adds_up(parts, length)
  claim parts.count(part => spans(part, x)) == once_if(0 <= x < length) and length >= 0

  if parts.last() is some(last) {
    one_part_spans(parts[..parts.size - 1], length - last.length, x)
  }
}

proof fn is_open_just_at_openings(wall: Wall, row: Row, x: Int) {
  require problem.openings_fit(wall, wall.openings), rules.row_is_arranged(wall, row)
  claim row.parts.count(part => part.kind is :gap and spans(part, x)) == once_if(
    0 <= x < wall.length
      and not rules.is_open_at(wall, row, x)
      and not any part in row.parts { part.kind is not :opening | :gap and spans(part, x) }
  )
  claim if rules.is_open_at(wall, row, x) {
    0 <= x < wall.length
      and not any part in row.parts { part.kind is not :opening and spans(part, x) }
  }

  one_part_spans(row.parts, wall.length, x)
}
