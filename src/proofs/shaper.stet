// Why the shaper's cycles add up to a rightly shaped row.

part of shaper

// The longest join in the table is the row's next shape.
proof fn longest_is_next_shape(
  before: Shaper,
  after: Shaper,
  automaton: Automaton,
  rules: List<Rule>,
  letters: List<Tile>,
  old_cells: [Tile],
  cells: [Tile],
) {
  spec row = Lettering { rules, letters, cursor: before.cursor }

  require automaton.has_joins(rules), before.has_settled(row, old_cells)
  require before.settled < after.settled <= letters.size, letters.size == cells.size <= 1 << 48
  require before.is_longest(automaton, letters, cells, after.settled)
  require every column in 0..before.settled { cells[column] == old_cells[column] }
  require if before.cursor is some(column) and before.settled <= column < after.settled {
    after.settled == before.settled + 1
  }

  claim after.has_settled(row, cells)

  spec from = before.settled
  prove every to in after.settled + 1..=letters.size { row.join_in(from, to) is none }
  prove after.settled == from + 1 or row.join_in(from, after.settled) is not none
  shapes.shapes_abut(row, from)
}

// This requires what Shaper.step claims of one cycle.
proof fn step_keeps_shaping(
  before: Shaper,
  after: Shaper,
  automaton: Automaton,
  rules: List<Rule>,
  known: [Tile],
  old_cells: [Tile],
  cells: [Tile],
  fetched: Int,
) {
  require automaton.has_joins(rules), before.is_shaping(automaton, rules, known, old_cells)
  require fetched <= known.size,
    after.probe <= max(before.probe, fetched),
    cells.size == old_cells.size
  require before.settled <= after.settled,
    after.row_length == before.row_length,
    after.cursor == before.cursor
  require every column in 0..cells.size {
    if not (before.settled <= column < after.settled) { cells[column] == old_cells[column] }
  }

  require if before.cursor is some(column) and before.settled <= column < after.settled {
    after.settled == before.settled + 1
  }

  require every letters: List<Tile> {
    if before.has_read(automaton, letters) and before.sees(letters, old_cells, fetched) {
      after.has_read(automaton, letters)
        and (after.settled == before.settled
          or before.is_longest(automaton, letters, cells, after.settled))
    }
  }

  claim after.is_shaping(automaton, rules, known, cells)

  prove every letters: List<Tile> {
    if letters.size == after.row_length and known.is_prefix_of(letters) {
      after.has_read(automaton, letters)
        and after.has_settled(Lettering { rules, letters, cursor: after.cursor }, cells)
    }
  } by {
    if after.settled > before.settled {
      longest_is_next_shape(before, after, automaton, rules, letters, old_cells, cells)
    }
  }
}

// Once every cell is settled, the row has the shapes that the font's joins call for.
pub proof fn finished_row_is_right(
  shaper: Shaper,
  automaton: Automaton,
  rules: [Rule],
  letters: [Tile],
  cells: [Tile],
) {
  require shaper.is_shaping(automaton, rules, letters, cells), shaper.settled == shaper.row_length
  claim Lettering { rules, letters, cursor: shaper.cursor }.is_shaped_as(cells)
}
