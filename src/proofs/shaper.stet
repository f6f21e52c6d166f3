// Why the shaper's cycles add up to a rightly shaped row.

part of shaper

// The longest join in the table is the row's next shape.
proof fn longest_is_next_shape(
  before: Shaper,
  automaton: Automaton,
  rules: List<Rule>,
  letters: List<Tile>,
  shape: Tile?,
  end: Int,
) {
  spec row = Lettering { rules, letters, cursor: before.cursor, span: before.span }
  spec from = before.settled

  require automaton.has_joins(rules), from < end <= letters.size <= 1 << 48
  require before.is_longest(automaton, letters, shape, end)
  require if not is_clear(before.cursor, before.span, from, end) { end == from + 1 }

  claim row.shape_end(from) == end and shape == row.shape_at(from)

  // A shape of several cells is one of the font's joins, and may be drawn there.
  prove end == from + 1 or row.join_in(from, end) is not none
}

// Drawing the row's next shape gives the one before it its final form.
proof fn drawing_settles(
  before: Shaper,
  after: Shaper,
  row: Lettering,
  forms: Forms,
  old_cells: [Tile],
  cells: [Tile],
) {
  spec from = before.settled

  require row.cursor == before.cursor,
    after.cursor == before.cursor,
    row.span == before.span,
    after.span == before.span,
    before.has_settled(row, forms, old_cells)
  require from < after.settled <= row.letters.size, row.letters.size == cells.size == old_cells.size
  require row.shape_end(from) == after.settled, after.last?.shape == row.shape_at(from)
  require after.has_drawn(before, forms, old_cells, cells)
  require every column in 0..before.last_start() { cells[column] == old_cells[column] }

  claim after.has_settled(row, forms, cells)

  shapes.shapes_abut(row, from)
  if before.last is some(earlier) { last_shape_is_shown(row, forms, earlier, cells, from) }
}

// A shape that's drawn with the stroke into the next one is as the row shows it.
proof fn last_shape_is_shown(row: Lettering, forms: Forms, last: Settled, cells: [Tile], end: Int) {
  require end > 0, row.shape_start(end) == end, last.from == row.shape_start(end - 1)
  require last.shape == row.shape_at(last.from), last.left == stroke_into(row, forms, last.from)
  require last.is_drawn(forms, stroke_into(row, forms, end), cells, end)
  claim every column in last.from..end { cells[column] == shown_tile(row, forms, column) }

  prove row.shape_start(last.from) == last.from

  shapes.shapes_abut(row, last.from)
}

// A cycle that does what Shaper.step claims keeps the shaper on its way to the right row.
proof fn step_keeps_shaping(
  before: Shaper,
  after: Shaper,
  automaton: Automaton,
  rules: List<Rule>,
  forms: Forms,
  known: [Tile],
  old_cells: [Tile],
  cells: [Tile],
  fetched: Int,
) {
  require automaton.has_joins(rules), before.is_shaping(automaton, rules, forms, known, old_cells)
  require fetched <= known.size, after.goes_on_from(before, fetched)
  require after.settles_longest_after(before, automaton, old_cells, fetched)
  require after.draws_settled_after(before, forms, old_cells, cells)

  claim after.is_shaping(automaton, rules, forms, known, cells)

  prove every letters: List<Tile> {
    if letters.size == after.row_length and known.is_prefix_of(letters) {
      after.has_read(automaton, letters)
        and after.has_settled(
          Lettering { rules, letters, cursor: after.cursor, span: after.span },
          forms,
          cells,
        )
    }
  } by {
    if after.settled > before.settled {
      // What the table found is the row's next shape, so drawing it settles those cells.
      longest_is_next_shape(before, automaton, rules, letters, after.last?.shape, after.settled)
      drawing_settles(
        before,
        after,
        Lettering { rules, letters, cursor: after.cursor, span: after.span },
        forms,
        old_cells,
        cells,
      )
    }
  }
}

// Once every cell is settled, the row has the shapes and forms that the font calls for.
pub proof fn finished_row_is_right(
  shaper: Shaper,
  automaton: Automaton,
  rules: [Rule],
  forms: Forms,
  letters: [Tile],
  cells: [Tile],
) {
  spec row = Lettering { rules, letters, cursor: shaper.cursor, span: shaper.span }

  require shaper.is_shaping(automaton, rules, forms, letters, cells),
    shaper.shaped == shaper.row_length

  // is_shaping only speaks of rows that code could hold, and a lemma's lists may be longer.
  require letters.size <= 1 << 48

  claim is_shown_as(row, forms, cells)

  if shaper.last is some(last) { last_shape_is_shown(row, forms, last, cells, shaper.settled) }
}
