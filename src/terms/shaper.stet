// What the shaper does in a cycle, and what it has done so far. Claims use these definitions, which
// are never compiled. In the first four, `before` is the shaper one cycle earlier.

part of shaper

// Whether it's on the same row, hasn't gone back, and hasn't got ahead of the fetch unit.
spec fn Shaper.goes_on_from(self, before: Shaper, fetched: Int) -> Bool {
  @row_length == before.row_length
    and @cursor == before.cursor
    and @span == before.span
    and before.settled <= @settled
    and @probe <= max(before.probe, fetched)
}

// Whether it got on unless it had to wait, and the cursor's cell, or one of the span's, took one
// cycle once it had been fetched.
spec fn Shaper.keeps_time_after(self, before: Shaper, fetched: Int) -> Bool {
  has_got_on = @probe > before.probe or @settled > before.settled or @shaped > before.shaped
  (has_got_on or before.is_waiting(fetched))
    and if not is_clear(@cursor, @span, before.shaped, before.shaped + 1) {
      @shaped == if before.shaped < fetched { before.shaped + 1 } else { before.shaped }
    }
}

// Whether any shape that it settled is the longest that the automaton has for the letters there,
// whatever letters have yet to be fetched. The cursor's cell is a shape by itself, and so is each
// of the span's.
spec fn Shaper.settles_longest_after(
  self,
  before: Shaper,
  automaton: Automaton,
  old_cells: [Tile],
  fetched: Int,
) -> Bool {
  (is_clear(@cursor, @span, before.settled, @settled) or @settled == before.settled + 1)
    and every letters: List<Tile> {
      if before.has_read(automaton, letters) and before.sees(letters, old_cells, fetched) {
        @has_read(automaton, letters)
          and (@settled == before.settled
            or before.is_longest(automaton, letters, @last?.shape, @settled))
      }
    }
}

// Whether it drew any shape that it settled, with the first stroke that fits. Only that shape's
// cells and those of the one before it may change, and never the cursor's or the span's.
spec fn Shaper.draws_settled_after(
  self,
  before: Shaper,
  forms: Forms,
  old_cells: [Tile],
  cells: [Tile],
) -> Bool {
  is_drawn = if @settled == before.settled {
    @last == before.last
  } else {
    @has_drawn(before, forms, old_cells, cells)
  }

  is_drawn and cells.size == old_cells.size and every column in 0..cells.size {
    cells[column] == old_cells[column]
      or (@settled != before.settled
        and before.last_start() <= column < @settled
        and is_clear(@cursor, @span, column, column + 1))
  }
}

// Whether the settled cells are right for every row that begins with the letters that were known,
// and the rest of those letters are still in their cells.
pub spec fn Shaper.is_shaping(
  self,
  automaton: Automaton,
  rules: [Rule],
  forms: Forms,
  known: [Tile],
  cells: [Tile],
) -> Bool {
  opaque
  @probe <= known.size <= @row_length
    and cells.size == @row_length
    and (every column in @settled..known.size { cells[column] == known[column] })
    and every letters: List<Tile> {
      if letters.size == @row_length and known.is_prefix_of(letters) {
        @has_read(automaton, letters)
          and @has_settled(Lettering { rules, letters, cursor: @cursor, span: @span }, forms, cells)
      }
    }
}

spec fn Shaper.last_start(self) -> Int { @last?.from else @settled }

// Whether the row's next shape starts right after the settled cells, and those have the row's
// tiles, except that the last shape has no stroke on its right yet.
spec fn Shaper.has_settled(self, row: Lettering, forms: Forms, cells: [Tile]) -> Bool {
  last = @last else return @settled == 0
  row.shape_start(@settled) == @settled
    and @settled <= cells.size
    and last.from == row.shape_start(@settled - 1)
    and last.shape == row.shape_at(last.from)
    and last.left == stroke_into(row, forms, last.from)
    and (every column in 0..last.from { cells[column] == shown_tile(row, forms, column) })
    and last.is_drawn(forms, none, cells, @settled)
}

// Whether a shape's cells, up to `end`, have its form with this stroke on its right.
spec fn Settled.is_drawn(self, forms: Forms, right: Stroke?, cells: [Tile], end: Int) -> Bool {
  first_tile = first_tile_of(forms, FormKey { shape: @shape, left: @left, right })
  end <= cells.size and every column in @from..end { cells[column] == first_tile + column - @from }
}

// Whether one more shape has been drawn since `before`, and is connected if a stroke fits.
spec fn Shaper.has_drawn(
  self,
  before: Shaper,
  forms: Forms,
  old_cells: [Tile],
  cells: [Tile],
) -> Bool {
  last = @last else return false
  has_stroke = match before.last {
    some(earlier) if is_clear(@cursor, @span, last.from - 1, last.from + 1) =>
      last.left == first_fit(forms, earlier.shape, earlier.left, last.shape)
    else => last.left is none
  }

  has_stroke
    and last.from == before.settled
    and last.is_drawn(forms, none, cells, @settled)
    and if last.left is none {
      every column in 0..last.from { cells.get(column) == old_cells.get(column) }
    } else {
      before.last is some(earlier) and earlier.is_drawn(forms, last.left, cells, last.from)
    }
}

// Whether the cells that it may look at have these letters.
spec fn Shaper.sees(self, letters: [Tile], cells: [Tile], fetched: Int) -> Bool {
  letters.size == cells.size and every column in @settled..min(max(@probe, fetched), cells.size) {
    cells[column] == letters[column]
  }
}

// Whether state and longest are right for the letters that have been looked at.
spec fn Shaper.has_read(self, automaton: Automaton, cells: [Tile]) -> Bool {
  matched = @settled + (@longest?.size else 0)
  automaton.state_after(cells, @settled, @probe) == @state
    and (if @longest is some(join) {
      automaton.join_of(cells, @settled, matched) == join.first_tile
    })
    and every end in matched + 1..=@probe { automaton.join_of(cells, @settled, end) is none }
}

// Whether the shape from settled up to `end` is a whole join, or else one plain letter, and every
// longer join that starts there would cover the cursor or a cell of the span.
spec fn Shaper.is_longest(
  self,
  automaton: Automaton,
  letters: [Tile],
  shape: Tile?,
  end: Int,
) -> Bool {
  is_whole = match automaton.join_of(letters, @settled, end) {
    some(first_tile) if is_clear(@cursor, @span, @settled, @settled + 1) => shape == first_tile
    else => end == @settled + 1 and shape == letters.get(@settled)
  }

  is_whole and every further in end + 1..=letters.size {
    automaton.join_of(letters, @settled, further) is none
      or not is_clear(@cursor, @span, @settled, further)
  }
}
