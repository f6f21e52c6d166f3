// The second stage of the pipeline. It follows the fetch unit along a row buffer, and replaces the
// letters of each join with that join's tiles, in place.
//
// It looks at one cell in each cycle, for as long as some join could still match. Then it settles
// the longest join that it passed, or else one plain letter, and goes back to the cell after that.
//
// A shape is settled as if the word ended there. If a stroke fits between it and the shape before,
// both get their forms. That costs one more cycle, and the shape isn't shaped until it has passed.
//
// No join or stroke reaches the cursor's cell or the plain span, so each of those cells is settled
// in one cycle.

part proofs/shaper

import ./automaton { Automaton, State, start }
import ./font { Rule }
import ./forms { FormKey, Forms, Stroke }
import ./memory { Span }
import ./shapes { Lettering, is_clear }
import ./strokes { first_fit, first_tile_of, is_shown_as, shown_tile, stroke_into }
import ./tiles { Tile }

data Match { first_tile: Tile, size: Size }

// A shape that has been settled: its first cell, its plain form's first tile and its left stroke.
data Settled { from: Size, shape: Tile, left: Stroke? }

pub type Shaper {
  pub readonly row_length: Size,

  // The cursor's column and the plain span, if they're in this row.
  pub readonly cursor: Size?,
  pub readonly span: Span?,

  // The cells before this one have been drawn. The last shape among them is drawn again if a stroke
  // leaves it for the next, and the others are final.
  settled: Size = 0,

  // How many cells count as shaped. It's `settled`, except that it lags a shape behind until the
  // cycle for a stroke into that shape has passed.
  pub readonly shaped: Size = 0,

  // Joins and strokes stay in resumed..stop, the stretch around settled that has neither the cursor
  // nor the span. It's kept so that most cycles needn't look at those.
  resumed: Size = 0,
  stop: Size,

  // The next cell to look at. The letters from settled up to here led to state.
  probe: Size = 0,
  state: State = start,
  longest: Match? = none,

  // The shape that ends at settled.
  last: Settled? = none,
}
  // The stretch is clear, and as long as it can be.
  claim is_clear(@cursor, @span, @resumed, @stop)
  claim @resumed == 0 or not is_clear(@cursor, @span, @resumed - 1, @resumed)
  claim @stop == @row_length or not is_clear(@cursor, @span, @stop, @stop + 1)

  // A join lies within the letters that were looked at, which lie within the stretch.
  claim @resumed <= @shaped <= @settled <= @probe <= @stop <= @row_length
  claim if @longest is some(join) { 1 <= join.size <= @probe - @settled }

  // The last shape only has the cursor's cell, or one of the span's, if that's all of it.
  claim if @last is some(last) {
    last.from < @settled
      and (@settled == last.from + 1 or is_clear(@cursor, @span, last.from, @settled))
  }

pub fn Shaper.new(row_length: Size, cursor: Size?, span: Span?) -> Shaper {
  claim result.row_length == row_length and result.shaped == result.settled == 0
  claim result.cursor == cursor and result.span == span
  claim every automaton: Automaton, cells: List<Tile> { result.has_read(automaton, cells) }
  claim every automaton: Automaton, rules: List<Rule>, forms: Forms, cells: List<Tile> {
    if cells.size == row_length { result.is_shaping(automaton, rules, forms, [], cells) }
  }

  Shaper { row_length, cursor, span, stop: next_stop(0, row_length, cursor, span) }
}

// Whether it can do nothing until another letter has been fetched.
pub fn Shaper.is_waiting(self, fetched: Size) -> Bool {
  fetched <= @probe < @row_length and @shaped == @settled
}

// The first cell from this one on that has to be plain, or else the row's end.
fn next_stop(from: Size, row_length: Size, cursor: Size?, span: Span?) -> Size {
  var stop = row_length
  if cursor is some(column) and from <= column { stop = min(stop, column) }
  if span is some(plain) {
    first = max(from, plain.column)
    if first < plain.column + plain.cells { stop = min(stop, first) }
  }

  stop
}

// Runs one cycle on a row whose first cells have been fetched.
pub inline fn Shaper.step(
  edit self,
  automaton: Automaton,
  forms: Forms,
  edit cells: [Tile],
  fetched: Size,
) {
  require cells.size == @row_length, @shaped < @row_length

  // Only the cells that it settles and those of the shape before them change, and never the one
  // under the cursor or one in the span.
  claim old @settled <= @settled and @row_length == old @row_length
  claim @cursor == old @cursor and @span == old @span
  claim every column in 0..cells.size {
    if not is_clear(@cursor, @span, column, column + 1)
        or @settled == old @settled
        or not ((old self).last_start() <= column < @settled) {
      cells[column] == (old cells)[column]
    }
  }

  // The cursor's cell is settled by itself, and so is each of the span's.
  claim if not is_clear(@cursor, @span, old @settled, @settled) { @settled == old @settled + 1 }

  // Such a cell takes one cycle, once it has been fetched.
  claim if not is_clear(@cursor, @span, old @shaped, old @shaped + 1) {
    @shaped == if old @shaped < fetched { old @shaped + 1 } else { old @shaped }
  }

  // Unless it has to wait, it gets on.
  claim (old self).is_waiting(fetched)
    or @settled > old @settled
    or @probe > old @probe
    or @shaped > old @shaped

  // What it settles gets the first stroke that fits, and both shapes get their forms.
  claim if @settled == old @settled {
    @last == old @last
  } else {
    @has_drawn(old self, forms, old cells, cells)
  }

  // It never gets ahead of the fetch unit.
  claim @probe <= max(old @probe, fetched)

  // What it settles is the longest join that the automaton has for the letters there, whatever
  // letters have yet to be fetched.
  claim every letters: List<Tile> {
    if (old self).has_read(automaton, letters) and (old self).sees(letters, old cells, fetched) {
      @has_read(automaton, letters)
        and (@settled == old @settled
          or (old self).is_longest(automaton, letters, @last?.shape, @settled))
    }
  }

  // So it stays on its way to the row that the font's joins call for.
  claim every rules: List<Rule>, known: List<Tile> {
    if automaton.has_joins(rules)
        and fetched <= known.size
        and (old self).is_shaping(automaton, rules, forms, known, old cells) {
      @is_shaping(automaton, rules, forms, known, cells)
    }
  } by {
    step_keeps_shaping(old self, self, automaton, rules, forms, known, old cells, cells, fetched)
  }

  if @is_waiting(fetched) { return }

  // A stroke that was just drawn takes this cycle.
  if @shaped < @settled {
    @shaped = @settled
    return
  }

  // The row's end, the cursor and the span all act as a letter that's in no join.
  if @probe < @stop and automaton.next(@state, cells[@probe]) is some(state) {
    @state = state
    @probe += 1
    if automaton.join_at(state) is some(first_tile) {
      @longest = Match { first_tile, size: @probe - @settled }
    }
  } else {
    // If no join begins with these letters, then none begins with these and more.
    prove every letters: List<Tile> {
      if automaton.state_after(letters, @settled, @probe + 1) is none {
        every end in @probe + 1..=letters.size {
          automaton.state_after(letters, @settled, end) is none
        }
      }
    }

    @settle(forms, edit cells)
  }
}

// Draws the longest join that it passed, or else one plain letter, and moves on to the next cell.
inline fn Shaper.settle(edit self, forms: Forms, edit cells: [Tile]) {
  proved require @settled < @row_length

  shape = @longest else Match { first_tile: cells[@settled], size: 1 }
  end = @settled + shape.size
  var left: Stroke? = none

  // The first test only saves time, for a font with no forms.
  if not forms.tiles.is_empty()
      and @last is some(last)
      and @resumed < @settled < @stop
      and forms.connect(last.shape, last.left, shape.first_tile) is some(connection) {
    left = connection.stroke
    draw(edit cells, last.from, @settled, connection.left_tile)
    draw(edit cells, @settled, end, connection.right_tile)
  } else if @longest is not none {
    draw(edit cells, @settled, end, shape.first_tile)
  }

  @last = Settled { from: @settled, shape: shape.first_tile, left }
  if left is none { @shaped = end }
  (@settled, @probe, @state, @longest) = (end, end, start, none)
  if end > @stop {
    (@resumed, @stop) = (end, next_stop(end, @row_length, @cursor, @span))
  }
}

inline fn draw(edit cells: [Tile], from: Size, to: Size, first_tile: Tile) {
  for column in from..to { cells[column] = u32(first_tile + column - from) }
}

// The claims above use these definitions, which are never compiled.

// Whether the settled cells are right for every row that begins with the letters that were known,
// and the rest of those letters are still in their cells.
pub spec fn Shaper.is_shaping(
  self,
  automaton: Automaton,
  rules: [Rule],
  forms: Forms,
  known: [Tile],
  cells: [Tile],
) -> Bool {
  opaque
  @probe <= known.size <= @row_length
    and cells.size == @row_length
    and (every column in @settled..known.size { cells[column] == known[column] })
    and every letters: List<Tile> {
      if letters.size == @row_length and known.is_prefix_of(letters) {
        @has_read(automaton, letters)
          and @has_settled(Lettering { rules, letters, cursor: @cursor, span: @span }, forms, cells)
      }
    }
}

spec fn Shaper.last_start(self) -> Int { @last?.from else @settled }

// Whether the row's next shape starts right after the settled cells, and those have the row's
// tiles, except that the last shape has no stroke on its right yet.
spec fn Shaper.has_settled(self, row: Lettering, forms: Forms, cells: [Tile]) -> Bool {
  last = @last else return @settled == 0
  row.shape_start(@settled) == @settled
    and @settled <= cells.size
    and last.from == row.shape_start(@settled - 1)
    and last.shape == row.shape_at(last.from)
    and last.left == stroke_into(row, forms, last.from)
    and (every column in 0..last.from { cells[column] == shown_tile(row, forms, column) })
    and last.is_drawn(forms, none, cells, @settled)
}

// Whether a shape's cells, up to `end`, have its form with this stroke on its right.
spec fn Settled.is_drawn(self, forms: Forms, right: Stroke?, cells: [Tile], end: Int) -> Bool {
  first_tile = first_tile_of(forms, FormKey { shape: @shape, left: @left, right })
  end <= cells.size and every column in @from..end { cells[column] == first_tile + column - @from }
}

// Whether one more shape has been drawn since `before`, and is connected if a stroke fits.
spec fn Shaper.has_drawn(
  self,
  before: Shaper,
  forms: Forms,
  old_cells: [Tile],
  cells: [Tile],
) -> Bool {
  last = @last else return false
  has_stroke = match before.last {
    some(earlier) if is_clear(@cursor, @span, last.from - 1, last.from + 1) =>
      last.left == first_fit(forms, earlier.shape, earlier.left, last.shape)
    else => last.left is none
  }

  has_stroke
    and last.from == before.settled
    and last.is_drawn(forms, none, cells, @settled)
    and if last.left is none {
      every column in 0..last.from { cells.get(column) == old_cells.get(column) }
    } else {
      before.last is some(earlier) and earlier.is_drawn(forms, last.left, cells, last.from)
    }
}

// Whether the cells that it may look at have these letters.
spec fn Shaper.sees(self, letters: [Tile], cells: [Tile], fetched: Int) -> Bool {
  letters.size == cells.size and every column in @settled..min(max(@probe, fetched), cells.size) {
    cells[column] == letters[column]
  }
}

// Whether state and longest are right for the letters that have been looked at.
spec fn Shaper.has_read(self, automaton: Automaton, cells: [Tile]) -> Bool {
  matched = @settled + (@longest?.size else 0)
  automaton.state_after(cells, @settled, @probe) == @state
    and (if @longest is some(join) {
      automaton.join_of(cells, @settled, matched) == join.first_tile
    })
    and every end in matched + 1..=@probe { automaton.join_of(cells, @settled, end) is none }
}

// Whether the shape from settled up to `end` is a whole join, or else one plain letter, and every
// longer join that starts there would cover the cursor or a cell of the span.
spec fn Shaper.is_longest(
  self,
  automaton: Automaton,
  letters: [Tile],
  shape: Tile?,
  end: Int,
) -> Bool {
  is_whole = match automaton.join_of(letters, @settled, end) {
    some(first_tile) if is_clear(@cursor, @span, @settled, @settled + 1) => shape == first_tile
    else => end == @settled + 1 and shape == letters.get(@settled)
  }

  is_whole and every further in end + 1..=letters.size {
    automaton.join_of(letters, @settled, further) is none
      or not is_clear(@cursor, @span, @settled, further)
  }
}
