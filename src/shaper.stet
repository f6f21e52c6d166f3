// The second stage of the pipeline. It follows the fetch unit along a row buffer, and replaces the
// letters of each join with that join's tiles, in place.
//
// It looks at one cell in each cycle, for as long as some join could still match. Then it settles
// the longest join that it passed, or else one plain letter, and goes back to the cell after that.
//
// A shape is settled as if the word ended there. If a stroke fits between it and the shape before,
// both get their forms. That costs one more cycle, and the shape isn't shaped until it has passed.
//
// No join or stroke reaches the cursor's cell or the plain span, so each of those cells is settled
// in one cycle.

part terms/shaper, proofs/shaper

import ./automaton { Automaton, State, start }
import ./font { Rule }
import ./forms { FormKey, Forms, Stroke }
import ./memory { Span }
import ./shapes { Lettering, is_clear }
import ./strokes { first_fit, first_tile_of, is_shown_as, shown_tile, stroke_into }
import ./tiles { Tile }

data Match { first_tile: Tile, size: Size }

// A shape that has been settled: its first cell, its plain form's first tile and its left stroke.
data Settled { from: Size, shape: Tile, left: Stroke? }

pub type Shaper {
  pub readonly row_length: Size,

  // The cursor's column and the plain span, if they're in this row.
  pub readonly cursor: Size?,
  pub readonly span: Span?,

  // The cells before this one have been drawn. The last shape among them is drawn again if a stroke
  // leaves it for the next, and the others are final.
  settled: Size = 0,

  // How many cells count as shaped. It's `settled`, except that it lags a shape behind until the
  // cycle for a stroke into that shape has passed.
  pub readonly shaped: Size = 0,

  // Joins and strokes stay in resumed..stop, the stretch around settled that has neither the cursor
  // nor the span. It's kept so that most cycles needn't look at those.
  resumed: Size = 0,
  stop: Size,

  // The next cell to look at. The letters from settled up to here led to state.
  probe: Size = 0,
  state: State = start,
  longest: Match? = none,

  // The shape that ends at settled.
  last: Settled? = none,
}
  // The stretch is clear, and as long as it can be.
  claim is_clear(@cursor, @span, @resumed, @stop)
  claim @resumed == 0 or not is_clear(@cursor, @span, @resumed - 1, @resumed)
  claim @stop == @row_length or not is_clear(@cursor, @span, @stop, @stop + 1)

  // A join lies within the letters that were looked at, which lie within the stretch.
  claim @resumed <= @shaped <= @settled <= @probe <= @stop <= @row_length
  claim if @longest is some(join) { 1 <= join.size <= @probe - @settled }

  // The last shape only has the cursor's cell, or one of the span's, if that's all of it.
  claim if @last is some(last) {
    last.from < @settled
      and (@settled == last.from + 1 or is_clear(@cursor, @span, last.from, @settled))
  }

pub fn Shaper.new(row_length: Size, cursor: Size?, span: Span?) -> Shaper {
  claim result.row_length == row_length and result.shaped == result.settled == 0
  claim result.cursor == cursor and result.span == span
  claim every automaton: Automaton, cells: List<Tile> { result.has_read(automaton, cells) }
  claim every automaton: Automaton, rules: List<Rule>, forms: Forms, cells: List<Tile> {
    if cells.size == row_length { result.is_shaping(automaton, rules, forms, [], cells) }
  }

  Shaper { row_length, cursor, span, stop: next_stop(0, row_length, cursor, span) }
}

// Whether it can do nothing until another letter has been fetched.
pub fn Shaper.is_waiting(self, fetched: Size) -> Bool {
  fetched <= @probe < @row_length and @shaped == @settled
}

// The first cell from this one on that has to be plain, or else the row's end.
fn next_stop(from: Size, row_length: Size, cursor: Size?, span: Span?) -> Size {
  var stop = row_length
  if cursor is some(column) and from <= column { stop = min(stop, column) }
  if span is some(plain) {
    first = max(from, plain.column)
    if first < plain.column + plain.cells { stop = min(stop, first) }
  }

  stop
}

// Runs one cycle on a row whose first cells have been fetched.
pub inline fn Shaper.step(
  edit self,
  automaton: Automaton,
  forms: Forms,
  edit cells: [Tile],
  fetched: Size,
) {
  require cells.size == @row_length, @shaped < @row_length

  // It moves along its row, behind the fetch unit, and only stands still to wait for a letter.
  claim @goes_on_from(old self, fetched) and @keeps_time_after(old self, fetched)

  // If it settles a shape, that's the longest join there, and it's drawn with the right strokes.
  claim @settles_longest_after(old self, automaton, old cells, fetched)
  claim @draws_settled_after(old self, forms, old cells, cells)

  // So it stays on its way to the row that the font's joins call for.
  claim every rules: List<Rule>, known: List<Tile> {
    if automaton.has_joins(rules)
        and fetched <= known.size
        and (old self).is_shaping(automaton, rules, forms, known, old cells) {
      @is_shaping(automaton, rules, forms, known, cells)
    }
  } by {
    step_keeps_shaping(old self, self, automaton, rules, forms, known, old cells, cells, fetched)
  }

  if @is_waiting(fetched) { return }

  // A stroke that was just drawn takes this cycle.
  if @shaped < @settled {
    @shaped = @settled
    return
  }

  // The row's end, the cursor and the span all act as a letter that's in no join.
  if @probe < @stop and automaton.next(@state, cells[@probe]) is some(state) {
    @state = state
    @probe += 1
    if automaton.join_at(state) is some(first_tile) {
      @longest = Match { first_tile, size: @probe - @settled }
    }
  } else {
    // If no join begins with these letters, then none begins with these and more.
    prove every letters: List<Tile> {
      if automaton.state_after(letters, @settled, @probe + 1) is none {
        every end in @probe + 1..=letters.size {
          automaton.state_after(letters, @settled, end) is none
        }
      }
    }

    @settle(forms, edit cells)
  }
}

// Draws the longest join that it passed, or else one plain letter, and moves on to the next cell.
inline fn Shaper.settle(edit self, forms: Forms, edit cells: [Tile]) {
  proved require @settled < @row_length

  shape = @longest else Match { first_tile: cells[@settled], size: 1 }
  end = @settled + shape.size
  var left: Stroke? = none

  // The first test only saves time, for a font with no forms.
  if not forms.tiles.is_empty()
      and @last is some(last)
      and @resumed < @settled < @stop
      and forms.connect(last.shape, last.left, shape.first_tile) is some(connection) {
    left = connection.stroke
    draw(edit cells, last.from, @settled, connection.left_tile)
    draw(edit cells, @settled, end, connection.right_tile)
  } else if @longest is not none {
    draw(edit cells, @settled, end, shape.first_tile)
  }

  @last = Settled { from: @settled, shape: shape.first_tile, left }
  if left is none { @shaped = end }
  (@settled, @probe, @state, @longest) = (end, end, start, none)
  if end > @stop {
    (@resumed, @stop) = (end, next_stop(end, @row_length, @cursor, @span))
  }
}

inline fn draw(edit cells: [Tile], from: Size, to: Size, first_tile: Tile) {
  for column in from..to { cells[column] = u32(first_tile + column - from) }
}
