// What a caller can write to the console's memory, and why a write is refused.

import ./memory { Place, Scroll, Span }
import ./screen { Screen }
import ./typeface { Cell }

// A text takes a cycle for each letter, and the others take one.
pub type Write =
  | text(Place, Text)
  | link(Int, Int?)  // A row, and the row that's shown below it. Below none, the screen is blank.
  | cursor(Place?)
  | scroll(Scroll)
  | plain_span(Span?)  // The cells that are drawn with no join and no stroke.

pub type WriteError =
  | in_the_past(Int)
  | no_such_row(Int)
  | outside_row(Place)
  | no_glyph(Char)
  | scroll_out_of_range(Scroll)
  | no_free_cycles
  | span_too_short(Span)

WriteError is Shown {
  fn text(self) -> Text {
    match self {
      :in_the_past(cycle) => "cycle {cycle} has already passed"
      :no_such_row(row) => "there's no row {row} in memory"
      :outside_row(place) => "a write at column {place.column} doesn't fit in row {place.row}"
      :no_glyph(letter) => "the font has no glyph for '{letter}'"
      :scroll_out_of_range(to) => "can't scroll {to.down} dots down and {to.right} dots right"
      :no_free_cycles => "no write can land on a screen with no line gap and no blank lines"
      :span_too_short(span) => "a span needs at least one cell, not {span.cells}"
    }
  }
}

// Refuses a write that doesn't fit the memory. Whether the font has its letters is checked later.
internal fn Write.check_fit(self, screen: Screen, cell: Cell) fails WriteError {
  match self {
    :text(place, text) => check_cells(place, text.char_count(), screen)
    :link(row, next) => {
      check_row(row, screen)
      if next is some(below) { check_row(below, screen) }
    }
    :cursor(some(place)) => check_cells(place, 1, screen)
    :scroll(scroll) => {
      check_row(scroll.top, screen)
      max_right = screen.extra_columns * cell.width
      if not (0 <= scroll.down < cell.height and 0 <= scroll.right <= max_right) {
        fail :scroll_out_of_range(scroll)
      }
    }
    :plain_span(some(span)) => {
      if span.cells < 1 { fail :span_too_short(span) }
      check_cells(Place { row: span.row, column: span.column }, span.cells, screen)
    }
    :cursor(none) | :plain_span(none) => {}
  }
}

fn check_row(row: Int, screen: Screen) fails WriteError {
  if not (0 <= row < screen.memory_rows()) { fail :no_such_row(row) }
}

fn check_cells(first: Place, count: Int, screen: Screen) fails WriteError {
  require count >= 0

  check_row(first.row, screen)
  if not (0 <= first.column <= screen.row_length() - count) { fail :outside_row(first) }
}
