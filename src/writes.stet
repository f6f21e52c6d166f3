// What a caller can write to the console's memory, and why a write is refused.

import ./memory { Place, Scroll, Span }

// A text takes a cycle for each letter, and the others take one.
pub type Write =
  | text(Place, Text)
  | link(Int, Int?)  // A row, and the row that's shown below it. Below none, the screen is blank.
  | cursor(Place?)
  | scroll(Scroll)
  | plain_span(Span?)  // The cells that are drawn with no join and no stroke.

pub type WriteError =
  | in_the_past(Int)
  | no_such_row(Int)
  | outside_row(Place)
  | no_glyph(Char)
  | scroll_out_of_range(Scroll)
  | no_free_cycles
  | span_too_short(Span)

WriteError is Shown {
  fn text(self) -> Text {
    match self {
      :in_the_past(cycle) => "cycle {cycle} has already passed"
      :no_such_row(row) => "there's no row {row} in memory"
      :outside_row(place) => "a write at column {place.column} doesn't fit in row {place.row}"
      :no_glyph(letter) => "the font has no glyph for '{letter}'"
      :scroll_out_of_range(to) => "can't scroll {to.down} dots down and {to.right} dots right"
      :no_free_cycles => "no write can land on a screen with no line gap and no blank lines"
      :span_too_short(span) => "a span needs at least one cell, not {span.cells}"
    }
  }
}
