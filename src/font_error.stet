// Why Font.new refuses a typeface.

// Each case has the letters of the glyph, join or form that's at fault, or the stroke, or both.
pub type FontError =
  | drawn_twice(Text)
  | wrong_size(Text)
  | unknown_dot(Text)
  | join_too_short(Text)
  | join_lacks_glyph(Text, Char)
  | stroke_listed_twice(Text)
  | stroke_named_dash
  | unlisted_stroke(Text, Text)
  | form_lacks_stroke(Text)
  | form_lacks_shape(Text)
  | form_drawn_twice(Text, Text?, Text?)
  | form_lacks_ending(Text, Text)

FontError is Shown {
  fn text(self) -> Text {
    match self {
      :drawn_twice(letters) => "'{letters}' is drawn twice"
      :wrong_size(letters) => "the bitmap of '{letters}' doesn't fill exactly one cell per letter"
      :unknown_dot(letters) => "the bitmap of '{letters}' has something other than # and ."
      :join_too_short(letters) => "the join '{letters}' needs at least two letters"
      :join_lacks_glyph(letters, letter) => "the join '{letters}' needs a glyph for '{letter}'"
      :stroke_listed_twice(stroke) => "the stroke '{stroke}' is listed twice"
      :stroke_named_dash => "a stroke can't be named '-', which stands for none"
      :unlisted_stroke(letters, stroke) =>
        "a form of '{letters}' has the unlisted stroke '{stroke}'"
      :form_lacks_stroke(letters) => "a form of '{letters}' needs a stroke on at least one side"
      :form_lacks_shape(letters) => "'{letters}' has a form, but isn't one of the glyphs or joins"
      :form_drawn_twice(letters, left, right) => {
        "the form '{left else "-"} {right else "-"}' of '{letters}' is drawn twice"
      }
      :form_lacks_ending(letters, left) => {
        "'{letters}' needs the form '{left} -' too, since a word can end anywhere"
      }
    }
  }
}
