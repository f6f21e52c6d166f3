// Where a sheet may have a comment.

import ligatron { Cell, Font, Form, Glyph }
import ./helpers { lines_of }

// `second` is line 2.
fn sheet_with(second: Str) -> Text {
  """
    cell 3 2
    {second}
    draw a s
    ... .#.
    .#. .#.
    form - low a
    ...
    .##
    form low - s
    .#.
    ##.
    """
}

fn refusal(sheet: Str) -> Text? {
  _ = ligatron.parse_font(sheet) catch e { return "{e}" }
  none
}

test "a comment on the strokes line is refused, before any complaint about strokes or forms" {
  line = each(
    "strokes low // high",
    "strokes low //high",
    "strokes low // low is preferred",
    "strokes // none yet",
    "strokes //",
    "strokes low low - // high",
    "  strokes low\t///",
  )

  expect refusal(sheet_with(line)) == "line 2: a comment needs a line of its own"
  expect refusal(sheet_with("// First.\n\n{line}") + "\nform low")
    == "line 4: a comment needs a line of its own"
}

test "so is one where a form's stroke should be" {
  heading = each("form // low s", "form low //high s", "form low // high s")
  expect refusal(sheet_with("strokes low").replace("form low - s", heading))
    == "line 9: a comment needs a line of its own"
}

test "a comment may have the line before or after, and a stroke's name may have // inside it" {
  lines = each("strokes low a//b", "strokes low /", "// high\nstrokes low", "strokes low\n// high")
  expect lines_of(ligatron.parse_font(sheet_with(lines)), "as") == ["....#.", ".####."]
}

test "a join may be named //, and have forms" {
  sheet = """
    cell 1 2
    strokes low
    draw / //
    # ##
    . #.
    form - low //
    ##
    .#
    form low - /
    #
    #
    """

  expect lines_of(ligatron.parse_font(sheet), "///") == ["###", ".##"]
}

test "a font that's made without a sheet may have a stroke named //" {
  glyphs = [Glyph { letter: 'a', bitmap: ["."] }]
  forms = [
    Form { letters: "a", right: "//", bitmap: ["#"] },
    Form { letters: "a", left: "//", bitmap: ["#"] },
  ]

  font = Font.new(Cell { width: 1, height: 1 }, glyphs, [], ["//"], forms)
  expect lines_of(font, "aa") == ["##"]
}
