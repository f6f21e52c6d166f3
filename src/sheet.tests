const sample = """
  // Two glyphs, and then two joins.
  cell 2 2

  draw ñ  /
  #.   .#
  ##   #.

  // A join's name may look like a comment.
  draw // ñ␣
  .#.# #...
  #.#. ####
  """

test "a sheet gives the font that it pictures" {
  glyphs = [
    Glyph { letter: 'ñ', bitmap: ["#.", "##"] },
    Glyph { letter: '/', bitmap: [".#", "#."] },
  ]

  joins = [
    Join { letters: "//", bitmap: [".#.#", "#.#."] },
    Join { letters: "ñ ", bitmap: ["#...", "####"] },
  ]

  expected = Font.new(Cell { width: 2, height: 2 }, glyphs, joins)
  expect parse(sample) == expected
  expect parse(sample.replace("\n", "\r\n")) == expected
  expect parse("\u{feff}" + sample) == expected
}

test "a mistake in the layout is reported with its line" {
  expect parse("") fails SheetError.expected_cell(1)
  expect parse("\ncell 33 1") fails SheetError.expected_cell(2)
  expect parse("cell 1 0") fails SheetError.expected_cell(1)
  expect parse("cell 1 1\ndraw") fails SheetError.expected_draw(2)
  expect parse("cell 1 1\ndraw a\n#\n#") fails SheetError.expected_draw(4)
  expect parse("cell 1 2\ndraw a\n#") fails SheetError.expected_dots(4)
  expect parse("cell 1 1\ndraw a b\n#") fails SheetError.expected_dots(3)
}

test "a mistake in a bitmap is reported with its letters" {
  expect parse("cell 1 1\ndraw a aa\n# ###") fails FontError.wrong_size("aa")
}

test "a sheet gives its strokes, and its forms wherever they stand" {
  cursive = """
    cell 1 1

    // Strokes may have any names.
    strokes form ␣

    form form ␣ a
    #
    draw a
    .
    form form - a␣ a ␣
    #. # .
    draw a␣
    ##
    """

  forms = [
    Form { letters: "a", left: "form", right: "␣", bitmap: ["#"] },
    Form { letters: "a ", left: "form", bitmap: ["#."] },
    Form { letters: "a", left: "form", bitmap: ["#"] },
    Form { letters: " ", left: "form", bitmap: ["."] },
  ]

  glyphs = [Glyph { letter: 'a', bitmap: ["."] }]
  joins = [Join { letters: "a ", bitmap: ["##"] }]
  expect parse(cursive)
    == Font.new(Cell { width: 1, height: 1 }, glyphs, joins, ["form", "␣"], forms)
}

test "a strokes or form line that's incomplete is reported with its line" {
  expect parse("cell 1 1\n\nstrokes") fails SheetError.expected_strokes(3)
  heading = each("form", "form low", "form low -")
  expect parse("cell 1 1\nstrokes low\n{heading}\n#") fails SheetError.expected_form(3)
}

test "so is one that's out of place, even where a line of dots should be" {
  expect parse("strokes low\ncell 1 1") fails SheetError.expected_cell(1)
  expect parse("form low - a\n#\ncell 1 1") fails SheetError.expected_cell(1)
  expect parse("cell 1 1\nstrokes low\nstrokes high") fails SheetError.misplaced_strokes(3)
  expect parse("cell 1 1\ndraw a\n#\nstrokes low") fails SheetError.misplaced_strokes(4)
  expect parse("cell 1 1\nform low - ␣\n#\nstrokes low") fails SheetError.misplaced_strokes(4)
  expect parse("cell 1 1\ndraw a b\nstrokes low") fails SheetError.expected_dots(3)
  expect parse("cell 1 1\ndraw a b c d\nform low - a\n#") fails SheetError.expected_dots(3)
}

test "a form's dots and strokes are checked too" {
  expect parse("cell 1 1\nstrokes low\nform low - ␣\n# #") fails SheetError.expected_form_dots(4)
  expect parse("cell 1 1\nstrokes low\nform low - ␣\n##") fails FontError.wrong_size(" ")
  expect parse("cell 1 1\nform low - ␣\n#") fails FontError.unlisted_stroke(" ", "low")
  expect parse("cell 1 1\nstrokes low -") fails FontError.stroke_named_dash
}
