const sample = """
  // Two glyphs, and then two joins.
  cell 2 2

  draw ñ  /
  #.   .#
  ##   #.

  // A join's name may look like a comment.
  draw // ñ␣
  .#.# #...
  #.#. ####
  """

test "a sheet gives the font that it pictures" {
  glyphs = [
    Glyph { letter: 'ñ', bitmap: ["#.", "##"] },
    Glyph { letter: '/', bitmap: [".#", "#."] },
  ]

  joins = [
    Join { letters: "//", bitmap: [".#.#", "#.#."] },
    Join { letters: "ñ ", bitmap: ["#...", "####"] },
  ]

  expected = Font.new(Cell { width: 2, height: 2 }, glyphs, joins)
  expect parse(sample) == expected
  expect parse(sample.replace("\n", "\r\n")) == expected
  expect parse("\u{feff}" + sample) == expected
}

test "a mistake in the layout is reported with its line" {
  expect parse("") fails SheetError.expected_cell(1)
  expect parse("\ncell 33 1") fails SheetError.expected_cell(2)
  expect parse("cell 1 0") fails SheetError.expected_cell(1)
  expect parse("cell 1 1\ndraw") fails SheetError.expected_draw(2)
  expect parse("cell 1 1\ndraw a\n#\n#") fails SheetError.expected_draw(4)
  expect parse("cell 1 2\ndraw a\n#") fails SheetError.expected_dots(4)
  expect parse("cell 1 1\ndraw a b\n#") fails SheetError.expected_dots(3)
}

test "a mistake in a bitmap is reported with its letters" {
  expect parse("cell 1 1\ndraw a aa\n# ###") fails FontError.wrong_size("aa")
}
