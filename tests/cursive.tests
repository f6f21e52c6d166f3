// A cursive typeface, worked by hand.

import ligatron { Display, FontError, Place, Screen, Scroll }

const sheet = """
  cell 3 2
  strokes low high

  draw a   o   s   aa     ss
       ... .#. .#. ...... .####.
       .#. ... .#. .####. .####.

  form - low a   s   ss
             ... .#. .####.
             .## .## .#####

  form - high o   s
              .## .##
              ... .#.

  form low - a   o   s   ss
             ... .#. .#. .####.
             ##. #.. ##. #####.

  form low low a   s   ss
               ... .#. .####.
               ### ### ######

  form low high o
                .##
                #..

  form high - a   s
              #.. ##.
              .#. .#.

  form high low s
                ##.
                .##
  """

fn with_strokes(names: Str) -> Text { sheet.replace("strokes low high", "strokes {names}") }

fn with_block(heading: Str, line: Str = "...") -> Text { "{sheet}\n\n{heading}\n{line}\n{line}" }

fn showing(rows: [Str], screen: Screen, font: Str = sheet) -> Display {
  var display = Display.new(ligatron.parse_font(font), screen)
  for row, text in rows { display.write(0, :text(Place { row, column: 0 }, text)) }
  display
}

fn lines_of(text: Str, cursor: Int? = none, font: Str = sheet) -> List<Text> {
  var display = showing([text], Screen { columns: text.size, rows: 1 }, font)
  if cursor is some(column) { display.write(0, :cursor(Place { row: 0, column })) }
  display.next_frame().bitmap()
}

// Two lines, which have a space between shapes so that they can be checked against the sheet.
fn dots(upper: Str, lower: Str) -> List<Text> { [upper.replace(" ", ""), lower.replace(" ", "")] }

test "a stroke runs through a whole word" {
  expect lines_of("asosa") == ["....#..####....", ".######...####."]
}

test "a word breaks where a form is missing" {
  expect lines_of("oas") == dots(".## #.. .#.", "... .#. .#.")
  expect lines_of("oo") == dots(".#. .#.", "... ...")
  expect lines_of("a a") == dots("... ... ...", ".#. ... .#.")
}

test "the first listed stroke that fits wins, whatever follows" {
  expect lines_of("sas") == dots(".#. ... .#.", ".## ### ##.")
  expect lines_of("sas", font: with_strokes("high low")) == dots(".## #.. .#.", ".#. .#. .#.")
}

test "a join takes strokes as one shape, and wins even if it has no forms" {
  expect lines_of("assa") == dots("... .####. ...", ".## ###### ##.")
  expect lines_of("ossa") == dots(".#. .####. ...", "... .##### ##.")
  expect lines_of("saas") == dots(".#. ...... .#.", ".#. .####. .#.")
}

test "no stroke enters or leaves the cursor's cell" {
  expect lines_of("asosa", 2) == ["....#.#.#.#....", ".####.###.####."]
  expect lines_of("assa", 1) == dots("... #.# .#. ...", ".#. #.# .## ##.")
}

test "no stroke passes from one row to the next" {
  var display = showing(["as", "as"], Screen { columns: 2, rows: 2 })
  expect display.next_frame().bitmap() == ["....#.", ".####.", "....#.", ".####."]
}

test "a stroke crosses the screen's edge, unless the cursor is just beyond it" {
  var display = showing(["asosa"], Screen { columns: 2, rows: 1, extra_columns: 3 })
  display.write(0, :scroll(Scroll { right: 3 }))
  expect display.next_frame().bitmap() == [".#..##", "####.."]
  display.write(display.now, :cursor(Place { row: 0, column: 3 }))
  expect display.next_frame().bitmap() == [".#..#.", "####.."]
}

test "a space takes strokes like any letter, even where nothing was written" {
  var display = showing(["a"], Screen { columns: 3, rows: 1 }, with_block("form low - ␣", "#.."))
  expect display.next_frame().bitmap() == dots("... #.. ...", ".## #.. ...")
}

fn second_frame(line_gap: ligatron.Count, font: Str = sheet) -> ligatron.Frame {
  var display = showing(["asosa"], Screen { columns: 5, rows: 1, line_gap, blank_lines: 1 }, font)
  _ = display.next_frame()
  display.next_frame()
}

test "each stroke takes a cycle, and the shape that it enters isn't shaped until then" {
  expect second_frame(9).bitmap() == ["....#..####....", ".######...####."]
  expect second_frame(9).late_rows.is_empty()

  expect second_frame(8).bitmap() == List.filled(2, ".".repeat(15))
  expect second_frame(8).late_rows.map(late => "{late}")
    == ["frame 1, screen row 0 was late at cycle 56: 5 cells of row 0 were fetched, and 4 shaped"]
}

test "with no forms, the same word takes no longer than it did" {
  plain = sheet.cut_text("form").0.replace("strokes low high", "")
  expect second_frame(5, plain).late_rows.is_empty()
  expect second_frame(4, plain).late_rows.size == 1
}

test "each mistake, alone, refuses the sheet" {
  _ = ligatron.parse_font(sheet)
  expect ligatron.parse_font(with_strokes("low high low")) fails FontError.stroke_listed_twice(
    "low"
  )
  expect ligatron.parse_font(with_block("form - mid a")) fails FontError.unlisted_stroke("a", "mid")
  expect ligatron.parse_font(with_block("form - - a")) fails FontError.form_lacks_stroke("a")
  expect ligatron.parse_font(with_block("form low - z")) fails FontError.form_lacks_shape("z")
  expect ligatron.parse_font(
    with_block("form low - so", "......")
  ) fails FontError.form_lacks_shape("so")
  expect ligatron.parse_font(with_block("form low - a")) fails FontError.form_drawn_twice(
    "a",
    "low",
    none,
  )
  expect ligatron.parse_font(with_block("form high low o")) fails FontError.form_lacks_ending(
    "o",
    "high",
  )
}
