// A cursive typeface, worked by hand.

import ligatron { Screen, Scroll }
import ./helpers { cursor_at, dots, hurried, lines_of, parsed, reports_of, second_frame, showing }
import ./typefaces { cursive_sheet, with_block, with_strokes }

const font = parsed(cursive_sheet)

test "a stroke runs through a whole word" {
  expect lines_of(font, "asosa") == ["....#..####....", ".######...####."]
}

test "a word breaks where a form is missing" {
  expect lines_of(font, "oas") == dots(".## #.. .#.", "... .#. .#.")
  expect lines_of(font, "oo") == dots(".#. .#.", "... ...")
  expect lines_of(font, "a a") == dots("... ... ...", ".#. ... .#.")
}

test "the first listed stroke that fits wins, whatever follows" {
  expect lines_of(font, "sas") == dots(".#. ... .#.", ".## ### ##.")
  expect lines_of(parsed(with_strokes("high low")), "sas") == dots(".## #.. .#.", ".#. .#. .#.")
}

test "a join takes strokes as one shape, and wins even if it has no forms" {
  expect lines_of(font, "assa") == dots("... .####. ...", ".## ###### ##.")
  expect lines_of(font, "ossa") == dots(".#. .####. ...", "... .##### ##.")
  expect lines_of(font, "saas") == dots(".#. ...... .#.", ".#. .####. .#.")
}

test "no stroke enters or leaves the cursor's cell" {
  expect lines_of(font, "asosa", [cursor_at(2)]) == ["....#.#.#.#....", ".####.###.####."]
  expect lines_of(font, "assa", [cursor_at(1)]) == dots("... #.# .#. ...", ".#. #.# .## ##.")
}

test "no stroke passes from one row to the next" {
  var display = showing(font, Screen { columns: 2, rows: 2 }, ["as", "as"])
  expect display.next_frame().bitmap() == ["....#.", ".####.", "....#.", ".####."]
}

test "a stroke crosses the screen's edge, unless the cursor is just beyond it" {
  var display = showing(font, Screen { columns: 2, rows: 1, extra_columns: 3 }, ["asosa"])
  display.write(0, :scroll(Scroll { right: 3 }))
  expect display.next_frame().bitmap() == [".#..##", "####.."]
  display.write(display.now, cursor_at(3))
  expect display.next_frame().bitmap() == [".#..#.", "####.."]
}

test "a space takes strokes like any letter, even where nothing was written" {
  open_ended = parsed(with_block("form low - ␣", "#.."))
  expect lines_of(open_ended, "a", screen: Screen { columns: 3, rows: 1 })
    == dots("... #.. ...", ".## #.. ...")
}

test "each stroke takes a cycle, and the shape that it enters isn't shaped until then" {
  in_time = second_frame(showing(font, hurried(5, line_gap: 9), ["asosa"]))
  expect in_time.bitmap() == ["....#..####....", ".######...####."]
  expect in_time.late_rows.is_empty()

  too_late = second_frame(showing(font, hurried(5, line_gap: 8), ["asosa"]))
  expect too_late.bitmap() == List.filled(2, ".".repeat(15))
  expect reports_of(too_late)
    == ["frame 1, screen row 0 was late at cycle 56: 5 cells of row 0 were fetched, and 4 shaped"]
}

test "with no forms, the same word takes four cycles fewer, one for each stroke" {
  plain = parsed(cursive_sheet.cut_text("form").0.replace("strokes low high", ""))
  expect second_frame(showing(plain, hurried(5, line_gap: 5), ["asosa"])).late_rows.is_empty()
  expect second_frame(showing(plain, hurried(5, line_gap: 4), ["asosa"])).late_rows.size == 1
}
