// The plain span, worked by hand.

import ligatron { Place, Screen, Scroll, Span, Write }
import ./helpers {
  cursor_at, dots, hurried, lines_of, parsed, reports_of, second_frame, showing, twice,
}
import ./typefaces { small_sheet }

const font = parsed(small_sheet)
const one_row = Screen { columns: 5, rows: 1 }

fn span(column: Int, cells: Int, row: Int = 0) -> Write { :plain_span(Span { row, column, cells }) }

test "the span is plain beside the same letters joined, and so is text that's written into it" {
  expect lines_of(font, "as as") == ["....#........#.", ".####.....####."]

  var display = showing(font, one_row, ["as as"], [span(3, 2)])
  expect display.next_frame().bitmap() == ["....#........#.", ".####.....#..#."]
  display.write(display.now, :text(Place { row: 0, column: 0 }, "ss ss"))
  expect display.next_frame().bitmap() == twice(".####.....#..#.")
}

test "a new span replaces the old, and clearing it brings the joins back" {
  var display = showing(font, one_row, ["ss ss"], [span(0, 2)])
  display.write(display.frame_start(1), span(3, 2))
  display.write(display.frame_start(2), :plain_span(none))
  expect display.next_frame().bitmap() == twice(".#..#.....####.")
  expect display.next_frame().bitmap() == twice(".####.....#..#.")
  expect display.next_frame().bitmap() == twice(".####.....####.")
}

test "the cursor inverts a cell of the span" {
  expect lines_of(font, "as as", [span(3, 2), cursor_at(4)])
    == ["....#.......#.#", ".####.....#.#.#"]
}

test "the span scrolls with its letters" {
  screen = Screen { columns: 2, rows: 1, extra_columns: 3 }
  expect lines_of(font, "as as", [span(3, 2), :scroll(Scroll { right: 8 })], screen)
    == [".....#", "..#..#"]
}

test "the span belongs to its row of memory, however often that's shown" {
  var display = showing(font, Screen { columns: 2, rows: 2 }, ["ss", "ss"], [span(0, 2, row: 1)])
  expect display.next_frame().bitmap() == twice(".####.") + twice(".#..#.")
  display.write(display.now, :link(1, 1))
  display.write(display.now, :scroll(Scroll { top: 1 }))
  expect display.next_frame().bitmap() == twice(".#..#.") + twice(".#..#.")
}

test "a span that's written during the picture waits for the next frame" {
  var display = showing(font, Screen { columns: 2, rows: 3 }, ["", "", "ss"])
  expect display.line_start(0, 0) == 990
  display.write(990, span(0, 2, row: 2))
  expect display.next_frame().bitmap()[4..] == twice(".####.")
  expect display.next_frame().bitmap()[4..] == twice(".#..#.")
}

test "each cell of the span takes one cycle, once it has been fetched" {
  in_time = second_frame(showing(font, hurried(5, line_gap: 1), ["ssass"], [span(0, 5)]))
  expect in_time.bitmap() == [".#..#.....#..#.", ".#..#..#..#..#."] and in_time.late_rows.is_empty()

  too_late = second_frame(showing(font, hurried(5, line_gap: 0), ["ssass"], [span(0, 5)]))
  expect too_late.bitmap() == twice(".".repeat(15))
  expect reports_of(too_late)
    == ["frame 1, screen row 0 was late at cycle 24: 5 cells of row 0 were fetched, and 4 shaped"]
}

test "a letter that could begin a join takes its one more cycle at the span's edge" {
  in_time = second_frame(showing(font, hurried(5, line_gap: 2), ["ssass"], [span(1, 4)]))
  expect in_time.late_rows.is_empty()

  too_late = second_frame(showing(font, hurried(5, line_gap: 1), ["ssass"], [span(1, 4)]))
  expect too_late.late_rows.map(late => late.shaped) == [4]

  no_join = second_frame(showing(font, hurried(5, line_gap: 1), ["asass"], [span(1, 4)]))
  expect no_join.late_rows.is_empty()
}

test "a span that's refused leaves the earlier one as it was" {
  var display = showing(font, one_row, ["ss ss"], [span(0, 2)])
  expect display.write(0, span(0, 1, row: 1)) fails :no_such_row(1)
  expect display.write(0, span(-1, 2)) fails :outside_row(Place { row: 0, column: -1 })
  expect display.write(0, span(4, 2)) fails :outside_row(Place { row: 0, column: 4 })
  expect display.write(0, span(0, 0)) fails :span_too_short(Span { row: 0, column: 0, cells: 0 })
  expect display.next_frame().bitmap() == twice(".#. .#. ... .####.")

  display.write(display.now, span(4, 1))
  expect display.next_frame().bitmap() == twice(".####. ... .#. .#.")
}

test "what refuses every write refuses this one too" {
  write = each(span(0, 1), Write.plain_span(none))
  var display = showing(font, one_row)
  _ = display.next_frame()
  expect display.write(0, write) fails :in_the_past(0)

  var full = showing(font, Screen { ..one_row, line_gap: 0, blank_lines: 0 })
  expect full.write(0, write) fails :no_free_cycles
}

test "a join across the span's edge comes apart, and the letters outside join among themselves" {
  expect lines_of(font, "ss ss", [span(1, 3)]) == twice(".#. .#. ... .#. .#.")
  expect lines_of(font, "sssss", [span(2, 1)]) == twice(".####. .#. .####.")
  expect lines_of(font, "ssss", [span(0, 1)], one_row) == twice(".#. .####. .#. ...")
}

test "a stroke across the span's edge goes from both of its sides" {
  expect lines_of(font, "as as", [span(1, 3)]) == dots("... .#. ... ... .#.", ".#. .#. ... .#. .#.")
  expect lines_of(font, "asa", [span(0, 1)], one_row)
    == dots("... .#. ... ... ...", ".#. .## ##. ... ...")
}

test "a span just off the screen splits a join and breaks a stroke that cross the screen's edge" {
  screen = Screen { columns: 1, rows: 1, extra_columns: 1 }
  expect lines_of(font, "ss", [], screen) == twice(".##")
  expect lines_of(font, "ss", [span(1, 1)], screen) == twice(".#.")
  expect lines_of(font, "as", [], screen) == ["...", ".##"]
  expect lines_of(font, "as", [span(1, 1)], screen) == ["...", ".#."]
}
