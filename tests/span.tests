// The plain span, worked by hand.

import ligatron { Display, Frame, Place, Screen, Scroll, Span, Write }

const sheet = """
  cell 3 2
  strokes low

  draw a   s   ss
       ... .#. .####.
       .#. .#. .####.

  form - low a   s
             ... .#.
             .## .##

  form low - a   s
             ... .#.
             ##. ##.
  """

const one_row = Screen { columns: 5, rows: 1 }

fn span(column: Int, cells: Int, row: Int = 0) -> Write { :plain_span(Span { row, column, cells }) }

fn showing(rows: [Str], writes: [Write], screen: Screen = one_row) -> Display {
  var display = Display.new(ligatron.parse_font(sheet), screen)
  for row, text in rows { display.write(0, :text(Place { row, column: 0 }, text)) }
  for write in writes { display.write(0, write) }
  display
}

fn lines_of(text: Str, writes: [Write], screen: Screen = one_row) -> List<Text> {
  var display = showing([text], writes, screen)
  display.next_frame().bitmap()
}

// Two lines, which have a space between shapes so that they can be checked against the sheet.
fn dots(upper: Str, lower: Str) -> List<Text> { [upper.replace(" ", ""), lower.replace(" ", "")] }

fn twice(line: Str) -> List<Text> { dots(line, line) }

test "the span is plain beside the same letters joined, and so is text that's written into it" {
  expect lines_of("as as", []) == ["....#........#.", ".####.....####."]

  var display = showing(["as as"], [span(3, 2)])
  expect display.next_frame().bitmap() == ["....#........#.", ".####.....#..#."]
  display.write(display.now, :text(Place { row: 0, column: 0 }, "ss ss"))
  expect display.next_frame().bitmap() == twice(".####.....#..#.")
}

test "a new span replaces the old, and clearing it brings the joins back" {
  var display = showing(["ss ss"], [span(0, 2)])
  display.write(display.frame_start(1), span(3, 2))
  display.write(display.frame_start(2), :plain_span(none))
  expect display.next_frame().bitmap() == twice(".#..#.....####.")
  expect display.next_frame().bitmap() == twice(".####.....#..#.")
  expect display.next_frame().bitmap() == twice(".####.....####.")
}

test "the cursor inverts a cell of the span" {
  expect lines_of("as as", [span(3, 2), :cursor(Place { row: 0, column: 4 })])
    == ["....#.......#.#", ".####.....#.#.#"]
}

test "the span scrolls with its letters" {
  screen = Screen { columns: 2, rows: 1, extra_columns: 3 }
  expect lines_of("as as", [span(3, 2), :scroll(Scroll { right: 8 })], screen)
    == [".....#", "..#..#"]
}

test "the span belongs to its row of memory, however often that's shown" {
  var display = showing(["ss", "ss"], [span(0, 2, row: 1)], Screen { columns: 2, rows: 2 })
  expect display.next_frame().bitmap() == twice(".####.") + twice(".#..#.")
  display.write(display.now, :link(1, 1))
  display.write(display.now, :scroll(Scroll { top: 1 }))
  expect display.next_frame().bitmap() == twice(".#..#.") + twice(".#..#.")
}

test "a span that's written during the picture waits for the next frame" {
  var display = showing(["", "", "ss"], [], Screen { columns: 2, rows: 3 })
  expect display.line_start(0, 0) == 990
  display.write(990, span(0, 2, row: 2))
  expect display.next_frame().bitmap()[4..] == twice(".####.")
  expect display.next_frame().bitmap()[4..] == twice(".#..#.")
}

fn second_frame(text: Str, write: Write, line_gap: ligatron.Count) -> Frame {
  var display = showing([text], [write], Screen { ..one_row, line_gap, blank_lines: 1 })
  _ = display.next_frame()
  display.next_frame()
}

test "each cell of the span takes one cycle, once it has been fetched" {
  in_time = second_frame("ssass", span(0, 5), 1)
  expect in_time.bitmap() == [".#..#.....#..#.", ".#..#..#..#..#."] and in_time.late_rows.is_empty()

  too_late = second_frame("ssass", span(0, 5), 0)
  expect too_late.bitmap() == twice(".".repeat(15))
  expect too_late.late_rows.map(late => "{late}")
    == ["frame 1, screen row 0 was late at cycle 24: 5 cells of row 0 were fetched, and 4 shaped"]
}

test "a letter that could begin a join takes its one more cycle at the span's edge" {
  expect second_frame("ssass", span(1, 4), 2).late_rows.is_empty()
  expect second_frame("ssass", span(1, 4), 1).late_rows.map(late => late.shaped) == [4]
  expect second_frame("asass", span(1, 4), 1).late_rows.is_empty()
}

test "a span that's refused leaves the earlier one as it was" {
  var display = showing(["ss ss"], [span(0, 2)])
  expect display.write(0, span(0, 1, row: 1)) fails :no_such_row(1)
  expect display.write(0, span(-1, 2)) fails :outside_row(Place { row: 0, column: -1 })
  expect display.write(0, span(4, 2)) fails :outside_row(Place { row: 0, column: 4 })
  expect display.write(0, span(0, 0)) fails :span_too_short(Span { row: 0, column: 0, cells: 0 })
  expect display.next_frame().bitmap() == twice(".#. .#. ... .####.")

  display.write(display.now, span(4, 1))
  expect display.next_frame().bitmap() == twice(".####. ... .#. .#.")
}

test "what refuses every write refuses this one too" {
  write = each(span(0, 1), Write.plain_span(none))
  var display = showing([], [])
  _ = display.next_frame()
  expect display.write(0, write) fails :in_the_past(0)

  var full = showing([], [], Screen { ..one_row, line_gap: 0, blank_lines: 0 })
  expect full.write(0, write) fails :no_free_cycles
}

test "a join across the span's edge comes apart, and the letters outside join among themselves" {
  expect lines_of("ss ss", [span(1, 3)]) == twice(".#. .#. ... .#. .#.")
  expect lines_of("sssss", [span(2, 1)]) == twice(".####. .#. .####.")
  expect lines_of("ssss", [span(0, 1)]) == twice(".#. .####. .#. ...")
}

test "a stroke across the span's edge goes from both of its sides" {
  expect lines_of("as as", [span(1, 3)]) == dots("... .#. ... ... .#.", ".#. .#. ... .#. .#.")
  expect lines_of("asa", [span(0, 1)]) == dots("... .#. ... ... ...", ".#. .## ##. ... ...")
}

test "a span just off the screen splits a join and breaks a stroke that cross the screen's edge" {
  screen = Screen { columns: 1, rows: 1, extra_columns: 1 }
  expect lines_of("ss", [], screen) == twice(".##")
  expect lines_of("ss", [span(1, 1)], screen) == twice(".#.")
  expect lines_of("as", [], screen) == ["...", ".##"]
  expect lines_of("as", [span(1, 1)], screen) == ["...", ".#."]
}
