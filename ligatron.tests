import ./tests/helpers { cursor_at, hurried, parsed, reports_of, second_frame, showing, twice }
import ./tests/typefaces { small_sheet }

const sheet_text = """
  cell 3 2

  draw f i fi
  ##. .#. #####.
  #.. .#. #...#.
  """

const fi_font = parsed(sheet_text)
const small_font = parsed(small_sheet)

// A line is 3 cycles for the shifter and a gap of 4. The picture starts at cycle 28 of 56.
const small = Screen {
  columns: 2,
  rows: 2,
  extra_columns: 1,
  extra_rows: 1,
  line_gap: 4,
  blank_lines: 4,
}

fn next_picture(edit console: Display) -> Text { console.next_frame().bitmap().join(" ") }

test "letters join within a row, and not from one row to the next" {
  var joined = showing(fi_font, small, ["fi", "if"])
  expect next_picture(edit joined) == "#####. #...#. .#.##. .#.#.."
  var split = showing(fi_font, Screen { ..small, extra_columns: 0 }, ["if", "if"])
  expect next_picture(edit split) == ".#.##. .#.#.. .#.##. .#.#.."
}

test "a join comes apart under the cursor, and closes again when it leaves" {
  var console = showing(fi_font, small, ["fi"])
  console.write(0, :cursor(Place { row: 0, column: 1 }))
  console.write(console.frame_start(1), :cursor(none))
  expect next_picture(edit console) == "##.#.# #..#.# ...... ......"
  expect next_picture(edit console) == "#####. #...#. ...... ......"
}

test "a join that the screen's edge cuts keeps its shape" {
  var console = showing(fi_font, small, [" fi", "fi", "i"])
  console.write(console.frame_start(1), :scroll(Scroll { down: 1, right: 2 }))
  expect next_picture(edit console) == "...### ...#.. #####. #...#."
  expect next_picture(edit console) == ".#...# ###... ..#... ......"
}

test "links choose the order of rows, and may end early or form a ring" {
  var console = showing(fi_font, small, ["f", "", "i"])
  console.write(0, :scroll(Scroll { top: 2 }))
  console.write(console.frame_start(1), :link(2, 0))
  console.write(console.frame_start(2), :link(2, 2))
  expect next_picture(edit console) == ".#.... .#.... ...... ......"
  expect next_picture(edit console) == ".#.... .#.... ##.... #....."
  expect next_picture(edit console) == ".#.... .#.... .#.... .#...."
}

test "a row that's shown twice shows its cursor twice" {
  layout = Screen { columns: 2, rows: 2 }
  var console = showing(small_font, layout, ["ss"], [:link(0, 0), cursor_at(1)])
  expect console.next_frame().bitmap() == List.filled(4, ".#.#.#")
}

test "letters aren't normalized" {
  var console = showing(parsed("cell 1 1\ndraw \u{f1} n\n# ."), Screen { columns: 2, rows: 1 })
  first = Place { row: 0, column: 0 }
  expect console.write(0, :text(first, "n\u{303}")) fails :no_glyph('\u{303}')
  console.write(0, :text(first, "\u{f1}n"))
  expect console.next_frame().bitmap() == ["#."]
}

test "a write during the picture only shows in rows that haven't been fetched" {
  var console = showing(fi_font, Screen { ..small, rows: 3, line_gap: 9 })
  for row in 0..3 {
    console.write(console.line_start(0, 0), :text(Place { row, column: 0 }, "i"))
  }

  console.write(console.line_start(0, 0), :scroll(Scroll { right: 1 }))
  expect next_picture(edit console) == "...... ...... ...... ...... .#.... .#...."
  expect next_picture(edit console) == "#..... #..... #..... #..... #..... #....."
}

test "a page for a frame's start appears all at once, unlike one for later in the blank lines" {
  var console = showing(fi_font, Screen { ..small, rows: 3, line_gap: 19 }, ["f", "f", "f"])
  for row in 0..3 {
    console.write(console.frame_start(1), :text(Place { row, column: 0 }, "i"))
    console.write(console.line_start(2, 0) - 9, :text(Place { row, column: 0 }, "f"))
  }

  f = "##.... #....."
  i = ".#.... .#...."
  for rows in [[f, f, f], [i, i, i], [i, i, f]] {
    frame = console.next_frame()
    expect frame.bitmap().join(" ") == rows.join(" ") and frame.late_rows.is_empty()
  }
}

test "however little time such a page has, each of its rows is new, or else blank and reported" {
  layout = Screen { ..small, rows: 3, line_gap: each(0..8), blank_lines: each(1..6) }
  var console = showing(fi_font, layout, ["fff", "fff", "fff"])
  while console.pending_writes() > 0 { _ = console.next_frame() }
  for row in 0..3 {
    console.write(console.now, :text(Place { row, column: 0 }, "iii"))
  }

  frame = console.next_frame()
  for y, line in frame.bitmap() {
    is_late = frame.late_rows.any(late => late.screen_row == y / 2)
    expect line == if is_late { "......" } else { ".#..#." }
  }
}

test "a busy writer makes a row late, and the rows below it stay in place" {
  var console = showing(fi_font, Screen { ..small, rows: 4 }, ["f", "f", "f", "i"])
  for _ in 0..3 {
    console.write(console.line_start(0, 1), :text(Place { row: 4, column: 0 }, "iii"))
  }

  first = console.next_frame()
  expect first.bitmap().join(" ") == "##.... #..... ##.... #..... ...... ...... .#.... .#...."
  expect reports_of(first)
    == ["frame 0, screen row 2 was late at cycle 56: 2 cells of row 2 were fetched, and 0 shaped"]

  expect console.next_frame().late_rows.is_empty() and console.pending_writes() == 0
}

test "the cursor can make a row late" {
  var console = showing(small_font, hurried(6, line_gap: 3), ["ssassa"])
  in_time = second_frame(console)
  expect in_time.bitmap() == [".####.....####....", ".####..#..####..#."]
  expect in_time.late_rows.is_empty()

  console.write(0, cursor_at(0))
  too_late = second_frame(console)
  expect too_late.bitmap() == twice(".".repeat(18))
  expect reports_of(too_late)
    == ["frame 1, screen row 0 was late at cycle 40: 6 cells of row 0 were fetched, and 5 shaped"]
}

test "a row past the last link can be late" {
  layout = Screen { columns: 2, rows: 3, line_gap: 0, blank_lines: 1 }
  frame = second_frame(showing(small_font, layout, writes: [:link(1, none)]))
  expect frame.late_rows.map(late => late.deadline) == [24, 30, 36]
  expect reports_of(frame)[2]
    == "frame 1, screen row 2 was late at cycle 36: the link to it hadn't been read"
}

test "a frame takes its whole time, and then its cycles can't be written to" {
  var console = showing(fi_font, small)
  _ = console.next_frame()
  expect console.now == 56 and console.frame_start(1) == 56 and console.line_start(1, 1) == 91
  expect console.write(55, :cursor(none)) fails :in_the_past(55)
}

test "a frame as a PBM file" {
  var console = showing(fi_font, small, ["fi"])
  lines: List<u8> = [0b111110_00, 0b100010_00, 0, 0]
  expect console.next_frame().pbm() == concat(["P4\n6 4\n", lines])
}

test "scan hands over each line once, from the top of the picture down" {
  var console = showing(fi_font, small, ["fi", "if", "ii"])
  console.write(0, :scroll(Scroll { down: 1 }))
  var lines = List<(Int, List<u8>)>()
  expect console.scan((y, line) => lines.push((y, copy line))).is_empty()
  expect lines == [(0, [0b100010_00]), (1, [0b010110_00]), (2, [0b010100_00]), (3, [0b010010_00])]
}

test "frames are numbered from 0, whether or not they're kept" {
  var console = showing(fi_font, small)
  expect console.next_frame().number == 0 and console.next_frame().number == 1
  _ = console.scan((_, _) => {})
  expect console.frame_number == 3 and console.next_frame().number == 3
}

test "by default, a screen has nothing to scroll to, and a line of 80 columns takes 100 cycles" {
  layout = Screen { columns: 80, rows: 25 }
  expect layout.row_length() == 80 and layout.memory_rows() == 25
  expect layout.line_gap == 19 and layout.blank_lines == 45

  console = Display.new(Font.new(Cell { width: 8, height: 16 }, [], []), layout)
  expect console.width() == 640 and console.height() == 400
  expect console.line_start(0, 0) == 4_500 and console.line_start(0, 399) == 44_400
  expect console.frame_start(2) == 89_000 and console.line_start(2, 1) == 93_600
}

test "a write is pending until its last letter has landed" {
  var console = showing(fi_font, Screen { ..small, line_gap: 1 }, ["f", "i"])
  console.write(console.frame_start(1) - 1, :text(Place { row: 0, column: 0 }, "fi"))
  console.write(console.frame_start(2), :cursor(none))
  for pending in [4, 2, 1, 0] {
    expect console.pending_writes() == pending
    _ = console.next_frame()
  }
}

test "what goes wrong is said in words that a designer can act on" {
  expect "{SheetError.expected_cell(1)}"
    == "line 1: expected 'cell', a width of 1 to 32 and a height"
  expect "{SheetError.expected_draw(4)}" == "line 4: expected 'draw' and the letters to draw"
  expect "{SheetError.expected_dots(7)}"
    == "line 7: expected a run of dots for each name after 'draw'"
  expect "{SheetError.expected_strokes(2)}" == "line 2: expected the strokes' names after 'strokes'"
  expect "{SheetError.misplaced_strokes(5)}"
    == "line 5: 'strokes' may only come once, next after 'cell'"
  expect "{SheetError.expected_form(3)}"
    == "line 3: expected 'form', two strokes or -, and the letters to draw"
  expect "{SheetError.expected_form_dots(4)}"
    == "line 4: expected a run of dots for each name after the strokes"

  expect "{FontError.drawn_twice("fi")}" == "'fi' is drawn twice"
  expect "{FontError.wrong_size("fi")}"
    == "the bitmap of 'fi' doesn't fill exactly one cell per letter"
  expect "{FontError.unknown_dot("f")}" == "the bitmap of 'f' has something other than # and ."
  expect "{FontError.join_too_short("f")}" == "the join 'f' needs at least two letters"
  expect "{FontError.join_lacks_glyph("ña", 'ñ')}" == "the join 'ña' needs a glyph for 'ñ'"

  expect "{FontError.stroke_listed_twice("low")}" == "the stroke 'low' is listed twice"
  expect "{FontError.stroke_named_dash}" == "a stroke can't be named '-', which stands for none"
  expect "{FontError.unlisted_stroke("a", "mid")}" == "a form of 'a' has the unlisted stroke 'mid'"
  expect "{FontError.form_lacks_stroke("a")}" == "a form of 'a' needs a stroke on at least one side"
  expect "{FontError.form_lacks_shape("so")}"
    == "'so' has a form, but isn't one of the glyphs or joins"
  expect "{FontError.form_drawn_twice("a", "low", none)}"
    == "the form 'low -' of 'a' is drawn twice"
  expect "{FontError.form_lacks_ending("o", "high")}"
    == "'o' needs the form 'high -' too, since a word can end anywhere"

  expect "{WriteError.in_the_past(5)}" == "cycle 5 has already passed"
  expect "{WriteError.no_such_row(9)}" == "there's no row 9 in memory"
  expect "{WriteError.outside_row(Place { row: 1, column: 8 })}"
    == "a write at column 8 doesn't fit in row 1"
  expect "{WriteError.no_glyph('é')}" == "the font has no glyph for 'é'"
  expect "{WriteError.scroll_out_of_range(Scroll { down: 2, right: 7 })}"
    == "can't scroll 2 dots down and 7 dots right"
  expect "{WriteError.no_free_cycles}"
    == "no write can land on a screen with no line gap and no blank lines"
  expect "{WriteError.span_too_short(Span { row: 1, column: 2, cells: 0 })}"
    == "a span needs at least one cell, not 0"

  late = LateRow { frame: 1, screen_row: 3, row: none, deadline: 90, fetched: 0, shaped: 0 }
  expect "{late}" == "frame 1, screen row 3 was late at cycle 90: the link to it hadn't been read"
}

fn refusal_of_write(at: Int, write: Write) -> Text? {
  var console = showing(small_font, Screen { columns: 5, rows: 1 })
  console.write(at, write) catch e { return "{e}" }
  none
}

test "a write with several mistakes is refused for the first" {
  nowhere = Place { row: 9, column: 5 }
  expect refusal_of_write(-1, :text(nowhere, "z")) == "cycle -1 has already passed"
  expect refusal_of_write(0, :text(nowhere, "z")) == "there's no row 9 in memory"
  expect refusal_of_write(0, :text(Place { row: 0, column: 5 }, "z"))
    == "a write at column 5 doesn't fit in row 0"
  expect refusal_of_write(0, :text(Place { row: 0, column: 0 }, "z"))
    == "the font has no glyph for 'z'"
  expect refusal_of_write(0, :plain_span(Span { row: 9, column: 0, cells: 0 }))
    == "a span needs at least one cell, not 0"
  expect refusal_of_write(0, :scroll(Scroll { top: 9, down: 9 })) == "there's no row 9 in memory"
}

test "an empty text may start just past its row's last cell, and is never pending" {
  var console = showing(small_font, Screen { columns: 5, rows: 1 })
  console.write(999_999, :text(Place { row: 0, column: 5 }, ""))
  expect console.pending_writes() == 0
  expect refusal_of_write(999_999, :text(Place { row: 0, column: 6 }, ""))
    == "a write at column 6 doesn't fit in row 0"
}

test "a screen with no free cycle refuses writes, since they could never land" {
  var console = showing(fi_font, Screen { ..small, line_gap: 0, blank_lines: 0 })
  expect console.write(0, :text(Place { row: 0, column: 0 }, "fi")) fails :no_free_cycles
  expect console.pending_writes() == 0 and console.next_frame().late_rows.size == 2
}

test "a gap of one cycle, or one blank line, is enough for a write to land" {
  (line_gap, blank_lines) = each((1, 0), (0, 1))
  var console = showing(fi_font, Screen { ..small, line_gap, blank_lines }, ["fi"])
  _ = console.next_frame()
  expect console.pending_writes() == 0
}

// Fetching row 0 takes 4 of the 8 blank cycles, and shaping it takes the rest.
test "the fetch unit doesn't start a row until the one above it is shaped" {
  layout = Screen { ..small, columns: 3, extra_columns: 0, line_gap: 0, blank_lines: 2 }
  expect second_frame(showing(fi_font, layout, ["fff"])).late_rows
    == [LateRow { frame: 1, screen_row: 1, row: 1, deadline: 40, fetched: 0, shaped: 0 }]
}

test "no row is fetched before its frame, so with no blank lines the top one is always late" {
  var console = showing(fi_font, Screen { ..small, line_gap: 99, blank_lines: 0 })
  for _ in 0..3 {
    expect console.next_frame().late_rows.map(late => late.screen_row) == [0]
  }
}
