const sheet_text = """
  cell 3 2

  draw f i fi
  ##. .#. #####.
  #.. .#. #...#.
  """

// A line is 3 cycles for the shifter and a gap of 4. The picture starts at cycle 28 of 56.
const small = Screen {
  columns: 2,
  rows: 2,
  extra_columns: 1,
  extra_rows: 1,
  line_gap: 4,
  blank_lines: 4,
}

fn showing(rows: [Str], layout: Screen = small) -> Display {
  var console = Display.new(parse_font(sheet_text), layout)
  for row, text in rows { console.write(0, :text(Place { row, column: 0 }, text)) }
  console
}

fn next_picture(edit console: Display) -> Text { console.next_frame().bitmap().join(" ") }

test "letters join within a row, and not from one row to the next" {
  var joined = showing(["fi", "if"])
  expect next_picture(edit joined) == "#####. #...#. .#.##. .#.#.."
  var split = showing(["if", "if"], Screen { ..small, extra_columns: 0 })
  expect next_picture(edit split) == ".#.##. .#.#.. .#.##. .#.#.."
}

test "a join comes apart under the cursor, and closes again when it leaves" {
  var console = showing(["fi"])
  console.write(0, :cursor(Place { row: 0, column: 1 }))
  console.write(console.frame_start(1), :cursor(none))
  expect next_picture(edit console) == "##.#.# #..#.# ...... ......"
  expect next_picture(edit console) == "#####. #...#. ...... ......"
}

test "a join that the screen's edge cuts keeps its shape" {
  var console = showing([" fi", "fi", "i"])
  console.write(console.frame_start(1), :scroll(Scroll { down: 1, right: 2 }))
  expect next_picture(edit console) == "...### ...#.. #####. #...#."
  expect next_picture(edit console) == ".#...# ###... ..#... ......"
}

test "links choose the order of rows, and may end early or form a ring" {
  var console = showing(["f", "", "i"])
  console.write(0, :scroll(Scroll { top: 2 }))
  console.write(console.frame_start(1), :link(2, 0))
  console.write(console.frame_start(2), :link(2, 2))
  expect next_picture(edit console) == ".#.... .#.... ...... ......"
  expect next_picture(edit console) == ".#.... .#.... ##.... #....."
  expect next_picture(edit console) == ".#.... .#.... .#.... .#...."
}

test "a write during the picture only shows in rows that haven't been fetched" {
  var console = showing([], Screen { ..small, rows: 3, line_gap: 9 })
  for row in 0..3 {
    console.write(console.line_start(0, 0), :text(Place { row, column: 0 }, "i"))
  }

  console.write(console.line_start(0, 0), :scroll(Scroll { right: 1 }))
  expect next_picture(edit console) == "...... ...... ...... ...... .#.... .#...."
  expect next_picture(edit console) == "#..... #..... #..... #..... #..... #....."
}

test "a busy writer makes a row late, and the rows below it stay in place" {
  var console = showing(["f", "f", "f", "i"], Screen { ..small, rows: 4 })
  for _ in 0..3 {
    console.write(console.line_start(0, 1), :text(Place { row: 4, column: 0 }, "iii"))
  }

  first = console.next_frame()
  expect first.bitmap().join(" ") == "##.... #..... ##.... #..... ...... ...... .#.... .#...."
  expect first.late_rows.map(late => "{late}")
    == ["frame 0, screen row 2 was late at cycle 56: 2 cells of row 2 were fetched, and 0 shaped"]

  expect console.next_frame().late_rows.is_empty() and console.pending_writes() == 0
}

test "a frame takes its whole time, and then its cycles can't be written to" {
  var console = showing([])
  _ = console.next_frame()
  expect console.now == 56 and console.frame_start(1) == 56 and console.line_start(1, 1) == 91
  expect console.write(55, :cursor(none)) fails :in_the_past(55)
}

test "a frame as a PBM file" {
  var console = showing(["fi"])
  lines: List<u8> = [0b111110_00, 0b100010_00, 0, 0]
  expect console.next_frame().pbm() == concat(["P4\n6 4\n", lines])
}

test "what goes wrong is said in words that a designer can act on" {
  expect parse_font("glyph a") fails SheetError.expected_cell(1)
  expect "{SheetError.expected_draw(4)}" == "line 4: expected 'draw' and the letters to draw"
  expect "{FontError.join_lacks_glyph("ña", 'ñ')}" == "the join 'ña' needs a glyph for 'ñ'"
  expect "{WriteError.no_glyph('é')}" == "the font has no glyph for 'é'"

  late = LateRow { frame: 1, screen_row: 3, row: none, deadline: 90, fetched: 0, shaped: 0 }
  expect "{late}" == "frame 1, screen row 3 was late at cycle 90: the link to it hadn't been read"
}
