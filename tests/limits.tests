// Each size that README.md allows, at its largest, and counts that pass 16 bits. They're tried one
// at a time, since memory takes 4 bytes a cell.

import ligatron { Cell, Display, Font, Form, Glyph, Join, LateRow, Place, Screen, Scroll, Span }
import ./helpers { spelled }

const most = 0xffff

fn small_font() -> Font { ligatron.parse_font("cell 3 1\ndraw f i fi\n##. .#. #.##.#") }

test "the longest row scrolls to its end, where a join and the cursor still work" {
  screen = Screen { columns: most, rows: 1, extra_columns: most, blank_lines: 8 }
  var display = Display.new(small_font(), screen)
  display.write(0, :text(Place { row: 0, column: 0 }, "fi".repeat(most)))
  display.write(0, :cursor(Place { row: 0, column: 2 * most - 3 }))
  display.write(0, :scroll(Scroll { right: 3 * most - 1 }))

  row = "#.##.#".repeat(most - 2) + "##.#.#" + "#.##.#"
  frame = display.next_frame()
  expect frame.late_rows.is_empty()
  expect frame.bitmap() == [row[3 * most - 1..6 * most - 1]]
}

test "a span covers all of the longest row, or ends or starts far along it" {
  screen = Screen { columns: most, rows: 1, extra_columns: most, blank_lines: 8 }
  var display = Display.new(small_font(), screen)
  display.write(0, :text(Place { row: 0, column: 0 }, "fi".repeat(most)))
  display.write(0, :scroll(Scroll { right: 3 * most }))
  for (before, after) in [(0, 0), (0, 1), (most - 2, 1)] {
    pairs = most - before - after
    display.write(display.now, :plain_span(Span { row: 0, column: 2 * before, cells: 2 * pairs }))
    row = "#.##.#".repeat(before) + "##..#.".repeat(pairs) + "#.##.#".repeat(after)
    expect display.next_frame().bitmap() == [row[3 * most..]]
  }
}

test "the most rows stay linked in order, down to the last" {
  screen = Screen { columns: 1, rows: most, extra_rows: most, line_gap: 4 }
  var display = Display.new(small_font(), screen)
  display.write(0, :text(Place { row: most, column: 0 }, "i"))
  display.write(0, :text(Place { row: 2 * most - 1, column: 0 }, "f"))
  display.write(0, :cursor(Place { row: most + 300, column: 0 }))
  display.write(0, :scroll(Scroll { top: most }))

  var expected: List<Text> = List.filled(most, "...")
  expected[0] = ".#."
  expected[300] = "###"
  expected[most - 1] = "##."
  frame = display.next_frame()
  expect frame.late_rows.is_empty() and frame.bitmap() == expected
}

test "a span may be in the last of the most rows" {
  var display = Display.new(small_font(), Screen { columns: 2, rows: most, extra_rows: most })
  last = 2 * most - 1
  for row in last - 1..=last { display.write(0, :text(Place { row, column: 0 }, "fi")) }
  display.write(0, :plain_span(Span { row: last, column: 0, cells: 2 }))
  display.write(0, :scroll(Scroll { top: most }))
  expect display.next_frame().bitmap()[most - 2..] == ["#.##.#", "##..#."]
}

test "the tallest cell has every line in its place, and scrolls by all but one of them" {
  bitmap = List.filled_by(most, y => spelled(y, 16))
  font = Font.new(Cell { width: 16, height: most }, [Glyph { letter: 'a', bitmap }], [])
  var display = Display.new(font, Screen { columns: 1, rows: 1, extra_rows: 1 })
  for row in 0..2 { display.write(0, :text(Place { row, column: 0 }, "a")) }
  display.write(0, :scroll(Scroll { down: most - 1 }))
  expect display.next_frame().bitmap() == bitmap[most - 1..] + bitmap[..most - 1]
}

test "the longest gap and the most blank lines take their whole time" {
  screen = Screen { columns: 1, rows: 1, line_gap: most, blank_lines: most }
  var display = Display.new(small_font(), screen)
  display.write(0x1_0001_0000 - 1, :text(Place { row: 0, column: 0 }, "f"))
  expect display.next_frame().bitmap() == ["..."]
  expect display.now == 0x1_0001_0000 and display.pending_writes() == 0
  expect display.next_frame().bitmap() == ["##."]
}

test "each of 30,000 joins shows its own tiles, of which there are 150,000" {
  set_time_limit(120s)
  glyphs = "0123456789".char_list().map(letter => Glyph { letter, bitmap: ["#".repeat(18)] })
  joins = List.filled_by(30_000, n => Join {
    letters: n.zero_pad(5),
    bitmap: [spelled(5 * n, 18, cells: 5)],
  })

  font = Font.new(Cell { width: 18, height: 1 }, glyphs, joins)
  var display =
    Display.new(font, Screen { columns: 500, rows: 300, line_gap: 700, blank_lines: 200 })
  var expected = List<Text>()
  for row in 0..300 {
    shown = joins[100 * row..100 * row + 100]
    display.write(0, :text(Place { row, column: 0 }, shown.map(join => join.letters).join("")))
    expected.push(shown.map(join => join.bitmap[0]).join(""))
  }

  expect display.next_frame().bitmap() == expected
}

test "a join of 1,000 different letters matches, and falls apart if it ends in any of the others" {
  var glyphs = List<Glyph>(), letters = ""
  for n in 0..1_000 {
    letter = Char.of(u32(0x4e00 + n)) else panic("these are all letters")
    glyphs.push(Glyph { letter, bitmap: ["#."] })
    letters.push_char(letter)
  }

  font =
    Font.new(Cell { width: 2, height: 1 }, glyphs, [Join { letters, bitmap: [".#".repeat(1_000)] }])
  var display = Display.new(font, Screen { columns: 1_000, rows: 1 })
  display.write(0, :text(Place { row: 0, column: 0 }, letters))
  expect display.next_frame().bitmap() == [".#".repeat(1_000)]
  for glyph in glyphs[..999] {
    display.write(display.now, :text(Place { row: 0, column: 999 }, "{glyph.letter}"))
    expect display.next_frame().bitmap() == ["#.".repeat(1_000)]
  }
}

test "100,000 letters may each have a join of their own" {
  set_time_limit(120s)
  glyphs = List.filled_by(100_000, n => Glyph {
    letter: Char.of(u32(0x2_0000 + n)) else panic("these are all letters"),
    bitmap: [".".repeat(17)],
  })

  joins = List.filled_by(100_000, n => Join {
    letters: "{glyphs[n].letter}".repeat(2),
    bitmap: [spelled(n, 34)],
  })

  font = Font.new(Cell { width: 17, height: 1 }, glyphs, joins)
  var display = Display.new(font, Screen { columns: 2_000, rows: 1 })
  for shown in joins.chunks(1_000) {
    text = shown.map(join => join.letters).join("")
    display.write(display.now, :text(Place { row: 0, column: 0 }, text))
    expect display.next_frame().bitmap() == [shown.map(join => join.bitmap[0]).join("")]
  }
}

test "one stroke runs through the longest row" {
  sheet = """
    cell 3 1
    strokes low
    draw a
    .#.
    form - low a
    .##
    form low low a
    ###
    form low - a
    ##.
    """

  screen = Screen { columns: most, rows: 1, extra_columns: most, blank_lines: 8 }
  var display = Display.new(ligatron.parse_font(sheet), screen)
  display.write(0, :text(Place { row: 0, column: 0 }, "a".repeat(2 * most)))
  expect display.next_frame().bitmap() == ["." + "#".repeat(3 * most - 1)]
  display.write(display.now, :scroll(Scroll { right: 3 * most }))
  expect display.next_frame().bitmap() == ["#".repeat(3 * most - 1) + "."]
}

// A table of letters by strokes wouldn't fit in memory, and trying each stroke would take minutes.
test "100,000 letters may each have a stroke of their own" {
  set_time_limit(120s)
  var glyphs = List<Glyph>(), strokes = List<Text>(), forms = List<Form>()
  for n in 0..100_000 {
    letter = Char.of(u32(0x2_0000 + n)) else panic("these are all letters")
    glyphs.push(Glyph { letter, bitmap: [".".repeat(18)] })
    strokes.push("{n}")
    forms.push(Form { letters: "{letter}", right: "{n}", bitmap: [spelled(2 * n, 18)] })
    forms.push(Form { letters: "{letter}", left: "{n}", bitmap: [spelled(2 * n + 1, 18)] })
  }

  font = Font.new(Cell { width: 18, height: 1 }, glyphs, [], strokes, forms)
  var display = Display.new(font, Screen { columns: 2_000, rows: 1 })
  for shown in forms.chunks(2_000) {
    text = shown.map(form => form.letters).join("")
    display.write(display.now, :text(Place { row: 0, column: 0 }, text))
    expect display.next_frame().bitmap() == [shown.map(form => form.bitmap[0]).join("")]
  }
}

test "70,000 writes for one cycle all land, in the order that they were queued" {
  set_time_limit(120s)
  screen = Screen { columns: 35_000, rows: 1, blank_lines: 4 }
  var display = Display.new(small_font(), screen)
  for letter in ["f", "i"] {
    for column in 0..35_000 { display.write(0, :text(Place { row: 0, column }, letter)) }
  }

  expect display.pending_writes() == 70_000
  expect display.next_frame().bitmap() == [".#.".repeat(35_000)]
  expect display.pending_writes() == 0
}

// The writer takes the first 1,000 blank cycles, and the link one more. That leaves 1,002 for
// letters, which the shaper settles one cycle behind.
test "a late row is reported with its own numbers, however large" {
  screen = Screen { columns: 2_000, rows: 1, extra_rows: 500, line_gap: 2, blank_lines: 1 }
  var display = Display.new(small_font(), screen)
  for _ in 0..300 { _ = display.next_frame() }
  display.write(display.now, :scroll(Scroll { top: 400 }))
  display.write(display.now, :text(Place { row: 400, column: 0 }, "i".repeat(999)))

  frame = display.next_frame()
  expect frame.number == 300 and frame.bitmap() == [".".repeat(6_000)]
  expect frame.late_rows == [
    LateRow {
      frame: 300,
      screen_row: 0,
      row: 400,
      deadline: 601 * 2_003,
      fetched: 1_002,
      shaped: 1_001,
    },
  ]
}

test "when no row has time, every one is blank and in the report" {
  var display =
    Display.new(small_font(), Screen { columns: 9, rows: most, line_gap: 1, blank_lines: 0 })
  display.write(0, :cursor(Place { row: 0, column: 0 }))
  frame = display.next_frame()
  expect frame.late_rows.map(late => Int(late.screen_row)) == List.filled_by(most, row => row)
  expect frame.dots.all(byte => byte == 0)
}

test "scan numbers every line of a tall picture, and a PBM file has all of a large one" {
  var display = Display.new(small_font(), Screen { columns: 101, rows: 700, line_gap: 200 })
  display.write(0, :text(Place { row: 699, column: 99 }, "fi"))
  var numbers = List<Int>(), dots = List<u8>()
  _ = display.scan((y, line) => {
    numbers.push(y)
    dots.extend(line)
  })

  expect numbers == List.filled_by(700, y => y)
  expect dots == List.filled(700 * 38 - 1, u8(0)) + [0b0_101101_0]
  expect display.next_frame().pbm() == concat(["P4\n303 700\n", dots])
}
