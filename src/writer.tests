import ./memory { Place, Scroll, Span }
import ./sheet

const small = Screen { columns: 3, rows: 2, extra_columns: 1, extra_rows: 1 }

// The letters a, b and ñ are the tiles 1, 2 and 3.
fn Writer.queue(edit self, due: Int, write: Write, now: Cycle = 0) {
  font = sheet.parse("cell 2 2\ndraw a b ñ\n#. .# ##\n.. .. ..") catch _ { panic("bad sheet") }
  @add(due, write, now, small, font)
}

fn at(row: Int, column: Int) -> Place { Place { row, column } }

// Lands every word, and returns the cycle for which each was due.
fn Writer.land_all(edit self, edit memory: Memory) -> List<Int> {
  var cycles = List<Int>()
  while @next_due() is some(due) {
    cycles.push(due)
    @land_word(edit memory)
  }

  cycles
}

test "a text waits for its time, and then takes a cycle for each letter" {
  var writer = Writer {}, memory = Memory.new(small)
  writer.queue(5, :text(at(1, 2), "ñb"))
  expect writer.next_due() == 5
  writer.land_word(edit memory)
  expect memory.rows[1].letters == [0, 0, 3, 0] and writer.next_due() == 5
  writer.land_word(edit memory)
  expect memory.rows[1].letters == [0, 0, 3, 2]
  expect writer.next_due() is none and writer.pending() == 0
}

test "writes land in order of time, and ties in the order that they were given" {
  var writer = Writer {}, memory = Memory.new(small)
  writer.queue(1, :text(at(0, 0), "aa"))
  writer.queue(1, :text(at(0, 1), "b"))
  writer.queue(0, :text(at(0, 0), "ñññ"))
  expect writer.land_all(edit memory) == [0, 0, 0, 1, 1, 1]
  expect memory.rows[0].letters == [1, 2, 3, 0]
}

test "links, the cursor and the scroll take one cycle each, and an empty text takes none" {
  var writer = Writer {}, memory = Memory.new(small)
  scroll = Scroll { top: 2, down: 1, right: 2 }
  writer.queue(0, :link(2, 0))
  writer.queue(0, :text(at(0, 0), ""))
  writer.queue(0, :link(0, none))
  writer.queue(0, :cursor(at(2, 3)))
  writer.queue(0, :scroll(scroll))
  expect writer.land_all(edit memory) == [0, 0, 0, 0]
  expect memory.rows.map(row => row.next) == [none, 2, 0]
  expect memory.cursor == at(2, 3) and memory.scroll == scroll
}

test "setting, replacing or clearing the span takes one cycle, and changes nothing else" {
  var writer = Writer {}, memory = Memory.new(small)
  spans: List<Span?> = [
    Span { row: 2, column: 0, cells: 4 },
    Span { row: 0, column: 3, cells: 1 },
    none,
  ]
  for span in spans { writer.queue(0, :plain_span(span)) }
  for span in spans {
    expect writer.next_due() == 0
    writer.land_word(edit memory)
    expect memory == Memory { ..Memory.new(small), span }
  }

  expect writer.pending() == 0
}

test "a span is refused unless it has cells, all in one row of memory" {
  var writer = Writer {}
  (least, most) = (Int.min_value(), Int.max_value())
  for row in [least, -1, 3, most] {
    span = Span { row, column: 0, cells: 1 }
    expect writer.queue(0, :plain_span(span)) fails :no_such_row(named) and named == row
  }

  for cells in [least, -1, 0] {
    span = Span { row: 0, column: 1, cells }
    expect writer.queue(0, :plain_span(span)) fails :span_too_short(named) and named == span
  }

  for (column, cells) in [(-1, 2), (0, 5), (3, 2), (4, 1), (0, most), (most, most), (least, most)] {
    span = Span { row: 0, column, cells }
    expect writer.queue(0, :plain_span(span)) fails :outside_row(place) and place == at(0, column)
  }

  expect writer.pending() == 0
}

test "a write that can't land is refused whole" {
  var writer = Writer {}
  expect writer.queue(6, :cursor(none), now: 7) fails :in_the_past(6)
  expect writer.queue(0, :text(at(0, 0), "abc")) fails :no_glyph('c')
  for column in [-1, 3, Int.max_value()] {
    expect writer.queue(0, :text(at(1, column), "ab")) fails :outside_row(place)
      and place == at(1, column)
  }

  expect writer.queue(0, :cursor(at(0, 4))) fails :outside_row(Place { row: 0, column: 4 })
  for row in [-1, 3] {
    expect writer.queue(0, :text(at(row, 0), "a")) fails :no_such_row(named) and named == row
    expect writer.queue(0, :link(row, 0)) fails :no_such_row(named) and named == row
    expect writer.queue(0, :link(0, row)) fails :no_such_row(named) and named == row
    expect writer.queue(0, :scroll(Scroll { top: row })) fails :no_such_row(named) and named == row
  }

  for (down, right) in [(-1, 0), (2, 0), (0, -1), (0, 3)] {
    expect writer.queue(0, :scroll(Scroll { down, right })) fails :scroll_out_of_range(to)
      and to == Scroll { down, right }
  }

  expect writer.pending() == 0
}
