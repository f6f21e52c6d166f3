// A slow, plain console, to compare the real one with. It keeps text as characters, finds joins by
// comparing letters, looks up each dot by itself and runs every cycle. It calls none of the
// package.

import ligatron { Cell, Form, Glyph, Join, LateRow, Place, Screen, Scroll, Span, Write }

pub data Typeface {
  cell: Cell,
  glyphs: List<Glyph>,
  joins: List<Join>,
  strokes: List<Text> = [],
  forms: List<Form> = [],
}

pub data Timed { at: Int, write: Write }
pub data Picture { bitmap: List<Text>, late_rows: List<LateRow> }

fn text_of(letters: [Char]) -> Text {
  var text = ""
  for letter in letters { text.push_char(letter) }
  text
}

fn Typeface.has_join_from(self, letters: [Char]) -> Bool {
  beginning = text_of(letters)
  @joins.any(join => join.letters.starts_with(beginning))
}

// Whether a cell has to show its own letter, with no strokes.
fn stays_plain(column: Int, cursor: Int?, span: Span?) -> Bool {
  cursor == column or (span is some(plain) and plain.column <= column < plain.column + plain.cells)
}

// The glyph or join that's drawn from this column on, if no earlier join covers it, in its plain
// form.
fn Typeface.shape_at(self, letters: [Char], column: Int, cursor: Int?, span: Span?) -> Form {
  var end = column
  while end < letters.size and not stays_plain(end, cursor, span) { end += 1 }
  rest = text_of(letters[column..end])
  matches = @joins.filter(join => rest.starts_with(join.letters))
  if matches.max_by(join => join.letters.size) is some(longest) {
    return Form { letters: longest.letters, bitmap: longest.bitmap }
  }

  glyph = @glyphs.first_where(each => each.letter == letters[column])
  bitmap = glyph?.bitmap else List.filled(@cell.height, ".".repeat(@cell.width))
  Form { letters: "{letters[column]}", bitmap }
}

fn Typeface.find_form(self, letters: Str, left: Text?, right: Text?) -> read Form? {
  @forms.first_where(form => form.letters == letters and form.left == left and form.right == right)
}

// The stroke between a shape that starts at this column and the one before it.
fn Typeface.stroke_into(
  self,
  shape: Form,
  column: Int,
  before: Form?,
  cursor: Int?,
  span: Span?,
) -> Text? {
  if stays_plain(column, cursor, span) or stays_plain(column - 1, cursor, span) { return none }
  neighbor = try before
  @strokes.first_where(stroke => {
    @find_form(neighbor.letters, neighbor.left, stroke) is not none
      and @find_form(shape.letters, stroke, none) is not none
  })
}

pub fn Typeface.draw_row(self, letters: [Char], cursor: Int?, span: Span? = none) -> List<Text> {
  var shapes = List<Form>(), column = 0
  while column < letters.size {
    var shape = @shape_at(letters, column, cursor, span)
    shape.left = @stroke_into(shape, column, shapes.last(), cursor, span)
    column += shape.letters.char_count()
    shapes.push(shape)
  }

  var lines: List<Text> = List.filled(@cell.height, "")
  for at, shape in shapes {
    right = shapes.get(at + 1)?.left
    form = if shape.left is none and right is none {
      shape
    } else {
      @find_form(shape.letters, shape.left, right) else panic("a stroke only fits forms that exist")
    }

    is_cursor = cursor == lines[0].size / @cell.width
    for y, dots in form.bitmap {
      for dot in dots.bytes {
        lines[y].push(if (dot == '#') != is_cursor { '#' } else { '.' })
      }
    }
  }

  lines
}

// A row of the screen whose link has been read. times has the cycle in which each letter came.
// shaped_at is the cycle in which its last cell is shaped, which is known once they've all come.
data Fetch {
  row: Int,
  next: Int?,
  cursor: Int?,
  span: Span?,
  letters: List<Char> = [],
  times: List<Int> = [],
  shaped_at: Int? = none,
}

// The cycle in which each cell is shaped, as far as the letters so far decide that. For each shape,
// the shaper spends a cycle on every letter that could still be in a join, and one more. It can't
// see a letter until it has come. A stroke on the shape's left takes another cycle after those.
// A cell of the span can't be in a join, so it takes just the one.
fn Typeface.shaping_times(self, fetch: Fetch, length: Int) -> List<Int> {
  var shaped = List<Int>(), time = 0, before: Form? = none
  while shaped.size < length {
    column = shaped.size
    for look in column..=length {
      if look < length { time = max(time, fetch.times.get(look) else return shaped) }
      time += 1
      if look == length or stays_plain(look, fetch.cursor, fetch.span) { break }
      if not @has_join_from(fetch.letters[column..look + 1]) { break }
    }

    shape = @shape_at(fetch.letters, column, fetch.cursor, fetch.span)
    left = @stroke_into(shape, column, before, fetch.cursor, fetch.span)
    if left is not none { time += 1 }
    shaped.grow_by(shape.letters.char_count(), time)
    before = Form { ..shape, left }
  }

  shaped
}

pub type Model {
  face: Typeface,
  screen: Screen,
  words: List<Timed>,
  letters: List<List<Char>>,
  links: List<Int?>,
  cursor: Place? = none,
  scroll: Scroll = Scroll {},
  span: Span? = none,
  frame: Int = 0,
  now: Int = 0,
}

pub fn Model.new(face: Typeface, screen: Screen) -> Model {
  count = screen.rows + screen.extra_rows
  letters = List.filled(count, List.filled(screen.columns + screen.extra_columns, Char(' ')))
  links: List<Int?> = List.filled_by(count, row => if row == count - 1 { none } else { row + 1 })
  Model { face, screen, words: [], letters, links }
}

pub fn Model.write(edit self, at: Int, write: Write) {
  if write is :text(place, text) {
    for offset, letter in text.char_list() {
      @words.push(Timed {
        at,
        write: :text(Place { ..place, column: place.column + offset }, "{letter}"),
      })
    }
  } else {
    @words.push(Timed { at, write })
  }

  @words.sort_by(word => word.at)
}

fn Model.land_word(edit self) {
  match @words.remove(0).write {
    :text(place, text) => @letters[place.row][place.column] = text.char_list()[0]
    :link(row, next) => @links[row] = next
    :cursor(place) => @cursor = place
    :scroll(scroll) => @scroll = scroll
    :plain_span(span) => @span = span
  }
}

pub fn Model.next_frame(edit self) -> Picture {
  Cell { width, height } = @face.cell
  length = @screen.columns + @screen.extra_columns
  line_cycles = @screen.columns + 1 + @screen.line_gap
  var picture = Picture { bitmap: [], late_rows: [] }
  var is_latched = false, scroll = @scroll, cursor = @cursor, span = @span
  var fetches = List<Fetch>(), drawn = List<List<Text>>()

  for y in -@screen.blank_lines..@screen.rows * height {
    for cycle in 0..line_cycles {
      is_free = y < 0 or cycle > @screen.columns
      is_writing = is_free and @words.first() is some(word) and word.at <= @now
      if not is_latched and not is_writing {
        (is_latched, scroll, cursor, span) = (true, @scroll, @cursor, @span)
      }

      upcoming: Int? = if fetches.last() is some(last) { last.next } else { scroll.top }

      if y >= 0 and cycle == 0 {
        screen_row = (y + scroll.down) / height
        if screen_row == drawn.size {
          var lines = List.filled(height, ".".repeat(length * width))
          late = LateRow {
            frame: @frame,
            screen_row,
            row: none,
            deadline: @now,
            fetched: 0,
            shaped: 0,
          }

          if fetches.get(screen_row) is some(fetch) {
            shaped = @face.shaping_times(fetch, length).count(time => time < @now)
            if shaped == length {
              lines = @face.draw_row(fetch.letters, fetch.cursor, fetch.span)
            } else {
              picture.late_rows.push(LateRow {
                ..late,
                row: fetch.row,
                fetched: fetch.letters.size,
                shaped,
              })
            }
          } else if upcoming is not none {
            picture.late_rows.push(
              if screen_row == fetches.size { LateRow { ..late, row: upcoming } } else { late }
            )
          }

          drawn.push(lines)
        }

        line = drawn[screen_row][(y + scroll.down) % height]
        picture.bitmap.push(line[scroll.right..scroll.right + @screen.columns * width])
      }

      // In a free cycle, the shifter has finished with every row that ends on or above this line.
      finished = if y < 0 { 0 } else { (y + 1 + scroll.down) / height }
      if is_writing {
        @land_word()
      } else if is_free {
        if fetches.size > drawn.size
            and edit fetches.last() is some(fetch)
            and not (fetch.shaped_at is some(time) and time < @now) {
          if fetch.letters.size < length {
            fetch.letters.push(@letters[fetch.row][fetch.letters.size])
            fetch.times.push(@now)
            if fetch.letters.size == length {
              fetch.shaped_at = @face.shaping_times(fetch, length).last()
            }
          }
        } else if upcoming is some(row) and fetches.size < finished + 2 {
          column: Int? = if cursor?.row == row { cursor?.column } else { none }
          plain: Span? = if span is some(cells) and cells.row == row { cells } else { none }
          fetches.push(Fetch { row, next: @links[row], cursor: column, span: plain })
        }
      }

      @now += 1
    }
  }

  @frame += 1
  picture
}
