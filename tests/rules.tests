// The rules in NOTES.md, as the designer would check them: by looking at frames.

import ligatron { Cell, Form, Glyph, Join, Place, Screen, Scroll }
import random { Rng }
import ./helpers { lines_of, showing, spelled }
import ./model { Typeface }
import ./samples { any_place, any_screen, any_script, any_span, any_text, font_of }

// The same screen, with so much time that no row can be late.
fn unhurried(screen: Screen) -> Screen { Screen { ..screen, line_gap: 60, blank_lines: 4 } }

// A screen that shows all of another's memory at once.
fn whole(screen: Screen) -> Screen {
  unhurried(Screen { columns: screen.row_length(), rows: screen.memory_rows() })
}

fn any_page(edit rng: Rng, screen: Screen) -> List<Text> {
  List.filled_by(screen.memory_rows(), _ => any_text(edit rng, screen.row_length()))
}

// Dots outside the bitmap are dark.
fn crop(bitmap: [Text], left: Int, top: Int, width: Int, height: Int) -> List<Text> {
  List.filled_by(height, y => {
    if bitmap.get(top + y) is some(line) { line[left..left + width] } else { ".".repeat(width) }
  })
}

fn inverted(bitmap: [Text]) -> List<Text> {
  bitmap.map(line => line.replace("#", "o").replace(".", "#").replace("o", "."))
}

// Each cell's dots spell a number of its own, so no two cells look alike.
test "every small row gets its longest joins, with every set of joins and every cursor" {
  set_time_limit(120s)
  glyphs = [
    Glyph { letter: 'a', bitmap: [spelled(4, 6)] },
    Glyph { letter: 'b', bitmap: [spelled(8, 6)] },
  ]
  names: List<Text> = ["aa", "ab", "ba", "aab", "bab", "abab"]
  page = List.filled_by(32, n => n.to_radix(2, 5).replace("0", "a").replace("1", "b"))
  for chosen in 0..1 << names.size {
    var face = Typeface { cell: Cell { width: 6, height: 1 }, glyphs, joins: [] }
    for n, letters in names {
      if (chosen >> n) & 1 == 1 {
        face.joins.push(Join { letters, bitmap: [spelled(4 * (3 + n), 6, letters.size)] })
      }
    }

    var display = showing(font_of(face), unhurried(Screen { columns: 5, rows: 1 }))
    for text in page {
      display.write(display.now, :text(Place { row: 0, column: 0 }, text))
      for column in 0..=5 {
        display.write(
          display.now,
          :cursor(if column < 5 { Place { row: 0, column } } else { none }),
        )
        expect display.next_frame().bitmap() == face.draw_row(text.char_list(), column)
      }
    }
  }
}

test "each row looks just as it would if it were alone" (seed: u32) {
  var rng = random.new(seed)
  face = any_script(edit rng, each(false, true))
  screen = whole(any_screen(edit rng))
  page = any_page(edit rng, screen)
  var together = showing(font_of(face), screen, page), apart = List<Text>()
  for text in page {
    var alone = showing(font_of(face), Screen { ..screen, rows: 1 }, [text])
    apart.append(alone.next_frame().bitmap())
  }

  expect together.next_frame().bitmap() == apart
}

// The same typeface, redrawn so that each cell spells its shape, its place in that shape, and that
// form's strokes: 4 dots for the shape, then 2 each for the place, the left and the right.
fn with_labels(face: Typeface) -> Typeface {
  var names = face.glyphs.map(glyph => "{glyph.letter}") + face.joins.map(join => join.letters)
  names.push_unique(" ")
  var redrawn = Typeface {
    cell: Cell { width: 10, height: 1 },
    glyphs: [],
    joins: [],
    strokes: face.strokes,
  }

  for form in names.map(letters => Form { letters, bitmap: [] }) + face.forms {
    shape = names.find(form.letters) else panic("every form has a shape")
    sides = 4 * label_of(face, form.left) + label_of(face, form.right)
    cells = form.letters.char_count()
    parts = List.filled_by(cells, part => spelled(64 * shape + 16 * part + sides, 10))
    bitmap: List<Text> = [parts.join("")]
    if sides != 0 {
      redrawn.forms.push(Form { ..form, bitmap })
    } else if form.letters.char_list() is [letter] {
      redrawn.glyphs.push(Glyph { letter, bitmap })
    } else {
      redrawn.joins.push(Join { letters: form.letters, bitmap })
    }
  }

  redrawn
}

fn label_of(face: Typeface, side: Text?) -> Int {
  name = side else return 0
  1 + (face.strokes.find(name) else panic("every stroke is listed"))
}

test "no stroke dangles, and forms change nothing but the strokes" (seed: u32) {
  var rng = random.new(seed)
  face = with_labels(any_script(edit rng, true))
  screen = whole(any_screen(edit rng))
  page = any_page(edit rng, screen)
  cursor = any_place(edit rng, screen)
  var cursive = showing(font_of(face), screen, page)
  var plain = showing(font_of(Typeface { ..face, forms: [] }), screen, page)
  cursive.write(0, :cursor(cursor))
  plain.write(0, :cursor(cursor))
  if each(false, true) {
    span = any_span(edit rng, screen)
    cursive.write(0, :plain_span(span))
    plain.write(0, :plain_span(span))
  }

  plain_lines = plain.next_frame().bitmap()
  for row, line in cursive.next_frame().bitmap() {
    var leaving = ".."
    for column in 0..screen.columns {
      label = line[10 * column..10 * column + 10]
      plain_label = plain_lines[row][10 * column..10 * column + 10]
      if cursor == Place { row, column } {
        expect label == plain_label and leaving == ".."
      } else {
        expect label[..6] == plain_label[..6]
        if label[4..6] == ".." { expect label[6..8] == leaving }
        leaving = label[8..]
      }
    }

    expect leaving == ".."
  }
}

test "the cursor's cell always shows its own letter, inverted" (seed: u32) {
  var rng = random.new(seed)
  face = any_script(edit rng, each(false, true))
  Cell { width, height } = face.cell
  screen = whole(any_screen(edit rng))
  page = any_page(edit rng, screen)
  var joined = showing(font_of(face), screen, page)
  var plain = showing(font_of(Typeface { ..face, joins: [], forms: [] }), screen, page)
  letters = plain.next_frame().bitmap()
  for row in 0..screen.rows {
    for column in 0..screen.columns {
      joined.write(joined.now, :cursor(Place { row, column }))
      seen = crop(joined.next_frame().bitmap(), column * width, row * height, width, height)
      expect seen == inverted(crop(letters, column * width, row * height, width, height))
    }
  }
}

test "a span shows plain letters, each side looks as it would alone, and no other row changes" (
  seed: u32,
) {
  var rng = random.new(seed)
  face = any_script(edit rng, each(false, true))
  screen = whole(any_screen(edit rng))
  page = any_page(edit rng, screen)
  font = font_of(face)
  plain = font_of(Typeface { ..face, joins: [], forms: [] })
  var display = showing(font, screen, page)
  unmarked = display.next_frame().bitmap()
  for _ in 0..8 {
    span = any_span(edit rng, screen)
    letters = page[span.row].char_list().map(letter => "{letter}")
    end = span.column + span.cells
    before = lines_of(font, letters[..span.column].join(""))
    within = lines_of(plain, letters[span.column..end].join(""))
    after = lines_of(font, letters[end..].join(""))

    var expected = copy unmarked
    for y in 0..face.cell.height {
      expected[span.row * face.cell.height + y] = before[y] + within[y] + after[y]
    }

    display.write(display.now, :plain_span(span))
    expect display.next_frame().bitmap() == expected
  }

  display.write(display.now, :plain_span(none))
  expect display.next_frame().bitmap() == unmarked
}

test "a scrolled screen is a window on one unchanging picture" (seed: u32) {
  var rng = random.new(seed)
  face = any_script(edit rng, each(false, true))
  screen = unhurried(any_screen(edit rng))
  page = any_page(edit rng, screen)
  cursor = any_place(edit rng, screen)
  var all = showing(font_of(face), whole(screen), page)
  var window = showing(font_of(face), screen, page)
  all.write(0, :cursor(cursor))
  window.write(0, :cursor(cursor))
  if each(false, true) {
    span = any_span(edit rng, screen)
    all.write(0, :plain_span(span))
    window.write(0, :plain_span(span))
  }

  picture = all.next_frame().bitmap()
  for y in 0..picture.size {
    right = rng.between(0, screen.extra_columns * face.cell.width)
    scroll = Scroll { top: y / face.cell.height, down: y % face.cell.height, right }
    window.write(window.now, :scroll(scroll))
    expect window.next_frame().bitmap() == crop(picture, right, y, window.width(), window.height())
  }
}

test "however busy the writer is, a row is either right, or blank and reported" (seed: u32) {
  var rng = random.new(seed)
  face = any_script(edit rng, each(false, true))
  screen = Screen { ..any_screen(edit rng), line_gap: rng.between(1, 12) }
  page = any_page(edit rng, screen)
  scroll = Scroll { down: rng.below(face.cell.height) }
  var calm = showing(font_of(face), unhurried(screen), page)
  var busy = showing(font_of(face), screen, page)
  calm.write(0, :scroll(scroll))
  busy.write(0, :scroll(scroll))
  while busy.pending_writes() > 0 { _ = busy.next_frame() }

  // These writes take cycles, but change nothing.
  for _ in 0..rng.below(12) {
    busy.write(
      busy.now + rng.below(busy.frame_start(1)),
      :text(Place { row: 0, column: 0 }, page[0]),
    )
  }

  expected = calm.next_frame().bitmap()
  frame = busy.next_frame()
  for y, line in frame.bitmap() {
    is_late = frame.late_rows.any(late => late.screen_row == (y + scroll.down) / face.cell.height)
    expect line == if is_late { ".".repeat(frame.width) } else { expected[y] }
  }
}
