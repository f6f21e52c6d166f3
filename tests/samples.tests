// Random fonts, screens and writes. The small ones have few letters, so joins match and overlap
// often. The large ones are of the size of a real typeface and terminal.

import ligatron { Cell, Font, Form, Glyph, Join, Place, Screen, Scroll, Span, Write }
import random { Rng }
import ./model { Typeface }

const alphabet: List<Char> = ['a', 'a', 'a', 'ñ', 'ñ', ' ', 'z']

pub fn any_text(edit rng: Rng, size: Int) -> Text {
  var text = ""
  for _ in 0..size { text.push_char(alphabet[rng.below(alphabet.size)]) }
  text
}

fn any_bitmap(edit rng: Rng, cell: Cell, cells: Int) -> List<Text> {
  var lines: List<Text> = List.filled(cell.height, "")
  for edit line in lines {
    for _ in 0..cells * cell.width {
      line.push(if rng.chance(0.5) { '#' } else { '.' })
    }
  }

  lines
}

pub fn any_typeface(edit rng: Rng) -> Typeface {
  width = match rng.below(4) {
    0 => 8
    1 => rng.between(1, 32)
    else => rng.between(1, 5)
  }

  cell = Cell { width, height: rng.between(1, 4) }
  var face = Typeface { cell, glyphs: [], joins: [] }
  for letter in (if rng.chance(0.5) { "añz" } else { "añz " }).chars {
    face.glyphs.push(Glyph { letter, bitmap: any_bitmap(edit rng, cell, 1) })
  }

  for _ in 0..rng.below(9) {
    size = rng.between(2, 4)
    letters = any_text(edit rng, size)
    if not face.joins.any(join => join.letters == letters) {
      face.joins.push(Join { letters, bitmap: any_bitmap(edit rng, cell, size) })
    }
  }

  face
}

// It has 300 letters of one to four bytes each, the small alphabet among them. Half of its joins go
// on from the beginning of an earlier one, so they get long, and many are near misses.
pub fn large_typeface(edit rng: Rng) -> Typeface {
  cell = Cell { width: rng.between(6, 17), height: rng.between(9, 20) }
  var face = Typeface { cell, glyphs: [], joins: [] }
  for first in [u32('0'), u32('À'), u32('─'), u32('😀')] {
    for offset in 0..75 {
      letter = Char.of(u32(first + offset)) else panic("these are all letters")
      face.glyphs.push(Glyph { letter, bitmap: any_bitmap(edit rng, cell, 1) })
    }
  }

  while face.joins.size < 200 {
    var letters = ""
    if rng.chance(0.5) and rng.choice(face.joins) is some(earlier) { letters = earlier.letters }
    if rng.chance(0.3) { _ = letters.pop() }
    for _ in 0..rng.between(1, 4) { letters.push_char(any_letter(edit rng, face)) }
    size = letters.char_count()
    if size >= 2 and not face.joins.any(join => join.letters == letters) {
      face.joins.push(Join { letters, bitmap: any_bitmap(edit rng, cell, size) })
    }
  }

  face
}

// The same typeface with up to three strokes. Its glyphs, its joins and the space each get some of
// the forms that they could have, in no order.
pub fn with_any_forms(edit rng: Rng, face: Typeface) -> Typeface {
  var strokes: List<Text> = ["low", "high", "loop"], forms = List<Form>()
  rng.shuffle(edit strokes)
  strokes.truncate(rng.between(1, 3))

  var shapes = face.glyphs.map(glyph => "{glyph.letter}") + face.joins.map(join => join.letters)
  shapes.push_unique(" ")
  sides = [none] + strokes.map(stroke => some(stroke))
  for letters in shapes {
    for left in sides {
      if left is not none and rng.chance(0.3) { continue }
      for right in sides {
        if (if right is none { left is not none } else { rng.chance(0.6) }) {
          bitmap = any_bitmap(edit rng, face.cell, letters.char_count())
          forms.push(Form { letters, left, right, bitmap })
        }
      }
    }
  }

  rng.shuffle(edit forms)
  Typeface { ..face, strokes, forms }
}

// A small typeface with forms or without them.
pub fn any_script(edit rng: Rng, is_cursive: Bool) -> Typeface {
  face = any_typeface(edit rng)
  if is_cursive { with_any_forms(edit rng, face) } else { face }
}

fn any_letter(edit rng: Rng, face: Typeface) -> Char {
  face.glyphs[rng.below(face.glyphs.size)].letter
}

// Text with many of a typeface's joins in it, some of which lack their last letter.
pub fn any_words(edit rng: Rng, face: Typeface, size: Int) -> Text {
  var text = ""
  while text.char_count() < size {
    if rng.chance(0.5) and face.joins.size > 0 {
      text.add(face.joins[rng.below(face.joins.size)].letters)
      if rng.chance(0.3) { _ = text.pop() }
    } else {
      text.push_char(if rng.chance(0.2) { ' ' } else { any_letter(edit rng, face) })
    }
  }

  while text.char_count() > size { _ = text.pop() }
  text
}

// Its timing may be anything from hopeless to easy.
pub fn any_screen(edit rng: Rng) -> Screen {
  Screen {
    columns: rng.between(1, 7),
    rows: rng.between(1, 5),
    extra_columns: rng.below(3),
    extra_rows: rng.below(3),
    line_gap: rng.below(12),
    blank_lines: rng.below(6),
  }
}

// Its blank lines have time to write a whole page. Its gaps have about as much as its rows need.
pub fn large_screen(edit rng: Rng) -> Screen {
  Screen {
    columns: 80,
    rows: 25,
    extra_columns: rng.between(30, 60),
    extra_rows: rng.below(20),
    line_gap: rng.between(12, 30),
    blank_lines: 80,
  }
}

pub fn any_place(edit rng: Rng, screen: Screen) -> Place {
  Place { row: rng.below(screen.memory_rows()), column: rng.below(screen.row_length()) }
}

pub fn any_span(edit rng: Rng, screen: Screen) -> Span {
  Place { row, column } = any_place(edit rng, screen)
  Span { row, column, cells: rng.between(1, screen.row_length() - column) }
}

// Any write but a span, so that there are sessions that never set one.
pub fn any_write(edit rng: Rng, screen: Screen, cell: Cell) -> Write {
  place = any_place(edit rng, screen)
  match rng.below(10) {
    0 => :link(place.row, if rng.chance(0.2) { none } else { rng.below(screen.memory_rows()) })
    1 => :cursor(if rng.chance(0.2) { none } else { place })
    2 => {
      right = rng.between(0, screen.extra_columns * cell.width)
      :scroll(Scroll { top: place.row, down: rng.below(cell.height), right })
    }
    3..=6 => :text(Place { ..place, column: 0 }, any_text(edit rng, screen.row_length()))
    else => {
      size = rng.between(0, screen.row_length() - place.column)
      :text(place, any_text(edit rng, size))
    }
  }
}

pub fn font_of(face: Typeface) -> Font {
  Font.new(face.cell, face.glyphs, face.joins, face.strokes, face.forms)
}
