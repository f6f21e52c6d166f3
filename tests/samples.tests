// Random fonts, screens and writes. There are few letters, so joins match and overlap often.

import ligatron { Cell, Display, Font, Glyph, Join, Place, Screen, Scroll, Write }
import random { Rng }
import ./model { Typeface }

const alphabet: List<Char> = ['a', 'a', 'a', 'ñ', 'ñ', ' ', 'z']

pub fn any_text(edit rng: Rng, size: Int) -> Text {
  var text = ""
  for _ in 0..size { text.push_char(alphabet[rng.below(alphabet.size)]) }
  text
}

fn any_bitmap(edit rng: Rng, cell: Cell, cells: Int) -> List<Text> {
  var lines: List<Text> = List.filled(cell.height, "")
  for edit line in lines {
    for _ in 0..cells * cell.width {
      line.push(if rng.chance(0.5) { '#' } else { '.' })
    }
  }

  lines
}

pub fn any_typeface(edit rng: Rng) -> Typeface {
  width = match rng.below(4) {
    0 => 8
    1 => rng.between(1, 32)
    else => rng.between(1, 5)
  }

  cell = Cell { width, height: rng.between(1, 4) }
  var face = Typeface { cell, glyphs: [], joins: [] }
  for letter in (if rng.chance(0.5) { "añz" } else { "añz " }).chars {
    face.glyphs.push(Glyph { letter, bitmap: any_bitmap(edit rng, cell, 1) })
  }

  for _ in 0..rng.below(9) {
    size = rng.between(2, 4)
    letters = any_text(edit rng, size)
    if not face.joins.any(join => join.letters == letters) {
      face.joins.push(Join { letters, bitmap: any_bitmap(edit rng, cell, size) })
    }
  }

  face
}

// Its timing may be anything from hopeless to easy.
pub fn any_screen(edit rng: Rng) -> Screen {
  Screen {
    columns: rng.between(1, 7),
    rows: rng.between(1, 5),
    extra_columns: rng.below(3),
    extra_rows: rng.below(3),
    line_gap: rng.below(12),
    blank_lines: rng.below(6),
  }
}

pub fn any_place(edit rng: Rng, screen: Screen) -> Place {
  Place { row: rng.below(screen.memory_rows()), column: rng.below(screen.row_length()) }
}

pub fn any_write(edit rng: Rng, screen: Screen, cell: Cell) -> Write {
  place = any_place(edit rng, screen)
  match rng.below(10) {
    0 => :link(place.row, if rng.chance(0.2) { none } else { rng.below(screen.memory_rows()) })
    1 => :cursor(if rng.chance(0.2) { none } else { place })
    2 => {
      right = rng.between(0, screen.extra_columns * cell.width)
      :scroll(Scroll { top: place.row, down: rng.below(cell.height), right })
    }
    3..=6 => :text(Place { ..place, column: 0 }, any_text(edit rng, screen.row_length()))
    else => {
      size = rng.between(0, screen.row_length() - place.column)
      :text(place, any_text(edit rng, size))
    }
  }
}

pub fn display_of(face: Typeface, screen: Screen) -> Display {
  Display.new(Font.new(face.cell, face.glyphs, face.joins), screen)
}
