import ligatron { Cell, Font, Glyph, Join }
import random
import ./model { Typeface }
import ./samples { any_typeface, large_typeface }

// Draws a typeface with `across` bitmaps side by side.
fn sheet_of(face: Typeface, across: Int) -> Text {
  glyphs = face.glyphs.map(glyph => Join { letters: "{glyph.letter}", bitmap: glyph.bitmap })
  shapes = glyphs + face.joins
  var sheet = "cell {face.cell.width} {face.cell.height}\n"
  for block in shapes.chunks(across) {
    sheet.add("\ndraw " + block.map(shape => shape.letters.replace(" ", "␣")).join(" ") + "\n")
    for y in 0..face.cell.height {
      sheet.add(block.map(shape => shape.bitmap[y]).join(" ") + "\n")
    }
  }

  sheet
}

fn reads_back(face: Typeface, across: Int) -> Bool {
  ligatron.parse_font(sheet_of(face, across)) == Font.new(face.cell, face.glyphs, face.joins)
}

test "a small typeface that's drawn on a sheet reads back the same" (seed: u32) {
  var rng = random.new(seed)
  face = any_typeface(edit rng)
  expect reads_back(face, rng.between(1, 12))
}

test "so does one of a real size, in narrow blocks or in one" {
  var rng = random.new(1)
  expect reads_back(large_typeface(edit rng), each(1, 13, 500))
}

test "so do the largest cell, and a long name with several spaces" {
  line = "#.".repeat(16)
  glyph = Glyph { letter: 'a', bitmap: List.filled(0xffff, line) }
  expect reads_back(
    Typeface { cell: Cell { width: 32, height: 0xffff }, glyphs: [glyph], joins: [] },
    1,
  )

  join = Join { letters: " ".repeat(32), bitmap: [line] }
  expect reads_back(Typeface { cell: Cell { width: 1, height: 1 }, glyphs: [], joins: [join] }, 1)
}
