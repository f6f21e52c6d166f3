import ligatron { Cell, Glyph, Join, SheetError }
import random
import ./model { Typeface }
import ./samples { any_script, font_of, large_typeface, with_any_forms }

// Draws a typeface with `across` bitmaps side by side.
fn sheet_of(face: Typeface, across: Int) -> Text {
  glyphs = face.glyphs.map(glyph => Join { letters: "{glyph.letter}", bitmap: glyph.bitmap })
  shapes = glyphs + face.joins
  var sheet = "cell {face.cell.width} {face.cell.height}\n"
  if not face.strokes.is_empty() { sheet.add("strokes {face.strokes.join(" ")}\n") }
  for run in face.forms.chunks_by(form => (form.left, form.right)) {
    heading = "form {run[0].left else "-"} {run[0].right else "-"}"
    forms = run.map(form => Join { letters: form.letters, bitmap: form.bitmap })
    sheet.add(blocks_of(heading, forms, across))
  }

  sheet + blocks_of("draw", shapes, across)
}

fn blocks_of(heading: Str, shapes: [Join], across: Int) -> Text {
  var text = ""
  for block in shapes.chunks(across) {
    text.add("\n{heading} " + block.map(shape => shape.letters.replace(" ", "␣")).join(" ") + "\n")
    for y in 0..block[0].bitmap.size {
      text.add(block.map(shape => shape.bitmap[y]).join(" ") + "\n")
    }
  }

  text
}

fn reads_back(face: Typeface, across: Int) -> Bool {
  ligatron.parse_font(sheet_of(face, across)) == font_of(face)
}

test "a small typeface that's drawn on a sheet reads back the same" (seed: u32) {
  var rng = random.new(seed)
  face = any_script(edit rng, each(false, true))
  expect reads_back(face, rng.between(1, 12))
}

test "so does one of a real size, in narrow blocks or in one" {
  var rng = random.new(1)
  var face = large_typeface(edit rng)
  if each(false, true) { face = with_any_forms(edit rng, face) }
  expect reads_back(face, each(1, 13, 500))
}

test "so do the largest cell, and a long name with several spaces" {
  line = "#.".repeat(16)
  glyph = Glyph { letter: 'a', bitmap: List.filled(0xffff, line) }
  expect reads_back(
    Typeface { cell: Cell { width: 32, height: 0xffff }, glyphs: [glyph], joins: [] },
    1,
  )

  join = Join { letters: " ".repeat(32), bitmap: [line] }
  expect reads_back(Typeface { cell: Cell { width: 1, height: 1 }, glyphs: [], joins: [join] }, 1)
}

test "a comment is skipped before a heading, and refused after any word of any line" (seed: u32) {
  var rng = random.new(seed)
  sheet = sheet_of(any_script(edit rng, true), rng.between(1, 12))
  comment = each("//", "// low", "//high", "/// # .")
  lines = sheet.lines()
  for at, line in lines {
    above = lines[..at].join("\n") + "\n"
    below = "\n" + lines[at + 1..].join("\n")
    words = line.words().list()
    if words is ["cell" | "strokes" | "draw" | "form", ..] {
      expect ligatron.parse_font("{above}{comment}\n{line}{below}") == ligatron.parse_font(sheet)
    }

    if words.is_empty() { continue }
    cut = rng.between(1, words.size)
    marked = "{words[..cut].join(" ")} {comment} {words[cut..].join(" ")}"
    expect ligatron.parse_font(above + marked + below) fails SheetError
  }
}
