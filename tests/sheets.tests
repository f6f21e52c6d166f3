// Reading a font from a sheet: its layout and its mistakes, then comments, and then random sheets.

import ligatron { Cell, Font, FontError, Form, Glyph, Join, SheetError, parse_font }
import random
import ./helpers { lines_of }
import ./model { Typeface }
import ./samples { any_script, font_of, large_typeface, with_any_forms }
import ./typefaces { cursive_sheet, with_block, with_strokes }

fn refusal(sheet: Str) -> Text? {
  _ = parse_font(sheet) catch e { return "{e}" }
  none
}

const sample = """
  // Two glyphs, and then two joins.
  cell 2 2

  draw ñ  /
  #.   .#
  ##   #.

  // A join's name may look like a comment.
  draw // ñ␣
  .#.# #...
  #.#. ####
  """

test "a sheet gives the font that it pictures" {
  glyphs = [
    Glyph { letter: 'ñ', bitmap: ["#.", "##"] },
    Glyph { letter: '/', bitmap: [".#", "#."] },
  ]

  joins = [
    Join { letters: "//", bitmap: [".#.#", "#.#."] },
    Join { letters: "ñ ", bitmap: ["#...", "####"] },
  ]

  expected = Font.new(Cell { width: 2, height: 2 }, glyphs, joins)
  expect parse_font(sample) == expected
  expect parse_font(sample.replace("\n", "\r\n")) == expected
  expect parse_font("\u{feff}" + sample) == expected
}

test "a mistake in the layout is reported with its line" {
  expect parse_font("") fails SheetError.expected_cell(1)
  expect parse_font("glyph a") fails SheetError.expected_cell(1)
  expect parse_font("\ncell 33 1") fails SheetError.expected_cell(2)
  expect parse_font("cell 1 0") fails SheetError.expected_cell(1)
  expect parse_font("cell 1 1\ndraw") fails SheetError.expected_draw(2)
  expect parse_font("cell 1 1\ndraw a\n#\n#") fails SheetError.expected_draw(4)
  expect parse_font("cell 1 2\ndraw a\n#") fails SheetError.expected_dots(4)
  expect parse_font("cell 1 1\ndraw a b\n#") fails SheetError.expected_dots(3)
}

test "a mistake in a bitmap is reported with its letters" {
  expect parse_font("cell 1 1\ndraw a aa\n# ###") fails FontError.wrong_size("aa")
}

test "a sheet gives its strokes, and its forms wherever they stand" {
  cursive = """
    cell 1 1

    // Strokes may have any names.
    strokes form ␣

    form form ␣ a
    #
    draw a
    .
    form form - a␣ a ␣
    #. # .
    draw a␣
    ##
    """

  forms = [
    Form { letters: "a", left: "form", right: "␣", bitmap: ["#"] },
    Form { letters: "a ", left: "form", bitmap: ["#."] },
    Form { letters: "a", left: "form", bitmap: ["#"] },
    Form { letters: " ", left: "form", bitmap: ["."] },
  ]

  glyphs = [Glyph { letter: 'a', bitmap: ["."] }]
  joins = [Join { letters: "a ", bitmap: ["##"] }]
  expect parse_font(cursive)
    == Font.new(Cell { width: 1, height: 1 }, glyphs, joins, ["form", "␣"], forms)
}

test "a strokes or form line that's incomplete is reported with its line" {
  expect parse_font("cell 1 1\n\nstrokes") fails SheetError.expected_strokes(3)
  heading = each("form", "form low", "form low -")
  expect parse_font("cell 1 1\nstrokes low\n{heading}\n#") fails SheetError.expected_form(3)
}

test "so is one that's out of place, even where a line of dots should be" {
  expect parse_font("strokes low\ncell 1 1") fails SheetError.expected_cell(1)
  expect parse_font("form low - a\n#\ncell 1 1") fails SheetError.expected_cell(1)
  expect parse_font("cell 1 1\nstrokes low\nstrokes high") fails SheetError.misplaced_strokes(3)
  expect parse_font("cell 1 1\ndraw a\n#\nstrokes low") fails SheetError.misplaced_strokes(4)
  expect parse_font("cell 1 1\nform low - ␣\n#\nstrokes low") fails SheetError.misplaced_strokes(4)
  expect parse_font("cell 1 1\ndraw a b\nstrokes low") fails SheetError.expected_dots(3)
  expect parse_font("cell 1 1\ndraw a b c d\nform low - a\n#") fails SheetError.expected_dots(3)
}

test "a form's dots and strokes are checked too" {
  heading = "cell 1 1\nstrokes low\nform low - ␣"
  expect parse_font("{heading}\n# #") fails SheetError.expected_form_dots(4)
  expect parse_font("{heading}\n##") fails FontError.wrong_size(" ")
  expect parse_font("cell 1 1\nform low - ␣\n#") fails FontError.unlisted_stroke(" ", "low")
  expect parse_font("cell 1 1\nstrokes low -") fails FontError.stroke_named_dash
}

test "each mistake, alone, refuses a cursive sheet" {
  _ = parse_font(cursive_sheet)
  expect parse_font(with_strokes("low high low")) fails FontError.stroke_listed_twice("low")
  expect parse_font(with_block("form - mid a")) fails FontError.unlisted_stroke("a", "mid")
  expect parse_font(with_block("form - - a")) fails FontError.form_lacks_stroke("a")
  expect parse_font(with_block("form low - z")) fails FontError.form_lacks_shape("z")
  expect parse_font(with_block("form low - so", "......")) fails FontError.form_lacks_shape("so")
  expect parse_font(with_block("form low - a")) fails FontError.form_drawn_twice("a", "low", none)
  expect parse_font(with_block("form high low o")) fails FontError.form_lacks_ending("o", "high")
}

test "of several mistakes, the glyphs' come first, and then the joins', strokes' and forms'" {
  top = "cell 1 1\nstrokes low low\nform - - a\n#\n"
  expect refusal(top + "draw ab a a\n## # #") == "'a' is drawn twice"
  expect refusal(top + "draw ab a\n## #") == "the join 'ab' needs a glyph for 'b'"
  expect refusal(top + "draw a\n#") == "the stroke 'low' is listed twice"
  expect refusal(top.replace("low low", "low") + "draw a\n#")
    == "a form of 'a' needs a stroke on at least one side"
}

// `second` is line 2.
fn sheet_with(second: Str) -> Text {
  """
    cell 3 2
    {second}
    draw a s
    ... .#.
    .#. .#.
    form - low a
    ...
    .##
    form low - s
    .#.
    ##.
    """
}

test "a comment on the strokes line is refused, before any complaint about strokes or forms" {
  line = each(
    "strokes low // high",
    "strokes low //high",
    "strokes low // low is preferred",
    "strokes // none yet",
    "strokes //",
    "strokes low low - // high",
    "  strokes low\t///",
  )

  expect refusal(sheet_with(line)) == "line 2: a comment needs a line of its own"
  expect refusal(sheet_with("// First.\n\n{line}") + "\nform low")
    == "line 4: a comment needs a line of its own"
}

test "so is one where a form's stroke should be" {
  heading = each("form // low s", "form low //high s", "form low // high s")
  expect refusal(sheet_with("strokes low").replace("form low - s", heading))
    == "line 9: a comment needs a line of its own"
}

test "a comment may have the line before or after, and a stroke's name may have // inside it" {
  lines = each("strokes low a//b", "strokes low /", "// high\nstrokes low", "strokes low\n// high")
  expect lines_of(parse_font(sheet_with(lines)), "as") == ["....#.", ".####."]
}

test "a join may be named //, and have forms" {
  sheet = """
    cell 1 2
    strokes low
    draw / //
    # ##
    . #.
    form - low //
    ##
    .#
    form low - /
    #
    #
    """

  expect lines_of(parse_font(sheet), "///") == ["###", ".##"]
}

test "a font that's made without a sheet may have a stroke named //" {
  glyphs = [Glyph { letter: 'a', bitmap: ["."] }]
  forms = [
    Form { letters: "a", right: "//", bitmap: ["#"] },
    Form { letters: "a", left: "//", bitmap: ["#"] },
  ]

  font = Font.new(Cell { width: 1, height: 1 }, glyphs, [], ["//"], forms)
  expect lines_of(font, "aa") == ["##"]
}

// Draws a typeface with `across` bitmaps side by side.
fn sheet_of(face: Typeface, across: Int) -> Text {
  glyphs = face.glyphs.map(glyph => Join { letters: "{glyph.letter}", bitmap: glyph.bitmap })
  shapes = glyphs + face.joins
  var sheet = "cell {face.cell.width} {face.cell.height}\n"
  if not face.strokes.is_empty() { sheet.add("strokes {face.strokes.join(" ")}\n") }
  for run in face.forms.chunks_by(form => (form.left, form.right)) {
    heading = "form {run[0].left else "-"} {run[0].right else "-"}"
    forms = run.map(form => Join { letters: form.letters, bitmap: form.bitmap })
    sheet.add(blocks_of(heading, forms, across))
  }

  sheet + blocks_of("draw", shapes, across)
}

fn blocks_of(heading: Str, shapes: [Join], across: Int) -> Text {
  var text = ""
  for block in shapes.chunks(across) {
    text.add("\n{heading} " + block.map(shape => shape.letters.replace(" ", "␣")).join(" ") + "\n")
    for y in 0..block[0].bitmap.size {
      text.add(block.map(shape => shape.bitmap[y]).join(" ") + "\n")
    }
  }

  text
}

fn reads_back(face: Typeface, across: Int) -> Bool {
  parse_font(sheet_of(face, across)) == font_of(face)
}

test "a small typeface that's drawn on a sheet reads back the same" (seed: u32) {
  var rng = random.new(seed)
  face = any_script(edit rng, each(false, true))
  expect reads_back(face, rng.between(1, 12))
}

test "so does one of a real size, in narrow blocks or in one" {
  var rng = random.new(1)
  var face = large_typeface(edit rng)
  if each(false, true) { face = with_any_forms(edit rng, face) }
  expect reads_back(face, each(1, 13, 500))
}

test "so do the largest cell, and a long name with several spaces" {
  line = "#.".repeat(16)
  glyph = Glyph { letter: 'a', bitmap: List.filled(0xffff, line) }
  expect reads_back(
    Typeface { cell: Cell { width: 32, height: 0xffff }, glyphs: [glyph], joins: [] },
    1,
  )

  join = Join { letters: " ".repeat(32), bitmap: [line] }
  expect reads_back(Typeface { cell: Cell { width: 1, height: 1 }, glyphs: [], joins: [join] }, 1)
}

test "a comment is skipped before a heading, and refused after any word of any line" (seed: u32) {
  var rng = random.new(seed)
  sheet = sheet_of(any_script(edit rng, true), rng.between(1, 12))
  comment = each("//", "// low", "//high", "/// # .")
  lines = sheet.lines()
  for at, line in lines {
    above = lines[..at].join("\n") + "\n"
    below = "\n" + lines[at + 1..].join("\n")
    words = line.words().list()
    if words is ["cell" | "strokes" | "draw" | "form", ..] {
      expect parse_font("{above}{comment}\n{line}{below}") == parse_font(sheet)
    }

    if words.is_empty() { continue }
    cut = rng.between(1, words.size)
    marked = "{words[..cut].join(" ")} {comment} {words[cut..].join(" ")}"
    expect parse_font(above + marked + below) fails SheetError
  }
}
