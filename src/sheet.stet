// Reads a font from a sheet, which is a text in which the bitmaps are drawn side by side.
//
//   // A comment has a line of its own.
//   cell 3 2
//   strokes low high
//
//   draw a b ab
//   .#. #.. .#.#..
//   #.# ##. #.###.
//
//   form - low a b
//   .#. #..
//   #.# ###
//
// A name of one letter is a glyph, and a longer one is a join. In a name, ␣ stands for a space.
// `form` is followed by the strokes on the left and on the right, with - for none.

import ./font { Font }
import ./font_error { FontError }
import ./typeface { Cell, CellHeight, CellWidth, Form, Glyph, Join }

// Each case has a line number, counting from 1.
pub type SheetError =
  | expected_cell(Int)
  | expected_draw(Int)
  | expected_dots(Int)
  | expected_strokes(Int)
  | misplaced_strokes(Int)
  | expected_form(Int)
  | expected_form_dots(Int)
  | misplaced_comment(Int)

SheetError is Shown {
  fn text(self) -> Text {
    match self {
      :expected_cell(line) => "line {line}: expected 'cell', a width of 1 to 32 and a height"
      :expected_draw(line) => "line {line}: expected 'draw' and the letters to draw"
      :expected_dots(line) => "line {line}: expected a run of dots for each name after 'draw'"
      :expected_strokes(line) => "line {line}: expected the strokes' names after 'strokes'"
      :misplaced_strokes(line) => "line {line}: 'strokes' may only come once, next after 'cell'"
      :expected_form(line) =>
        "line {line}: expected 'form', two strokes or -, and the letters to draw"
      :expected_form_dots(line) =>
        "line {line}: expected a run of dots for each name after the strokes"
      :misplaced_comment(line) => "line {line}: a comment needs a line of its own"
    }
  }
}

pub fn parse(sheet: Str) -> Font fails SheetError | FontError {
  // A word that begins with // is never taken for a stroke, whether it's listed or on a form.
  claim before Font.new(_, _, _, listed, drawn) {
    (every name in listed { not name.starts_with("//") }) and every form in drawn {
      not (form.left else "").starts_with("//") and not (form.right else "").starts_with("//")
    }
  }

  lines = sheet.trim_prefix("\u{feff}").lines()  // Some editors begin with a byte order mark.
  var at = skip_comments(lines, 0)
  cell = parse_cell(lines, at) else fail SheetError.expected_cell(at + 1)
  at = skip_comments(lines, at + 1)

  var strokes = List<Text>()
  heading = (lines.get(at) else "").words().list()
  if heading is ["strokes", ..] {
    if heading.size < 2 { fail SheetError.expected_strokes(at + 1) }
    strokes = heading[1..].map(word => parse_stroke(word, at))
    at = skip_comments(lines, at + 1)
  }

  var glyphs = List<Glyph>(), joins = List<Join>(), forms = List<Form>()
  while at < lines.size {
    decreases lines.size - at

    words = lines[at].words().list()
    match words {
      ["draw", _, ..] => {
        for (letters, bitmap) in parse_block(lines, at + 1, words[1..], cell.height) {
          if letters.char_list() is [letter] {
            glyphs.push(Glyph { letter, bitmap })
          } else {
            joins.push(Join { letters, bitmap })
          }
        }
      }
      ["form", left_word, right_word, _, ..] => {
        left = parse_side(left_word, at)
        right = parse_side(right_word, at)
        block = parse_block(lines, at + 1, words[3..], cell.height) catch :expected_dots(line) {
          fail SheetError.expected_form_dots(line)
        }

        for (letters, bitmap) in block { forms.push(Form { letters, left, right, bitmap }) }
      }
      ["form", ..] => fail SheetError.expected_form(at + 1)
      ["strokes", ..] => fail SheetError.misplaced_strokes(at + 1)
      else => fail SheetError.expected_draw(at + 1)
    }

    at = skip_comments(lines, at + 1 + cell.height)
  }

  Font.new(cell, glyphs, joins, strokes, forms)
}

// Returns the first line from start on that isn't blank or a comment, or else the number of lines.
fn skip_comments(lines: [Str], start: Size) -> Size {
  claim result >= min(start, lines.size)

  for at in start..lines.size {
    if not lines[at].is_blank() and not lines[at].trim_start().starts_with("//") { return at }
  }

  lines.size
}

fn parse_cell(lines: [Str], at: Size) -> Cell? {
  line = try lines.get(at)
  ["cell", width, height] = line.words().list() else return none
  Cell {
    width: try CellWidth.of(try width.to_int()),
    height: try CellHeight.of(try height.to_int()),
  }
}

fn parse_stroke(word: Str, at: Size) -> Text {
  if word.starts_with("//") { fail SheetError.misplaced_comment(at + 1) }
  word
}

fn parse_side(word: Str, at: Size) -> Text? {
  if word == "-" { none } else { parse_stroke(word, at) }
}

// Reads bitmaps that stand side by side, and returns each with the letters that its name stands
// for.
fn parse_block(
  lines: [Str],
  start: Size,
  names: [Str],
  height: CellHeight,
) -> List<(Text, List<Text>)> {
  var drawings = names.map(name => (name.replace("␣", " "), List<Text>()))
  for at in start..start + height {
    line = lines.get(at) else fail SheetError.expected_dots(at + 1)
    runs = line.words().list()

    // A heading that's out of place may have just as many words as the block has names.
    if runs.size != names.size or runs is ["strokes" | "form", ..] {
      fail SheetError.expected_dots(at + 1)
    }

    for index, run in runs { drawings[index].1.push(run) }
  }

  drawings
}
