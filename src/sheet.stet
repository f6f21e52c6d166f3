// Reads a font from a sheet, which is a text in which the bitmaps are drawn side by side.
//
//   // A comment.
//   cell 3 2
//
//   draw a b ab
//   .#. #.. .#.#..
//   #.# ##. #.###.
//
// A name of one letter is a glyph, and a longer one is a join. In a name, ␣ stands for a space.

import ./font { Cell, CellHeight, CellWidth, Font, FontError, Glyph, Join }

// Each case has a line number, counting from 1.
pub type SheetError = expected_cell(Int) | expected_draw(Int) | expected_dots(Int)

SheetError is Shown {
  fn text(self) -> Text {
    match self {
      :expected_cell(line) => "line {line}: expected 'cell', a width of 1 to 32 and a height"
      :expected_draw(line) => "line {line}: expected 'draw' and the letters to draw"
      :expected_dots(line) => "line {line}: expected a run of dots for each name after 'draw'"
    }
  }
}

pub fn parse(sheet: Str) -> Font fails SheetError | FontError {
  lines = sheet.trim_prefix("\u{feff}").lines()  // Some editors begin with a byte order mark.
  var at = skip_comments(lines, 0)
  cell = parse_cell(lines, at) else fail SheetError.expected_cell(at + 1)
  at = skip_comments(lines, at + 1)

  var glyphs = List<Glyph>(), joins = List<Join>()
  while at < lines.size {
    decreases lines.size - at

    words = lines[at].words().list()
    if words.size < 2 or words[0] != "draw" { fail SheetError.expected_draw(at + 1) }
    names = words[1..]
    for index, bitmap in parse_bitmaps(lines, at + 1, names.size, cell.height) {
      letters = names[index].replace("␣", " ")
      if letters.char_list() is [letter] {
        glyphs.push(Glyph { letter, bitmap })
      } else {
        joins.push(Join { letters, bitmap })
      }
    }

    at = skip_comments(lines, at + 1 + cell.height)
  }

  Font.new(cell, glyphs, joins)
}

// Returns the first line from start on that isn't blank or a comment, or else the number of lines.
fn skip_comments(lines: [Str], start: Size) -> Size {
  claim result >= min(start, lines.size)

  for at in start..lines.size {
    if not lines[at].is_blank() and not lines[at].trim_start().starts_with("//") { return at }
  }

  lines.size
}

fn parse_cell(lines: [Str], at: Size) -> Cell? {
  line = try lines.get(at)
  ["cell", width, height] = line.words().list() else return none
  Cell {
    width: try CellWidth.of(try width.to_int()),
    height: try CellHeight.of(try height.to_int()),
  }
}

// Reads bitmaps that stand side by side.
fn parse_bitmaps(lines: [Str], start: Size, count: Size, height: CellHeight) -> List<List<Text>> {
  var bitmaps = List.filled(count, List<Text>())
  for at in start..start + height {
    line = lines.get(at) else fail SheetError.expected_dots(at + 1)
    runs = line.words().list()
    if runs.size != count { fail SheetError.expected_dots(at + 1) }
    for index, run in runs { bitmaps[index].push(run) }
  }

  bitmaps
}
