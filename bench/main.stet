// Times the console on pages full of joins, which scroll while one row is rewritten in each frame.

import ligatron { Cell, Display, Font, Form, Glyph, Join, Place, Screen, Scroll }
import random { Rng }

const alphabet = "abcdefghijklmnopqrstuvwxyz"

fn any_text(edit rng: Rng, size: Int, choices: Str) -> Text {
  var text = ""
  for _ in 0..size { text.push_char(Char(choices[rng.below(choices.size)])) }
  text
}

fn any_bitmap(edit rng: Rng, cell: Cell, cells: Int) -> List<Text> {
  List.filled_by(cell.height, _ => any_text(edit rng, cells * cell.width, "#."))
}

// Every letter gets every form that two strokes allow.
fn any_forms(edit rng: Rng, cell: Cell) -> List<Form> {
  sides: List<Text?> = [none, "low", "high"]
  var forms = List<Form>()
  for letter in alphabet.chars {
    for pair in 1..9 {
      bitmap = any_bitmap(edit rng, cell, 1)
      forms.push(Form {
        letters: "{letter}",
        left: sides[pair / 3],
        right: sides[pair % 3],
        bitmap,
      })
    }
  }

  forms
}

fn any_font(edit rng: Rng, cell: Cell, is_cursive: Bool) -> Font {
  glyphs =
    alphabet.char_list().map(letter => Glyph { letter, bitmap: any_bitmap(edit rng, cell, 1) })
  var names = Set<Text>()
  while names.size < 500 {
    size = rng.between(2, 4)
    _ = names.add(any_text(edit rng, size, alphabet))
  }

  joins = names.map(letters => Join { letters, bitmap: any_bitmap(edit rng, cell, letters.size) })
  if not is_cursive { return Font.new(cell, glyphs, joins) }
  Font.new(cell, glyphs, joins, ["low", "high"], any_forms(edit rng, cell))
}

fn measure(
  columns: ligatron.Extent,
  rows: ligatron.Extent,
  cell: Cell,
  frames: Size,
  is_cursive: Bool = false,
) {
  var rng = random.new(1)
  screen = Screen { columns, rows, extra_columns: 1, extra_rows: 1, line_gap: columns / 4 }
  var display = Display.new(any_font(edit rng, cell, is_cursive), screen)
  page = List.filled_by(rows + 1, _ => any_text(edit rng, columns + 1, alphabet))
  for row, text in page { display.write(0, :text(Place { row, column: 0 }, text)) }
  while display.pending_writes() > 0 {
    _ = display.scan((_, _) => {})
  }

  var checksum = 0, late_rows = 0
  start = Clock.monotonic()
  for n in 0..frames {
    scroll = Scroll { down: n % cell.height, right: n % cell.width }
    display.write(display.now, :scroll(scroll))
    display.write(display.now, :text(Place { row: n % rows, column: 0 }, page[rng.below(rows)]))
    late_rows += display.scan((y, line) => checksum += line[y % line.size]).size
  }

  each_frame = (Clock.monotonic() - start) / frames
  size = "{columns} x {rows} cells of {cell.width} x {cell.height} dots"
    + if is_cursive { ", cursive" } else { "" }
  Console.print("{size}: {each_frame} a frame, {late_rows} late rows, checksum {checksum}")
}

fn main() {
  measure(80, 25, Cell { width: 8, height: 16 }, 10_000)
  measure(80, 25, Cell { width: 9, height: 16 }, 10_000)
  measure(320, 90, Cell { width: 12, height: 24 }, 500)
  measure(120, 33, Cell { width: 32, height: 64 }, 500)
  measure(80, 25, Cell { width: 8, height: 16 }, 10_000, is_cursive: true)
}
