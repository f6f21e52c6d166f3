# ligatron

An invented text console for trying out a monospace typeface. It chooses joined letter shapes as the
beam passes, and scrolls by single dots, with two row buffers and no stored picture. Give it bitmap
glyphs, joins and timed writes, and it gives you frames and a report of the rows that were late.

Add it to a program with `stet add PATH/TO/THIS/FOLDER type/ligatron`.

```stet
import type/ligatron { Display, Place, Screen, Scroll }

const sheet = """
  // A name of one letter is a glyph, and a longer one is a join.
  cell 4 5

  draw f    i    fi
       .##. .#.. .#####..
       .#.. .... .#......
       ###. ##.. ######..
       .#.. .#.. .#...#..
       .#.. ###. .#..###.
  """

fn main() {
  screen = Screen { columns: 5, rows: 1, extra_columns: 1 }
  var display = Display.new(ligatron.parse_font(sheet), screen)
  display.write(0, :text(Place { row: 0, column: 0 }, "fi fi"))
  display.write(display.frame_start(1), :cursor(Place { row: 0, column: 4 }))
  display.write(display.frame_start(1), :scroll(Scroll { right: 2 }))

  for _ in 0..2 {
    frame = display.next_frame()
    Console.print(frame.bitmap().join("\n") + "\n")
    for late in frame.late_rows { Console.print("{late}") }
  }
}
```

The second frame has moved two dots to the left, and the cursor has split its second `fi`.

demo/ has a longer program and a typeface for Spanish, pampa.txt. Build it with
`stet build demo/main.stet -o tmp/demo`. `tmp/demo` prints four scenes, and `tmp/demo tmp/frames`
also saves every frame as a PBM picture.

## Using it

| Call | What it does |
|-|-|
| `parse_font(sheet)` | Reads a sheet like the one above. It can have any number of `draw` blocks, and `␣` in a name is a space. |
| `Font.new(cell, glyphs, joins)` | Makes a font from bitmaps that a program has. |
| `Display.new(font, screen)` | Switches on a console. Its rows are full of spaces and linked in order. |
| `write(cycle, write)` | Queues a write, or fails and changes nothing. |
| `frame_start(frame)`, `line_start(frame, y)` | Give the cycle in which the beam gets there. |
| `next_frame()` | Runs a frame. It has `late_rows`, `is_lit(x, y)`, `bitmap()`, `pbm()` and the packed `dots`. |
| `scan((y, line) => …)` | Runs a frame without keeping it: it hands over each line, and returns the late rows. |
| `pending_writes()` | Counts the writes that haven't finished. |

| Write | What it changes |
|-|-|
| `:text(place, text)` | Letters in one row. They have to fit, and each needs a glyph. |
| `:link(row, next)` | Which row is shown below `row`. Below `none`, the screen is blank. |
| `:cursor(place)` | The cursor, which inverts its cell. `none` turns it off. |
| `:scroll(Scroll { top, down, right })` | The top row, and the dots that are cut off above and to the left. `down` is less than a cell's height, so to scroll further, change `top`. |

A cell is up to 32 dots wide. A `Screen` has `columns` and `rows`, and `extra_columns` and
`extra_rows` to scroll to. Its `line_gap` is 19 and its `blank_lines` 45, unless you give others.
Each of its numbers, and a cell's height, can be up to 65,535.

## The machine

    writer ─► memory ─► fetch unit ─► two row buffers ─► dot shifter ─► beam
                                        ▲       │
                                        └shaper◄┘

Time is counted in memory cycles. A frame is `blank_lines` lines and then the picture, and a line is
`columns + 1 + line_gap` cycles.

- The **dot shifter** takes the first `columns + 1` cycles of each picture line, to read bitmaps.
- The **writer** takes any other cycle in which a write is due: one for each letter, link, cursor or
  scroll.
- The **fetch unit** gets what's left. Once the beam has freed a buffer, it reads the next row's link
  and then each of its letters, including those off the screen.
- The **shaper** follows it, and needs no memory cycles. For each shape it takes a cycle for every
  letter that could still be part of a join, and one more. So a font with long near misses is slower.

A row that isn't fetched and shaped when the beam reaches it is blank for that frame, and is
reported. The rows below it stay in their places.

bench/main.stet times it. With 500 joins, a frame of 80 × 25 cells of 8 × 16 dots takes about 0.1 ms,
and one of 3840 × 2160 dots takes about 2 ms.

## What's proved, and what's tested

Proved of each cycle of the shaper:
- It settles the longest join that its table has for the letters there, apart from any that would
  pass the row's end or cover the cursor. If there's none, it leaves the plain letter.
- A join's tiles go in exactly the cells of its letters, and no other cell changes.
- The cursor's cell is never part of a join, and keeps its letter.

Proved of the writer: a refused write leaves its queue as it was, and it changes no memory until the
write at the front of that queue is due.

Everything else is only tested: building the shaper's table from a font, feeding it the right letters
and cursor, the order of writes, deadlines, drawing and scrolling. Random sessions are compared with
a plain console (tests/model.tests), for every dot and every late row, and tests/rules.tests checks
the rules on whole frames. Indexes and arithmetic that aren't proved safe are checked at run time.
