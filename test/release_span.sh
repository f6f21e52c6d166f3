#!/bin/sh
# A program with forms and a span can be released.
set -eu

sh test/support/release.sh '....#........#.
.####.....#..#.' <<'END'
import type/ligatron { Display, Place, Screen, Span }

const sheet = """
  cell 3 2
  strokes low
  draw a s
  ... .#.
  .#. .#.
  form - low a
  ...
  .##
  form low - s
  .#.
  ##.
  """

fn main() {
  var display = Display.new(ligatron.parse_font(sheet), Screen { columns: 5, rows: 1 })
  display.write(0, :text(Place { row: 0, column: 0 }, "as as"))
  display.write(0, :plain_span(Span { row: 0, column: 3, cells: 2 }))
  Console.print(display.next_frame().bitmap().join("\n"))
}
END
