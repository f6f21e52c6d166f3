#!/bin/sh
# A program can be released even if its closure for `scan` uses other displays. The package's claims
# are proved again with that closure, and with the claims of all that it captures.
set -eu

sh test/support/release.sh '#. .. ## ..
0: 11000000
1: 00000000
#. .# ## .#
0: 11000000
1: 01000000' <<'END'
import type/ligatron { Display, Place, Screen, Scroll, Span, Write }

fn write_now(edit display: Display, write: Write) {
  display.write(display.now, write) catch e { panic("{e}") }
}

fn main() {
  font = ligatron.parse_font("cell 1 1\ndraw a\n#")
  screen = Screen { columns: 2, rows: 2 }
  var display = Display.new(font, screen)
  var left = Display.new(font, screen), right = Display.new(font, screen)
  _ = display.scan((y, _) => {
    write_now(edit left, :text(Place { row: y, column: y }, "a"))
    write_now(edit left, :plain_span(Span { row: y, column: 0, cells: 1 }))
    write_now(edit left, :link(1, 0))
    write_now(edit right, :text(Place { row: y, column: y }, "a"))
    write_now(edit right, :cursor(Place { row: 0, column: 1 }))
    write_now(edit right, :scroll(Scroll { top: 0 }))
    Console.print((left.next_frame().bitmap() + right.next_frame().bitmap()).join(" "))
    _ = right.scan((z, line) => Console.print("{z}: {line[0].to_radix(2, 8)}"))
  })
}
END
