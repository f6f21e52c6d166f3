#!/bin/sh
# A program that only scans can be released. Its proofs have its own closure, and not next_frame's.
set -eu

sh test/support/release.sh '0 late rows' <<'END'
import type/ligatron { Display, Screen }

fn main() {
  font = ligatron.parse_font("cell 1 1\ndraw a\n#")
  var display = Display.new(font, Screen { columns: 1, rows: 1 })
  late_rows = display.scan((_, _) => {})
  Console.print("{late_rows.size} late rows")
}
END
