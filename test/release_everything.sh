#!/bin/sh
# A program that makes every call and every kind of write in README.md's tables can be released.
set -eu

program=$(cat <<'END'
import type/ligatron { Cell, Display, Font, Form, Glyph, Place, Screen, Scroll, Span }

const sheet = """
  cell 3 2
  strokes low
  draw a s
  ... .#.
  .#. .#.
  form - low a
  ...
  .##
  form low - s
  .#.
  ##.
  """

fn font_from_bitmaps() -> Font {
  glyphs = [
    Glyph { letter: 'a', bitmap: ["...", ".#."] },
    Glyph { letter: 's', bitmap: [".#.", ".#."] },
  ]

  forms = [
    Form { letters: "a", right: "low", bitmap: ["...", ".##"] },
    Form { letters: "s", left: "low", bitmap: [".#.", "##."] },
  ]

  Font.new(Cell { width: 3, height: 2 }, glyphs, [], ["low"], forms)
}

fn main() {
  show(ligatron.parse_font(sheet))
  show(font_from_bitmaps())
}

fn show(font: Font) {
  var display = Display.new(font, Screen { columns: 2, rows: 2, extra_columns: 1, extra_rows: 1 })
  display.write(0, :text(Place { row: 0, column: 0 }, "as"))
  display.write(0, :text(Place { row: 2, column: 0 }, "as"))
  display.write(0, :link(0, 2))
  display.write(0, :plain_span(Span { row: 2, column: 0, cells: 2 }))
  display.write(display.line_start(0, 1), :cursor(Place { row: 0, column: 0 }))
  display.write(display.frame_start(1), :scroll(Scroll { right: 1 }))
  Console.print("{display.pending_writes()} pending")

  frame = display.next_frame()
  Console.print(frame.bitmap().join(" "))
  Console.print("{frame.late_rows.size} late, lit: {frame.is_lit(4, 0)}")
  Console.print("{frame.dots.size} bytes, {frame.pbm().size} as a file")

  late_rows = display.scan((y, line) => Console.print("{y}: {line[0].to_radix(2, 8)}"))
  Console.print("{late_rows.size} late, {display.pending_writes()} pending")
}
END
)

# So that a call or a write that's added to the tables can't be left out here.
names=$(grep '^| `' README.md | cut -d '|' -f 2 | grep -o '`:\?[A-Za-z_.]\+(' | tr -d '`')
test -n "$names"
for name in $names; do
  case $program in
    *"$name"*) ;;
    *) echo "the program doesn't use $name…)" >&2; exit 1 ;;
  esac
done

# It prints this for each of the two fonts.
shown='6 pending
....#. .####. ....#. .#..#.
0 late, lit: true
4 bytes, 11 as a file
0: 11010000
1: 01010000
2: 00010000
3: 10010000
0 late, 0 pending'

printf '%s\n' "$program" | sh test/support/release.sh "$shown
$shown"
