# ligatron

Ligatron is an invented text console, for a designer who wants to try out a monospace typeface with
joined letters. It's a package that your own Stet program imports.

You draw the letters, and the **joins** that replace two or more neighbors with one shape. Your
program then writes text at the times that you choose, and gets back each **frame**, which is one
picture of the screen. The console stores no picture. It prepares two rows at most, just ahead of
the beam that draws them, and it can scroll by single dots. A row that isn't ready in time is
**late**, so it's left blank and reported.

## Your first frames

In an empty folder, create a program and add this package to it. `PATH/TO/LIGATRON` stands for the
folder that has this README.md.

```sh
stet new . tool empty
stet add PATH/TO/LIGATRON type/ligatron
```

Replace src/main.stet with the program below. Its **sheet** draws the letters `f` and `i` and the
join `fi`, in cells that are 4 dots wide and 5 high. It then queues some writes for the start of
each of three frames, and prints those frames and their late rows.

```stet
import type/ligatron { Display, Place, Screen, Scroll }

const sheet = """
  cell 4 5

  draw f    i    fi
       .##. .#.. .#####..
       .#.. .... .#......
       ###. ##.. ######..
       .#.. .#.. .#...#..
       .#.. ###. .#..###.
  """

fn main() {
  // This screen has so little time between its frames that a few writes can make its row late.
  screen = Screen { columns: 5, rows: 1, extra_columns: 1, line_gap: 11, blank_lines: 1 }
  var display = Display.new(ligatron.parse_font(sheet), screen)

  display.write(display.frame_start(0), :text(Place { row: 0, column: 0 }, "fi fi"))

  display.write(display.frame_start(1), :cursor(Place { row: 0, column: 4 }))
  display.write(display.frame_start(1), :scroll(Scroll { right: 2 }))

  display.write(display.frame_start(2), :text(Place { row: 0, column: 0 }, "fififi"))
  display.write(display.frame_start(2), :cursor(none))

  for _ in 0..3 {
    frame = display.next_frame()
    Console.print("frame {frame.number}")
    for line in frame.bitmap() { Console.print(line) }
    for late in frame.late_rows { Console.print("{late}") }
  }
}
```

Now run it.

```sh
stet run
```

It prints this:

```text
frame 0
.#####.......#####..
.#...........#......
######......######..
.#...#.......#...#..
.#..###......#..###.
frame 1
####.......##.#.##..
...........#..####..
####......###...##..
...#.......#..#.##..
..###......#.....#..
frame 2
....................
....................
....................
....................
....................
frame 2, screen row 0 was late at cycle 221: 6 cells of row 0 were fetched, and 4 shaped
```

- In frame 0, each `fi` is drawn as the join.
- In frame 1, the picture has moved two dots to the left. The cursor inverts the last `i`, and since
  a join may not hide the cursor, that `fi` has come apart.
- In frame 2, the writes took so much time that the row wasn't ready, so it's blank and reported. It
  would be back in frame 3. Take `line_gap` and `blank_lines` out of the screen, and it's never
  late.

For a longer example, demo/ has a program and two typefaces for Spanish, pampa.txt and the cursive
escolar.txt. In this package's folder, build it with `stet build demo/main.stet -o tmp/demo`. Then
`tmp/demo` prints five scenes, and `tmp/demo tmp/frames` also saves every frame as a PBM picture.

## Sheets

A sheet is a text in which you draw a font. It begins with `cell`, and the width and height of one
letter in dots. A cell may be up to 32 dots wide and 65,535 high.

Any number of blocks follow. A block starts with `draw` and some names, and its next lines have a
bitmap for each name, side by side with spaces between them. `#` is a lit dot, and `.` is a dark
one.

- A name of one letter draws that letter's **glyph**, which fills one cell.
- A longer name draws a join, which fills exactly the cells of its letters. Each of those letters
  needs a glyph too, since the cursor can split any join. Where several joins match at a letter, the
  longest wins.
- In a name, `␣` stands for the space. The space is blank unless you draw it.

A comment begins with `//` and needs a line of its own, which can be anywhere but inside a block.
One at the end of another line is refused. A join's name may begin with `//`, so `draw //` draws
that join.

## Cursive scripts

A font may list **strokes**, in order of preference. Any glyph or join may then have **forms**,
which are other bitmaps of the same size, with a stroke on the left, the right or both.

```
cell 3 2
strokes low high

draw a   o
     ... .#.
     .#. ...

form - low a
           ...
           .##

form low - a   o
           ... .#.
           ##. #..
```

The `strokes` line comes next after `cell`, and no stroke's name on a sheet may begin with `//`.
`form LEFT RIGHT names…` starts a block like `draw`, with `-` for no stroke, and the blocks come in
any order. Without a sheet, a program gives `Font.new` the strokes' names and a list such as
`[Form { letters: "a", right: "low", bitmap }]`.

The console chooses the forms in three steps.

1. A row is divided into joins and single letters, its *shapes*, just as it is without forms.
2. From the left, two neighboring shapes get the first listed stroke that fits, whatever follows. It
   fits if the left shape has a form with that stroke on its right and, on its left, just what it
   was given, and the right shape has a form with that stroke on its left and none on its right. If
   none fits, the word breaks there.
3. Each shape is drawn in the form with exactly its two sides' strokes.

No stroke enters or leaves the cursor's cell, or passes either end of a row. The screen's edge isn't
a row's end, and the space is a letter like any other. A word can end anywhere, so a form with two
strokes is refused unless its shape also has the form with just the left one.

## The plain span

To judge a join or a stroke, you can mark a few cells and see the same letters without it. In the
first example, with `Span` imported too, this draws the second `fi` as two plain letters:

```stet
display.write(0, :plain_span(Span { row: 0, column: 3, cells: 2 }))
```

There's one span at most. A new one replaces the old, and `:plain_span(none)` clears it. It changes
no letter, and text that's written into it later is plain too. It belongs to its row of memory, so
it scrolls with its letters, may lie off the screen, and shows wherever that row does. The cursor
may be in it. Like the scroll and the cursor, it's read once a frame.

No join or stroke crosses the span's edge. The letters on each side are shaped among themselves, as
they are beside the cursor, so a span that cuts a word can change how the rest of that word is
drawn.

## The calls

The first three calls make a font and a display, and the rest are a display's methods.

| Call | What it does |
|-|-|
| `parse_font(sheet)` | It reads a font from a sheet, or fails with what's wrong. |
| `Font.new(cell, glyphs, joins, strokes, forms)` | It makes a font from bitmaps that a program has. The last two may be left out. |
| `Display.new(font, screen)` | It switches on a console, whose rows are full of spaces and linked in order. |
| `write(cycle, write)` | It queues a write, or fails and changes nothing. |
| `frame_start(frame)`, `line_start(frame, y)` | They give the cycle in which the beam gets there. |
| `next_frame()` | It runs a frame and returns it, with `late_rows`, `is_lit(x, y)`, `bitmap()`, `pbm()` and the packed `dots`. |
| `scan((y, line) => …)` | It runs a frame without keeping it. It hands over each line, and returns the late rows. |
| `pending_writes()` | It counts the writes that haven't finished. |

A `Screen` has `columns` and `rows`, and `extra_columns` and `extra_rows` to scroll to. Its
`line_gap` is 19 and its `blank_lines` 45, unless you give others. Each of its numbers can be up to
65,535, as long as the whole fits in your machine. Memory takes 4 bytes a cell, and a `Frame` takes
a bit for each dot. Running out of memory ends the program.

## The writes

The console's memory holds rows of letters, each with a link to the row that's shown below it. A
`Place` is a `row` and a `column` there, and both count from 0. There are five kinds of write.

| Write | What it does |
|-|-|
| `:text(place, text)` | It puts letters in one row. They have to fit, and each needs a glyph. |
| `:link(row, next)` | It sets which row is shown below `row`. Below `none`, the screen is blank. |
| `:cursor(place)` | It moves the cursor, which inverts its cell. `none` turns it off. |
| `:plain_span(Span { row, column, cells })` | It marks the cells that are drawn plain. There has to be at least one, and they have to fit in the row. `none` clears it. |
| `:scroll(Scroll { top, down, right })` | It sets the top row, and the dots that are cut off above and to the left. `down` is less than a cell's height, so to scroll further, change `top`. |

You can queue writes in any order. They land in order of time, and those for the same cycle land in
the order that you queued them. A write for a cycle that has already been run is refused. So is
every write to a screen with no line gap and no blank lines, since it could never land.

**To have a page appear all at once in frame `n`, write all of it for `frame_start(n)`.** Those
writes land before any of that frame's rows is fetched. A write for a later cycle, even in the blank
lines, may miss the rows that were already fetched, and that isn't reported. The blank lines need a
cycle for each letter and each other write, and then time to fetch and shape the top row. If they're
too short, rows are late, and a scroll, cursor or span that lands once the picture has started waits
for a later frame.

## Timing

Letters pass through the console in this order.

    writer ─► memory ─► fetch unit ─► two row buffers ─► dot shifter ─► beam
                                        ▲       │
                                        └shaper◄┘

Time is counted in memory cycles. A frame is `blank_lines` lines and then the picture, and a line is
`columns + 1 + line_gap` cycles. Only one part of the console can use the memory in each cycle.

- The **dot shifter** takes the first `columns + 1` cycles of each picture line, to read bitmaps.
- The **writer** takes any other cycle in which a write is due: one for each letter, link, cursor,
  span or scroll.
- The **fetch unit** gets what's left. Once a buffer is free and the row above has been shaped, it
  reads the next row's link and then each of its letters, including those off the screen. It starts
  on the top row when the frame's scroll has been read, so with no blank lines that row is always
  late.
- The **shaper** follows it, and needs no memory cycles. For each shape it takes a cycle for every
  letter that could still be part of a join, and one more. So a font with long near misses is
  slower. A shape that gets a stroke on its left takes another cycle after those, and only then is
  shaped. A cell of the plain span takes one cycle, once it has been fetched.

A row that isn't fetched and shaped when the beam reaches it is blank for that frame, and is
reported. The rows below it stay in their places. So a busy writer can make a row late, but nothing
delays the beam. A report has the row's `frame` and `screen_row`, its `row` in memory if the link to
it had been read, the cycle that was its `deadline`, and how many cells were `fetched` and `shaped`.

These cycles are simulated, and bench/main.stet measures the real time. With 500 joins, a frame of
80 × 25 cells of 8 × 16 dots takes about 0.1 ms, and one of 3840 × 2160 dots takes about 2 ms. With
forms for every letter, the first takes nearly twice as long.

## What's proved, and what's tested

These are proved for every font, screen and series of writes, up to the lines of dots that the
shifter makes. The proofs don't say how long anything takes, so a console that reported every row as
late would pass them. The second list has what's only tested.

- **The font.** `Font.new` accepts it exactly when all of these hold:
  - Nothing is drawn twice, and each bitmap fills its cells with `#` and `.`.
  - Each join has two or more letters, all with glyphs.
  - No stroke is listed twice or named `-`.
  - Each form belongs to a glyph, a join or the space, and has one or two strokes, all listed.
  - A form with two strokes comes with the form that has just the left one.

  It then has each of your glyphs, and exactly your joins and forms, dot for dot. Its strokes are in
  your order, and no two letters are confused.
- **The sheet.** It never gives the font, or any form, a stroke whose name begins with `//`.
- **The start.** Fresh memory is full of spaces and linked in order, with no cursor, span or scroll.
  The space's plain glyph is dark unless the font draws it.
- **The writes.** A write is refused if it doesn't fit the memory or the font, is in the past or is
  a span of less than one cell, or if the screen has no free cycle. It then changes nothing. Every
  other write is accepted.
- **The memory.** Only writes change it, and a span changes no letter. Writes land in order of time
  and then of queuing, and never early. A text lands a letter at a time, so a frame may show part of
  it. No write is lost: what hasn't landed is still queued, and a frame that starts with a write due
  lands at least one letter, link, cursor, span or scroll.
- **The rows.** Each is the one that the link above it led to, with the letters that memory had as
  they were fetched. No buffer changes while the beam is drawing from it. The scroll, the cursor
  and the span are those of one moment in the frame.
- **The shapes.** From the left of a row, each shape is the longest join that matches without
  covering the cursor or a cell of the span, or else one plain letter. A join is whole, in exactly
  its letters' cells and within its row. The cursor's cell shows its own letter.
- **The strokes.** Each shape is drawn whole, in the form that the rules under "Cursive scripts"
  choose. A shape has a stroke on its right exactly when the next one in its row has it on its left.
  None passes a row's end or touches the cursor. Forms move no letter and change no join, and the
  scroll has no part in choosing them. With no forms, every shape is plain.
- **The plain span.** Wherever its row of memory is drawn, each of its cells shows its own letter's
  plain glyph, and no join or stroke reaches it. The rest of that row follows the two rules above,
  so it may not keep the joins and strokes that it had. Other rows, and all rows when there's no
  span, are shaped by their letters and the cursor alone.
- **The picture.** A frame has one line for each line of the screen. A row that's in the report or
  lies past the last link is blank. Every other row shows its shapes dot for dot, moved by the
  scroll, with the cursor's cell inverted.
- **The report.** It only has rows of that frame's picture, each at most once and from the top down.
  A row's deadline is the cycle in which its first line on the screen starts.
- **The size.** A font's memory stays in proportion to what's drawn. That's proved of the tables in
  which joins and forms are looked up, which have at most a few entries for each letter of a join
  and for each form. It isn't proved of the bitmaps.

These are only tested:

- **Timing.** Tests check which rows are late, and their reports' `row`, `fetched` and `shaped`.
  They also check the cycles that a stroke or a span takes, in which cycle a write lands, and at
  which moment the scroll, the cursor and the span are read.
- **The way in.** Tests check the rest of reading a sheet, and which error a refusal gives.
- **The way out.** Tests check that each line is passed to `scan`'s closure and collected in a
  `Frame`, that frame's `is_lit`, `bitmap` and `pbm`, and the count of pending writes.
- **Shipping.** Tests release five programs that add the package. Such a release proves some of the
  rules above again, which takes about 20 s the first time.

The tests compare random sessions with a second, plain console, for every dot and every late row.
Those are with and without forms and spans, both small and at the size of a real typeface on 80 ×
25. Other tests have words worked by hand, check the rules on whole frames, and try each size at its
limit, though not all at once.

The proofs are about calls that return, and `next_frame` is proved not to loop forever. Those of
`scan` are proved with the closure that `next_frame` gives it, and yours can't reach the display. It
isn't proved that nothing panics: indexes and arithmetic that aren't proved safe are checked at run
time. So is a caller's mistake: a size outside its range, a dot outside the frame, or a frame whose
cycles don't fit in an Int.
