// What the tests of the whole console share.

import ligatron { Count, Display, Extent, Font, Frame, Place, Screen, Write }

// For a sheet that has no mistakes, so that its font can be a constant.
pub fn parsed(sheet: Str) -> Font {
  ligatron.parse_font(sheet) catch e { panic("{e}") }
}

// A display with a text for each of its first rows, and then some other writes, all for cycle 0.
pub fn showing(font: Font, screen: Screen, rows: [Text] = [], writes: [Write] = []) -> Display {
  var display = Display.new(font, screen)
  for row, text in rows { display.write(0, :text(Place { row, column: 0 }, text)) }
  for write in writes { display.write(0, write) }
  display
}

// How a text looks in the top row. Unless a screen is given, that row is all there is, and the text
// fills it.
pub fn lines_of(font: Font, text: Str, writes: [Write] = [], screen: Screen? = none) -> List<Text> {
  if text.is_empty() and screen is none { return List.filled(font.cell.height, "") }
  layout = screen else Screen { columns: text.char_count(), rows: 1 }
  var display = showing(font, layout, [text], writes)
  display.next_frame().bitmap()
}

// One row, which has a single blank line in which to be fetched and shaped.
pub fn hurried(columns: Extent, line_gap: Count) -> Screen {
  Screen { columns, rows: 1, line_gap, blank_lines: 1 }
}

// The writes take some of the first frame's cycles, so tests of timing look at the second.
pub fn second_frame(take display: Display) -> Frame {
  _ = display.next_frame()
  display.next_frame()
}

pub fn reports_of(frame: Frame) -> List<Text> { frame.late_rows.map(late => "{late}") }

pub fn cursor_at(column: Int) -> Write { :cursor(Place { row: 0, column }) }

// Two lines, which have a space between shapes so that they can be checked against a sheet.
pub fn dots(upper: Str, lower: Str) -> List<Text> {
  [upper.replace(" ", ""), lower.replace(" ", "")]
}

pub fn twice(line: Str) -> List<Text> { dots(line, line) }

// Dots that spell a number in binary. Each cell after the first spells the next number.
pub fn spelled(number: Int, width: Int, cells: Int = 1) -> Text {
  digits = List.filled_by(cells, part => (number + part).to_radix(2, width))
  digits.join("").replace("1", "#").replace("0", ".")
}
