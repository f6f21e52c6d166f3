// Why the lines that the shifter makes add up to the right picture.

part of display

// Whether a line is right, and nothing that's read later in the frame can change that.
spec fn Display.is_final(self, y: Int, line: [u8], scroll: Scroll, late_rows: [LateRow]) -> Bool {
  screen_row = (y + scroll.down) / @font.cell.height
  @is_right(y, line, scroll, late_rows)
    and (screen_row < @pipeline.screen_row
      or @pipeline.row is none
      or late_rows.any(late => late.screen_row == screen_row))
}

proof fn row_of_line(y: Int, down: Int, height: Int, screen_row: Int) {
  require 0 <= y, 0 <= down < height
  claim ((y + down) / height < screen_row) == (y + down < screen_row * height)
  claim ((y + down) / height <= screen_row) == (y + down < (screen_row + 1) * height)
}

// The dots of a row's tiles are the dots of its shaped letters.
proof fn tiles_make_window(
  line: [u8],
  width: Int,
  font: Font,
  row: Lettering,
  cells: [u32],
  left: Int,
  y: Int,
) {
  require strokes.is_shown_as(row, font.forms, cells),
    0 <= y < font.slices.size,
    line.size == width.ceil_div(8)
  require 0 <= left, left + width <= cells.size * font.cell.width
  require every x in 0..8 * line.size {
    is_lit(line, x)
      == (x < width and row_dot(font.slices[y], cells, row.cursor, font.cell.width, left + x))
  }

  claim is_window(line, width, font, row, left, y)
}
