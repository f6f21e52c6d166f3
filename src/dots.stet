// Where each dot is in a tile, a row and a packed line. Claims use these definitions, which are
// never compiled.

import ./font { Font }
import ./shapes { Lettering }
import ./strokes { shown_tile }
import ./typeface { Cell, CellWidth }

// Whether a line of a tile is lit, x dots from its left.
pub spec fn is_inked(slice: u32, width: Int, x: Int) -> Bool { has_bit(slice, width - 1 - x) }

// Whether none of these lines of tiles has a dot outside its cell.
pub spec fn fit_cells(slices: [u32], width: CellWidth) -> Bool {
  every slice in slices { u64(slice) >> width == 0 }
}

// Whether every tile has all of its lines, and no dot outside its cell.
pub spec fn are_whole_tiles(slices: [List<u32>], cell: Cell) -> Bool {
  slices.size == cell.height
    and every line in slices { line.size == slices[0].size and fit_cells(line, cell.width) }
}

// Whether one line of the tiles from `first` on has these dots.
pub spec fn has_line(slices: [u32], first: Int, width: CellWidth, dots: [u8]) -> Bool {
  every x, dot in dots {
    slices.get(first + x / width) is some(slice)
      and is_inked(slice, width, x % width) == (dot == '#')
  }
}

// Whether a packed line is lit, x dots from its left.
pub spec fn is_lit(line: [u8], x: Int) -> Bool {
  x >= 0 and line.get(x / 8) is some(byte) and has_bit(byte, 7 - x % 8)
}

// Whether a line of a row of tiles is lit, x dots from the row's start. The cursor inverts its
// cell.
pub spec fn row_dot(slices: [u32], cells: [u32], cursor: Int?, width: CellWidth, x: Int) -> Bool {
  slice = slices.get(cells.get(x / width) else 0) else 0
  is_inked(slice, width, x % width) != (cursor == x / width)
}

// Whether a line of a row of letters is lit, x dots from the row's start, once it has been shaped.
internal spec fn shaped_dot(font: Font, row: Lettering, y: Int, x: Int) -> Bool {
  column = x / font.cell.width
  slices = font.slices.get(y) else []
  is_inked(
    slices.get(shown_tile(row, font.forms, column)) else 0,
    font.cell.width,
    x % font.cell.width,
  ) != (row.cursor == column)
}

// Whether a packed line has `width` dots of line y of a row, from `left` on, and nothing else.
internal spec fn is_window(
  line: [u8],
  width: Int,
  font: Font,
  row: Lettering,
  left: Int,
  y: Int,
) -> Bool {
  opaque
  line.size == width.ceil_div(8) and every x in 0..8 * line.size {
    is_lit(line, x) == (x < width and shaped_dot(font, row, y, left + x))
  }
}

pub spec fn is_blank(line: [u8], width: Int) -> Bool {
  line.size == width.ceil_div(8) and every byte in line { byte == 0 }
}
