// Where each dot is in a tile, a row and a packed line. Claims use these definitions, which are
// never compiled.

import ./font { CellWidth }

// Whether a line of a tile is lit, x dots from its left.
pub spec fn is_inked(slice: u32, width: Int, x: Int) -> Bool { has_bit(slice, width - 1 - x) }

// Whether none of these lines of tiles has a dot outside its cell.
pub spec fn fit_cells(slices: [u32], width: CellWidth) -> Bool {
  every slice in slices { u64(slice) >> width == 0 }
}

// Whether a packed line is lit, x dots from its left.
pub spec fn is_lit(line: [u8], x: Int) -> Bool {
  x >= 0 and line.get(x / 8) is some(byte) and has_bit(byte, 7 - x % 8)
}

// Whether a line of a row of tiles is lit, x dots from the row's start. The cursor inverts its
// cell.
pub spec fn row_dot(slices: [u32], cells: [u32], cursor: Int?, width: CellWidth, x: Int) -> Bool {
  slice = slices.get(cells.get(x / width) else 0) else 0
  is_inked(slice, width, x % width) != (cursor == x / width)
}
