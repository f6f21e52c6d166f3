// Every bitmap is cut into tiles of one cell each, so the rest of the console never needs to know
// whether a cell shows a letter or a part of a join.

import ./acceptance { is_bitmap }
import ./dots { are_whole_tiles, fit_cells, has_line, is_inked }
import ./font_error { FontError }
import ./typeface { Cell, CellWidth }

// The number of a cell-sized bitmap. A letter is stored as the tile of its glyph.
pub type Tile = u32

// The tile of a space, which is what fresh memory holds.
pub const space: Tile = 0

// Cuts a bitmap into a tile for each letter, and returns the first. Each line of those tiles is
// added to its own list in `slices`.
pub fn cut_bitmap(letters: Str, bitmap: [Text], cell: Cell, edit slices: List<List<u32>>) -> Tile
    fails FontError {
  proved require are_whole_tiles(slices, cell)
  claim are_whole_tiles(slices, cell)
    and every y, line in old slices { line.is_prefix_of(slices[y]) }
  claim succeeds == is_bitmap(bitmap, cell, letters.char_count())
  claim if succeeds {
    result == (old slices)[0].size
      and slices[0].size == result + letters.char_count()
      and every y, line in bitmap { has_line(slices[y], result, cell.width, line.bytes) }
  }

  if bitmap.any(line => line.bytes.any(dot => dot != '#' and dot != '.')) {
    fail :unknown_dot(letters)
  }

  count = letters.char_count()
  width = count * cell.width
  if bitmap.size != cell.height or bitmap.any(line => line.size != width) {
    fail :wrong_size(letters)
  }

  first = u32(slices[0].size)
  for y, line in bitmap {
    // The lines above this one have been cut.
    invariant every above in 0..y {
      (old slices)[above].is_prefix_of(slices[above])
        and slices[above].size == first + count
        and fit_cells(slices[above], cell.width)
        and has_line(slices[above], first, cell.width, bitmap[above].bytes)
    }

    cut_line(line.bytes, count, cell.width, edit slices[y])
  }

  first
}

fn cut_line(dots: [u8], count: Size, width: CellWidth, edit slices: List<u32>) {
  proved require dots.size == count * width and fit_cells(slices, width)
  claim (old slices).is_prefix_of(slices) and slices.size == old slices.size + count
  claim fit_cells(slices, width) and has_line(slices, old slices.size, width, dots)

  for part in 0..count { slices.push(pack(dots[part * width..(part + 1) * width])) }
}

fn pack(dots: [u8]) -> u32 {
  proved require dots.size <= 32
  claim u64(result) >> dots.size == 0
  claim every x, dot in dots { is_inked(result, dots.size, x) == (dot == '#') }

  var slice = u32(0)
  for at, dot in dots {
    invariant u64(slice) >> at == 0

    slice = (slice << 1) | u32(Int(dot == '#'))
  }

  slice
}
