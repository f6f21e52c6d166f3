// The last stage of the pipeline. It turns one line of a shaped row into dots.
//
// It loads each cell's slice into the bottom of a shift register, and sends dots on from the top.
// Scrolling sideways only drops the first few dots, so it can't change a shape.

part proofs/shifter

import ./dots { fit_cells, is_inked, is_lit, row_dot }
import ./tiles { Tile }
import ./typeface { CellWidth }

// The register has 64 bits, of which up to 7 hold dots from the last load.
const max_load = 57

pub type Shifter {
  pub readonly cell_width: CellWidth,
  pub readonly line_width: Size,

  // The dots of the current scan line on their way out, with room for one more cell and word.
  output: List<u8>,
}
  claim @line_width > 0 and @output.size >= @line_width.ceil_div(8)

pub fn Shifter.new(cell_width: CellWidth, line_width: Size) -> Shifter {
  require line_width > 0
  claim result.cell_width == cell_width and result.line_width == line_width

  Shifter { cell_width, line_width, output: List.filled(line_width.ceil_div(8) + 4 + 8, u8(0)) }
}

// The last line that was made. The leftmost dot is the top bit, and any spare bits are 0.
pub fn Shifter.line(self) -> [u8] { @output[..@line_width.ceil_div(8)] }

pub fn Shifter.blank_line(edit self) {
  claim @cell_width == old @cell_width and @line_width == old @line_width
  claim every byte in @line() { byte == 0 }

  @output.fill(0)
}

// Makes a line that starts `left` dots into the row. slices has this line of every tile. The
// cursor's cell is inverted.
pub fn Shifter.shift_line(edit self, slices: [u32], cells: [Tile], cursor: Size?, left: Size) {
  proved require fit_cells(slices, @cell_width)
  claim @cell_width == old @cell_width and @line_width == old @line_width

  // Each dot is the one that's `left` dots further along the row, and the spare bits are dark.
  claim every x in 0..8 * @line_width.ceil_div(8) {
    is_lit(@line(), x)
      == (x < @line_width and row_dot(slices, cells, cursor, @cell_width, left + x))
  }

  width = @cell_width
  visible = cells[left / width..(left + @line_width).ceil_div(width)]

  // Each load takes as many cells as the register has room for.
  if 6 * width <= max_load {
    shift_cells(slices, visible, width, left % width, 6, edit @output)
  } else if 4 * width <= max_load {
    shift_cells(slices, visible, width, left % width, 4, edit @output)
  } else if 2 * width <= max_load {
    shift_cells(slices, visible, width, left % width, 2, edit @output)
  } else {
    shift_cells(slices, visible, width, left % width, 1, edit @output)
  }

  prove every x in 0..@line_width {
    is_lit(@output, x) == row_dot(slices, cells, none, width, left + x)
  }

  spec plain = @output
  if cursor is some(column) {
    start = column * width - left
    for x in max(start, 0)..min(start + width, @line_width) {
      invariant every other in 0..@line_width {
        is_lit(@output, other) == (is_lit(plain, other) != (start <= other < x))
      }

      spec before = @output
      @output[x / 8] ^= u8(0x80) >> (x % 8)
      proof flips_one_dot(before, @output, x)
    }
  }

  spec whole = @output

  // A cell that the right edge cuts may have left dots in the spare bits.
  if @line_width % 8 != 0 { @output[@line_width / 8] &= ~(u8(0xff) >> (@line_width % 8)) }
  proof clears_spare_bits(whole, @output, @line_width)
}

// Sends out the cells' dots, apart from the first `skip`, loading `group` cells at a time.
inline fn shift_cells(
  slices: [u32],
  cells: [Tile],
  width: CellWidth,
  skip: Size,
  group: Size,
  edit output: [u8],
) {
  spec wanted = dots_of(slices, cells, width, skip)

  proved require fit_cells(slices, width) and cells.size > 0
  proved require skip < width and 1 <= group * width <= max_load
  claim output.size == old output.size
  claim every x in 0..cells.size * width - skip {
    is_lit(output, x) == row_dot(slices, cells, none, width, skip + x)
  }

  // The skipped dots lie above the ones that are counted, so they're stale from the start.
  var register = Register {}
  register.load(slices[cells[0]], width - skip, edit output, proof_only(wanted))

  var rest = cells[1..]
  while rest.size >= group {
    spec done = cells.size - rest.size

    invariant rest.size < cells.size and rest == cells[done..] and output.size == old output.size
    invariant register.has_sent(wanted, output) and register.count() == done * width - skip

    var dots = u64(0)
    for at, tile in rest[..group] {
      spec end = (done + at) * width - skip

      invariant has_dots(dots, at * width, wanted, end) and is_within(dots, at * width)

      dots = (dots <<% width) | u64(slices[tile])
    }

    register.load(dots, group * width, edit output, proof_only(wanted))
    rest = rest[group..]
  }

  for at, tile in rest {
    spec done = cells.size - rest.size + at

    invariant register.has_sent(wanted, output) and register.count() == done * width - skip

    proof cell_has_dots(slices, cells, width, skip, done)
    register.load(slices[tile], width, edit output, proof_only(wanted))
  }
}

// The lowest `held` bits are dots that don't yet fill the output's byte at `at`. The bits above
// them are stale, and are shifted out.
type Register { bits: u64 = 0, held: Int = 0, at: Int = 0 }

// It stores a whole word every time, which is cheaper than asking whether it has one.
inline fn Register.load(
  edit self,
  dots: u64,
  count: Int,
  edit output: [u8],
  wanted: ProofOnly<List<Bool>>,
) {
  require 1 <= count <= max_load
  proved require @has_sent(wanted, output) and has_dots(dots, count, wanted, @count() + count)
  proved require @held == 0 or is_within(dots, count)
  claim @has_sent(wanted, output)
    and @count() == (old self).count() + count
    and output.size == old output.size

  @bits = (@bits <<% count) | dots
  total = @held + count
  output.store_be64(@at, @bits <<% (64 - total))
  proof storing_sends_dots(old output, output, @at, @bits, total, wanted)
  @at += total >> 3
  @held = total & 7
}
