// The last stage of the pipeline. It turns one line of a shaped row into dots.
//
// It loads each cell's slice into the bottom of a shift register, and sends dots on from the top.
// Scrolling sideways only drops the first few dots, so it can't change a shape.

import ./font { CellWidth, Tile }

// The register has 64 bits, of which up to 7 hold dots from the last load.
const max_load = 57

pub type Shifter {
  cell_width: CellWidth,
  line_width: Size,

  // The dots of the current scan line on their way out, with room for one more cell and word.
  output: List<u8>,
}

pub fn Shifter.new(cell_width: CellWidth, line_width: Size) -> Shifter {
  require line_width > 0

  Shifter { cell_width, line_width, output: List.filled(line_width.ceil_div(8) + 4 + 8, u8(0)) }
}

// The last line that was made. The leftmost dot is the top bit, and any spare bits are 0.
pub fn Shifter.line(self) -> [u8] { @output[..@line_width.ceil_div(8)] }

pub fn Shifter.blank_line(edit self) { @output.fill(0) }

// Makes a line that starts `left` dots into the row. slices has this line of every tile. The
// cursor's cell is inverted.
pub fn Shifter.shift_line(edit self, slices: [u32], cells: [Tile], cursor: Size?, left: Size) {
  width = @cell_width
  visible = cells[left / width..(left + @line_width).ceil_div(width)]

  // Each load takes as many cells as the register has room for.
  if 6 * width <= max_load {
    shift_cells(slices, visible, width, left % width, 6, edit @output)
  } else if 4 * width <= max_load {
    shift_cells(slices, visible, width, left % width, 4, edit @output)
  } else if 2 * width <= max_load {
    shift_cells(slices, visible, width, left % width, 2, edit @output)
  } else {
    shift_cells(slices, visible, width, left % width, 1, edit @output)
  }

  if cursor is some(column) {
    start = column * width - left
    for x in max(start, 0)..min(start + width, @line_width) {
      @output[x / 8] ^= u8(0x80) >> (x % 8)
    }
  }

  // A cell that the right edge cuts may have left dots in the spare bits.
  if @line_width % 8 != 0 { @output[@line_width / 8] &= ~(u8(0xff) >> (@line_width % 8)) }
}

// Sends out the cells' dots, apart from the first `skip`, loading `group` cells at a time.
inline fn shift_cells(
  slices: [u32],
  cells: [Tile],
  width: CellWidth,
  skip: Size,
  group: Size,
  edit output: [u8],
) {
  // The skipped dots lie above the ones that are counted, so they're stale from the start.
  var register = Register {}
  register.load(slices[cells[0]], width - skip, edit output)

  var rest = cells[1..]
  while rest.size >= group {
    var dots = u64(0)
    for tile in rest[..group] { dots = (dots <<% width) | u64(slices[tile]) }
    register.load(dots, group * width, edit output)
    rest = rest[group..]
  }

  for tile in rest { register.load(slices[tile], width, edit output) }
}

// The lowest `held` bits are dots that don't yet fill the output's byte at `at`. The bits above
// them are stale, and are shifted out.
type Register { bits: u64 = 0, held: Int = 0, at: Int = 0 }

// It stores a whole word every time, which is cheaper than asking whether it has one.
inline fn Register.load(edit self, dots: u64, count: Int, edit output: [u8]) {
  require 1 <= count <= max_load

  @bits = (@bits <<% count) | dots
  total = @held + count
  output.store_be64(@at, @bits <<% (64 - total))
  @at += total >> 3
  @held = total & 7
}
