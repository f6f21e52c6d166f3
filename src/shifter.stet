// The last stage of the pipeline. It turns one line of a shaped row into dots.
//
// It loads each cell's slice into the bottom of a shift register, and sends dots on from the top.
// Scrolling sideways only drops the first few dots, so it can't change a shape.

import ./font { CellWidth, Tile }

pub type Shifter {
  cell_width: CellWidth,
  line_width: Size,

  // The dots of the current scan line on their way out, with room for one more cell and word.
  output: List<u8>,
}

pub fn Shifter.new(cell_width: CellWidth, line_width: Size) -> Shifter {
  require line_width > 0

  Shifter { cell_width, line_width, output: List.filled(line_width.ceil_div(8) + 8, u8(0)) }
}

// The last line that was made. The leftmost dot is the top bit, and any spare bits are 0.
pub fn Shifter.line(self) -> [u8] { @output[..@line_width.ceil_div(8)] }

pub fn Shifter.blank_line(edit self) { @output.fill(0) }

// Makes a line that starts `left` dots into the row. slices has this line of every tile. The
// cursor's cell is inverted.
pub fn Shifter.shift_line(edit self, slices: [u32], cells: [Tile], cursor: Size?, left: Size) {
  width = @cell_width
  inverse = (u64(1) << width) - 1
  var register = u64(0), held = -(left % width), at = 0
  for column in left / width..(left + @line_width).ceil_div(width) {
    slice = u64(slices[cells[column]]) ^ (if cursor == column { inverse } else { 0 })
    register = (register <<% width) | slice
    held += width
    if held >= 32 {
      held -= 32
      @output.store_be32(at, u32.wrap(register >> held))
      at += 4
    }
  }

  @output.store_be32(at, u32.wrap(register <<% (32 - held)))

  // A cell that the right edge cuts may have left dots in the spare bits.
  if @line_width % 8 != 0 { @output[@line_width / 8] &= ~(u8(0xff) >> (@line_width % 8)) }
}
