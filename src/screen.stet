// The size and timing of a console. Time is counted in memory cycles from when it's switched on.
//
// A frame is some blank lines and then the picture's lines. On a line of the picture, the dot
// shifter takes the first columns + 1 cycles to read its slices, and the line's gap is left for the
// writer and the fetch unit. The extra slice is for scrolling sideways, and is reserved whether or
// not it's needed, so that such scrolling doesn't change the timing.

import ./typeface { Cell }

// The console's counters have 16 bits.
pub type Count = Int where 0 <= it <= 0xffff
pub type Extent = Int where 1 <= it <= 0xffff

pub type Cycle = Int where it >= 0

pub data Screen {
  columns: Extent,
  rows: Extent,

  // How much longer each row is in memory, and how many more rows there are, to scroll to.
  extra_columns: Count = 0,
  extra_rows: Count = 0,

  // The cycles at the end of each line that the dot shifter leaves free.
  line_gap: Count = 19,

  // The lines before each picture. All of their cycles are free.
  blank_lines: Count = 45,
}

pub fn Screen.row_length(self) -> Size { @columns + @extra_columns }

pub fn Screen.memory_rows(self) -> Size { @rows + @extra_rows }

pub fn Screen.line_cycles(self) -> Size { @shifter_cycles() + @line_gap }

pub fn Screen.frame_cycles(self, cell: Cell) -> Size {
  (@blank_lines + @rows * cell.height) * @line_cycles()
}

internal fn Screen.shifter_cycles(self) -> Size { @columns + 1 }
