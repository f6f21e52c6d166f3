// What a console puts out: a picture, and a report of the rows that weren't ready in time.

// A row that wasn't fetched and shaped when the beam came to it, and so was left blank.
pub data LateRow {
  frame: Size,
  screen_row: Size,

  // Its place in memory, or none if the fetch unit hadn't yet read the link to it.
  row: Int?,

  // The cycle in which the beam came to it, and how many of its cells were done by then.
  deadline: Int,
  fetched: Size,
  shaped: Size,
}

pub LateRow is Shown {
  fn text(self) -> Text {
    progress = match @row {
      some(row) => "{@fetched} cells of row {row} were fetched, and {@shaped} shaped"
      none => "the link to it hadn't been read"
    }

    "frame {@frame}, screen row {@screen_row} was late at cycle {@deadline}: {progress}"
  }
}

pub data Frame {
  number: Size,
  width: Size,
  height: Size,

  // The lines from the top down. Each starts a new byte, and has its leftmost dot in the top bit.
  dots: List<u8>,
  late_rows: List<LateRow>,
}

pub fn Frame.is_lit(self, x: Int, y: Int) -> Bool {
  require 0 <= x < @width, 0 <= y < @height

  @dots[y * @width.ceil_div(8) + x / 8] & (u8(0x80) >> (x % 8)) != 0
}

// The picture as lines of # and ., like the bitmaps of a font.
pub fn Frame.bitmap(self) -> List<Text> {
  List.filled_by(@height, y => {
    var line = ""
    for x in 0..@width {
      line.push(if @is_lit(x, y) { '#' } else { '.' })
    }

    line
  })
}

// The picture as a binary PBM file, in which lit dots are black ink.
pub fn Frame.pbm(self) -> List<u8> { concat(["P4\n{@width} {@height}\n", @dots]) }
