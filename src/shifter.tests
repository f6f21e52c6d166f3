import random

test "a line worked by hand" {
  slices: List<u32> = [0b000, 0b101, 0b110]
  var shifter = Shifter.new(3, 9)
  shifter.shift_line(slices, [1, 2, 0, 1], none, 0)
  expect shifter.line() == [0b101_110_00, 0b0_0000000]
  shifter.shift_line(slices, [1, 2, 0, 1], 2, 1)
  expect shifter.line() == [0b01_110_111, 0b1_0000000]
  shifter.blank_line()
  expect shifter.line() == [0, 0]
}

test "every dot is in its place, at every cell width and every offset" (seed: u32) {
  var rng = random.new(seed)
  for width in 1..=32 {
    columns = rng.between(1, 15)
    slices = List.filled_by(4, _ => u32(rng.below(1 << width)))
    cells = List.filled_by(columns + 1, _ => u32(rng.below(4)))
    cursor = rng.below(columns + 2)
    var shifter = Shifter.new(width, columns * width)
    for left in 0..=width {
      var expected = List.filled((columns * width + 7) / 8, u8(0))
      for x in 0..columns * width {
        column = (left + x) / width
        is_ink = (slices[cells[column]] >> (width - 1 - (left + x) % width)) & 1 == 1
        if is_ink != (column == cursor) { expected[x / 8] |= u8(0x80) >> (x % 8) }
      }

      shifter.shift_line(slices, cells, cursor, left)
      expect shifter.line() == expected
    }
  }
}
