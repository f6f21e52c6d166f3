// Why every dot comes out of the shift register in its place.

part of shifter

// The cells' dots in order, apart from the first `skip`.
spec fn dots_of(slices: [u32], cells: [Tile], width: CellWidth, skip: Int) -> List<Bool> {
  opaque

  claim result.size == max(cells.size * width - skip, 0)
  claim every x, dot in result { dot == row_dot(slices, cells, none, width, skip + x) }

  range_list(0, cells.size * width - skip).map(x => row_dot(slices, cells, none, width, skip + x))
}

// Whether a word's lowest `count` bits are the dots before `end`, with the last one lowest.
spec fn has_dots(word: u64, count: Int, dots: [Bool], end: Int) -> Bool {
  0 <= count <= end <= dots.size
    and every bit in 0..count { has_bit(word, bit) == dots[end - 1 - bit] }
}

spec fn is_within(word: u64, count: Int) -> Bool {
  every bit in count..64 { not has_bit(word, bit) }
}

// How many dots have been loaded.
spec fn Register.count(self) -> Int { 8 * @at + @held }

// Whether those dots are in the output, and the last few are still in the register too.
spec fn Register.has_sent(self, dots: [Bool], output: [u8]) -> Bool {
  0 <= @at
    and 0 <= @held < 8
    and has_dots(@bits, @held, dots, @count())
    and every x in 0..@count() { is_lit(output, x) == dots[x] }
}

proof fn cell_has_dots(slices: [u32], cells: [Tile], width: CellWidth, skip: Int, column: Int) {
  spec dots = dots_of(slices, cells, width, skip)
  spec end = (column + 1) * width - skip

  require fit_cells(slices, width), 0 <= skip < width, 0 <= column < cells.size

  claim if slices.get(cells[column]) is some(slice) {
    has_dots(slice, min(width, end), dots, end) and is_within(slice, width)
  }
}

// A stored word's top bit is the leftmost dot.
proof fn stored_bit(output: [u8], at: Int, x: Int) {
  require 0 <= at, at + 8 <= output.size, 0 <= x < 64
  claim is_lit(output, 8 * at + x) == has_bit(output.load_be64(at), 63 - x)

  bit_of_byte(output.load_be64(at), x)
}

proof fn bit_of_byte(word: u64, x: Int) {
  require 0 <= x < 64
  claim has_bit(u8.wrap(word >> (56 - 8 * (x / 8))), 7 - x % 8) == has_bit(word, 63 - x) by bits
}

proof fn storing_sends_dots(
  before: [u8],
  after: [u8],
  at: Int,
  bits: u64,
  total: Int,
  dots: [Bool],
) {
  require 0 <= at, at + 8 <= before.size == after.size, 1 <= total <= 64
  require after[..at] == before[..at], after.load_be64(at) == bits <<% (64 - total)
  require has_dots(bits, total, dots, 8 * at + total)
  require every x in 0..8 * at { is_lit(before, x) == dots[x] }
  claim every x in 0..8 * at + total { is_lit(after, x) == dots[x] }

  prove every x in 8 * at..8 * at + total { is_lit(after, x) == dots[x] } by {
    stored_bit(after, at, x - 8 * at)
  }
}

proof fn flips_one_dot(before: [u8], after: [u8], x: Int) {
  require 0 <= x, x / 8 < before.size
  require after == before.with_item_at(x / 8, before[x / 8] ^ (u8(0x80) >> (x % 8)))
  claim every other in 0..8 * before.size {
    is_lit(after, other) == (is_lit(before, other) != (other == x))
  }

  prove every other in 0..8 * before.size {
    is_lit(after, other) == (is_lit(before, other) != (other == x))
  } by {
    masked_bits(before[x / 8], x % 8, other % 8)
  }
}

proof fn clears_spare_bits(before: [u8], after: [u8], size: Int) {
  require 0 <= size, size.ceil_div(8) <= before.size
  require if size % 8 == 0 {
    after == before
  } else {
    after == before.with_item_at(size / 8, before[size / 8] & ~(u8(0xff) >> (size % 8)))
  }

  claim every x in 0..8 * size.ceil_div(8) {
    is_lit(after[..size.ceil_div(8)], x) == (x < size and is_lit(before, x))
  }
}

proof fn masked_bits(byte: u8, at: Int, x: Int) {
  require 0 <= at < 8, 0 <= x < 8
  claim has_bit(byte ^ (u8(0x80) >> at), 7 - x) == (has_bit(byte, 7 - x) != (x == at)) by bits
  claim has_bit(byte & ~(u8(0xff) >> at), 7 - x) == (has_bit(byte, 7 - x) and x < at) by bits
}
