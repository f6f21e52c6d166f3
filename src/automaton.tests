import ./typeface { Cell, Glyph, Join }

fn ideograph(n: Int) -> Char { Char.of(u32(0x4e00 + n)) else panic("these are all letters") }

test "the table is no larger than its joins, however many different letters they have" {
  count = each(10, 2_000)
  glyphs = List.filled_by(count, n => Glyph { letter: ideograph(n), bitmap: ["#"] })
  joins = glyphs.map(glyph => Join { letters: "{glyph.letter}".repeat(2), bitmap: ["#."] })
  automaton = Automaton.new(Font.new(Cell { width: 1, height: 1 }, glyphs, joins))
  expect automaton.steps.size <= 2 * count
}
