const small = Cell { width: 2, height: 2 }

fn enye() -> Glyph { Glyph { letter: 'ñ', bitmap: ["#.", "##"] } }

fn font_with(join: Join) -> Font { Font.new(small, [enye()], [join]) }

test "a join is cut into one tile for each of its letters" {
  font = font_with(Join { letters: "ñ ñ", bitmap: ["#..###", "..#..#"] })
  expect font.tile_of(' ') == space and font.tile_of('ñ') == 1 and not font.has_glyph('n')
  expect font.rules == [Rule { letters: [1, 0, 1], first_tile: 2 }]
  expect font.slices == [[0b00, 0b10, 0b10, 0b01, 0b11], [0b00, 0b11, 0b00, 0b10, 0b01]]
}

test "a space that's drawn keeps the tile of fresh memory" {
  font = Font.new(small, [enye(), Glyph { letter: ' ', bitmap: ["..", ".#"] }], [])
  expect font.tile_of(' ') == space and font.slices[1][space] == 0b01
}

test "the widest cell keeps all of its dots" {
  glyph = Glyph { letter: 'x', bitmap: ["#" + ".".repeat(30) + "#"] }
  expect Font.new(Cell { width: 32, height: 1 }, [glyph], []).slices == [[0, 0x8000_0001]]
}

test "a join that's narrower, wider, shorter or taller than its cells is refused" {
  for bitmap in ["### ###", "##### #####", "## ##", "#### ###", "####", "#### #### ####", ""] {
    join = Join { letters: "ññ", bitmap: bitmap.words().map(line => copy line) }
    expect font_with(join) fails :wrong_size("ññ")
  }
}

test "other mistakes in a font are named" {
  join = Join { letters: "ññ", bitmap: ["####", "####"] }
  expect Font.new(small, [enye(), enye()], []) fails :drawn_twice("ñ")
  expect Font.new(small, [enye()], [join, join]) fails :drawn_twice("ññ")
  expect font_with(Join { ..join, letters: "ñu" }) fails :join_lacks_glyph("ñu", 'u')
  expect font_with(Join { ..join, bitmap: ["####", "##o#"] }) fails :unknown_dot("ññ")
  expect font_with(Join { letters: "ñ", bitmap: ["##", "##"] }) fails :join_too_short("ñ")
  expect font_with(Join { letters: "", bitmap: ["", ""] }) fails :join_too_short("")
}
