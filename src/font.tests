const small = Cell { width: 2, height: 2 }

fn enye() -> Glyph { Glyph { letter: 'ñ', bitmap: ["#.", "##"] } }

fn font_with(join: Join) -> Font { Font.new(small, [enye()], [join]) }

test "a join is cut into one tile for each of its letters" {
  font = font_with(Join { letters: "ñ ñ", bitmap: ["#..###", "..#..#"] })
  expect font.tile_of(' ') == space and font.tile_of('ñ') == 1 and not font.has_glyph('n')
  expect font.rules == [Rule { letters: [1, 0, 1], first_tile: 2 }]
  expect font.slices == [[0b00, 0b10, 0b10, 0b01, 0b11], [0b00, 0b11, 0b00, 0b10, 0b01]]
}

test "a space that's drawn keeps the tile of fresh memory" {
  font = Font.new(small, [enye(), Glyph { letter: ' ', bitmap: ["..", ".#"] }], [])
  expect font.tile_of(' ') == space and font.slices[1][space] == 0b01
}

test "the widest cell keeps all of its dots" {
  glyph = Glyph { letter: 'x', bitmap: ["#" + ".".repeat(30) + "#"] }
  expect Font.new(Cell { width: 32, height: 1 }, [glyph], []).slices == [[0, 0x8000_0001]]
}

test "a join that's narrower, wider, shorter or taller than its cells is refused" {
  for bitmap in ["### ###", "##### #####", "## ##", "#### ###", "####", "#### #### ####", ""] {
    join = Join { letters: "ññ", bitmap: bitmap.words().map(line => copy line) }
    expect font_with(join) fails :wrong_size("ññ")
  }
}

test "other mistakes in a font are named" {
  join = Join { letters: "ññ", bitmap: ["####", "####"] }
  expect Font.new(small, [enye(), enye()], []) fails :drawn_twice("ñ")
  expect Font.new(small, [enye()], [join, join]) fails :drawn_twice("ññ")
  expect font_with(Join { ..join, letters: "ñu" }) fails :join_lacks_glyph("ñu", 'u')
  expect font_with(Join { ..join, bitmap: ["####", "##o#"] }) fails :unknown_dot("ññ")
  expect font_with(Join { letters: "ñ", bitmap: ["##", "##"] }) fails :join_too_short("ñ")
  expect font_with(Join { letters: "", bitmap: ["", ""] }) fails :join_too_short("")
}

// The letter ñ is tile 1, and the join ññ is 2 and 3.
fn cursive(forms: [Form], strokes: [Text] = ["low", "high"]) -> Font {
  Font.new(small, [enye()], [Join { letters: "ññ", bitmap: ["####", "####"] }], strokes, forms)
}

fn form_of(letters: Str, left: Text?, right: Text?) -> Form {
  Form { letters, left, right, bitmap: List.filled(2, ".#".repeat(letters.char_count())) }
}

test "a form gets tiles of its own, under its shape and its strokes' places in the list" {
  font = cursive([form_of("ññ", none, "high"), form_of("ñ", "low", none)])
  expect font.slices[0] == [0b00, 0b10, 0b11, 0b11, 0b01, 0b01, 0b01]
  expect font.forms.tiles.size == 2
  expect font.forms.tiles.get(FormKey { shape: 2, right: 1 }) == 4
  expect font.forms.tiles.get(FormKey { shape: 1, left: 0 }) == 6
}

test "the space may have forms, though it isn't drawn" {
  expect cursive([form_of(" ", "high", none)]).forms.tiles.has(FormKey { shape: space, left: 1 })
}

test "a stroke that's listed twice, or named -, is refused" {
  expect cursive([], ["low", "high", "low"]) fails :stroke_listed_twice("low")
  expect cursive([], ["low", "-"]) fails :stroke_named_dash
}

test "a mistake in a form is named" {
  expect cursive([form_of("ñ", none, "mid")]) fails :unlisted_stroke("ñ", "mid")
  expect cursive([form_of("ñ", "-", "low")]) fails :unlisted_stroke("ñ", "-")
  expect cursive([form_of("ñ", "low", none)], []) fails :unlisted_stroke("ñ", "low")
  expect cursive([form_of("ñ", none, none)]) fails :form_lacks_stroke("ñ")
  for letters in ["n", "ñ ", "ñññ", ""] {
    expect cursive([form_of(letters, "low", none)]) fails :form_lacks_shape(letters)
  }

  form = form_of("ññ", "low", none)
  expect cursive([form, form]) fails :form_drawn_twice("ññ", "low", none)
  expect cursive([Form { ..form, bitmap: ["##", "##"] }]) fails :wrong_size("ññ")
  expect cursive([Form { ..form, bitmap: ["####", "#o##"] }]) fails :unknown_dot("ññ")
}

test "a form with two strokes needs its own shape's ending, which may come before or after it" {
  middle = form_of("ñ", "high", "low")
  ending = form_of("ñ", "high", none)
  expect cursive([middle, ending]).forms.tiles.size == 2
  expect cursive([ending, middle]).forms.tiles.size == 2

  others = [form_of("ñ", "low", none), form_of("ñ", none, "low"), form_of("ññ", "high", none)]
  expect cursive([middle] + others) fails :form_lacks_ending("ñ", "high")
}
