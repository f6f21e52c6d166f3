import ./font { Font }
import ./typeface { Cell, Glyph, Join }

fn joining(letters: Str, joins: [Str]) -> Font {
  glyphs = letters.char_list().map(letter => Glyph { letter, bitmap: ["#"] })
  drawn = joins.map(join => Join { letters: join, bitmap: ["#".repeat(join.size)] })
  Font.new(Cell { width: 1, height: 1 }, glyphs, drawn)
}

fn tiles_of(font: Font, text: Str) -> List<Tile> {
  text.char_list().map(letter => font.tile_of(letter) else panic("the font has every letter"))
}

// Shapes a row, and returns what its tiles show, with each join in brackets.
fn shaped(joins: [Str], text: Str, cursor: Size? = none) -> Text {
  font = joining("abcdfi", joins)
  var names: List<Text> = " abcdfi".char_list().map(letter => "{letter}")
  for join in joins {
    for part, letter in join.char_list() {
      opening = if part == 0 { "[" } else { "" }
      closing = if part == join.size - 1 { "]" } else { "" }
      names.push("{opening}{letter}{closing}")
    }
  }

  automaton = Automaton.new(font)
  var cells = tiles_of(font, text), shaper = Shaper.new(text.size, cursor, none)
  while shaper.shaped < text.size { shaper.step(automaton, font.forms, edit cells, text.size) }
  cells.map(tile => names[tile]).join("")
}

test "the longest join wins, in whatever order they were given" {
  expect shaped(["ff", "fi", "ffi"], "ffi fi ff fffi") == "[ffi] [fi] [ff] [ff][fi]"
  expect shaped(["ffi", "fi", "ff"], "ffi fi ff fffi") == "[ffi] [fi] [ff] [ff][fi]"
}

test "letters that only begin a long join are looked at again" {
  expect shaped(["ab", "abcd", "ca"], "abca") == "[ab][ca]"
  expect shaped(["abcd", "bc"], "abci") == "a[bc]i"
}

test "of two joins that overlap, the one that starts first wins" {
  expect shaped(["ab", "bcd"], "abcd") == "[ab]cd"
}

test "a join can end at the row's end, and gets no letters from beyond it" {
  expect shaped(["ff", "ffi"], "aff") == "a[ff]"
  expect shaped(["a "], "a a") == "[a ]a"
}

test "the cursor splits a join, and what's left on each side joins again" {
  joins: List<Str> = ["ff", "fi", "ffi"]
  expect shaped(joins, "ffi ", 0) == "f[fi] "
  expect shaped(joins, "ffi ", 1) == "ffi "
  expect shaped(joins, "ffi ", 2) == "[ff]i "
  expect shaped(joins, "ffi ", 3) == "[ffi] "
}

test "the shaper waits for a letter that could make a longer join" {
  font = joining("fi", ["ff", "ffi"])
  automaton = Automaton.new(font)
  var cells = tiles_of(font, "ff "), shaper = Shaper.new(3, none, none)
  for _ in 0..9 { shaper.step(automaton, font.forms, edit cells, 2) }
  expect shaper.shaped == 0

  cells[2] = tiles_of(font, "i")[0]
  for _ in 0..2 { shaper.step(automaton, font.forms, edit cells, 3) }
  expect shaper.shaped == 3 and cells[0] == font.rules[1].first_tile
}
