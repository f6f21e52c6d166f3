// What a designer gives Font.new: a bitmap for each letter, a wider one for each join, and any
// forms of those.

// A line of one tile has to fit the dot shifter's 32-bit input.
pub type CellWidth = Int where 1 <= it <= 32
pub type CellHeight = Int where 1 <= it <= 0xffff

// The size of a character cell, in dots.
pub data Cell { width: CellWidth, height: CellHeight }

// A bitmap has a text for each line of dots, with # for a lit dot and . for a dark one.
pub data Glyph { letter: Char, bitmap: List<Text> }

// A rule that draws two or more neighbors as one shape, which is as wide as all of their cells.
pub data Join { letters: Text, bitmap: List<Text> }

// Another bitmap for a glyph or a join, with a stroke on its left, its right or both.
pub data Form { letters: Text, left: Text? = none, right: Text? = none, bitmap: List<Text> }
