// A text console that chooses joined letter shapes as the beam passes.

pub module

import ./src/font
import ./src/sheet

pub type CellHeight = font.CellHeight

pub type CellWidth = font.CellWidth

pub type Cell = font.Cell
pub type Glyph = font.Glyph
pub type Join = font.Join
pub type Font = font.Font
pub type FontError = font.FontError
pub type SheetError = sheet.SheetError

// Reads a font from a text in which its bitmaps are drawn. README.md shows the format.
pub fn parse_font(text: Str) -> Font fails SheetError | FontError { sheet.parse(text) }
