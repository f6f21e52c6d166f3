// A text console that chooses joined letter shapes as the beam passes.

pub module

import ./src/font

pub type CellHeight = font.CellHeight

pub type CellWidth = font.CellWidth

pub type Cell = font.Cell
pub type Glyph = font.Glyph
pub type Join = font.Join
pub type Font = font.Font
pub type FontError = font.FontError
