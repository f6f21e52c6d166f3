// A text console that chooses joined letter shapes as the beam passes. Make a Font, give it to a
// Display, queue writes for the cycles in which they should happen, and take frames.

pub module

import ./src/display
import ./src/font
import ./src/font_error
import ./src/frame
import ./src/memory
import ./src/screen
import ./src/sheet
import ./src/typeface
import ./src/writes

// The typeface.
pub type Font = font.Font
pub type Cell = typeface.Cell
pub type CellWidth = typeface.CellWidth
pub type CellHeight = typeface.CellHeight
pub type Glyph = typeface.Glyph
pub type Join = typeface.Join
pub type Form = typeface.Form
pub type FontError = font_error.FontError
pub type SheetError = sheet.SheetError

// The console.
pub type Display = display.Display
pub type Screen = screen.Screen
pub type Count = screen.Count
pub type Extent = screen.Extent
pub type Cycle = screen.Cycle

// What's written to it.
pub type Write = writes.Write
pub type Place = memory.Place
pub type Scroll = memory.Scroll
pub type Span = memory.Span
pub type WriteError = writes.WriteError

// What it puts out.
pub type Frame = frame.Frame
pub type LateRow = frame.LateRow

// Reads a font from a text in which its bitmaps are drawn. README.md shows the format.
pub fn parse_font(text: Str) -> Font fails SheetError | FontError { sheet.parse(text) }
