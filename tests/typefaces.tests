// Sheets for the tests that are worked by hand.

// It has one join and one stroke.
pub const small_sheet = """
  cell 3 2
  strokes low

  draw a   s   ss
       ... .#. .####.
       .#. .#. .####.

  form - low a   s
             ... .#.
             .## .##

  form low - a   s
             ... .#.
             ##. ##.
  """

// It has two strokes, and lacks some forms, so that some words break.
pub const cursive_sheet = """
  cell 3 2
  strokes low high

  draw a   o   s   aa     ss
       ... .#. .#. ...... .####.
       .#. ... .#. .####. .####.

  form - low a   s   ss
             ... .#. .####.
             .## .## .#####

  form - high o   s
              .## .##
              ... .#.

  form low - a   o   s   ss
             ... .#. .#. .####.
             ##. #.. ##. #####.

  form low low a   s   ss
               ... .#. .####.
               ### ### ######

  form low high o
                .##
                #..

  form high - a   s
              #.. ##.
              .#. .#.

  form high low s
                ##.
                .##
  """

pub fn with_strokes(names: Str) -> Text {
  cursive_sheet.replace("strokes low high", "strokes {names}")
}

pub fn with_block(heading: Str, line: Str = "...") -> Text {
  "{cursive_sheet}\n\n{heading}\n{line}\n{line}"
}
