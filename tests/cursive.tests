// A cursive typeface, worked by hand.

import ligatron { FontError }

const sheet = """
  cell 3 2
  strokes low high

  draw a   o   s   aa     ss
       ... .#. .#. ...... .####.
       .#. ... .#. .####. .####.

  form - low a   s   ss
             ... .#. .####.
             .## .## .#####

  form - high o   s
              .## .##
              ... .#.

  form low - a   o   s   ss
             ... .#. .#. .####.
             ##. #.. ##. #####.

  form low low a   s   ss
               ... .#. .####.
               ### ### ######

  form low high o
                .##
                #..

  form high - a   s
              #.. ##.
              .#. .#.

  form high low s
                ##.
                .##
  """

fn with_strokes(names: Str) -> Text { sheet.replace("strokes low high", "strokes {names}") }

fn with_block(heading: Str, dots: Str = "...") -> Text { "{sheet}\n\n{heading}\n{dots}\n{dots}" }

test "each mistake, alone, refuses the sheet" {
  _ = ligatron.parse_font(sheet)
  expect ligatron.parse_font(with_strokes("low high low")) fails FontError.stroke_listed_twice(
    "low"
  )
  expect ligatron.parse_font(with_block("form - mid a")) fails FontError.unlisted_stroke("a", "mid")
  expect ligatron.parse_font(with_block("form - - a")) fails FontError.form_lacks_stroke("a")
  expect ligatron.parse_font(with_block("form low - z")) fails FontError.form_lacks_shape("z")
  expect ligatron.parse_font(
    with_block("form low - so", "......")
  ) fails FontError.form_lacks_shape("so")
  expect ligatron.parse_font(with_block("form low - a")) fails FontError.form_drawn_twice(
    "a",
    "low",
    none,
  )
  expect ligatron.parse_font(with_block("form high low o")) fails FontError.form_lacks_ending(
    "o",
    "high",
  )
}
