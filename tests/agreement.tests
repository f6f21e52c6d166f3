import ligatron { Display, Place, Scroll, Write }
import random
import ./model { Model, Timed }
import ./samples {
  any_place, any_screen, any_script, any_span, any_words, any_write, font_of, large_screen,
  large_typeface, with_any_forms,
}

// Runs a random session on both consoles. Returns how many of its frames had a late row.
fn compare(seed: Int, is_cursive: Bool, has_spans: Bool) -> Int {
  var rng = random.new(seed)
  face = any_script(edit rng, is_cursive)
  screen = any_screen(edit rng)
  var real = Display.new(font_of(face), screen), plain = Model.new(face, screen), late_frames = 0
  for _ in 0..4 {
    // Some writes come in a burst, and some are for the next frame.
    period = real.frame_start(1)
    burst = rng.below(period)
    for _ in 0..rng.below(12) {
      at = real.now
        + if rng.chance(0.4) { burst } else if rng.chance(0.3) { 0 } else { rng.below(2 * period) }
      write: Write = if has_spans and rng.chance(0.3) {
        :plain_span(if rng.chance(0.2) { none } else { any_span(edit rng, screen) })
      } else {
        any_write(edit rng, screen, face.cell)
      }

      if screen.line_gap == 0 and screen.blank_lines == 0 {
        expect real.write(at, write) fails :no_free_cycles
      } else {
        real.write(at, write)
        plain.write(at, write)
      }
    }

    frame = real.next_frame()
    expected = plain.next_frame()
    expect frame.late_rows == expected.late_rows
    expect frame.bitmap() == expected.bitmap
    late_frames += Int(not frame.late_rows.is_empty())
  }

  late_frames
}

test "every dot and every late row agrees with the plain console" (seed: u32) {
  _ = compare(seed, each(false, true), each(false, true))
}

test "they agree on a fixed run of sessions, of which many have late rows and many don't" {
  set_time_limit(120s)
  is_cursive = each(false, true)
  has_spans = each(false, true)
  var late_frames = 0
  for seed in 0..500 { late_frames += compare(seed, is_cursive, has_spans) }
  expect 400 < late_frames < 1600
}

// Runs a session at a real size on both consoles. A page is written and scrolled, and then comes a
// burst of hundreds of writes for a few cycles. Returns how many rows were late in each frame.
fn compare_large(seed: Int, is_cursive: Bool, has_spans: Bool) -> List<Size> {
  var rng = random.new(seed)
  var face = large_typeface(edit rng)
  if is_cursive { face = with_any_forms(edit rng, face) }
  screen = large_screen(edit rng)
  var real = Display.new(font_of(face), screen)
  var plain = Model.new(face, screen)
  var writes = List<Timed>()
  for row in 0..screen.memory_rows() {
    text = any_words(edit rng, face, screen.row_length())
    writes.push(Timed { at: 0, write: :text(Place { row, column: 0 }, text) })
  }

  for frame in 0..3 {
    right = rng.between(0, screen.extra_columns * face.cell.width)
    scroll = Scroll {
      top: rng.between(0, screen.extra_rows),
      down: rng.below(face.cell.height),
      right,
    }

    writes.push(Timed { at: real.frame_start(frame), write: :scroll(scroll) })
    writes.push(Timed { at: real.frame_start(frame), write: :cursor(any_place(edit rng, screen)) })
    if has_spans {
      span = any_span(edit rng, screen)
      writes.push(Timed { at: real.frame_start(frame), write: :plain_span(span) })
    }
  }

  burst = real.line_start(1, rng.below(real.height() / 2))
  for _ in 0..400 {
    place = Place { row: rng.below(screen.rows), column: rng.between(50, 60) }
    text = any_words(edit rng, face, rng.below(8))
    writes.push(Timed { at: burst + rng.below(3), write: :text(place, text) })
  }

  for _ in 0..10 {
    at = real.frame_start(2) + rng.below(real.frame_start(1))
    writes.push(Timed { at, write: any_write(edit rng, screen, face.cell) })
  }

  for timed in writes {
    real.write(timed.at, timed.write)
    plain.write(timed.at, timed.write)
  }

  var late_rows = List<Size>()
  for _ in 0..3 {
    frame = real.next_frame()
    expected = plain.next_frame()
    expect frame.late_rows == expected.late_rows
    expect frame.bitmap() == expected.bitmap
    late_rows.push(frame.late_rows.size)
  }

  late_rows
}

test "they agree at the size of a real typeface and terminal, with and without late rows" {
  set_time_limit(120s)
  is_cursive = each(false, true)
  has_spans = each(false, true)
  var whole_pages = 0, partly_late = 0
  for seed in 0..16 {
    late_rows = compare_large(seed, is_cursive, has_spans)
    whole_pages += Int(late_rows[0] == 0)
    partly_late += Int(0 < late_rows[1] < 20)
  }

  expect whole_pages >= 8 and partly_late >= 8
}
