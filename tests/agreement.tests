import random
import ./model { Model }
import ./samples { any_screen, any_typeface, any_write, display_of }

// Runs a random session on both consoles. Returns how many of its frames had a late row.
fn compare(seed: Int) -> Int {
  var rng = random.new(seed)
  face = any_typeface(edit rng)
  screen = any_screen(edit rng)
  var real = display_of(face, screen), plain = Model.new(face, screen), late_frames = 0
  for _ in 0..4 {
    // Some writes come in a burst, and some are for the next frame.
    period = real.frame_start(1)
    burst = rng.below(period)
    for _ in 0..rng.below(12) {
      at = real.now
        + if rng.chance(0.4) { burst } else if rng.chance(0.3) { 0 } else { rng.below(2 * period) }
      write = any_write(edit rng, screen, face.cell)
      if screen.line_gap == 0 and screen.blank_lines == 0 {
        expect real.write(at, write) fails :no_free_cycles
      } else {
        real.write(at, write)
        plain.write(at, write)
      }
    }

    frame = real.next_frame()
    expected = plain.next_frame()
    expect frame.late_rows == expected.late_rows
    expect frame.bitmap() == expected.bitmap
    late_frames += Int(not frame.late_rows.is_empty())
  }

  late_frames
}

test "every dot and every late row agrees with the plain console" (seed: u32) { _ = compare(seed) }

test "they agree on a fixed run of sessions, of which many have late rows and many don't" {
  set_time_limit(120s)
  var late_frames = 0
  for seed in 0..500 { late_frames += compare(seed) }
  expect 400 < late_frames < 1600
}
