// Shows some Spanish in the typeface of pampa.txt. The cursor walks through a join, the page
// scrolls, and then a burst of writes makes a row late. A last scene has some words in the cursive
// typeface of escolar.txt.
//
// It prints a frame of each scene. Given a folder, it also saves every frame there as a PBM file.

import io
import ligatron { Display, Frame, Place, Screen, Scroll }

const typeface: Str = embed "pampa.txt"
const cursive_typeface: Str = embed "escolar.txt"

const page: List<Text> = [
  "¡che, qué flor!",
  "un ñandú corre",
  "con su muffin:",
  "¿ya está listo?",
  "lluvia -> fin",
  "acto <-> efecto",
]

const cursive_page: List<Text> = [
  "la casa", "sol o luna", "lluvia suave", "cosas nuevas", "un sueño",
]

// The frames at which the scenes begin.
const cursor_scene = 1
const scroll_scene = 9
const burst_scene = 32

fn write_page(edit display: Display, at: Int) {
  for row, text in page { display.write(at, :text(Place { row, column: 0 }, text)) }
}

fn write_script(edit display: Display) {
  write_page(edit display, 0)

  for step in 0..7 {
    cursor = Place { row: 2, column: 7 + step }
    display.write(display.frame_start(cursor_scene + step), :cursor(cursor))
  }

  display.write(display.frame_start(scroll_scene - 1), :cursor(none))

  // Once a row has scrolled out dot by dot, the next one becomes the top.
  height = display.font.cell.height
  for dots in 0..=2 * height {
    scroll = Scroll { top: dots / height, down: dots % height }
    display.write(display.frame_start(scroll_scene + dots), :scroll(scroll))
  }

  // Writing the whole page takes the cycles in which the third row would have been fetched.
  write_page(edit display, display.line_start(burst_scene, height - 1))
}

// A display keeps its font, so this scene has one of its own.
fn cursive_frame() -> Frame {
  var display = Display.new(ligatron.parse_font(cursive_typeface), Screen { columns: 12, rows: 5 })
  for row, text in cursive_page { display.write(0, :text(Place { row, column: 0 }, text)) }
  display.next_frame()
}

table caption(frame: Int) -> Str? {
  0    => "joined letters"
  5    => "the cursor splits ffi, which leaves ff"
  14   => "scrolled up by five dots"
  32   => "the writer starves the fetch unit"
  else => none
}

table block(upper: Bool, lower: Bool) -> Str {
  false | false => " "
  true  | false => "▀"
  false | true  => "▄"
  true  | true  => "█"
}

// Prints two lines of dots in each line of text.
fn print_picture(frame: Frame) {
  for y in 0..frame.height by 2 {
    var line = ""
    for x in 0..frame.width {
      line.add(block(frame.is_lit(x, y), y + 1 < frame.height and frame.is_lit(x, y + 1)))
    }

    Console.print(line.trim_end())
  }
}

fn main() {
  folder = Env.args().first()
  if folder is some(path) { io.make_folders("{path}") }

  screen = Screen { columns: 15, rows: 4, extra_rows: 2, line_gap: 7 }
  var display = Display.new(ligatron.parse_font(typeface), screen)
  write_script(edit display)

  for number in 0..=burst_scene + 1 {
    frame = display.next_frame()
    if caption(number) is some(text) {
      Console.print("frame {number}: {text}")
      print_picture(frame)
    }

    for late in frame.late_rows { Console.print("{late}") }
    if folder is some(path) { io.save("{path}/{number.zero_pad(2)}.pbm", frame.pbm()) }
  }

  cursive = cursive_frame()
  Console.print("cursive: low and high strokes connect the letters")
  print_picture(cursive)
  if folder is some(path) { io.save("{path}/cursive.pbm", cursive.pbm()) }
}
