import system { FakeDisk, FakeEnv, FakeLog, FakeStdout }

with Console = FakeStdout.new(), Log = FakeLog.new()
with Env = FakeEnv { arguments: ["frames"], trusts_arguments: true }
with Fs, Disk, FileInfo, FileControl = FakeDisk.new()

test "the demo reports its one late row, and saves every frame" {
  expect main() == 0
  reports = Console.out.utf8_lossy().lines().filter(line => line.contains("late")).join("\n")
  expect reports
    == "frame 32, screen row 2 was late at cycle 67045: 0 cells of row 4 were fetched, and 0 shaped"

  expect Fs.files.size == 35
  expect Fs.files.get("frames/33.pbm") is some(file) and file.starts_with("P4\n90 44\n")
  expect Fs.files.get("frames/cursive.pbm") == cursive_frame().pbm()
  expect Console.out.utf8_lossy().contains("\ncursive: ")
}

// The line of the picture on which a stroke crosses each gap between two cells, if any does.
fn crossings(frame: Frame, row: Int, letters: Int) -> List<Int?> {
  List.filled_by(letters - 1, gap => {
    x = 7 * (gap + 1)
    List
      .filled_by(10, y => frame.is_lit(x - 1, 10 * row + y) and frame.is_lit(x, 10 * row + y))
      .find(true)
  })
}

test "each cursive word is unbroken, with a high stroke after o and v and a low one elsewhere" {
  frame = cursive_frame()
  expect frame.late_rows.is_empty()
  for row, text in cursive_page {
    letters = text.char_list()
    for gap, line in crossings(frame, row, letters.size) {
      expected: Int? = match (letters[gap], letters[gap + 1]) {
        (' ', _) | (_, ' ') => none
        ('o' | 'v', _) => 4
        else => 8
      }

      expect line == expected
    }
  }
}
