import system { FakeDisk, FakeEnv, FakeLog, FakeStdout }

with Console = FakeStdout.new(), Log = FakeLog.new()
with Env = FakeEnv { arguments: ["frames"], trusts_arguments: true }
with Fs, Disk, FileInfo, FileControl = FakeDisk.new()

test "the demo reports its one late row, and saves every frame" {
  expect main() == 0
  reports = Console.out.utf8_lossy().lines().filter(line => line.contains("late")).join("\n")
  expect reports
    == "frame 32, screen row 2 was late at cycle 67045: 0 cells of row 4 were fetched, and 0 shaped"

  expect Fs.files.size == 34
  expect Fs.files.get("frames/33.pbm") is some(file) and file.starts_with("P4\n90 44\n")
}
