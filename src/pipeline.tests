import ./memory { Row }
import ./sheet

// The letters a and b are the tiles 1 and 2, and their join is 3 and 4.
fn started(cursor: Place? = none) -> Pipeline {
  font = sheet.parse("cell 1 1\ndraw a b ab\n# # ##")
  var pipeline = Pipeline.new(font, 2)
  pipeline.start_frame(0, cursor, none, 4)
  pipeline
}

// The rows are shown in the order 0, 2, 1.
fn three_rows() -> Memory {
  Memory {
    rows: [
      Row { next: 2, letters: [2, 1] },
      Row { next: none, letters: [2, 2] },
      Row { next: 1, letters: [1, 2] },
    ],
  }
}

fn Pipeline.run_for(edit self, cycles: Int, has_memory: Bool = true) {
  @run(three_rows(), cycles, has_memory)
}

test "it follows the links, and never gets more than two rows ahead" {
  var pipeline = started()
  pipeline.run_for(99)
  expect pipeline.screen_row == 2 and pipeline.filling is none
  expect pipeline.arrive() == :ready
  pipeline.run_for(99)
  expect pipeline.buffer(0).cells == [2, 1] and pipeline.buffer(1).cells == [3, 4]

  pipeline.leave()
  expect pipeline.arrive() == :ready
  pipeline.run_for(99)
  pipeline.leave()
  expect pipeline.arrive() == :ready and pipeline.buffer(2).cells == [2, 2]
  pipeline.leave()
  expect pipeline.arrive() == :past_last_row
}

test "the cursor only splits joins in its own row" {
  var pipeline = started(Place { row: 2, column: 1 })
  pipeline.run_for(99)
  expect pipeline.buffer(0).cursor is none
  expect pipeline.buffer(1) == RowBuffer { cells: [1, 2], cursor: 1 }
}

// The cycles are: link; fetch b; settle b and fetch a; look at a; meet the end and settle a.
test "a row is late if it's one cycle short" {
  var short = started(), enough = started()
  short.run_for(4)
  enough.run_for(5)
  expect short.arrive() == :late(Progress { row: 0, fetched: 2, shaped: 1 })
  expect enough.arrive() == :ready
}

test "shaping goes on while the memory is taken" {
  var pipeline = started()
  pipeline.run_for(3)
  pipeline.run_for(2, has_memory: false)
  expect pipeline.arrive() == :ready
}

test "after two starved rows, it catches up by reading only their links" {
  var pipeline = started()
  pipeline.run_for(99, has_memory: false)
  expect pipeline.arrive() == :late(Progress { row: 0, fetched: 0, shaped: 0 })
  pipeline.leave()
  expect pipeline.arrive() == :late(Progress { row: none, fetched: 0, shaped: 0 })
  pipeline.run_for(2 + 4)
  pipeline.leave()
  expect pipeline.arrive() == :ready and pipeline.buffer(2).cells == [2, 2]
}
