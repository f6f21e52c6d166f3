// The writer, which queues writes, and changes the memory by one word in each cycle that it gets.

part proofs/writer

import ./font { Font }
import ./memory { Memory, Place, Scroll, Span }
import ./screen { Cycle, Screen }
import ./tiles { Tile, space }
import ./words { Link, Word, is_valid, stored, words_of }
import ./writes { Write, WriteError }

// A write that has been checked, with its text turned into tiles.
type Change =
  | letters(Place, List<Tile>)
  | link(Int, Int?)
  | cursor(Place?)
  | scroll(Scroll)
  | plain_span(Span?)

// order keeps writes for the same cycle in the order that they were given.
data Job { due: Cycle, order: Int, change: Change }

internal type Writer {
  jobs: Heap<Job> = Heap(),
  accepted: Int = 0,

  // How many letters of the first job have been written.
  progress: Size = 0,

  // For claims: the jobs, in the order that they should land.
  queue: ProofOnly<List<Job>> = proof_only([]),
}
  claim is_permutation(@jobs.items(), @queue) and is_heap(@jobs.items(), is_earlier)
  claim is_in_order(@queue)
  claim every job in @queue { job.order < @accepted and job.words().size > 0 }
  claim @progress == 0 or (@queue.first() is some(job) and @progress < job.words().size)

internal fn Writer.new() -> Writer {
  claim result.words() == [] and result.has_begun_by(0)

  Writer {}
}

// Queues a write, or refuses it and changes nothing. A text that has been begun stays the first
// job, since it was due before now and nothing can be added for then.
internal fn Writer.add(edit self, due: Int, write: Write, now: Cycle, screen: Screen, font: Font) {
  proved require @has_begun_by(now)
  claim @has_begun_by(now)
  claim if fails { identical(self, old self) }
  claim succeeds
    == (due >= now and screen.line_gap + screen.blank_lines > 0 and is_valid(write, screen, font))

  // Its words go after all that are due no later, and before the rest.
  claim if succeeds {
    @words()
      == (old self).words().filter(word => word.due <= due)
        + words_of(due, write, font)
        + (old self).words().filter(word => word.due > due)
  }

  if due < now { fail WriteError.in_the_past(due) }
  if screen.line_gap == 0 and screen.blank_lines == 0 { fail WriteError.no_free_cycles }
  change = checked(write, screen, font)
  spec at = place_for(@queue, due)
  proof queue_splits_words(@queue, @progress, due)
  if change is :letters(_, []) { return }

  job = Job { due, order: @accepted, change }
  proof insertion_keeps_order(@queue, job)
  @queue = proof_only(@queue[..at] + [job] + @queue[at..])
  @jobs.push(job, is_earlier)
  @accepted += 1
}

internal fn Writer.pending(self) -> Size {
  claim (result == 0) == (@words() == [])

  proof first_job_has_first_words(@queue)
  @jobs.size
}

// The first cycle that the writer wants. It may have passed.
internal fn Writer.next_due(self) -> Cycle? {
  claim result == @words().first()?.due

  proof first_job_has_first_words(@queue)
  @jobs.peek()?.due
}

// Offers the writer a cycle, and returns whether it took it.
internal fn Writer.step(edit self, edit memory: Memory, now: Cycle) -> Bool {
  claim result == ((old self).next_due() is some(due) and due <= now)
  claim result or identical(memory, old memory)

  // If the first word is due, it lands, and nothing else does.
  claim result == ((old self).words().first() is some(word) and word.due <= now)
  claim if result {
    memory == stored(old memory, (old self).words()[0].store)
      and @words() == (old self).words()[1..]
      and @has_begun_by(now)
  } else {
    identical(self, old self)
  }

  proof root_is_first(@jobs.items(), @queue)
  proof first_job_has_first_words(@queue)
  job = @jobs.peek() else return false
  if job.due > now { return false }

  match job.change {
    :letters(place, letters) => {
      memory.rows[place.row].letters[place.column + @progress] = letters[@progress]
      @progress += 1
      if @progress < letters.size { return true }
    }
    :link(row, next) => memory.rows[row].next = next
    :cursor(place) => memory.cursor = place
    :scroll(scroll) => memory.scroll = scroll
    :plain_span(span) => memory.span = span
  }

  @progress = 0
  @jobs.pop(is_earlier)
  @queue = proof_only(@queue[1..])
  true
}

fn is_earlier(a: Job, b: Job) -> Bool { (a.due, a.order) < (b.due, b.order) }

fn checked(write: Write, screen: Screen, font: Font) -> Change fails WriteError {
  claim succeeds == is_valid(write, screen, font)
  claim if succeeds {
    every due: Int { result.words(due) == words_of(due, write, font) }
  }

  match write {
    :text(place, text) => {
      check_cells(place, text.char_count(), screen)
      var letters = List<Tile>()
      for done, letter in text.char_list() {
        invariant font.are_tiles_of(letters, text.char_list()[..done])

        letters.push(font.tile_of(letter) else fail :no_glyph(letter))
      }

      :letters(place, letters)
    }
    :link(row, next) => {
      check_row(row, screen)
      if next is some(below) { check_row(below, screen) }
      :link(row, next)
    }
    :cursor(cursor) => {
      if cursor is some(place) { check_cells(place, 1, screen) }
      :cursor(cursor)
    }
    :scroll(scroll) => {
      check_row(scroll.top, screen)
      max_right = screen.extra_columns * font.cell.width
      if not (0 <= scroll.down < font.cell.height and 0 <= scroll.right <= max_right) {
        fail :scroll_out_of_range(scroll)
      }

      :scroll(scroll)
    }
    :plain_span(plain) => {
      if plain is some(span) {
        if span.cells < 1 { fail :span_too_short(span) }
        check_cells(Place { row: span.row, column: span.column }, span.cells, screen)
      }

      :plain_span(plain)
    }
  }
}

fn check_row(row: Int, screen: Screen) fails WriteError {
  if not (0 <= row < screen.memory_rows()) { fail :no_such_row(row) }
}

fn check_cells(first: Place, count: Int, screen: Screen) fails WriteError {
  require count >= 0

  check_row(first.row, screen)
  if not (0 <= first.column <= screen.row_length() - count) { fail :outside_row(first) }
}

// The claims above use these definitions, which are never compiled.

// The words that have yet to land, in the order that they will.
internal spec fn Writer.words(self) -> List<Word> {
  all_words = words_in(@queue)
  all_words[min(@progress, all_words.size)..]
}

// Whether a text that's partly written was due by this cycle.
internal spec fn Writer.has_begun_by(self, now: Int) -> Bool {
  @progress == 0 or (@queue.first() is some(job) and job.due <= now)
}

spec fn words_in(jobs: [Job]) -> List<Word> { jobs.flat_map(job => job.words()) }

spec fn Job.words(self) -> List<Word> { @change.words(@due) }

spec fn Change.words(self, due: Int) -> List<Word> {
  claim every word in result { word.due == due }

  match self {
    :letters(place, letters) => range_list(0, letters.size).map(at => Word {
      due,
      store: :letter(place.row, place.column + at, letters.get(at) else space),
    })
    :link(row, next) => [Word { due, store: :link(Link { row, next }) }]
    :cursor(place) => [Word { due, store: :cursor(place) }]
    :scroll(scroll) => [Word { due, store: :scroll(scroll) }]
    :plain_span(span) => [Word { due, store: :plain_span(span) }]
  }
}

spec fn is_in_order(jobs: [Job]) -> Bool {
  every j, later in jobs {
    every i in 0..j {
      jobs[i].due < later.due or (jobs[i].due == later.due and jobs[i].order < later.order)
    }
  }
}
