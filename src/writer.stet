// The writer, which queues writes, and changes the memory by one word in each cycle that it gets.

part proofs/writer

import ./font { Font }
import ./memory { Memory, Place }
import ./screen { Cycle, Screen }
import ./tiles { Tile, space }
import ./words { Link, Word, is_valid, stored, words_of }
import ./writes { Write, WriteError }

// A write waits as it was given, unless it's a text. That waits as tiles, since checking it has
// already looked up each letter.
type Change = tiles(Place, List<Tile>) | as_given(Write)

// order keeps writes for the same cycle in the order that they were given.
data Job { due: Cycle, order: Int, change: Change }

internal type Writer {
  jobs: Heap<Job> = Heap(),
  next_order: Int = 0,

  // How many letters of the first job have been written.
  progress: Size = 0,

  // For claims: the jobs, in the order that they should land.
  queue: ProofOnly<List<Job>> = proof_only([]),
}
  claim is_permutation(@jobs.items(), @queue) and is_heap(@jobs.items(), is_earlier)
  claim is_in_order(@queue)
  claim every job in @queue { job.order < @next_order and job.words().size > 0 }
  claim @progress == 0 or (@queue.first() is some(job) and @progress < job.words().size)

internal fn Writer.new() -> Writer {
  claim result.words() == [] and result.has_begun_by(0)

  Writer {}
}

// Queues a write, or refuses it and changes nothing. A text that has been begun stays the first
// job, since it was due before now and nothing can be added for then.
internal fn Writer.add(edit self, due: Int, write: Write, now: Cycle, screen: Screen, font: Font) {
  proved require @has_begun_by(now)
  claim @has_begun_by(now)
  claim if fails { identical(self, old self) }
  claim succeeds
    == (due >= now and screen.line_gap + screen.blank_lines > 0 and is_valid(write, screen, font))

  // Its words go after all that are due no later, and before the rest.
  claim if succeeds {
    @words()
      == (old self).words().filter(word => word.due <= due)
        + words_of(due, write, font)
        + (old self).words().filter(word => word.due > due)
  }

  if due < now { fail WriteError.in_the_past(due) }
  if screen.line_gap == 0 and screen.blank_lines == 0 { fail WriteError.no_free_cycles }
  write.check_fit(screen, font.cell)
  change: Change = if write is :text(place, text) {
    :tiles(place, tiles_of(text, font))
  } else {
    :as_given(write)
  }

  spec at = place_for(@queue, due)
  proof queue_splits_words(@queue, @progress, due)
  if change is :tiles(_, []) { return }

  job = Job { due, order: @next_order, change }
  prove job.words() == words_of(due, write, font)
  proof insertion_keeps_order(@queue, job)
  @queue = proof_only(@queue[..at] + [job] + @queue[at..])
  @jobs.push(job, is_earlier)
  @next_order += 1
}

internal fn Writer.pending(self) -> Size {
  claim (result == 0) == (@words() == [])

  proof first_job_has_first_words(@queue)
  @jobs.size
}

// The first cycle that the writer wants. It may have passed.
internal fn Writer.next_due(self) -> Cycle? {
  claim result == @words().first()?.due

  proof first_job_has_first_words(@queue)
  @jobs.peek()?.due
}

// Lands the first word that's waiting. The caller decides when, by asking next_due.
internal fn Writer.land_word(edit self, edit memory: Memory) {
  spec word = (old self).words()[0]

  proved require @words() != []
  claim memory == stored(old memory, word.store) and @words() == (old self).words()[1..]
  claim @has_begun_by(word.due)

  proof root_is_first(@jobs.items(), @queue)
  proof first_job_has_first_words(@queue)
  job = @jobs.peek() else panic("a word is waiting")
  match job.change {
    :tiles(place, tiles) => {
      memory.rows[place.row].letters[place.column + @progress] = tiles[@progress]
      @progress += 1
      if @progress < tiles.size { return }
    }
    :as_given(:link(row, next)) => memory.rows[row].next = next
    :as_given(:cursor(place)) => memory.cursor = place
    :as_given(:scroll(scroll)) => memory.scroll = scroll
    :as_given(:plain_span(span)) => memory.span = span
    :as_given(:text(_, _)) => panic("a text waits as tiles")
  }

  @progress = 0
  @jobs.pop(is_earlier)
  @queue = proof_only(@queue[1..])
}

// Comparing two tuples would be slower, and the heap does this many times for each write.
fn is_earlier(a: Job, b: Job) -> Bool {
  if a.due != b.due { a.due < b.due } else { a.order < b.order }
}

fn tiles_of(text: Str, font: Font) -> List<Tile> fails WriteError {
  claim succeeds == every letter in text.chars.remaining() { font.has_glyph(letter) }
  claim if succeeds { font.are_tiles_of(result, text.chars.remaining()) }

  var tiles = List<Tile>()
  for letter in text.char_list() { tiles.push(font.tile_of(letter) else fail :no_glyph(letter)) }

  tiles
}

// The claims above use these definitions, which are never compiled.

// The words that have yet to land, in the order that they will.
internal spec fn Writer.words(self) -> List<Word> {
  all_words = words_in(@queue)
  all_words[min(@progress, all_words.size)..]
}

// Whether a text that's partly written was due by this cycle.
internal spec fn Writer.has_begun_by(self, now: Int) -> Bool {
  @progress == 0 or (@queue.first() is some(job) and job.due <= now)
}

spec fn words_in(jobs: [Job]) -> List<Word> { jobs.flat_map(job => job.words()) }

spec fn Job.words(self) -> List<Word> {
  claim every word in result { word.due == @due }

  due = @due
  match @change {
    :tiles(place, tiles) => range_list(0, tiles.size).map(at => Word {
      due,
      store: :letter(place.row, place.column + at, tiles.get(at) else space),
    })
    :as_given(:link(row, next)) => [Word { due, store: :link(Link { row, next }) }]
    :as_given(:cursor(place)) => [Word { due, store: :cursor(place) }]
    :as_given(:scroll(scroll)) => [Word { due, store: :scroll(scroll) }]
    :as_given(:plain_span(span)) => [Word { due, store: :plain_span(span) }]
    :as_given(:text(_, _)) => []
  }
}

spec fn is_in_order(jobs: [Job]) -> Bool {
  every j, later in jobs {
    every i in 0..j {
      jobs[i].due < later.due or (jobs[i].due == later.due and jobs[i].order < later.order)
    }
  }
}
