// Why the heap gives the writer its jobs in the order of its queue.

part of writer

// How many jobs at the front of a queue are due no later than this.
spec fn place_for(queue: [Job], due: Int) -> Int {
  claim 0 <= result <= queue.size
  claim every job in queue[..result] { job.due <= due }
  claim if is_in_order(queue) {
    every job in queue[result..] { job.due > due }
  }

  queue.find_where(job => job.due > due) else queue.size
}

proof fn root_is_first(heap: [Job], queue: [Job]) {
  require is_permutation(heap, queue), is_heap(heap, is_earlier), is_in_order(queue)
  claim heap.size == queue.size and heap.first() == queue.first()
}

proof fn first_job_has_first_words(queue: [Job]) {
  claim if queue.first() is some(job) { words_in(queue) == job.words() + words_in(queue[1..]) }
}

proof fn insertion_keeps_order(queue: [Job], job: Job) {
  spec at = place_for(queue, job.due)
  spec longer = queue[..at] + [job] + queue[at..]

  require is_in_order(queue), every earlier in queue { earlier.order < job.order }

  claim is_in_order(longer) and is_permutation(queue + [job], longer)
  claim words_in(longer) == words_in(queue[..at]) + job.words() + words_in(queue[at..])
}

// The words that are due by a cycle are those of the jobs that are, and come first.
proof fn queue_splits_words(queue: [Job], progress: Size, due: Int) {
  spec at = place_for(queue, due)
  spec early = words_in(queue[..at])
  spec late = words_in(queue[at..])

  require is_in_order(queue)
  require progress == 0
    or (queue.first() is some(job) and job.due <= due and progress < job.words().size)

  claim progress <= early.size and words_in(queue) == early + late
  claim words_in(queue)[progress..].filter(word => word.due <= due) == early[progress..]
  claim words_in(queue)[progress..].filter(word => word.due > due) == late

  first_job_has_first_words(queue[..at])
  prove queue == queue[..at] + queue[at..]
  prove every word in early { word.due <= due }
  prove every word in late { word.due > due }
  prove words_in(queue)[progress..] == early[progress..] + late
  prove early[progress..].filter(word => word.due <= due) == early[progress..]
  prove late.filter(word => word.due <= due) == []
  prove early[progress..].filter(word => word.due > due) == []
  prove late.filter(word => word.due > due) == late
}
