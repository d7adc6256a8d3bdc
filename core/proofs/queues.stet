// Why a change to one or two queues leaves the rest alone.

part of queues

spec fn is_queue(tasks: [Task], word: u32) -> Bool {
  is_ring(tasks, queue(tasks, word))
    and every id in queue(tasks, word) { id < tasks.size and tasks[id].word == word }
}

proof fn queue_is_ring(queues: Queues, tasks: [Task], word: u32) {
  require queues.is_valid(tasks)
  claim queues.is_table(tasks) and is_queue(tasks, word)
  claim first_on(tasks, word) == first_of(queue(tasks, word))
}

pub proof fn first_is_queued(queues: Queues, tasks: [Task], id: TaskId) {
  require queues.is_valid(tasks), id < tasks.size
  claim if tasks[id].is_first { is_queued(tasks, id) }
}

proof fn queue_is(tasks: [Task], word: u32, ids: [TaskId]) {
  require is_ring(tasks, ids), first_on(tasks, word) == first_of(ids)
  require every id in ids { tasks[id].word == word }
  claim queue(tasks, word) == ids and is_queue(tasks, word)

  members_are(tasks, ids)
}

proof fn queue_is_kept(was: Queues, before: [Task], after: [Task], word: u32) {
  require was.is_valid(before), after.size == before.size
  require first_on(after, word) == first_on(before, word)
  require every id in queue(before, word) { has_same_place(before[id], after[id]) }
  claim queue(after, word) == queue(before, word) and is_queue(after, word)

  queue_is(after, word, queue(before, word))
}

proof fn others_are_kept(
  was: Queues,
  before: [Task],
  queues: Queues,
  after: [Task],
  a: u32,
  b: u32,
) {
  require was.is_valid(before), queues.is_table(after), after.size == before.size
  require is_queue(after, a), is_queue(after, b)
  require every word: u32 {
    word == a or word == b or first_on(after, word) == first_on(before, word)
  }

  require every id in 0..before.size {
    before[id].word == a
      or before[id].word == b
      or not is_queued(before, id)
      or has_same_place(before[id], after[id])
  }

  claim queues.is_valid(after)
  claim every word: u32 {
    word == a or word == b or queue(after, word) == queue(before, word)
  }

  prove every word: u32 {
    word == a or word == b or (queue(after, word) == queue(before, word) and is_queue(after, word))
  } by {
    queue_is_kept(was, before, after, word)
  }
}

// The queues don't depend on what they don't own, or on the links of tasks that aren't in them.
pub proof fn queues_are_kept(queues: Queues, before: [Task], after: [Task]) {
  require queues.is_valid(before), after.size == before.size
  require every id in 0..before.size {
    after[id].is_first == before[id].is_first
      and (not is_queued(before, id)
        or (has_same_place(before[id], after[id])
          and after[id].next_queue == before[id].next_queue))
  }

  claim queues.is_valid(after)
  claim every word: u32 { queue(after, word) == queue(before, word) }

  table_is_kept(queues, before, after)
  prove every word: u32 {
    queue(after, word) == queue(before, word) and is_queue(after, word)
  } by {
    queue_is_kept(queues, before, after, word)
  }
}
