// The queues, the timers and the ready ring share the task records. These lemmas say why a change
// to one of them leaves the others whole.

part of futex

spec fn are_links_valid(
  tasks: [Task],
  table: Queues,
  deadlines: Timers,
  first_ready: TaskId,
) -> Bool {
  table.is_valid(tasks)
    and deadlines.is_valid(tasks)
    and is_ring(tasks, members(tasks, first_ready))
}

proof fn ready_is_kept(before: [Task], after: [Task], first: TaskId) {
  spec line = members(before, first)

  require is_ring(before, line), after.size == before.size
  require every id in line {
    after[id].next == before[id].next and after[id].previous == before[id].previous
  }

  claim members(after, first) == line and is_ring(after, members(after, first))

  members_are(after, line)
}

// No link changed, except perhaps the unused ones of a task that's in no ring.
proof fn links_are_kept(before: Kernel, tasks: [Task]) {
  require tasks.size == before.tasks.size
  require every id, was in before.tasks {
    tasks[id].is_first == was.is_first
      and tasks[id].timer == was.timer
      and (was.state is :running | :dead
        or (queues.has_same_place(was, tasks[id]) and tasks[id].next_queue == was.next_queue))
  }

  claim are_links_valid(tasks, before.queues, before.timers, before.first_ready)
  claim members(tasks, before.first_ready) == before.ready()
  claim every word: u32 { queue(tasks, word) == queue(before.tasks, word) }

  queues_are_kept(before.queues, before.tasks, tasks)
  ready_is_kept(before.tasks, tasks, before.first_ready)
}
