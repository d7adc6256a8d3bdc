part of timers

spec fn Timers.fits(self, tasks: [Task]) -> Bool {
  @heap.size == tasks.size and @size <= tasks.size <= no_timer
}

spec fn Timers.is_slot_linked(self, tasks: [Task], at: Int) -> Bool {
  0 <= at < @heap.size and @heap[at].id < tasks.size and tasks[@heap[at].id].timer == at
}

spec fn Timers.is_task_linked(self, tasks: [Task], id: Int) -> Bool {
  0 <= id < tasks.size
    and (tasks[id].timer == no_timer
      or (tasks[id].timer < @size <= @heap.size and @heap[tasks[id].timer].id == id))
}

// The heap is valid, except that one slot is vacant and one task's timer is still to be placed.
spec fn Timers.has_gap(self, tasks: [Task], gap: Int, placing: Int) -> Bool {
  @fits(tasks)
    and 0 <= gap < @size
    and 0 <= placing < tasks.size
    and (every at in 0..@size {
      at == gap or (@is_slot_linked(tasks, at) and @heap[at].id != placing)
    })
    and (every id in 0..tasks.size {
      id == placing or (@is_task_linked(tasks, id) and tasks[id].timer != gap)
    })
    and (every at in 1..@size {
      at == gap
        or (at - 1) / fanout == gap
        or @heap[(at - 1) / fanout].deadline <= @heap[at].deadline
    })
    and every at in 1..@size {
      gap == 0
        or (at - 1) / fanout != gap
        or @heap[(gap - 1) / fanout].deadline <= @heap[at].deadline
    }
}

spec fn Timers.keeps_others(
  self,
  tasks: [Task],
  before: Timers,
  tasks_before: [Task],
  placing: Int,
) -> Bool {
  every id in 0..tasks.size {
    id == placing or @deadline(tasks, id) == before.deadline(tasks_before, id)
  }
}

pub spec fn Timers.is_empty_for(self, task_count: Int) -> Bool {
  @size == 0 and @heap.size == task_count
}

// A task that has no timer leaves a slot free, since no other task has two.
proof fn has_room(timers: Timers, tasks: [Task], id: TaskId) {
  require timers.is_valid(tasks), id < tasks.size, tasks[id].timer == no_timer
  claim timers.size < timers.heap.size

  pigeonhole_in_range(timers.heap[..timers.size], timer => Int(timer.id), 0, tasks.size)
}

// No timer is earlier than its parent, and every line of parents ends at the root.
proof fn root_is_earliest(timers: Timers, tasks: [Task], at: Int) {
  require timers.is_valid(tasks), 0 <= at < timers.size <= timers.heap.size
  claim timers.heap[0].deadline <= timers.heap[at].deadline

  if at > 0 { root_is_earliest(timers, tasks, (at - 1) / fanout) }
}

// What `earliest` returns is some task's deadline, and no task has an earlier one.
pub proof fn earliest_is_right(timers: Timers, tasks: [Task]) {
  require timers.is_valid(tasks)
  claim if timers.earliest() is some(first) { timers.deadline(tasks, first.id) == first.deadline }
  claim every id in 0..tasks.size {
    if timers.deadline(tasks, id) is some(time) {
      timers.earliest() is some(first) and first.deadline <= time
    }
  } by {
    // `earliest` returns the root.
    root_is_earliest(timers, tasks, tasks[id].timer)
  }
}

// Only the tasks' `timer` fields matter.
pub proof fn timers_are_kept(timers: Timers, before: [Task], after: [Task]) {
  require timers.is_valid(before), after.size == before.size
  require every id in 0..before.size { after[id].timer == before[id].timer }
  claim timers.is_valid(after)
}
