// The deadlines of sleeping threads, in a heap. Each task records where its timer is, so that a
// sleep that ends early takes its timer with it.

import ./task { Task, TaskId, no_timer }

part proofs/timers

// Four children to a node make the heap half as deep as two would, and they sit side by side.
const fanout = 4

pub data Timer { deadline: Int, id: TaskId }

// The heap has room for every task, and the first `size` of its slots are in use.
pub type Timers { heap: List<Timer>, size: Size = 0 }

// Each timer and its task point at each other, and no timer is earlier than its parent.
pub spec fn Timers.is_valid(self, tasks: [Task]) -> Bool {
  opaque
  @fits(tasks)
    and (every at in 0..@size { @is_slot_linked(tasks, at) })
    and (every id in 0..tasks.size { @is_task_linked(tasks, id) })
    and every at in 1..@size { @heap[(at - 1) / fanout].deadline <= @heap[at].deadline }
}

pub spec fn Timers.deadline(self, tasks: [Task], id: Int) -> Int? {
  if 0 <= id < tasks.size and tasks[id].timer < @heap.size {
    @heap[tasks[id].timer].deadline
  } else {
    none
  }
}

pub spec fn only_timers_changed(before: [Task], after: [Task]) -> Bool {
  after.size == before.size
    and every id in 0..before.size { after[id] == Task { ..before[id], timer: after[id].timer } }
}

pub fn Timers.new(task_count: u32) -> Timers {
  claim result.is_empty_for(task_count)

  Timers { heap: List.filled(task_count, Timer { deadline: 0, id: 0 }) }
}

pub fn Timers.earliest(self) -> Timer? {
  if @size > 0 { @heap[0] } else { none }
}

pub fn Timers.start(edit self, edit tasks: [Task], timer: Timer) {
  require tasks[timer.id].timer == no_timer
  proved require @is_valid(tasks)

  claim never panics
  claim @is_valid(tasks) and only_timers_changed(old tasks, tasks)
  claim every id in 0..tasks.size {
    @deadline(tasks, id)
      == if id == timer.id { some(timer.deadline) } else { (old self).deadline(old tasks, id) }
  }

  proof has_room(self, tasks, timer.id)
  @size += 1
  @settle(edit tasks, @size - 1, timer)
}

// Does nothing if the task has no timer.
pub fn Timers.cancel(edit self, edit tasks: [Task], id: TaskId) {
  proved require @is_valid(tasks), id < tasks.size

  claim never panics
  claim @is_valid(tasks) and only_timers_changed(old tasks, tasks)
  claim every other in 0..tasks.size {
    @deadline(tasks, other)
      == if other == id { none } else { (old self).deadline(old tasks, other) }
  }

  gap = replace(edit tasks[id].timer, no_timer)
  if gap == no_timer { return }
  @size -= 1
  if gap < @size { @settle(edit tasks, gap, @heap[@size]) }
}

// A tie goes to the lower thread, so the order doesn't depend on the heap's history.
fn Timer.is_before(self, other: Timer) -> Bool {
  @deadline < other.deadline or (@deadline == other.deadline and @id < other.id)
}

// Moves a gap in the heap up or down to where a timer belongs, and puts the timer in it.
fn Timers.settle(edit self, edit tasks: [Task], start: Size, timer: Timer) {
  proved require @has_gap(tasks, start, timer.id)

  claim never panics
  claim terminates
  claim @is_valid(tasks) and only_timers_changed(old tasks, tasks)
  claim @deadline(tasks, timer.id) == timer.deadline
  claim @keeps_others(tasks, old self, old tasks, timer.id)

  var gap = start
  while gap > 0 {
    // The gap moves toward the root.
    invariant @has_gap(tasks, gap, timer.id) and only_timers_changed(old tasks, tasks)

    // No other timer is lost on the way.
    invariant @keeps_others(tasks, old self, old tasks, timer.id)

    parent = (gap - 1) / fanout
    if not timer.is_before(@heap[parent]) { break }
    @put(edit tasks, gap, @heap[parent])
    gap = parent
  }

  while @earliest_child(gap) is some(child) and @heap[child].is_before(timer) {
    invariant @has_gap(tasks, gap, timer.id) and only_timers_changed(old tasks, tasks)
    invariant gap == 0 or @heap[(gap - 1) / fanout].deadline <= timer.deadline
    decreases @size - gap

    @put(edit tasks, gap, @heap[child])
    gap = child
  }

  @put(edit tasks, gap, timer)
}

fn Timers.earliest_child(self, parent: Size) -> Size? {
  proved require parent < @size <= @heap.size

  claim (result is none) == (parent * fanout + 1 >= @size)
  claim if result is some(best) {
    parent < best < @size and (best - 1) / fanout == parent and every at in 1..@size {
      (at - 1) / fanout != parent or @heap[best].deadline <= @heap[at].deadline
    }
  }

  first = parent * fanout + 1
  if first >= @size { return none }
  var best = first
  for child in first + 1..min(first + fanout, @size) {
    if @heap[child].is_before(@heap[best]) { best = child }
  }

  best
}

fn Timers.put(edit self, edit tasks: [Task], at: Size, timer: Timer) {
  @heap[at] = timer
  tasks[timer.id].timer = u32(at)
}
