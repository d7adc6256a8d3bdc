// The deadlines of sleeping threads, in a heap. Each task records where its timer is, so that a
// sleep that ends early takes its timer with it.

import ./task { Task, TaskId, no_timer }

// Four children to a node make the heap half as deep as two would, and they sit side by side.
const fanout = 4

pub data Timer { deadline: Int, id: TaskId }

// The heap has room for every task, and the first `size` of its slots are in use.
pub type Timers { heap: List<Timer>, size: Size = 0 }

pub fn Timers.new(task_count: u32) -> Timers {
  Timers { heap: List.filled(task_count, Timer { deadline: 0, id: 0 }) }
}

pub fn Timers.earliest(self) -> Timer? {
  if @size > 0 { @heap[0] } else { none }
}

pub fn Timers.start(edit self, edit tasks: [Task], timer: Timer) {
  require tasks[timer.id].timer == no_timer

  @size += 1
  @settle(edit tasks, @size - 1, timer)
}

// Does nothing if the task has no timer.
pub fn Timers.cancel(edit self, edit tasks: [Task], id: TaskId) {
  gap = replace(edit tasks[id].timer, no_timer)
  if gap == no_timer { return }
  @size -= 1
  if gap < @size { @settle(edit tasks, gap, @heap[@size]) }
}

// A tie goes to the lower thread, so the order doesn't depend on the heap's history.
fn Timer.is_before(self, other: Timer) -> Bool {
  @deadline < other.deadline or (@deadline == other.deadline and @id < other.id)
}

// Moves a gap in the heap up or down to where a timer belongs, and puts the timer in it.
fn Timers.settle(edit self, edit tasks: [Task], start: Size, timer: Timer) {
  var gap = start
  while gap > 0 {
    parent = (gap - 1) / fanout
    if not timer.is_before(@heap[parent]) { break }
    @put(edit tasks, gap, @heap[parent])
    gap = parent
  }

  while @earliest_child(gap) is some(child) and @heap[child].is_before(timer) {
    @put(edit tasks, gap, @heap[child])
    gap = child
  }

  @put(edit tasks, gap, timer)
}

fn Timers.earliest_child(self, parent: Size) -> Size? {
  first = parent * fanout + 1
  if first >= @size { return none }
  var best = first
  for child in first + 1..min(first + fanout, @size) {
    if @heap[child].is_before(@heap[best]) { best = child }
  }

  best
}

fn Timers.put(edit self, edit tasks: [Task], at: Size, timer: Timer) {
  @heap[at] = timer
  tasks[timer.id].timer = u32(at)
}
