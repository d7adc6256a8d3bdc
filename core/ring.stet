// Circular, doubly linked lists of tasks. A ring is known by its first task.

import ./task { Task, TaskId, nobody }

// Adds a task that's in no ring to the back of one, and returns the ring's first task.
pub fn push(edit tasks: [Task], first: TaskId, id: TaskId) -> TaskId {
  if first == nobody {
    tasks[id].next = id
    tasks[id].previous = id
    return id
  }

  last = tasks[first].previous
  tasks[id].next = first
  tasks[id].previous = last
  tasks[last].next = id
  tasks[first].previous = id
  first
}

// Takes a task out of its ring, and returns the one that followed it, or nobody if it was alone.
pub fn remove(edit tasks: [Task], id: TaskId) -> TaskId {
  next = tasks[id].next
  previous = tasks[id].previous
  if next == id { return nobody }
  tasks[previous].next = next
  tasks[next].previous = previous
  next
}

// Swaps what comes before two tasks. If they're in different rings, that puts b's at the back of
// a's. If they're in the same one, it splits that into one that starts at a and one at b.
pub fn splice(edit tasks: [Task], a: TaskId, b: TaskId) {
  before_a = tasks[a].previous
  before_b = tasks[b].previous
  tasks[before_a].next = b
  tasks[b].previous = before_a
  tasks[before_b].next = a
  tasks[a].previous = before_b
}
