// Circular, doubly linked lists of tasks. A ring is known by its first task.

import ./task { Task, TaskId, nobody }

// Adds a task that's in no ring to the back of one, and returns the ring's first task.
pub fn push(edit tasks: [Task], first: TaskId, id: TaskId) -> TaskId {
  if first == nobody {
    tasks[id].next = id
    tasks[id].previous = id
    return id
  }

  last = tasks[first].previous
  tasks[id].next = first
  tasks[id].previous = last
  tasks[last].next = id
  tasks[first].previous = id
  first
}

// Takes a task out of its ring, and returns the one that followed it, or nobody if it was alone.
pub fn remove(edit tasks: [Task], id: TaskId) -> TaskId {
  next = tasks[id].next
  previous = tasks[id].previous
  if next == id { return nobody }
  tasks[previous].next = next
  tasks[next].previous = previous
  next
}
