// Circular, doubly linked lists of tasks. A ring is known by its first task.
//
// Each function is also told which tasks are in the ring, in order. Only proofs read that list.

import ./task { Task, TaskId, is_distinct, nobody }

part proofs/ring

pub type Members = ProofOnly<List<TaskId>>

// These tasks are linked in a circle, in this order.
pub spec fn is_ring(tasks: [Task], ids: [TaskId]) -> Bool {
  opaque

  claim if result {
    tasks.size <= nobody and is_distinct(ids) and every id in ids { id < tasks.size }
  }

  tasks.size <= nobody and is_distinct(ids) and every at in 0..ids.size {
    ids[at] < tasks.size
      and tasks[ids[at]].next == ids[if at == ids.size - 1 { 0 } else { at + 1 }]
      and tasks[ids[at]].previous == ids[if at == 0 { ids.size - 1 } else { at - 1 }]
  }
}

// The tasks that the links lead through, from `first` until they come back to it.
pub spec fn members(tasks: [Task], first: TaskId) -> [TaskId] {
  opaque

  claim first_of(result) == first

  if first == nobody { [] } else { follow(tasks, first, first, tasks.size) }
}

pub spec fn first_of(ids: [TaskId]) -> TaskId {
  if ids.size == 0 { nobody } else { ids[0] }
}

pub spec fn without(ids: [TaskId], id: TaskId) -> [TaskId] { ids.filter(other => other != id) }

// Nothing changed except the ring links of these tasks.
pub spec fn only_relinked(before: [Task], after: [Task], ids: [TaskId]) -> Bool {
  after.size == before.size and every id in 0..before.size {
    after[id] == Task { ..before[id], next: after[id].next, previous: after[id].previous }
      and (ids.has(id) or after[id] == before[id])
  }
}

pub fn previous(tasks: [Task], id: TaskId, ids: Members) -> TaskId {
  proved require is_ring(tasks, ids), ids.has(id)

  claim ids.has(result)

  tasks[id].previous
}

// Adds a task that's in no ring to the back of one, and returns the ring's first task.
pub fn push(edit tasks: [Task], first: TaskId, id: TaskId, ids: Members) -> TaskId {
  proved require is_ring(tasks, ids), first == first_of(ids), id < tasks.size, not ids.has(id)

  claim never panics
  claim is_ring(tasks, ids + [id]) and result == first_of(ids + [id])
  claim only_relinked(old tasks, tasks, ids + [id])

  if first == nobody {
    tasks[id].next = id
    tasks[id].previous = id
    return id
  }

  last = tasks[first].previous
  tasks[id].next = first
  tasks[id].previous = last
  tasks[last].next = id
  tasks[first].previous = id
  first
}

// Takes a task out of its ring, and returns the one that followed it, or nobody if it was alone.
pub fn remove(edit tasks: [Task], id: TaskId, ids: Members) -> TaskId {
  proved require is_ring(tasks, ids), ids.has(id)

  claim never panics
  claim is_ring(tasks, without(ids, id)) and only_relinked(old tasks, tasks, ids)
  claim (result == nobody) == (without(ids, id).size == 0)
  claim if id == ids[0] {
    without(ids, id) == ids[1..] and result == first_of(ids[1..])
  }

  spec at = ids.find(id) else 0
  proof removes_one(ids, at)
  next = tasks[id].next
  previous = tasks[id].previous
  if next == id { return nobody }
  tasks[previous].next = next
  tasks[next].previous = previous
  next
}

// Swaps what comes before two tasks. If they're in different rings, that puts b's at the back of
// a's. If they're in the same one, it splits that into one that starts at a and one at b.
pub fn splice(edit tasks: [Task], a: TaskId, b: TaskId, front: Members, back: Members) {
  spec were_apart = is_ring(old tasks, front)
    and is_ring(old tasks, back)
    and every id in front { not back.has(id) }

  proved require front.size > 0, back.size > 0, a == front[0], b == back[0]
  proved require were_apart or is_ring(tasks, front + back)

  claim never panics
  claim if were_apart { is_ring(tasks, front + back) }
  claim if is_ring(old tasks, front + back) {
    is_ring(tasks, front) and is_ring(tasks, back) and every id in front { not back.has(id) }
  }

  claim only_relinked(old tasks, tasks, front + back)

  before_a = tasks[a].previous
  before_b = tasks[b].previous
  tasks[before_a].next = b
  tasks[b].previous = before_a
  tasks[before_b].next = a
  tasks[a].previous = before_b
}
