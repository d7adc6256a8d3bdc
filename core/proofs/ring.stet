part of ring

spec fn follow(tasks: [Task], id: TaskId, first: TaskId, steps: Int) -> [TaskId] {
  decreases steps
  claim result.size > 0 and result[0] == id

  if steps <= 0 or id >= tasks.size or tasks[id].next == first { return [id] }
  [id] + follow(tasks, tasks[id].next, first, steps - 1)
}

proof fn follows_the_rest(tasks: [Task], ids: [TaskId], at: Int, steps: Int) {
  require is_ring(tasks, ids), 0 <= at < ids.size, steps >= ids.size - at
  decreases ids.size - at
  claim follow(tasks, ids[at], ids[0], steps) == ids[at..]

  if at + 1 < ids.size { follows_the_rest(tasks, ids, at + 1, steps - 1) }
}

// A ring's first task and its links decide its members.
pub proof fn members_are(tasks: [Task], ids: [TaskId]) {
  require is_ring(tasks, ids)
  claim members(tasks, first_of(ids)) == ids and ids.size <= tasks.size

  pigeonhole_in_range(ids, id => Int(id), 0, tasks.size)
  if ids.size > 0 { follows_the_rest(tasks, ids, 0, tasks.size) }
}

// Only the members' links matter.
pub proof fn ring_is_kept(before: [Task], after: [Task], ids: [TaskId]) {
  require is_ring(before, ids), after.size == before.size
  require every id in ids {
    after[id].next == before[id].next and after[id].previous == before[id].previous
  }

  claim is_ring(after, ids)
}

pub proof fn removes_one(ids: [TaskId], at: Int) {
  require is_distinct(ids), 0 <= at < ids.size
  claim without(ids, ids[at]) == ids.without(at)
}
