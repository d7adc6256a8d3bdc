// A hash table from a word to the threads that sleep on it, in the order that they came.
//
// Each word's sleepers form a ring, and a bucket chains only the first of each ring. So a crowd on
// one word doesn't slow down another word that shares its bucket.

import ./ring { first_of, is_ring, members, members_are, ring_is_kept, without }
import ./task { Task, TaskId, is_distinct, nobody }

part proofs/chains, proofs/queues

// 2^64 divided by the golden ratio, which spreads evenly spaced addresses over the buckets.
const hash_multiplier: u64 = 0x9e37_79b9_7f4a_7c15

pub type Queues { buckets: List<TaskId>, shift: Int } where 32 <= shift < 64

// Where a word's queue is in its bucket's chain. If it has no sleepers, `first` is nobody and the
// spot is the chain's end.
data Spot { word: ProofOnly<u32>, bucket: Size, before: TaskId, first: TaskId }

// The tasks in a word's queue, oldest first.
pub spec fn queue(tasks: [Task], word: u32) -> [TaskId] {
  opaque
  members(tasks, first_on(tasks, word))
}

pub spec fn is_queued(tasks: [Task], id: Int) -> Bool {
  0 <= id < tasks.size and queue(tasks, tasks[id].word).has(id)
}

// The table finds every word's first task, and that task's ring has only tasks on the same word.
pub spec fn Queues.is_valid(self, tasks: [Task]) -> Bool {
  opaque

  claim if result {
    every word: u32 {
      is_distinct(queue(tasks, word))
        and every id in queue(tasks, word) { id < tasks.size and tasks[id].word == word }
    }
  }

  @is_table(tasks) and every word: u32 { is_queue(tasks, word) }
}

// Nothing changed that queues don't own, and only these tasks have other neighbors or words.
pub spec fn only_requeued(before: [Task], after: [Task], ids: [TaskId]) -> Bool {
  after.size == before.size and every id in 0..before.size {
    after[id].state == before[id].state
      and after[id].timer == before[id].timer
      and after[id].first_lock == before[id].first_lock
      and after[id].announced_lock == before[id].announced_lock
      and (ids.has(id) or has_same_place(before[id], after[id]))
  }
}

pub spec fn has_same_place(before: Task, after: Task) -> Bool {
  after.word == before.word and after.next == before.next and after.previous == before.previous
}

// There's a bucket for each task, so chains stay short even if every task has a word to itself.
pub fn Queues.new(task_count: u32) -> Queues {
  claim result.is_empty()

  bits = Int((max(task_count, 2) - 1).bit_width())
  Queues { buckets: List.filled(1 << bits, nobody), shift: 64 - bits }
}

// Adds a task that's in no ring to the back of a word's queue.
pub fn Queues.push(edit self, edit tasks: [Task], word: u32, id: TaskId) {
  spec before = old tasks
  spec line = queue(old tasks, word)

  proved require @is_valid(tasks), id < tasks.size, not is_queued(tasks, id)

  claim never panics
  claim @is_valid(tasks) and only_requeued(before, tasks, line + [id])
  claim queue(tasks, word) == line + [id]
  claim every other: u32 { other == word or queue(tasks, other) == queue(before, other) }

  spot = @find(tasks, word)
  tasks[id].word = word
  _ = ring.push(edit tasks, spot.first, id, proof_only(line))
  proof table_is_kept(self, before, tasks)
  if spot.first == nobody { @set_first(edit tasks, spot, id) }
  proof queue_is(tasks, word, line + [id])
  proof others_are_kept(old self, before, self, tasks, word, word)
}

// Removes the task that has been in a word's queue the longest.
pub fn Queues.pop(edit self, edit tasks: [Task], word: u32) -> TaskId? {
  spec before = old tasks
  spec line = queue(old tasks, word)

  proved require @is_valid(tasks)

  claim never panics
  claim @is_valid(tasks) and only_requeued(before, tasks, line)
  claim result == line.first() and queue(tasks, word) == line[min(1, line.size)..]
  claim every other: u32 { other == word or queue(tasks, other) == queue(before, other) }

  proof queue_is_ring(self, tasks, word)
  spot = @find(tasks, word)
  if spot.first == nobody { return none }
  next = ring.remove(edit tasks, spot.first, proof_only(line))
  spec linked = tasks
  tasks[spot.first].left_others = next != nobody
  proof table_is_kept(self, before, tasks)
  @set_first(edit tasks, spot, next)
  proof ring_is_kept(linked, tasks, line[1..])
  proof queue_is(tasks, word, line[1..])
  proof others_are_kept(old self, before, self, tasks, word, word)
  spot.first
}

// Removes a task from anywhere in its queue.
pub fn Queues.remove(edit self, edit tasks: [Task], id: TaskId) {
  spec before = old tasks
  spec word = (old tasks)[id].word
  spec line = queue(old tasks, word)

  proved require @is_valid(tasks), is_queued(tasks, id)

  claim never panics
  claim @is_valid(tasks) and only_requeued(before, tasks, line)
  claim queue(tasks, word) == without(line, id)
  claim every other: u32 { other == word or queue(tasks, other) == queue(before, other) }

  next = ring.remove(edit tasks, id, proof_only(line))
  spec linked = tasks
  tasks[id].left_others = next != nobody
  proof table_is_kept(self, before, tasks)
  if tasks[id].is_first { @set_first(edit tasks, @find(tasks, tasks[id].word), next) }
  proof ring_is_kept(linked, tasks, without(line, id))
  proof queue_is(tasks, word, without(line, id))
  proof others_are_kept(old self, before, self, tasks, word, word)
}

// Moves up to `limit` tasks from the front of one word's queue to the back of another's, and
// returns how many it moved. They move as one run of the ring, so only the links at its ends
// change.
pub fn Queues.move(edit self, edit tasks: [Task], from: u32, to: u32, limit: Size) -> Size {
  spec before = old tasks
  spec line = queue(old tasks, from)
  spec ahead = queue(old tasks, to)

  proved require @is_valid(tasks)

  claim never panics
  claim terminates
  claim @is_valid(tasks) and only_requeued(before, tasks, line + ahead)
  claim result == if from == to { 0 } else { min(limit, line.size) }
  claim queue(tasks, from) == line[result..] and queue(tasks, to) == ahead + line[..result]
  claim every other: u32 {
    other == from or other == to or queue(tasks, other) == queue(before, other)
  }

  proof queue_is_ring(self, tasks, from)
  proof queue_is_ring(self, tasks, to)
  source = @find(tasks, from)
  if source.first == nobody or limit == 0 or from == to { return 0 }

  moved = @detach(edit tasks, source, to, limit)
  spec detached = tasks
  spec run = line[..moved]

  // The two words may share a bucket, so this can't be looked up until the source is in order.
  target = @find(tasks, to)
  proof ring_is_kept(before, tasks, ahead)
  if target.first == nobody {
    @set_first(edit tasks, target, source.first)
    proof ring_is_kept(detached, tasks, run)
  } else {
    ring.splice(edit tasks, target.first, source.first, proof_only(ahead), proof_only(run))
    proof table_is_kept(self, detached, tasks)
  }

  proof ring_is_kept(detached, tasks, line[moved..])
  proof queue_is(tasks, from, line[moved..])
  proof queue_is(tasks, to, ahead + run)
  proof others_are_kept(old self, before, self, tasks, from, to)
  moved
}

// Takes up to `limit` tasks off the front of a queue, as a ring of their own that's marked with
// another word, and returns how many it took.
fn Queues.detach(edit self, edit tasks: [Task], source: Spot, to: u32, limit: Size) -> Size {
  spec before = old tasks
  spec line = queue(old tasks, source.word)

  proved require @is_valid(tasks), @is_spot(tasks, source), source.first != nobody, limit > 0

  claim never panics
  claim terminates
  claim result == min(limit, line.size) and only_requeued(before, tasks, line)
  claim @is_table(tasks) and is_ring(tasks, line[..result]) and is_ring(tasks, line[result..])
  claim every id in line[..result] { tasks[id].word == to and not tasks[id].is_first }
  claim every id in line[result..] { tasks[id].word == source.word }
  claim every word: u32 {
    first_on(tasks, word)
      == if word == source.word { first_of(line[result..]) } else { first_on(before, word) }
  }

  proof queue_is_ring(self, tasks, source.word)

  // The table knows the queue by its first task's word, so that one is changed last.
  var rest = tasks[source.first].next, taken: Size = 1
  while taken < limit and rest != source.first {
    invariant 1 <= taken <= min(limit, line.size) and tasks.size == before.size
    invariant rest == line[if taken == line.size { 0 } else { taken }]
    invariant every id in 0..tasks.size {
      tasks[id] == if line[1..taken].has(id) { before[id].moved_to(to) } else { before[id] }
    }

    decreases line.size - taken

    tasks[rest] = tasks[rest].moved_to(to)
    rest = tasks[rest].next
    taken += 1
  }

  spec (run, left) = (line[..taken], line[taken..])
  prove run + left == line
  proof ring_is_kept(before, tasks, line)
  if rest == source.first {
    rest = nobody
  } else {
    ring.splice(edit tasks, source.first, rest, proof_only(run), proof_only(left))
  }

  spec split = tasks
  prove is_ring(split, run) and is_ring(split, left)
  proof table_is_kept(self, before, tasks)
  @set_first(edit tasks, source, rest)
  spec unchained = tasks
  tasks[source.first] = tasks[source.first].moved_to(to)
  proof table_is_kept(self, unchained, tasks)
  proof ring_is_kept(split, tasks, left)
  taken
}

fn bucket_of(word: u32, shift: Int) -> Size {
  require 32 <= shift < 64

  claim result < 1 << (64 - shift)

  Size((u64(word) *% hash_multiplier) >> shift)
}

fn Queues.find(self, tasks: [Task], word: u32) -> Spot {
  proved require @is_table(tasks)

  claim never panics
  claim terminates
  claim result.word == word and @is_spot(tasks, result)

  bucket = bucket_of(word, @shift)
  spec ids = @chain(tasks, bucket)
  spec var passed = 0
  prove @is_bucket(tasks, bucket, ids)
  var before = nobody, first = @buckets[bucket]
  while first != nobody and tasks[first].word != word {
    invariant 0 <= passed <= ids.size and first == first_of(ids[passed..])
    invariant every at in 0..passed { tasks[ids[at]].word != word }
    decreases ids.size - passed

    before = first
    first = tasks[first].next_queue
    spec passed += 1
  }

  Spot { word: proof_only(word), bucket, before, first }
}

// Puts a new first task at a spot in the chain. Nobody takes the queue out of the chain.
fn Queues.set_first(edit self, edit tasks: [Task], spot: Spot, id: TaskId) {
  proved require @is_table(tasks), @is_spot(tasks, spot)
  proved require id == nobody
    or (id < tasks.size and id != spot.first and tasks[id].word == spot.word)

  claim never panics
  claim @is_table(tasks) and only_requeued(old tasks, tasks, [])
  claim every word: u32 {
    first_on(tasks, word) == if word == spot.word { id } else { first_on(old tasks, word) }
  }

  claim every other in 0..tasks.size {
    tasks[other].is_first == (other == id or (other != spot.first and (old tasks)[other].is_first))
  }

  var rest = nobody
  if spot.first != nobody {
    rest = tasks[spot.first].next_queue
    tasks[spot.first].is_first = false
  }

  if id != nobody {
    tasks[id].is_first = true
    tasks[id].next_queue = rest
    rest = id
  }

  if spot.before == nobody {
    @buckets[spot.bucket] = rest
  } else {
    tasks[spot.before].next_queue = rest
  }

  proof first_is_replaced(old self, old tasks, self, tasks, spot, id)
}
