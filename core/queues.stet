// A hash table from a word to the threads that sleep on it, in the order that they came.
//
// Each word's sleepers form a ring, and a bucket chains only the first of each ring. So a crowd on
// one word doesn't slow down another word that shares its bucket.

import ./ring
import ./task { Task, TaskId, nobody }

// 2^64 divided by the golden ratio, which spreads evenly spaced addresses over the buckets.
const hash_multiplier: u64 = 0x9e37_79b9_7f4a_7c15

pub type Queues { buckets: List<TaskId>, shift: Int } where 32 <= shift < 64

// Where a word's queue is in its bucket's chain. If it has no sleepers, `first` is nobody and the
// spot is the chain's end.
data Spot { bucket: Size, before: TaskId, first: TaskId }

// There's a bucket for each task, so chains stay short even if every task has a word to itself.
pub fn Queues.new(task_count: u32) -> Queues {
  bits = Int((max(task_count, 2) - 1).bit_width())
  Queues { buckets: List.filled(1 << bits, nobody), shift: 64 - bits }
}

// Adds a task that's in no ring to the back of a word's queue.
pub fn Queues.push(edit self, edit tasks: [Task], word: u32, id: TaskId) {
  spot = @find(tasks, word)
  tasks[id].word = word
  _ = ring.push(edit tasks, spot.first, id)
  if spot.first == nobody { @set_first(edit tasks, spot, id) }
}

// Removes the task that has been in a word's queue the longest.
pub fn Queues.pop(edit self, edit tasks: [Task], word: u32) -> TaskId? {
  spot = @find(tasks, word)
  if spot.first == nobody { return none }
  next = ring.remove(edit tasks, spot.first)
  tasks[spot.first].left_others = next != nobody
  @set_first(edit tasks, spot, next)
  spot.first
}

// Removes a task from anywhere in its queue.
pub fn Queues.remove(edit self, edit tasks: [Task], id: TaskId) {
  next = ring.remove(edit tasks, id)
  tasks[id].left_others = next != nobody
  if tasks[id].is_first { @set_first(edit tasks, @find(tasks, tasks[id].word), next) }
}

// Moves up to `limit` tasks from the front of one word's queue to the back of another's, and
// returns how many it moved. They move as one run of the ring, so the cost for each is a single
// store.
pub fn Queues.move(edit self, edit tasks: [Task], from: u32, to: u32, limit: Size) -> Size {
  source = @find(tasks, from)
  if source.first == nobody or limit == 0 or from == to { return 0 }

  var rest = source.first, moved: Size = 0
  loop {
    tasks[rest].word = to
    rest = tasks[rest].next
    moved += 1
    if moved == limit or rest == source.first { break }
  }

  if rest == source.first { rest = nobody } else { ring.splice(edit tasks, source.first, rest) }
  @set_first(edit tasks, source, rest)

  // The two words may share a bucket, so this can't be looked up until the source is in order.
  target = @find(tasks, to)
  if target.first == nobody {
    @set_first(edit tasks, target, source.first)
  } else {
    ring.splice(edit tasks, target.first, source.first)
  }

  moved
}

fn Queues.find(self, tasks: [Task], word: u32) -> Spot {
  bucket = Size((u64(word) *% hash_multiplier) >> @shift)
  var before = nobody, first = @buckets[bucket]
  while first != nobody and tasks[first].word != word {
    before = first
    first = tasks[first].next_queue
  }

  Spot { bucket, before, first }
}

// Puts a new first task at a spot in the chain. Nobody takes the queue out of the chain.
fn Queues.set_first(edit self, edit tasks: [Task], spot: Spot, id: TaskId) {
  var rest = nobody
  if spot.first != nobody {
    rest = tasks[spot.first].next_queue
    tasks[spot.first].is_first = false
  }

  if id != nobody {
    tasks[id].is_first = true
    tasks[id].next_queue = rest
    rest = id
  }

  if spot.before == nobody {
    @buckets[spot.bucket] = rest
  } else {
    tasks[spot.before].next_queue = rest
  }
}
