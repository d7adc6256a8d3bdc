// Why the buckets' chains lead to each word's first task.

part of queues

// The first task in a word's queue, found without the table.
spec fn first_on(tasks: [Task], word: u32) -> TaskId {
  opaque

  claim result == nobody
    or (result < tasks.size and tasks[result].is_first and tasks[result].word == word)
  claim if result == nobody and tasks.size <= nobody {
    every id in 0..tasks.size { not (tasks[id].is_first and tasks[id].word == word) }
  }

  id = tasks.find_where(task => task.is_first and task.word == word) else return nobody
  if id < nobody { u32(id) } else { nobody }
}

spec fn Queues.home(self, word: u32) -> Int {
  opaque
  bucket_of(word, @shift)
}

spec fn chain_from(tasks: [Task], id: TaskId, steps: Int) -> [TaskId] {
  decreases steps

  if steps <= 0 or id >= tasks.size { return [] }
  [id] + chain_from(tasks, tasks[id].next_queue, steps - 1)
}

spec fn Queues.chain(self, tasks: [Task], bucket: Int) -> [TaskId] {
  opaque
  chain_from(tasks, @buckets.get(bucket) else nobody, tasks.size)
}

spec fn is_chain(tasks: [Task], ids: [TaskId]) -> Bool {
  is_distinct(ids) and every at in 0..ids.size {
    ids[at] < tasks.size
      and tasks[ids[at]].next_queue == if at == ids.size - 1 { nobody } else { ids[at + 1] }
  }
}

// A bucket chains these tasks, which are just the first tasks of the words that hash to it.
spec fn Queues.is_bucket(self, tasks: [Task], bucket: Int, ids: [TaskId]) -> Bool {
  opaque
  tasks.size <= nobody
    and 0 <= bucket < @buckets.size
    and @buckets[bucket] == first_of(ids)
    and is_chain(tasks, ids)
    and every id in 0..tasks.size {
      ids.has(id) == (tasks[id].is_first and @home(tasks[id].word) == bucket)
    }
}

spec fn Queues.is_table(self, tasks: [Task]) -> Bool {
  opaque

  claim if result { tasks.size <= nobody and has_one_first_each(tasks) }

  tasks.size <= nobody
    and @buckets.size == 1 << (64 - @shift)
    and has_one_first_each(tasks)
    and every bucket in 0..@buckets.size { @is_bucket(tasks, bucket, @chain(tasks, bucket)) }
}

spec fn has_one_first_each(tasks: [Task]) -> Bool {
  every id in 0..tasks.size {
    not tasks[id].is_first or first_on(tasks, tasks[id].word) == id
  }
}

spec fn Queues.is_spot(self, tasks: [Task], spot: Spot) -> Bool {
  spot.bucket == @home(spot.word)
    and spot.bucket < @buckets.size
    and spot.first == first_on(tasks, spot.word)
    and if spot.before == nobody {
      @buckets[spot.bucket] == spot.first
    } else {
      spot.before < tasks.size
        and tasks[spot.before].is_first
        and @home(tasks[spot.before].word) == spot.bucket
        and tasks[spot.before].next_queue == spot.first
    }
}

pub spec fn Queues.is_empty(self) -> Bool {
  @buckets.size == 1 << (64 - @shift) and every first in @buckets { first == nobody }
}

proof fn follows_the_chain(tasks: [Task], ids: [TaskId], at: Int, steps: Int) {
  require tasks.size <= nobody, is_chain(tasks, ids), 0 <= at <= ids.size, steps >= ids.size - at
  decreases ids.size - at
  claim chain_from(tasks, first_of(ids[at..]), steps) == ids[at..]

  if at < ids.size { follows_the_chain(tasks, ids, at + 1, steps - 1) }
}

proof fn chain_is(queues: Queues, tasks: [Task], bucket: Int, ids: [TaskId]) {
  require queues.is_bucket(tasks, bucket, ids)
  claim queues.chain(tasks, bucket) == ids
    and queues.is_bucket(tasks, bucket, queues.chain(tasks, bucket))

  pigeonhole_in_range(ids, id => Int(id), 0, tasks.size)
  follows_the_chain(tasks, ids, 0, tasks.size)
}

// The table only depends on which tasks are first, and on those tasks' words and chain links.
proof fn table_is_kept(queues: Queues, before: [Task], after: [Task]) {
  require queues.is_table(before), after.size == before.size
  require every id in 0..before.size {
    after[id].is_first == before[id].is_first
      and (not before[id].is_first
        or (after[id].word == before[id].word and after[id].next_queue == before[id].next_queue))
  }

  claim queues.is_table(after)
  claim every word: u32 { first_on(after, word) == first_on(before, word) }

  prove every bucket in 0..queues.buckets.size {
    queues.is_bucket(after, bucket, queues.chain(after, bucket))
  } by {
    prove queues.is_bucket(before, bucket, queues.chain(before, bucket))
    chain_is(queues, after, bucket, queues.chain(before, bucket))
  }
}

// What `set_first` does to the links takes one task out of one chain, and puts another in its
// place.
proof fn first_is_replaced(
  was: Queues,
  before: [Task],
  queues: Queues,
  after: [Task],
  spot: Spot,
  id: TaskId,
) {
  spec rest = if spot.first < before.size { before[spot.first].next_queue } else { nobody }
  spec link = if id == nobody { rest } else { id }

  require was.is_table(before), was.is_spot(before, spot), after.size == before.size
  require id == nobody or (id < before.size and id != spot.first and before[id].word == spot.word)
  require queues.shift == was.shift
  require queues.buckets
    == if spot.before == nobody { was.buckets.with_item_at(spot.bucket, link) } else { was.buckets }
  require every other in 0..before.size {
    after[other].word == before[other].word
      and after[other].is_first == (other == id or (other != spot.first and before[other].is_first))
      and after[other].next_queue
        == if other == spot.before {
          link
        } else if other == id {
          rest
        } else {
          before[other].next_queue
        }
  }

  claim queues.is_table(after)
  claim every word: u32 {
    first_on(after, word) == if word == spot.word { id } else { first_on(before, word) }
  }

  prove every word: u32 { queues.home(word) == was.home(word) }
  prove every word: u32 {
    first_on(after, word) == if word == spot.word { id } else { first_on(before, word) }
  }

  ids = was.chain(before, spot.bucket)
  prove was.is_bucket(before, spot.bucket, ids)
  at = if spot.before == nobody { 0 } else { (ids.find(spot.before) else 0) + 1 }
  prove at <= ids.size and spot.first == first_of(ids[at..])
  prove not ids.has(id)
  tail = ids[min(at + 1, ids.size)..]
  prove rest == first_of(tail)
  changed = if id == nobody { ids[..at] + tail } else { ids[..at] + [id] + tail }
  prove is_chain(after, changed)
  prove every other in 0..after.size {
    changed.has(other) == (other == id or (other != spot.first and ids.has(other)))
  }

  chain_is(queues, after, spot.bucket, changed)
  prove every bucket in 0..queues.buckets.size {
    queues.is_bucket(after, bucket, queues.chain(after, bucket))
  } by {
    if bucket != spot.bucket {
      kept = was.chain(before, bucket)
      prove was.is_bucket(before, bucket, kept)
      prove not kept.has(id) and not kept.has(spot.before) and not kept.has(spot.first)
      chain_is(queues, after, bucket, kept)
    }
  }
}
