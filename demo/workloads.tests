test "a mutex costs nothing until it's contended" {
  expect locking(threads: 1, rounds: 100).kernel_entries() == 0
  expect locking(threads: 8, rounds: 100).kernel_entries() > 0
}

test "every dead owner's lock is recovered" { expect dying_owners(threads: 8).recovered_locks == 8 }

test "a barrier takes at most one kernel entry for each arrival" {
  expect phases(threads: 8, rounds: 50).kernel_entries() <= 8 * 50
}

test "requeueing at least halves the needless wakeups of a busy queue" {
  queue = Queue { workers: 16, batches: 20, batch_size: 16, notifies_all: true, delivery: :wake }
  (woken, moved) = (queue.run(), Queue { ..queue, delivery: :requeue }.run())
  expect moved.needless_wakeups * 2 < woken.needless_wakeups
  expect moved.kernel_entries() < woken.kernel_entries()
}

test "a broadcast for one job wakes most workers for nothing" {
  queue = Queue { workers: 16, batches: 20, batch_size: 1, notifies_all: true, delivery: :requeue }
  expect queue.run().needless_wakeups > 10 * 20
  expect Queue { ..queue, notifies_all: false }.run().needless_wakeups < 20
}

test "data that's mostly read costs less than half as much with a read-write lock" {
  entries = Guard.all.map(guard => mostly_reading(threads: 16, rounds: 100, guard).kernel_entries())
  expect 0 < entries[0] * 2 < entries[1]
}
