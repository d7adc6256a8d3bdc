import futex { Counts, Thread }
import futex/machine { Machine }
import futex/sync { Call, Layout, RwLock }
import ./stage { Way, ann, bob, cat, dan, with_rwlock }

fn every_way_to_ask(lock: RwLock) -> List<Call> {
  [
    :read_lock(lock),
    :try_read_lock(lock),
    :read_lock_until(lock, 0),
    :write_lock(lock),
    :try_write_lock(lock),
    :write_lock_until(lock, 0),
  ]
}

// Every thread takes the lock, works and releases it, 100 times. Also returns the ticks that took.
fn run_rounds(threads: u32, is_writer: Bool, seed: Int) -> (Counts, Int) {
  var layout = Layout.new()
  lock = layout.rwlock()
  ask: Call = if is_writer { :write_lock(lock) } else { :read_lock(lock) }
  calls: List<Call> = [ask, :work(20), :release(lock)]
  var machine = Machine.new(layout, threads, seed), made = List.filled(threads, 0)
  counts = machine.run(turn => {
    edit count = made[u32(turn.thread)]
    expect count == 0 or turn.reply == :done
    count += 1
    if count > 300 { none } else { calls[(count - 1) % 3] }
  })

  (counts, machine.kernel.now)
}

test "readers alone never enter the kernel, and nor does a lone writer" {
  (threads, is_writer) = each((16, false), (1, true))
  expect run_rounds(u32(threads), is_writer, seed: each(0..20)).0 == Counts {}
}

test "a reader takes as many steps in a crowd as it does alone" {
  expect run_rounds(200, is_writer: false, seed: 1).1 == 200 * run_rounds(1, false, seed: 1).1
}

test "readers and writers take turns" {
  var (stage, lock) = with_rwlock(ann_is: :reading)
  expect stage.call(bob, :read_lock(lock)) == :done
  expect stage.call(cat, :write_lock(lock)) is none
  expect stage.call(dan, :try_read_lock(lock)) == :busy
  expect stage.call(dan, :read_lock(lock)) is none
  expect stage.call(ann, :release(lock)) == :done
  expect stage.carry_on(cat) is none and stage.carry_on(dan) is none
  expect stage.call(bob, :release(lock)) == :done
  expect stage.carry_on(cat) == :done and stage.carry_on(dan) is none
  expect stage.call(cat, :release(lock)) == :done and stage.call(cat, :write_lock(lock)) is none
  expect stage.carry_on(dan) == :done and stage.carry_on(cat) is none
  expect stage.call(dan, :release(lock)) == :done and stage.carry_on(cat) == :done
}

test "a call that needn't wait succeeds, even after its deadline" {
  var (stage, lock) = with_rwlock(ann_is: each(Way.all))
  stage.kernel.advance_to(9)
  _ = stage.call(ann, :release(lock))
  expect stage.call(bob, each(every_way_to_ask(lock))) == :done
}

test "a thread that won't wait doesn't cost anyone a kernel entry" {
  is_writer = each(false, true)
  var (stage, lock) = with_rwlock(ann_is: if is_writer { :writing } else { :reading })
  expect stage.call(bob, :try_write_lock(lock)) == :busy
  expect stage.call(bob, :write_lock_until(lock, 0)) == :timed_out
  expect stage.call(cat, :try_read_lock(lock)) == if is_writer { :busy } else { :done }
  expect stage.call(dan, :read_lock_until(lock, 0)) == if is_writer { :timed_out } else { :done }
  for thread in [ann, cat, dan] { _ = stage.call(thread, :release(lock)) }
  expect stage.kernel.counts.kernel_entries() == 0
}

test "a timed call gives up at its deadline, and an interruption doesn't end it" {
  var (stage, lock) = with_rwlock(ann_is: :writing)
  expect stage.call(bob, each(:read_lock_until(lock, 5), :write_lock_until(lock, 5))) is none
  stage.kernel.advance_to(4)
  expect stage.kernel.interrupt(bob) and stage.carry_on(bob) is none
  stage.kernel.advance_to(5)
  expect stage.carry_on(bob) == :timed_out and stage.call(bob, :release(lock)) == :not_owner
  expect stage.kernel.counts.needless_wakeups == 0
}

test "a reader that later writers didn't wait for has given up" {
  var (stage, lock) = with_rwlock(ann_is: :writing)
  expect stage.call(bob, :read_lock_until(lock, 5)) is none
  stage.kernel.advance_to(5)
  _ = stage.call(ann, :release(lock))
  expect stage.call(cat, :write_lock(lock)) == :done and stage.call(cat, :release(lock)) == :done
  expect stage.carry_on(bob) == :timed_out
}

test "a reader that leaves doesn't cost one on its way to sleep another kernel entry" {
  var (stage, lock) = with_rwlock(ann_is: :reading)
  expect stage.call(bob, :read_lock(lock)) == :done and stage.call(cat, :write_lock(lock)) is none
  stage.start(dan, :read_lock(lock), steps: each(0..4))
  expect stage.call(bob, :release(lock)) == :done and stage.carry_on(dan) is none
  expect stage.kernel.counts.kernel_entries() == 2
}

test "a reader on its way to sleep gets in if the writer has gone, and gives up if it's late" {
  var (stage, lock) = with_rwlock(ann_is: :writing)
  stage.start(bob, :read_lock_until(lock, 5), steps: 2)
  (has_left, is_late) = each((true, false), (true, true), (false, true))
  if has_left { expect stage.call(ann, :release(lock)) == :done }
  if is_late { stage.kernel.advance_to(5) }
  expect stage.carry_on(bob) == if has_left { :done } else { :timed_out }
  if not has_left { expect stage.call(ann, :release(lock)) == :done }
  expect stage.would_reply(cat, :try_write_lock(lock)) == if has_left { :busy } else { :done }
  expect stage.kernel.counts == Counts { wait_calls: 1 }
}

test "a writer's wakeup is needless if readers were let in first" {
  var (stage, lock) = with_rwlock(ann_is: :writing)
  expect stage.call(bob, :write_lock(lock)) is none and stage.call(cat, :read_lock(lock)) is none
  _ = stage.call(ann, :release(lock))
  expect stage.carry_on(bob) is none and stage.carry_on(cat) == :done
  expect stage.kernel.counts.wakeups == 2 and stage.kernel.counts.needless_wakeups == 1
}

test "a mistaken call on a read-write lock changes nothing" {
  var (stage, lock) = with_rwlock(ann_is: each(Way.all))
  before = stage.kernel
  expect stage.call(bob, :release(lock)) == :not_owner
  for call in every_way_to_ask(lock) { expect stage.call(ann, call) == :already_owner }
  expect stage.kernel == before
}

test "a call that won't wait doesn't get ahead of a writer that has slept, or delay it" {
  var (stage, lock) = with_rwlock(ann_is: :writing)
  expect stage.call(bob, :write_lock(lock)) is none and stage.call(ann, :release(lock)) == :done
  expect stage.call(cat, :try_write_lock(lock)) == :busy
  expect stage.call(cat, :write_lock_until(lock, each(-1, 0))) == :timed_out
  expect stage.carry_on(bob) == :done and stage.kernel.counts.sleeps == 1
}

test "a try succeeds once the writer ahead of it has given up" {
  var (stage, lock) = with_rwlock(ann_is: each(Way.all))
  expect stage.call(bob, :write_lock_until(lock, 5)) is none
  stage.kernel.advance_to(5)
  expect stage.carry_on(bob) == :timed_out and stage.call(ann, :release(lock)) == :done
  expect stage.call(cat, :try_write_lock(lock)) == :done
}

test "a release or a downgrade takes five steps, or seven and a kernel entry if readers slept" {
  var (stage, lock) = with_rwlock(ann_is: :writing)
  (readers, steps, entries) = each((List<Thread>(), 5, 0), ([bob, cat].list(), 7, 1))
  for reader in readers { expect stage.call(reader, :read_lock(lock)) is none }
  _ = stage.kernel.take_counts()
  stage.start(ann, each(:release(lock), :downgrade(lock)), steps - 1)
  expect stage.step(ann) == :done and stage.kernel.counts.kernel_entries() == entries
  for reader in readers { expect stage.carry_on(reader, at_most: 1) == :done }
}
