import futex/sync { Call, Layout, Reply, RwLock }
import ./stage { Stage, ann, bob, cat, dan, eve, with_rwlock, with_rwlocks }

// This is more steps than any call takes to reply or sleep.
const all_steps = 16

// Bob waits to write by tick 50, and Cat and Dan sleep behind him.
fn readers_behind_bob() -> (Stage, RwLock) {
  var (stage, lock) = with_rwlock(ann_is: :reading)
  expect stage.call(bob, :write_lock_until(lock, 50)) is none
  for thread in [cat, dan] { expect stage.call(thread, :read_lock(lock)) is none }
  (stage, lock)
}

fn expect_readers_get_in(edit stage: Stage, lock: RwLock) {
  for thread in [cat, dan] { expect stage.carry_on(thread) == :done }
  for thread in [ann, cat, dan] { expect stage.call(thread, :release(lock)) == :done }
  expect stage.kernel.take_counts().recovered_locks == 0
  for _ in 0..1000 {
    expect stage.call(ann, :read_lock(lock)) == :done and stage.call(ann, :release(lock)) == :done
  }

  expect stage.call(ann, :try_write_lock(lock)) == :done
  expect stage.kernel.counts.kernel_entries() == 0
}

test "readers get in when the writer ahead of them gives up" {
  var (stage, lock) = readers_behind_bob()
  stage.kernel.advance_to(50)
  expect stage.carry_on(bob) == :timed_out
  expect_readers_get_in(edit stage, lock)
}

test "readers get in when the writer ahead of them is killed, asleep or as it gives up" {
  var (stage, lock) = readers_behind_bob()
  if each(false, true) {
    stage.kernel.advance_to(50)
    steps = each(0..=all_steps)
    reply = stage.carry_on(bob, at_most: steps)
    expect steps < all_steps or reply == :timed_out
  }

  stage.kill(bob)
  expect_readers_get_in(edit stage, lock)
}

test "a writer gets the lock when its last reader dies, and isn't told" {
  var (stage, lock) = with_rwlock(ann_is: :reading)
  expect stage.call(bob, :read_lock(lock)) == :done and stage.call(cat, :write_lock(lock)) is none
  expect stage.kernel.interrupt(cat) and stage.carry_on(cat) is none
  stage.kill(ann)
  expect stage.carry_on(cat) is none
  stage.kill(bob)
  expect stage.carry_on(cat) == :done and stage.kernel.counts.recovered_locks == 2
  stage.kernel.restart(ann)
  expect stage.call(ann, :release(lock)) == :not_owner
}

test "every taker is told of a dead writer, until a writer that was told releases the lock" {
  var (stage, lock) = with_rwlock(ann_is: :writing)
  for thread in [bob, cat] { expect stage.call(thread, :read_lock(lock)) is none }
  stage.kill(ann)
  for thread in [bob, cat] { expect stage.carry_on(thread) == :owner_died }
  for thread in [bob, cat] { expect stage.call(thread, :release(lock)) == :done }
  expect stage.call(dan, :read_lock(lock)) == :owner_died
  expect stage.call(dan, :release(lock)) == :done
  expect stage.call(bob, :write_lock(lock)) == :owner_died
  stage.kill(bob)
  expect stage.call(cat, :write_lock(lock)) == :owner_died
  expect stage.call(cat, :release(lock)) == :done
  expect stage.call(dan, :read_lock(lock)) == :done and stage.kernel.counts.recovered_locks == 2
}

test "a notified waiter that's killed passes on its holds and its notification" {
  var layout = Layout.new()
  (a, b, mutex) = (layout.rwlock(), layout.rwlock(), layout.mutex())
  condvar = layout.condvar(mutex, each(:requeue, :wake))
  var stage = Stage.new(layout)
  expect stage.call(ann, :read_lock(a)) == :done and stage.call(ann, :write_lock(b)) == :done
  for thread in [ann, bob] {
    expect stage.call(thread, :lock(mutex)) == :done and stage.call(thread, :wait(condvar)) is none
  }

  expect stage.call(cat, :write_lock(a)) is none and stage.call(dan, :read_lock(b)) is none
  expect stage.call(eve, :notify_one(condvar)) == :done
  stage.kill(ann)
  expect stage.carry_on(bob) == :done and stage.carry_on(cat) == :done
  expect stage.carry_on(dan) == :owner_died
}

test "a thread loses its holds at any step of another object's calls" {
  var layout = Layout.new()
  (a, b, mutex, barrier) = (layout.rwlock(), layout.rwlock(), layout.mutex(), layout.barrier(2))
  condvar = layout.condvar(mutex)
  var stage = Stage.new(layout)
  expect stage.call(ann, :read_lock(a)) == :done and stage.call(ann, :write_lock(b)) == :done
  expect stage.call(bob, :write_lock(a)) is none and stage.call(cat, :read_lock(b)) is none
  expect stage.call(dan, :arrive(barrier)) is none

  calls: List<Call> = [:arrive(barrier), :lock(mutex), :notify_all(condvar), :wait(condvar)]
  (last, steps) = (each(0..calls.size), each(1..=all_steps))
  for call in calls[..last] { expect stage.call(ann, call) is not none }
  reply = stage.call(ann, calls[last], at_most: steps)
  expect steps < all_steps
    or if calls[last] is :wait(_) { stage.is_asleep(ann) } else { reply is not none }
  had_mutex = mutex.owner(stage.kernel) == ann
  stage.kill(ann)
  expect stage.carry_on(bob) == :done and stage.carry_on(cat) == :owner_died
  expect stage.carry_on(dan) == :done and stage.kernel.counts.recovered_locks == 2 + Int(had_mutex)
  expect stage.call(dan, :try_lock(mutex)) == if had_mutex { :owner_died } else { :done }
}

test "a thread may hold eight locks, and its death frees them all" {
  var (stage, locks) = with_rwlocks(9)
  for at, lock in locks[..8] {
    expect stage.call(ann, if at < 4 { :read_lock(lock) } else { :write_lock(lock) }) == :done
  }

  (ninth, before) = (locks[8], stage.kernel)
  for lock in locks {
    refusal = if lock == ninth { Reply.too_many_locks } else { :already_owner }
    expect stage.call(ann, :read_lock(lock)) == refusal
    expect stage.call(ann, :write_lock(lock)) == refusal
  }

  expect stage.call(ann, :release(ninth)) == :not_owner and stage.kernel == before
  expect stage.call(bob, :write_lock(ninth)) == :done and stage.call(bob, :release(ninth)) == :done
  expect stage.call(ann, :release(locks[2])) == :done
  expect stage.call(ann, :read_lock_until(ninth, -1)) == :done
  stage.kill(ann)
  for at, lock in locks {
    expect stage.call(bob, :write_lock(lock)) == if 4 <= at < 8 { :owner_died } else { :done }
    expect stage.call(bob, :release(lock)) == :done
  }

  expect stage.kernel.counts.recovered_locks == 8
}

test "a reader that's killed at any step takes only its own hold with it" {
  var (stage, lock) = with_rwlock(ann_is: :reading)
  (call, steps) = (each(Call.read_lock(lock), :release(lock)), each(0..=all_steps))
  if call is :release(_) { expect stage.call(bob, :read_lock(lock)) == :done }
  reply = stage.call(bob, call, at_most: steps)
  expect steps < all_steps or reply == :done
  stage.kill(bob)
  expect stage.call(cat, :try_write_lock(lock)) == :busy
  expect stage.call(ann, :release(lock)) == :done
  expect stage.call(cat, :try_write_lock(lock)) == :done
}

test "a writer that's killed on its way to sleep keeps no reader out, and held nothing" {
  var (stage, lock) = with_rwlock(ann_is: :reading)
  steps = each(0..=all_steps)
  expect stage.call(bob, :write_lock(lock), at_most: steps) is none
  expect steps < all_steps or stage.kernel.state(bob) == :asleep
  stage.kill(bob)
  expect stage.call(cat, :try_read_lock(lock)) == :done
  expect stage.kernel.counts.recovered_locks == 0
}

test "a try succeeds once the writer ahead of it has died, at any step before it held the lock" {
  var (stage, lock) = with_rwlock(ann_is: :writing)
  stage.start(bob, :write_lock(lock))
  is_woken = each(false, true)
  if is_woken {
    expect stage.carry_on(bob) is none and stage.call(ann, :release(lock)) == :done
  }

  // It sleeps in its fourth step, and takes the lock in the fifth after its wakeup.
  expect stage.carry_on(bob, at_most: each(0..=4)) is none
  stage.kill(bob)
  if not is_woken { expect stage.call(ann, :release(lock)) == :done }
  expect stage.call(cat, :try_write_lock(lock)) == :done
}

test "a try stays behind the second waiting writer when the first is killed after its wakeup" {
  var (stage, lock) = with_rwlock(ann_is: :writing)
  for thread in [bob, cat] { expect stage.call(thread, :write_lock(lock)) is none }
  expect stage.call(ann, :release(lock)) == :done
  expect stage.call(dan, :try_write_lock(lock)) == :busy
  stage.kill(bob)
  expect stage.call(dan, :try_write_lock(lock)) == :busy
  expect stage.carry_on(cat) == :done and stage.call(cat, :release(lock)) == :done
  expect stage.call(dan, :try_write_lock(lock)) == :done
  expect stage.kernel.counts.recovered_locks == 0
}
