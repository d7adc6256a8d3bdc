import futex/sync { Layout, Mutex }
import ./stage { Stage, ann, bob, cat, dan }

fn held_by_ann() -> (Stage, Mutex) {
  var layout = Layout.new()
  mutex = layout.mutex()
  var stage = Stage.new(layout)
  expect stage.call(ann, :lock(mutex)) == :done
  (stage, mutex)
}

test "a mutex that nobody else wants never enters the kernel" {
  var (stage, mutex) = held_by_ann()
  expect mutex.owner(stage.kernel) == ann
  expect stage.call(ann, :unlock(mutex)) == :done
  expect stage.call(bob, :try_lock(mutex)) == :done and stage.call(bob, :unlock(mutex)) == :done
  expect stage.kernel.counts.kernel_entries() == 0
}

test "an unlock wakes one sleeper" {
  var (stage, mutex) = held_by_ann()
  expect stage.call(bob, :lock(mutex)) is none and stage.call(cat, :lock(mutex)) is none
  _ = stage.call(ann, :unlock(mutex))
  expect stage.carry_on(cat) is none and stage.carry_on(bob) == :done
  _ = stage.call(bob, :unlock(mutex))
  expect stage.carry_on(cat) == :done
  expect stage.kernel.counts.wakeups == 2 and stage.kernel.counts.needless_wakeups == 0
}

test "the last sleeper doesn't enter the kernel to wake nobody" {
  var (stage, mutex) = held_by_ann()
  _ = stage.call(bob, :lock(mutex))
  _ = stage.call(ann, :unlock(mutex))
  expect stage.carry_on(bob) == :done and stage.call(bob, :unlock(mutex)) == :done
  expect stage.kernel.counts.wait_calls == 1 and stage.kernel.counts.wake_calls == 1
}

test "a wakeup is needless if another thread gets in first" {
  var (stage, mutex) = held_by_ann()
  _ = stage.call(bob, :lock(mutex))
  _ = stage.call(ann, :unlock(mutex))
  expect stage.call(cat, :lock(mutex)) == :done and stage.carry_on(bob) is none
  expect stage.kernel.counts.needless_wakeups == 1
}

test "an interrupted thread goes back to waiting for the mutex" {
  var (stage, mutex) = held_by_ann()
  _ = stage.call(bob, :lock(mutex))
  expect stage.kernel.interrupt(bob) and stage.carry_on(bob) is none
  expect stage.kernel.counts.needless_wakeups == 0
}

test "a needless wakeup is counted once, though the thread is then interrupted" {
  var (stage, mutex) = held_by_ann()
  _ = stage.call(bob, :lock(mutex))
  _ = stage.call(ann, :unlock(mutex))
  _ = stage.call(cat, :lock(mutex))
  expect stage.carry_on(bob) is none and stage.kernel.interrupt(bob) and stage.carry_on(bob) is none
  expect stage.kernel.counts.needless_wakeups == 1
}

test "an interrupted thread owes no wakeup to those that it left behind" {
  var (stage, mutex) = held_by_ann()
  for thread in [bob, cat] { _ = stage.call(thread, :lock(mutex)) }
  _ = stage.kernel.interrupt(bob)
  _ = stage.call(ann, :unlock(mutex))
  for thread in [cat, bob] {
    expect stage.carry_on(thread) == :done and stage.call(thread, :unlock(mutex)) == :done
  }

  expect stage.kernel.counts.wake_calls == 1
}

test "a thread that won't wait doesn't cost anyone a kernel entry" {
  var (stage, mutex) = held_by_ann()
  expect stage.call(bob, :try_lock(mutex)) == :busy
  expect stage.call(bob, :lock_until(mutex, 0)) == :timed_out
  _ = stage.call(ann, :unlock(mutex))
  expect stage.kernel.counts.kernel_entries() == 0
}

test "a timed lock gives up at its deadline" {
  var (stage, mutex) = held_by_ann()
  expect stage.call(bob, :lock_until(mutex, 5)) is none
  stage.kernel.advance_to(5)
  expect stage.carry_on(bob) == :timed_out and mutex.owner(stage.kernel) == ann
}

test "a woken thread that loses the mutex can still give up, and passes its wakeup on" {
  var (stage, mutex) = held_by_ann()
  _ = stage.call(bob, :lock_until(mutex, 5))
  _ = stage.call(cat, :lock(mutex))
  _ = stage.call(ann, :unlock(mutex))
  _ = stage.call(dan, :lock(mutex))
  stage.kernel.advance_to(5)
  expect stage.carry_on(bob) == :timed_out
  _ = stage.call(dan, :unlock(mutex))
  expect stage.carry_on(cat) == :done
}

test "a mistaken call changes nothing" {
  var (stage, mutex) = held_by_ann()
  before = stage.kernel
  expect stage.call(bob, :unlock(mutex)) == :not_owner
  expect stage.call(ann, :lock(mutex)) == :already_owner
  expect stage.kernel == before
}

test "only the next thread to take a dead owner's mutex is told" {
  var (stage, mutex) = held_by_ann()
  _ = stage.call(bob, :lock(mutex))
  stage.kill(ann)
  expect stage.call(cat, each(:lock(mutex), :try_lock(mutex))) == :owner_died
  _ = stage.call(cat, :unlock(mutex))
  expect stage.carry_on(bob) == :done
}

test "a thread that dies after its calls have ended wakes nobody" {
  var (stage, mutex) = held_by_ann()
  _ = stage.call(ann, :unlock(mutex))
  _ = stage.call(bob, :lock(mutex))
  _ = stage.call(cat, :lock(mutex))
  if each(false, true) { expect stage.call(ann, :try_lock(mutex)) == :busy }
  stage.kill(ann)
  expect stage.kernel.state(cat) == :asleep
}
