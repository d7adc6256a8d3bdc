// Sets duties and roles by hand, as a user's own primitive would.

import futex { Address, Kernel, Role, Thread }
import random
import sim
import tasks
import futex/rwlock_words { door, rwlock_size, shut_with_sleepers }
import futex/sync { Call, Layout, RwLock }
import ./stage { Stage, ann, bob, cat, with_rwlock, with_rwlocks }

const word = Address(0)
const count = Address(1)
const elsewhere = Address(2)

fn sleep_counted(edit kernel: Kernel, thread: Thread, deadline: Int? = none) {
  _ = kernel.fetch_add(count, 1)
  expect kernel.wait(thread, word, 0, deadline) == :asleep
  kernel.set_duty(thread, :counted_sleep(word, count))
}

test "a waiting reader that timed out held nothing, though it has slept elsewhere since" {
  var layout = Layout.new()
  (lock, unrelated) = (layout.rwlock(), layout.words(1))
  var stage = Stage.new(layout)
  expect stage.call(bob, :read_lock(lock)) == :done and stage.call(cat, :write_lock(lock)) is none
  stage.kernel.store(door(lock.address), shut_with_sleepers)
  expect stage.kernel.wait(ann, door(lock.address), shut_with_sleepers, deadline: 10) == :asleep
  stage.kernel.set_role(ann, lock.address, :waiting_to_read)
  stage.kernel.advance_to(10)
  expect stage.kernel.resume()?.ending == :timed_out
  expect stage.kernel.wait(ann, unrelated, 0) == :asleep

  stage.kill(ann)
  expect stage.carry_on(cat) is none and stage.kernel.counts.recovered_locks == 0
  expect stage.call(bob, :release(lock)) == :done and stage.carry_on(cat) == :done
}

test "a counted sleeper that gave up passes nothing on, though it has slept elsewhere since" {
  var kernel = Kernel.new(threads: 2, words: 3)
  sleep_counted(edit kernel, ann, deadline: 10)
  sleep_counted(edit kernel, bob)
  if each(false, true) { kernel.advance_to(10) } else { _ = kernel.interrupt(ann) }
  expect kernel.resume()?.thread == ann and kernel.wait(ann, elsewhere, 0) == :asleep
  if each(false, true) {
    expect kernel.wake(elsewhere, 1) == 1 and kernel.resume()?.thread == ann
  }

  _ = kernel.kill(ann)
  expect kernel.load(count) == 1 and kernel.state(bob) == :asleep
}

test "a counted sleeper that was moved away and back passes its notification on" {
  var kernel = Kernel.new(threads: 2, words: 3)
  sleep_counted(edit kernel, ann)
  expect kernel.requeue(word, elsewhere, wake: 0, move: 1).moved == 1
  _ = kernel.fetch_sub(count, 1)
  sleep_counted(edit kernel, bob)
  expect kernel.requeue(elsewhere, word, wake: 0, move: 1).moved == 1

  _ = kernel.kill(ann)
  expect kernel.state(bob) == :ready(:woken) and kernel.load(count) == 0
}

test "a reader of one's own times out behind a writer, and enters once that has gone" {
  var (stage, lock) = with_rwlock(ann_is: :writing)
  expect stage.kernel.wait_to_read(bob, lock.address, deadline: 0) == :timed_out
  expect stage.call(ann, :release(lock)) == :done and stage.kernel.counts.kernel_entries() == 1
  expect stage.kernel.wait_to_read(bob, lock.address, deadline: 0) == :entered
  expect stage.kernel.counts.kernel_entries() == 2 and stage.kernel.counts.sleeps == 0
  stage.kernel.set_role(bob, lock.address, :reading)
  expect stage.call(cat, :try_write_lock(lock)) == :busy
  expect stage.call(bob, :release(lock)) == :done
  expect stage.call(cat, :try_write_lock(lock)) == :done
}

test "a duty that was set by hand outlasts a read, but not a barrier's last arrival" {
  var layout = Layout.new()
  (own, lock, barrier) = (layout.words(1), layout.rwlock(), layout.barrier(1))
  var stage = Stage.new(layout)
  stage.kernel.store(own, 5)
  stage.kernel.set_duty(ann, :uncount(own, 2))
  (call, left) = each((Call.read_lock(lock), 3), (Call.arrive(barrier), 5))
  expect stage.call(ann, call) is some(:done | :last_to_arrive)
  stage.kill(ann)
  expect stage.kernel.load(own) == left
}

// Ann reads the first eight of nine locks.
fn eight_of_nine() -> (Stage, List<RwLock>) {
  var (stage, locks) = with_rwlocks(9)
  for lock in locks[..8] { expect stage.call(ann, :read_lock(lock)) == :done }
  (stage, locks)
}

test "clearing a role in a ninth lock does nothing" {
  var (stage, locks) = eight_of_nine()
  before = stage.kernel
  stage.kernel.set_role(ann, locks[8].address, none)
  expect stage.kernel == before
  for lock in locks[..8] { expect stage.call(ann, :release(lock)) == :done }
}

test "setting a role in a ninth lock is a panic" {
  (stage, locks) = eight_of_nine()
  sim.allow_panics(1)
  expect tasks.isolated(() => {
    var kernel = copy stage.kernel
    kernel.set_role(ann, locks[8].address, :reading)
  }) fails tasks.StopReport { .. }
}

// Only a role in a ninth lock is refused, so that's the one call that this leaves out.
test "a thread's roles behave like a map of up to eight locks, however they're set and cleared" {
  locks = List.filled_by(12, number => Address(number * rwlock_size))
  choices: List<Role?> = [none, :reading, :writing, :waiting_to_read, :admitting(2)]
  var kernel = Kernel.new(threads: 1, words: 12 * rwlock_size), roles = Map<Address, Role>()
  var rng = random.new(each(0..3))
  for _ in 0..5000 {
    (lock, choice) = (locks[rng.below(locks.size)], choices[rng.below(choices.size)])
    if choice is some(role) {
      if roles.size == 8 and not roles.has(lock) { continue }
      roles[lock] = role
    } else {
      _ = roles.swap_remove(lock)
    }

    kernel.set_role(ann, lock, choice)
    expect kernel.has_room(ann) == (roles.size < 8)
    for other in locks { expect kernel.role(ann, other) == roles.get(other) }
  }
}
