import futex { Thread }
import futex/sync { Call, Condvar, Delivery, Layout, Reply }
import ./stage { Stage, ann, bob, cat, dan }

// The waiters are asleep in the order given, with a deadline of 10, and the counts are at 0.
fn waiting(waiters: [Thread], delivery: Delivery = :requeue, threads: u32 = 4) -> (Stage, Condvar) {
  var layout = Layout.new()
  mutex = layout.mutex()
  condvar = layout.condvar(mutex, delivery)
  var stage = Stage.new(layout, threads)
  for thread in waiters {
    _ = stage.call(thread, :lock(mutex))
    expect stage.call(thread, :wait_until(condvar, 10)) is none
  }

  _ = stage.kernel.take_counts()
  (stage, condvar)
}

test "a waiter gives up the mutex, and has it again when it returns" {
  var (stage, condvar) = waiting([bob, cat], each(Delivery.all))
  expect condvar.mutex.owner(stage.kernel) is none
  expect stage.call(ann, :notify_one(condvar)) == :done
  expect stage.carry_on(bob) == :done and condvar.mutex.owner(stage.kernel) == bob
  _ = stage.call(bob, :unlock(condvar.mutex))
  expect stage.carry_on(cat) is none
}

test "requeueing saves the needless wakeups of a broadcast" {
  (delivery, needless) = each((Delivery.requeue, 0), (Delivery.wake, 3))
  var (stage, condvar) = waiting([bob, cat, dan], delivery)
  _ = stage.call(ann, :lock(condvar.mutex))
  _ = stage.call(ann, :notify_all(condvar))
  for thread in [bob, cat, dan] { expect stage.carry_on(thread) is none }
  _ = stage.call(ann, :unlock(condvar.mutex))
  for thread in [bob, cat, dan] {
    expect stage.carry_on(thread) == :done and stage.call(thread, :unlock(condvar.mutex)) == :done
  }

  expect stage.kernel.counts.needless_wakeups == needless
  expect stage.kernel.counts.wakeups == 3 + needless
}

test "a wakeup is needless if the thread waits again at once, but not after other work" {
  var (stage, condvar) = waiting([bob])
  _ = stage.call(ann, :notify_one(condvar))
  _ = stage.carry_on(bob)
  does_work = each(false, true)
  if does_work {
    _ = stage.call(bob, :unlock(condvar.mutex))
    _ = stage.call(bob, :lock(condvar.mutex))
  }

  expect stage.call(bob, :wait(condvar)) is none
  expect stage.kernel.counts.needless_wakeups == if does_work { 0 } else { 1 }
}

test "a wakeup isn't needless if the next wait is on another condition variable" {
  var layout = Layout.new()
  mutex = layout.mutex()
  (first, second) = (layout.condvar(mutex), layout.condvar(mutex))
  var stage = Stage.new(layout)
  _ = stage.call(bob, :lock(mutex))
  _ = stage.call(bob, :wait(first))
  _ = stage.call(ann, :notify_one(first))
  expect stage.carry_on(bob) == :done and stage.call(bob, :wait(second)) is none
  expect stage.kernel.counts.wakeups == 1 and stage.kernel.counts.needless_wakeups == 0
}

// Bob begins a wait, and stalls once he has given up the mutex, just before he'd fall asleep.
fn stall_before_sleep(edit stage: Stage, condvar: Condvar) {
  _ = stage.call(bob, :lock(condvar.mutex))
  stage.start(bob, :wait(condvar))
  while condvar.mutex.owner(stage.kernel) == bob { _ = stage.step(bob) }
  expect not stage.is_asleep(bob)
}

test "a waiter that stalls before sleeping sees any number of notifications" {
  var (stage, condvar) = waiting([], each(Delivery.all))
  stall_before_sleep(edit stage, condvar)
  for _ in 0..1000 {
    _ = stage.call(ann, :notify_one(condvar))
    var later = copy stage
    expect later.carry_on(bob) == :done
  }
}

test "the sequence uses all 32 bits before it repeats" {
  var (stage, condvar) = waiting([])
  last = u32((1 << each(1..=32)) - 1)
  stage.kernel.store(condvar.address, last)
  stall_before_sleep(edit stage, condvar)
  _ = stage.call(ann, :notify_one(condvar))
  expect stage.kernel.load(condvar.address) == last +% 1 and stage.carry_on(bob) == :done
}

test "a waiter is notified, though the count has reached its top and another is killed" {
  var (stage, condvar) = waiting([], each(Delivery.all))
  stage.kernel.store(condvar.address + 1, 0xffff_fffe)
  for thread in [bob, cat] {
    _ = stage.call(thread, :lock(condvar.mutex))
    _ = stage.call(thread, :wait(condvar))
  }

  stage.kill(bob)
  _ = stage.call(ann, each(:notify_one(condvar), :notify_all(condvar)))
  expect stage.carry_on(cat) == :done
}

test "notifying a waiter that has just timed out costs one kernel entry, and a killed one none" {
  var (stage, condvar) = waiting([bob], each(Delivery.all))
  is_killed = each(false, true)
  if is_killed { stage.kill(bob) } else { stage.kernel.advance_to(10) }
  _ = stage.call(ann, :lock(condvar.mutex))
  _ = stage.call(ann, :notify_one(condvar))
  _ = stage.call(ann, :unlock(condvar.mutex))
  expect stage.kernel.counts.kernel_entries() == if is_killed { 0 } else { 1 }
}

test "a notification from inside the mutex passes on if its waiter is killed" {
  var (stage, condvar) = waiting([ann, bob], each(Delivery.all))
  _ = stage.call(cat, :lock(condvar.mutex))
  _ = stage.call(cat, :notify_one(condvar))
  stage.kill(ann)
  _ = stage.call(cat, :unlock(condvar.mutex))
  expect stage.carry_on(bob) == :done and condvar.mutex.owner(stage.kernel) == bob
}

test "a notification from outside the mutex passes on if its waiter is killed before it runs" {
  var (stage, condvar) = waiting([ann, bob], each(Delivery.all))
  _ = stage.call(cat, :notify_one(condvar))
  if each(false, true) { stage.resume_all() }
  stage.kill(ann)
  expect stage.carry_on(bob) == :done
}

test "a waiter that's killed as it takes the mutex passes on both its notification and its death" {
  var (stage, condvar) = waiting([ann, bob], each(Delivery.all))
  _ = stage.call(cat, :notify_one(condvar))
  stage.resume_all()
  while condvar.mutex.owner(stage.kernel) != ann { expect stage.step(ann) is none }

  stage.kill(ann)
  expect stage.carry_on(bob) == :owner_died
}

test "a notification is used up once its wait has replied" {
  var (stage, condvar) = waiting([ann, bob], each(Delivery.all))
  _ = stage.call(cat, :notify_one(condvar))
  expect stage.carry_on(ann) == :done
  if each(false, true) { _ = stage.call(ann, :unlock(condvar.mutex)) }
  stage.kill(ann)
  expect stage.carry_on(bob) is none
}

test "a notification passes on again if its second waiter is killed too" {
  var (stage, condvar) = waiting([ann, bob, cat], each(Delivery.all))
  _ = stage.call(dan, :notify_one(condvar))
  for thread in [ann, bob] { stage.kill(thread) }
  expect stage.carry_on(cat) == :done
}

test "a notification passes to one waiter, and not to those who are on their way to sleep" {
  var (stage, condvar) = waiting([ann, cat], each(Delivery.all))
  _ = stage.call(dan, :notify_one(condvar))
  _ = stage.call(dan, :lock(condvar.mutex))
  _ = stage.call(dan, :wait(condvar))
  stall_before_sleep(edit stage, condvar)
  stage.kill(ann)
  expect stage.carry_on(cat) == :done and stage.call(cat, :unlock(condvar.mutex)) == :done
  for thread in [bob, dan] { expect stage.carry_on(thread) is none }
}

test "a waiter that was notified before it slept passes that on, at any step before its reply" {
  var (stage, condvar) = waiting([], each(Delivery.all))
  stall_before_sleep(edit stage, condvar)
  expect stage.call(cat, :notify_one(condvar)) == :done
  expect stage.call(ann, :lock(condvar.mutex)) == :done and stage.call(ann, :wait(condvar)) is none

  // The fourth step would reply.
  expect stage.carry_on(bob, at_most: each(0..4)) is none
  had_mutex = condvar.mutex.owner(stage.kernel) == bob
  stage.kill(bob)
  expect stage.carry_on(ann) == if had_mutex { :owner_died } else { :done }
  expect entries_for_notifications(edit stage, cat, condvar) == 0
}

test "a waiter that's killed just before it sleeps ends no other wait, unless it was notified" {
  var (stage, condvar) = waiting([], each(Delivery.all))
  stall_before_sleep(edit stage, condvar)
  expect stage.call(ann, :lock(condvar.mutex)) == :done and stage.call(ann, :wait(condvar)) is none
  stage.kill(bob)
  expect stage.carry_on(ann) is none
  expect stage.call(cat, :notify_one(condvar)) == :done and stage.carry_on(ann) == :done
}

test "a waiter that times out on the mutex and is killed still passes its notification on" {
  var (stage, condvar) = waiting([ann])
  _ = stage.call(bob, :lock(condvar.mutex))
  _ = stage.call(bob, :wait(condvar))
  _ = stage.call(cat, :lock(condvar.mutex))
  _ = stage.call(cat, :notify_one(condvar))
  stage.kernel.advance_to(10)
  if each(false, true) { stage.resume_all() }
  stage.kill(ann)
  _ = stage.call(cat, :unlock(condvar.mutex))
  expect stage.carry_on(bob) == :done
}

fn entries_for_notifications(edit stage: Stage, thread: Thread, condvar: Condvar) -> Int {
  _ = stage.kernel.take_counts()
  for _ in 0..1000 { expect stage.call(thread, :notify_one(condvar)) == :done }
  stage.kernel.counts.kernel_entries()
}

test "a killed waiter doesn't make later notifications enter the kernel, or hide the next waiter" {
  var (stage, condvar) = waiting([ann], each(Delivery.all))
  stage.kill(ann)
  expect entries_for_notifications(edit stage, bob, condvar) <= 1

  stage.kernel.restart(ann)
  _ = stage.call(ann, :lock(condvar.mutex))
  expect stage.call(ann, :wait(condvar)) is none
  _ = stage.call(bob, :notify_one(condvar))
  expect stage.carry_on(ann) == :done
}

test "a killed notifier doesn't make later notifications enter the kernel" {
  var (stage, condvar) = waiting([ann], each(Delivery.all))
  stage.start(bob, :notify_one(condvar), steps: each(1..=3))
  stage.kill(bob)
  _ = stage.call(cat, :notify_all(condvar))
  expect stage.carry_on(ann) == :done and stage.call(ann, :unlock(condvar.mutex)) == :done
  expect entries_for_notifications(edit stage, cat, condvar) <= 1
}

test "notifying nobody doesn't enter the kernel, however the last waiter left" {
  var (stage, condvar) = waiting([bob], each(Delivery.all))
  expected = each(Reply.done, Reply.timed_out, Reply.interrupted)
  match expected {
    :timed_out => stage.kernel.advance_to(10)
    :interrupted => _ = stage.kernel.interrupt(bob)
    else => _ = stage.call(ann, :notify_all(condvar))
  }

  expect stage.carry_on(bob) == expected and condvar.mutex.owner(stage.kernel) == bob
  _ = stage.kernel.take_counts()
  expect stage.call(bob, each(:notify_one(condvar), :notify_all(condvar))) == :done
  expect stage.kernel.counts.kernel_entries() == 0
}

test "a waiter that's notified alone takes and frees an idle mutex without the kernel" {
  var (stage, condvar) = waiting([bob, cat], each(Delivery.all))
  _ = stage.call(ann, :notify_one(condvar))
  _ = stage.kernel.take_counts()
  expect stage.carry_on(bob) == :done and stage.call(bob, :unlock(condvar.mutex)) == :done
  expect stage.kernel.counts.kernel_entries() == 0
}

test "a waiter that times out after it was moved reports the notification" {
  var (stage, condvar) = waiting([bob])
  _ = stage.call(ann, :lock(condvar.mutex))
  _ = stage.call(ann, :notify_one(condvar))
  stage.kernel.advance_to(10)
  expect stage.carry_on(bob) is none
  _ = stage.call(ann, :unlock(condvar.mutex))
  expect stage.carry_on(bob) == :done
}

test "a waiter that was moved away and back reports the notification, however its sleep ends" {
  var (stage, condvar) = waiting([bob])
  _ = stage.call(ann, :lock(condvar.mutex))
  _ = stage.call(ann, :notify_one(condvar))
  expect stage.kernel.requeue(condvar.mutex.address, condvar.address, wake: 0, move: 1).moved == 1
  _ = stage.call(ann, :unlock(condvar.mutex))
  if each(false, true) { stage.kernel.advance_to(10) } else { _ = stage.kernel.interrupt(bob) }
  expect stage.carry_on(bob) == :done
  expect entries_for_notifications(edit stage, cat, condvar) == 0
}

test "a waiter that's interrupted after it was moved goes back to sleep on the mutex" {
  var (stage, condvar) = waiting([])
  expect stage.call(ann, :lock(condvar.mutex)) == :done and stage.call(ann, :wait(condvar)) is none
  for call in [Call.lock(condvar.mutex), :notify_one(condvar)] {
    expect stage.call(bob, call) == :done
  }

  expect stage.kernel.interrupt(ann) and stage.carry_on(ann) is none
  expect stage.call(bob, :unlock(condvar.mutex)) == :done and stage.carry_on(ann) == :done
  counts = stage.kernel.counts
  expect counts.kernel_entries() == 4 and counts.moves == 1
  expect counts.interruptions == 1 and counts.needless_wakeups == 0
  expect entries_for_notifications(edit stage, bob, condvar) == 0
}

test "a waiter whose deadline kept it from sleeping has no later notification to pass on" {
  var (stage, condvar) = waiting([bob, cat], each(Delivery.all))
  expect stage.call(ann, :lock(condvar.mutex)) == :done
  stage.start(ann, :wait_until(condvar, 0))
  while stage.kernel.counts.kernel_entries() == 0 { expect stage.step(ann) is none }
  expect stage.call(dan, :notify_one(condvar)) == :done
  stage.kill(ann)
  expect stage.carry_on(bob) == :done and stage.carry_on(cat) is none
  expect stage.call(bob, :unlock(condvar.mutex)) == :done and stage.carry_on(cat) is none
}

test "a notified waiter replies in two steps, or three if it was moved away and back" {
  var (stage, condvar) = waiting([bob])
  (sequence, mutex) = (condvar.address, condvar.mutex.address)
  (moves, steps) = each((0, 2), (1, 2), (2, 3))
  if moves > 0 { _ = stage.kernel.requeue(sequence, mutex, wake: 0, move: 1) }
  if moves > 1 { _ = stage.kernel.requeue(mutex, sequence, wake: 0, move: 1) }
  if moves == 0 { _ = stage.kernel.wake(sequence, 1) } else { stage.kernel.advance_to(10) }
  expect stage.carry_on(bob, at_most: steps - 1) is none and stage.step(bob) == :done
}

test "a sleeper is notified even if its duty was replaced by hand" {
  var (stage, condvar) = waiting([bob], each(Delivery.all))
  stage.kernel.set_duty(bob, none)
  for call in [Call.lock(condvar.mutex), :notify_one(condvar)] {
    expect stage.call(ann, call) == :done
  }

  if each(false, true) { stage.kernel.advance_to(10) }
  expect stage.call(ann, :unlock(condvar.mutex)) == :done and stage.carry_on(bob) == :done
  expect entries_for_notifications(edit stage, ann, condvar) == 0
}

test "a waiter is told of a dead owner, even if its wait also timed out" {
  var (stage, condvar) = waiting([bob])
  _ = stage.call(ann, :lock(condvar.mutex))
  if each(false, true) {
    stage.kernel.advance_to(10)
  } else {
    _ = stage.call(ann, :notify_one(condvar))
  }

  stage.kill(ann)
  expect stage.carry_on(bob) == :owner_died
}

test "a wait whose deadline has come times out, with the mutex held" {
  var (stage, condvar) = waiting([])
  _ = stage.call(bob, :lock(condvar.mutex))
  expect stage.call(bob, :wait_until(condvar, 0)) == :timed_out
  expect condvar.mutex.owner(stage.kernel) == bob
}

test "a broadcast reaches a crowd, and leaves nobody to notify" {
  var (stage, condvar) = waiting([], each(Delivery.all), threads: 2000)
  mutex = condvar.mutex
  for id in 1..2000 {
    _ = stage.call(Thread(id), :lock(mutex))
    _ = stage.call(Thread(id), :wait(condvar))
  }

  _ = stage.kernel.take_counts()
  for _ in 0..2 { _ = stage.call(ann, :notify_all(condvar)) }
  expect stage.kernel.counts.kernel_entries() == 1
  for id in 1..2000 {
    expect stage.carry_on(Thread(id)) == :done and stage.call(Thread(id), :unlock(mutex)) == :done
  }
}

test "a thread can't wait without the mutex" {
  var (stage, condvar) = waiting([])
  before = stage.kernel
  expect stage.call(ann, :wait(condvar)) == :not_owner and stage.kernel == before
}
