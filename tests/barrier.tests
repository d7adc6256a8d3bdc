import futex { Thread }
import futex/sync { Barrier, Layout }
import ./stage { Stage, ann, bob, cat }

fn barrier_for(parties: u32, threads: u32 = 3) -> (Stage, Barrier) {
  var layout = Layout.new()
  barrier = layout.barrier(parties)
  (Stage.new(layout, threads), barrier)
}

test "a barrier opens for all at once, round after round, even as its words wrap around" {
  var (stage, barrier) = barrier_for(3)
  if each(false, true) {
    stage.kernel.store(barrier.address, 0xffff_ffff - 6)  // This is two rounds before the end.
    stage.kernel.store(barrier.address + 1, 0xffff_fffe)
  }

  for _ in 0..5 {
    for thread in [ann, bob] { expect stage.call(thread, :arrive(barrier)) is none }
    expect stage.call(cat, :arrive(barrier)) == :last_to_arrive
    for thread in [ann, bob] { expect stage.carry_on(thread) == :done }
    counts = stage.kernel.take_counts()
    expect counts.wait_calls == 2 and counts.wake_calls == 1 and counts.needless_wakeups == 0
  }
}

test "a barrier where nobody sleeps never enters the kernel" {
  var (stage, barrier) = barrier_for(1)
  for _ in 0..3 { expect stage.call(ann, :arrive(barrier)) == :last_to_arrive }
  expect stage.kernel.counts.kernel_entries() == 0
}

test "an interruption doesn't let a thread through" {
  var (stage, barrier) = barrier_for(2)
  _ = stage.call(ann, :arrive(barrier))
  expect stage.kernel.interrupt(ann) and stage.carry_on(ann) is none
}

test "a barrier opens for a crowd" {
  var (stage, barrier) = barrier_for(2000, threads: 2000)
  for id in 1..2000 { expect stage.call(Thread(id), :arrive(barrier)) is none }
  expect stage.call(ann, :arrive(barrier)) == :last_to_arrive
  for id in 1..2000 { expect stage.carry_on(Thread(id)) == :done }
}

test "the gate uses all 32 bits before it repeats" {
  var (stage, barrier) = barrier_for(2)
  last = u32((1 << each(1..=32)) - 2)
  stage.kernel.store(barrier.address + 1, last)
  for thread in [ann, bob] { _ = stage.call(thread, :arrive(barrier)) }
  expect stage.kernel.load(barrier.address + 1) == last +% 2
}

test "a round's sleepers pass though its last thread is killed, and the next round is as usual" {
  var (stage, barrier) = barrier_for(3)
  for thread in [ann, bob] { _ = stage.call(thread, :arrive(barrier)) }
  stage.start(cat, :arrive(barrier), steps: each(1..=3))
  stage.kill(cat)
  for thread in [ann, bob] { expect stage.carry_on(thread) == :done }

  stage.kernel.restart(cat)
  for thread in [ann, bob] { expect stage.call(thread, :arrive(barrier)) is none }
  for thread in [ann, bob] { expect stage.carry_on(thread) is none }
  expect stage.call(cat, :arrive(barrier)) == :last_to_arrive
  for thread in [ann, bob] { expect stage.carry_on(thread) == :done }
}

test "a thread that's on its way to sleep passes though its round's last is killed" {
  var (stage, barrier) = barrier_for(2)
  steps = each(1..=5)
  stage.start(ann, :arrive(barrier), steps)
  expect stage.is_asleep(ann) == (steps == 5)
  stage.start(bob, :arrive(barrier), steps: 1)
  stage.kill(bob)
  expect stage.carry_on(ann) == :done
}

test "a killed sleeper still counts as having arrived, and lets nobody through early" {
  var (stage, barrier) = barrier_for(3)
  for thread in [ann, bob] { _ = stage.call(thread, :arrive(barrier)) }
  stage.kill(ann)
  expect stage.carry_on(bob) is none
  expect stage.call(cat, :arrive(barrier)) == :last_to_arrive and stage.carry_on(bob) == :done
}

test "a thread that dies after it has passed a barrier leaves the next round alone" {
  var (stage, barrier) = barrier_for(2)
  stage.start(ann, :arrive(barrier), steps: each(1, 5))
  expect stage.call(cat, :arrive(barrier)) == :last_to_arrive
  _ = stage.call(bob, :arrive(barrier))
  gate = stage.kernel.load(barrier.address + 1)
  stage.kill(cat)
  expect stage.kernel.state(bob) == :asleep and stage.kernel.load(barrier.address + 1) == gate
}
