// Times the kernel's calls, and the whole machine, with few threads and with very many.

import futex { Address, Kernel, Thread, everyone }
import random
import futex/machine { Machine }
import futex/sync { Call, Layout }

const operations = 4_000_000

// Each round does one operation for each thread.
fn report<E>(name: Str, threads: u32, round: fn() fails E) fails E {
  start = Clock.monotonic()
  for _ in 0..operations / threads { round() }
  nanoseconds = (Clock.monotonic() - start).float_seconds() * 1e9 / F64(operations)
  Console.print("  {name.pad_end(44)}{nanoseconds.to_fixed(1).pad_start(7)} ns")
}

fn resume_all(edit kernel: Kernel) {
  var resumed = 0
  while kernel.resume() is not none { resumed += 1 }
  if resumed != kernel.thread_count() { panic("a sleeper was lost") }
}

fn time_kernel(threads: u32) {
  var kernel = Kernel.new(threads, words: threads), rng = random.new(1)
  report("wait, wake and resume, on one word", threads, () => {
    for id in 0..threads { _ = kernel.wait(Thread(id), Address(0), 0) }
    _ = kernel.wake(Address(0), everyone)
    resume_all(edit kernel)
  })

  report("wait, wake and resume, on a word each", threads, () => {
    for id in 0..threads { _ = kernel.wait(Thread(id), Address(id), 0) }
    for id in 0..threads { _ = kernel.wake(Address(id), 1) }
    resume_all(edit kernel)
  })

  report("wait, time out and resume, in random order", threads, () => {
    for id in 0..threads {
      _ = kernel.wait(Thread(id), Address(0), 0, deadline: kernel.now + 1 + rng.below(1_000_000))
    }

    kernel.advance_to(kernel.now + 1_000_000)
    resume_all(edit kernel)
  })

  for id in 0..threads { _ = kernel.wait(Thread(id), Address(0), 0) }
  var from = Address(0), to = Address(1)
  report("move one of a crowd", threads, () => {
    _ = kernel.requeue(from, to, wake: 0, move: everyone)
    swap(edit from, edit to)
  })
}

// Every thread makes the same calls in each round.
fn time_machine(name: Str, layout: Layout, threads: u32, calls: [Call]) {
  var machine = Machine.new(layout, threads), made = List.filled(threads, 0)
  report(name, threads, () => {
    _ = machine.run(turn => {
      made[u32(turn.thread)] += 1
      calls.get(made[u32(turn.thread)] - 1)
    })

    made.fill(0)
    for id in 0..threads { machine.restart(Thread(id)) }
  })
}

fn main() {
  for threads in [u32(100), 1_000_000] {
    Console.print("{Int(threads).with_commas()} threads")
    time_kernel(threads)

    var layout = Layout.new()
    (mutex, barrier) = (layout.mutex(), layout.barrier(threads))
    time_machine("a thread locks, unlocks and exits", layout, threads, [
      :lock(mutex),
      :unlock(mutex),
    ])
    time_machine("a thread passes a barrier and exits", layout, threads, [:arrive(barrier)])
  }
}
