import futex { Counts, Thread }
import random
import futex/machine { Deadlock, Machine, Turn }
import futex/sync { Call, Layout, Mutex, Reply }

// Each thread makes its own list of calls. Returns the replies in the order that they came.
fn run_scripts(edit machine: Machine, scripts: List<List<Call>>) -> List<Reply> {
  var positions = List.filled(scripts.size, 0), replies = List<Reply>()
  _ = machine.run(turn => {
    if turn.reply is some(reply) { replies.push(reply) }
    id = u32(turn.thread)
    positions[id] += 1
    scripts[id].get(positions[id] - 1)
  })

  replies
}

test "README.md's first example tells thread 2 of the death, in five kernel entries" {
  var layout = Layout.new()
  mutex = layout.mutex()
  calls: List<Call> = [:lock(mutex), :work(10), :unlock(mutex)]
  var machine = Machine.new(layout, threads: 4, seed: 2), made = [0; 4], told = List<Thread>()
  counts = machine.run(turn => {
    id = u32(turn.thread)
    if turn.reply == :owner_died { told.push(turn.thread) }
    if id == 0 and made[id] == 2 { return none }
    made[id] += 1
    calls.get(made[id] - 1)
  })

  expect told == [Thread(2)] and counts.kernel_entries() == 5 and counts.needless_wakeups == 0
}

test "a machine with no threads has nothing to do" {
  var machine = Machine.new(Layout.new(), threads: 0)
  expect run_scripts(edit machine, []) == []
}

test "work takes a tick for each step, and at least one" {
  (steps, ticks) = each((0, 1), (1, 1), (5, 5))
  var machine = Machine.new(Layout.new(), threads: 1)
  _ = run_scripts(edit machine, [[:work(steps)]])
  expect machine.kernel.now == ticks + 1  // Exiting takes one more.
}

test "threads that wait for each other's locks are reported" {
  var layout = Layout.new()
  (a, b, both) = (layout.mutex(), layout.mutex(), layout.barrier(2))
  var machine = Machine.new(layout, threads: 3)
  scripts: List<List<Call>> = [
    [:lock(a), :arrive(both), :lock(b)],
    [],
    [:lock(b), :arrive(both), :lock(a)],
  ]
  expect run_scripts(edit machine, scripts) fails Deadlock { asleep: [Thread(0), Thread(2)] }
}

test "one thread that's left asleep is a deadlock too" {
  var layout = Layout.new()
  barrier = layout.barrier(2)
  var machine = Machine.new(layout, threads: 1)
  expect run_scripts(edit machine, [[:arrive(barrier)]]) fails Deadlock { asleep: [Thread(0)] }
}

test "a program is told the time" {
  var machine = Machine.new(Layout.new(), threads: 1), times = List<Int>()
  _ = machine.run(turn => {
    times.push(turn.now)
    if times.size < 3 { :work(5) } else { none }
  })

  expect times == [0, 5, 10]
}

test "the clock skips to a deadline, however far off" {
  deadline = each(1_000_000, Int.max_value())
  var layout = Layout.new()
  mutex = layout.mutex()
  condvar = layout.condvar(mutex)
  var machine = Machine.new(layout, threads: 1)
  expect run_scripts(edit machine, [[:lock(mutex), :wait_until(condvar, deadline)]])
    == [:done, :timed_out]
  expect machine.kernel.now >= deadline
}

// Thread 0 holds the mutex and works forever, while thread 1 falls asleep in the given call.
fn stuck_behind_owner(layout: Layout, mutex: Mutex, call: Call) -> Machine {
  var machine = Machine.new(layout, threads: 2)
  while mutex.owner(machine.kernel) is none or machine.kernel.state(Thread(1)) != :asleep {
    is_held = mutex.owner(machine.kernel) is not none
    _ = machine.step(turn => match u32(turn.thread) {
      0 => if turn.reply is none { :lock(mutex) } else { :work(1) }
      else => if is_held { call } else { :work(1) }
    })
  }

  machine
}

test "a thread that a death wakes runs next, even if nobody else can" {
  var layout = Layout.new()
  mutex = layout.mutex()
  var machine = stuck_behind_owner(layout, mutex, each(:lock(mutex), :lock_until(mutex, 9000)))
  machine.kill(Thread(0))
  expect machine.kernel.state(Thread(1)) == :running
  expect run_scripts(edit machine, [[], []]) == [:owner_died]
}

test "an interrupted thread can run at once, and only a sleeper is interrupted" {
  var layout = Layout.new()
  mutex = layout.mutex()
  var machine = stuck_behind_owner(layout, mutex, :lock(mutex))
  expect not machine.interrupt(Thread(0)) and machine.interrupt(Thread(1))
  expect machine.kernel.state(Thread(1)) == :running
}

test "a seed repeats its run, and another gives a different one" {
  var layout = Layout.new()
  mutex = layout.mutex()
  scripts =
    List.filled(20, List.filled_by(30, at => [Call.lock(mutex), :work(3), :unlock(mutex)][at % 3]))
  var counts = List<Counts>()
  for seed in [1, 1, 2] {
    var machine = Machine.new(layout, threads: 20, seed)
    _ = run_scripts(edit machine, scripts)
    counts.push(machine.kernel.counts)
  }

  expect counts[0] == counts[1] and counts[0] != counts[2]
}

test "a workload isn't charged for the one before it" {
  var layout = Layout.new()
  mutex = layout.mutex()
  var machine = Machine.new(layout, threads: 4)
  first = machine.run(turn => match turn.reply {
    none => :lock(mutex)
    some(_) => none
  })

  for id in 0..4 { machine.restart(Thread(id)) }
  expect first.recovered_locks == 4 and machine.run(_ => none) == Counts {}
}

fn numbers(counts: Counts) -> [Int; 10] {
  [
    counts.wait_calls,
    counts.wake_calls,
    counts.requeue_calls,
    counts.sleeps,
    counts.wakeups,
    counts.timeouts,
    counts.interruptions,
    counts.moves,
    counts.needless_wakeups,
    counts.recovered_locks,
  ]
}

test "everything that a machine's kernel counts is charged to exactly one workload" {
  var layout = Layout.new(), rng = random.new(each(0..5))
  mutex = layout.mutex()
  condvar = layout.condvar(mutex)
  var machine = Machine.new(layout, threads: 6), charged = [0; 10]
  for _ in 0..10 {
    var calls_left = rng.below(300)
    for _ in 0..20 { _ = machine.step(_ => :lock(mutex)) }
    _ = machine.interrupt(Thread(rng.below(6)))
    counts = machine.run(turn => {
      if calls_left == 0 { return none }
      calls_left -= 1
      match rng.below(4) {
        0 => :lock(mutex)
        1 => :wait_until(condvar, turn.now + 40)
        2 => :notify_all(condvar)
        else => :unlock(mutex)
      }
    })

    for at, number in numbers(counts) { charged[at] += number }
    expect charged == numbers(machine.kernel.counts)
    for id in 0..6 { machine.restart(Thread(id)) }
  }

  expect charged.all(number => number > 0)
}

// Each thread locks both mutexes, and moves a coin between two accounts in two halves.
type Bank {
  mutexes: [Mutex; 2],
  positions: List<Int>,
  balances: [Int; 2] = [0, 0],
  repairs: Int = 0,
}

fn Bank.next(edit self, turn: Turn) -> Call? {
  id = u32(turn.thread)
  position = if turn.reply is none { 0 } else { @positions[id] + 1 }
  @positions[id] = position
  match position % 5 {
    0 => if position < 100 { :lock(@mutexes[0]) } else { none }
    1 => {
      if turn.reply == :owner_died {
        @balances[1] = -@balances[0]
        @repairs += 1
      }

      expect @balances.sum() == 0
      @balances[0] -= 1
      :lock(@mutexes[1])
    }
    2 => :work(3)
    3 => {
      @balances[1] += 1
      :unlock(@mutexes[0])
    }
    else => :unlock(@mutexes[1])
  }
}

test "many threads keep the books straight while some are killed, restarted and interrupted" {
  seed = each(0..20)
  var layout = Layout.new(), rng = random.new(seed + 100)
  var bank = Bank { mutexes: [layout.mutex(), layout.mutex()], positions: List.filled(12, 0) }
  var machine = Machine.new(layout, threads: 12, seed)
  for _ in 0..500 {
    for _ in 0..rng.below(20) { _ = machine.step(turn => bank.next(turn)) }
    _ = machine.interrupt(Thread(rng.below(12)))
    victim = Thread(rng.below(12))
    machine.kill(victim)
    machine.restart(victim)
  }

  counts = machine.run(turn => bank.next(turn))
  expect bank.repairs > 0 and bank.balances.sum() == 0
  expect counts.sleeps == counts.wakeups + counts.timeouts + counts.interruptions
}
