// Compares the kernel with a plain version, which keeps all of its sleepers in one list.

import futex { Address, Counts, Duty, Ending, Kernel, Requeued, Resumed, State, Thread, WaitStart }
import random
import futex/rwlock_words { door, one_reader, rwlock_size, state }

// Every sleep has a number of its own.
data Sleeper { thread: Thread, address: Address, deadline: Int?, sleep: Int }

type Plain {
  memory: List<u32>,
  sleepers: List<Sleeper> = [],
  ready: List<Resumed> = [],
  dead: List<Thread> = [],
  duties: Map<Thread, Duty> = Map(),

  // The sleep that each counted sleeper's duty was set for, and each waiting reader's role in a
  // lock.
  counted_sleeps: Map<Thread, Int> = Map(),
  waiting_readers: Map<(Thread, Address), Int> = Map(),

  // The sleeps that were ever woken or moved.
  reached: Set<Int> = Set(),
  now: Int = 0,
  counts: Counts = Counts {},
}

fn Plain.state(self, thread: Thread) -> State {
  if @dead.has(thread) { return :dead }
  if @sleepers.any(sleeper => sleeper.thread == thread) { return :asleep }
  if @ready.first_where(each => each.thread == thread) is some(found) {
    return :ready(found.ending)
  }

  :running
}

fn Plain.was_reached(self, thread: Thread) -> Bool {
  @duties.get(thread) is some(:counted_sleep(_, _)) and @reached.has(@counted_sleeps[thread])
}

fn Plain.wait(edit self, sleeper: Sleeper, expected: u32) -> WaitStart {
  @counts.wait_calls += 1
  if @memory[u32(sleeper.address)] != expected { return :changed }
  if sleeper.deadline is some(time) and time <= @now { return :timed_out }
  @counts.sleeps += 1
  @sleepers.push(sleeper)
  :asleep
}

fn Plain.end(edit self, at: Int, ending: Ending) {
  sleeper = @sleepers.remove(at)
  left_others = @oldest_on(sleeper.address) is not none
  @ready.push(Resumed { thread: sleeper.thread, ending, address: sleeper.address, left_others })
  if ending is :woken { @reached.add(sleeper.sleep) }
  match ending {
    :woken => @counts.wakeups += 1
    :timed_out => @counts.timeouts += 1
    :interrupted => @counts.interruptions += 1
  }
}

fn Plain.oldest_on(self, address: Address) -> Int? {
  @sleepers.find_where(sleeper => sleeper.address == address)
}

fn Plain.wake(edit self, address: Address, limit: Int) -> Int {
  var woken = 0
  while woken < limit and @oldest_on(address) is some(at) {
    @end(at, :woken)
    woken += 1
  }

  woken
}

fn Plain.requeue(edit self, from: Address, to: Address, wake: Int, move: Int) -> Requeued {
  woken = @wake(from, wake)
  var moved = 0
  while from != to and moved < move and @oldest_on(from) is some(at) {
    sleeper = @sleepers.remove(at)
    @sleepers.push(Sleeper { ..sleeper, address: to })
    @reached.add(sleeper.sleep)
    moved += 1
  }

  for edit each in @ready[@ready.size - woken..] { each.moved_others = moved > 0 }
  @counts.moves += moved
  Requeued { woken, moved }
}

fn Plain.interrupt(edit self, thread: Thread) -> Bool {
  at = @sleepers.find_where(sleeper => sleeper.thread == thread) else return false
  @end(at, :interrupted)
  true
}

fn Plain.kill(edit self, thread: Thread) -> Ending? {
  _ = @interrupt(thread)
  @dead.push_unique(thread)
  if @duties.swap_remove(thread) is some(duty) { @carry_out(thread, duty) }
  for (reader, lock), sleep in @waiting_readers {
    if reader == thread and @reached.has(sleep) {
      @memory[u32(state(lock))] -%= one_reader
      @counts.recovered_locks += 1
    }
  }

  @waiting_readers.retain((key, _) => key.0 != thread)
  @ready.remove(try @ready.find_where(each => each.thread == thread)).ending
}

fn Plain.carry_out(edit self, thread: Thread, duty: Duty) {
  match duty {
    :open_gate(gate) => {
      edit word = @memory[u32(gate)]
      word += if word % 2 == 1 { 1 } else { 2 }
      _ = @wake(gate, @sleepers.size)
    }
    :uncount(count, amount) => @uncount(count, amount)
    :counted_sleep(word, count) => {
      was_notified = @reached.has(@counted_sleeps[thread])
      if not was_notified or @wake(word, 1) == 1 { @uncount(count, 1) }
    }
    :about_to_sleep(word, count, seen) => {
      was_notified = @memory[u32(word)] != seen
      @uncount(count, if was_notified and @wake(word, 1) == 1 { 2 } else { 1 })
    }
    :pass_on(word, count) => if @wake(word, 1) == 1 { @uncount(count, 1) }
  }
}

fn Plain.uncount(edit self, count: Address, amount: Int) {
  edit word = @memory[u32(count)]
  if word != 0xffff_ffff and u32.of(word - amount) is some(left) { word = left }
}

fn Plain.deadlines(self) -> List<(Int, Thread)> {
  @sleepers.filter_map(sleeper => (try sleeper.deadline, sleeper.thread)).sorted()
}

fn Plain.advance_to(edit self, time: Int) {
  @now = time
  for (deadline, thread) in @deadlines() {
    if deadline <= time and @sleepers.find_where(sleeper => sleeper.thread == thread) is some(at) {
      @end(at, :timed_out)
    }
  }
}

// The numbers are taken modulo the kernel's sizes, and times are counted from now.
type Step =
  | store(u8, Bool)
  | wait(u8, u8, Bool, u8?)
  | wake(u8, u8)
  | requeue(u8, u8, u8, u8)
  | interrupt(u8)
  | pass(u8)
  | owe_gate(u8, u8)
  | owe_count(u8, u8, u8)
  | wait_counted(u8, u8, u8, u8?)
  | prepare_to_sleep(u8, u8, u8, Bool)
  | owe_notification(u8, u8, u8)
  | owe_nothing(u8)
  | wait_as_reader(u8, u8, u8?)
  | clear_role(u8, u8)
  | kill(u8)
  | restart(u8)
  | resume

// Steps name the plain words and the locks' doors.
type Pair { kernel: Kernel, plain: Plain, locks: List<Address>, addresses: List<Address> }

fn Pair.new(threads: u32, words: u32, lock_count: u32 = 0) -> Pair {
  size = words + lock_count * rwlock_size
  locks = List.filled_by(lock_count, number => Address(words + number * rwlock_size))
  Pair {
    kernel: Kernel.new(threads, size),
    plain: Plain { memory: List.filled(size, u32(0)) },
    addresses: List.filled_by(words, word => Address(word)) + locks.map(door),
    locks,
  }
}

fn Pair.thread(self, pick: u8) -> Thread { Thread(Int(pick) % @kernel.thread_count()) }

fn Pair.address(self, pick: u8) -> Address { @addresses[Int(pick) % @addresses.size] }

fn Pair.lock(self, pick: u8) -> Address { @locks[Int(pick) % @locks.size] }

// Returns the sleep's number, if the thread was running and has gone to sleep.
fn Pair.wait(edit self, thread: Thread, address: Address, expected: u32, timeout: u8?) -> Int? {
  if @plain.state(thread) != :running { return none }
  (deadline, sleep) = (timeout.map(ticks => @plain.now + ticks), @plain.counts.sleeps)
  start = @plain.wait(Sleeper { thread, address, deadline, sleep }, expected)
  expect @kernel.wait(thread, address, expected, deadline) == start
  if start is :asleep { sleep } else { none }
}

fn Pair.set_duty(edit self, thread: Thread, duty: Duty?) {
  @kernel.set_duty(thread, duty)
  if duty is some(owed) {
    @plain.duties[thread] = owed
  } else {
    _ = @plain.duties.swap_remove(thread)
  }
}

fn Pair.apply(edit self, step: Step) {
  match step {
    :store(word, value) => {
      address = @address(word)
      @kernel.store(address, u32(value))
      @plain.memory[u32(address)] = u32(value)
    }
    :wait(who, word, expected, timeout) =>
      _ = @wait(@thread(who), @address(word), u32(expected), timeout)
    :wake(word, limit) => {
      address = @address(word)
      @plain.counts.wake_calls += 1
      expect @kernel.wake(address, limit) == @plain.wake(address, limit)
    }
    :requeue(source, target, wake, move) => {
      (from, to) = (@address(source), @address(target))
      @plain.counts.requeue_calls += 1
      is_unchanged = @plain.memory[u32(from)] == 0
      expected = if is_unchanged { some(@plain.requeue(from, to, wake, move)) } else { none }
      expect @kernel.compare_requeue(from, 0, to, wake, move) == expected
    }
    :interrupt(who) => {
      thread = @thread(who)
      expect @kernel.interrupt(thread) == @plain.interrupt(thread)
    }
    :pass(ticks) => {
      @kernel.advance_to(@plain.now + ticks)
      @plain.advance_to(@plain.now + ticks)
    }
    :owe_gate(who, word) => @set_duty(@thread(who), :open_gate(@address(word)))
    :owe_count(who, count, amount) => @set_duty(@thread(who), :uncount(@address(count), amount))
    :wait_counted(who, word, count, timeout) => {
      (thread, counter) = (@thread(who), @address(count))
      if @wait(thread, @address(word), 0, timeout) is some(sleep) {
        @plain.memory[u32(counter)] += 1
        _ = @kernel.fetch_add(counter, 1)
        @set_duty(thread, :counted_sleep(@address(word), counter))
        @plain.counted_sleeps[thread] = sleep
      }
    }
    :prepare_to_sleep(who, word, count, seen) =>
      @set_duty(@thread(who), :about_to_sleep(@address(word), @address(count), u32(seen)))
    :owe_notification(who, word, count) =>
      @set_duty(@thread(who), :pass_on(@address(word), @address(count)))
    :owe_nothing(who) => @set_duty(@thread(who), none)
    :wait_as_reader(who, which, timeout) => {
      (thread, lock) = (@thread(who), @lock(which))
      if @wait(thread, door(lock), 0, timeout) is some(sleep) {
        @kernel.set_role(thread, lock, :waiting_to_read)
        @plain.waiting_readers[(thread, lock)] = sleep
      }
    }
    :clear_role(who, which) => {
      (thread, lock) = (@thread(who), @lock(which))
      @kernel.set_role(thread, lock, none)
      _ = @plain.waiting_readers.swap_remove((thread, lock))
    }
    :kill(who) => {
      thread = @thread(who)
      expect @kernel.kill(thread) == @plain.kill(thread)
    }
    :restart(who) => {
      thread = @thread(who)
      if @plain.state(thread) != :dead { return }
      @kernel.restart(thread)
      @plain.dead.retain(each => each != thread)
    }
    :resume => {
      expect @kernel.resume() == @plain.ready.first()
      if not @plain.ready.is_empty() { _ = @plain.ready.remove(0) }
    }
  }

  expect @kernel.next_deadline() == @plain.deadlines().first()?.0
  expect @kernel.counts == @plain.counts
}

fn Pair.expect_same_states(self) {
  for number in 0..@kernel.thread_count() {
    thread = Thread(number)
    expect @kernel.state(thread) == @plain.state(thread)
    expect @kernel.was_reached(thread) == @plain.was_reached(thread)
  }

  for address, word in @plain.memory { expect @kernel.load(Address(address)) == word }
}

// Wakes and resumes everyone, which shows the order of every queue.
fn Pair.drain(edit self) {
  for word in 0..@addresses.size { @apply(:wake(u8(word), 255)) }
  for _ in 0..=@kernel.thread_count() { @apply(:resume) }
  @expect_same_states()
}

test "the kernel agrees with the plain version" (steps: List<Step>) {
  var pair = Pair.new(threads: 4, words: 6, lock_count: 2)
  for step in steps {
    pair.apply(step)
    pair.expect_same_states()
  }

  pair.drain()
}

// Most of these steps are waits that sleep, so that queues grow long.
fn busy_step(edit rng: random.Rng) -> Step {
  (a, b) = (u8(rng.below(256)), u8(rng.below(256)))
  few = u8(rng.below(4))
  match rng.below(24) {
    0 => :store(a, rng.chance(0.1))
    1 => :wake(a, few)
    2 => :interrupt(a)
    3 => :pass(few)
    4 | 5 => :requeue(a, b, few / 3, u8(rng.below(12)))
    6 => :kill(a)
    7..=9 => :restart(a)
    10..=14 => :resume
    else => :wait(a, b, false, if rng.chance(0.5) { u8(rng.below(100)) } else { none })
  }
}

test "they still agree after a long, crowded run" {
  words: u32 = each(1, 5, 200)
  var pair = Pair.new(threads: 64, words), rng = random.new(words)
  for _ in 0..20_000 { pair.apply(busy_step(edit rng)) }
  pair.drain()
}

// These steps add duties and more deaths. The stores undo what those write, so waits still sleep.
fn deadly_step(edit rng: random.Rng) -> Step {
  (a, b) = (u8(rng.below(256)), u8(rng.below(256)))
  match rng.below(18) {
    0 => :owe_gate(a, b)
    1 => :owe_nothing(a)
    2 => :kill(a)
    3 => :restart(a)
    4 | 5 => :store(a, rng.chance(0.2))
    6 => :owe_count(a, b, u8(rng.below(3)))
    7..=9 => :wait_counted(a, b, u8(rng.below(256)), u8(rng.below(9)))
    10 => :prepare_to_sleep(a, b, u8(rng.below(256)), rng.chance(0.5))
    11 => :owe_notification(a, b, u8(rng.below(256)))
    else => busy_step(edit rng)
  }
}

test "they agree on what's done for threads that die with duties" {
  var pair = Pair.new(threads: 8, words: 3), rng = random.new(each(0..3))
  for _ in 0..20_000 {
    pair.apply(deadly_step(edit rng))
    pair.expect_same_states()
  }

  pair.drain()
}

// Deaths are rare here, so a thread has often slept again since it set a duty, and has many roles.
fn restless_step(edit rng: random.Rng) -> Step {
  (a, b, c) = (u8(rng.below(256)), u8(rng.below(256)), u8(rng.below(256)))
  match rng.below(64) {
    0 => :kill(a)
    1..=4 => :restart(a)
    5 => :clear_role(a, b)
    6..=9 => :store(a, false)
    10 | 11 => :wait_counted(a, b, c, c % 4)
    12..=23 => :wait_as_reader(a, b, c % 4)
    24..=27 => :wait(a, b, false, c % 4)
    28..=35 => :wake(a, 1)
    36..=43 => :requeue(a, b, 0, 1)
    44 | 45 => :interrupt(a)
    46..=51 => :pass(1)
    else => :resume
  }
}

test "they agree on which sleeps were reached, whatever a thread has done since" {
  var pair = Pair.new(threads: 2, words: 2, lock_count: each(1, 8)), rng = random.new(each(0..3))
  for _ in 0..50_000 {
    pair.apply(restless_step(edit rng))
    pair.expect_same_states()
  }

  pair.drain()
}
