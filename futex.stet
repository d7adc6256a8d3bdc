// A wait-queue core that parks simulated threads on words of simulated memory.
//
// The caller is the scheduler. It calls these methods on behalf of its threads, stops running a
// thread that falls asleep, and learns from `resume` which threads may run again. Each call is one
// atomic step, and only `Kernel.new` allocates.

pub module

import ./core/queues { Queues }
import ./core/ring
import ./core/task { Task, TaskId, have_same_states, no_lock, nobody, only_sleeps_ended }
import ./core/timers { Timer, Timers, earliest_is_right }
import ./lock_word

part robust

// Threads and words are numbered from 0. Naming one that the kernel doesn't have is a panic.
pub type Thread = distinct u32
pub type Address = distinct u32

// Simulated time, in ticks of whatever length the caller likes.
pub type Time = Int

pub type Ending = task.Ending
pub type State = task.State

// How a wait began. Unless it's `asleep`, the thread is still running.
pub type WaitStart = asleep | changed | timed_out

// A thread whose sleep has ended.
pub data Resumed {
  thread: Thread,
  ending: Ending,

  // The word that it was on by then, which isn't the one that it began on if it was moved.
  address: Address,

  // Whether others were still asleep on that word. If not, nobody depends on it to wake them.
  left_others: Bool,
}

pub data Requeued { woken: Size, moved: Size }

// As a number of sleepers, this means all of them.
pub const everyone: Size = 1 << 32

pub data Counts {
  // Kernel entries, by the call that was made.
  wait_calls: Int = 0,
  wake_calls: Int = 0,
  requeue_calls: Int = 0,

  // Waits that went to sleep, and how those sleeps ended.
  sleeps: Int = 0,
  wakeups: Int = 0,
  timeouts: Int = 0,
  interruptions: Int = 0,

  // Sleepers that were moved to another word.
  moves: Int = 0,

  // Wakeups after which the thread slept again for the same thing.
  needless_wakeups: Int = 0,

  // Locks whose owners died.
  recovered_locks: Int = 0,
}

pub fn Counts.kernel_entries(self) -> Int { @wait_calls + @wake_calls + @requeue_calls }

pub type Kernel {
  memory: List<u32>,
  tasks: List<Task>,
  queues: Queues,
  timers: Timers,
  first_ready: TaskId = nobody,
  pub readonly now: Time = 0,
  pub readonly counts: Counts = Counts {},
}
  claim @timers.is_valid(@tasks)

  // Only a sleeper has a deadline, and nobody sleeps past theirs.
  claim every id in 0..@tasks.size {
    if @timers.deadline(@tasks, id) is some(time) { @tasks[id].state is :asleep and time > @now }
  }

spec fn Kernel.deadline(self, id: Int) -> Time? { @timers.deadline(@tasks, id) }

// Every thread starts out running, and every word starts at 0.
pub fn Kernel.new(threads: u32, words: u32) -> Kernel {
  require threads <= lock_word.max_threads

  Kernel {
    memory: List.filled(words, u32(0)),
    tasks: List.filled(threads, Task {}),
    queues: Queues.new(threads),
    timers: Timers.new(threads),
  }
}

pub fn Kernel.thread_count(self) -> Size { @tasks.size }

pub fn Kernel.state(self, thread: Thread) -> State { @tasks[u32(thread)].state }

// Returns the counts, and starts them again from 0.
pub fn Kernel.take_counts(edit self) -> Counts { replace(edit @counts, Counts {}) }

// Only a thread library can tell that a wakeup did no good, so it reports each one.
pub fn Kernel.count_needless_wakeup(edit self) { @counts.needless_wakeups += 1 }

// A thread reaches memory by itself, so these aren't kernel entries. Those that both read and write
// return what the word held before.
pub fn Kernel.load(self, address: Address) -> u32 { @memory[u32(address)] }

pub fn Kernel.store(edit self, address: Address, value: u32) { @memory[u32(address)] = value }

pub fn Kernel.swap(edit self, address: Address, value: u32) -> u32 {
  replace(edit @memory[u32(address)], value)
}

pub fn Kernel.compare_swap(edit self, address: Address, expected: u32, value: u32) -> u32 {
  found = @load(address)
  if found == expected { @store(address, value) }
  found
}

// Sums wrap around, as a processor's do.
pub fn Kernel.fetch_add(edit self, address: Address, amount: u32) -> u32 {
  @swap(address, @load(address) +% amount)
}

pub fn Kernel.fetch_sub(edit self, address: Address, amount: u32) -> u32 {
  @swap(address, @load(address) -% amount)
}

// Adds 1, but goes back to 0 after `last`.
pub fn Kernel.fetch_increment(edit self, address: Address, last: u32) -> u32 {
  found = @load(address)
  @swap(address, if found >= last { 0 } else { found + 1 })
}

pub fn Kernel.fetch_or(edit self, address: Address, bits: u32) -> u32 {
  @swap(address, @load(address) | bits)
}

// Puts a running thread to sleep on a word, if the word still holds the expected value and the
// deadline hasn't come.
pub fn Kernel.wait(
  edit self,
  thread: Thread,
  address: Address,
  expected: u32,
  deadline: Time? = none,
) -> WaitStart {
  require @state(thread) is :running

  claim never allocates
  claim (result is :changed) == (@memory[u32(address)] != expected)
  claim (result is :asleep)
    == (@memory[u32(address)] == expected and (deadline is not some(time) or time > @now))
  claim @memory == old @memory and @now == old @now
  claim @state(thread) == if result is :asleep { State.asleep } else { State.running }
  claim every other in 0..@tasks.size {
    other == u32(thread) or @tasks[other].state == (old @tasks)[other].state
  }

  @counts.wait_calls += 1
  if @load(address) != expected { return :changed }
  if @has_passed(deadline) { return :timed_out }

  id = u32(thread)
  @tasks[id].state = :asleep
  @queues.push(edit @tasks, u32(address), id)
  if deadline is some(time) { @timers.start(edit @tasks, Timer { deadline: time, id }) }
  @counts.sleeps += 1
  :asleep
}

// Wakes up to `limit` of a word's sleepers, oldest first, and returns how many it woke.
pub fn Kernel.wake(edit self, address: Address, limit: Size) -> Size {
  require u32(address) < @memory.size

  claim never allocates
  claim result <= limit and only_sleeps_ended(old @tasks, @tasks, :woken)

  @counts.wake_calls += 1
  @wake_oldest(u32(address), limit)
}

// Wakes up to `wake` of a word's sleepers, and then moves up to `move` more to the back of another
// word's queue, where they sleep on with the same deadlines. Nobody is moved if it's the same word.
pub fn Kernel.requeue(edit self, from: Address, to: Address, wake: Size, move: Size) -> Requeued {
  require u32(from) < @memory.size, u32(to) < @memory.size

  claim never allocates
  claim only_sleeps_ended(old @tasks, @tasks, :woken)
  claim if wake == 0 { have_same_states(old @tasks, @tasks) }

  @counts.requeue_calls += 1
  woken = @wake_oldest(u32(from), wake)
  moved = @queues.move(edit @tasks, u32(from), u32(to), move)
  @counts.moves += moved
  Requeued { woken, moved }
}

// Requeues if `from` still holds the expected value, and otherwise returns none.
pub fn Kernel.compare_requeue(
  edit self,
  from: Address,
  expected: u32,
  to: Address,
  wake: Size,
  move: Size,
) -> Requeued? {
  require u32(to) < @memory.size

  claim never allocates
  claim (result is none) == (old @memory[u32(from)] != expected)
  claim only_sleeps_ended(old @tasks, @tasks, :woken)
  claim if result is none or wake == 0 { have_same_states(old @tasks, @tasks) }

  if @load(from) == expected { return @requeue(from, to, wake, move) }
  @counts.requeue_calls += 1
  none
}

// Ends a thread's sleep, as a signal would. Returns false, and does nothing, if it isn't asleep.
pub fn Kernel.interrupt(edit self, thread: Thread) -> Bool {
  claim never allocates
  claim result == (old @state(thread) is :asleep)
  claim if result { @state(thread) == :ready(:interrupted) }
  claim only_sleeps_ended(old @tasks, @tasks, :interrupted)

  if @state(thread) is not :asleep { return false }
  @cut_short(u32(thread), :interrupted)
  true
}

// Moves the clock forward, and times out each sleeper whose deadline has come, earliest first.
pub fn Kernel.advance_to(edit self, time: Time) {
  require time >= @now

  claim never allocates
  claim only_sleeps_ended(old @tasks, @tasks, :timed_out)
  claim @now == time

  // A sleep ends exactly when its deadline has come, and the other deadlines stay as they were.
  claim every id in 0..@tasks.size {
    if (old self).deadline(id) is some(deadline) and deadline <= time {
      @tasks[id].state == :ready(:timed_out)
    } else {
      @tasks[id].state == (old @tasks)[id].state and @deadline(id) == (old self).deadline(id)
    }
  }

  while @timers.earliest() is some(timer) and timer.deadline <= time {
    invariant @tasks.size == old @tasks.size and every id in 0..@tasks.size {
      (@tasks[id].state == (old @tasks)[id].state and @deadline(id) == (old self).deadline(id))
        or (@tasks[id].state == :ready(:timed_out)
          and (old self).deadline(id) is some(deadline)
          and deadline <= time)
    }

    proof earliest_is_right(@timers, @tasks)
    @cut_short(timer.id, :timed_out)
  }

  proof earliest_is_right(@timers, @tasks)
  @now = time
}

// When the next sleeper will time out. A scheduler with nothing to run can skip to then.
pub fn Kernel.next_deadline(self) -> Time? {
  claim if result is not none {
    any id in 0..@tasks.size { @deadline(id) == result }
  }

  claim every id in 0..@tasks.size {
    if @deadline(id) is some(time) { result is some(next) and next <= time }
  }

  proof earliest_is_right(@timers, @tasks)
  @timers.earliest()?.deadline
}

pub fn Kernel.has_passed(self, deadline: Time?) -> Bool { deadline is some(time) and time <= @now }

// Sets the thread that has been ready the longest running again, and says how its sleep ended.
pub fn Kernel.resume(edit self) -> Resumed? {
  claim never allocates
  claim if result is some(resumed) {
    (old self).state(resumed.thread) == :ready(resumed.ending)
      and @state(resumed.thread) is :running
  }

  claim every other in 0..@tasks.size {
    (result is some(resumed) and u32(resumed.thread) == other)
      or @tasks[other].state == (old @tasks)[other].state
  }

  id = @first_ready
  if id == nobody { return none }
  :ready(ending) = @tasks[id].state else panic("only ready tasks are in the ready ring")
  @first_ready = ring.remove(edit @tasks, id, proof_only([]))
  edit ready = @tasks[id]
  ready.state = :running
  Resumed {
    thread: Thread(id),
    ending,
    address: Address(ready.word),
    left_others: ready.left_others,
  }
}

fn Kernel.wake_oldest(edit self, word: u32, limit: Size) -> Size {
  claim result <= limit and only_sleeps_ended(old @tasks, @tasks, :woken)

  for woken in 0..limit {
    id = @queues.pop(edit @tasks, word) else return woken
    @end_sleep(id, :woken)
  }

  limit
}

fn Kernel.cut_short(edit self, id: TaskId, ending: Ending) {
  @queues.remove(edit @tasks, id)
  @end_sleep(id, ending)
}

// Every sleep ends here, once its task has left the word's queue.
fn Kernel.end_sleep(edit self, id: TaskId, ending: Ending) {
  require @tasks[id].state is :asleep

  @timers.cancel(edit @tasks, id)
  @tasks[id].state = :ready(ending)
  @first_ready = ring.push(edit @tasks, @first_ready, id, proof_only([]))
  match ending {
    :woken => @counts.wakeups += 1
    :timed_out => @counts.timeouts += 1
    :interrupted => @counts.interruptions += 1
  }
}
