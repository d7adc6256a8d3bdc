// A wait-queue core that parks simulated threads on words of simulated memory.
//
// The caller is the scheduler. It calls these methods on behalf of its threads, stops running a
// thread that falls asleep, and learns from `resume` which threads may run again. Each call is one
// atomic step, and only `Kernel.new` allocates.

pub module

import ./core/queues { Queues, first_is_queued, is_queued, queue, queues_are_kept }
import ./core/reach { Reach, duty_watcher }
import ./core/ring { is_ring, members, members_are, ring_is_kept, without }
import ./core/task { Task, TaskId, have_same_locks, no_lock, nobody, only_sleeps_ended }
import ./core/timers { Timer, Timers, earliest_is_right, timers_are_kept }
import ./lock_word
import ./rwlock_words { one_reader, rwlock_size, shut_with_sleepers }

// What each thread records in case it dies, and what its death then does.
part robust, duties, stakes
part death/kill, death/mutexes, death/duty, death/rwlocks
part proofs/lock_lists, proofs/waits

// Threads and words are numbered from 0. Naming one that the kernel doesn't have is a panic.
pub type Thread = distinct u32
pub type Address = distinct u32

// Simulated time, in ticks of whatever length the caller likes.
pub type Time = Int

pub type Ending = task.Ending
pub type State = task.State

// How a wait began. Unless it's `asleep`, the thread is still running.
pub type WaitStart = asleep | changed | timed_out

// How a wait to read began. A thread that has `entered` is counted as one of the lock's readers.
pub type ReadStart = entered | asleep | timed_out

// A thread whose sleep has ended.
pub data Resumed {
  thread: Thread,
  ending: Ending,

  // The word that it was on by then, which isn't the one that it began on if it was moved.
  address: Address,

  // Whether others were still asleep on that word. If not, nobody depends on it to wake them.
  left_others: Bool,

  // Whether it was woken by a requeue that also moved others, who may depend on it to wake them.
  moved_others: Bool = false,
}

pub data Requeued { woken: Size, moved: Size }

// As a number of sleepers, this means all of them.
pub const everyone: Size = 1 << 32

pub data Counts {
  // Kernel entries, by the call that was made.
  wait_calls: Int = 0,
  wake_calls: Int = 0,
  requeue_calls: Int = 0,

  // Waits that went to sleep, and how those sleeps ended.
  sleeps: Int = 0,
  wakeups: Int = 0,
  timeouts: Int = 0,
  interruptions: Int = 0,

  // Sleepers that were moved to another word.
  moves: Int = 0,

  // Wakeups after which the thread slept again for the same thing.
  needless_wakeups: Int = 0,

  // Mutexes whose owners died, and holds on read-write locks that a death freed.
  recovered_locks: Int = 0,
}

pub fn Counts.kernel_entries(self) -> Int { @wait_calls + @wake_calls + @requeue_calls }

// What has been counted since an earlier reading.
pub fn Counts.since(self, earlier: Counts) -> Counts {
  // No count is left out.
  claim if earlier == (Counts {}) { result == self }

  Counts {
    wait_calls: @wait_calls - earlier.wait_calls,
    wake_calls: @wake_calls - earlier.wake_calls,
    requeue_calls: @requeue_calls - earlier.requeue_calls,
    sleeps: @sleeps - earlier.sleeps,
    wakeups: @wakeups - earlier.wakeups,
    timeouts: @timeouts - earlier.timeouts,
    interruptions: @interruptions - earlier.interruptions,
    moves: @moves - earlier.moves,
    needless_wakeups: @needless_wakeups - earlier.needless_wakeups,
    recovered_locks: @recovered_locks - earlier.recovered_locks,
  }
}

// A count that overflows its 64 bits is the one panic that a valid call can reach.
fn add_to(edit count: Int, amount: Size) { count += amount }

pub type Kernel {
  memory: List<u32>,
  tasks: List<Task>,

  // These are kept apart from each thread's task, so that waiting and waking touch less memory.
  duties: List<Duty?>,
  stakes: List<Stakes>,
  queues: Queues,
  timers: Timers,
  first_ready: TaskId = nobody,
  pub readonly now: Time = 0,
  pub readonly counts: Counts = Counts {},
}
  claim are_links_valid(@tasks, @queues, @timers, @first_ready), @memory.size <= no_lock

  // No thread is lost. A sleeper is in its word's queue, a ready thread is in the ready ring, and
  // nobody else is in either.
  claim every id in 0..@tasks.size {
    (@tasks[id].state is :asleep) == is_queued(@tasks, id)
      and (@tasks[id].state is :ready(_)) == members(@tasks, @first_ready).has(id)
  }

  // Only a sleeper has a deadline, and nobody sleeps past theirs.
  claim every id in 0..@tasks.size {
    if @timers.deadline(@tasks, id) is some(time) { @tasks[id].state is :asleep and time > @now }
  }

  claim every each in @tasks {
    each.announced_lock == no_lock or each.announced_lock + lock_size <= @memory.size
  }

  claim @duties.size == @tasks.size
    and every duty in @duties { duty is not some(owed) or owed.fits(@memory.size) }

  claim @stakes.size == @tasks.size and every own in @stakes { all_fit(own, @memory.size) }

  // No other call begins, ends or moves a wait.
  claim every pub method except [
    wait,
    wait_to_read,
    wake,
    requeue,
    compare_requeue,
    interrupt,
    advance_to,
    resume,
    kill,
    restart,
  ] {
    @has_ended(old self, [], :woken) and @has_same_queues(old self, but: [])
  }

  claim every pub method except [advance_to] { @now == old @now }

  // No other call writes to memory.
  claim every pub method except [
    store,
    swap,
    compare_swap,
    fetch_add,
    fetch_sub,
    fetch_increment,
    fetch_or,
    wait_to_read,
    list_lock,
    unlist_lock,
    kill,
  ] { @memory == old @memory }

  // No other call changes which lock a thread has announced, or where its list starts.
  claim every pub method except [announce, list_lock, unlist_lock, kill] {
    have_same_locks(old @tasks, @tasks)
  }

  claim every pub method except [set_duty, kill] { @duties == old @duties }
  claim every pub method except [set_role, kill] { @stakes == old @stakes }

// The claims describe a kernel by these lists of thread numbers, which are oldest first.
spec fn Kernel.sleepers(self, address: Address) -> [TaskId] { queue(@tasks, u32(address)) }

spec fn Kernel.ready(self) -> [TaskId] { members(@tasks, @first_ready) }

spec fn Kernel.deadline(self, id: Int) -> Time? { @timers.deadline(@tasks, id) }

// These threads were asleep, and have become ready in this order. All others are as they were.
spec fn Kernel.has_ended(self, before: Kernel, ids: [TaskId], ending: Ending) -> Bool {
  @tasks.size == before.tasks.size
    and @ready() == before.ready() + ids
    and every id in 0..@tasks.size {
      if ids.has(id) {
        before.tasks[id].state is :asleep and @tasks[id].state == :ready(ending)
      } else {
        @tasks[id].state == before.tasks[id].state and @deadline(id) == before.deadline(id)
      }
    }
}

spec fn Kernel.has_same_queues(self, before: Kernel, but: [Address]) -> Bool {
  every word: u32 {
    but.has(Address(word)) or queue(@tasks, word) == queue(before.tasks, word)
  }
}

// A thread is in no queue, and the others are where they were, in the same order.
spec fn Kernel.has_left_queue(self, before: Kernel, id: TaskId) -> Bool {
  every word: u32 {
    queue(@tasks, word) == without(queue(before.tasks, word), id)
  }
}

// Whoever is still asleep is on the same word as before, with the same deadline.
spec fn Kernel.has_only_shed(self, before: Kernel) -> Bool {
  @tasks.size == before.tasks.size and every id in 0..@tasks.size {
    @tasks[id].state is not :asleep
      or (@tasks[id].word == before.tasks[id].word and @deadline(id) == before.deadline(id))
  }
}

// These threads are still first in line for `resume`, in the same order.
spec fn Kernel.has_kept_in_line(self, ids: [TaskId]) -> Bool {
  ids.size <= @ready().size and @ready()[..ids.size] == ids
}

// A new sleeper goes to the back of its word's queue, with the deadline that it asked for. No other
// thread is touched.
spec fn Kernel.has_waited(
  self,
  before: Kernel,
  thread: Thread,
  address: Address,
  deadline: Time?,
  has_slept: Bool,
) -> Bool {
  @tasks.size == before.tasks.size
    and @sleepers(address)
      == before.sleepers(address) + (if has_slept { [u32(thread)] } else { [] })
    and @has_same_queues(before, but: [address])
    and @ready() == before.ready()
    and every id in 0..@tasks.size {
      if id == u32(thread) and has_slept {
        @tasks[id].state is :asleep and @deadline(id) == deadline
      } else {
        @tasks[id].state == before.tasks[id].state and @deadline(id) == before.deadline(id)
      }
    }
}

// The oldest on `from` were woken, the next went to the back of `to`, and nothing else changed.
spec fn Kernel.has_requeued(
  self,
  before: Kernel,
  from: Address,
  to: Address,
  wake: Int,
  move: Int,
  done: Requeued,
) -> Bool {
  line = before.sleepers(from)
  reached = done.woken + done.moved
  done.woken == min(wake, line.size)
    and done.moved == (if from == to { 0 } else { min(move, line.size - done.woken) })
    and @has_ended(before, line[..done.woken], :woken)
    and @sleepers(from) == line[reached..]
    and (from == to or @sleepers(to) == before.sleepers(to) + line[done.woken..reached])
    and @has_same_queues(before, but: [from, to])
}

// Every thread starts out running, and every word starts at 0.
pub fn Kernel.new(threads: u32, words: u32) -> Kernel {
  require threads <= lock_word.max_threads

  claim result.now == 0 and result.tasks.size == threads and result.memory.size == words
  claim every each in result.tasks { each.state is :running }
  claim every word in result.memory { word == 0 }
  claim every duty in result.duties { duty is none }
  claim every own in result.stakes { own == no_stakes }
  claim every thread: Thread { result.is_list_whole(thread) and result.listed(thread) == [] }

  Kernel {
    memory: List.filled(words, u32(0)),
    tasks: List.filled(threads, Task {}),
    duties: List.filled(threads, none),
    stakes: List.filled(threads, no_stakes),
    queues: Queues.new(threads),
    timers: Timers.new(threads),
  }
}

pub fn Kernel.thread_count(self) -> Size { @tasks.size }

pub fn Kernel.state(self, thread: Thread) -> State { @tasks[u32(thread)].state }

// Returns the counts, and starts them again from 0.
pub fn Kernel.take_counts(edit self) -> Counts { replace(edit @counts, Counts {}) }

// Only a thread library can tell that a wakeup did no good, so it reports each one.
pub fn Kernel.count_needless_wakeup(edit self) { add_to(edit @counts.needless_wakeups, 1) }

// A thread reaches memory by itself, so these aren't kernel entries. Those that both read and write
// return what the word held before.
pub fn Kernel.load(self, address: Address) -> u32 { @memory[u32(address)] }

pub fn Kernel.store(edit self, address: Address, value: u32) { @memory[u32(address)] = value }

pub fn Kernel.swap(edit self, address: Address, value: u32) -> u32 {
  replace(edit @memory[u32(address)], value)
}

pub fn Kernel.compare_swap(edit self, address: Address, expected: u32, value: u32) -> u32 {
  found = @load(address)
  if found == expected { @store(address, value) }
  found
}

// Sums wrap around, as a processor's do.
pub fn Kernel.fetch_add(edit self, address: Address, amount: u32) -> u32 {
  @swap(address, @load(address) +% amount)
}

pub fn Kernel.fetch_sub(edit self, address: Address, amount: u32) -> u32 {
  @swap(address, @load(address) -% amount)
}

// Adds 1, but goes back to 0 after `last`.
pub fn Kernel.fetch_increment(edit self, address: Address, last: u32) -> u32 {
  found = @load(address)
  @swap(address, if found >= last { 0 } else { found + 1 })
}

pub fn Kernel.fetch_or(edit self, address: Address, bits: u32) -> u32 {
  @swap(address, @load(address) | bits)
}

// Puts a running thread to sleep on a word, if the word still holds the expected value and the
// deadline hasn't come.
pub fn Kernel.wait(
  edit self,
  thread: Thread,
  address: Address,
  expected: u32,
  deadline: Time? = none,
) -> WaitStart {
  require u32(thread) < @tasks.size, u32(address) < @memory.size, @state(thread) is :running

  claim never allocates
  claim never panics except [add_to]
  claim terminates
  claim (result is :changed) == (@memory[u32(address)] != expected)
  claim (result is :asleep)
    == (@memory[u32(address)] == expected and (deadline is not some(time) or time > @now))
  claim @has_waited(old self, thread, address, deadline, has_slept: result is :asleep)

  add_to(edit @counts.wait_calls, 1)
  if @load(address) != expected { return :changed }
  if @has_passed(deadline) { return :timed_out }

  id = u32(thread)
  @queues.push(edit @tasks, u32(address), id)
  spec queued = @tasks
  proof timers_are_kept(@timers, old @tasks, @tasks)
  if deadline is some(time) { @timers.start(edit @tasks, Timer { deadline: time, id }) }
  spec timed = @tasks
  @tasks[id].state = :asleep
  @tasks[id].moved_others = false
  @tasks[id].reach.begin_sleep()
  proof timers_are_kept(@timers, timed, @tasks)
  proof queues_are_kept(@queues, queued, @tasks)
  proof ready_is_kept(old @tasks, @tasks, @first_ready)
  add_to(edit @counts.sleeps, 1)
  :asleep
}

// Counts a running thread as one of a lock's readers, unless they're barred. Then it sleeps at the
// door instead, if the deadline hasn't come. This counts as a wait, and leaves its role to be set.
//
// A plain `wait` won't do. A fast writer can end its turn just before each one, and begin another
// before the reader looks again.
pub fn Kernel.wait_to_read(
  edit self,
  thread: Thread,
  lock: Address,
  deadline: Time? = none,
) -> ReadStart {
  spec before = (old @memory)[u32(lock) + state_at]

  require u32(thread) < @tasks.size, @state(thread) is :running
  require Int(u32(lock)) + rwlock_size <= @memory.size

  claim never allocates
  claim never panics except [add_to]
  claim terminates
  claim (result is :entered) == (before % 2 == 0)
  claim (result is :asleep) == (before % 2 == 1 and (deadline is not some(time) or time > @now))
  claim @has_waited(old self, thread, lock + door_at, deadline, has_slept: result is :asleep)
  claim @memory.size == old @memory.size and every word, was in old @memory {
    @memory[word] == match result {
      :entered if word == u32(lock) + state_at => (was + 2) % (1 << 32)
      :asleep if word == u32(lock) + door_at => shut_with_sleepers
      else => was
    }
  }

  (state, door) = (rwlock_words.state(lock), rwlock_words.door(lock))
  found = @load(state)
  is_barred = rwlock_words.is_barred(found)
  if is_barred and not @has_passed(deadline) {
    // This wait has to sleep. The deadline hasn't come, and the door holds what it expects, since
    // no other thread runs during a kernel entry. It also counts the entry.
    @store(door, shut_with_sleepers)
    start = @wait(thread, door, shut_with_sleepers, deadline)
    prove start is :asleep
    return :asleep
  }

  add_to(edit @counts.wait_calls, 1)
  if is_barred { return :timed_out }
  @store(state, found +% one_reader)
  :entered
}

// Wakes up to `limit` of a word's sleepers, oldest first, and returns how many it woke.
pub fn Kernel.wake(edit self, address: Address, limit: Size) -> Size {
  spec line = (old self).sleepers(address)

  require u32(address) < @memory.size

  claim never allocates
  claim never panics except [add_to]
  claim terminates
  claim result == min(limit, line.size) and @has_ended(old self, line[..result], :woken)
  claim @sleepers(address) == line[result..] and @has_same_queues(old self, but: [address])

  add_to(edit @counts.wake_calls, 1)
  @wake_oldest(u32(address), limit)
}

// Wakes up to `wake` of a word's sleepers, and then moves up to `move` more to the back of another
// word's queue, where they sleep on with the same deadlines. Nobody is moved if it's the same word.
pub fn Kernel.requeue(edit self, from: Address, to: Address, wake: Size, move: Size) -> Requeued {
  require u32(from) < @memory.size, u32(to) < @memory.size

  claim never allocates
  claim never panics except [add_to]
  claim terminates
  claim @has_requeued(old self, from, to, wake, move, result)

  add_to(edit @counts.requeue_calls, 1)
  woken = @wake_oldest(u32(from), wake)
  moved = @move_oldest(from, to, move)
  if moved > 0 { @tell_of_move(woken) }
  add_to(edit @counts.moves, moved)
  Requeued { woken, moved }
}

// Requeues if `from` still holds the expected value, and otherwise returns none.
pub fn Kernel.compare_requeue(
  edit self,
  from: Address,
  expected: u32,
  to: Address,
  wake: Size,
  move: Size,
) -> Requeued? {
  require u32(from) < @memory.size, u32(to) < @memory.size

  claim never allocates
  claim never panics except [add_to]
  claim terminates
  claim (result is none) == (old @memory[u32(from)] != expected)
  claim if result is some(done) {
    @has_requeued(old self, from, to, wake, move, done)
  } else {
    @has_ended(old self, [], :woken) and @has_same_queues(old self, but: [])
  }

  if @load(from) == expected { return @requeue(from, to, wake, move) }
  add_to(edit @counts.requeue_calls, 1)
  none
}

// Ends a thread's sleep, as a signal would. Returns false, and does nothing, if it isn't asleep.
pub fn Kernel.interrupt(edit self, thread: Thread) -> Bool {
  require u32(thread) < @tasks.size

  claim never allocates
  claim never panics except [add_to]
  claim terminates
  claim result == (old @state(thread) is :asleep)
  claim @has_ended(old self, if result { [u32(thread)] } else { [] }, :interrupted)
  claim @has_left_queue(old self, u32(thread))
  claim @has_only_shed(old self) and have_same_locks(old @tasks, @tasks)

  if @state(thread) is not :asleep { return false }
  @cut_short(u32(thread), :interrupted)
  true
}

// Moves the clock forward, and times out each sleeper whose deadline has come, earliest first.
pub fn Kernel.advance_to(edit self, time: Time) {
  require time >= @now

  claim never allocates
  claim never panics except [add_to]
  claim terminates
  claim @now == time

  // A sleep ends exactly when its deadline has come, and the other deadlines stay as they were.
  claim every id in 0..@tasks.size {
    if (old self).deadline(id) is some(deadline) and deadline <= time {
      @tasks[id].state == :ready(:timed_out)
    } else {
      @tasks[id].state == (old @tasks)[id].state and @deadline(id) == (old self).deadline(id)
    }
  }

  claim @has_only_shed(old self) and @has_kept_in_line((old self).ready())

  while @timers.earliest() is some(timer) and timer.deadline <= time {
    decreases @tasks.size - @ready().size
    invariant @tasks.size == old @tasks.size and every id in 0..@tasks.size {
      (@tasks[id].state == (old @tasks)[id].state and @deadline(id) == (old self).deadline(id))
        or (@tasks[id].state == :ready(:timed_out)
          and (old self).deadline(id) is some(deadline)
          and deadline <= time)
    }

    proof earliest_is_right(@timers, @tasks)
    @cut_short(timer.id, :timed_out)
    proof members_are(@tasks, @ready())
  }

  proof earliest_is_right(@timers, @tasks)
  @now = time
}

// When the next sleeper will time out. A scheduler with nothing to run can skip to then.
pub fn Kernel.next_deadline(self) -> Time? {
  claim if result is not none {
    any id in 0..@tasks.size { @deadline(id) == result }
  }

  claim every id in 0..@tasks.size {
    if @deadline(id) is some(time) { result is some(next) and next <= time }
  }

  proof earliest_is_right(@timers, @tasks)
  @timers.earliest()?.deadline
}

pub fn Kernel.has_passed(self, deadline: Time?) -> Bool { deadline is some(time) and time <= @now }

// Sets the thread that has been ready the longest running again, and says how its sleep ended.
pub fn Kernel.resume(edit self) -> Resumed? {
  claim never allocates
  claim never panics
  claim terminates
  claim if result is some(resumed) {
    (old self).state(resumed.thread) == :ready(resumed.ending)
      and @state(resumed.thread) is :running
  }

  claim every other in 0..@tasks.size {
    (result is some(resumed) and u32(resumed.thread) == other)
      or @tasks[other].state == (old @tasks)[other].state
  }

  // It returns none only if nobody is ready, so no ending goes unreported.
  claim if result is some(resumed) {
    (old self).ready() == [u32(resumed.thread)] + @ready()
  } else {
    @ready() == [] and every each in @tasks { each.state is not :ready(_) }
  }

  claim @has_same_queues(old self, but: [])
  claim every id in 0..@tasks.size { @deadline(id) == (old self).deadline(id) }

  id = @first_ready
  if id == nobody { return none }
  :ready(ending) = @tasks[id].state else panic("only ready tasks are in the ready ring")
  @leave_ready(id)
  ready = @tasks[id]
  Resumed {
    thread: Thread(id),
    ending,
    address: Address(ready.word),
    left_others: ready.left_others,
    moved_others: ready.moved_others,
  }
}

// Takes a task out of the ready ring, and sets it running.
fn Kernel.leave_ready(edit self, id: TaskId) {
  spec line = (old self).ready()

  proved require id < @tasks.size, @tasks[id].state is :ready(_)

  claim @ready() == without(line, id) and if id == old @first_ready { line == [id] + @ready() }
  claim @has_same_queues(old self, but: []) and have_same_locks(old @tasks, @tasks)
  claim every other in 0..@tasks.size {
    @tasks[other].state == (if other == id { :running } else { (old @tasks)[other].state })
      and @deadline(other) == (old self).deadline(other)
  }

  next = ring.remove(edit @tasks, id, proof_only(line))
  if @first_ready == id { @first_ready = next }
  @tasks[id].state = :running
  proof members_are(@tasks, without(line, id))
  proof queues_are_kept(@queues, old @tasks, @tasks)
  proof timers_are_kept(@timers, old @tasks, @tasks)
}

fn Kernel.wake_oldest(edit self, word: u32, limit: Size) -> Size {
  spec line = queue(old @tasks, word)

  claim result == min(limit, line.size) and @has_ended(old self, line[..result], :woken)
  claim queue(@tasks, word) == line[result..]
  claim @has_same_queues(old self, but: [Address(word)])
  claim @has_only_shed(old self) and have_same_locks(old @tasks, @tasks)

  for woken in 0..limit {
    invariant woken <= line.size and @has_ended(old self, line[..woken], :woken)
    invariant queue(@tasks, word) == line[woken..]

    if not @wake_first(word) { return woken }
  }

  limit
}

// Returns false if nobody is asleep on the word.
fn Kernel.wake_first(edit self, word: u32) -> Bool {
  spec line = queue(old @tasks, word)

  claim result == (line.size > 0) and @has_ended(old self, line[..Int(result)], :woken)
  claim queue(@tasks, word) == line[Int(result)..]
  claim @has_same_queues(old self, but: [Address(word)])
  claim @has_only_shed(old self) and have_same_locks(old @tasks, @tasks)

  popped = @queues.pop(edit @tasks, word)
  proof ready_is_kept(old @tasks, @tasks, @first_ready)
  proof timers_are_kept(@timers, old @tasks, @tasks)
  id = popped else return false
  end_sleep(edit @tasks, edit @timers, edit @first_ready, id, :woken, proof_only(@queues))
  @counts.count_ending(:woken)
  true
}

fn Kernel.move_oldest(edit self, from: Address, to: Address, limit: Size) -> Size {
  spec line = (old self).sleepers(from)

  claim result == if from == to { 0 } else { min(limit, line.size) }
  claim @has_ended(old self, [], :woken) and @has_same_queues(old self, but: [from, to])
  claim @sleepers(from) == line[result..]
  claim @sleepers(to) == (old self).sleepers(to) + line[..result]
  claim have_same_locks(old @tasks, @tasks)

  moved = @queues.move(edit @tasks, u32(from), u32(to), limit)
  proof ready_is_kept(old @tasks, @tasks, @first_ready)
  proof timers_are_kept(@timers, old @tasks, @tasks)
  moved
}

// Tells the threads that a requeue has just woken, at the back of the ready ring, that it moved
// others.
fn Kernel.tell_of_move(edit self, woken: Size) {
  spec line = (old self).ready()

  proved require woken <= @ready().size

  claim @has_ended(old self, [], :woken) and @has_same_queues(old self, but: [])
  claim have_same_locks(old @tasks, @tasks)

  var id = @first_ready
  for _ in 0..woken {
    spec before = self
    id = ring.previous(@tasks, id, proof_only(line))
    @tasks[id].moved_others = true
    proof links_are_kept(before, @tasks)
  }
}

fn Kernel.cut_short(edit self, id: TaskId, ending: Ending) {
  proved require id < @tasks.size, @tasks[id].state is :asleep

  claim @has_ended(old self, [id], ending) and @has_left_queue(old self, id)
  claim @has_only_shed(old self) and have_same_locks(old @tasks, @tasks)

  @queues.remove(edit @tasks, id)
  proof ready_is_kept(old @tasks, @tasks, @first_ready)
  proof timers_are_kept(@timers, old @tasks, @tasks)
  end_sleep(edit @tasks, edit @timers, edit @first_ready, id, ending, proof_only(@queues))
  @counts.count_ending(ending)
}

// Every sleep ends here, once its task has left the word's queue. This takes the kernel's fields
// and not the kernel, whose claims don't hold while a sleeper is in no queue.
fn end_sleep(
  edit tasks: [Task],
  edit deadlines: Timers,
  edit first_ready: TaskId,
  id: TaskId,
  ending: Ending,
  table: ProofOnly<Queues>,
) {
  spec line = members(old tasks, old first_ready)

  proved require are_links_valid(tasks, table, deadlines, first_ready)
  proved require id < tasks.size, tasks[id].state is :asleep, not is_queued(tasks, id)
  proved require not line.has(id), every other in line { not is_queued(tasks, other) }

  claim never panics
  claim are_links_valid(tasks, table, deadlines, first_ready)
  claim members(tasks, first_ready) == line + [id] and have_same_locks(old tasks, tasks)
  claim every word: u32 { queue(tasks, word) == queue(old tasks, word) }
  claim every other in 0..tasks.size {
    tasks[other].word == (old tasks)[other].word
      and tasks[other].state
        == (if other == id { :ready(ending) } else { (old tasks)[other].state })
      and deadlines.deadline(tasks, other)
        == if other == id { none } else { (old deadlines).deadline(old tasks, other) }
  }

  deadlines.cancel(edit tasks, id)
  spec untimed = tasks
  tasks[id].state = :ready(ending)
  if ending is :woken { tasks[id].reach = tasks[id].reach.once_reached() }
  first_ready = ring.push(edit tasks, first_ready, id, proof_only(line))
  proof members_are(tasks, line + [id])
  proof queues_are_kept(table, old tasks, tasks)
  proof timers_are_kept(deadlines, untimed, tasks)
}

fn Counts.count_ending(edit self, ending: Ending) {
  match ending {
    :woken => add_to(edit @wakeups, 1)
    :timed_out => add_to(edit @timeouts, 1)
    :interrupted => add_to(edit @interruptions, 1)
  }
}
