// Runs calls on read-write locks a step at a time, and checks the rules as it goes. It goes by the
// replies and the counts, and knows nothing of the threads' roles or what a lock's words mean.

import futex { Address, Counts, Thread, Time }
import futex/rwlock_words { rwlock_size }
import futex/sync { Call, Reply, RwLock }
import ./stage { Stage, Way, with_rwlocks }

// How long a call is willing to wait.
pub type Patience = endless | no_wait | until(Time)

// A number is one of the referee's locks.
pub type Request = ask(Int, Way, Patience) | downgrade(Int) | release(Int)

data Read {
  patience: Patience,

  // It has to wait for a writer to release the lock, give up or die.
  is_behind_writer: Bool,

  // It has gone to sleep, and hasn't been interrupted or timed out since.
  has_turn: Bool = false,
}

data Write {
  patience: Patience,

  // The readers that it has to wait for.
  readers_ahead: List<Thread>,

  // If it won't wait, the writers that had slept before it began and are still asking.
  writers_ahead: List<Thread>,
  has_slept: Bool = false,
}

// A release has the hold that it ends, and a downgrade has the readers that it has to let in.
type Goal = read(Read) | write(Write) | release(Way) | downgrade(List<Thread>)

fn Goal.way(self) -> Way {
  if self is :read(_) | :release(:reading) { :reading } else { :writing }
}

fn Goal.ends_writing(self) -> Bool { self is :release(:writing) | :downgrade(_) }

// A call that has begun.
data Errand {
  lock: Int,
  goal: Goal,

  // Whether it has overlapped with a call or a hold that could keep it out or keep it busy.
  has_met_rival: Bool,
}

data Lock {
  holds: List<Way?>,
  must_report_death: Bool = false,

  // A writer that has begun its release or downgrade, and hasn't been seen to stop writing.
  leaver: Thread? = none,

  // Whether two calls have met since a writer last released it. Those that waited may have gone,
  // and that release still enters the kernel for them.
  was_contended: Bool = false,
}

pub data Referee { stage: Stage, rwlocks: List<RwLock>, locks: List<Lock>, errands: List<Errand?> }

// The stage has one more thread, which is only used to look at the locks.
pub fn Referee.new(threads: u32, locks: Size) -> Referee {
  (stage, rwlocks) = with_rwlocks(locks, threads + 1)
  Referee {
    stage,
    rwlocks,
    locks: List.filled(locks, Lock { holds: List.filled(threads, none) }),
    errands: List.filled(threads, none),
  }
}

pub fn Referee.threads(self) -> List<Thread> { List.filled_by(@errands.size, id => Thread(id)) }

pub fn Referee.is_busy(self, thread: Thread) -> Bool { @errands[u32(thread)] is not none }

pub fn Referee.can_run(self, thread: Thread) -> Bool { @stage.kernel.state(thread) is :running }

// A thread that can go on with a call that it has begun.
pub fn Referee.next_busy(self) -> Thread? {
  @threads().first_where(each => @can_run(each) and @is_busy(each))
}

pub fn Referee.holds(self, thread: Thread, lock: Int) -> Bool {
  @locks[lock].holds[u32(thread)] is not none
}

pub fn Referee.is_writing(self, thread: Thread, lock: Int) -> Bool {
  @locks[lock].holds[u32(thread)] == :writing
}

fn Referee.looker(self) -> Thread { Thread(@errands.size) }

// The threads that are calling on a lock with a goal of some kind.
fn Referee.callers(self, lock: Int, is_wanted: fn(Goal) -> Bool) -> List<Thread> {
  @threads().filter(thread => {
    @errands[u32(thread)] is some(errand) and errand.lock == lock and is_wanted(errand.goal)
  })
}

fn Referee.writers(self, lock: Int) -> List<Thread> { @callers(lock, goal => goal is :write(_)) }

fn Referee.readers_with_turns(self, lock: Int) -> List<Thread> {
  @callers(lock, goal => goal is :read(read) and read.has_turn)
}

// The writers whose deadlines have come.
fn Referee.late_writers(self, lock: Int) -> List<Thread> {
  @callers(lock, goal => goal is :write(write) and @is_late(write.patience))
}

fn Referee.is_asleep(self, thread: Thread) -> Bool { @stage.kernel.state(thread) is :asleep }

fn Referee.is_late(self, patience: Patience) -> Bool {
  patience is :until(time) and time <= @stage.kernel.now
}

fn are_rivals(a: Way, b: Way) -> Bool { a is :writing or b is :writing }

fn call_for(lock: RwLock, way: Way, patience: Patience) -> Call {
  match (way, patience) {
    (:reading, :endless) => :read_lock(lock)
    (:reading, :no_wait) => :try_read_lock(lock)
    (:reading, :until(time)) => :read_lock_until(lock, time)
    (:writing, :endless) => :write_lock(lock)
    (:writing, :no_wait) => :try_write_lock(lock)
    (:writing, :until(time)) => :write_lock_until(lock, time)
  }
}

pub fn Referee.begin(edit self, thread: Thread, request: Request) {
  @errands[u32(thread)] = match request {
    :ask(lock, way, patience) => @begin_asking(thread, lock, way, patience)
    :release(lock) => @begin_release(thread, lock)
    :downgrade(lock) => @begin_downgrade(thread, lock)
  }
}

fn Referee.begin_asking(
  edit self,
  thread: Thread,
  lock: Int,
  way: Way,
  patience: Patience,
) -> Errand {
  @stage.start(thread, call_for(@rwlocks[lock], way, patience))
  goal: Goal = match way {
    :reading => :read(@new_read(lock, patience))
    :writing => :write(@new_write(lock, patience))
  }

  Errand { lock, goal, has_met_rival: @meet_rivals(lock, way) }
}

fn Referee.new_read(self, lock: Int, patience: Patience) -> Read {
  writers = @writers(lock)
  is_behind_writer = not writers.is_empty()
    and writers.all(each => @is_asleep(each))
    and @callers(lock, goal => goal.ends_writing()).is_empty()
  Read { patience, is_behind_writer }
}

fn Referee.new_write(self, lock: Int, patience: Patience) -> Write {
  is_try = patience is :no_wait or @is_late(patience)
  Write {
    patience,
    readers_ahead: @readers_with_turns(lock),
    writers_ahead: @callers(lock, goal => is_try and goal is :write(write) and write.has_slept),
  }
}

fn Referee.begin_release(edit self, thread: Thread, lock: Int) -> Errand {
  @stage.start(thread, :release(@rwlocks[lock]))
  way = @locks[lock].holds[u32(thread)].take() else panic("only a holder is asked to release")
  has_met_rival = if way is :writing {
    @begin_leaving(thread, lock)
  } else {
    @meet_rivals(lock, way)
  }

  Errand { lock, goal: :release(way), has_met_rival }
}

fn Referee.begin_downgrade(edit self, thread: Thread, lock: Int) -> Errand {
  @stage.start(thread, :downgrade(@rwlocks[lock]))
  expect @locks[lock].holds[u32(thread)].take() == :writing
  has_met_rival = @begin_leaving(thread, lock)

  // This hold has to keep writers out at every step.
  @locks[lock].holds[u32(thread)] = :reading
  Errand { lock, goal: :downgrade(@readers_with_turns(lock)), has_met_rival }
}

// Tells the rivals of a new call that they've met it, and returns whether it has any.
fn Referee.meet_rivals(edit self, lock: Int, way: Way) -> Bool {
  var has_rival = @locks[lock].keeps_out(way)
  for edit each in @errands {
    if edit each is some(other) and other.lock == lock and are_rivals(other.goal.way(), way) {
      other.has_met_rival = true
      has_rival = true
    }
  }

  if has_rival { @locks[lock].was_contended = true }
  has_rival
}

// A writer begins its release or downgrade. Returns whether that has a rival, past or present.
fn Referee.begin_leaving(edit self, thread: Thread, lock: Int) -> Bool {
  has_rival = @meet_rivals(lock, :writing)
  @locks[lock].leaver = thread
  @let_readers_go(lock)
  replace(edit @locks[lock].was_contended, has_rival)
}

pub fn Referee.step(edit self, thread: Thread) {
  before = @stage.kernel.counts
  var errand = @errands[u32(thread)].take() else panic("only a busy thread takes a step")
  reply = match errand.goal {
    :write(write) => @step_write(thread, errand.lock, write)
    :downgrade(readers) => @step_downgrade(thread, errand.lock, readers)
    :read(_) | :release(_) => @stage.step(thread)
  }

  expect errand.has_met_rival or @stage.kernel.counts == before
  if reply is some(answer) { return @finish(thread, errand, answer) }
  if @is_asleep(thread) { errand.goal.fall_asleep() }
  @errands[u32(thread)] = errand
}

// A try leaves no trace that could delay a writer ahead of it, unless that one is giving up.
fn Referee.step_write(edit self, thread: Thread, lock: Int, write: Write) -> Reply? {
  if write.writers_ahead.all(each => @late_writers(lock).has(each)) { return @stage.step(thread) }
  (words, counts) = (@words_of(lock), @stage.kernel.counts)
  reply = @stage.step(thread)
  expect reply is none | some(:busy | :timed_out)
  expect @words_of(lock) == words and @stage.kernel.counts == counts
  reply
}

// The lock is its thread's alone until another could read it. That has to be so by its reply.
fn Referee.step_downgrade(edit self, thread: Thread, lock: Int, readers: [Thread]) -> Reply? {
  reply = @stage.step(thread)
  if @locks[lock].leaver == thread {
    seen = @stage.would_reply(@looker(), :try_read_lock(@rwlocks[lock]))
    expect seen == :done or (seen == :busy and reply is none)
    if seen == :done { @locks[lock].see_off_leaver() }
  }

  expect reply is none or not readers.any(reader => @is_asleep(reader))
  reply
}

// Only a read or a write that's willing to wait may sleep.
fn Goal.fall_asleep(edit self) {
  match edit self {
    :read(read) => {
      expect read.patience != :no_wait
      read.has_turn = true
    }
    :write(write) => {
      expect write.patience != :no_wait
      write.has_slept = true
    }
    :release(_) | :downgrade(_) => panic("a release or a downgrade has gone to sleep")
  }
}

fn Referee.finish(edit self, thread: Thread, errand: Errand, reply: Reply) {
  @end_turn_of(thread)
  @let_tries_pass(thread)
  match errand.goal {
    :read(read) => @finish_asking(thread, errand, read.patience, reply)
    :write(write) => {
      @finish_asking(thread, errand, write.patience, reply)
      if reply is :timed_out { @let_readers_go(errand.lock) }
    }
    :release(_) | :downgrade(_) => {
      expect reply == :done
      if @locks[errand.lock].leaver == thread { @locks[errand.lock].see_off_leaver() }
    }
  }
}

fn Referee.finish_asking(
  edit self,
  thread: Thread,
  errand: Errand,
  patience: Patience,
  reply: Reply,
) {
  if reply is :busy | :timed_out {
    expect errand.has_met_rival
    expect if reply is :busy { patience == :no_wait } else { @is_late(patience) }
    return
  }

  @expect_right_to(errand)
  edit lock = @locks[errand.lock]
  expect reply == if lock.must_report_death { :owner_died } else { :done }
  lock.holds[u32(thread)] = errand.goal.way()
}

// A read or a write turns out to have taken its lock.
fn Referee.expect_right_to(edit self, errand: Errand) {
  @locks[errand.lock].see_off_leaver()
  expect not @locks[errand.lock].keeps_out(errand.goal.way())
  if errand.goal is :write(write) { expect write.readers_ahead.is_empty() }

  // A writer that's giving up may let readers in before it replies.
  if errand.goal is :read(read) and read.is_behind_writer {
    expect not @late_writers(errand.lock).is_empty()
  }
}

fn Lock.keeps_out(self, way: Way) -> Bool {
  @holds.any(hold => hold is some(held) and are_rivals(held, way))
}

fn Lock.see_off_leaver(edit self) {
  if @leaver.take() is not none { @must_report_death = false }
}

fn Referee.let_readers_go(edit self, lock: Int) {
  for edit each in @errands {
    if edit each is some(errand) and errand.lock == lock and edit errand.goal is :read(read) {
      read.is_behind_writer = false
    }
  }
}

// No writer has to wait for this thread any longer.
fn Referee.end_turn_of(edit self, thread: Thread) {
  for id, edit each in @errands {
    edit errand = each else continue
    match edit errand.goal {
      :read(read) => if Thread(id) == thread { read.has_turn = false }
      :write(write) => write.readers_ahead.retain(reader => reader != thread)
      :downgrade(readers) => readers.retain(reader => reader != thread)
      :release(_) => {}
    }
  }
}

// A writer has had the lock, given up or died.
fn Referee.let_tries_pass(edit self, thread: Thread) {
  for edit each in @errands {
    if edit each is some(errand) and edit errand.goal is :write(write) {
      write.writers_ahead.retain(writer => writer != thread)
    }
  }
}

pub fn Referee.interrupt(edit self, thread: Thread) {
  if @stage.kernel.interrupt(thread) { @end_turn_of(thread) }
}

pub fn Referee.advance_to(edit self, time: Time) {
  sleepers = @threads().filter(thread => @is_asleep(thread))
  @stage.kernel.advance_to(time)
  for thread in sleepers {
    if not @is_asleep(thread) { @end_turn_of(thread) }
  }
}

// The count of recovered locks shows whether a thread held the lock that it was calling on.
pub fn Referee.kill(edit self, thread: Thread) {
  (id, before, was_asleep) = (u32(thread), @stage.kernel.counts, @is_asleep(thread))
  bystanders = @locks_apart_from(thread)
  @stage.kill(thread)
  expect @locks_apart_from(thread) == bystanders
  @end_turn_of(thread)
  @let_tries_pass(thread)
  var recovered = @stage.kernel.counts.since(before).recovered_locks
  for number in 0..@locks.size {
    way = @locks[number].holds[id].take() else continue
    recovered -= 1
    if way is :writing { @report_death(number) }
  }

  errand = @errands[id].take() else {
    expect recovered == 0
    return
  }

  expect recovered == 0 or (recovered == 1 and not was_asleep)
  @drop_errand(thread, errand, held_lock: recovered == 1)
}

// A thread was killed in the middle of a call.
fn Referee.drop_errand(edit self, thread: Thread, errand: Errand, held_lock: Bool) {
  lock = errand.lock
  was_leaver = @locks[lock].leaver == thread
  if was_leaver { @locks[lock].see_off_leaver() }
  match errand.goal {
    :read(_) => if held_lock { @expect_right_to(errand) }
    :write(_) => if held_lock {
      @expect_right_to(errand)
      @report_death(lock)
    } else {
      @let_readers_go(lock)
    }
    :release(:reading) => {}
    :release(:writing) => {
      expect was_leaver or not held_lock
      if held_lock { @report_death(lock) } else { @let_readers_go(lock) }
    }
    :downgrade(_) => {
      // Its one hold was counted among its others.
      expect not held_lock
      if was_leaver { @report_death(lock) }
    }
  }
}

// The words and the sleepers of each lock that a thread neither holds nor is calling on.
fn Referee.locks_apart_from(self, thread: Thread) -> List<(List<u32>, List<Thread>)> {
  var all = List<(List<u32>, List<Thread>)>()
  for number in 0..@rwlocks.size {
    if @holds(thread, number) or @errands[u32(thread)]?.lock == number { continue }
    all.push(
      (
        @words_of(number),
        @threads().filter(each => @is_asleep(each) and @errands[u32(each)]?.lock == number),
      )
    )
  }

  all
}

fn Referee.words_of(self, lock: Int) -> List<u32> {
  List.filled_by(rwlock_size, at => @stage.kernel.load(@rwlocks[lock].address + Address(at)))
}

fn Referee.report_death(edit self, lock: Int) {
  @locks[lock].must_report_death = true
  @let_readers_go(lock)
}

// Every call that has begun is asleep, so it's for the holders to wake them.
pub fn Referee.check_at_rest(self) {
  for number, lock in @locks {
    has_writers = not @writers(number).is_empty()
    if has_writers { expect lock.holds.any(hold => hold is not none) }
    has_readers = not @callers(number, goal => goal is :read(_)).is_empty()
    if has_readers { expect has_writers or lock.holds.has(:writing) }
    if @errands.all(errand => errand is none) { @expect_nothing_left_over(number) }
  }
}

// All waiting has ended. Once the holders have left, the lock is free and stays out of the kernel.
fn Referee.expect_nothing_left_over(self, number: Int) {
  (rwlock, lock, looker) = (@rwlocks[number], @locks[number], @looker())
  var stage = copy @stage
  _ = stage.kernel.take_counts()
  for id, hold in lock.holds {
    if hold is not none { expect stage.call(Thread(id), :release(rwlock)) == :done }
  }

  is_told = lock.must_report_death and not lock.holds.has(:writing)
  for call in [Call.try_read_lock(rwlock), :try_write_lock(rwlock)] {
    expect stage.call(looker, call) == if is_told { :owner_died } else { :done }
    expect stage.call(looker, :release(rwlock)) == :done
  }

  expect stage.kernel.counts.kernel_entries() <= 2
}
