// Runs calls on read-write locks a step at a time, and checks the rules as it goes. It goes by the
// replies and the counts, and knows nothing of the threads' roles or what a lock's words mean.

import futex { Address, Counts, Thread, Time }
import futex/rwlock_words { rwlock_size }
import futex/sync { Call, Reply, RwLock }
import ./stage { Stage, Way, with_rwlocks }

// How long a call is willing to wait.
pub type Patience = endless | no_wait | until(Time)

// A number is one of the referee's locks.
pub type Request = ask(Int, Way, Patience) | downgrade(Int) | release(Int)

// A call that has begun. It has no patience if it's a release or a downgrade.
data Errand {
  lock: Int,
  way: Way,
  patience: Patience?,
  is_downgrade: Bool = false,

  // Whether it has overlapped with a call or a hold that could keep it out or keep it busy.
  has_met_rival: Bool = false,

  // It's a read that has gone to sleep, and hasn't been interrupted or timed out since.
  has_turn: Bool = false,

  // It's a read that has to wait for a writer to release the lock, give up or die.
  is_behind_writer: Bool = false,

  // The readers that this write has to wait for, or that this downgrade has to let in.
  readers_ahead: List<Thread> = [],

  // It's a write that has gone to sleep.
  is_ahead_of_tries: Bool = false,

  // If this write won't wait, the writers that had slept before it began and are still asking.
  writers_ahead: List<Thread> = [],
}

data Lock {
  holds: List<Way?>,
  must_report_death: Bool = false,

  // A writer that has begun its release or downgrade, and hasn't been seen to stop writing.
  leaver: Thread? = none,

  // Whether two calls have met since a writer last released it. Those that waited may have gone,
  // and that release still enters the kernel for them.
  was_contended: Bool = false,
}

pub data Referee { stage: Stage, rwlocks: List<RwLock>, locks: List<Lock>, errands: List<Errand?> }

// The stage has one more thread, which is only used to look at the locks.
pub fn Referee.new(threads: u32, locks: Size) -> Referee {
  (stage, rwlocks) = with_rwlocks(locks, threads + 1)
  Referee {
    stage,
    rwlocks,
    locks: List.filled(locks, Lock { holds: List.filled(threads, none) }),
    errands: List.filled(threads, none),
  }
}

pub fn Referee.threads(self) -> List<Thread> { List.filled_by(@errands.size, id => Thread(id)) }

pub fn Referee.is_busy(self, thread: Thread) -> Bool { @errands[u32(thread)] is not none }

pub fn Referee.can_run(self, thread: Thread) -> Bool { @stage.kernel.state(thread) is :running }

// A thread that can go on with a call that it has begun.
pub fn Referee.next_busy(self) -> Thread? {
  @threads().first_where(each => @can_run(each) and @is_busy(each))
}

pub fn Referee.holds(self, thread: Thread, lock: Int) -> Bool {
  @locks[lock].holds[u32(thread)] is not none
}

pub fn Referee.is_writing(self, thread: Thread, lock: Int) -> Bool {
  @locks[lock].holds[u32(thread)] == :writing
}

fn Referee.looker(self) -> Thread { Thread(@errands.size) }

// The threads that are asking for a lock in this way.
fn Referee.askers(self, lock: Int, way: Way) -> List<Thread> {
  @threads().filter(thread => {
    @errands[u32(thread)] is some(errand)
      and (errand.lock, errand.way) == (lock, way)
      and errand.patience is not none
  })
}

fn Referee.readers_with_turns(self, lock: Int) -> List<Thread> {
  @askers(lock, :reading).filter(each => @errands[u32(each)]?.has_turn == true)
}

fn Referee.is_asleep(self, thread: Thread) -> Bool { @stage.kernel.state(thread) is :asleep }

fn Referee.is_late(self, patience: Patience?) -> Bool {
  patience is some(:until(time)) and time <= @stage.kernel.now
}

fn are_rivals(a: Way, b: Way) -> Bool { a is :writing or b is :writing }

fn call_for(lock: RwLock, way: Way, patience: Patience) -> Call {
  match (way, patience) {
    (:reading, :endless) => :read_lock(lock)
    (:reading, :no_wait) => :try_read_lock(lock)
    (:reading, :until(time)) => :read_lock_until(lock, time)
    (:writing, :endless) => :write_lock(lock)
    (:writing, :no_wait) => :try_write_lock(lock)
    (:writing, :until(time)) => :write_lock_until(lock, time)
  }
}

pub fn Referee.begin(edit self, thread: Thread, request: Request) {
  id = u32(thread)
  var errand = match request {
    :ask(lock, way, patience) => {
      @stage.start(thread, call_for(@rwlocks[lock], way, patience))
      Errand { lock, way, patience }
    }
    :downgrade(lock) => {
      @stage.start(thread, :downgrade(@rwlocks[lock]))
      expect @locks[lock].holds[id].take() == :writing
      Errand { lock, way: :writing, patience: none, is_downgrade: true }
    }
    :release(lock) => {
      @stage.start(thread, :release(@rwlocks[lock]))
      way = @locks[lock].holds[id].take() else panic("only a holder is asked to release")
      Errand { lock, way, patience: none }
    }
  }

  lock = errand.lock
  errand.has_met_rival = @locks[lock].keeps_out(errand.way)
  for edit each in @errands {
    if edit each is some(other) and other.lock == lock and are_rivals(other.way, errand.way) {
      other.has_met_rival = true
      errand.has_met_rival = true
    }
  }

  if errand.has_met_rival { @locks[lock].was_contended = true }
  match (errand.way, errand.patience) {
    (:reading, some(_)) => {
      writers = @askers(lock, :writing)
      is_releasing = @errands.any(each => {
        each is some(other) and (other.lock, other.way, other.patience) == (lock, :writing, none)
      })

      errand.is_behind_writer =
        not is_releasing and not writers.is_empty() and writers.all(each => @is_asleep(each))
    }
    (:writing, some(patience)) => {
      errand.readers_ahead = @readers_with_turns(lock)
      if patience is :no_wait or @is_late(patience) {
        errand.writers_ahead =
          @askers(lock, :writing).filter(each => @errands[u32(each)]?.is_ahead_of_tries == true)
      }
    }
    (:writing, none) => {
      errand.has_met_rival = replace(edit @locks[lock].was_contended, errand.has_met_rival)
      @locks[lock].leaver = thread
      @let_readers_go(lock)
      if errand.is_downgrade {
        // This hold has to keep writers out at every step.
        @locks[lock].holds[id] = :reading
        errand.readers_ahead = @readers_with_turns(lock)
      }
    }
    (:reading, none) => {}
  }

  @errands[id] = errand
}

pub fn Referee.step(edit self, thread: Thread) {
  (id, before) = (u32(thread), @stage.kernel.counts)
  var errand = @errands[id].take() else panic("only a busy thread takes a step")

  // A try leaves no trace that could delay a writer ahead of it, unless that one is giving up.
  is_behind = errand.writers_ahead.any(each => not @is_late(@errands[u32(each)]?.patience))
  words = if is_behind { some(@words_of(errand.lock)) } else { none }
  stepped = @stage.step(thread)
  if is_behind {
    expect stepped is none | some(:busy | :timed_out)
    expect @words_of(errand.lock) == words and @stage.kernel.counts == before
  }

  expect errand.has_met_rival or @stage.kernel.counts == before
  if errand.is_downgrade {
    @watch_downgrade(thread, errand, has_replied: stepped is not none)
  }

  reply = stepped else {
    if @is_asleep(thread) {
      expect errand.patience is some(:endless | :until(_))
      errand.has_turn = errand.way is :reading
      errand.is_ahead_of_tries = errand.way is :writing
    }

    @errands[id] = errand
    return
  }

  @end_turn_of(thread)
  @let_tries_pass(thread)
  if errand.patience is none {
    expect reply == :done
    if @locks[errand.lock].leaver == thread { @locks[errand.lock].see_off_leaver() }
  } else if reply is :busy | :timed_out {
    expect errand.has_met_rival
    expect if reply is :busy { errand.patience == :no_wait } else { @is_late(errand.patience) }
    if errand.way is :writing and reply is :timed_out { @let_readers_go(errand.lock) }
  } else {
    @expect_right_to(errand)
    edit lock = @locks[errand.lock]
    expect reply == if lock.must_report_death { :owner_died } else { :done }
    lock.holds[id] = errand.way
  }
}

// The lock is its thread's alone until another could read it. That has to be so by its reply.
fn Referee.watch_downgrade(edit self, thread: Thread, errand: Errand, has_replied: Bool) {
  if @locks[errand.lock].leaver == thread {
    seen = @stage.would_reply(@looker(), :try_read_lock(@rwlocks[errand.lock]))
    expect seen == :done or (seen == :busy and not has_replied)
    if seen == :done { @locks[errand.lock].see_off_leaver() }
  }

  if has_replied {
    expect not errand.readers_ahead.any(reader => @is_asleep(reader))
  }
}

// A call turns out to have taken its lock.
fn Referee.expect_right_to(edit self, errand: Errand) {
  @locks[errand.lock].see_off_leaver()
  expect not @locks[errand.lock].keeps_out(errand.way)

  // A writer that's giving up may let readers in before it replies.
  expect errand.readers_ahead.is_empty()
  expect not errand.is_behind_writer
    or @askers(errand.lock, :writing).any(each => @is_late(@errands[u32(each)]?.patience))
}

fn Lock.keeps_out(self, way: Way) -> Bool {
  @holds.any(hold => hold is some(held) and are_rivals(held, way))
}

fn Lock.see_off_leaver(edit self) {
  if @leaver.take() is not none { @must_report_death = false }
}

fn Referee.let_readers_go(edit self, lock: Int) {
  for edit each in @errands {
    if edit each is some(errand) and errand.lock == lock { errand.is_behind_writer = false }
  }
}

// No writer has to wait for this thread any longer.
fn Referee.end_turn_of(edit self, thread: Thread) {
  if edit @errands[u32(thread)] is some(own) { own.has_turn = false }
  for edit each in @errands {
    if edit each is some(errand) { errand.readers_ahead.retain(reader => reader != thread) }
  }
}

// A writer has had the lock, given up or died.
fn Referee.let_tries_pass(edit self, thread: Thread) {
  for edit each in @errands {
    if edit each is some(errand) { errand.writers_ahead.retain(writer => writer != thread) }
  }
}

pub fn Referee.interrupt(edit self, thread: Thread) {
  if @stage.kernel.interrupt(thread) { @end_turn_of(thread) }
}

pub fn Referee.advance_to(edit self, time: Time) {
  sleepers = @threads().filter(thread => @is_asleep(thread))
  @stage.kernel.advance_to(time)
  for thread in sleepers {
    if not @is_asleep(thread) { @end_turn_of(thread) }
  }
}

// The count of recovered locks shows whether a thread held the lock that it was calling on.
pub fn Referee.kill(edit self, thread: Thread) {
  (id, before, was_asleep) = (u32(thread), @stage.kernel.counts, @is_asleep(thread))
  bystanders = @locks_apart_from(thread)
  @stage.kill(thread)
  expect @locks_apart_from(thread) == bystanders
  @end_turn_of(thread)
  @let_tries_pass(thread)
  var recovered = @stage.kernel.counts.since(before).recovered_locks
  for number in 0..@locks.size {
    way = @locks[number].holds[id].take() else continue
    recovered -= 1
    if way is :writing { @report_death(number) }
  }

  errand = @errands[id].take() else {
    expect recovered == 0
    return
  }

  if errand.is_downgrade {
    // Its one hold was counted above.
    expect recovered == 0
    if @locks[errand.lock].leaver == thread {
      @locks[errand.lock].see_off_leaver()
      @report_death(errand.lock)
    }

    return
  }

  expect recovered == 0 or (recovered == 1 and not was_asleep)
  if recovered == 1 and errand.patience is not none { @expect_right_to(errand) }
  if errand.way is :reading { return }

  edit lock = @locks[errand.lock]
  if recovered == 1 and errand.patience is none { expect lock.leaver == thread }
  if lock.leaver == thread { lock.see_off_leaver() }
  if recovered == 1 { @report_death(errand.lock) } else { @let_readers_go(errand.lock) }
}

// The words and the sleepers of each lock that a thread neither holds nor is calling on.
fn Referee.locks_apart_from(self, thread: Thread) -> List<(List<u32>, List<Thread>)> {
  var all = List<(List<u32>, List<Thread>)>()
  for number in 0..@rwlocks.size {
    if @holds(thread, number) or @errands[u32(thread)]?.lock == number { continue }
    all.push(
      (
        @words_of(number),
        @threads().filter(each => @is_asleep(each) and @errands[u32(each)]?.lock == number),
      )
    )
  }

  all
}

fn Referee.words_of(self, lock: Int) -> List<u32> {
  List.filled_by(rwlock_size, at => @stage.kernel.load(@rwlocks[lock].address + Address(at)))
}

fn Referee.report_death(edit self, lock: Int) {
  @locks[lock].must_report_death = true
  @let_readers_go(lock)
}

// Every call that has begun is asleep, so it's for the holders to wake them.
pub fn Referee.check_at_rest(self) {
  for number, lock in @locks {
    has_writers = not @askers(number, :writing).is_empty()
    if has_writers { expect lock.holds.any(hold => hold is not none) }
    if not @askers(number, :reading).is_empty() { expect has_writers or lock.holds.has(:writing) }
    if @errands.all(errand => errand is none) { @expect_nothing_left_over(number) }
  }
}

// All waiting has ended. Once the holders have left, the lock is free and stays out of the kernel.
fn Referee.expect_nothing_left_over(self, number: Int) {
  (rwlock, lock, looker) = (@rwlocks[number], @locks[number], @looker())
  var stage = copy @stage
  _ = stage.kernel.take_counts()
  for id, hold in lock.holds {
    if hold is not none { expect stage.call(Thread(id), :release(rwlock)) == :done }
  }

  is_told = lock.must_report_death and not lock.holds.has(:writing)
  for call in [Call.try_read_lock(rwlock), :try_write_lock(rwlock)] {
    expect stage.call(looker, call) == if is_told { :owner_died } else { :done }
    expect stage.call(looker, :release(rwlock)) == :done
  }

  expect stage.kernel.counts.kernel_entries() <= 2
}
