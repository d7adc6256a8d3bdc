// A thread library, built on the kernel's public calls.
//
// A simulated thread has no stack to block on, so a Caller keeps its place in a call, and its
// scheduler advances it one step at a time.

pub module

import ./futex { Address, Kernel, Resumed, Thread, Time, everyone, lock_size }
import ./primitives/barrier { Arriving, barrier_size }
import ./primitives/condvar { Notifying, Waiting, condvar_size }
import ./primitives/mutex { Locking, Unlocking }
import ./primitives/reply
import ./primitives/rwlock { Downgrading, Reading, Releasing, Writing }
import ./rwlock_words { rwlock_size }

pub type Mutex = mutex.Mutex
pub type RwLock = rwlock.RwLock
pub type Condvar = condvar.Condvar
pub type Delivery = condvar.Delivery
pub type Barrier = barrier.Barrier
pub type Parties = barrier.Parties
pub type Reply = reply.Reply

// Gives each object its own words of memory, which have to start at 0. Make the kernel afterward,
// with `size` words.
pub type Layout { pub readonly size: u32 }

pub fn Layout.new() -> Layout { Layout { size: 0 } }

// Sets aside some words, and returns the address of the first.
pub fn Layout.words(edit self, count: u32) -> Address {
  Address(replace(edit @size, @size + count))
}

pub fn Layout.mutex(edit self) -> Mutex { Mutex { address: @words(lock_size) } }

pub fn Layout.rwlock(edit self) -> RwLock { RwLock { address: @words(rwlock_size) } }

// A condition variable is only ever used with one mutex.
pub fn Layout.condvar(edit self, lock: Mutex, delivery: Delivery = :requeue) -> Condvar {
  Condvar { address: @words(condvar_size), mutex: lock, delivery }
}

pub fn Layout.barrier(edit self, parties: u32) -> Barrier {
  Barrier { address: @words(barrier_size), parties }
}

pub type Call =
  // These hold the mutex if they reply `done` or `owner_died`. An interruption doesn't end them.
  | lock(Mutex)
  | try_lock(Mutex)
  | lock_until(Mutex, Time)
  | unlock(Mutex)
  // These need the mutex, and hold it again when they end, even by a timeout or an interruption.
  // One may end when another waiter is notified, so test the condition in a loop.
  | wait(Condvar)
  | wait_until(Condvar, Time)
  // These work with or without the mutex.
  | notify_one(Condvar)
  | notify_all(Condvar)
  // Waits until `parties` threads have arrived. An interruption doesn't end it.
  | arrive(Barrier)
  // These hold the lock if they reply `done` or `owner_died`, for reading beside other readers or
  // for writing alone. An interruption doesn't end them. A thread may hold `max_rwlocks` at once.
  // A write that won't wait is refused while another is waiting.
  | read_lock(RwLock)
  | try_read_lock(RwLock)
  | read_lock_until(RwLock, Time)
  | write_lock(RwLock)
  | try_write_lock(RwLock)
  | write_lock_until(RwLock, Time)
  // Turns a hold for writing into one for reading, with no other writer in between or any sleep.
  | downgrade(RwLock)
  // Ends either kind of hold.
  | release(RwLock)
  // Stands for the thread's own code, which keeps it busy for this many steps, and at least one.
  | work(Size)

type Operation =
  | idle
  | locking(Locking)
  | unlocking(Unlocking)
  | waiting(Waiting)
  | notifying(Notifying)
  | arriving(Arriving)
  | reading(Reading)
  | writing(Writing)
  | downgrading(Downgrading)
  | releasing(Releasing)
  | working(Int)

// One thread's place in the library. If the thread is killed, drop its Caller.
pub type Caller {
  pub readonly thread: Thread,
  operation: Operation = :idle,
  pub readonly is_asleep: Bool = false,

  // Its last sleep ended in a wakeup, which will have been needless if it sleeps again.
  was_woken: Bool = false,

  // What its latest call waited on, if that was a condition variable.
  waited_on: Address? = none,
}

pub fn Caller.new(thread: Thread) -> Caller { Caller { thread } }

pub fn Caller.is_idle(self) -> Bool { @operation is :idle }

// Starts a call, which does nothing until its first step.
pub fn Caller.begin(edit self, call: Call) {
  require @is_idle()

  claim never allocates

  @operation = match call {
    :lock(lock) => :locking(Locking { mutex: lock })
    :try_lock(lock) => :locking(Locking { mutex: lock, deadline: Int.min_value(), refusal: :busy })
    :lock_until(lock, deadline) => :locking(Locking { mutex: lock, deadline })
    :unlock(lock) => :unlocking(Unlocking { mutex: lock })
    :wait(condition) => :waiting(Waiting { condvar: condition })
    :wait_until(condition, deadline) => :waiting(Waiting { condvar: condition, deadline })
    :notify_one(condition) => :notifying(Notifying { condvar: condition, limit: 1 })
    :notify_all(condition) => :notifying(Notifying { condvar: condition, limit: everyone })
    :arrive(meeting) => :arriving(Arriving { barrier: meeting })
    :read_lock(lock) => :reading(Reading { rwlock: lock })
    :try_read_lock(lock) =>
      :reading(Reading { rwlock: lock, deadline: Int.min_value(), refusal: :busy })
    :read_lock_until(lock, deadline) => :reading(Reading { rwlock: lock, deadline })
    :write_lock(lock) => :writing(Writing { rwlock: lock })
    :try_write_lock(lock) =>
      :writing(Writing { rwlock: lock, deadline: Int.min_value(), refusal: :busy })
    :write_lock_until(lock, deadline) => :writing(Writing { rwlock: lock, deadline })
    :downgrade(lock) => :downgrading(Downgrading { rwlock: lock })
    :release(lock) => :releasing(Releasing { rwlock: lock })
    :work(steps) => :working(steps)
  }

  // Any call shows that the last wakeup did some good, except for another turn of a waiting loop.
  waits_on = if @operation is :waiting(waiting) { some(waiting.condvar.address) } else { none }
  if waits_on is none or waits_on != @waited_on { @was_woken = false }
  @waited_on = waits_on
}

// Takes one atomic step, and returns the reply if that ended the call. If it leaves the thread
// asleep, don't step it again until it has been resumed.
pub fn Caller.step(edit self, edit kernel: Kernel) -> Reply? {
  require not @is_asleep, kernel.state(@thread) is :running

  claim never allocates

  result = match edit @operation {
    :idle => panic("a step needs a call that has begun")
    :locking(locking) => locking.step(edit kernel, @thread)
    :unlocking(unlocking) => unlocking.step(edit kernel, @thread)
    :waiting(waiting) => waiting.step(edit kernel, @thread)
    :notifying(notifying) => notifying.step(edit kernel, @thread)
    :arriving(arriving) => arriving.step(edit kernel, @thread)
    :reading(reading) => reading.step(edit kernel, @thread)
    :writing(writing) => writing.step(edit kernel, @thread)
    :downgrading(downgrading) => downgrading.step(edit kernel, @thread)
    :releasing(releasing) => releasing.step(edit kernel, @thread)
    :working(steps_left) => {
      steps_left -= 1
      if steps_left > 0 { none } else { :done }
    }
  }

  if result is not none { @operation = :idle }
  @is_asleep = kernel.state(@thread) is :asleep
  if @is_asleep and @was_woken { kernel.count_needless_wakeup() }
  result
}

// Passes on what `Kernel.resume` said about this thread.
pub fn Caller.resume(edit self, resumed: Resumed) {
  require @is_asleep, resumed.thread == @thread

  claim never allocates

  @is_asleep = false
  @was_woken = resumed.ending is :woken
  match edit @operation {
    :locking(locking) => locking.resume(resumed)
    :waiting(waiting) => waiting.resume(resumed)
    :reading(reading) => reading.resume(resumed)
    :writing(writing) => writing.resume(resumed)
    :idle
      | :unlocking(_)
      | :notifying(_)
      | :arriving(_)
      | :downgrading(_)
      | :releasing(_)
      | :working(_) => {}
  }
}
