// A condition variable, which can move its waiters straight to their mutex.

import ../futex { Address, Kernel, Resumed, Thread, Time, too_many_waiters }
import ../lock_word { waiters_bit }
import ./mutex { Locking, Mutex, Unlocking }
import ./reply { Reply }

// How a notification reaches the waiters. Only one of them can have the mutex, so `wake` makes the
// rest sleep again, while `requeue` leaves them asleep until their turn.
pub type Delivery = requeue | wake

pub const condvar_size: u32 = 2

pub data Condvar { address: Address, mutex: Mutex, delivery: Delivery }

// Each notification changes this word, so one that comes just before a waiter sleeps isn't lost.
fn Condvar.sequence(self) -> Address { @address }

// Counts the waiters that haven't been notified, so that notifying nobody is free. A notifier
// subtracts those that it reaches, and the others subtract themselves. What a thread has yet to
// subtract is its duty, so the kernel does that if it dies.
fn Condvar.waiters(self) -> Address { @address + 1 }

// This is one atomic step, as a loop around a compare-and-swap would be.
fn Condvar.count_waiters(self, edit kernel: Kernel, change: Int) {
  count = kernel.load(@waiters())
  if count != too_many_waiters { kernel.store(@waiters(), u32(count + change)) }
}

// A number is the sequence that the thread saw while it held the mutex.
pub type WaitStep =
  | register
  | read_sequence
  | unlock(u32, Unlocking)
  | sleep(u32)
  | wake_up(Resumed)
  | withdraw(Reply)
  | relock(Reply, Locking)

pub data Waiting { condvar: Condvar, deadline: Time? = none, next: WaitStep = :register }

pub fn Waiting.step(edit self, edit kernel: Kernel, thread: Thread) -> Reply? {
  (mutex, sequence) = (@condvar.mutex, @condvar.sequence())
  match edit @next {
    :register => {
      if mutex.owner(kernel) != thread { return :not_owner }
      @condvar.count_waiters(edit kernel, 1)
      kernel.set_duty(thread, :uncount(@condvar.waiters(), 1))
      @next = :read_sequence
    }
    :read_sequence => {
      seen = kernel.load(sequence)
      kernel.set_duty(thread, :about_to_sleep(sequence, @condvar.waiters(), seen))
      @next = :unlock(seen, Unlocking { mutex })
    }
    :unlock(seen, unlocking) => {
      if unlocking.step(edit kernel, thread) is not none { @next = :sleep(seen) }
    }
    :sleep(seen) => {
      // This thread may be woken to lead others to the mutex, and die before it does.
      kernel.announce(thread, mutex.address)
      match kernel.wait(thread, sequence, seen, @deadline) {
        :asleep => kernel.set_duty(thread, :counted_sleep(sequence, @condvar.waiters()))
        :changed => @next = :withdraw(:done)
        :timed_out => {
          // No later notification is meant for it.
          kernel.set_duty(thread, :uncount(@condvar.waiters(), 1))
          @next = :withdraw(:timed_out)
        }
      }
    }
    :wake_up(resumed) => return @wake_up(edit kernel, thread, resumed)
    :withdraw(reply) => @withdraw(edit kernel, thread, reply)
    :relock(reply, locking) => return relock(edit locking, edit kernel, thread, reply)
  }

  none
}

pub fn Waiting.resume(edit self, resumed: Resumed) {
  if edit @next is :relock(_, locking) {
    locking.resume(resumed)
  } else {
    @next = :wake_up(resumed)
  }
}

// The first step after a sleep, and the one place that decides whether the sleeper was notified. It
// was if a wake or a move reached it, however the sleep then ended. It has then used a notification
// up, and its notifier takes it off the count.
fn Waiting.wake_up(edit self, edit kernel: Kernel, thread: Thread, resumed: Resumed) -> Reply? {
  // The kernel's record goes with the thread's duty, which a user may have replaced. So it's only
  // asked about what `resumed` can't show, which is a move away and back.
  is_elsewhere = resumed.address != @condvar.sequence()
  shows_notification = resumed.ending is :woken or is_elsewhere
  was_notified = shows_notification or kernel.was_reached(thread)
  if not was_notified {
    reason: Reply = if resumed.ending is :timed_out { :timed_out } else { :interrupted }
    @withdraw(edit kernel, thread, reason)
    return none
  }

  // If its notification moved others to the mutex, they depend on this thread.
  var locking = Locking { mutex: @condvar.mutex, owes_waiters_bit: resumed.moved_others }
  if is_elsewhere { locking.resume(resumed) }

  // A thread that had to ask the kernel has spent this step on that.
  reply = if shows_notification { relock(edit locking, edit kernel, thread, :done) } else { none }
  @next = :relock(:done, locking)
  reply
}

// Takes a waiter that no notifier reached off the count.
fn Waiting.withdraw(edit self, edit kernel: Kernel, thread: Thread, reply: Reply) {
  (sequence, waiters) = (@condvar.sequence(), @condvar.waiters())
  @condvar.count_waiters(edit kernel, -1)
  kernel.set_duty(thread, if reply is :done { :pass_on(sequence, waiters) } else { none })
  @next = :relock(reply, Locking { mutex: @condvar.mutex })
}

// Takes a step toward the mutex, and returns the wait's reply once the thread has it.
fn relock(edit locking: Locking, edit kernel: Kernel, thread: Thread, reply: Reply) -> Reply? {
  taken = try locking.step(edit kernel, thread)

  // Until now, its death would have passed its notification on.
  kernel.set_duty(thread, none)
  if taken is :done { reply } else { taken }
}

// A number is how many waiters the notification reached.
pub type NotifyStep = check_waiters | advance_sequence | deliver | flag_mutex(u32) | subtract(u32)

pub data Notifying { condvar: Condvar, limit: Size, next: NotifyStep = :check_waiters }
  where limit >= 1

pub fn Notifying.step(edit self, edit kernel: Kernel, thread: Thread) -> Reply? {
  match @next {
    :check_waiters => {
      if kernel.load(@condvar.waiters()) == 0 { return :done }
      @next = :advance_sequence
    }
    :advance_sequence => {
      _ = kernel.fetch_add(@condvar.sequence(), 1)
      @next = :deliver
    }
    :deliver => {
      @next = @deliver(edit kernel, thread)
      if @next is :flag_mutex(reached) | :subtract(reached) {
        kernel.set_duty(thread, :uncount(@condvar.waiters(), reached))
      }
    }
    :flag_mutex(reached) => {
      _ = kernel.fetch_or(@condvar.mutex.address, waiters_bit)
      @next = :subtract(reached)
    }
    :subtract(reached) => {
      @condvar.count_waiters(edit kernel, -Int(reached))
      kernel.set_duty(thread, none)
      return :done
    }
  }

  none
}

// Someone has to wake those who are moved. A notifier that holds the mutex does when it unlocks.
// Otherwise the first waiter is woken now, and sets the waiters bit for the rest.
fn Notifying.deliver(self, edit kernel: Kernel, thread: Thread) -> NotifyStep {
  (from, to) = (@condvar.sequence(), @condvar.mutex.address)
  if @condvar.delivery is :wake { return :subtract(u32(kernel.wake(from, @limit))) }
  if @condvar.mutex.owner(kernel) == thread {
    moved = u32(kernel.requeue(from, to, wake: 0, move: @limit).moved)
    return if moved > 0 { :flag_mutex(moved) } else { :subtract(0) }
  }

  reached = kernel.requeue(from, to, wake: 1, move: @limit - 1)
  :subtract(u32(reached.woken + reached.moved))
}
