// A read-write lock at which readers and writers take turns, and which survives their deaths.
//
// The writer whose turn it is bars new readers, and waits for the others to leave. When its turn
// ends, it wakes the readers who slept and counts them as holders, so the next writer waits for
// them. A writer that downgrades ends its turn in the same way, and counts itself too.
//
// As in a mutex, each step makes at most one access to a shared word or one kernel entry. A load
// and a store of the same word are one atomic step, as a loop around a compare-and-swap would be.

import ../futex { Address, Kernel, Resumed, Role, Thread, Time, everyone }
import ../rwlock_words as words { barred_bit, one_reader, open, shut, shut_with_sleepers }
import ./mutex { Locking, Mutex, Unlocking }
import ./reply { Reply }

pub data RwLock { address: Address }

// Why a thread can't even ask for the lock.
fn RwLock.mistake(self, kernel: Kernel, thread: Thread) -> Reply? {
  if kernel.role(thread, @address) is not none { return :already_owner }
  if kernel.has_room(thread) { none } else { :too_many_locks }
}

// What a thread that holds the lock is told.
fn RwLock.news(self, kernel: Kernel) -> Reply {
  if kernel.load(words.mark(@address)) == 0 { :done } else { :owner_died }
}

// A thread that has the lock is told whether it's marked, and no other is told that it has it.
spec fn RwLock.is_told_truly(
  self,
  kernel: Kernel,
  has_lock: Bool,
  refusal: Reply,
  reply: Reply?,
) -> Bool {
  if has_lock {
    reply == if kernel.load(words.mark(@address)) == 0 { Reply.done } else { Reply.owner_died }
  } else {
    reply is none | some(:already_owner | :too_many_locks) or reply == refusal
  }
}

pub type ReadStep = check | enter | wait | read_mark | give_up

// The most steps that a read can still take before it has replied or gone to sleep.
spec fn ReadStep.steps_left(self) -> Int {
  match self {
    :check => 4
    :enter => 3
    :wait => 2
    :read_mark | :give_up => 1
  }
}

pub data Reading {
  rwlock: RwLock,
  deadline: Time? = none,
  refusal: Reply = :timed_out,
  next: ReadStep = :check,
}

pub fn Reading.step(edit self, edit kernel: Kernel, thread: Thread) -> Reply? {
  spec before = (old kernel).load(words.state(old @rwlock.address))

  // It lets itself in exactly when readers aren't barred, and then counts itself once.
  claim if old @next is not :read_mark {
    (@next is :read_mark) == (old @next is :enter | :wait and before % 2 == 0)
      and kernel.load(words.state(@rwlock.address))
        == if @next is :read_mark { (before + 2) % (1 << 32) } else { before }
  }

  claim @rwlock.is_told_truly(old kernel, old @next is :read_mark, old @refusal, result)

  // Whatever other threads have done, each step brings it nearer to a reply or a sleep.
  claim result is not none
    or kernel.state(thread) is :asleep
    or 0 < @next.steps_left() < (old @next).steps_left()

  lock = @rwlock.address
  state = words.state(lock)
  @next = match @next {
    :check => if @rwlock.mistake(kernel, thread) is some(reply) { return reply } else { :enter }
    :enter => {
      word = kernel.load(state)
      if not words.is_barred(word) {
        kernel.store(state, word +% one_reader)
        kernel.set_role(thread, lock, :reading)
        :read_mark
      } else if kernel.has_passed(@deadline) {
        :give_up
      } else {
        :wait
      }
    }
    :wait => match kernel.wait_to_read(thread, lock, @deadline) {
      :entered => {
        kernel.set_role(thread, lock, :reading)
        :read_mark
      }
      :asleep => {
        kernel.set_role(thread, lock, :waiting_to_read)
        :wait
      }
      :timed_out => :give_up
    }
    :read_mark => {
      kernel.set_role(thread, lock, :reading)
      return @rwlock.news(kernel)
    }
    :give_up => {
      kernel.set_role(thread, lock, none)
      return @refusal
    }
  }

  none
}

pub fn Reading.resume(edit self, resumed: Resumed) {
  @next = match resumed.ending {
    // Whoever wakes a reader has given it the lock.
    :woken => :read_mark
    // It doesn't look again, since later writers only had to wait until it gave up.
    :timed_out => :give_up
    :interrupted => :enter
  }
}

pub type WriteStep =
  | check
  // A writer gets its turn by locking the mutex. It's counted in the lock's `line` meanwhile only
  // if it's willing to wait. The mutex is also marked by the death of a writer that only waited, so
  // its `owner_died` means nothing.
  | try_for_turn(Locking)
  | wait_for_turn(Locking)
  | leave_line
  | shut_door
  // It flags the gate before it looks for readers. So either it sees that the last one has left, or
  // that one changes the gate afterward.
  | flag_gate
  | bar
  | sleep
  | read_mark
  | give_up(TurnEnd)

pub data Writing {
  rwlock: RwLock,
  deadline: Time? = none,
  refusal: Reply = :timed_out,
  next: WriteStep = :check,
}

pub fn Writing.step(edit self, edit kernel: Kernel, thread: Thread) -> Reply? {
  spec before = (old kernel).load(words.state(old @rwlock.address))

  // It takes the lock exactly when no readers are counted, and bars new ones in the same step.
  claim if old @next is not :read_mark {
    (@next is :read_mark) == (old @next is :bar and before < 2)
      and (@next is not :read_mark or kernel.load(words.state(@rwlock.address)) == 1)
  }

  claim @rwlock.is_told_truly(old kernel, old @next is :read_mark, old @refusal, result)

  lock = @rwlock.address
  match edit @next {
    :check => {
      if @rwlock.mistake(kernel, thread) is some(reply) { return reply }
      locking = Locking { mutex: Mutex { address: lock }, deadline: @deadline }
      if kernel.has_passed(@deadline) {
        // Tries that took the turn whenever it was free could keep a waiting writer out for good.
        if kernel.load(words.line(lock)) > 0 { return @refusal }
        kernel.set_role(thread, lock, :in_line)
        @next = :try_for_turn(locking)
      } else {
        _ = kernel.fetch_add(words.line(lock), 1)
        kernel.set_role(thread, lock, :waiting_to_write)
        @next = :wait_for_turn(locking)
      }
    }
    :try_for_turn(locking) => if (try locking.step(edit kernel, thread)) is :done | :owner_died {
      @next = :shut_door
    } else {
      kernel.set_role(thread, lock, none)
      return @refusal
    }
    :wait_for_turn(locking) => if (try locking.step(edit kernel, thread)) is :done | :owner_died {
      // The mutex keeps tries out from here on. Locking it ends with a step that touches no shared
      // word, which leaves this step's one access for the line. A refusal has used that access, so
      // it leaves the line in a step of its own.
      _ = kernel.fetch_sub(words.line(lock), 1)
      kernel.set_role(thread, lock, :in_line)
      @next = :shut_door
    } else {
      @next = :leave_line
    }
    :leave_line => {
      _ = kernel.fetch_sub(words.line(lock), 1)
      kernel.set_role(thread, lock, none)
      return @refusal
    }
    :shut_door => {
      kernel.store(words.door(lock), shut)
      kernel.set_role(thread, lock, :barring)
      @next = :flag_gate
    }
    :flag_gate => {
      kernel.store(words.gate(lock), 1)
      @next = :bar
    }
    :bar => {
      word = kernel.load(words.state(lock))
      is_free = words.readers(word) == 0
      if is_free or not kernel.has_passed(@deadline) {
        kernel.store(words.state(lock), word | barred_bit)
        if is_free { kernel.set_role(thread, lock, :writing) }
        @next = if is_free { :read_mark } else { :sleep }
      } else {
        @next = :give_up(:unbar)
      }
    }
    :sleep => {
      _ = kernel.wait(thread, words.gate(lock), 1, @deadline)
      @next = :flag_gate
    }
    :read_mark => return @rwlock.news(kernel)
    :give_up(ending) => if ending.step(edit kernel, thread, lock) { return @refusal }
  }

  none
}

pub fn Writing.resume(edit self, resumed: Resumed) {
  if edit @next is :try_for_turn(locking) | :wait_for_turn(locking) { locking.resume(resumed) }
}

// How a writer ends its turn, whether it held the lock or gave up. A number is how many it woke.
pub type TurnEnd = unbar | open_door | wake | count(u32) | unlock(Unlocking)

// Returns true once the turn has ended.
fn TurnEnd.step(edit self, edit kernel: Kernel, thread: Thread, lock: Address) -> Bool {
  (state, door) = (words.state(lock), words.door(lock))
  match edit self {
    :unbar => {
      kernel.store(state, words.unbarred(kernel.load(state)))
      kernel.set_role(thread, lock, :barring)
      self = :open_door
    }
    :open_door => if kernel.swap(door, open) == shut_with_sleepers {
      self = :wake
    } else {
      kernel.set_role(thread, lock, :in_line)
      self = :unlock(unlocking_turn(lock))
    }
    :wake => {
      woken = u32(kernel.wake(door, everyone))
      kernel.set_role(thread, lock, :admitting(woken))
      self = :count(woken)
    }
    :count(woken) => {
      _ = kernel.fetch_add(state, woken * one_reader)
      kernel.set_role(thread, lock, :in_line)
      self = :unlock(unlocking_turn(lock))
    }
    :unlock(unlocking) => if unlocking.step(edit kernel, thread) is not none {
      kernel.set_role(thread, lock, none)
      return true
    }
  }

  false
}

fn unlocking_turn(lock: Address) -> Unlocking { Unlocking { mutex: Mutex { address: lock } } }

pub type ReleaseStep =
  | let_go
  // The last reader does these for a writer that waits, and the kernel does if it dies first.
  | open_gate
  | wake
  | end_turn(TurnEnd)

pub data Releasing { rwlock: RwLock, next: ReleaseStep = :let_go }

pub fn Releasing.step(edit self, edit kernel: Kernel, thread: Thread) -> Reply? {
  lock = @rwlock.address
  match edit @next {
    :let_go => {
      role = kernel.role(thread, lock) else return :not_owner
      if role is :writing {
        // If there's a mark, this writer was told of it.
        kernel.store(words.mark(lock), 0)
        @next = :end_turn(:unbar)
        return none
      }

      kernel.set_role(thread, lock, none)
      if not words.awaits_last_reader(kernel.fetch_sub(words.state(lock), one_reader)) {
        return :done
      }

      kernel.set_duty(thread, :open_gate(words.gate(lock)))
      @next = :open_gate
    }
    :open_gate => {
      kernel.store(words.gate(lock), 0)
      @next = :wake
    }
    :wake => {
      _ = kernel.wake(words.gate(lock), 1)
      kernel.set_duty(thread, none)
      return :done
    }
    :end_turn(ending) => if ending.step(edit kernel, thread, lock) { return :done }
  }

  none
}

// After its check, a downgrade takes the steps of a `TurnEnd`, but is a holder in each of them.
pub type DowngradeStep = check | unbar | open_door | wake | count(u32) | unlock(Unlocking)

pub data Downgrading { rwlock: RwLock, next: DowngradeStep = :check }

// The hold that its thread has before each step. Only `writing` leaves a mark at a death.
spec fn Downgrading.has_hold(self, kernel: Kernel, thread: Thread) -> Bool {
  role = kernel.role(thread, @rwlock.address)
  match @next {
    :check | :unbar => role is some(:writing)
    :open_door | :wake | :count(_) => role is some(:downgrading(_))
    :unlock(_) => role is some(:reading)
  }
}

pub fn Downgrading.step(edit self, edit kernel: Kernel, thread: Thread) -> Reply? {
  spec before = (old kernel).load(words.state(old @rwlock.address))
  spec had_hold = (old self).has_hold(old kernel, thread)

  // It never sleeps.
  claim if (old kernel).state(thread) is :running { kernel.state(thread) is :running }

  // Just those who aren't writing are refused, and that changes nothing.
  claim if old @next is :check and not had_hold {
    result == :not_owner and identical(kernel, old kernel)
  } else {
    result is none | some(:done)
  }

  // A writer is never without a hold, and is an ordinary reader by its reply.
  claim if had_hold { @has_hold(kernel, thread) }
  claim if had_hold and result is not none { kernel.role(thread, @rwlock.address) == :reading }

  // The data counts as repaired before any reader can get in.
  claim if old @next is :check and had_hold {
    @next is :unbar and kernel.load(words.mark(@rwlock.address)) == 0
  }

  // The step that lets readers in also counts this one, so the lock isn't free in between.
  claim if old @next is :unbar and before == 1 { kernel.load(words.state(@rwlock.address)) == 2 }

  lock = @rwlock.address
  (state, door) = (words.state(lock), words.door(lock))
  match edit @next {
    :check => {
      if kernel.role(thread, lock) is not some(:writing) { return :not_owner }

      // If there's a mark, this writer was told of it.
      kernel.store(words.mark(lock), 0)
      @next = :unbar
    }
    :unbar => {
      kernel.store(state, words.unbarred(kernel.load(state)) +% one_reader)
      kernel.set_role(thread, lock, :downgrading(0))
      @next = :open_door
    }
    :open_door => if kernel.swap(door, open) == shut_with_sleepers {
      @next = :wake
    } else {
      kernel.set_role(thread, lock, :reading)
      @next = :unlock(unlocking_turn(lock))
    }
    :wake => {
      woken = u32(kernel.wake(door, everyone))
      kernel.set_role(thread, lock, :downgrading(woken))
      @next = :count(woken)
    }
    :count(woken) => {
      _ = kernel.fetch_add(state, woken * one_reader)
      kernel.set_role(thread, lock, :reading)
      @next = :unlock(unlocking_turn(lock))
    }
    :unlock(unlocking) => if unlocking.step(edit kernel, thread) is not none { return :done }
  }

  none
}
