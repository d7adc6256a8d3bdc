// A mutex that enters the kernel only when it's contended, and survives its owner's death.
//
// Each step makes at most one access to a shared word or one kernel entry, so a scheduler can
// switch threads, or kill one, wherever a real machine could.

import ../futex { Address, Kernel, Resumed, Thread, Time }
import ../lock_word { has_waiters, held_by, owner, owner_died, waiters_bit }
import ./reply { Reply }

pub data Mutex { address: Address }

pub fn Mutex.owner(self, kernel: Kernel) -> Thread? { owner(kernel.load(@address)) }

pub type FreeWord = u32 where owner(it) is none

// A number is what the thread believes the lock word holds.
pub type LockStep = acquire(FreeWord) | flag_waiters(u32) | sleep(u32) | list(Reply)

pub data Locking {
  mutex: Mutex,
  deadline: Time? = none,
  refusal: Reply = :timed_out,
  next: LockStep = :acquire(0),

  // A release clears the waiters bit and wakes one sleeper. The other sleepers then depend on that
  // one to set the bit again, whether it takes the lock, goes back to sleep or gives up.
  owes_waiters_bit: Bool = false,
}

// Returns a reply once the call has ended.
pub fn Locking.step(edit self, edit kernel: Kernel, thread: Thread) -> Reply? {
  spec before = (old kernel).load(old @mutex.address)

  // It only ever takes a free lock, and then its reply says whether the last owner died.
  claim if old @next is not :list(_) and @mutex.owner(kernel) != owner(before) {
    owner(before) is none
      and @mutex.owner(kernel) == thread
      and @next == :list(if owner_died(before) { :owner_died } else { :done })
  }

  // Only a thread that took the lock goes on to be told that it has it.
  claim if old @next is :list(taken) {
    result == taken
  } else {
    (@next is not :list(_) or @mutex.owner(kernel) != owner(before))
      and (result is none or result == :already_owner or result == old @refusal)
  }

  address = @mutex.address
  kernel.announce(thread, address)
  reply = try match @next {
    :acquire(free) => {
      found = kernel.compare_swap(address, free, held_by(thread, @owes_waiters_bit))
      if found != free {
        @react(kernel, thread, found)
      } else {
        @next = :list(if owner_died(free) { :owner_died } else { :done })
        none
      }
    }
    :flag_waiters(held) => {
      found = kernel.compare_swap(address, held, held | waiters_bit)
      @react(kernel, thread, if found == held { held | waiters_bit } else { found })
    }
    :sleep(held) => {
      // However the wait ends, the lock may be free by then.
      _ = kernel.wait(thread, address, held, @deadline)
      @next = :acquire(0)
      none
    }
    :list(taken) => {
      kernel.list_lock(thread, address)
      some(taken)
    }
  }

  kernel.announce(thread, none)
  reply
}

pub fn Locking.resume(edit self, resumed: Resumed) {
  @owes_waiters_bit = resumed.ending is :woken and resumed.left_others
}

// Chooses the next step from what the lock word was seen to hold, or gives up.
fn Locking.react(edit self, kernel: Kernel, thread: Thread, word: u32) -> Reply? {
  holder = owner(word) else {
    @next = :acquire(word)
    return none
  }

  if holder == thread { return :already_owner }
  if has_waiters(word) { @owes_waiters_bit = false }
  if kernel.has_passed(@deadline) and not @owes_waiters_bit { return @refusal }
  @next = if has_waiters(word) { :sleep(word) } else { :flag_waiters(word) }
  none
}

pub type UnlockStep = unlist | release | wake

pub data Unlocking { mutex: Mutex, next: UnlockStep = :unlist }

pub fn Unlocking.step(edit self, edit kernel: Kernel, thread: Thread) -> Reply? {
  address = @mutex.address
  match @next {
    :unlist => {
      if @mutex.owner(kernel) != thread { return :not_owner }
      kernel.announce(thread, address)
      kernel.unlist_lock(thread, address)
      @next = :release
      return none
    }
    :release => if has_waiters(kernel.swap(address, 0)) {
      @next = :wake
      return none
    }
    :wake => _ = kernel.wake(address, 1)
  }

  kernel.announce(thread, none)
  :done
}
