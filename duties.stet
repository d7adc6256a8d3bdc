// Finishes what a thread that dies still owed to the sleepers on a word.
//
// A lock's word names its owner, but other words don't show who was about to act on them. So a
// thread records its duty in the step that takes it on, and clears it in the step that does it.
// Neither is a kernel entry.

part of futex

pub type Duty =
  // It has to change this word and wake all of its sleepers. The word's low bit says that someone
  // may be asleep, and is left clear.
  | open_gate(Address)
  // It has to take this many off a word that counts waiters.
  | uncount(Address, u32)
  // It has gone to sleep on the first word, and is counted in the second. Whoever wakes or moves it
  // takes it off the count, and its death then wakes the next sleeper in its place. Otherwise it
  // has to take itself off. Set this once `wait` has returned `asleep`.
  | counted_sleep(Address, Address)

// A count that gets this high stays here. If it wrapped around to 0, it would hide the waiters.
pub const too_many_waiters: u32 = 0xffff_ffff

// Says what `kill` has to do for a thread, in place of any earlier duty.
pub fn Kernel.set_duty(edit self, thread: Thread, duty: Duty?) {
  require duty is not some(owed) or owed.fits(@memory.size)

  @duties[u32(thread)] = duty
}

fn Duty.fits(self, words: Size) -> Bool {
  match self {
    :open_gate(word) | :uncount(word, _) => u32(word) < words
    :counted_sleep(word, count) => u32(word) < words and u32(count) < words
  }
}

// Whether a wake or a requeue has reached a task since it went to sleep on this word.
fn was_reached(sleeper: Task, word: Address) -> Bool {
  sleeper.word != u32(word) or match sleeper.state {
    :asleep => false
    :ready(ending) => ending is :woken
    :running | :dead => not sleeper.was_cut_short
  }
}

// `dying` is the thread's task as it was before it was killed.
fn Kernel.carry_out(edit self, duty: Duty, dying: Task) {
  match duty {
    :open_gate(gate) => {
      @store(gate, (@load(gate) | 1) +% 1)
      _ = @wake_oldest(u32(gate), everyone)
    }
    :uncount(count, amount) => @uncount(count, amount)
    :counted_sleep(word, count) => {
      // The oldest sleeper has waited since before the notification, if any has. The word stays as
      // it is, since a change would also end the wait of everyone who's on their way to sleep.
      gone = if was_reached(dying, word) { @wake_oldest(u32(word), 1) } else { 1 }
      @uncount(count, u32(gone))
    }
  }
}

// A count is only too low for this if it was stored over, and that mustn't stop a kill.
fn Kernel.uncount(edit self, count: Address, amount: u32) {
  waiters = @load(count)
  if amount <= waiters < too_many_waiters { @store(count, waiters - amount) }
}
