// Records what each thread still owes to the sleepers on a word, for death/duty.stet to finish.
//
// A lock's word names its owner, but other words don't show who was about to act on them. So a
// thread records its duty in the step that takes it on, and clears it in the step that does it.
// Neither is a kernel entry.

part of futex

pub type Duty =
  // It has to change this word and wake all of its sleepers. The word's low bit says that someone
  // may be asleep, and is left clear.
  | open_gate(Address)
  // It has to take this many off a word that counts waiters.
  | uncount(Address, u32)
  // It has gone to sleep on the first word, and is counted in the second. Whoever wakes or moves it
  // takes it off the count, and its death then wakes the next sleeper in its place. Otherwise it
  // has to take itself off. Set this once `wait` has returned `asleep`. Later sleeps don't matter.
  | counted_sleep(Address, Address)
  // It's counted in the second word, and has to take itself off. It has been notified if the first
  // no longer holds this value, and its death then wakes the next sleeper there in its place.
  | about_to_sleep(Address, Address, u32)
  // It was notified without sleeping, and is no longer counted in the second word. Its death wakes
  // the next sleeper on the first in its place.
  | pass_on(Address, Address)

// A count that gets this high stays here. If it wrapped around to 0, it would hide the waiters.
pub const too_many_waiters: u32 = 0xffff_ffff

// Says what `kill` has to do for a thread, in place of any earlier duty.
pub fn Kernel.set_duty(edit self, thread: Thread, duty: Duty?) {
  require duty is not some(owed) or owed.fits(@memory.size)

  claim every id, each in @duties {
    each == if id == u32(thread) { duty } else { (old @duties)[id] }
  }

  @duties[u32(thread)] = duty
  @tasks[u32(thread)].reach.set_watch(duty_watcher, duty is some(:counted_sleep(_, _)))
  proof links_are_kept(old self, @tasks)
}

// Whether a thread's duty is a counted sleep that a wake or a move has reached. If not, the thread
// has to take itself off the count. `resume` can't show that, since it may have been moved back.
pub fn Kernel.was_reached(self, thread: Thread) -> Bool {
  @tasks[u32(thread)].reach.was_reached(duty_watcher)
}

fn Duty.fits(self, words: Size) -> Bool {
  match self {
    :open_gate(word) | :uncount(word, _) => u32(word) < words
    :counted_sleep(word, count) | :about_to_sleep(word, count, _) | :pass_on(word, count) =>
      u32(word) < words and u32(count) < words
  }
}
