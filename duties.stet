// Finishes what a thread that dies still owed to the sleepers on a word.
//
// A lock's word names its owner, but other words don't show who was about to act on them. So a
// thread records its duty in the step that takes it on, and clears it in the step that does it.
// Neither is a kernel entry.

part of futex

pub type Duty =
  // It has to change this word and wake all of its sleepers. The word's low bit says that someone
  // may be asleep, and is left clear.
  | open_gate(Address)

// Says what `kill` has to do for a thread, in place of any earlier duty.
pub fn Kernel.set_duty(edit self, thread: Thread, duty: Duty?) {
  require duty is not some(owed) or owed.fits(@memory.size)

  @duties[u32(thread)] = duty
}

fn Duty.fits(self, words: Size) -> Bool {
  match self {
    :open_gate(gate) => u32(gate) < words
  }
}

fn Kernel.carry_out(edit self, duty: Duty) {
  match duty {
    :open_gate(gate) => {
      @store(gate, (@load(gate) | 1) +% 1)
      _ = @wake_oldest(u32(gate), everyone)
    }
  }
}
