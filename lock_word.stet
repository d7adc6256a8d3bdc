// The format of a lock's first word, which the kernel and a thread library have to agree on.
//
//   bit 31        someone may be asleep on the lock, so releasing it takes a wakeup
//   bit 30        its last owner died, and nobody has taken it since
//   bits 0 to 29  its owner's number plus 1, or 0 if it's free

pub module

import ./futex { Thread }

pub const waiters_bit: u32 = 1 << 31
pub const owner_died_bit: u32 = 1 << 30
const owner_mask: u32 = owner_died_bit - 1

// No more threads than this can be told apart as owners.
pub const max_threads: u32 = owner_mask

// The word for a lock that a thread has just taken.
pub fn held_by(thread: Thread, has_waiters: Bool = false) -> u32 {
  require u32(thread) < max_threads

  claim owner(result) == thread and not owner_died(result)
  claim ((result & waiters_bit) != 0) == has_waiters

  (u32(thread) + 1) | if has_waiters { waiters_bit } else { 0 }
}

pub fn owner(word: u32) -> Thread? {
  claim if result is some(thread) {
    u32(thread) + 1 == word % (1 << 30)
  } else {
    word % (1 << 30) == 0
  }

  tag = word & owner_mask
  if tag == 0 { none } else { Thread(tag - 1) }
}

pub fn has_waiters(word: u32) -> Bool {
  claim result == (word >= 1 << 31)

  (word & waiters_bit) != 0
}

pub fn owner_died(word: u32) -> Bool {
  claim result == (word % (1 << 31) >= 1 << 30)

  (word & owner_died_bit) != 0
}
