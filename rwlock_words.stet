// The format of a read-write lock's words, which the kernel and a thread library have to agree on.

pub module

import ./futex { Address, lock_size }

// The first words are a mutex, at which writers take turns. Three more follow it.
pub const rwlock_size: u32 = lock_size + 3

// Readers count themselves in this word, and sleep on it.
//
//   bits 2 to 31  how many readers hold the lock
//   bit 1         a reader may be asleep
//   bit 0         the writer whose turn it is has barred new readers
pub fn state(lock: Address) -> Address { lock + Address(lock_size) }

// A writer sleeps on this word until the readers have left. It's 1 if that may have begun.
pub fn gate(lock: Address) -> Address { state(lock) + 1 }

// This word is 1 from a writer's death until another writer releases the lock, and otherwise 0.
pub fn mark(lock: Address) -> Address { state(lock) + 2 }

pub const barred_bit: u32 = 1
pub const sleepers_bit: u32 = 2

// A reader that's woken may leave before it has been counted, so sums of these wrap around. Only
// the next writer goes by the count, and its turn doesn't begin until that's right again.
pub const one_reader: u32 = 4

pub fn is_barred(word: u32) -> Bool { (word & barred_bit) != 0 }

pub fn has_sleepers(word: u32) -> Bool { (word & sleepers_bit) != 0 }

pub fn readers(word: u32) -> u32 { word / one_reader }

// The word once a writer's turn has ended. That writer has to wake any sleepers.
pub fn unbarred(word: u32) -> u32 { word & ~(barred_bit | sleepers_bit) }

// Whether a writer is waiting for just one reader to leave.
pub fn awaits_last_reader(word: u32) -> Bool { is_barred(word) and readers(word) == 1 }
