// The format of a read-write lock's words, which the kernel and a thread library have to agree on.

pub module

import ./futex { Address, lock_size }

// The first words are a mutex, at which writers take turns. Five more follow it.
pub const rwlock_size: u32 = lock_size + 5

// This word counts the readers that hold the lock. Its low bit says that the writer whose turn it
// is has barred new ones.
pub fn state(lock: Address) -> Address { lock + Address(lock_size) }

// Barred readers sleep on this word and not on the state, which changes whenever a reader leaves.
// It's shut before they're barred, and opened after that ends.
pub fn door(lock: Address) -> Address { state(lock) + 1 }

// A writer sleeps on this word until the readers have left. It's 1 if that may have begun.
pub fn gate(lock: Address) -> Address { state(lock) + 2 }

// This word is 1 from a writer's death until another writer releases or downgrades the lock, and
// otherwise 0.
pub fn mark(lock: Address) -> Address { state(lock) + 3 }

// This word counts the writers that are willing to wait, and haven't got their turns yet. A write
// that won't wait stays away from the mutex unless it's 0. Their role is `waiting_to_write`, and
// one whose role is `in_line` isn't counted.
pub fn line(lock: Address) -> Address { state(lock) + 4 }

// What the door can hold.
pub const open: u32 = 0
pub const shut: u32 = 1
pub const shut_with_sleepers: u32 = 2

pub const barred_bit: u32 = 1

// A reader that's woken may leave before it has been counted, so sums of these wrap around. Only
// the next writer goes by the count, and its turn doesn't begin until that's right again.
pub const one_reader: u32 = 2

pub fn is_barred(word: u32) -> Bool { (word & barred_bit) != 0 }

pub fn readers(word: u32) -> u32 { word / one_reader }

pub fn unbarred(word: u32) -> u32 { word & ~barred_bit }

// Whether a writer is waiting for just one reader to leave.
pub fn awaits_last_reader(word: u32) -> Bool { word == one_reader + barred_bit }
