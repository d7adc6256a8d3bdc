// Records which mutexes each thread holds, so that death/mutexes.stet can recover them.
//
// The kernel never sees an uncontended lock being taken, so each thread keeps a list of the locks
// that it holds, linked through the locks' own memory. A thread can die between taking a lock and
// listing it, so it also announces the lock that it's working on. None of that is a kernel entry.
//
//   To take a lock:  announce it, write its word, list it, announce none.
//   To release one:  announce it, unlist it, clear its word, wake a sleeper, announce none.

part of futex

// A lock is a word in the format of lock_word.stet, followed by two links for its owner's list.
pub const lock_size: u32 = 3
const next_link = 1
const previous_link = 2

// The locks that a thread's links lead to, latest first.
spec fn Kernel.listed(self, thread: Thread) -> [u32] {
  opaque
  locks_from(@memory, @first_lock(thread), @memory.size)
}

// Nothing has been stored over the links of a thread's list.
spec fn Kernel.is_list_whole(self, thread: Thread) -> Bool {
  is_lock_list(@memory, @first_lock(thread), @listed(thread))
}

spec fn Kernel.first_lock(self, thread: Thread) -> u32 {
  @tasks.get(u32(thread))?.first_lock else no_lock
}

// These locks are linked both ways, in this order, and share no words.
spec fn is_lock_list(memory: [u32], first: u32, locks: [u32]) -> Bool {
  first == (locks.first() else no_lock) and every at, lock in locks {
    lock + lock_size <= memory.size
      and memory[lock + next_link] == (if at == locks.size - 1 { no_lock } else { locks[at + 1] })
      and memory[lock + previous_link] == (if at == 0 { no_lock } else { locks[at - 1] })
      and every earlier in 0..at { are_apart(locks[earlier], lock) }
  }
}

spec fn are_apart(a: Int, b: Int) -> Bool { a + lock_size <= b or b + lock_size <= a }

// Only these locks' links were written, and no other thread's list starts anywhere new.
spec fn Kernel.has_only_relisted(self, before: Kernel, thread: Thread, locks: [u32]) -> Bool {
  @memory.size == before.memory.size
    and (every word in 0..@memory.size {
      @memory[word] == before.memory[word]
        or locks.has(word - next_link)
        or locks.has(word - previous_link)
    })
    and every other: Thread {
      other == thread or @first_lock(other) == before.first_lock(other)
    }
}

// Names the lock that a thread is taking, releasing or sleeping for.
pub fn Kernel.announce(edit self, thread: Thread, lock: Address?) {
  require lock is not some(address) or @has_lock_at(u32(address))

  claim @tasks[u32(thread)].announced_lock
    == if lock is some(address) { u32(address) } else { no_lock }
  claim @has_only_relisted(old self, thread, [])
    and @first_lock(thread) == (old self).first_lock(thread)

  @tasks[u32(thread)].announced_lock = if lock is some(address) { u32(address) } else { no_lock }
  proof links_are_kept(old self, @tasks)
}

// Adds a lock that a thread has just taken to its list.
pub fn Kernel.list_lock(edit self, thread: Thread, lock: Address) {
  spec locks = [u32(lock)] + (old self).listed(thread)
  spec is_proper = (old self).is_list_whole(thread)
    and every other in locks[1..] { are_apart(other, u32(lock)) }

  claim if is_proper { @is_list_whole(thread) and @listed(thread) == locks }
  claim if is_proper { @has_only_relisted(old self, thread, locks) }

  word = u32(lock)
  next = replace(edit @tasks[u32(thread)].first_lock, word)
  @memory[word + next_link] = next
  @memory[word + previous_link] = no_lock
  if next != no_lock { @memory[next + previous_link] = word }
  proof links_are_kept(old self, @tasks)
  proof if is_proper { listed_are(self, thread, locks) }
}

// Removes a lock that a thread is about to release from anywhere in its list. It has to be in that
// list, since its links are trusted.
pub fn Kernel.unlist_lock(edit self, thread: Thread, lock: Address) {
  spec locks = (old self).listed(thread)
  spec is_proper = (old self).is_list_whole(thread) and locks.has(u32(lock))

  claim if is_proper {
    @is_list_whole(thread) and @listed(thread) == without(locks, u32(lock))
  }

  claim if is_proper { @has_only_relisted(old self, thread, locks) }

  next = @memory[u32(lock) + next_link]
  previous = @memory[u32(lock) + previous_link]
  if next != no_lock { @memory[next + previous_link] = previous }
  if previous == no_lock {
    @tasks[u32(thread)].first_lock = next
  } else {
    @memory[previous + next_link] = next
  }

  proof links_are_kept(old self, @tasks)
  proof if is_proper {
    at = locks.find(u32(lock)) else 0
    ring.removes_one(locks, at)
    listed_are(self, thread, locks.without(at))
  }
}

fn Kernel.has_lock_at(self, word: u32) -> Bool { Int(word) + lock_size <= @memory.size }
