// Why a thread's links lead to each of its locks.

part of futex

spec fn locks_from(memory: [u32], lock: u32, steps: Int) -> [u32] {
  decreases steps

  if steps <= 0 or lock + lock_size > memory.size { return [] }
  [lock] + locks_from(memory, memory[lock + next_link], steps - 1)
}

// Locks that share no words are few enough for `recover_listed` to reach them all.
proof fn locks_fit(memory: [u32], first: u32, locks: [u32]) {
  require is_lock_list(memory, first, locks)
  claim locks.size <= memory.size / lock_size

  pigeonhole_in_range(locks, lock => Int(lock) / lock_size, 0, memory.size / lock_size)
}

proof fn follows_the_list(memory: [u32], first: u32, locks: [u32], at: Int, steps: Int) {
  require is_lock_list(memory, first, locks), memory.size <= no_lock
  require 0 <= at <= locks.size, steps >= locks.size - at
  decreases locks.size - at
  claim locks_from(memory, locks.get(at) else no_lock, steps) == locks[at..]

  if at < locks.size { follows_the_list(memory, first, locks, at + 1, steps - 1) }
}

proof fn listed_are(kernel: Kernel, thread: Thread, locks: [u32]) {
  require is_lock_list(kernel.memory, kernel.first_lock(thread), locks)
  claim kernel.listed(thread) == locks and kernel.is_list_whole(thread)

  locks_fit(kernel.memory, kernel.first_lock(thread), locks)
  follows_the_list(kernel.memory, kernel.first_lock(thread), locks, 0, kernel.memory.size)
}

// Some of a thread's locks were marked, each with its oldest sleeper woken, and that's all.
spec fn Kernel.has_only_recovered(self, before: Kernel, thread: Thread) -> Bool {
  @memory.size == before.memory.size
    and only_sleeps_ended(before.tasks, @tasks, :woken)
    and @has_only_shed(before)
    and @has_kept_in_line(before.ready())
    and have_same_locks(before.tasks, @tasks)
    and (every word: u32 {
      if word >= @memory.size or @memory[word] == before.memory[word] {
        queue(@tasks, word) == queue(before.tasks, word)
      } else {
        before.is_owner(thread, word)
          and @is_marked(word)
          and @has_woken_first(queue(before.tasks, word))
      }
    })
    and every id, was in before.tasks {
      before.is_owner(thread, was.word)
        or (@tasks[id].state == was.state and @deadline(id) == before.deadline(id))
    }
}
