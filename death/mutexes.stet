// Frees a dead thread's mutexes, with a mark for their next owners.

part of futex

spec fn Kernel.is_owner(self, thread: Thread, word: Int) -> Bool {
  0 <= word < @memory.size and lock_word.owner(@memory[word]) == thread
}

spec fn Kernel.may_recover(self, thread: Thread, word: Int) -> Bool {
  @is_owner(thread, word) or word == @tasks[u32(thread)].announced_lock
}

spec fn Kernel.is_marked(self, word: Int) -> Bool {
  0 <= word < @memory.size and @memory[word] == lock_word.owner_died_bit
}

// The first of these sleepers has been woken, if there are any.
spec fn Kernel.has_woken_first(self, line: [TaskId]) -> Bool {
  line.size == 0 or (line[0] < @tasks.size and @tasks[line[0]].state == :ready(:woken))
}

// `dying` is the thread's task as it was before it was killed, and `locks` is what it had listed.
fn Kernel.recover_locks(edit self, thread: Thread, dying: Task, locks: ProofOnly<List<u32>>) {
  spec announced = dying.announced_lock

  proved require u32(thread) < @tasks.size, announced == no_lock or announced < @memory.size

  claim never panics except [add_to]
  claim only_sleeps_ended(old @tasks, @tasks, :woken) and have_same_locks(old @tasks, @tasks)
  claim @has_only_shed(old self) and @has_kept_in_line((old self).ready())
  claim @memory.size == old @memory.size and every word in 0..@memory.size {
    @memory[word] == (old @memory)[word] or ((old self).is_owner(thread, word) and @is_marked(word))
  }

  claim if is_lock_list(old @memory, dying.first_lock, locks) {
    every lock in locks {
      if (old self).is_owner(thread, lock) {
        @is_marked(lock) and @has_woken_first(queue(old @tasks, lock))
      }
    }
  }

  claim if announced != no_lock {
    (@is_marked(announced) or not (old self).is_owner(thread, announced))
      and @has_woken_first(queue(old @tasks, announced))
  }

  claim every word: u32 {
    word == announced
      or (old self).is_owner(thread, word)
      or queue(@tasks, word) == queue(old @tasks, word)
  }

  claim every id, was in old @tasks {
    was.word == announced
      or (old self).is_owner(thread, was.word)
      or (@tasks[id].state == was.state and @deadline(id) == (old self).deadline(id))
  }

  @recover_listed(thread, dying.first_lock, locks)
  if dying.announced_lock != no_lock {
    // Even if it didn't own this lock, it may have owed a wakeup: its own for a release, or one
    // that it was given and hadn't passed on. The word can't show that, so a sleeper has to look
    // again.
    _ = @mark_if_owned(thread, dying.announced_lock)
    _ = @wake_oldest(dying.announced_lock, 1)
  }
}

// The dead thread could have written anything over its links, so they may point outside memory, at
// another thread's lock or around in a circle.
fn Kernel.recover_listed(edit self, thread: Thread, first_lock: u32, locks: ProofOnly<List<u32>>) {
  spec is_whole = is_lock_list(old @memory, first_lock, locks)

  proved require u32(thread) < @tasks.size

  claim never panics except [add_to]
  claim @has_only_recovered(old self, thread)
  claim if is_whole {
    every lock in locks { @is_marked(lock) or not (old self).is_owner(thread, lock) }
  }

  proof if is_whole { locks_fit(@memory, first_lock, locks) }
  var word = first_lock
  for done in 0..@memory.size / lock_size {
    invariant @has_only_recovered(old self, thread)
    invariant if is_whole {
      done <= locks.size
        and word == (locks.get(done) else no_lock)
        and (every at in 0..done {
          @is_marked(locks[at]) or not (old self).is_owner(thread, locks[at])
        })
        and every at in done..locks.size {
          @memory[locks[at] + next_link] == (old @memory)[locks[at] + next_link]
        }
    }

    if not @has_lock_at(word) { return }
    if @mark_if_owned(thread, word) { _ = @wake_oldest(word, 1) }
    word = @memory[word + next_link]
  }
}

// The waiters bit is cleared, as in a release. The sleeper who is woken sets it again.
fn Kernel.mark_if_owned(edit self, thread: Thread, word: u32) -> Bool {
  proved require u32(thread) < @tasks.size, word < @memory.size

  if lock_word.owner(@memory[word]) != thread { return false }
  @memory[word] = lock_word.owner_died_bit

  // A writer's turn at a read-write lock isn't a hold. If it had one, `drop_stake` counts that.
  if @role(thread, Address(word)) is none { add_to(edit @counts.recovered_locks, 1) }
  true
}
