// Recovers the locks of a thread that dies.
//
// The kernel never sees an uncontended lock being taken, so each thread keeps a list of the locks
// that it holds, linked through the locks' own memory. A thread can die between taking a lock and
// listing it, so it also announces the lock that it's working on. None of that is a kernel entry.
//
//   To take a lock:  announce it, write its word, list it, announce none.
//   To release one:  announce it, unlist it, clear its word, wake a sleeper, announce none.

part of futex

// A lock is a word in the format of lock_word.stet, followed by two links for its owner's list.
pub const lock_size: u32 = 3
const next_link = 1
const previous_link = 2

// Names the lock that a thread is taking, releasing or sleeping for.
pub fn Kernel.announce(edit self, thread: Thread, lock: Address?) {
  require lock is not some(address) or @has_lock_at(u32(address))

  @tasks[u32(thread)].announced_lock = if lock is some(address) { u32(address) } else { no_lock }
  proof links_are_kept(old self, @tasks)
}

// Adds a lock that a thread has just taken to its list.
pub fn Kernel.list_lock(edit self, thread: Thread, lock: Address) {
  word = u32(lock)
  next = replace(edit @tasks[u32(thread)].first_lock, word)
  @memory[word + next_link] = next
  @memory[word + previous_link] = no_lock
  if next != no_lock { @memory[next + previous_link] = word }
  proof links_are_kept(old self, @tasks)
}

// Removes a lock that a thread is about to release from anywhere in its list.
pub fn Kernel.unlist_lock(edit self, thread: Thread, lock: Address) {
  next = @memory[u32(lock) + next_link]
  previous = @memory[u32(lock) + previous_link]
  if next != no_lock { @memory[next + previous_link] = previous }
  if previous == no_lock {
    @tasks[u32(thread)].first_lock = next
  } else {
    @memory[previous + next_link] = next
  }

  proof links_are_kept(old self, @tasks)
}

// Ends a thread, whether it exits or crashes, and frees its locks with a mark for their next
// owners. A sleeper is interrupted first. If the thread was in a wait, `resume` won't report it, so
// this returns how it ended. Killing a dead thread does nothing.
pub fn Kernel.kill(edit self, thread: Thread) -> Ending? {
  claim never allocates
  claim @state(thread) is :dead
  claim result == match old @state(thread) {
    :asleep => some(Ending.interrupted)
    :ready(ending) => some(ending)
    :running | :dead => none
  }

  claim every other in 0..@tasks.size {
    other == u32(thread)
      or @tasks[other].state == (old @tasks)[other].state
      or ((old @tasks)[other].state is :asleep and @tasks[other].state == :ready(:woken))
  }

  // No lock is freed or marked unless this thread owned it.
  claim @memory.size == old @memory.size and every word in 0..@memory.size {
    @memory[word] == (old @memory)[word]
      or (lock_word.owner((old @memory)[word]) == thread
        and @memory[word] == lock_word.owner_died_bit)
  }

  id = u32(thread)
  _ = @interrupt(thread)
  var unreported: Ending? = none
  if @tasks[id].state is :ready(ending) {
    unreported = ending
    @leave_ready(id)
  }

  spec alive = self
  proof first_is_queued(@queues, @tasks, id)
  dead = replace(edit @tasks[id], Task { state: :dead })
  proof links_are_kept(alive, @tasks)
  @recover_listed(thread, dead.first_lock)
  if dead.announced_lock != no_lock {
    // Even if it didn't own this lock, it may have owed a wakeup: its own for a release, or one
    // that it was given and hadn't passed on. The word can't show that, so a sleeper has to look
    // again.
    _ = @mark_if_owned(thread, dead.announced_lock)
    _ = @wake_oldest(dead.announced_lock, 1)
  }

  unreported
}

// Starts a new thread under a dead one's number.
pub fn Kernel.restart(edit self, thread: Thread) {
  require @state(thread) is :dead

  @tasks[u32(thread)].state = :running
  proof links_are_kept(old self, @tasks)
}

// The dead thread could have written anything over its links, so they may point outside memory, at
// another thread's lock or around in a circle.
fn Kernel.recover_listed(edit self, thread: Thread, first_lock: u32) {
  claim only_sleeps_ended(old @tasks, @tasks, :woken)

  var word = first_lock
  for _ in 0..@memory.size / lock_size {
    invariant only_sleeps_ended(old @tasks, @tasks, :woken)

    if not @has_lock_at(word) { return }
    if @mark_if_owned(thread, word) { _ = @wake_oldest(word, 1) }
    word = @memory[word + next_link]
  }
}

// The waiters bit is cleared, as in a release. The sleeper who is woken sets it again.
fn Kernel.mark_if_owned(edit self, thread: Thread, word: u32) -> Bool {
  if lock_word.owner(@memory[word]) != thread { return false }
  @memory[word] = lock_word.owner_died_bit
  @counts.recovered_locks += 1
  true
}

fn Kernel.has_lock_at(self, word: u32) -> Bool { Int(word) + lock_size <= @memory.size }
