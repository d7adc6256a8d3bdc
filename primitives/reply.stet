// How a call to the thread library ended.
pub type Reply =
  // It did what was asked.
  | done
  // The thread holds the lock, but its last owner died, so what it protects may be half changed.
  | owner_died
  // Another thread is in the way, and the call was one that doesn't wait.
  | busy
  | timed_out
  | interrupted
  // It's the one thread in its round at a barrier that didn't have to wait.
  | last_to_arrive
  // The call was a mistake, and changed nothing.
  | not_owner
  | already_owner
  | too_many_locks
