# Notes

## Open questions
None.

## What must always hold
1. A thread never goes to sleep if the word has already changed.
2. Each wait ends exactly once, by wakeup, timeout or interruption.
3. Moving a sleeper to another word doesn't wake it or lose it.
4. When a lock's owner dies, the next thread to take it is told so, and nobody is told so falsely.
5. Two threads never hold one mutex, and nobody passes a barrier early.
6. No thread is left asleep on a free mutex, after a notification that was meant for it, or at a
   barrier whose round is full, whoever dies. A notification that has replied is never lost with a
   waiter that dies before its wait replies.
7. Waiting and waking allocate nothing, and a lock that nobody else wants never enters the kernel.
8. A death in a condition variable's call costs at most one later notification that enters the
   kernel while nobody waits (here it costs none), and no number of deaths hides a living waiter.
9. Apart from its locks, a death only disturbs the barrier or condition variable in whose call the
   thread died, and ends at most one other wait on that condition variable.

## Other rules
- A wait compares the word before it looks at the deadline, and a deadline that has come doesn't sleep.
- Sleepers with the same deadline time out in the order of their thread numbers.
- Interrupting a thread that isn't asleep does nothing, and isn't remembered.
- A killed sleeper's wait ends by interruption.
- A wakeup is needless if the thread sleeps again in the same call, or in a wait on the same condition
  variable that follows at once.
- A requeue from a word to itself moves nobody.
- A mutex isn't fair: a running thread may take it ahead of one that was just woken.
- Locking a mutex twice replies `already_owner`. Unlocking or waiting without it replies `not_owner`.
- After a mutex was contended, one unlock may enter the kernel though its sleepers have all left.
- A thread that exits holding a mutex counts as a dead owner.
- Only the next taker is told of a dead owner, and the lock is ordinary once it unlocks it.
- A thread that dies inside a mutex or condition variable call may cause one extra wakeup on the mutex.
- A wait on a condition variable replies `owner_died` in preference to `timed_out` or `interrupted`.
  If it had been notified, it never replies with those two.
- An owner's death doesn't wake those who wait on a condition variable and haven't been notified,
  unless it has a notification to pass on.
- If a notified waiter is killed before its wait replies, the condition variable's oldest sleeper is
  notified in its place, even one that came later. A waiter that wasn't notified ends no other wait.
- A notifier that's killed before its call replies promises nothing.
- A thread that's killed at a barrier counts as having arrived, from its call's first step. If it was
  its round's last, the others reply `done`, nobody gets `last_to_arrive`, and a later round's
  sleepers may be woken needlessly. A thread that comes in its place is a new arrival.
- If a count of waiters was stored over, and is less than a dead thread owes, `kill` leaves it alone.
- A dead thread's number shouldn't be passed to `announce`, `list_lock` or `set_duty`. Nothing checks
  that.
- A run's counts start where the machine's last run returned, so they include steps that were taken
  by hand and a run that failed.
- There can be up to 2^30 - 1 threads, since a lock word has 30 bits for its owner.
