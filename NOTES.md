# Notes

## What must always hold
1. A thread never goes to sleep if the word has already changed.
2. Each wait ends exactly once, by wakeup, timeout or interruption.
3. Moving a sleeper to another word doesn't wake it or lose it.
4. When a lock's owner dies, the next thread to take it is told so, and nobody is told so falsely.
5. Two threads never hold one mutex, and nobody passes a barrier early.
6. No thread is left asleep on a free mutex, after a notification that was meant for it, or at a
   barrier whose round is full, whoever dies. A notification that has replied is never lost with a
   waiter that dies before its wait replies.
7. Waiting and waking allocate nothing, and a lock that nobody else wants never enters the kernel.
8. A death in a condition variable's call costs at most one later notification that enters the
   kernel while nobody waits (here it costs none), and no number of deaths hides a living waiter.
9. Apart from its mutexes, and the read-write locks that it held or was calling on, a death only
   disturbs the barrier or condition variable in whose call the thread died, and ends at most one
   other wait on that condition variable.
10. While a writer holds a read-write lock, nobody else does, whoever dies or gives up.
11. Nobody is left asleep for a read-write lock that nothing keeps them from, whoever dies or gives
    up. When no writer holds or wants it, all waiting readers get in.
12. Every taker of a read-write lock is told of a dead writer until a writer that was told has
    released or downgraded it. Nobody is told falsely, or of a reader, or of a writer that only waited.
13. A read call that begins while writers want the lock, all of them asleep, waits until a writer has
    released or downgraded it, given up or died. A write call that begins after a reader has gone to
    sleep for the lock waits until that reader has had it, given up or died, unless the reader is
    interrupted.
14. Readers alone never keep one another out or enter the kernel, and their calls take a fixed number
    of steps, as a lone writer's do. Once all waiting for a read-write lock has ended, at most two
    later calls enter the kernel for nothing.
15. No other writer gets a read-write lock from the moment that a thread takes it for writing until
    that thread releases it or dies, even if it downgrades.
16. No taker of a read-write lock is told of the death of a thread whose downgrade of it has replied.
17. However the threads are scheduled, so long as each keeps running and holders release, readers and
    tries can't keep a writer out for good, whether it has slept or not.
18. A try at writing that begins after a writer has gone to sleep for the lock is refused, without
    delaying that writer, until it has had the lock, given up or died. A write that begins after its
    own deadline is such a try.
19. Whatever other threads do, a read call has replied or gone to sleep within a fixed number of its own
    steps (here four), counted afresh after an interruption. So as long as each thread keeps running and
    holders release, writers can't keep an uninterrupted reader out for good.

## Other rules
- A wait compares the word before it looks at the deadline, and a deadline that has come doesn't sleep.
- Sleepers with the same deadline time out in the order of their thread numbers.
- Interrupting a thread that isn't asleep does nothing, and isn't remembered.
- A killed sleeper's wait ends by interruption.
- A wakeup is needless if the thread sleeps again in the same call, or in a wait on the same condition
  variable that follows at once.
- A requeue from a word to itself moves nobody.
- A mutex isn't fair: a running thread may take it ahead of one that was just woken, every time.
- Locking a mutex twice replies `already_owner`. Unlocking or waiting without it replies `not_owner`.
- After a mutex was contended, one unlock may enter the kernel though its sleepers have all left.
- A thread that exits holding a mutex counts as a dead owner.
- Only a mutex's next taker is told of a dead owner, and the mutex is ordinary once it unlocks it.
- A thread that dies inside a mutex or condition variable call may cause one extra wakeup on the mutex.
- A wait on a condition variable replies `owner_died` in preference to `timed_out` or `interrupted`.
  If it had been notified, it never replies with those two.
- An owner's death doesn't wake those who wait on a condition variable and haven't been notified,
  unless it has a notification to pass on.
- A waiter counts as notified once its wait would reply `done` if it lived, whether or not it slept. If
  it's then killed before it replies, the condition variable's oldest sleeper is notified in its place,
  even one that came later. A waiter that wasn't notified ends no other wait.
- One notification may reach a sleeper and also those who are on their way to sleep. Each of them passes
  it on if it's killed.
- A notifier that's killed before its call replies promises nothing.
- A thread that's killed at a barrier counts as having arrived, from its call's first step. If it was
  its round's last, the others reply `done`, nobody gets `last_to_arrive`, and a later round's
  sleepers may be woken needlessly. A thread that comes in its place is a new arrival.
- A `counted_sleep` duty or a `waiting_to_read` role is about the thread's latest sleep when it's set.
  That sleep was reached if a wake or any move reached it, whatever the thread has done since.
- If a count of waiters was stored over, and is less than a dead thread owes, `kill` leaves it alone.
- Asking again for a read-write lock, either way, replies `already_owner`, even with eight held.
  Releasing one without a hold replies `not_owner`. Like `too_many_locks`, these change nothing.
- A call on a read-write lock that needn't wait succeeds even after its deadline, and an interruption
  doesn't end one. An interrupted reader loses its turn until it's asleep again.
- A reader that finds the lock barred, and is willing to wait, enters the kernel once even if the writer
  has gone by its next step. It then gets in without sleeping.
- A reader that's still asleep at its deadline has given up, even if the lock is free by its next step.
- Writers that are willing to wait take turns as they would at a mutex, so a running one may get ahead
  of one that was just woken. A turn lasts until the writer's release, downgrade or refusal replies,
  and other writers' tries reply `busy` meanwhile.
- Tries at writing are refused from a waiting writer's first step, even if nobody holds the lock. One
  that had already begun may still get ahead of that writer. A write counts as a try if its deadline
  has come by its first step.
- A read call that begins in the middle of a writer's release or downgrade may get in ahead of a writer
  that's asleep, since that call counts as the one that it waits for. Once it has replied, the next
  writer is awake.
- A downgrade may enter the kernel for waiters that have all gone, within the two calls of rule 14.
- A downgrade wakes the next writer so that it can keep new readers out. That wakeup is needless if the
  lock is still being read by then.
- Only the writer whose turn it is keeps new readers out, and not if its call won't wait. So a reader
  may get in between two turns.
- When a writer's turn ends, every sleeping reader is let in. It holds the lock from its wakeup, so its
  call then succeeds whatever its deadline, and its death counts as a recovered lock.
- A writer holds the lock from the step in which it sees that no readers are left, until the step of
  its release or downgrade that stops keeping readers out. Its death at any other step tells nobody, and
  recovers nothing unless it downgraded, which makes it a reader in that same step.
- A writer that dies inside a call on a read-write lock may cause one extra wakeup among its writers.
- Clearing a role that a thread doesn't have does nothing, even if it has eight others.
- A dead thread's number shouldn't be passed to `announce`, `list_lock`, `set_duty` or `set_role`.
  Nothing checks that.
- A run's counts start where the machine's last run returned, so they include steps that were taken
  by hand and a run that failed.
- There can be up to 2^30 - 1 threads, since a lock word has 30 bits for its owner.
