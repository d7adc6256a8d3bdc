# Notes

## What must always hold
1. **Sleeping.** A thread never goes to sleep if the word has already changed. Each wait ends exactly
   once, by wakeup, timeout or interruption. Moving a sleeper to another word doesn't wake or lose it.
2. **Who holds a lock.** Two threads never hold one mutex, and nobody holds a read-write lock beside a
   writer, whoever dies or gives up. Once a thread has taken one for writing, no other writer gets it
   until that thread releases it or dies, even if it downgrades. Nobody passes a barrier early.
3. **Nobody is stranded,** whoever dies or gives up. No thread is left asleep for a lock that nothing
   keeps it from, after a notification that was meant for it, or at a barrier whose round is full. When
   no writer holds or wants a read-write lock, all waiting readers get in. A notification that has
   replied is never lost with a waiter that dies before its wait replies, and no number of deaths hides
   a living waiter.
4. **Who's told of a death.** When a mutex's owner or a read-write lock's writer dies, the next taker is
   told. At a read-write lock so is every later one, until a writer that was told has released or
   downgraded it. Nobody is told falsely, or of a reader, of a writer that only waited, or of one whose
   downgrade had replied.
5. **Whose turn it is** at a read-write lock. However the threads are scheduled, so long as each keeps
   running and holders release, readers and tries can't keep a writer out for good, whether it has slept
   or not, and writers can't keep an uninterrupted reader out for good.
   - A read that begins while writers want the lock, all of them asleep, waits until a writer has
     released or downgraded it, given up or died.
   - A write that begins after a reader has gone to sleep waits until that reader has had the lock, given
     up or died, unless the reader is interrupted.
   - A try at writing that begins after a writer has gone to sleep is refused, without delaying that
     writer, until it has had the lock, given up or died. A write that begins after its own deadline is
     such a try.
   - Whatever other threads do, a read has replied or gone to sleep within four of its own steps, counted
     afresh after an interruption.
6. **What a death disturbs.** Apart from its mutexes, and the read-write locks that it held or was
   calling on, a death only disturbs the barrier or condition variable in whose call the thread died,
   and ends at most one other wait on that condition variable.
7. **What calls cost.** Waiting and waking allocate nothing, and a lock that nobody else wants never
   enters the kernel. Readers alone never keep one another out or enter the kernel, and their calls take
   a fixed number of steps, as a lone writer's do. Once all waiting for a read-write lock has ended, at
   most two later calls enter the kernel for nothing, and a downgrade may be one of them. A death in a
   condition variable's call costs at most one later notification that enters the kernel while nobody
   waits (here it costs none).

## Other rules
### The kernel and the scheduler
- A wait compares the word before it looks at the deadline, and a deadline that has come doesn't sleep.
- Sleepers with the same deadline time out in the order of their thread numbers.
- Interrupting a thread that isn't asleep does nothing, and isn't remembered.
- A killed sleeper's wait ends by interruption.
- A requeue from a word to itself moves nobody.
- A `counted_sleep` duty or a `waiting_to_read` role is about the thread's latest sleep when it's set.
  That sleep was reached if a wake or any move reached it, whatever the thread has done since.
- If a count of waiters was stored over, and is less than a dead thread owes, `kill` leaves it alone.
- Clearing a role that a thread doesn't have does nothing, even if it has eight others.
- A dead thread's number shouldn't be passed to `announce`, `list_lock`, `set_duty` or `set_role`.
  Nothing checks that, and a second `kill` would act on it, as by marking a lock that nobody held.
- A wakeup also counts as needless if the thread's next call sleeps on the same condition variable.
- A run's counts start where the machine's last run returned, so they include steps that were taken
  by hand and a run that failed.
- There can be up to 2^30 - 1 threads, since a lock word has 30 bits for its owner.

### Mutexes, condition variables and barriers
- Asking for a lock that the thread holds replies `already_owner`, even with eight read-write locks held.
  Unlocking, releasing or waiting without a hold replies `not_owner`. Like `too_many_locks`, these
  change nothing.
- After a mutex was contended, one unlock may enter the kernel though its sleepers have all left. A
  thread that dies inside a call may cause one extra wakeup on the mutex, or among a lock's writers.
- Only a mutex's next taker is told of a dead owner. If that thread unlocks it, or waits on a condition
  variable, before it has repaired the data, the taker after it gets `done`.
- A wait on a condition variable replies `owner_died` in preference to `timed_out` or `interrupted`.
  If it had been notified, it never replies with those two.
- A notifier that's killed before its call replies promises nothing. So if a producer dies holding the
  mutex before it has notified, the waiters sleep on and aren't told.
- A waiter counts as notified once its wait would reply `done` if it lived, whether or not it slept. If
  it's then killed before it replies, the condition variable's oldest sleeper is notified in its place,
  even one that came later. No other death ends a wait there.
- One notification may reach a sleeper and also those who are on their way to sleep. Each of them passes
  it on if it's killed.
- A thread that's killed at a barrier counts as having arrived, from its call's first step. If it was
  its round's last, the others reply `done`, nobody gets `last_to_arrive`, and a later round's
  sleepers may be woken needlessly. If it's restarted and arrives again, it counts twice.

### Read-write locks
- A call that needn't wait succeeds even after its deadline, and an interruption doesn't end one. An
  interrupted reader loses its turn until it's asleep again.
- A reader that finds the lock barred, and is willing to wait, enters the kernel once even if the writer
  has gone by its next step. It then gets in without sleeping.
- A reader that's still asleep at its deadline has given up, even if the lock is free by its next step.
  One that's woken holds the lock from then on, so its call succeeds whatever its deadline, and its death
  counts as a recovered lock.
- Tries at writing reply `busy` from a waiting writer's first step, and until a writer's release,
  downgrade or refusal replies, even if nobody holds the lock. One that had already begun may still get
  ahead of a waiting writer.
- Only the writer whose turn it is keeps new readers out, and not if its call won't wait. So a reader may
  get in between two turns. One that begins in the middle of a release or a downgrade may get ahead of a
  writer that's asleep. Once that call has replied, the next writer is awake.
- A downgrade wakes the next writer so that it can keep new readers out. That wakeup is needless if the
  lock is still being read by then.
- A writer holds the lock from the step in which it sees that no readers are left, until the step of
  its release or downgrade that stops keeping readers out. Its death at any other step tells nobody, and
  recovers nothing unless it downgraded, which makes it a reader in that same step.
