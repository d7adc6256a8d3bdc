# Notes

## Open questions
- **Does a killed sleeper's wait count as ended?** The spec gives three endings, and death isn't one.
  Here it ends by interruption.
- **Must a dead owner's lock be declared repaired, as POSIX asks?** The spec only says that the next
  thread is told. Here that thread alone is told, and the lock is ordinary once it unlocks it.
- **What is a needless wakeup?** Here it's one after which the thread sleeps again for the same
  thing: in the same call, or in a wait on the same condition variable that follows at once.

## What must always hold
1. A thread never goes to sleep if the word has already changed.
2. Each wait ends exactly once, by wakeup, timeout or interruption.
3. Moving a sleeper to another word doesn't wake it or lose it.
4. When a lock's owner dies, the next thread to take it is told so, and nobody is told so falsely.
5. Two threads never hold one mutex, and nobody passes a barrier early.
6. No thread is left asleep on a free mutex, after a notification that was meant for it, or at a
   barrier that has opened. The exceptions for killed threads are below.
7. Waiting and waking allocate nothing, and a lock that nobody else wants never enters the kernel.

## Other rules
- A wait compares the word before it looks at the deadline, and a deadline that has come doesn't sleep.
- Sleepers with the same deadline time out in the order of their thread numbers.
- Interrupting a thread that isn't asleep does nothing, and isn't remembered.
- A requeue from a word to itself moves nobody.
- A mutex isn't fair: a running thread may take it ahead of one that was just woken.
- Locking a mutex twice replies `already_owner`. Unlocking or waiting without it replies `not_owner`.
- A thread that exits holding a mutex counts as a dead owner.
- A thread that dies inside a mutex or condition variable call may cause one extra wakeup on the mutex.
- A wait on a condition variable replies `owner_died` in preference to `timed_out` or `interrupted`.
  If it had been notified, it never replies with those two.
- An owner's death doesn't wake those who wait on a condition variable and haven't been notified.
- A waiter that's killed after `notify_one` chose it takes that notification with it.
- Once a waiter has been killed, notifying its condition variable may enter the kernel for nobody.
- A barrier doesn't survive deaths. If a round's last thread dies before its call ends, the others
  may sleep on, as they would if it had never come.
- A thread that stalls just before sleeping can miss its wakeup if a condition variable's or a
  barrier's 32-bit counter goes all the way around meanwhile.
- Storing into a held mutex's three words can keep its owner's other locks from being recovered.
- There can be up to 2^30 - 1 threads, since a lock word has 30 bits for its owner.
