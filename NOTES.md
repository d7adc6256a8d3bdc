# Notes

## Open questions
- **Does a killed sleeper's wait count as ended?** The spec gives three endings, and death isn't one.
  Here it ends by interruption.
- **Must a dead owner's lock be declared repaired, as POSIX asks?** The spec only says that the next
  thread is told. Here that thread alone is told, and the lock is ordinary once it unlocks it.
- **What is a needless wakeup?** Here it's one after which the thread sleeps again for the same
  thing: in the same call, or in a wait on the same condition variable that follows at once.

## What must always hold
1. A thread never goes to sleep if the word has already changed.
2. Each wait ends exactly once, by wakeup, timeout or interruption.
3. Moving a sleeper to another word doesn't wake it or lose it.
4. When a lock's owner dies, the next thread to take it is told so, and nobody is told so falsely.
5. Two threads never hold one mutex, and nobody passes a barrier early.
6. No thread is left asleep on a free mutex, after a notification that was meant for it, or at a
   barrier that has opened.
7. Waiting and waking allocate nothing, and a lock that nobody else wants never enters the kernel.
