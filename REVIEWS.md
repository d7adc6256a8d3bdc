# Reviews

## 2027-01-07, of 811652d
I read the code, and called it from a separate project. These found nothing wrong:
- README.md's two examples, its table and the benchmark.
- 100,000 seeded runs of 2 to 11 threads that mix mutexes, read-write locks, downgrades and both kinds
  of condition variable, with deadlines, kills, restarts and interruptions. No lock was shared wrongly,
  no death went untold or was told falsely, nobody was stranded, and every sleep was counted as ended.
- Eight workloads with 100,000 and a million threads, including tied deadlines and the largest one.
  The slowest took 4.6 s.
- Two to five threads that take a mutex or write a lock, one step each in turn. They got equal shares.

### Bugs
**1. A waiting writer starves, and keeps no readers out, while others retry `try_write_lock`.**
- Input: nine threads on one lock each take one step a round, in the order of their numbers, and are
  resumed before every step. Threads 0 and 1 repeat `read_lock`, `work(20)`, `release`, and 1 starts
  at round 10. Threads 2 to 7 repeat `try_write_lock`. Thread 8 calls `write_lock` at round 100.
- Right answer: thread 8 gets the lock once the readers inside have left, as it does at round 124
  without threads 2 to 7. README.md says "Neither side starves. A waiting writer keeps new readers out".
- What it did: after a million rounds thread 8 hadn't replied, and had gone to sleep 122,437 times.
  83,325 reads had got in since it asked, and no writer of any kind had. With three threads retrying,
  it starves too if it asks at round 104.
- By hand: thread 0 reads, thread 1 takes two steps of `try_write_lock`, and thread 2 calls
  `write_lock` and sleeps. Thread 3's `read_lock` replies `done`. Thread 1 replies `busy` and takes two
  steps of its next try before 2 runs, so 2 sleeps again. That went on for 100,000 reads.
- On a `Machine` with 16 such readers and seeds 0 to 2, the write let 5 to 11 reads by with nobody
  retrying, and 2,247 to 5,522 with 100 retrying. With 1,000 and seed 1, it was still waiting after
  300 million ticks and 196,634 reads.
- NOTES.md lets a reader in "between two turns", and rule 13's words are kept, since a thread that
  retries isn't asleep. Neither tells a user that readers can shut out every writer for good.

**2. A notification dies with a waiter that it reached just before that waiter slept.** This is minor.
- Input: thread 0 locks a mutex and takes four steps of `wait`, so it has unlocked but isn't asleep.
  Thread 2 finishes `notify_one`. Thread 1 locks, waits and sleeps. Thread 0 is killed.
- Right answer: thread 1 replies `done`. Thread 0 had the notification, since it replies `done` if
  it's left alive. NOTES.md says that the oldest sleeper is then notified in its place, "even one that
  came later", and rule 6 that a notification is never lost with a waiter that dies.
- What it did: thread 1 stays asleep, with either delivery, and whether or not 2 held the mutex. If
  thread 0 takes a fifth step first, and so sleeps, 1 does reply `done`.
- I only saw it with a waiter that came after the notification, which would usually have seen the
  condition for itself. The ticket on deaths didn't ask for that case, so NOTES.md may promise too much.

### Known gaps, for the owner to decide
I tried those that README.md and NOTES.md name. These could hurt a user.
- **A read after a downgrade can wait,** though the ticket says that it doesn't. Thread 0 writes, 1
  sleeps to write, and 0 downgrades. Thread 2's try at reading replies `busy`, and its read sleeps. If 0
  waits for 2 before it releases, they deadlock. This is NOTES.md's first open question.
- **A downgrade can enter the kernel with nobody waiting.** It did so twice after a reader and a writer
  had timed out. This is the second open question.
- **A try at writing can fail on a lock that nobody holds.** Two steps into a writer's release, a try
  at reading replies `done`, but a try at writing replies `busy`.
- **A restarted thread counts twice at a barrier.** At a barrier of three, thread 0 arrives, is killed,
  restarts and arrives again. Thread 1's arrival opens it without thread 2, who then sleeps alone.
- **A death is told once.** A thread that gets a mutex with `owner_died`, and waits on its condition
  variable before it has repaired the data, leaves the next taker with `done`.
- **A producer that dies holding the mutex, before it has notified, wakes no waiter.** They sleep on,
  and aren't told.
- **A dead thread's number is accepted.** After `set_role(…, :writing)` on a dead thread, a second
  `kill` marks a lock that nobody held, though "killing a dead thread does nothing".
- **The limits are real.** One store over a held lock's link left its dead owner's other mutex locked
  for good. A stray `wake` let a reader in beside a writer. A waiter missed its notification once I had
  moved the counter on by the rest of 2^32.

README.md doesn't quite name this one: `set_role(thread, lock, none)` panics if the thread has roles in
eight other locks, though it sets no role. A `Caller` never does that.

## 2027-01-07, of 22556ed
The code is as it was above, so those bugs stand. I looked where that review didn't, from a separate
project and a scratch copy. These found nothing wrong:
- 100,000 seeded runs of 2 to 12 threads at uneven speeds, with two barriers beside a mutex and a
  read-write lock, with kills, restarts, interruptions, late resumes and barrier words about to wrap.
  Nobody passed early or was stranded in a full round, and needless wakeups matched my own count.
- Every order of larger cases than the tests have, with their checks: four threads on a mutex, with
  deadlines and two kills; four on a read-write lock, with a downgrade and either deadlines, a try and
  one kill, or two kills; and a timed and an untimed waiter, with two kills. One more, of six arrivals
  by four threads at a barrier, ran out of memory and so shows nothing.
- The death of a thread with 666,666 contended mutexes, and one notification passed through 999,999
  killed waiters. Each took under half a second.
- Sleepers on words spaced to collide in the hash. The worst that I found, in 3 GB of simulated memory,
  took 2 µs a wait and wake.
- Going on with a `Machine` after its program failed, and after a deadlock.

### Bugs
**1. `kill` treats a sleep that timed out as a wakeup, if the thread has slept elsewhere since.** This
needs a primitive of the user's own, built with `set_duty` or `set_role`. I didn't see it with only a
`Caller`'s calls.
- Input: thread 0 adds 1 to `count`, waits on `word` until tick 10, and sets
  `:counted_sleep(word, count)`. It times out and is resumed. Before it takes itself off the count, it
  locks a mutex that thread 2 holds, as a condition variable whose mutex guards its count would. It
  sleeps there, and is killed.
- Right answer: `count` is 0, as it is if the mutex was free. Nobody woke or moved thread 0, so
  duties.stet says that it had to take itself off, and README.md that the count goes down by what it owed.
- What it did: `count` stays 1 with nobody waiting. If thread 1 is a counted sleeper too, it's woken
  though nobody notified, and `count` is again left 1. The same happens after an interruption, and if
  thread 0 is killed once it has the mutex.
- With a role, a writer gets in beside a reader. Thread 1 reads, and thread 2 sleeps to write. Thread 0
  sets the door to `shut_with_sleepers`, waits there until tick 10, and sets `:waiting_to_read`. It times
  out, is resumed, waits on an unrelated word with that role still set, and is killed. It never held the
  lock, so thread 2 should sleep on, as it does without the second wait. Instead one lock counts as
  recovered, and 2 replies `done` while 1 still reads, against rule 10.
- A move can also be forgotten. Counted sleeper 0 is requeued to another word and taken off the count,
  thread 1 becomes a counted sleeper, and 0 is requeued back and killed. Thread 1 should be woken in its
  place, as it is without the move back. It sleeps on with `count` at 0, so a notifier that goes by the
  count would miss it.

**2. A reader starves behind one writer that runs faster than it.**
- Input: two threads on one lock are resumed before every step. In each round, counted from 0, thread 0
  takes 16 steps and then thread 1 takes one. Thread 0 repeats `write_lock`, `work(20)`, `release`.
  Thread 1 calls `read_lock` in round 1.
- Right answer: thread 1 gets the lock after a write or two, as it does in round 2 if it asks in round 0.
  README.md says "Neither side starves".
- What it did: after a million rounds, thread 1 had taken 999,999 steps and hadn't replied or slept, while
  499,999 writes got in. The counts were all 0, so they give no sign of it.
- It needs a regular scheduler and uneven speeds. With 1 to 64 steps a round for the writer, `work` of 1
  to 40 and eight starting rounds, the reader was still out after 5,000 rounds in 1,595 of 20,480 runs.
  The least ratio was six to one. No reader starved in 7,680 runs with equal time slices.
- Rule 13's words are kept, since it only protects a reader that has gone to sleep. README.md names no
  such exception. Unlike the first bug of the last review, this uses no tries.

### Known gaps, for the owner to decide
These are beside those of the last review.
- **One writer can starve another under plain time slicing.** Threads 0 and 1 repeat `write_lock`,
  `work(20)`, `release`, and thread 2 does the same with `read_lock`. Each in turn runs for 10 steps or
  until it sleeps. In a million rounds, threads 0 and 2 got the lock 200,000 times each, and thread 1
  never did. One writer starved for 29 of the slice lengths from 1 to 40. With slices of one step, or on
  a `Machine`, they shared evenly. NOTES.md says that a running writer "may get ahead", but a reader of
  README.md's "Neither side starves" wouldn't expect that to go on for good.
- **So can a mutex's owner.** Two threads repeat `lock`, `work(20)`, `unlock`, with slices of 100 steps.
  One got the mutex 4,125,000 times, and the other never. Only NOTES.md says that a mutex isn't fair.
