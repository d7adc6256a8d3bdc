# futex
A wait-queue core for simulated threads. A thread sleeps on a 32-bit word if it still holds an expected value, and others wake the sleepers or move them to another word. If a lock's owner dies, the next thread to take it is told. Mutexes, read-write locks, condition variables and barriers are built on top, and every run counts its kernel entries and needless wakeups.

All four survive a thread's death at any step. A read-write lock loses the dead thread's holds, a barrier still opens for a full round, a notification passes to another waiter if the one that it reached dies before its wait replies, and notifying nobody still stays out of the kernel.

Add it to a project with `stet add PATH/TO/THIS/FOLDER local/futex`.

| Module | What it has |
|-|-|
| `futex` | `Kernel`: memory, `wait`, `wake`, `requeue`, timeouts, `interrupt`, `kill` and the counts. With `set_duty`, a thread says what `kill` should finish for it (see duties.stet), and with `set_role`, what it is to a read-write lock. `wait_to_read` lets a reader in or puts it to sleep, in one entry (see stakes.stet) |
| `futex/sync` | Mutexes, read-write locks, condition variables and barriers. A `Caller` runs a thread's call one atomic step at a time |
| `futex/machine` | A seeded scheduler for workloads, which can kill or interrupt a thread between any two steps |
| `futex/lock_word` | The format of a lock word, for building a recoverable lock of your own (see robust.stet) |
| `futex/rwlock_words` | The format of a read-write lock's words |

## Running a workload
A workload is a function that gives each thread's next call, or none to end the thread. Here four threads each take a mutex, and thread 0 exits without unlocking it.

```stet
import local/futex/machine { Machine }
import local/futex/sync { Call, Layout }

fn main() {
  var layout = Layout.new()
  mutex = layout.mutex()
  calls: List<Call> = [:lock(mutex), :work(10), :unlock(mutex)]

  var machine = Machine.new(layout, threads: 4, seed: 2), made = [0; 4]
  counts = machine.run(turn => {
    id = u32(turn.thread)
    if turn.reply == :owner_died { Console.print("thread {id} has to repair the shared data") }
    if id == 0 and made[id] == 2 { return none }
    made[id] += 1
    calls.get(made[id] - 1)
  })

  Console.print("{counts.kernel_entries()} kernel entries, {counts.needless_wakeups} needless wakeups")
}
```
`run` fails with `Deadlock` if threads are left asleep for good.

## Read-write locks
Make one with `layout.rwlock()`. Any number of threads may hold it for reading, or one for writing, and `:release(lock)` ends either hold.

| To | Read | Write |
|-|-|-|
| Wait | `:read_lock(lock)` | `:write_lock(lock)` |
| Reply `busy` instead | `:try_read_lock(lock)` | `:try_write_lock(lock)` |
| Reply `timed_out` at a deadline | `:read_lock_until(lock, time)` | `:write_lock_until(lock, time)` |

Neither side starves the other. However the threads are scheduled, so long as each keeps running and holders release, writers can't keep an uninterrupted reader out for good, and readers and tries can't keep a writer out for good. That promises nothing between writers that are willing to wait (see Limits).

Once it's a waiting writer's turn, it keeps new readers out. A read replies or goes to sleep within four of its own steps, counted afresh after an interruption. When the writer releases or downgrades the lock, gives up or dies, all the readers who slept get in before the next writer. Readers alone never enter the kernel.

A try at writing stays behind a writer that's waiting. If it begins after that writer has gone to sleep, it replies `busy` without delaying it, until that writer has had the lock, given up or died. So does a write that begins after its own deadline, but it replies `timed_out`.

If a writer dies holding the lock, every taker gets it with `owner_died`, until a writer that was told has released or downgraded it. Nobody is told of a dead reader, or of a writer that only waited.

A writer that only needs to read from now on calls `:downgrade(lock)`. That turns its hold into one for reading, with no other writer in between, and replies `done`. It never sleeps, and stays out of the kernel unless someone has waited for the lock. The readers who slept get in beside it, and so do new ones, unless a writer is waiting, which keeps them out as it would behind any reader. The thread is then an ordinary reader, and ends its hold with `:release(lock)`. It has one hold throughout, so it can downgrade with eight locks held. A thread that isn't writing the lock gets `not_owner`.

## Using the kernel from your own scheduler
Stop running a thread when its wait returns `:asleep`. `resume` says which thread may run again, and why.

```stet
import local/futex { Address, Kernel, Thread, everyone }

fn main() {
  var kernel = Kernel.new(threads: 3, words: 2)
  (door, hall) = (Address(0), Address(1))
  for id in 0..3 { _ = kernel.wait(Thread(id), door, expected: 0, deadline: 100) }

  _ = kernel.requeue(door, hall, wake: 1, move: everyone)  // This wakes 0, and moves 1 and 2.
  _ = kernel.interrupt(Thread(2))
  kernel.advance_to(100)
  while kernel.resume() is some(resumed) { Console.print("{resumed.thread}: {resumed.ending}") }
}
```
This prints `0: woken`, `2: interrupted` and `1: timed_out`. Naming a thread or a word that doesn't exist, or waiting with a thread that isn't running, is a panic.

## What workloads cost
`stet build demo/main.stet -o tmp/demo && tmp/demo` runs the workloads in demo/workloads.stet. In the six with jobs, one thread posts 100 batches of jobs to 16 workers, through a condition variable that either wakes its waiters or moves them to the mutex. In the last two, 16 threads each take a lock 100 times, and write one time in 20.

```text
workload                        entries  wakeups  needless  moved  recovered
mutex, 1 thread                       0        0         0      0          0
mutex, 16 threads                  3337     1573       369      0          0
mutex, 16 owners who die             16       15         0      0         16
barrier, 16 threads                1395     1275         0      0          0
16 jobs, notify_all by wake        7782     4207      1786      0          0
16 jobs, notify_all by requeue     5704     2638       225   1598          0
1 job, notify_all by wake          5355     3190      3061      0          0
1 job, notify_all by requeue       3327     1613      1484   1598          0
1 job, notify_one by wake           406      191        62      0          0
1 job, notify_one by requeue        361      130         1    115          0
1 write in 20, rwlock              1365     1133        56      0          0
1 write in 20, mutex               3297     1595       202      0          0
```

A *kernel entry* is a wait of either kind, a wake or a requeue. A wakeup is *needless* if the thread goes back to sleep for the same thing.

To time it, run `stet build bench/main.stet -o tmp/bench && tmp/bench`. On one machine, a wait, wake and resume took about 15 ns with 100 threads, and 25 to 50 ns with a million. With timeouts in random order it took 100 and 500 ns.

## Limits
- **A thread may hold eight read-write locks at once,** beside any number of mutexes. Asking for a ninth replies `too_many_locks`.
- **Writers that are willing to wait aren't fair to one another, and nor are a mutex's takers.** A running thread may get ahead of one that was just woken. Under regular time slices, one can keep another out for good.
- **A read can wait behind a thread that has downgraded,** if a writer is waiting too. If that thread waits for the reader before it releases, they deadlock.
- **A read-write lock's words are its own.** A reader that's woken takes that to mean that it has the lock, so don't store into those words, or wake or move their sleepers.
- **Lock lists are trusted,** as in Linux. Storing into a held mutex's three words can keep its owner's other locks from being recovered, and can make its unlock panic or overwrite other words. Unlisting a lock that isn't in that thread's list can do the same to any thread's locks.
- **Counters have 32 bits.** A thread that stalls just before sleeping can miss its wakeup if a condition variable's or a barrier's counter goes all the way around meanwhile. If it's killed then, it passes no notification on.

## What's proved
These hold for a kernel of any size, after any calls.
- No thread is lost. Every sleeper is in its word's queue, once, and every thread whose sleep has ended is in line for `resume`, once. Only a sleeper has a deadline, and nobody sleeps past theirs.
- `wait` puts its thread to sleep exactly when the word holds the expected value and the deadline hasn't come. The thread joins the back of that word's queue.
- `wait_to_read` counts its thread as one more reader exactly when readers aren't barred. Otherwise, unless the deadline has come, it flags the lock's door and puts the thread to sleep at the back of that queue. It writes nothing else.
- `wake` ends the sleeps of that word's oldest sleepers, as many as were asked for or as there are, and nobody else's.
- A requeue wakes in the same way, and then moves the next oldest to the back of the other word's queue, still asleep and with the same deadlines.
- `advance_to` times out exactly those whose deadlines have come, `next_deadline` is the earliest deadline, and `interrupt` ends only the sleep that it names.
- A sleep can't end twice. `resume` reports the endings in the order that they happened, each as it sets its thread running, and `kill` reports one that hadn't been reported. No other call begins, ends or moves a wait, and a sleeper's deadline never changes.
- Only `advance_to` moves the clock. Only the stores, the atomic operations, `wait_to_read`, `list_lock`, `unlist_lock` and `kill` write to memory.
- Listing a lock that overlaps none in the thread's list, or unlisting one that's in it, keeps that list whole and writes only to those locks' links.
- Both waits, `wake`, the requeues, `interrupt`, `advance_to`, `resume` and `kill` always return if their `require` lines are met, unless a 64-bit count overflows. Neither they nor a `Caller`'s steps allocate.

### When a thread is killed
- Each mutex that it owned, and had listed or announced, is marked as having a dead owner, and its oldest sleeper is woken.
- Its duty is carried out, once. If it had to open a gate, the gate changes and all who sleep on it are woken. If it was counted as a waiter, or had yet to take others off that count, the count goes down by what it owed. But if the kernel recorded that a wake or a move had reached the sleep that the duty was set for, just the oldest sleeper left is woken, and is taken off the count instead. If it was about to sleep on a word that has since changed, or had a notification to pass on, the oldest sleeper there is woken too, and is taken off the count.
- Of the read-write locks in which it had recorded a role, those that it was writing are marked, and no others. If it held or barred one as a writer, or was downgrading it, readers are left neither barred nor asleep for it.
- It's left with no duty or role, and the others keep theirs. Apart from `kill`, only `set_duty` and `set_role` change those.
- Nothing else is disturbed. Words change and sleepers wake only on the mutexes that it owned or had announced, and where its duty and its roles call for it.

Those proofs have three gaps.
- **They can't tell a mutex from a word that looks like one.** Any word whose low 30 bits hold the dead thread's number plus 1 counts as a mutex that it owns, such as a count of one waiter when thread 0 dies. So it's only tested that `kill` leaves such a word and its sleepers alone, and that it carries out a duty on one.
- Finding the listed locks supposes that the thread's list is whole. A list lives in simulated memory, so a store over a held lock's links can break it. What else is proved of `kill` holds even then.
- They suppose that the thread's mutexes, its read-write locks and its duty's words don't overlap, apart from the mutex that each read-write lock begins with.

### A step of a call on a lock
- A step only takes a mutex that's free, and the reply is then `owner_died` exactly when the mutex was marked. Until then, a step can only carry on, give up or reply `already_owner`.
- A writer's step takes a read-write lock only when no readers are counted, and bars new ones as it does. A reader's step lets it in only when readers aren't barred, and counts it as it does. A call that has the lock replies `owner_died` exactly when the lock is marked. One that hasn't can only carry on, give up or reply `already_owner` or `too_many_locks`. How a sleeping reader is given the lock is only tested.
- A read call has replied or gone to sleep within four of its own steps, whatever other threads do in between.
- A downgrade never sleeps. It replies `not_owner`, and changes nothing, exactly when its thread isn't recorded as writing the lock. Otherwise it can only reply `done`.
- A writer's downgrade first clears the mark. Its second step stops barring readers and counts the thread as one, if the lock is still as the writer took it. The thread is recorded as a holder after every step, and as an ordinary reader by its reply, so its death then doesn't mark the lock. That supposes that nothing else changes its role meanwhile.

These cover one step at a time, and only those that return. Apart from a read's four steps, it's only tested that a call goes on to reply. So is that it gives up only when it should.

## What's only tested
- That mutexes list, unlist and announce their locks at the right steps, that a mutex has one holder, that no wakeup is lost, that nobody passes a barrier early and that each round has one `last_to_arrive`. Small scenarios of three or four threads and up to three mutexes are run in every possible order, with kills, interruptions or timeouts at every step. Barriers are tried with an interruption or two kills. Seven threads that share two mutexes and three condition variables are run in random orders, with all of those faults at once.
- That barriers and condition variables set and clear their duties at the right steps, and that the kernel's record of whether a sleeper was reached is right. So it's those same runs that show that a death strands nobody in a full round, ends the oldest sleeper's wait just if the dead thread's would have replied `done`, ends no other and leaves the count of waiters exact.
- That a writer holds a read-write lock alone, that nobody is left asleep for one, that readers and writers take turns, that tries stay behind a writer that has slept and that just the right takers are told of a dead writer. Those rest on each thread recording the right role at each step, and on the counts of readers and of waiting writers being right, after a death too. Three or four threads on one lock are run in every possible order, with kills, interruptions or timeouts at every step, and seven threads on up to three locks in random orders. The same runs check the count of recovered locks, that a death leaves other read-write locks alone, and what calls cost once waiting has ended. The limit of eight and the replies to mistaken calls have examples, and setting and clearing roles is compared with a map.
- That neither side starves the other. One thread asks for a lock beside two that never stop reading, trying or, if it's a reader, writing. Every schedule of those is searched for one that goes on forever without letting it in. That search has no deaths, interruptions or timeouts.
- That no other writer gets in during or after a downgrade, that the readers who slept do, and that a death in one recovers one lock and is told only while the lock was still that thread's alone. Those same runs include downgrades, with three threads in every possible order. That a downgrade works with eight locks held, and takes five steps if nobody has waited, has examples.
- That giving up replies `busy` or `timed_out`, and that a condition variable's wait and a `Caller` pass `owner_died` on.
- The counts, the `address`, `left_others` and `moved_others` that `resume` reports, the order of the timeouts within one `advance_to`, and that timeouts and deaths leave the other sleepers in order. The kernel is compared with a plain version that keeps one list. That version also remembers every sleep, which shows that a duty or a role goes by the one that it was set for.
- That uncontended calls stay out of the kernel, the count of needless wakeups, that a condition variable's and a barrier's counters use all 32 bits, that a count of waiters stops at its top, the atomic operations, and the scheduler, including each run's counts.
- That all the other calls are free from panics.

## What's checked at run time
A call panics if it names a thread or a word that doesn't exist, waits with a thread that isn't running, restarts one that isn't dead, moves the clock back, steps a `Caller` that's idle or asleep, begins a call on one that's busy, resumes one that isn't asleep, or sets a role in a ninth read-write lock. So does asking for a barrier of no threads, or for more threads or words than there can be.

NOTES.md has the smaller rules, including what a thread's death can still cost the others.
