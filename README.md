# futex
This package simulates how threads wait for one another. It's for people who design, test or teach locks and schedulers, and who want to see what a design costs, in runs that repeat exactly.

A thread library tries to enter the kernel only when a thread has to wait. The package has such a kernel, in which a simulated thread sleeps on a 32-bit word if that still holds an expected value, as with Linux's futex. Other threads wake the sleepers, or move them to another word. Mutexes, read-write locks, condition variables and barriers are built on top, and every run counts its kernel entries and needless wakeups.

You can also kill a thread at any step, and the others carry on. If it held a mutex, or held a lock for writing, the next thread to take that is told.

## Running a workload
Make a program, and add this package to it.

```sh
stet new hello tool empty
cd hello
stet add PATH/TO/THIS/FOLDER local/futex
```

A workload is a function that gives each thread's next call, or none to end the thread. Here four threads each take a mutex, and thread 0 exits without unlocking it, which counts as a death. Save this as src/main.stet.

```stet
import local/futex/machine { Machine }
import local/futex/sync { Call, Layout }

fn main() {
  var layout = Layout.new()
  mutex = layout.mutex()
  calls: List<Call> = [:lock(mutex), :work(10), :unlock(mutex)]

  var machine = Machine.new(layout, threads: 4, seed: 2), made = [0; 4]
  counts = machine.run(turn => {
    id = u32(turn.thread)
    if turn.reply == :owner_died { Console.print("thread {id} has to repair the shared data") }
    if id == 0 and made[id] == 2 { return none }
    made[id] += 1
    calls.get(made[id] - 1)
  })

  Console.print("{counts.kernel_entries()} kernel entries, {counts.needless_wakeups} needless wakeups")
}
```

`stet run` then prints this, and the same seed always gives the same run.

```text
thread 2 has to repair the shared data
5 kernel entries, 0 needless wakeups
```

A *kernel entry* is a wait, a wake or a requeue. A wakeup is *needless* if the thread goes back to sleep for the same thing. `machine.run` fails with `Deadlock` if threads are left asleep for good. `Call` in sync.stet lists all that a thread can do.

## The modules
| Module | What it has |
|-|-|
| `futex` | `Kernel`, with memory, waits, wakes, requeues, timeouts, interruptions, deaths and the counts |
| `futex/sync` | Mutexes, read-write locks, condition variables and barriers. A `Caller` runs a thread's call one atomic step at a time |
| `futex/machine` | A seeded scheduler for workloads, which can kill or interrupt a thread between any two steps |
| `futex/lock_word`, `futex/rwlock_words` | The formats of the locks' words, for building locks of your own |

A primitive of your own can survive deaths too. Its threads record their mutexes (robust.stet), their roles in read-write locks (stakes.stet) and a duty for `kill` to finish (duties.stet). `Kernel.wait_to_read` lets a reader in or puts it to sleep, in one entry. What a death does is in the folder death/.

## Read-write locks
Make one with `layout.rwlock()`. Any number of threads may hold it for reading, or one for writing, and `:release(lock)` ends either hold.

| To | Read | Write |
|-|-|-|
| Wait | `:read_lock(lock)` | `:write_lock(lock)` |
| Reply `busy` instead | `:try_read_lock(lock)` | `:try_write_lock(lock)` |
| Reply `timed_out` at a deadline | `:read_lock_until(lock, time)` | `:write_lock_until(lock, time)` |

Readers and writers take turns, and neither side starves the other, so long as each thread keeps running, holders release and readers aren't interrupted. Once it's a waiting writer's turn, it keeps new readers out. When it releases or downgrades the lock, gives up or dies, all the readers who slept get in before the next writer. A try at writing is refused while a writer is waiting.

If a writer dies holding the lock, every taker gets it with `owner_died`, until a writer that was told has released or downgraded it. Nobody is told of a dead reader.

`:downgrade(lock)` turns a hold for writing into one for reading, with no other writer in between. It never sleeps, works with eight locks held, and stays out of the kernel unless someone has waited for the lock. The readers who slept get in beside the thread, and so do new ones unless a writer is waiting. A thread that isn't writing the lock gets `not_owner`.

## Using the kernel from your own scheduler
Stop running a thread when its wait returns `:asleep`. `resume` says which thread may run again, and why.

```stet
import local/futex { Address, Kernel, Thread, everyone }

fn main() {
  var kernel = Kernel.new(threads: 3, words: 2)
  (door, hall) = (Address(0), Address(1))
  for id in 0..3 { _ = kernel.wait(Thread(id), door, expected: 0, deadline: 100) }

  _ = kernel.requeue(door, hall, wake: 1, move: everyone)  // This wakes 0, and moves 1 and 2.
  _ = kernel.interrupt(Thread(2))
  kernel.advance_to(100)
  while kernel.resume() is some(resumed) { Console.print("{resumed.thread}: {resumed.ending}") }
}
```
This prints `0: woken`, `2: interrupted` and `1: timed_out`.

## What workloads cost
`stet build demo/main.stet -o tmp/demo && tmp/demo` runs the workloads in demo/workloads.stet. In the six with jobs, one thread posts 100 batches of jobs to 16 workers, through a condition variable that either wakes its waiters or moves them to the mutex. In the last two, 16 threads each take a lock 100 times, and write one time in 20.

```text
workload                        entries  wakeups  needless  moved  recovered
mutex, 1 thread                       0        0         0      0          0
mutex, 16 threads                  3337     1573       369      0          0
mutex, 16 owners who die             16       15         0      0         16
barrier, 16 threads                1395     1275         0      0          0
16 jobs, notify_all by wake        7782     4207      1786      0          0
16 jobs, notify_all by requeue     5704     2638       225   1598          0
1 job, notify_all by wake          5355     3190      3061      0          0
1 job, notify_all by requeue       3327     1613      1484   1598          0
1 job, notify_one by wake           406      191        62      0          0
1 job, notify_one by requeue        361      130         1    115          0
1 write in 20, rwlock              1365     1133        56      0          0
1 write in 20, mutex               3297     1595       202      0          0
```

To time the kernel, run `stet build bench/main.stet -o tmp/bench && tmp/bench`. In the best of six runs on one machine, a wait, wake and resume took 17 ns with 100 threads. With a million it took 18 ns if they shared a word, and 40 ns if each had its own. With timeouts in random order it took 80 ns with 100 threads, and 420 ns with a million. Other runs were up to twice as slow.

## Limits
- **A thread may hold eight read-write locks at once,** beside any number of mutexes. Asking for a ninth replies `too_many_locks`.
- **A thread has one duty,** so some of a `Caller`'s calls replace one that you set with `set_duty`, and leave the thread with none. Those are a wait on a condition variable, a notification while a waiter is counted, the last arrival in a barrier's round, and the last reader's release when a writer is waiting for it.
- **Writers that are willing to wait aren't fair to one another, and nor are a mutex's takers.** A running thread may get ahead of one that was just woken. Under regular time slices, one can keep another out for good.
- **A read can wait behind a thread that has downgraded,** if a writer is waiting too. If that thread waits for the reader before it releases, they deadlock.
- **A read-write lock's words are its own.** A reader that's woken takes that to mean that it has the lock, so don't store into those words, or wake or move their sleepers.
- **Lock lists are trusted,** as in Linux. Storing into a held mutex's three words can keep its owner's other locks from being recovered, and can make its unlock panic or overwrite other words. Unlisting a lock that isn't in that thread's list can do the same to any thread's locks.
- **Counters have 32 bits.** A thread that stalls just before sleeping can miss its wakeup if a condition variable's or a barrier's counter goes all the way around meanwhile. If it's killed then, it passes no notification on.

## What's proved
These hold for a kernel of any size, after any calls.
- `wait` puts a thread to sleep exactly when the word still holds the expected value and its deadline hasn't come. No sleeper is lost, none sleeps past its deadline, and no sleep ends twice.
- A wake, or a requeue to another word, reaches the oldest sleepers on its word, as many as were asked for or as there are, and nobody else. Those who are moved stay asleep, with the same deadlines.
- The kernel's calls that begin, end or move a wait always return if they're used properly, unless a 64-bit count overflows. Neither they nor a `Caller`'s steps allocate.
- Killing a thread marks each mutex that it owned and had recorded, and wakes the oldest sleeper there. It carries out the thread's duty, and marks just the read-write locks that it was recorded as writing. It changes no word and wakes no sleeper that those records and its mutexes don't call for.

The proofs about a death suppose that nothing has overwritten the thread's list of mutexes, and that its locks and its duty's words don't overlap. They also can't tell a mutex from another word whose low 30 bits name the dead thread, so it's only tested that `kill` treats such a word properly.

Of calls on locks, only single steps are proved, and only those that return.
- A step of locking a mutex takes it only if it's free. A writer's step takes a read-write lock only if no readers are counted, and a reader's only if readers aren't barred. Those calls then reply `owner_died` exactly when the lock is marked. How a sleeping reader is given the lock is only tested.
- A read replies or sleeps within four of its own steps, counted afresh after an interruption.
- A writer's downgrade never sleeps. Its thread is recorded as a holder after every step, if nothing else changes its role.

## What's only tested
Whatever depends on several threads' steps together is tested and not proved.
- A lock never has holders that conflict, no wakeup or notification is lost, nobody passes a barrier early, readers and writers take turns, and just the right takers are told of a death. For these, up to four threads are run in every possible order, with kills, interruptions or timeouts at every step. Seven threads are also run in random orders, on everything but barriers.
- Neither readers nor writers starve the other side. One thread asks for a lock beside two that never stop, and every schedule of those is searched for one that keeps it out for good. That search has no deaths, interruptions or timeouts.
- The counts, the order of timeouts, the details that `resume` reports and the record of which sleeps were reached are compared with a plain version of the kernel.
- The rest has example tests. That includes the scheduler, the count of needless wakeups, that uncontended calls stay out of the kernel, and that the other calls don't panic.

## What's checked at run time
A call panics if it names a thread or a word that doesn't exist, waits with a thread that isn't running, restarts one that isn't dead, moves the clock back, steps a `Caller` that's idle or asleep, begins a call on one that's busy, resumes one that isn't asleep, or sets a role in a ninth read-write lock. So does asking for a barrier of no threads, or for more threads or words than there can be.

NOTES.md has the rules that must always hold, and the smaller ones, including what a thread's death can still cost the others.
