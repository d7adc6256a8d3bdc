# futex
A wait-queue core for simulated threads. A thread sleeps on a 32-bit word if it still holds an expected value, and others wake the sleepers or move them to another word. If a lock's owner dies, the next thread to take it is told. Mutexes, condition variables and barriers are built on top, and every run counts its kernel entries and needless wakeups.

Add it to a project with `stet add PATH/TO/THIS/FOLDER local/futex`.

| Module | What it has |
|-|-|
| `futex` | `Kernel`: memory, `wait`, `wake`, `requeue`, timeouts, `interrupt`, `kill` and the counts |
| `futex/sync` | Mutexes, condition variables and barriers. A `Caller` runs a thread's call one atomic step at a time |
| `futex/machine` | A seeded scheduler for workloads, which can kill or interrupt a thread between any two steps |
| `futex/lock_word` | The format of a lock word, for building a recoverable lock of your own (see robust.stet) |

## Running a workload
A workload is a function that gives each thread's next call, or none to end the thread. Here four threads each take a mutex, and thread 0 exits without unlocking it.

```stet
import local/futex/machine { Machine }
import local/futex/sync { Call, Layout }

fn main() {
  var layout = Layout.new()
  mutex = layout.mutex()
  calls: List<Call> = [:lock(mutex), :work(10), :unlock(mutex)]

  var machine = Machine.new(layout, threads: 4, seed: 2), made = [0; 4]
  counts = machine.run(turn => {
    id = u32(turn.thread)
    if turn.reply == :owner_died { Console.print("thread {id} has to repair the shared data") }
    if id == 0 and made[id] == 2 { return none }
    made[id] += 1
    calls.get(made[id] - 1)
  })

  Console.print("{counts.kernel_entries()} kernel entries, {counts.needless_wakeups} needless wakeups")
}
```
`run` fails with `Deadlock` if threads are left asleep for good.

## Using the kernel from your own scheduler
Stop running a thread when its wait returns `:asleep`. `resume` says which thread may run again, and why.

```stet
import local/futex { Address, Kernel, Thread, everyone }

fn main() {
  var kernel = Kernel.new(threads: 3, words: 2)
  (door, hall) = (Address(0), Address(1))
  for id in 0..3 { _ = kernel.wait(Thread(id), door, expected: 0, deadline: 100) }

  _ = kernel.requeue(door, hall, wake: 1, move: everyone)  // This wakes 0, and moves 1 and 2.
  _ = kernel.interrupt(Thread(2))
  kernel.advance_to(100)
  while kernel.resume() is some(resumed) { Console.print("{resumed.thread}: {resumed.ending}") }
}
```
This prints `0: woken`, `2: interrupted` and `1: timed_out`. Naming a thread or a word that doesn't exist, or waiting with a thread that isn't running, is a panic.

## What workloads cost
`stet build demo/main.stet -o tmp/demo && tmp/demo` runs the workloads in demo/workloads.stet. In the last six, one thread posts 100 batches of jobs to 16 workers, through a condition variable that either wakes its waiters or moves them to the mutex.

```text
workload                        entries  wakeups  needless  moved  recovered
mutex, 1 thread                       0        0         0      0          0
mutex, 16 threads                  3337     1573       369      0          0
mutex, 16 owners who die             16       15         0      0         16
barrier, 16 threads                1395     1275         0      0          0
16 jobs, notify_all by wake        7782     4207      1786      0          0
16 jobs, notify_all by requeue     5704     2638       225   1598          0
1 job, notify_all by wake          5355     3190      3061      0          0
1 job, notify_all by requeue       3327     1613      1484   1598          0
1 job, notify_one by wake           406      191        62      0          0
1 job, notify_one by requeue        361      130         1    115          0
```

A *kernel entry* is a wait, a wake or a requeue. A wakeup is *needless* if the thread goes back to sleep for the same thing.

To time it, run `stet build bench/main.stet -o tmp/bench && tmp/bench`. On one machine, a wait, wake and resume took about 15 ns with 100 threads, and 25 to 50 ns with a million. With timeouts in random order it took 100 and 500 ns.

## What's proved
These hold for every call that returns. Freedom from panics is only tested.
- `wait` puts its thread to sleep exactly when the word holds the expected value and the deadline hasn't come.
- Waking, requeueing, interrupting and advancing the clock change no thread's state except to end a sleep, each with its own reason. So a sleep can't end twice. This rests on a check, made whenever a sleep ends, that the thread is asleep.
- `resume` reports a sleep's ending as it sets that thread running, and `kill` reports one that hadn't been reported.
- A requeue that's asked to wake nobody changes no thread's state.
- `kill` changes no word except to mark a lock that names the dead thread as its owner.
- The step that takes a mutex only takes a free one, and chooses the reply `owner_died` exactly when the mutex was marked.
- Waiting, waking, requeueing, timing out, interrupting, resuming, killing and a `Caller`'s steps never allocate.

## What's only tested
- That the right sleepers are woken, moved and timed out, in order, that none is lost, and that the counts are right. The kernel is compared with a plain version that keeps one list.
- That `kill` finds all of a thread's locks, that a mutex has one holder, that no wakeup is lost and that nobody passes a barrier early. Small scenarios of three or four threads are run in every possible order, with kills, interruptions or timeouts at every step. Barriers are tried with interruptions only.
- That uncontended calls stay out of the kernel, the count of needless wakeups, and the scheduler.

NOTES.md has the smaller rules, including what a thread's death can still cost the others.
