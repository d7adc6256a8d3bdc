// Runs the sample workloads, and prints what each one cost.

import futex { Counts }
import unicode
import futex/sync { Delivery }
import ./workloads { Guard, Queue }

fn row(name: Str, counts: Counts) -> List<Text> {
  [
    name,
    "{counts.kernel_entries()}",
    "{counts.wakeups}",
    "{counts.needless_wakeups}",
    "{counts.moves}",
    "{counts.recovered_locks}",
  ]
}

fn main() {
  var rows: List<List<Text>> = [
    ["workload", "entries", "wakeups", "needless", "moved", "recovered"],
  ]
  rows.push(row("mutex, 1 thread", workloads.locking(threads: 1, rounds: 1600)))
  rows.push(row("mutex, 16 threads", workloads.locking(threads: 16, rounds: 100)))
  rows.push(row("mutex, 16 owners who die", workloads.dying_owners(threads: 16)))
  rows.push(row("barrier, 16 threads", workloads.phases(threads: 16, rounds: 100)))
  for (name, batch_size, notifies_all) in [
    ("16 jobs, notify_all", 16, true),
    ("1 job, notify_all", 1, true),
    ("1 job, notify_one", 1, false),
  ] {
    for delivery in [Delivery.wake, Delivery.requeue] {
      queue = Queue { workers: 16, batches: 100, batch_size, notifies_all, delivery }
      rows.push(row("{name} by {delivery.name}", queue.run()))
    }
  }

  for guard in Guard.all {
    counts = workloads.mostly_reading(threads: 16, rounds: 100, guard)
    rows.push(row("1 write in 20, {guard.name}", counts))
  }

  Console.print(
    unicode.format_table(rows, [:left, :right, :right, :right, :right, :right]).trim_end()
  )
}
