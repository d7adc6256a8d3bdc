const ann = Thread(0)
const bob = Thread(1)
const cat = Thread(2)
const door = Address(0)
const hall = Address(1)

// Ann, Bob and Cat are asleep on the door, in that order.
fn three_sleepers() -> Kernel {
  var kernel = Kernel.new(threads: 3, words: 2)
  for thread in [ann, bob, cat] { _ = kernel.wait(thread, door, 0) }
  kernel
}

fn Kernel.resume_all(edit self) -> List<(Thread, Ending)> {
  var all = List<(Thread, Ending)>()
  while @resume() is some(resumed) { all.push((resumed.thread, resumed.ending)) }
  all
}

test "a thread doesn't sleep on a word that has changed" {
  var kernel = Kernel.new(threads: 1, words: 1)
  kernel.store(door, 1)
  expect kernel.wait(ann, door, 0) == :changed
  expect kernel.state(ann) == :running and kernel.wake(door, everyone) == 0
  expect kernel.counts == Counts { wait_calls: 1, wake_calls: 1 }
}

test "sleepers wake oldest first, and only as many as were asked for" {
  var kernel = three_sleepers()
  expect kernel.wake(hall, everyone) == 0 and kernel.wake(door, 0) == 0
  expect kernel.wake(door, 2) == 2
  expect kernel.resume_all() == [(ann, :woken), (bob, :woken)]
  expect kernel.state(cat) == :asleep
}

test "a store wakes nobody" {
  var kernel = three_sleepers()
  kernel.store(door, 1)
  expect kernel.resume() is none
}

test "the atomic operations return what the word held, and their sums wrap around" {
  var kernel = Kernel.new(threads: 0, words: 1)
  expect kernel.fetch_sub(door, 2) == 0 and kernel.fetch_add(door, 7) == 0xffff_fffe
  expect kernel.fetch_or(door, 3) == 5 and kernel.swap(door, 1) == 7
  expect kernel.compare_swap(door, 0, 9) == 1 and kernel.compare_swap(door, 1, 2) == 1
  expect kernel.fetch_increment(door, last: 3) == 2 and kernel.fetch_increment(door, last: 3) == 3
  expect kernel.load(door) == 0
}

test "taking the counts starts them again" {
  var kernel = three_sleepers()
  expect kernel.take_counts().kernel_entries() == 3
  expect kernel.counts == Counts {}
}

test "a sleeper times out at its deadline, and not before" {
  var kernel = Kernel.new(threads: 3, words: 1)
  _ = kernel.wait(cat, door, 0, deadline: 10)
  _ = kernel.wait(bob, door, 0, deadline: 10)
  _ = kernel.wait(ann, door, 0, deadline: Int.max_value())
  kernel.advance_to(9)
  expect kernel.resume() is none and kernel.next_deadline() == 10
  kernel.advance_to(10)
  expect kernel.resume_all() == [(bob, :timed_out), (cat, :timed_out)]
  kernel.advance_to(Int.max_value())
  expect kernel.resume_all() == [(ann, :timed_out)]
}

test "a wait whose deadline has come doesn't sleep, and still reports a changed word" {
  var kernel = Kernel.new(threads: 1, words: 1)
  deadline = each(0, -1, Int.min_value())
  expect kernel.wait(ann, door, 0, deadline) == :timed_out
  expect kernel.wait(ann, door, 1, deadline) == :changed
  expect kernel.state(ann) == :running and kernel.resume() is none
}

test "when a wakeup, a timeout and an interruption race, only the first counts" {
  var kernel = Kernel.new(threads: 1, words: 1)
  _ = kernel.wait(ann, door, 0, deadline: 5)
  first = each(Ending.all)
  for ending in [first, each(Ending.all), each(Ending.all)] {
    match ending {
      :woken => _ = kernel.wake(door, everyone)
      :timed_out => kernel.advance_to(5)
      :interrupted => _ = kernel.interrupt(ann)
    }
  }

  expect kernel.resume_all() == [(ann, first)]
  expect kernel.counts.wakeups + kernel.counts.timeouts + kernel.counts.interruptions == 1
}

test "an old deadline doesn't end a later sleep" {
  var kernel = Kernel.new(threads: 1, words: 1)
  _ = kernel.wait(ann, door, 0, deadline: 5)
  _ = kernel.wake(door, 1)
  _ = kernel.resume()
  _ = kernel.wait(ann, door, 0)
  kernel.advance_to(100)
  expect kernel.state(ann) == :asleep
}

test "a wakeup isn't spent on a thread that was interrupted" {
  var kernel = three_sleepers()
  expect kernel.interrupt(ann) and kernel.wake(door, 1) == 1
  expect kernel.resume_all() == [(ann, :interrupted), (bob, :woken)]
}

test "moved sleepers stay asleep, behind those who were there first" {
  var kernel = Kernel.new(threads: 3, words: 2)
  for thread in [ann, bob] { _ = kernel.wait(thread, door, 0) }
  _ = kernel.wait(cat, hall, 0)
  expect kernel.requeue(door, hall, wake: 0, move: everyone) == Requeued { woken: 0, moved: 2 }
  expect kernel.wake(door, everyone) == 0 and kernel.resume() is none
  expect kernel.wake(hall, everyone) == 3
  expect kernel.resume_all() == [(cat, :woken), (ann, :woken), (bob, :woken)]
}

test "a requeue wakes the oldest, moves the next and leaves the rest" {
  var kernel = three_sleepers()
  expect kernel.requeue(door, hall, wake: 1, move: 1) == Requeued { woken: 1, moved: 1 }
  expect kernel.wake(door, everyone) == 1
  expect kernel.resume_all() == [(ann, :woken), (cat, :woken)]
}

test "each thread that a requeue wakes learns whether it moved others, for that sleep alone" {
  var kernel = three_sleepers()
  move = each(0, 1)
  _ = kernel.requeue(door, hall, wake: 2, move)
  for _ in 0..2 { expect kernel.resume()?.moved_others == (move > 0) }
  _ = kernel.wait(ann, door, 0)
  _ = kernel.interrupt(ann)
  expect kernel.resume()?.moved_others == false
}

test "a moved sleeper keeps its deadline, and learns where it ended up" {
  var kernel = Kernel.new(threads: 1, words: 2)
  _ = kernel.wait(ann, door, 0, deadline: 5)
  _ = kernel.requeue(door, hall, wake: 0, move: 1)
  kernel.advance_to(5)
  expect kernel.resume()
    == Resumed { thread: ann, ending: :timed_out, address: hall, left_others: false }
  expect kernel.wake(hall, everyone) == 0
}

test "a requeue to the same word moves nobody" {
  var kernel = three_sleepers()
  expect kernel.requeue(door, door, wake: 1, move: everyone) == Requeued { woken: 1, moved: 0 }
}

test "a compared requeue does nothing if the word has changed" {
  var kernel = three_sleepers()
  kernel.store(door, 1)
  expect kernel.compare_requeue(door, 0, hall, wake: 1, move: everyone) is none
  expect kernel.resume() is none and kernel.wake(hall, everyone) == 0
}
