const ann = Thread(0)
const bob = Thread(1)
const cat = Thread(2)
const door = Address(0)
const hall = Address(1)

// Ann, Bob and Cat are asleep on the door, in that order.
fn three_sleepers() -> Kernel {
  var kernel = Kernel.new(threads: 3, words: 2)
  for thread in [ann, bob, cat] { _ = kernel.wait(thread, door, 0) }
  kernel
}

fn Kernel.resume_all(edit self) -> List<(Thread, Ending)> {
  var all = List<(Thread, Ending)>()
  while @resume() is some(resumed) { all.push((resumed.thread, resumed.ending)) }
  all
}

test "a thread doesn't sleep on a word that has changed" {
  var kernel = Kernel.new(threads: 1, words: 1)
  kernel.store(door, 1)
  expect kernel.wait(ann, door, 0) == :changed
  expect kernel.state(ann) == :running and kernel.wake(door, everyone) == 0
  expect kernel.counts == Counts { wait_calls: 1, wake_calls: 1 }
}

test "sleepers wake oldest first, and only as many as were asked for" {
  var kernel = three_sleepers()
  expect kernel.wake(hall, everyone) == 0 and kernel.wake(door, 0) == 0
  expect kernel.wake(door, 2) == 2
  expect kernel.resume_all() == [(ann, :woken), (bob, :woken)]
  expect kernel.state(cat) == :asleep
}

test "a store wakes nobody" {
  var kernel = three_sleepers()
  kernel.store(door, 1)
  expect kernel.resume() is none
}

test "taking the counts starts them again" {
  var kernel = three_sleepers()
  expect kernel.take_counts().kernel_entries() == 3
  expect kernel.counts == Counts {}
}
