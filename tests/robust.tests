import futex { Address, Kernel, Thread }
import futex/lock_word { held_by, owner_died_bit }

const ann = Thread(0)
const bob = Thread(1)
const cat = Thread(2)
const locks = [Address(0), Address(3), Address(6)]

fn new_kernel() -> Kernel { Kernel.new(threads: 3, words: 9) }

fn hold(edit kernel: Kernel, thread: Thread, lock: Address) {
  kernel.store(lock, held_by(thread))
  kernel.list_lock(thread, lock)
}

test "the locks that a thread still holds are marked when it dies, and no others" {
  var kernel = new_kernel()
  for lock in locks { hold(edit kernel, ann, lock) }
  passed_on = each(locks)
  kernel.unlist_lock(ann, passed_on)
  hold(edit kernel, bob, passed_on)

  expect kernel.kill(ann) is none and kernel.state(ann) == :dead
  for lock in locks {
    expect kernel.load(lock) == if lock == passed_on { held_by(bob) } else { owner_died_bit }
  }

  expect kernel.counts.recovered_locks == 2 and kernel.counts.kernel_entries() == 0
}

test "one sleeper is woken for a dead thread's lock" {
  var kernel = new_kernel()
  hold(edit kernel, ann, locks[0])
  for thread in [bob, cat] { _ = kernel.wait(thread, locks[0], held_by(ann)) }
  _ = kernel.kill(ann)
  expect kernel.state(bob) == :ready(:woken) and kernel.state(cat) == :asleep
}

test "a lock that was taken but not yet listed is recovered" {
  var kernel = new_kernel()
  kernel.announce(ann, locks[2])
  kernel.store(locks[2], held_by(ann))
  _ = kernel.kill(ann)
  expect kernel.load(locks[2]) == owner_died_bit
}

test "a thread that dies halfway through a release still wakes a sleeper" {
  var kernel = new_kernel()
  kernel.store(locks[0], held_by(ann))
  _ = kernel.wait(bob, locks[0], held_by(ann))
  kernel.announce(ann, locks[0])

  // Cat may have taken the lock since, knowing nothing of Bob.
  word = each(0, held_by(cat))
  kernel.store(locks[0], word)
  _ = kernel.kill(ann)
  expect kernel.state(bob) == :ready(:woken) and kernel.load(locks[0]) == word
}

test "a killed thread's wait ends once, and only kill reports it" {
  var kernel = new_kernel()
  for thread in [ann, bob] { _ = kernel.wait(thread, locks[0], 0, deadline: 5) }
  _ = kernel.wake(locks[0], 1)
  expect kernel.kill(ann) == :woken and kernel.kill(bob) == :interrupted
  expect kernel.kill(bob) is none
  kernel.advance_to(5)
  expect kernel.resume() is none and kernel.wake(locks[0], 1) == 0
}

test "a restarted thread doesn't inherit the dead one's locks" {
  var kernel = new_kernel()
  hold(edit kernel, ann, locks[0])
  _ = kernel.kill(ann)
  kernel.restart(ann)
  expect kernel.state(ann) == :running
  kernel.store(locks[0], held_by(ann))
  _ = kernel.kill(ann)
  expect kernel.counts.recovered_locks == 1
}

test "a damaged list can't hang the kernel or free another thread's lock" {
  var kernel = new_kernel()
  hold(edit kernel, ann, locks[0])
  hold(edit kernel, bob, locks[1])
  kernel.store(locks[0] + 1, each(0, 1, 3, 7, 9, 0xffff_fffe))
  _ = kernel.kill(ann)
  expect kernel.load(locks[0]) == owner_died_bit and kernel.load(locks[1]) == held_by(bob)
}
