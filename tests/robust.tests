import futex { Address, Kernel, Thread }
import futex/lock_word { held_by, owner, owner_died_bit }

const ann = Thread(0)
const bob = Thread(1)
const cat = Thread(2)
const locks = [Address(0), Address(3), Address(6)]

fn new_kernel() -> Kernel { Kernel.new(threads: 3, words: 9) }

fn hold(edit kernel: Kernel, thread: Thread, lock: Address) {
  kernel.store(lock, held_by(thread))
  kernel.list_lock(thread, lock)
}

test "the locks that a thread still holds are marked when it dies, and no others" {
  var kernel = new_kernel()
  for lock in locks { hold(edit kernel, ann, lock) }
  passed_on = each(locks)
  kernel.unlist_lock(ann, passed_on)
  hold(edit kernel, bob, passed_on)

  expect kernel.kill(ann) is none and kernel.state(ann) == :dead
  for lock in locks {
    expect kernel.load(lock) == if lock == passed_on { held_by(bob) } else { owner_died_bit }
  }

  expect kernel.counts.recovered_locks == 2 and kernel.counts.kernel_entries() == 0
}

test "one sleeper is woken for a dead thread's lock" {
  var kernel = new_kernel()
  hold(edit kernel, ann, locks[0])
  for thread in [bob, cat] { _ = kernel.wait(thread, locks[0], held_by(ann)) }
  _ = kernel.kill(ann)
  expect kernel.state(bob) == :ready(:woken) and kernel.state(cat) == :asleep
}

test "each of a dead thread's locks has its oldest sleeper woken" {
  var kernel = Kernel.new(threads: 7, words: 9)
  for lock in locks { hold(edit kernel, ann, lock) }
  for id in 1..7 {
    _ = kernel.wait(Thread(id), locks[(id - 1) % 3], held_by(ann))
  }

  _ = kernel.kill(ann)
  for id in 1..7 {
    expect kernel.state(Thread(id)) == if id <= 3 { :ready(:woken) } else { :asleep }
  }
}

type Person = Int where 0 <= it < 2
type LockNumber = Int where 0 <= it < 6

// A thread takes the lock if it's free, and otherwise its owner releases it.
type Step = toggle(Person, LockNumber) | die(Person)

// The locks fill the memory, so a list can be as long as `kill` is willing to follow.
type Ledger { kernel: Kernel = Kernel.new(threads: 2, words: 18), words: [u32; 6] = [0; 6] }

fn Ledger.apply(edit self, step: Step) {
  match step {
    :toggle(person, number) => {
      lock = Address(number * 3)
      if owner(@words[number]) is some(holder) {
        @kernel.unlist_lock(holder, lock)
        @kernel.store(lock, 0)
        @words[number] = 0
      } else {
        hold(edit @kernel, Thread(person), lock)
        @words[number] = held_by(Thread(person))
      }
    }
    :die(person) => {
      _ = @kernel.kill(Thread(person))
      @kernel.restart(Thread(person))
      for edit word in @words {
        if owner(word) == Thread(person) { word = owner_died_bit }
      }
    }
  }

  for number, word in @words { expect @kernel.load(Address(number * 3)) == word }
}

test "a death marks what's still held, after any three of six locks change hands" {
  var ledger = Ledger {}
  for number in 0..6 { ledger.apply(:toggle(0, number)) }
  for _ in 0..3 {
    number = each(0..6)
    for _ in 0..2 { ledger.apply(:toggle(1, number)) }
  }

  for person in 0..2 { ledger.apply(:die(person)) }
}

test "a death marks what's still held, after any history" (steps: List<Step>) {
  var ledger = Ledger {}
  for step in steps { ledger.apply(step) }
  for person in 0..2 { ledger.apply(:die(person)) }
}

test "a lock that was taken but not yet listed is recovered" {
  var kernel = new_kernel()
  kernel.announce(ann, locks[2])
  kernel.store(locks[2], held_by(ann))
  _ = kernel.kill(ann)
  expect kernel.load(locks[2]) == owner_died_bit
}

test "a thread that dies halfway through a release still wakes a sleeper" {
  var kernel = new_kernel()
  kernel.store(locks[0], held_by(ann))
  _ = kernel.wait(bob, locks[0], held_by(ann))
  kernel.announce(ann, locks[0])

  // Cat may have taken the lock since, knowing nothing of Bob.
  word = each(0, held_by(cat))
  kernel.store(locks[0], word)
  _ = kernel.kill(ann)
  expect kernel.state(bob) == :ready(:woken) and kernel.load(locks[0]) == word
}

test "a killed thread's wait ends once, and only kill reports it" {
  var kernel = new_kernel()
  for thread in [ann, bob] { _ = kernel.wait(thread, locks[0], 0, deadline: 5) }
  _ = kernel.wake(locks[0], 1)
  expect kernel.kill(ann) == :woken and kernel.kill(bob) == :interrupted
  expect kernel.kill(bob) is none
  kernel.advance_to(5)
  expect kernel.resume() is none and kernel.wake(locks[0], 1) == 0
}

test "a restarted thread doesn't inherit the dead one's locks" {
  var kernel = new_kernel()
  hold(edit kernel, ann, locks[0])
  _ = kernel.kill(ann)
  kernel.restart(ann)
  expect kernel.state(ann) == :running
  kernel.store(locks[0], held_by(ann))
  _ = kernel.kill(ann)
  expect kernel.counts.recovered_locks == 1
}

test "a damaged list can't hang the kernel or free another thread's lock" {
  var kernel = new_kernel()
  hold(edit kernel, ann, locks[0])
  hold(edit kernel, bob, locks[1])
  kernel.store(locks[0] + 1, each(0, 1, 3, 7, 9, 0xffff_fffe))
  _ = kernel.kill(ann)
  expect kernel.load(locks[0]) == owner_died_bit and kernel.load(locks[1]) == held_by(bob)
}
