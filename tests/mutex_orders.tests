// Runs a few threads on mutexes in every possible order, with faults at every step.

import futex/sync { Call }
import ./explorer { Faults, deadline }
import ./scripts { Script, explore_scripts, lock_only, locked, mutex, mutexes }

const lock_once = Script { calls: locked([]) }

test "a mutex holds up in every order, when any two threads are killed" {
  explore_scripts([lock_once, lock_once, lock_once], Faults { kills: 2, interruptions: 1 })
}

test "a thread that barges in doesn't strand the sleepers, even if another is killed" {
  barger = Script { calls: locked([]) + [Call.try_lock(mutex), Call.unlock(mutex)] }
  explore_scripts([barger, lock_once, lock_once], Faults { kills: 1 })
}

test "a thread that gives up doesn't strand the sleepers" {
  lock_twice = Script { calls: locked([]) + locked([]) }
  impatient = Script { calls: [:lock_until(mutex, deadline), :unlock(mutex)] }
  explore_scripts([lock_twice, impatient, lock_once], Faults { kills: 1 })
}

test "threads that exit holding the mutex pass it on" {
  leaver = Script { calls: [:lock(mutex)] }
  explore_scripts([leaver, leaver, lock_once, lock_once], Faults {})
}

// The owner takes all three, and releases two in any order. It then exits with the last, if it
// wasn't killed first. Others want the second one that it releases, and the one that it keeps.
test "a thread that holds several mutexes passes each one on, wherever it dies" {
  (first, second, kept) = each((0, 1, 2), (0, 2, 1), (1, 0, 2), (1, 2, 0), (2, 0, 1), (2, 1, 0))
  releases: List<Call> = [:unlock(mutexes[first]), :unlock(mutexes[second])]
  owner = Script { calls: mutexes.map(each => Call.lock(each)) + releases }
  explore_scripts([owner, lock_only(second), lock_only(kept)], Faults { kills: 1 })
}
