import futex/sync { Call, Layout, Mutex }
import ./explorer { Faults, Scenario, deadline, explore }

// Every scenario uses the same objects.
fn objects() -> (Layout, Mutex) {
  var layout = Layout.new()
  lock = layout.mutex()
  (layout, lock)
}

const mutex = objects().1
const lock_once: List<Call> = [:lock(mutex), :unlock(mutex)]
const lock_in_time: List<Call> = [:lock_until(mutex, deadline), :unlock(mutex)]

fn explore_scripts(scripts: List<List<Call>>, faults: Faults) {
  expect explore(Scenario { layout: objects().0, mutex, scripts, faults }) > 1000
}

test "a mutex holds up in every order, when any two threads are killed" {
  explore_scripts([lock_once, lock_once, lock_once], Faults { kills: 2, interruptions: 1 })
}

test "a thread that barges in doesn't strand the sleepers, even if another is killed" {
  barge: List<Call> = [:try_lock(mutex), :unlock(mutex)]
  explore_scripts([lock_once + barge, lock_once, lock_once], Faults { kills: 1 })
}

test "a thread that gives up doesn't strand the sleepers" {
  explore_scripts([lock_once + lock_once, lock_in_time, lock_once], Faults { kills: 1 })
}

test "threads that exit holding the mutex pass it on" {
  explore_scripts([[:lock(mutex)], [:lock(mutex)], lock_once, lock_once], Faults {})
}
