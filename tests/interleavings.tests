import futex/sync { Barrier, Call, Condvar, Delivery, Layout, Mutex }
import ./explorer { Faults, Scenario, Script, deadline, explore }

data Objects { layout: Layout, mutex: Mutex, condvars: List<Condvar>, barriers: List<Barrier> }

fn Objects.new() -> Objects {
  var layout = Layout.new(), condvars = List<Condvar>()
  lock = layout.mutex()
  for delivery in Delivery.all { condvars.push(layout.condvar(lock, delivery)) }
  barriers: List<Barrier> = [layout.barrier(2), layout.barrier(3)]
  Objects { layout, mutex: lock, condvars, barriers }
}

const objects = Objects.new()
const mutex = objects.mutex

fn explore_scripts(scripts: List<Script>, faults: Faults) {
  expect explore(Scenario { layout: objects.layout, mutex, scripts, faults }) > 1000
}

fn locked(calls: List<Call>) -> List<Call> { [Call.lock(mutex)] + calls + [Call.unlock(mutex)] }

const lock_once = Script { calls: locked([]) }

test "a mutex holds up in every order, when any two threads are killed" {
  explore_scripts([lock_once, lock_once, lock_once], Faults { kills: 2, interruptions: 1 })
}

test "a thread that barges in doesn't strand the sleepers, even if another is killed" {
  barger = Script { calls: locked([]) + [Call.try_lock(mutex), Call.unlock(mutex)] }
  explore_scripts([barger, lock_once, lock_once], Faults { kills: 1 })
}

test "a thread that gives up doesn't strand the sleepers" {
  lock_twice = Script { calls: locked([]) + locked([]) }
  impatient = Script { calls: [:lock_until(mutex, deadline), :unlock(mutex)] }
  explore_scripts([lock_twice, impatient, lock_once], Faults { kills: 1 })
}

test "threads that exit holding the mutex pass it on" {
  leaver = Script { calls: [:lock(mutex)] }
  explore_scripts([leaver, leaver, lock_once, lock_once], Faults {})
}

// Notifies either before or after it unlocks.
fn producer(notify: Call, supply: Int, is_inside: Bool) -> Script {
  Script { calls: if is_inside { locked([notify]) } else { locked([]) + [notify] }, supply }
}

test "a broadcast reaches every waiter, whoever is killed" {
  set_time_limit(120s)
  condvar = each(objects.condvars)
  consumer = Script { calls: locked([:wait(condvar)]) }
  broadcaster = producer(:notify_all(condvar), supply: 2, is_inside: each(true, false))
  explore_scripts([broadcaster, consumer, consumer], Faults { kills: 1 })
}

test "a waiter that gives up doesn't take a notification with it" {
  set_time_limit(120s)
  condvar = each(objects.condvars)
  patient = Script { calls: locked([:wait(condvar)]) }
  impatient = Script { calls: locked([:wait_until(condvar, deadline)]) }
  notifier = producer(:notify_one(condvar), supply: 1, is_inside: each(true, false))
  explore_scripts([notifier, patient, impatient], Faults { interruptions: 1 })
}

test "two notifiers at once reach two waiters" {
  set_time_limit(120s)
  condvar = each(objects.condvars)
  consumer = Script { calls: locked([:wait(condvar)]) }
  inside = producer(:notify_one(condvar), supply: 1, is_inside: true)
  outside = producer(:notify_one(condvar), supply: 1, is_inside: false)
  explore_scripts([inside, outside, consumer, consumer], Faults {})
}

test "a barrier lets nobody through early and leaves nobody behind" {
  barrier = each(objects.barriers)
  twice = Script { calls: [:arrive(barrier), :arrive(barrier)] }
  explore_scripts([twice, twice, twice], Faults { interruptions: 1 })
}
