import futex/sync { Barrier, Call, Condvar, Delivery, Layout, Mutex }
import ./explorer { Faults, deadline }
import ./scripts { Scenario, Script }

data Objects {
  layout: Layout,
  mutexes: [Mutex; 3],
  condvars: List<Condvar>,
  barriers: List<Barrier>,
}

fn Objects.new() -> Objects {
  var layout = Layout.new(), condvars = List<Condvar>()
  locks = [layout.mutex(), layout.mutex(), layout.mutex()]
  for delivery in Delivery.all { condvars.push(layout.condvar(locks[0], delivery)) }
  barriers: List<Barrier> = [layout.barrier(2), layout.barrier(3)]
  Objects { layout, mutexes: locks, condvars, barriers }
}

const objects = Objects.new()
const mutexes = objects.mutexes
const mutex = mutexes[0]

fn explore_scripts(all: List<Script>, faults: Faults) {
  Scenario { layout: objects.layout, mutexes, scripts: all }.explore(faults)
}

fn locked(calls: List<Call>) -> List<Call> { [Call.lock(mutex)] + calls + [Call.unlock(mutex)] }

const lock_once = Script { calls: locked([]) }

test "a mutex holds up in every order, when any two threads are killed" {
  explore_scripts([lock_once, lock_once, lock_once], Faults { kills: 2, interruptions: 1 })
}

test "a thread that barges in doesn't strand the sleepers, even if another is killed" {
  barger = Script { calls: locked([]) + [Call.try_lock(mutex), Call.unlock(mutex)] }
  explore_scripts([barger, lock_once, lock_once], Faults { kills: 1 })
}

test "a thread that gives up doesn't strand the sleepers" {
  lock_twice = Script { calls: locked([]) + locked([]) }
  impatient = Script { calls: [:lock_until(mutex, deadline), :unlock(mutex)] }
  explore_scripts([lock_twice, impatient, lock_once], Faults { kills: 1 })
}

test "threads that exit holding the mutex pass it on" {
  leaver = Script { calls: [:lock(mutex)] }
  explore_scripts([leaver, leaver, lock_once, lock_once], Faults {})
}

fn lock_only(which: Int) -> Script {
  Script { calls: [:lock(mutexes[which]), :unlock(mutexes[which])] }
}

// The owner takes all three, and releases two in any order. It then exits with the last, if it
// wasn't killed first. Others want the second one that it releases, and the one that it keeps.
test "a thread that holds several mutexes passes each one on, wherever it dies" {
  (first, second, kept) = each((0, 1, 2), (0, 2, 1), (1, 0, 2), (1, 2, 0), (2, 0, 1), (2, 1, 0))
  releases: List<Call> = [:unlock(mutexes[first]), :unlock(mutexes[second])]
  owner = Script { calls: mutexes.map(each => Call.lock(each)) + releases }
  explore_scripts([owner, lock_only(second), lock_only(kept)], Faults { kills: 1 })
}

// Notifies either before or after it unlocks.
fn producer(notify: Call, supply: Int, is_inside: Bool) -> Script {
  Script { calls: if is_inside { locked([notify]) } else { locked([]) + [notify] }, supply }
}

test "a broadcast reaches every waiter, whoever is killed" {
  set_time_limit(120s)
  condvar = each(objects.condvars)
  consumer = Script { calls: locked([:wait(condvar)]) }
  broadcaster = producer(:notify_all(condvar), supply: 2, is_inside: each(true, false))
  explore_scripts([broadcaster, consumer, consumer], Faults { kills: 1 })
}

test "a waiter that gives up doesn't take a notification with it" {
  set_time_limit(120s)
  condvar = each(objects.condvars)
  patient = Script { calls: locked([:wait(condvar)]) }
  impatient = Script { calls: locked([:wait_until(condvar, deadline)]) }
  notifier = producer(:notify_one(condvar), supply: 1, is_inside: each(true, false))
  explore_scripts([notifier, patient, impatient], Faults { interruptions: 1 })
}

test "a waiter that's killed doesn't take a notification with it" {
  set_time_limit(120s)
  condvar = each(objects.condvars)
  consumer = Script { calls: locked([:wait(condvar)]) }
  notifier = producer(:notify_one(condvar), supply: 1, is_inside: each(true, false))
  explore_scripts([notifier, consumer, consumer], Faults { kills: 1 })
}

test "a waiter that gives up is forgotten, wherever it or its notifier dies" {
  condvar = each(objects.condvars)
  impatient = Script { calls: locked([:wait_until(condvar, deadline), :wait(condvar)]) }
  notifier = producer(:notify_one(condvar), supply: 1, is_inside: each(true, false))
  explore_scripts([notifier, impatient], Faults { kills: 2, interruptions: 1 })
}

test "two notifiers at once reach two waiters" {
  set_time_limit(480s)
  condvar = each(objects.condvars)
  consumer = Script { calls: locked([:wait(condvar)]) }
  inside = producer(:notify_one(condvar), supply: 1, is_inside: true)
  outside = producer(:notify_one(condvar), supply: 1, is_inside: false)
  explore_scripts([inside, outside, consumer, consumer], Faults {})
}

test "a waiter that holds another mutex passes it on, wherever it dies" {
  condvar = each(objects.condvars)
  waiter = Script { calls: [:lock(mutexes[1]), :lock(mutex), :wait(condvar)] }
  notifier = producer(:notify_all(condvar), supply: 1, is_inside: true)
  explore_scripts([waiter, notifier, lock_only(1)], Faults { kills: 1 })
}

test "a barrier lets nobody through early, leaves nobody behind and names each round's last" {
  barrier = each(objects.barriers)
  twice = Script { calls: [:arrive(barrier), :arrive(barrier)] }
  explore_scripts([twice, twice, twice], Faults { interruptions: 1 })
}

test "no death lets anyone through a barrier early, or leaves anyone behind" {
  barrier = each(objects.barriers)
  twice = Script { calls: [:arrive(barrier), :arrive(barrier)] }
  explore_scripts([twice, twice, twice], Faults { kills: 2 })
}

test "two rounds that open at once leave nobody behind, even if both last threads are killed" {
  once = Script { calls: [:arrive(objects.barriers[0])] }
  explore_scripts([once, once, once, once], Faults { kills: 2 })
}
