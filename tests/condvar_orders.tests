// Runs a few threads on a condition variable in every possible order, with faults at every step.

import futex/sync { Call }
import ./explorer { Faults, deadline }
import ./scripts { Script, explore_scripts, lock_only, locked, mutex, mutexes, objects }

// Notifies either before or after it unlocks.
fn producer(notify: Call, supply: Int, is_inside: Bool) -> Script {
  Script { calls: if is_inside { locked([notify]) } else { locked([]) + [notify] }, supply }
}

test "a broadcast reaches every waiter, whoever is killed" {
  set_time_limit(120s)
  condvar = each(objects.condvars)
  consumer = Script { calls: locked([:wait(condvar)]) }
  broadcaster = producer(:notify_all(condvar), supply: 2, is_inside: each(true, false))
  explore_scripts([broadcaster, consumer, consumer], Faults { kills: 1 })
}

test "a waiter that gives up doesn't take a notification with it" {
  set_time_limit(120s)
  condvar = each(objects.condvars)
  patient = Script { calls: locked([:wait(condvar)]) }
  impatient = Script { calls: locked([:wait_until(condvar, deadline)]) }
  notifier = producer(:notify_one(condvar), supply: 1, is_inside: each(true, false))
  explore_scripts([notifier, patient, impatient], Faults { interruptions: 1 })
}

test "a waiter that's killed doesn't take a notification with it" {
  set_time_limit(120s)
  condvar = each(objects.condvars)
  consumer = Script { calls: locked([:wait(condvar)]) }
  notifier = producer(:notify_one(condvar), supply: 1, is_inside: each(true, false))
  explore_scripts([notifier, consumer, consumer], Faults { kills: 1 })
}

test "a waiter that gives up is forgotten, wherever it or its notifier dies" {
  condvar = each(objects.condvars)
  impatient = Script { calls: locked([:wait_until(condvar, deadline), :wait(condvar)]) }
  notifier = producer(:notify_one(condvar), supply: 1, is_inside: each(true, false))
  explore_scripts([notifier, impatient], Faults { kills: 2, interruptions: 1 })
}

test "two notifiers at once reach two waiters" {
  set_time_limit(480s)
  condvar = each(objects.condvars)
  consumer = Script { calls: locked([:wait(condvar)]) }
  inside = producer(:notify_one(condvar), supply: 1, is_inside: true)
  outside = producer(:notify_one(condvar), supply: 1, is_inside: false)
  explore_scripts([inside, outside, consumer, consumer], Faults {})
}

test "a waiter that holds another mutex passes it on, wherever it dies" {
  condvar = each(objects.condvars)
  waiter = Script { calls: [:lock(mutexes[1]), :lock(mutex), :wait(condvar)] }
  notifier = producer(:notify_all(condvar), supply: 1, is_inside: true)
  explore_scripts([waiter, notifier, lock_only(1)], Faults { kills: 1 })
}
