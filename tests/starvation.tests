// Runs threads that never stop asking for a read-write lock, beside one that only wants it once.

import futex { Thread }
import futex/sync { Call, Layout, Reply, RwLock }
import ./stage { Stage }

// A thread that makes the same calls over and over. It starts again at once if it's refused.
data Routine { calls: List<Call>, at: Int = 0 }

// Returns the reply if the step ended a call. A sleeper takes no step.
fn Routine.step(edit self, edit stage: Stage, thread: Thread) -> Reply? {
  stage.resume_all()
  edit caller = stage.callers[u32(thread)]
  if caller.is_asleep { return none }
  if caller.is_idle() { caller.begin(@calls[@at]) }
  reply = try caller.step(edit stage.kernel)
  @at = if reply is :busy | :timed_out { 0 } else { (@at + 1) % @calls.size }
  reply
}

fn new_stage(threads: u32) -> (Stage, RwLock) {
  var layout = Layout.new()
  lock = layout.rwlock()
  (Stage.new(layout, threads), lock)
}

test "a writer gets in among two readers and six threads that keep trying to write" {
  var (stage, lock) = new_stage(threads: 9)
  reader = Routine { calls: [:read_lock(lock), :work(20), :release(lock)] }
  trier = Routine { calls: [:try_write_lock(lock), :release(lock)] }
  var others = List.filled(2, reader) + List.filled(6, trier)
  var writer = Routine { calls: [:write_lock(lock)] }, reply: Reply? = none
  for round in 0..300 {
    for id, edit other in others {
      if id != 1 or round >= 10 { _ = other.step(edit stage, Thread(id)) }
    }

    if round >= 100 and reply is none { reply = writer.step(edit stage, Thread(8)) }
  }

  expect reply == :done
}
