// Runs threads that never stop asking for a read-write lock, beside one that only wants it once.

import futex { Thread }
import graph { Graph }
import futex/sync { Call, Reply, RwLock }
import ./stage { Stage, ann, bob, with_rwlock }

// A thread that makes the same calls over and over. It starts again at once if it's refused.
data Routine { calls: List<Call>, at: Int = 0 }

// Returns the reply if the step ended a call. A sleeper takes no step.
fn Routine.step(edit self, edit stage: Stage, thread: Thread) -> Reply? {
  stage.resume_all()
  if stage.is_asleep(thread) { return none }
  if stage.is_idle(thread) { stage.start(thread, @calls[@at]) }
  reply = try stage.step(thread)
  @at = if reply is :busy | :timed_out { 0 } else { (@at + 1) % @calls.size }
  reply
}

data World { stage: Stage, routines: List<Routine> }

// A thread's step, and the number of the state that it leads to.
data Move { thread: Thread, to: Int }

// Every state that the threads can reach, in any order, before Ann's first call replies.
fn all_moves(start: World) -> List<List<Move>> {
  var numbers = Map.of_pairs([(start, 0)]), all = List<List<Move>>()
  while all.size < numbers.size {
    var moves = List<Move>()
    for id in 0..start.routines.size {
      var next = copy numbers.key_at(all.size)
      if next.stage.is_asleep(Thread(id)) { continue }
      reply = next.routines[id].step(edit next.stage, Thread(id))
      next.stage.normalize()
      has_won = Thread(id) == ann and reply is not none
      if has_won { expect reply == :done }
      to = if has_won { won } else { numbers.get_or_insert(next, numbers.size) }
      moves.push(Move { thread: Thread(id), to })
    }

    all.push(moves)
  }

  all
}

const won = -1

// There are only so many states, so to keep Ann out for good the threads have to go around some of
// them forever. That's starvation unless it leaves out a thread that could have run.
fn can_starve(take stage: Stage, call: Call, others: List<Routine>) -> Bool {
  moves = all_moves(World { stage, routines: [Routine { calls: [call] }] + others })
  targets = moves.map(each => each.map(move => move.to).filter(to => to != won))
  loops = Graph.of_lists(targets).strongly_connected_components()
  loops.to_lists().any(states => {
    runners = Set.of(states.flat_map(state => {
      moves[state]
        .filter(move => move.to != won and loops.labels[move.to] == loops.labels[state])
        .map(move => move.thread)
    }))

    moves[states[0]].all(move => runners.has(move.thread))
  })
}

fn once_each(ask: Call, lock: RwLock) -> Routine { Routine { calls: [ask, :release(lock)] } }

// Readers, and writers that won't wait.
fn hasty_routines(lock: RwLock) -> List<Routine> {
  [
    once_each(:read_lock(lock), lock),
    once_each(:try_read_lock(lock), lock),
    once_each(:try_write_lock(lock), lock),
    once_each(:write_lock_until(lock, 0), lock),
    Routine { calls: [:try_write_lock(lock), :downgrade(lock), :release(lock)] },
  ]
}

test "no schedule lets readers and tries keep a writer out for good" {
  (stage, lock) = with_rwlock(threads: 3)
  routines = hasty_routines(lock)
  first = each(0..routines.size)
  others = [routines[first], each(routines[first..])]
  expect not can_starve(stage, each(:write_lock(lock), :write_lock_until(lock, 1)), others)
}

test "no schedule lets writers keep a reader out for good" {
  (stage, lock) = with_rwlock(threads: 3)
  writers: List<Routine> = [
    once_each(:write_lock(lock), lock),
    Routine { calls: [:write_lock(lock), :downgrade(lock), :release(lock)] },
    once_each(:try_write_lock(lock), lock),
  ]

  others = [each(writers), each(writers + [once_each(:read_lock(lock), lock)])]
  expect not can_starve(stage, each(:read_lock(lock), :read_lock_until(lock, 1)), others)
}

test "a writer that's willing to wait can keep another out for good" {
  (stage, lock) = with_rwlock(threads: 2)
  expect can_starve(stage, :write_lock(lock), [once_each(:write_lock(lock), lock)])
}

test "a writer gets in among two readers and six threads that keep trying to write" {
  var (stage, lock) = with_rwlock(threads: 9)
  reader = Routine { calls: [:read_lock(lock), :work(20), :release(lock)] }
  trier = Routine { calls: [:try_write_lock(lock), :release(lock)] }
  var others = List.filled(2, reader) + List.filled(6, trier)
  var writer = Routine { calls: [:write_lock(lock)] }, reply: Reply? = none
  for round in 0..300 {
    for id, edit other in others {
      if id != 1 or round >= 10 { _ = other.step(edit stage, Thread(id)) }
    }

    if round >= 100 and reply is none { reply = writer.step(edit stage, Thread(8)) }
  }

  expect reply == :done
}

// The round in which Bob's read replies, if that's before round 300. In each round, Ann takes some
// steps as a writer, and then he takes one.
fn round_of_read(speed: Int, work: Size, start: Int) -> Int? {
  var (stage, lock) = with_rwlock(threads: 2)
  var writer = Routine { calls: [:write_lock(lock), :work(work), :release(lock)] }
  var reader = Routine { calls: [:read_lock(lock)] }
  for round in 0..300 {
    for _ in 0..speed { _ = writer.step(edit stage, ann) }
    if round >= start and reader.step(edit stage, bob) is some(reply) {
      expect reply == :done
      return round
    }
  }

  none
}

test "a reader gets in behind a writer that's sixteen times as fast" {
  expect round_of_read(speed: 16, work: 20, start: 1) is some(round) and round < 50
}

test "a reader gets in behind a writer of any speed" {
  for speed in 1..=64 {
    for work in 1..=40 {
      for start in 0..=7 { expect round_of_read(speed, work, start) is not none }
    }
  }
}
