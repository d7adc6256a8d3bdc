// Explores scripts of calls on mutexes, condition variables and barriers, and checks their rules in
// each state that's reached.

import futex { State, Thread, everyone }
import futex/sync { Barrier, Call, Condvar, Delivery, Layout, Mutex }
import ./explorer { Faults, deadline }
import ./ownership { Ownership }
import ./stage { Event, Stage }

// Scripts choose from these. Those that hold several mutexes take them in one order, so that they
// can't deadlock.
pub data Objects {
  layout: Layout,
  mutexes: [Mutex; 3],
  condvars: List<Condvar>,
  barriers: List<Barrier>,
}

fn Objects.new() -> Objects {
  var layout = Layout.new(), condvars = List<Condvar>()
  locks = [layout.mutex(), layout.mutex(), layout.mutex()]
  for delivery in Delivery.all { condvars.push(layout.condvar(locks[0], delivery)) }
  barriers: List<Barrier> = [layout.barrier(2), layout.barrier(3)]
  Objects { layout, mutexes: locks, condvars, barriers }
}

pub const objects = Objects.new()
pub const mutexes = objects.mutexes
pub const mutex = mutexes[0]

// The first mutex protects a pile of tokens. A wait in a script stands for a loop that waits for a
// token and takes it, but gives up without looking if it times out or is interrupted. It looks in
// the step that its wait replies, since a death after that has used the notification up.
pub data Script {
  calls: List<Call>,

  // The tokens that it adds whenever it locks. Before `notify_all`, that has to be enough for all.
  supply: Int = 0,
}

pub fn locked(calls: List<Call>) -> List<Call> { [Call.lock(mutex)] + calls + [Call.unlock(mutex)] }

pub fn lock_only(which: Int) -> Script {
  Script { calls: [:lock(mutexes[which]), :unlock(mutexes[which])] }
}

// How many arrivals there have to be before a thread may leave, and whether its own was the last.
data Arrival { needed: Int, is_last: Bool }

// What the replies have told the threads.
data World {
  stage: Stage,
  positions: List<Int>,
  locks: [Ownership; 3] = [Ownership {}; 3],
  tokens: Int = 0,

  // The tokens whose notifications haven't replied, and so promise nothing yet.
  untold: Int = 0,
  has_notified_all: Bool = false,
  arrivals: Int = 0,
  at_barrier: List<Arrival?>,
}

World is explorer.World {
  fn state(self, thread: Thread) -> State { @stage.kernel.state(thread) }
  fn normalize(edit self) { @stage.normalize() }
  fn threads(self) -> List<Thread> { List.filled_by(@positions.size, number => Thread(number)) }
}

pub fn explore_scripts(scripts: List<Script>, faults: Faults) {
  start = World {
    stage: Stage.new(objects.layout, u32(scripts.size)),
    positions: List.filled(scripts.size, 0),
    at_barrier: List.filled(scripts.size, none),
  }

  explorer.explore(
    start,
    faults,
    has_deadlines(scripts),
    apply: (edit world, event) => world.apply(scripts, event),
    check: world => if world.is_at_rest() { world.check_at_rest(scripts) },
  )
}

fn has_deadlines(scripts: [Script]) -> Bool {
  scripts.any(script => script.calls.any(call => call is :lock_until(_, _) | :wait_until(_, _)))
}

fn World.apply(edit self, scripts: [Script], event: Event) {
  match event {
    :step(thread) => @step(scripts, thread)
    :kill(thread) => @kill(thread)
    :interrupt(thread) => _ = @stage.kernel.interrupt(thread)
    :advance_to(time) => @stage.kernel.advance_to(time)
  }
}

// A thread exits at the end of its script, even if it holds the mutex.
fn World.step(edit self, scripts: [Script], thread: Thread) {
  id = u32(thread)
  call = scripts[id].calls.get(@positions[id]) else {
    @kill(thread)
    return
  }

  is_wait = call is :wait(_) | :wait_until(_, _)
  which = mutex_of(call)
  was_holder = @locks[which].holder == thread
  if @stage.is_idle(thread) {
    if is_wait and @tokens > 0 {
      @tokens -= 1
      @positions[id] += 1
      return
    }

    @stage.start(thread, call)
    if was_holder and (is_wait or call is :unlock(_)) { @locks[which].holder = none }
    if call is :arrive(barrier) {
      @arrivals += 1
      needed = @arrivals.round_up(barrier.parties)
      @at_barrier[id] = Arrival { needed, is_last: @arrivals == needed }
    }
  }

  reply = @stage.step(thread) else return
  gave_up = reply is :timed_out | :interrupted
  takes_token = is_wait and not gave_up and @tokens > 0
  if takes_token { @tokens -= 1 }
  if takes_token or gave_up or not is_wait { @positions[id] += 1 }
  if reply is :timed_out { expect @stage.kernel.now == deadline }
  edit lock = @locks[which]
  match call {
    :lock(_) => {
      lock.pass_to(thread, reply)
      if which == 0 {
        @tokens += scripts[id].supply
        @untold += scripts[id].supply
      }
    }
    :try_lock(_) => if reply != :busy { lock.pass_to(thread, reply) }
    :lock_until(_, _) => if reply != :timed_out { lock.pass_to(thread, reply) }
    :unlock(_) => expect reply == :done or (reply == :not_owner and not was_holder)
    :wait(_) | :wait_until(_, _) => lock.pass_to(thread, if gave_up { :done } else { reply })
    :work(_) => {}
    :notify_one(_) => @untold -= 1
    :notify_all(_) => @has_notified_all = true
    :arrive(_) => {
      arrival = @at_barrier[id].take() else panic("it arrived when its call began")
      expect @arrivals >= arrival.needed
      expect reply == if arrival.is_last { :last_to_arrive } else { :done }
    }
    else => panic("read-write locks are explored in rwlock_orders.tests")
  }
}

// The position of the mutex that a call names. Condition variables use the first.
fn mutex_of(call: Call) -> Int {
  match call {
    :lock(named) | :try_lock(named) | :lock_until(named, _) | :unlock(named) => {
      mutexes.find(named) else panic("a script names a mutex that isn't one of the objects")
    }
    else => 0
  }
}

fn World.kill(edit self, thread: Thread) {
  for which, each in mutexes { @locks[which].note_death(thread, each, @stage.kernel) }
  @at_barrier[u32(thread)] = none
  @stage.kill(thread)

  // Forgetting where it was merges states that act alike.
  @positions[u32(thread)] = 0
}

fn World.is_at_rest(self) -> Bool {
  not @threads().any(thread => @stage.kernel.state(thread) is :running)
}

// No thread can run, so whoever is asleep now may sleep forever.
fn World.check_at_rest(self, scripts: [Script]) {
  var kernel = copy @stage.kernel
  for which, each in mutexes {
    // A waiter that nobody notified has given up the first mutex, but keeps any other.
    is_kept = which > 0 and @locks[which].holder is not none
    expect is_kept or kernel.wake(each.address, everyone) == 0
  }

  expect @at_barrier.all(each => each is not some(arrival) or @arrivals < arrival.needed)

  // Nobody sleeps beside a token whose notification has finished.
  if @has_notified_all or @tokens > @untold {
    expect @threads().all(thread => kernel.state(thread) is :dead)
  }

  // A condition variable's second word counts its waiters. If that drifted up, notifying nobody
  // would enter the kernel, and if it drifted down, a later waiter would be missed.
  if condvar_of(scripts) is some(condvar) {
    expect kernel.load(condvar.address + 1) == kernel.wake(condvar.address, everyone)
  }
}

fn condvar_of(scripts: [Script]) -> Condvar? {
  for script in scripts {
    for call in script.calls {
      if call is :wait(condvar) { return condvar }
    }
  }

  none
}
