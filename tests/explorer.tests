// Runs a few scripted threads in every possible order, with faults at every possible step, and
// checks the rules in each state that they reach.

import futex { Thread, everyone }
import futex/lock_word
import futex/sync { Call, Caller, Layout, Mutex, Reply }
import ./stage { Stage }

// Scripts give this as every deadline. The clock may reach it at any step.
pub const deadline = 1

// How many of each fault one run may have.
pub data Faults { kills: Int = 0, interruptions: Int = 0 }

// The mutex protects a pile of tokens. A wait in a script stands for a loop that waits for a token
// and takes it, but gives up without looking if it times out or is interrupted.
pub data Script {
  calls: List<Call>,

  // The tokens that it adds whenever it locks. Before `notify_all`, that has to be enough for all.
  supply: Int = 0,
}

pub data Scenario { layout: Layout, mutex: Mutex, scripts: List<Script>, faults: Faults }

// What the replies have told the threads.
data World {
  stage: Stage,
  faults_left: Faults,
  positions: List<Int>,
  holder: Thread? = none,
  must_report_death: Bool = false,
  tokens: Int = 0,
  has_notified_all: Bool = false,
  arrivals: Int = 0,

  // For a thread that's at the barrier, how many arrivals there have to be before it may leave.
  arrivals_needed: List<Int?>,
}

// Returns the number of states that were reached.
pub fn explore(scenario: Scenario) -> Int {
  start = World {
    stage: Stage.new(scenario.layout, u32(scenario.scripts.size)),
    faults_left: scenario.faults,
    positions: List.filled(scenario.scripts.size, 0),
    arrivals_needed: List.filled(scenario.scripts.size, none),
  }

  var seen = Set.of([start]), pending: List<World> = [start]
  while pending.pop() is some(world) {
    if not world.threads().any(thread => world.can_run(thread)) { world.check_at_rest(scenario) }
    for next in world.successors(scenario) {
      if not seen.has(next) {
        seen.add(next)
        pending.push(next)
      }
    }
  }

  seen.size
}

fn World.threads(self) -> List<Thread> { List.filled_by(@positions.size, number => Thread(number)) }

fn World.can_run(self, thread: Thread) -> Bool { @stage.kernel.state(thread) is :running }

fn World.successors(self, scenario: Scenario) -> List<World> {
  var all = List<World>()
  for thread in @threads() {
    state = @stage.kernel.state(thread)
    if state is :running { all.push(@after((edit next) => next.step(scenario, thread))) }
    if state is not :dead and @faults_left.kills > 0 {
      all.push(@after((edit next) => {
        next.faults_left.kills -= 1
        next.kill(scenario, thread)
      }))
    }

    if state is :asleep and @faults_left.interruptions > 0 {
      all.push(@after((edit next) => {
        next.faults_left.interruptions -= 1
        _ = next.stage.kernel.interrupt(thread)
      }))
    }
  }

  if scenario.has_deadlines() {
    all.push(@after((edit next) => next.stage.kernel.advance_to(deadline)))
  }

  all
}

fn Scenario.has_deadlines(self) -> Bool {
  @scripts.any(script => script.calls.any(call => call is :lock_until(_, _) | :wait_until(_, _)))
}

fn World.after(self, change: fn(edit World)) -> World {
  var next = copy self
  change(edit next)
  next.stage.resume_all()
  _ = next.stage.kernel.take_counts()  // They would tell apart states that act alike.
  next
}

// A thread exits at the end of its script, even if it holds the mutex.
fn World.step(edit self, scenario: Scenario, thread: Thread) {
  id = u32(thread)
  call = scenario.scripts[id].calls.get(@positions[id]) else {
    @kill(scenario, thread)
    return
  }

  is_wait = call is :wait(_) | :wait_until(_, _)
  was_holder = @holder == thread
  if @stage.callers[id].is_idle() {
    if is_wait and @tokens > 0 {
      @tokens -= 1
      @positions[id] += 1
      return
    }

    @stage.callers[id].begin(call)
    if was_holder and (is_wait or call is :unlock(_)) { @holder = none }
    if call is :arrive(barrier) {
      @arrivals += 1
      @arrivals_needed[id] = @arrivals.round_up(barrier.parties)
    }
  }

  reply = @stage.callers[id].step(edit @stage.kernel) else return
  gave_up = reply is :timed_out | :interrupted
  if gave_up or not is_wait { @positions[id] += 1 }
  if reply is :timed_out { expect @stage.kernel.now == deadline }
  match call {
    :lock(_) => {
      @took_mutex(thread, reply)
      @tokens += scenario.scripts[id].supply
    }
    :try_lock(_) => if reply != :busy { @took_mutex(thread, reply) }
    :lock_until(_, _) => if reply != :timed_out { @took_mutex(thread, reply) }
    :unlock(_) => expect reply == :done or (reply == :not_owner and not was_holder)
    :wait(_) | :wait_until(_, _) => @took_mutex(thread, if gave_up { :done } else { reply })
    :notify_one(_) | :work(_) => {}
    :notify_all(_) => @has_notified_all = true
    :arrive(_) => expect @arrivals_needed[id].take() is some(needed) and @arrivals >= needed
  }
}

fn World.took_mutex(edit self, thread: Thread, reply: Reply) {
  expect @holder is none
  expect reply == if @must_report_death { :owner_died } else { :done }
  @holder = thread
  @must_report_death = false
}

// A thread also counts as the owner in the part of a call where the lock word has its number.
fn World.kill(edit self, scenario: Scenario, thread: Thread) {
  word = @stage.kernel.load(scenario.mutex.address)
  if @holder == thread or lock_word.owner(word) == thread { @must_report_death = true }
  if @holder == thread { @holder = none }
  _ = @stage.kernel.kill(thread)

  // Forgetting where it was merges states that act alike.
  @stage.callers[u32(thread)] = Caller.new(thread)
  @positions[u32(thread)] = 0
}

// No thread can run, so whoever is asleep now may sleep forever.
fn World.check_at_rest(self, scenario: Scenario) {
  var kernel = copy @stage.kernel
  expect kernel.wake(scenario.mutex.address, everyone) == 0
  expect @arrivals_needed.all(each => each is not some(needed) or @arrivals < needed)

  // A killed thread may take one notification with it, but can't keep a broadcast from the others.
  nobody_was_killed = @faults_left.kills == scenario.faults.kills
  if @has_notified_all or (@tokens > 0 and nobody_was_killed) {
    expect @threads().all(thread => kernel.state(thread) is :dead)
  }
}
