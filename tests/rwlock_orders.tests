// Runs a few threads on a read-write lock in every possible order, with faults at every step.

import futex { Thread }
import ./explorer { Faults, deadline }
import ./referee { Patience, Referee, Request }
import ./stage { Way }

data World { referee: Referee, scripts: List<List<Request>>, faults_left: Faults }

fn explore(scripts: List<List<Request>>, faults: Faults) {
  start = World { referee: Referee.new(u32(scripts.size), locks: 1), scripts, faults_left: faults }
  has_deadlines = scripts.any(script => script.any(each => each is :ask(_, _, :until(_))))
  var seen = Set.of([start]), pending: List<World> = [start]
  while pending.pop() is some(world) {
    referee = world.referee
    if not referee.threads().any(each => referee.is_busy(each) and referee.can_run(each)) {
      referee.check_at_rest()
    }

    for next in world.successors(has_deadlines) {
      if not seen.has(next) {
        seen.add(next)
        pending.push(next)
      }
    }
  }

  expect seen.size > 1000
}

fn World.successors(self, has_deadlines: Bool) -> List<World> {
  var all = List<World>()
  for thread in @referee.threads() {
    state = @referee.stage.kernel.state(thread)
    if state is :running { all.push(@after((edit next) => next.step(thread))) }
    if state is not :dead and @faults_left.kills > 0 {
      all.push(@after((edit next) => {
        next.faults_left.kills -= 1
        next.referee.kill(thread)
        next.scripts[u32(thread)].clear()
      }))
    }

    if state is :asleep and @faults_left.interruptions > 0 {
      all.push(@after((edit next) => {
        next.faults_left.interruptions -= 1
        next.referee.interrupt(thread)
      }))
    }
  }

  if has_deadlines {
    all.push(@after((edit next) => next.referee.advance_to(deadline)))
  }

  all
}

fn World.after(self, change: fn(edit World)) -> World {
  var next = copy self
  change(edit next)
  next.referee.stage.resume_all()
  _ = next.referee.stage.kernel.take_counts()  // They would tell apart states that act alike.
  next
}

// A thread skips the calls that need a lock that it didn't get, and exits at the end of its script.
fn World.step(edit self, thread: Thread) {
  if not @referee.is_busy(thread) {
    edit script = @scripts[u32(thread)]
    if script.is_empty() { return @referee.kill(thread) }
    request = script.remove(0)
    if request is :downgrade(lock) | :release(lock) and not @referee.holds(thread, lock) { return }
    @referee.begin(thread, request)
  }

  @referee.step(thread)
}

fn once(way: Way, patience: Patience = :endless) -> List<Request> {
  [:ask(0, way, patience), :release(0)]
}

const reader = once(:reading)
const writer = once(:writing)
const downgrader: List<Request> = [:ask(0, :writing, :endless), :downgrade(0), :release(0)]

test "two readers and a writer keep the rules, when any two are killed" {
  explore([reader, reader, writer], Faults { kills: 2, interruptions: 1 })
}

test "two writers and a reader keep the rules, when any two are killed" {
  explore([reader, writer, writer], Faults { kills: 2, interruptions: 1 })
}

test "readers and writers that give up strand nobody, whoever is killed" {
  (first, second) = each((Way.reading, Way.writing), (:writing, :reading), (:writing, :writing))
  explore([once(first), once(second, :until(deadline)), reader], Faults { kills: 1 })
}

test "a reader that gives up isn't waited for" {
  explore([once(:reading, :until(deadline)), writer, writer], Faults { interruptions: 1 })
}

test "a thread that comes straight back doesn't get ahead of the other side" {
  again = once(each(Way.all), each(Patience.endless, :no_wait))
  explore([writer + again, reader, once(each(Way.all))], Faults { kills: 1 })
}

test "a try stays behind a writer that has slept, until that one has had the lock or gone" {
  patient = once(:writing, each(Patience.endless, :until(deadline)))
  explore([once(each(Way.all)), patient, once(:writing, :no_wait)], Faults {
    kills: 1,
    interruptions: 1,
  })
}

test "a writer that gives up passes its turn to the next, after the readers in between" {
  set_time_limit(120s)
  leaver: List<Request> = [:ask(0, :reading, :endless)]
  explore([leaver, once(:writing, :until(deadline)), reader, writer], Faults { kills: 1 })
}

test "a writer that downgrades keeps the rules, when any two are killed" {
  (second, third) = each((reader, reader), (reader, writer), (reader, downgrader), (writer, writer))
  explore([downgrader, second, third], Faults { kills: 2, interruptions: 1 })
}

test "a writer that downgrades keeps the rules beside threads that won't wait for long" {
  hasty = once(each(Way.all), each(Patience.no_wait, :until(deadline)))
  explore([downgrader, hasty, once(each(Way.all))], Faults { kills: 1 })
}

test "a thread that downgrades again and again doesn't get ahead of a reader" {
  explore([downgrader + downgrader, reader, once(each(Way.all))], Faults { kills: 1 })
}
