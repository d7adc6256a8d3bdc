// Runs a few threads on a read-write lock in every possible order, with faults at every step.

import futex { State, Thread }
import ./explorer { Faults, deadline }
import ./referee { Patience, Referee, Request }
import ./stage { Event, Way }

data World { referee: Referee, scripts: List<List<Request>> }

World is explorer.World {
  fn state(self, thread: Thread) -> State { @referee.stage.kernel.state(thread) }
  fn normalize(edit self) { @referee.stage.normalize() }
  fn threads(self) -> List<Thread> { @referee.threads() }
}

fn explore(scripts: List<List<Request>>, faults: Faults) {
  explorer.explore(
    World { referee: Referee.new(u32(scripts.size), locks: 1), scripts },
    faults,
    has_deadlines: scripts.any(script => script.any(each => each is :ask(_, _, :until(_)))),
    apply: (edit world, event) => world.apply(event),
    check: world => if world.referee.next_busy() is none { world.referee.check_at_rest() },
  )
}

fn World.apply(edit self, event: Event) {
  match event {
    :step(thread) => @step(thread)
    :kill(thread) => {
      @referee.kill(thread)
      @scripts[u32(thread)].clear()
    }
    :interrupt(thread) => @referee.interrupt(thread)
    :advance_to(time) => @referee.advance_to(time)
  }
}

// A thread skips the calls that need a lock that it didn't get, and exits at the end of its script.
fn World.step(edit self, thread: Thread) {
  if not @referee.is_busy(thread) {
    edit script = @scripts[u32(thread)]
    if script.is_empty() { return @referee.kill(thread) }
    request = script.remove(0)
    if request is :downgrade(lock) | :release(lock) and not @referee.holds(thread, lock) { return }
    @referee.begin(thread, request)
  }

  @referee.step(thread)
}

fn once(way: Way, patience: Patience = :endless) -> List<Request> {
  [:ask(0, way, patience), :release(0)]
}

const reader = once(:reading)
const writer = once(:writing)
const downgrader: List<Request> = [:ask(0, :writing, :endless), :downgrade(0), :release(0)]

test "two readers and a writer keep the rules, when any two are killed" {
  explore([reader, reader, writer], Faults { kills: 2, interruptions: 1 })
}

test "two writers and a reader keep the rules, when any two are killed" {
  explore([reader, writer, writer], Faults { kills: 2, interruptions: 1 })
}

test "readers and writers that give up strand nobody, whoever is killed" {
  (first, second) = each((Way.reading, Way.writing), (:writing, :reading), (:writing, :writing))
  explore([once(first), once(second, :until(deadline)), reader], Faults { kills: 1 })
}

test "a reader that gives up isn't waited for" {
  explore([once(:reading, :until(deadline)), writer, writer], Faults { interruptions: 1 })
}

test "a thread that comes straight back doesn't get ahead of the other side" {
  again = once(each(Way.all), each(Patience.endless, :no_wait))
  explore([writer + again, reader, once(each(Way.all))], Faults { kills: 1 })
}

test "a try stays behind a writer that has slept, until that one has had the lock or gone" {
  patient = once(:writing, each(Patience.endless, :until(deadline)))
  explore([once(each(Way.all)), patient, once(:writing, :no_wait)], Faults {
    kills: 1,
    interruptions: 1,
  })
}

test "a writer that gives up passes its turn to the next, after the readers in between" {
  set_time_limit(120s)
  leaver: List<Request> = [:ask(0, :reading, :endless)]
  explore([leaver, once(:writing, :until(deadline)), reader, writer], Faults { kills: 1 })
}

test "a writer that downgrades keeps the rules, when any two are killed" {
  (second, third) = each((reader, reader), (reader, writer), (reader, downgrader), (writer, writer))
  explore([downgrader, second, third], Faults { kills: 2, interruptions: 1 })
}

test "a writer that downgrades keeps the rules beside threads that won't wait for long" {
  hasty = once(each(Way.all), each(Patience.no_wait, :until(deadline)))
  explore([downgrader, hasty, once(each(Way.all))], Faults { kills: 1 })
}

test "a thread that downgrades again and again doesn't get ahead of a reader" {
  explore([downgrader + downgrader, reader, once(each(Way.all))], Faults { kills: 1 })
}
