// Runs a few threads in every possible order, with faults at every possible step.

import futex { State, Thread }
import ./stage { Event }

// Scripts give this as every deadline. The clock may reach it at any step.
pub const deadline = 1

// How many of each fault one run may have.
pub data Faults { kills: Int = 0, interruptions: Int = 0 }

// A stage, and what a test has to remember to check the rules on it.
pub trait World: Key + Copy + Owned {
  threads(self) -> List<Thread>
  state(self, thread: Thread) -> State

  // See `Stage.normalize`.
  normalize(edit self)
}

data Node<W: World> { world: W, faults_left: Faults }

// `apply` makes an event happen, and `check` is given each world that's reached.
pub fn explore<W: World>(
  start: W,
  faults: Faults,
  has_deadlines: Bool,
  apply: fn(edit W, Event),
  check: fn(W),
) {
  first = Node { world: start, faults_left: faults }
  var seen = Set.of([first]), pending: List<Node<W>> = [first]
  while pending.pop() is some(node) {
    check(node.world)
    for event in node.possible_events(has_deadlines) {
      var next = copy node
      if event is :kill(_) { next.faults_left.kills -= 1 }
      if event is :interrupt(_) { next.faults_left.interruptions -= 1 }
      apply(edit next.world, event)
      next.world.normalize()
      if not seen.has(next) {
        seen.add(next)
        pending.push(next)
      }
    }
  }

  expect seen.size > 1000
}

fn Node.possible_events(self, has_deadlines: Bool) -> List<Event> {
  var events = List<Event>()
  for thread in @world.threads() {
    state = @world.state(thread)
    if state is :running { events.push(:step(thread)) }
    if state is not :dead and @faults_left.kills > 0 { events.push(:kill(thread)) }
    if state is :asleep and @faults_left.interruptions > 0 { events.push(:interrupt(thread)) }
  }

  if has_deadlines { events.push(:advance_to(deadline)) }
  events
}
