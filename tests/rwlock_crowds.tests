// Runs more threads and read-write locks than can be explored, with random calls, orders and
// faults.

import futex { Thread }
import random
import ./dice { crowd_size, throw_dice }
import ./referee { Patience, Referee, Request }
import ./stage { Way }

type Crowd { referee: Referee, rng: random.Rng, downgrades: Bool }

// Locks are taken in any order, so they can deadlock until a thread is killed.
fn Crowd.choose_request(edit self, thread: Thread) -> Request {
  lock = @rng.below(@referee.rwlocks.size)
  if @downgrades and @referee.is_writing(thread, lock) and @rng.below(3) > 0 {
    return :downgrade(lock)
  }

  if @referee.holds(thread, lock) { return :release(lock) }
  way: Way = if @rng.below(3) == 0 { :writing } else { :reading }
  patience: Patience = match @rng.below(6) {
    0 => :no_wait
    1 | 2 => :until(@referee.stage.kernel.now + @rng.below(4))
    else => :endless
  }

  :ask(lock, way, patience)
}

fn Crowd.act(edit self) {
  event = throw_dice(edit @rng, @referee.stage.kernel.now) else return @referee.stage.resume_all()
  match event {
    :kill(thread) => {
      @referee.kill(thread)
      @referee.stage.kernel.restart(thread)
    }
    :interrupt(thread) => @referee.interrupt(thread)
    :advance_to(time) => @referee.advance_to(time)
    :step(thread) => if @referee.can_run(thread) {
      if not @referee.is_busy(thread) { @referee.begin(thread, @choose_request(thread)) }
      @referee.step(thread)
    }
  }
}

// Lets the calls that have begun run until they end or sleep.
fn Referee.settle(edit self) {
  loop {
    @stage.resume_all()
    @step(@next_busy() else break)
  }

  @check_at_rest()
}

test "a crowd that shares read-write locks keeps the rules, whatever goes wrong" {
  referee = Referee.new(crowd_size, locks: each(1, 3))
  var crowd = Crowd { referee, rng: random.new(each(0..20)), downgrades: each(false, true) }
  for _ in 0..300 {
    for _ in 0..crowd.rng.below(400) { crowd.act() }
    crowd.referee.settle()
  }

  counts = crowd.referee.stage.kernel.counts
  expect counts.wakeups > 0 and counts.timeouts > 0 and counts.recovered_locks > 0
}
