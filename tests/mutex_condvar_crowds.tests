// Runs more threads, mutexes and condition variables than can be explored, with random calls,
// orders and faults.

import futex { Address, Thread, everyone }
import random
import futex/sync { Call, Condvar, Delivery, Layout, Mutex }
import ./dice { crowd_size, throw_dice }
import ./ownership { Ownership }
import ./stage { Stage, ann }

// A call that has begun. A notification's audience is the calls that were asleep waiting for it.
data Errand { call: Call, number: Int, audience: List<Int> }

type Crowd {
  stage: Stage,
  mutexes: List<Mutex>,
  condvars: List<Condvar>,
  locks: Map<Mutex, Ownership>,
  errands: List<Errand?> = List.filled(crowd_size, none),
  calls_begun: Int = 0,

  // The audiences of the calls of `notify_one` that have replied, and the waits that can't have
  // used one up, because they were killed or gave up.
  audiences: List<List<Int>> = [],
  dropouts: Set<Int> = Set(),

  // What each condition variable's count of waiters started at.
  first_counts: List<u32> = [0, 0, 0],
  rng: random.Rng,
}

// Two mutexes are taken in any order, so they can deadlock until a thread is killed.
fn Crowd.new(seed: Int, mutex_count: Size = 2) -> Crowd {
  var layout = Layout.new(), condvars = List<Condvar>()
  mutexes = List.filled_by(mutex_count, _ => layout.mutex())
  for delivery in [Delivery.requeue, :requeue, :wake] {
    condvars.push(layout.condvar(mutexes[0], delivery))
  }

  Crowd {
    stage: Stage.new(layout, crowd_size),
    locks: Map.of(mutexes, mutex => (mutex, Ownership {})),
    mutexes,
    condvars,
    rng: random.new(seed),
  }
}

// After a long enough life, a condition variable's words may hold anything. These are about to run
// out of bits.
fn Crowd.age(edit self) {
  for condvar in @condvars {
    for word in [condvar.address, condvar.address + 1] {
      @stage.kernel.store(word, 0xffff_ffff - u32(@rng.below(12)))
    }
  }

  @first_counts = @condvars.map(condvar => @stage.kernel.load(condvar.address + 1))
}

fn threads() -> List<Thread> { List.filled_by(crowd_size, number => Thread(number)) }

fn Crowd.word_of(self, thread: Thread) -> Address? {
  var kernel = copy @stage.kernel
  while kernel.resume() is not none {}
  _ = kernel.interrupt(thread)
  kernel.resume()?.address
}

fn Crowd.calls_asleep_on(self, address: Address) -> List<Int> {
  threads()
    .filter(thread => @word_of(thread) == address)
    .filter_map(thread => @errands[u32(thread)]?.number)
}

fn Crowd.choose_call(edit self, thread: Thread) -> Call {
  mutex = @mutexes[@rng.below(4) / 3 % @mutexes.size]
  condvar = @condvars[@rng.below(@condvars.size)]
  deadline = @stage.kernel.now + @rng.below(4)
  is_holder = @locks[mutex].holder == thread

  // Ann never waits, so somebody is always left to notify.
  can_wait = @locks[condvar.mutex].holder == thread and thread != ann
  match @rng.below(12) {
    0 | 1 => :notify_one(condvar)
    2 => :notify_all(condvar)
    3..=5 if can_wait => :wait(condvar)
    6 | 7 if can_wait => :wait_until(condvar, deadline)
    _ if is_holder => :unlock(mutex)
    8 => :try_lock(mutex)
    9 => :lock_until(mutex, deadline)
    else => :lock(mutex)
  }
}

fn Crowd.begin(edit self, thread: Thread) {
  call = @choose_call(thread)
  var audience = List<Int>()
  match call {
    :unlock(mutex) => @locks[mutex].holder = none
    :wait(condvar) | :wait_until(condvar, _) => @locks[condvar.mutex].holder = none
    :notify_one(condvar) | :notify_all(condvar) => audience = @calls_asleep_on(condvar.address)
    else => {}
  }

  @calls_begun += 1
  @errands[u32(thread)] = Errand { call, number: @calls_begun, audience }
  @stage.start(thread, call)
}

fn Crowd.step(edit self, thread: Thread) {
  reply = @stage.step(thread) else return
  errand = @errands[u32(thread)].take() else panic("a reply ends a call")
  if reply is :timed_out {
    expect errand.call is :lock_until(_, time) | :wait_until(_, time) and time <= @stage.kernel.now
  }

  match errand.call {
    :lock(mutex) => @locks[mutex].pass_to(thread, reply)
    :try_lock(mutex) => if reply != :busy { @locks[mutex].pass_to(thread, reply) }
    :lock_until(mutex, _) => if reply != :timed_out { @locks[mutex].pass_to(thread, reply) }
    :wait(condvar) | :wait_until(condvar, _) => {
      gave_up = reply is :timed_out | :interrupted
      if gave_up { @dropouts.add(errand.number) }
      @locks[condvar.mutex].pass_to(thread, if gave_up { :done } else { reply })
    }
    :notify_one(condvar) => {
      left = @calls_asleep_on(condvar.address)
      expect errand.audience.is_empty() or errand.audience.any(number => not left.has(number))
      @audiences.push(errand.audience)
    }
    :notify_all(condvar) => {
      expect not @calls_asleep_on(condvar.address).any(number => errand.audience.has(number))
    }
    else => expect reply == :done
  }
}

fn Crowd.replace_thread(edit self, thread: Thread) {
  for mutex, edit lock in @locks { lock.note_death(thread, mutex, @stage.kernel) }
  before = copy self
  @stage.kill(thread)
  @stage.kernel.restart(thread)
  errand = @errands[u32(thread)].take()
  if errand is some(unfinished) { @dropouts.add(unfinished.number) }

  // A notified waiter's death ends the wait of its condition variable's oldest sleeper, and no
  // death ends any other. A new sequence would end the waits of all who are on their way to sleep.
  for condvar in @condvars {
    others = before.sleepers_on(condvar.address).filter(each => each != thread)
    left = @sleepers_on(condvar.address)
    was_waiting =
      errand?.call is some(call) and call is :wait(own) | :wait_until(own, _) and own == condvar
    was_notified = if was_waiting { before.is_notified(thread, condvar) } else { false }
    ended = others.size - left.size
    expect 0 <= ended <= 1 and left == others[ended..]
    if was_notified is some(yes) { expect ended == Int(yes and not others.is_empty()) }
    expect @stage.kernel.load(condvar.address) == before.stage.kernel.load(condvar.address)
  }
}

// Oldest first.
fn Crowd.sleepers_on(self, address: Address) -> List<Thread> {
  var kernel = copy @stage.kernel
  while kernel.resume() is not none {}
  List.filled_by(kernel.wake(address, everyone), _ => {
    kernel.resume()?.thread else panic("each one that was woken is ready")
  })
}

// Whether a wait would reply `done` if nothing more reached it. It's none if the thread has already
// taken the mutex from a dead owner, since that reply hides the other.
fn Crowd.is_notified(self, thread: Thread, condvar: Condvar) -> Bool? {
  var trial = copy @stage
  loop {
    if condvar.mutex.owner(trial.kernel) != thread { trial.kernel.store(condvar.mutex.address, 0) }
    _ = trial.kernel.interrupt(thread)
    reply = trial.carry_on(thread) else continue
    return if reply is :owner_died { none } else { reply is :done }
  }
}

fn Crowd.is_running(self, thread: Thread) -> Bool { @stage.kernel.state(thread) is :running }

fn Crowd.is_busy(self, thread: Thread) -> Bool { @errands[u32(thread)] is not none }

fn Crowd.act(edit self) {
  event = throw_dice(edit @rng, @stage.kernel.now) else return @stage.resume_all()
  match event {
    :kill(thread) => @replace_thread(thread)
    :interrupt(thread) => _ = @stage.kernel.interrupt(thread)
    :advance_to(time) => @stage.kernel.advance_to(time)
    :step(thread) => if @is_running(thread) {
      if not @is_busy(thread) { @begin(thread) }
      @step(thread)
    }
  }
}

// A thread that can go on with a call that it has begun.
fn Crowd.next_busy(edit self) -> Thread? {
  @stage.resume_all()
  threads().first_where(each => @is_running(each) and @is_busy(each))
}

// Lets the calls that have begun run until they end or sleep. Nobody is left on a free mutex.
fn Crowd.settle(edit self) {
  while @next_busy() is some(thread) { @step(thread) }
  for mutex, lock in @locks {
    expect mutex.owner(@stage.kernel) == lock.holder
    expect lock.holder is not none or @calls_asleep_on(mutex.address) == []
  }

  // Too high a count makes notifying nobody enter the kernel, and too low a one hides a waiter.
  // Only one that started near its top can have stuck there.
  for which, condvar in @condvars {
    (count, first) = (@stage.kernel.load(condvar.address + 1), @first_counts[which])
    expect Int(count) - first == @calls_asleep_on(condvar.address).size
      or (first > 0 and count == 0xffff_ffff)
  }

  @expect_no_lost_notification()
}

// If a waiter has slept through some notifications, as many others of their audiences got them.
fn Crowd.expect_no_lost_notification(edit self) {
  asleep = @condvars.flat_map(condvar => @calls_asleep_on(condvar.address))
  @audiences.retain(audience => audience.any(number => asleep.has(number)))
  for sleeper in asleep {
    missed = @audiences.filter(audience => audience.has(sleeper))
    waits = Set.of(missed.flat_map(audience => audience))
    expect waits.count(number => not asleep.has(number) and not @dropouts.has(number))
      >= missed.size
  }
}

test "a waiter's death passes on just what it had been told, at any moment of a crowd's run" {
  var crowd = Crowd.new(seed: each(0..10), mutex_count: 1)
  for _ in 0..20_000 {
    crowd.act()
    thread = Thread(crowd.rng.below(crowd_size))
    if crowd.errands[u32(thread)]?.call is some(:wait(_) | :wait_until(_, _)) {
      var trial = copy crowd
      trial.replace_thread(thread)
      trial.settle()
    }
  }
}

test "a crowd that shares mutexes and condition variables keeps the rules, whatever goes wrong" {
  var crowd = Crowd.new(seed: each(0..20))
  if each(false, true) { crowd.age() }
  for _ in 0..300 {
    for _ in 0..crowd.rng.below(200) { crowd.act() }
    crowd.settle()
  }

  counts = crowd.stage.kernel.counts
  expect counts.moves > 0 and counts.timeouts > 0 and counts.recovered_locks > 0
}

// Only a race or a fault can leave a thread unsure whether anyone is asleep.
test "if calls are made one at a time, each wake and requeue reaches somebody" {
  var crowd = Crowd.new(seed: each(0..10), mutex_count: 1)
  for _ in 0..2000 {
    running = threads().filter(each => crowd.is_running(each))
    expect not running.is_empty()
    crowd.begin(running[crowd.rng.below(running.size)])
    while crowd.next_busy() is some(thread) {
      crowd.step(thread)
      counts = crowd.stage.kernel.take_counts()
      expect counts.wake_calls + counts.requeue_calls <= counts.wakeups + counts.moves
    }
  }
}
