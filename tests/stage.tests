// Lets a test choose exactly which thread runs when.

import futex { Kernel, Thread, Time }
import futex/sync { Call, Caller, Layout, Reply, RwLock }

pub const ann = Thread(0)
pub const bob = Thread(1)
pub const cat = Thread(2)
pub const dan = Thread(3)
pub const eve = Thread(4)

// What can happen next, in a run that's explored or made at random.
pub type Event = step(Thread) | kill(Thread) | interrupt(Thread) | advance_to(Time)

pub type Stage { pub kernel: Kernel, callers: List<Caller> }

pub fn Stage.new(layout: Layout, threads: u32 = 5) -> Stage {
  Stage {
    kernel: Kernel.new(threads, layout.size),
    callers: List.filled_by(threads, number => Caller.new(Thread(number))),
  }
}

pub fn with_rwlocks(count: Size, threads: u32 = 5) -> (Stage, List<RwLock>) {
  var layout = Layout.new()
  locks = List.filled_by(count, _ => layout.rwlock())
  (Stage.new(layout, threads), locks)
}

pub type Way = reading | writing

// A stage with one read-write lock, which Ann may have taken already.
pub fn with_rwlock(ann_is: Way? = none, threads: u32 = 5) -> (Stage, RwLock) {
  var (stage, locks) = with_rwlocks(1, threads)
  lock = locks[0]
  if ann_is is some(way) {
    expect stage.call(ann, if way is :writing { :write_lock(lock) } else { :read_lock(lock) })
      == :done
  }

  (stage, lock)
}

pub fn Stage.is_idle(self, thread: Thread) -> Bool { @callers[u32(thread)].is_idle() }

// Whether it has gone to sleep, and hasn't been resumed.
pub fn Stage.is_asleep(self, thread: Thread) -> Bool { @callers[u32(thread)].is_asleep }

pub fn Stage.resume_all(edit self) {
  while @kernel.resume() is some(resumed) { @callers[u32(resumed.thread)].resume(resumed) }
}

// Resumes those who are ready and forgets the counts, so that stages that act alike are equal.
pub fn Stage.normalize(edit self) {
  @resume_all()
  _ = @kernel.take_counts()
}

// Takes one step of a call that has begun, and resumes nobody.
pub fn Stage.step(edit self, thread: Thread) -> Reply? { @callers[u32(thread)].step(edit @kernel) }

// Begins a call, and takes its first few steps, which mustn't be enough to end it.
pub fn Stage.start(edit self, thread: Thread, call: Call, steps: Int = 0) {
  @callers[u32(thread)].begin(call)
  for _ in 0..steps { expect @step(thread) is none }
}

// Resumes those who are ready, and runs a thread until its call ends. Returns none if it falls
// asleep first, or has taken `at_most` steps.
pub fn Stage.carry_on(edit self, thread: Thread, at_most: Int? = none) -> Reply? {
  @resume_all()
  for steps in 0..100 {
    if @is_asleep(thread) or steps == at_most { return none }
    if @step(thread) is some(reply) { return reply }
  }

  panic("a thread that runs alone is spinning")
}

pub fn Stage.call(edit self, thread: Thread, call: Call, at_most: Int? = none) -> Reply? {
  @start(thread, call)
  @carry_on(thread, at_most)
}

// What a call would reply, without making it.
pub fn Stage.would_reply(self, thread: Thread, call: Call) -> Reply? {
  var trial = copy self
  trial.call(thread, call)
}

// Kills a thread, and forgets its place in its call.
pub fn Stage.kill(edit self, thread: Thread) {
  _ = @kernel.kill(thread)
  @callers[u32(thread)] = Caller.new(thread)
}
