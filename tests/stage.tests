// Lets a test choose exactly which thread runs when.

import futex { Kernel, Thread }
import futex/sync { Call, Caller, Layout, Reply }

pub const ann = Thread(0)
pub const bob = Thread(1)
pub const cat = Thread(2)
pub const dan = Thread(3)

pub data Stage { kernel: Kernel, callers: List<Caller> }

pub fn Stage.new(layout: Layout, threads: u32 = 4) -> Stage {
  Stage {
    kernel: Kernel.new(threads, layout.size),
    callers: List.filled_by(threads, number => Caller.new(Thread(number))),
  }
}

pub fn Stage.resume_all(edit self) {
  while @kernel.resume() is some(resumed) { @callers[u32(resumed.thread)].resume(resumed) }
}

// Runs a thread until its call ends, or returns none if it falls asleep first.
pub fn Stage.carry_on(edit self, thread: Thread) -> Reply? {
  @resume_all()
  edit caller = @callers[u32(thread)]
  for _ in 0..100 {
    if caller.is_asleep { return none }
    if caller.step(edit @kernel) is some(reply) { return reply }
  }

  panic("a thread that runs alone is spinning")
}

pub fn Stage.call(edit self, thread: Thread, call: Call) -> Reply? {
  @callers[u32(thread)].begin(call)
  @carry_on(thread)
}

// What a call would reply, without making it.
pub fn Stage.would_reply(self, thread: Thread, call: Call) -> Reply? {
  var trial = copy self
  trial.call(thread, call)
}

// Begins a call, and takes its first few steps, which mustn't be enough to end it.
pub fn Stage.start(edit self, thread: Thread, call: Call, steps: Int) {
  edit caller = @callers[u32(thread)]
  caller.begin(call)
  for _ in 0..steps { expect caller.step(edit @kernel) is none }
}

pub fn Stage.restart(edit self, thread: Thread) {
  @kernel.restart(thread)
  @callers[u32(thread)] = Caller.new(thread)
}
