// A scheduler that runs a workload's threads in a random order, which its seed repeats.

pub module

import random
import ./futex { Counts, Kernel, Thread, Time }
import ./sync { Call, Caller, Layout, Reply }

// What a program knows when it chooses a thread's next call. The reply is to the thread's previous
// call, and is none if it has just started.
pub data Turn { thread: Thread, reply: Reply?, now: Time }

// Every thread that's left is asleep, and none has a deadline.
pub data Deadlock { asleep: List<Thread> }

Deadlock is Shown {
  fn text(self) -> Text {
    "deadlock, with {@asleep.size.with_noun("thread", "threads")} asleep"
  }
}

// While the thread can run, `place` is its position among those that can.
type Context { caller: Caller, reply: Reply? = none, place: u32 }

pub type Machine {
  pub readonly kernel: Kernel,
  contexts: List<Context>,

  // This has room for every thread, and the first `runnable_count` are those that can run.
  runnable: List<u32>,
  runnable_count: Size,
  rng: random.Rng,

  // The kernel's counts when the last run returned.
  reported: Counts = Counts {},
}

pub fn Machine.new(layout: Layout, threads: u32, seed: Int = 0) -> Machine {
  Machine {
    kernel: Kernel.new(threads, layout.size),
    contexts: List.filled_by(threads, id => Context {
      caller: Caller.new(Thread(id)),
      place: u32(id),
    }),
    runnable: List.filled_by(threads, id => u32(id)),
    runnable_count: threads,
    rng: random.new(seed),
  }
}

// Runs until every thread has ended, and returns the counts since the last run returned. The
// program is asked for each thread's next call, and returns none to end the thread.
pub fn Machine.run<E>(edit self, program: fn(Turn) -> Call? fails E) -> Counts fails E | Deadlock {
  while @step(program) {}

  var asleep = List<Thread>()
  for context in @contexts {
    if context.caller.is_asleep { asleep.push(context.caller.thread) }
  }

  if not asleep.is_empty() { fail Deadlock { asleep } }
  @kernel.counts.since(replace(edit @reported, @kernel.counts))
}

// Lets one thread take one step, which takes one tick. If all are asleep, the clock first skips to
// the next deadline. Returns false if no thread can run, now or later.
pub fn Machine.step<E>(edit self, program: fn(Turn) -> Call? fails E) -> Bool fails E {
  if @runnable_count == 0 { @advance_to(@kernel.next_deadline() else return false) }

  id = @runnable[@rng.below(@runnable_count)]
  if @contexts[id].caller.is_idle() {
    match program(Turn { thread: Thread(id), reply: @contexts[id].reply, now: @kernel.now }) {
      some(call) => @contexts[id].caller.begin(call)
      none => @kill(Thread(id))
    }
  }

  edit context = @contexts[id]
  if not context.caller.is_idle() {
    context.reply = context.caller.step(edit @kernel)
    if context.caller.is_asleep { @remove_runnable(id) }
  }

  // The largest Time is a fair deadline, so the clock can get there, and then it stops.
  @advance_to(@kernel.now.saturating_add(1))
  true
}

// Kills a thread wherever it is, even partway through a call.
pub fn Machine.kill(edit self, thread: Thread) {
  if @kernel.state(thread) is :running { @remove_runnable(u32(thread)) }
  _ = @kernel.kill(thread)
  @contexts[u32(thread)] = Context { caller: Caller.new(thread), place: 0 }
  @resume_ready()
}

// Starts a new thread under a dead one's number.
pub fn Machine.restart(edit self, thread: Thread) {
  @kernel.restart(thread)
  @add_runnable(u32(thread))
}

// Returns false if the thread wasn't asleep.
pub fn Machine.interrupt(edit self, thread: Thread) -> Bool {
  was_asleep = @kernel.interrupt(thread)
  @resume_ready()
  was_asleep
}

fn Machine.advance_to(edit self, time: Time) {
  @kernel.advance_to(time)
  @resume_ready()
}

fn Machine.resume_ready(edit self) {
  while @kernel.resume() is some(resumed) {
    @contexts[u32(resumed.thread)].caller.resume(resumed)
    @add_runnable(u32(resumed.thread))
  }
}

fn Machine.add_runnable(edit self, id: u32) {
  @contexts[id].place = u32(@runnable_count)
  @runnable[@runnable_count] = id
  @runnable_count += 1
}

fn Machine.remove_runnable(edit self, id: u32) {
  @runnable_count -= 1
  last = @runnable[@runnable_count]
  place = @contexts[id].place
  @runnable[place] = last
  @contexts[last].place = place
}
