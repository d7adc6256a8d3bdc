// The record that the kernel keeps for each thread. Every list of threads is linked through these
// records, so joining one never allocates.

import ./reach { Reach }

// A thread's position among the task records.
pub type TaskId = u32

// Ends a chain, or stands for an empty ring.
pub const nobody: TaskId = 0xffff_ffff

pub const no_timer: u32 = 0xffff_ffff
pub const no_lock: u32 = 0xffff_ffff

// Why a sleep ended.
pub type Ending = woken | timed_out | interrupted

// A ready thread's sleep has ended, and the scheduler hasn't resumed it yet.
pub type State = running | asleep | ready(Ending) | dead

// A task is in its word's ring while it's asleep, and in the ready ring while it's ready.
pub data Task {
  state: State = :running,

  // The word that the thread sleeps on, or last slept on.
  word: u32 = 0,

  // Its neighbors in a ring. The first task's `previous` is the last task.
  next: TaskId = nobody,
  previous: TaskId = nobody,

  // Only the first sleeper on a word is in its bucket's chain, and only its `next_queue` is used.
  is_first: Bool = false,
  next_queue: TaskId = nobody,

  // Whether it left others behind when it last left a queue.
  left_others: Bool = false,

  // Whether its last sleep was ended by a requeue that also moved others.
  moved_others: Bool = false,

  // Which of its sleeps a wake or a move has reached.
  reach: Reach = Reach {},

  // Where its deadline is in the heap of timers.
  timer: u32 = no_timer,

  // The addresses of the latest lock that it took, and of the one that it's working on.
  first_lock: u32 = no_lock,
  announced_lock: u32 = no_lock,
}

pub fn Task.moved_to(self, word: u32) -> Task {
  Task { ..self, word, reach: @reach.once_reached() }
}

pub spec fn have_same_locks(before: [Task], after: [Task]) -> Bool {
  after.size == before.size and every id in 0..before.size {
    after[id].first_lock == before[id].first_lock
      and after[id].announced_lock == before[id].announced_lock
  }
}

// Nothing changed state, except that some sleeps may have ended in the given way.
pub spec fn only_sleeps_ended(before: [Task], after: [Task], ending: Ending) -> Bool {
  after.size == before.size and every id in 0..before.size {
    after[id].state == before[id].state
      or (before[id].state is :asleep and after[id].state == :ready(ending))
  }
}

pub spec fn is_distinct(ids: [u32]) -> Bool {
  every j in 0..ids.size {
    every i in 0..j { ids[i] != ids[j] }
  }
}
