// Sample workloads. Each is a function from a thread's turn to its next call. What the threads
// share is in ordinary variables, which they only touch while they hold the mutex.

import futex { Counts }
import futex/machine { Machine }
import futex/sync { Call, Condvar, Delivery, Layout }

// Every thread makes the same calls, `rounds` times over.
fn repeat(layout: Layout, threads: u32, rounds: Int, calls: [Call]) -> Counts {
  var machine = Machine.new(layout, threads), made = List.filled(threads, 0)
  machine.run(turn => {
    edit count = made[u32(turn.thread)]
    if count == rounds * calls.size { return none }
    count += 1
    calls[(count - 1) % calls.size]
  })
}

pub fn locking(threads: u32, rounds: Int) -> Counts {
  var layout = Layout.new()
  mutex = layout.mutex()
  repeat(layout, threads, rounds, [:lock(mutex), :work(5), :unlock(mutex), :work(20)])
}

pub fn phases(threads: u32, rounds: Int) -> Counts {
  var layout = Layout.new()
  barrier = layout.barrier(threads)
  repeat(layout, threads, rounds, [:work(20), :arrive(barrier)])
}

// Each thread exits while it holds the mutex.
pub fn dying_owners(threads: u32) -> Counts {
  var layout = Layout.new()
  mutex = layout.mutex()
  repeat(layout, threads, 1, [:lock(mutex), :work(5)])
}

pub type Guard = rwlock | mutex

// Each thread writes in one round out of 20, starting at a different one, and reads in the rest.
pub fn mostly_reading(threads: u32, rounds: Int, guard: Guard) -> Counts {
  var layout = Layout.new()
  (rwlock, mutex) = (layout.rwlock(), layout.mutex())
  var machine = Machine.new(layout, threads), made = List.filled(threads, 0)
  machine.run(turn => {
    edit count = made[u32(turn.thread)]
    (round, position) = (count / 4, count % 4)
    if round == rounds { return none }
    count += 1
    is_write = (round + u32(turn.thread)) % 20 == 0
    match (position, guard) {
      (0, :rwlock) => if is_write { :write_lock(rwlock) } else { :read_lock(rwlock) }
      (0, :mutex) => :lock(mutex)
      (2, :rwlock) => :release(rwlock)
      (2, :mutex) => :unlock(mutex)
      else => :work(20)
    }
  })
}

// Thread 0 posts batches of jobs, and the workers take one job at a time.
pub data Queue {
  workers: u32,
  batches: Int,
  batch_size: Int,
  notifies_all: Bool,
  delivery: Delivery,
}

type Phase = resting | locking | holding | unlocking

type Board { queue: Queue, posted: Condvar, batches_left: Int, jobs: Int = 0 }

pub fn Queue.run(self) -> Counts {
  var layout = Layout.new()
  mutex = layout.mutex()
  var board = Board {
    queue: self,
    posted: layout.condvar(mutex, @delivery),
    batches_left: @batches,
  }

  var machine = Machine.new(layout, @workers + 1)
  var phases_now = List.filled(@workers + 1, Phase.locking)
  machine.run(turn => {
    edit phase = phases_now[u32(turn.thread)]
    if turn.thread == 0 { board.post(edit phase) } else { board.serve(edit phase) }
  })
}

fn Board.post(edit self, edit phase: Phase) -> Call? {
  match phase {
    :locking => {
      phase = :holding
      if @batches_left == 0 { none } else { :lock(@posted.mutex) }
    }
    :holding => {
      phase = :unlocking
      @batches_left -= 1
      @jobs += @queue.batch_size

      // After the last batch, every worker has to learn that it can go home.
      if @queue.notifies_all or @batches_left == 0 {
        :notify_all(@posted)
      } else {
        :notify_one(@posted)
      }
    }
    :unlocking => {
      phase = :resting
      :unlock(@posted.mutex)
    }
    :resting => {
      phase = :locking
      :work(40 * @queue.workers)
    }
  }
}

fn Board.serve(edit self, edit phase: Phase) -> Call? {
  match phase {
    :locking => {
      phase = :holding
      :lock(@posted.mutex)
    }
    :holding if @jobs > 0 => {
      @jobs -= 1
      phase = :resting
      :unlock(@posted.mutex)
    }
    :holding if @batches_left > 0 => :wait(@posted)
    :holding => {
      phase = :unlocking
      :unlock(@posted.mutex)
    }
    :resting => {
      phase = :locking
      :work(20 * @queue.workers)
    }
    :unlocking => none
  }
}
