// Kills and restarts threads. This folder has all that a death does.
//
// `kill` takes the thread out of its wait, and then acts on the three records that it kept:
//
//   Record                      Kept by      Acted on by
//   the mutexes that it holds   robust.stet  death/mutexes.stet
//   its duty                    duties.stet  death/duty.stet
//   its read-write locks        stakes.stet  death/rwlocks.stet

part of futex

// Ends a thread, whether it exits or crashes, frees its locks with a mark for their next owners,
// carries out its duty and takes it out of its read-write locks. A sleeper is interrupted first. If
// the thread was in a wait, `resume` won't report it, so this returns how it ended. Killing a dead
// thread does nothing.
pub fn Kernel.kill(edit self, thread: Thread) -> Ending? {
  spec announced = (old @tasks)[u32(thread)].announced_lock
  spec duty = (old @duties)[u32(thread)]
  spec stakes = (old @stakes)[u32(thread)]

  require u32(thread) < @tasks.size

  claim never allocates
  claim never panics except [add_to]
  claim terminates
  claim @state(thread) is :dead
  claim result == match old @state(thread) {
    :asleep => some(Ending.interrupted)
    :ready(ending) => some(ending)
    :running | :dead => none
  }

  claim every other in 0..@tasks.size {
    other == u32(thread)
      or @tasks[other].state == (old @tasks)[other].state
      or ((old @tasks)[other].state is :asleep and @tasks[other].state == :ready(:woken))
  }

  // No lock is freed or marked unless this thread owned it, and only the words of its duty and
  // its stakes change besides.
  claim @memory.size == old @memory.size and every word in 0..@memory.size {
    @memory[word] == (old @memory)[word]
      or may_write(duty, word)
      or any_may_write(stakes, word)
      or (lock_word.owner((old @memory)[word]) == thread
        and @memory[word] == lock_word.owner_died_bit)
  }

  // Each lock that it had listed or announced is marked, and its oldest sleeper is woken.
  claim if (old self).is_list_whole(thread) {
    every lock in (old self).listed(thread) {
      if (old self).is_owner(thread, lock) {
        (@is_marked(lock) or may_write(duty, lock) or any_may_write(stakes, lock))
          and @has_woken_first(without(queue(old @tasks, lock), u32(thread)))
      }
    }
  }

  claim if announced != no_lock {
    (@is_marked(announced)
        or not (old self).is_owner(thread, announced)
        or may_write(duty, announced)
        or any_may_write(stakes, announced))
      and @has_woken_first(without(queue(old @tasks, announced), u32(thread)))
  }

  // Its duty is carried out, so long as that doesn't name one of its locks.
  claim if duty is some(owed)
      and not (old self).may_recover(thread, owed.subject())
      and not (old self).may_recover(thread, owed.written())
      and not any_may_wake(stakes, owed.subject())
      and not any_may_write(stakes, owed.written()) {
    line = without(queue(old @tasks, owed.subject()), u32(thread))
    @has_carried_out(old @memory, line, owed, (old self).was_reached(thread))
  }

  claim every other, was in old @duties {
    @duties[other] == if other == u32(thread) { none } else { was }
  }

  // Each read-write lock that it was writing is marked, and no reader is left behind its turn.
  claim if are_all_apart(stakes) {
    every each in stakes { each is not some(stake) or @has_ended_turn(stake) }
  }

  claim every other, was in old @stakes {
    @stakes[other] == if other == u32(thread) { no_stakes } else { was }
  }

  // A thread that's restarted under its number inherits nothing, and the others keep their lists.
  claim @listed(thread) == [] and @is_list_whole(thread)
  claim every other, was in old @tasks {
    (@tasks[other].first_lock, @tasks[other].announced_lock)
      == if other == u32(thread) {
        (no_lock, no_lock)
      } else {
        (was.first_lock, was.announced_lock)
      }
  }

  // Those that it wakes are resumed after those who were ready already.
  claim @has_kept_in_line(without((old self).ready(), u32(thread)))

  // It disturbs nobody who sleeps on any other word.
  claim @has_only_shed(old self) and every other, was in old @tasks {
    other == u32(thread)
      or may_wake(duty, was.word)
      or any_may_wake(stakes, was.word)
      or was.word == announced
      or (old self).is_owner(thread, was.word)
      or (@tasks[other].state == was.state and @deadline(other) == (old self).deadline(other))
  }

  dying = @tasks[u32(thread)]
  unreported = @bury(u32(thread))
  @recover_locks(thread, dying, proof_only((old self).listed(thread)))
  if @duties[u32(thread)].take() is some(owed) {
    @carry_out(owed, dying.reach.was_reached(duty_watcher))
  }

  @drop_stakes(thread, dying.reach)
  unreported
}

// Starts a new thread under a dead one's number.
pub fn Kernel.restart(edit self, thread: Thread) {
  require @state(thread) is :dead

  claim @state(thread) is :running
  claim @has_same_queues(old self, but: []) and @ready() == (old self).ready()
  claim @tasks.size == old @tasks.size and every other, was in old @tasks {
    (other == u32(thread) or @tasks[other].state == was.state)
      and @deadline(other) == (old self).deadline(other)
  }

  @tasks[u32(thread)].state = :running
  proof links_are_kept(old self, @tasks)
}

// Takes a task out of its wait, if it's in one, and returns how that ended.
fn Kernel.bury(edit self, id: TaskId) -> Ending? {
  proved require id < @tasks.size

  claim never panics except [add_to]
  claim result == match (old @tasks)[id].state {
    :asleep => some(Ending.interrupted)
    :ready(ending) => some(ending)
    :running | :dead => none
  }

  claim @memory == old @memory and @tasks[id] == Task { state: :dead }
  claim @has_left_queue(old self, id) and @ready() == without((old self).ready(), id)
  claim @has_only_shed(old self) and every other, was in old @tasks {
    other == id
      or (@tasks[other].state == was.state
        and @deadline(other) == (old self).deadline(other)
        and @tasks[other].first_lock == was.first_lock
        and @tasks[other].announced_lock == was.announced_lock)
  }

  _ = @interrupt(Thread(id))
  var unreported: Ending? = none
  if @tasks[id].state is :ready(ending) {
    unreported = ending
    @leave_ready(id)
  }

  spec alive = self

  // It's in no queue by now, so it isn't the first of one, and clearing its links breaks no chain.
  proof first_is_queued(@queues, @tasks, id)
  @tasks[id] = Task { state: :dead }
  proof links_are_kept(alive, @tasks)
  unreported
}
