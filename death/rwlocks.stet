// Takes a dead thread out of the read-write locks that it held or was calling on.

part of futex

// No two of these locks share a word.
spec fn are_all_apart(stakes: Stakes) -> Bool {
  opaque
  every i in 0..max_rwlocks {
    every j in 0..max_rwlocks {
      if i != j and stakes[i] is some(a) and stakes[j] is some(b) {
        u32(a.lock) + rwlock_size <= u32(b.lock) or u32(b.lock) + rwlock_size <= u32(a.lock)
      }
    }
  }
}

// Which of a lock's words a death may wake the sleepers of, or change, beside the writers' mutex.
// Only a writer that holds the lock can leave a mark.
spec fn Stake.may_wake(self, word: Int) -> Bool {
  match @role {
    :reading | :waiting_to_read => word == @word(gate_at)
    :writing | :barring | :downgrading(_) => word == @word(door_at)
    :admitting(_) | :waiting_to_write | :in_line => false
  }
}

spec fn Stake.may_write(self, word: Int) -> Bool {
  @may_wake(word)
    or (@role is not :waiting_to_write | :in_line and word == @word(state_at))
    or (@role is :waiting_to_write and word == @word(line_at))
    or (@role is :writing and word == @word(mark_at))
}

spec fn Stake.word(self, offset: Int) -> Int { u32(@lock) + offset }

spec fn any_may_wake(stakes: [Stake?], word: Int) -> Bool {
  opaque
  any each in stakes { each is some(stake) and stake.may_wake(word) }
}

spec fn any_may_write(stakes: [Stake?], word: Int) -> Bool {
  opaque
  any each in stakes { each is some(stake) and stake.may_write(word) }
}

// If this was a writer's turn, readers are no longer barred or asleep, and one that was still
// writing has left a mark.
spec fn Kernel.has_ended_turn(self, stake: Stake) -> Bool {
  opaque
  if stake.role is :writing | :barring | :downgrading(_) {
    stake.word(mark_at) < @memory.size
      and @memory[stake.word(state_at)] % 2 == 0
      and @memory[stake.word(door_at)] == rwlock_words.open
      and (every each in @tasks {
        each.state is not :asleep or each.word != stake.word(door_at)
      })
      and (stake.role is not :writing or @memory[stake.word(mark_at)] == 1)
  } else {
    true
  }
}

// Nothing changed except what these stakes allow.
spec fn Kernel.has_only_dropped(self, before: Kernel, stakes: [Stake?]) -> Bool {
  @memory.size == before.memory.size
    and only_sleeps_ended(before.tasks, @tasks, :woken)
    and have_same_locks(before.tasks, @tasks)
    and @has_only_shed(before)
    and @has_kept_in_line(before.ready())
    and (every word in 0..@memory.size {
      any_may_write(stakes, word) or @memory[word] == before.memory[word]
    })
    and (every word: u32 {
      any_may_wake(stakes, word) or queue(@tasks, word) == queue(before.tasks, word)
    })
    and every id, was in before.tasks {
      any_may_wake(stakes, was.word)
        or (@tasks[id].state == was.state and @deadline(id) == before.deadline(id))
    }
}

// Does what a dead thread would have done to leave each of its read-write locks. `reach` says
// which of its sleeps were reached.
fn Kernel.drop_stakes(edit self, thread: Thread, reach: Reach) {
  spec stakes = (old @stakes)[u32(thread)]

  proved require u32(thread) < @tasks.size

  claim never panics except [add_to]
  claim @has_only_dropped(old self, stakes)
  claim if are_all_apart(stakes) {
    every each in stakes { each is not some(stake) or @has_ended_turn(stake) }
  }

  claim every other, was in old @stakes {
    @stakes[other] == if other == u32(thread) { no_stakes } else { was }
  }

  for slot in 0..max_rwlocks {
    invariant if are_all_apart(stakes) {
      every at in 0..slot { stakes[at] is not some(stake) or @has_ended_turn(stake) }
    }

    if @stakes[u32(thread)][slot] is some(stake) { @drop_stake(stake, reach.was_reached(slot)) }
  }

  @stakes[u32(thread)] = no_stakes
}

// A writer's turn is a mutex, which is freed like any other.
fn Kernel.drop_stake(edit self, stake: Stake, was_reached: Bool) {
  proved require u32(stake.lock) + rwlock_size <= @memory.size

  claim never panics except [add_to]
  claim @has_only_dropped(old self, [stake]) and @has_ended_turn(stake)

  lock = stake.lock
  match stake.role {
    :reading => @recover_read(lock)
    :waiting_to_read => if was_reached { @recover_read(lock) }
    :writing => {
      @store(rwlock_words.mark(lock), 1)
      add_to(edit @counts.recovered_locks, 1)
      @let_readers_in(lock)
    }
    :barring => @let_readers_in(lock)
    :admitting(woken) => {
      state = rwlock_words.state(lock)
      @store(state, @load(state) +% (woken *% one_reader))
    }
    :downgrading(woken) => {
      // The turn is still its own, so no writer is waiting for it to leave.
      state = rwlock_words.state(lock)
      @store(state, @load(state) +% (woken *% one_reader) -% one_reader)
      add_to(edit @counts.recovered_locks, 1)
      @let_readers_in(lock)
    }
    :waiting_to_write => @uncount(rwlock_words.line(lock), 1)
    :in_line => {}
  }
}

fn Kernel.recover_read(edit self, lock: Address) {
  proved require u32(lock) + rwlock_size <= @memory.size

  claim never panics except [add_to]

  (state, gate) = (rwlock_words.state(lock), rwlock_words.gate(lock))
  add_to(edit @counts.recovered_locks, 1)
  word = @load(state)
  @store(state, word -% one_reader)
  if rwlock_words.awaits_last_reader(word) {
    @store(gate, 0)
    _ = @wake_oldest(u32(gate), 1)
  }
}

fn Kernel.let_readers_in(edit self, lock: Address) {
  proved require u32(lock) + rwlock_size <= @memory.size

  claim never panics except [add_to]

  (state, door) = (rwlock_words.state(lock), rwlock_words.door(lock))
  @store(door, rwlock_words.open)

  // There are never more sleepers than `everyone`.
  proof pigeonhole_in_range(@sleepers(door), id => Int(id), 0, everyone)
  woken = @wake_oldest(u32(door), everyone)
  @store(state, rwlock_words.unbarred(@load(state)) +% (u32.wrap(woken) *% one_reader))
}
