// Finishes what a dead thread still owed to the sleepers on a word.

part of futex

// The word that a duty is about, and the one that it may change. Only a waiter's has two.
spec fn Duty.subject(self) -> u32 {
  match self {
    :open_gate(word) | :uncount(word, _) => u32(word)
    :counted_sleep(word, _) | :about_to_sleep(word, _, _) | :pass_on(word, _) => u32(word)
  }
}

spec fn Duty.written(self) -> u32 {
  if self is :counted_sleep(_, count) | :about_to_sleep(_, count, _) | :pass_on(_, count) {
    u32(count)
  } else {
    @subject()
  }
}

spec fn may_write(duty: Duty?, word: Int) -> Bool { duty is some(owed) and owed.written() == word }

spec fn may_wake(duty: Duty?, word: Int) -> Bool {
  duty is some(owed) and owed is not :uncount(_, _) and owed.subject() == word
}

// Exactly what a duty does to its words. `line` is the other threads that slept on its subject.
spec fn Kernel.has_carried_out(
  self,
  memory: [u32],
  line: [TaskId],
  duty: Duty,
  was_reached: Bool,
) -> Bool {
  (was, value) = (memory[duty.written()], @memory[duty.written()])
  match duty {
    :open_gate(_) =>
      value != was and value % 2 == 0 and @has_woken_only(duty.subject(), line, line.size)
    :uncount(_, amount) => is_uncounted(was, value, amount)
    :counted_sleep(word, _) => if was_reached {
      is_uncounted(was, value, min(1, line.size))
        and @has_woken_only(u32(word), line, min(1, line.size))
    } else {
      is_uncounted(was, value, 1) and @has_woken_only(u32(word), line, 0)
    }
    :about_to_sleep(word, _, seen) => {
      heirs = if memory[u32(word)] == seen { 0 } else { min(1, line.size) }
      is_uncounted(was, value, 1 + heirs) and @has_woken_only(u32(word), line, heirs)
    }
    :pass_on(word, _) => is_uncounted(was, value, min(1, line.size))
      and @has_woken_only(u32(word), line, min(1, line.size))
  }
}

// The first few of a word's sleepers have been woken, and the rest sleep on in the same order.
spec fn Kernel.has_woken_only(self, word: u32, line: [TaskId], count: Int) -> Bool {
  queue(@tasks, word) == line[count..]
    and every id in line[..count] { id < @tasks.size and @tasks[id].state == :ready(:woken) }
}

spec fn is_uncounted(was: Int, count: Int, amount: Int) -> Bool {
  count == if was == too_many_waiters or was < amount { was } else { was - amount }
}

// `was_reached` says whether a wake or a move reached the sleep that the duty was set for.
fn Kernel.carry_out(edit self, duty: Duty, was_reached: Bool) {
  proved require duty.fits(@memory.size)

  claim @has_carried_out(old @memory, queue(old @tasks, duty.subject()), duty, was_reached)
  claim @memory.size == old @memory.size and every word in 0..@memory.size {
    may_write(duty, word) or @memory[word] == (old @memory)[word]
  }

  claim only_sleeps_ended(old @tasks, @tasks, :woken) and have_same_locks(old @tasks, @tasks)
  claim @has_only_shed(old self) and @has_kept_in_line((old self).ready())
  claim every id, was in old @tasks {
    may_wake(duty, was.word)
      or (@tasks[id].state == was.state and @deadline(id) == (old self).deadline(id))
  }

  match duty {
    :open_gate(gate) => {
      // There are never more sleepers than `everyone`.
      proof pigeonhole_in_range(@sleepers(gate), id => Int(id), 0, everyone)
      @store(gate, (@load(gate) | 1) +% 1)
      _ = @wake_oldest(u32(gate), everyone)
    }
    :uncount(count, amount) => @uncount(count, amount)
    :counted_sleep(word, count) => @uncount(count, if was_reached { @notify_next(word) } else { 1 })
    :about_to_sleep(word, count, seen) =>
      @uncount(count, 1 + if @load(word) != seen { @notify_next(word) } else { 0 })
    :pass_on(word, count) => @uncount(count, @notify_next(word))
  }
}

// Passes a dead waiter's notification on, and returns how many it woke. The oldest sleeper has
// waited since before the notification, if any has. The word stays as it is, since a change would
// also end the wait of everyone who's on their way to sleep.
fn Kernel.notify_next(edit self, word: Address) -> u32 { u32(@wake_oldest(u32(word), 1)) }

// A count is only too low for this if it was stored over, and that mustn't stop a kill.
fn Kernel.uncount(edit self, count: Address, amount: u32) {
  proved require u32(count) < @memory.size

  claim never panics

  waiters = @load(count)
  if amount <= waiters < too_many_waiters { @store(count, waiters - amount) }
}
