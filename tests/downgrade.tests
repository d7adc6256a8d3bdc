import futex { Counts, Thread }
import futex/sync { Call, Reply }
import ./stage { ann, bob, cat, dan, eve, with_rwlock, with_rwlocks }

// This is more steps than a downgrade takes.
const all_steps = 10

test "a writer that meets nobody downgrades without entering the kernel" {
  var (stage, lock) = with_rwlock()
  for _ in 0..100 {
    for call in [Call.write_lock(lock), :downgrade(lock), :release(lock)] {
      expect stage.call(ann, call) == :done
    }
  }

  expect stage.call(ann, :release(lock)) == :not_owner and stage.kernel.counts == Counts {}
}

test "a downgrade with nobody waiting takes five steps, however many threads there are" {
  var (stage, lock) = with_rwlock(ann_is: :writing, threads: each(u32(1), 1000))
  stage.start(ann, :downgrade(lock), steps: 4)
  expect stage.step(ann) == :done
}

test "readers get in beside a thread that downgrades, and a writer waits for them all" {
  var (stage, lock) = with_rwlock(ann_is: :writing)
  for thread in [bob, cat] { expect stage.call(thread, :read_lock(lock)) is none }
  expect stage.call(ann, :downgrade(lock)) == :done
  for thread in [bob, cat] { expect stage.carry_on(thread) == :done }
  expect stage.call(dan, :try_read_lock(lock)) == :done

  var holders: List<Thread> = [ann, bob, cat, dan]
  while not holders.is_empty() {
    expect stage.call(eve, :try_write_lock(lock)) == :busy
    expect stage.call(holders.remove(each(0..holders.size)), :release(lock)) == :done
  }

  expect stage.call(eve, :try_write_lock(lock)) == :done
}

test "no writer gets in at any step of a downgrade" {
  var (stage, lock) = with_rwlock(ann_is: :writing)
  expect stage.call(bob, :write_lock(lock)) is none
  stage.start(ann, :downgrade(lock))
  var reply: Reply? = none
  while reply is none {
    reply = stage.step(ann)
    expect stage.call(cat, :try_write_lock(lock)) == :busy and stage.carry_on(bob) is none
  }

  expect reply == :done
  expect stage.call(ann, :release(lock)) == :done and stage.carry_on(bob) == :done
}

test "a waiting writer lets in the readers who slept before a downgrade, but no later ones" {
  var (stage, lock) = with_rwlock(ann_is: :writing)
  expect stage.call(bob, :write_lock(lock)) is none and stage.call(cat, :read_lock(lock)) is none
  expect stage.call(ann, :downgrade(lock)) == :done
  expect stage.carry_on(bob) is none and stage.carry_on(cat) == :done
  expect stage.kernel.counts.needless_wakeups == 1
  expect stage.call(dan, :try_read_lock(lock)) == :busy
  expect stage.call(dan, :read_lock(lock)) is none
  for thread in [ann, cat] { expect stage.call(thread, :release(lock)) == :done }
  expect stage.carry_on(dan) is none and stage.carry_on(bob) == :done
  expect stage.call(bob, :release(lock)) == :done and stage.carry_on(dan) == :done
}

test "a read gets in beside a downgraded thread once the writer ahead of it has gone" {
  var (stage, lock) = with_rwlock(ann_is: :writing)
  expect stage.call(bob, :write_lock_until(lock, 5)) is none
  expect stage.call(ann, :downgrade(lock)) == :done and stage.carry_on(bob) is none
  expect stage.call(cat, :read_lock(lock)) is none
  if each(false, true) {
    stage.kill(bob)
  } else {
    stage.kernel.advance_to(5)
    expect stage.carry_on(bob) == :timed_out
  }

  expect stage.carry_on(cat) == :done and stage.call(dan, :try_read_lock(lock)) == :done
}

test "only a thread that holds the lock for writing can downgrade it" {
  var (stage, lock) = with_rwlock()
  free = stage.kernel
  expect stage.call(ann, :downgrade(lock)) == :not_owner and stage.kernel == free

  expect stage.call(ann, :write_lock(lock)) == :done
  written = stage.kernel
  expect stage.call(bob, :downgrade(lock)) == :not_owner and stage.kernel == written
  expect stage.call(bob, :try_read_lock(lock)) == :busy

  expect stage.call(ann, :downgrade(lock)) == :done
  downgraded = stage.kernel
  expect stage.call(ann, :downgrade(lock)) == :not_owner
  expect stage.call(ann, :read_lock(lock)) == :already_owner
  expect stage.call(ann, :write_lock(lock)) == :already_owner and stage.kernel == downgraded
  expect stage.call(ann, :release(lock)) == :done
  expect stage.call(bob, :try_write_lock(lock)) == :done
}

test "a reader's downgrade doesn't count as repairing the data" {
  var (stage, lock) = with_rwlock(ann_is: :writing)
  stage.kill(ann)
  expect stage.call(bob, :read_lock(lock)) == :owner_died
  expect stage.call(bob, :downgrade(lock)) == :not_owner
  expect stage.call(cat, :read_lock(lock)) == :owner_died
}

test "a thread that holds eight locks can downgrade one, and still holds eight" {
  var (stage, locks) = with_rwlocks(9)
  for lock in locks[..8] { expect stage.call(ann, :write_lock(lock)) == :done }
  expect stage.call(ann, :downgrade(locks[2])) == :done
  expect stage.call(ann, each(:read_lock(locks[8]), :write_lock(locks[8]))) == :too_many_locks
  stage.kill(ann)
  expect stage.kernel.counts.recovered_locks == 8
  for at, lock in locks[..8] {
    expect stage.call(bob, :write_lock(lock)) == if at == 2 { :done } else { :owner_died }
    expect stage.call(bob, :release(lock)) == :done
  }
}

test "a downgrade counts as repairing the data, and nobody is told of a death after it" {
  var (stage, lock) = with_rwlock(ann_is: :writing)
  stage.kill(ann)
  expect stage.call(bob, :write_lock(lock)) == :owner_died
  expect stage.call(cat, :read_lock(lock)) is none
  expect stage.call(bob, :downgrade(lock)) == :done and stage.carry_on(cat) == :done
  stage.kill(bob)
  expect stage.call(cat, :release(lock)) == :done and stage.call(dan, :write_lock(lock)) == :done
}

test "a death at any step of a downgrade frees one hold, and is told only while it was alone" {
  var (stage, lock) = with_rwlock(ann_is: :writing)
  for thread in [bob, cat] { expect stage.call(thread, :read_lock(lock)) is none }
  steps = each(0..=all_steps)
  reply = stage.call(ann, :downgrade(lock), at_most: steps)
  expect steps < all_steps or reply == :done
  was_alone = stage.would_reply(eve, :try_read_lock(lock)) == :busy
  stage.kill(ann)
  expect stage.kernel.counts.recovered_locks == 1
  news = if was_alone { Reply.owner_died } else { :done }
  for thread in [bob, cat] { expect stage.carry_on(thread) == news }
  for thread in [bob, cat] {
    expect stage.call(dan, :try_write_lock(lock)) == :busy
    expect stage.call(thread, :release(lock)) == :done
  }

  expect stage.call(dan, :try_write_lock(lock)) == news
}
