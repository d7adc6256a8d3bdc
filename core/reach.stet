// Remembers which of a thread's sleeps were reached, by a wake or by any move.
//
// A thread's duty and each of its roles may be about a different sleep, and `kill` has to know what
// became of that one however often the thread has slept since. So each of them is a watcher.

import ../futex { max_rwlocks }

// These have a bit for each watcher. The top bit of `reached` is for the latest sleep itself.
pub data Reach { watching_latest: u16 = 0, reached: u16 = 0 }

const latest_bit: u16 = 1 << 15

// That leaves bits for 15 watchers, and a thread needs nine. A role's watcher is its slot among the
// thread's `max_rwlocks` stakes, and the duty's comes after those. The build fails if it doesn't
// fit.
pub type Watcher = Int where 0 <= it < 15

pub const duty_watcher: Watcher = max_rwlocks

fn bit_of(watcher: Watcher) -> u16 { u16(1) << watcher }

// Whether the sleep that this one watches was reached.
pub fn Reach.was_reached(self, watcher: Watcher) -> Bool { (@reached & bit_of(watcher)) != 0 }

// A wake or a move has reached the latest sleep.
pub fn Reach.once_reached(self) -> Reach {
  Reach { ..self, reached: @reached | @watching_latest | latest_bit }
}

// It watches the latest sleep from now on, or else none.
pub fn Reach.set_watch(edit self, watcher: Watcher, is_watching: Bool) {
  claim @once_reached().was_reached(watcher) == is_watching
  claim every other: Watcher {
    other == watcher
      or (@was_reached(other) == (old self).was_reached(other)
        and @once_reached().was_reached(other) == (old self).once_reached().was_reached(other))
  }

  bit = bit_of(watcher)
  @watching_latest &= ~bit
  @reached &= ~bit
  if is_watching {
    @watching_latest |= bit
    if (@reached & latest_bit) != 0 { @reached |= bit }
  }
}

pub fn Reach.begin_sleep(edit self) {
  // Whatever becomes of the new sleep, it changes no watcher's answer.
  claim every watcher: Watcher {
    @was_reached(watcher) == (old self).was_reached(watcher)
      and @once_reached().was_reached(watcher) == @was_reached(watcher)
  }

  self = Reach { reached: @reached & ~latest_bit }
}
