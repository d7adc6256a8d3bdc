// Chooses what happens next in a crowd's run. The scheduler is slow to resume, so a thread may be
// killed between its wakeup and its next step.

import futex { Thread, Time }
import random
import ./stage { Event }

pub const crowd_size: u32 = 7

// Returns none when it's time to resume those who are ready. A step may fall to a thread that can't
// run.
pub fn throw_dice(edit rng: random.Rng, now: Time) -> Event? {
  thread = Thread(rng.below(crowd_size))
  match rng.below(200) {
    0 | 1 => :kill(thread)
    2 | 3 => :interrupt(thread)
    4 | 5 => :advance_to(now + 1)
    6..=25 => none
    else => :step(thread)
  }
}
