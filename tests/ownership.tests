// Follows who holds a mutex by what the replies have told the threads, and checks each new reply.

import futex { Kernel, Thread }
import futex/sync { Mutex, Reply }

pub data Ownership { holder: Thread? = none, must_report_death: Bool = false }

pub fn Ownership.pass_to(edit self, thread: Thread, reply: Reply) {
  expect @holder is none
  expect reply == if @must_report_death { :owner_died } else { :done }
  self = Ownership { holder: thread }
}

// Call this just before a thread is killed. It also counts as the owner in the part of a call where
// the lock word has its number.
pub fn Ownership.note_death(edit self, thread: Thread, mutex: Mutex, kernel: Kernel) {
  if @holder == thread or mutex.owner(kernel) == thread { @must_report_death = true }
  if @holder == thread { @holder = none }
}
