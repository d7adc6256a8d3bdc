// A barrier that can be used again at once, even by more threads than it waits for.

import ../futex { Address, Kernel, Thread, everyone }
import ../lock_word { max_threads }
import ./reply { Reply }

pub const barrier_size: u32 = 2

pub type Parties = u32 where 1 <= it <= max_threads

pub data Barrier { address: Address, parties: Parties }

// Each arrival takes the next ticket, and each run of `parties` tickets is a round.
fn Barrier.tickets(self) -> Address { @address }

// Tickets start again after this one, so that no round is cut short when the word wraps around.
fn Barrier.last_ticket(self) -> u32 { u32((1 << 32) / Int(@parties) * @parties - 1) }

// Threads sleep on this word and not on the tickets, which every arrival changes. Its low bit says
// that someone may be asleep, so adding 1 both clears that bit and makes a new value.
fn Barrier.gate(self) -> Address { @address + 1 }

const sleepers_bit: u32 = 1

// A number is what the thread saw in the gate.
pub type ArriveStep =
  | take_ticket
  // Those who come early look at the round again after they flag the gate. So either they see that
  // it's over, or the last thread sees their flag.
  | check_round
  | flag_gate
  | check_again(u32)
  | sleep(u32)
  // The last thread does these, and the kernel opens the gate if it dies first.
  | read_gate
  | open_gate(u32)
  | wake

pub data Arriving { barrier: Barrier, round: u32 = 0, next: ArriveStep = :take_ticket }

pub fn Arriving.step(edit self, edit kernel: Kernel, thread: Thread) -> Reply? {
  (gate, parties) = (@barrier.gate(), @barrier.parties)
  @next = match @next {
    :take_ticket => {
      ticket = kernel.fetch_increment(@barrier.tickets(), @barrier.last_ticket())
      @round = ticket / parties
      if ticket % parties == parties - 1 {
        kernel.set_duty(thread, :open_gate(gate))
        :read_gate
      } else {
        :check_round
      }
    }
    :check_round => if @is_round_over(kernel) { return :done } else { :flag_gate }
    :flag_gate => :check_again(kernel.fetch_or(gate, sleepers_bit) | sleepers_bit)
    :check_again(seen) => if @is_round_over(kernel) { return :done } else { :sleep(seen) }
    :sleep(seen) => {
      _ = kernel.wait(thread, gate, seen)
      :check_round
    }
    :read_gate => {
      seen = kernel.load(gate)
      if (seen & sleepers_bit) == 0 { return end_as_last(edit kernel, thread) }
      :open_gate(seen)
    }
    :open_gate(seen) => {
      // If another round's last thread got there first, that one wakes the sleepers.
      if kernel.compare_swap(gate, seen, seen +% 1) != seen {
        return end_as_last(edit kernel, thread)
      }

      :wake
    }
    :wake => {
      _ = kernel.wake(gate, everyone)
      return end_as_last(edit kernel, thread)
    }
  }

  none
}

fn end_as_last(edit kernel: Kernel, thread: Thread) -> Reply {
  kernel.set_duty(thread, none)
  :last_to_arrive
}

fn Arriving.is_round_over(self, kernel: Kernel) -> Bool {
  kernel.load(@barrier.tickets()) / @barrier.parties != @round
}
