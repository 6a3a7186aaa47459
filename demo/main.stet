// A driver for a simulated 32-bit timer, whose counter has XNOR feedback and resets to zero.
import lfsr { Counter, Pattern }

// Bits 31, 21, 1 and 0 feed the bit that's shifted in.
const wiring = Pattern { width: 32, taps: 0x8020_0003, form: :fibonacci, shift: :left, inverted: 1 }

// Stands in for the hardware.
fn run_timer(from: u64, ticks: Int) -> u64 {
  var state = from
  for _ in 0..ticks { state = wiring.step(state) }
  state
}

fn main() {
  counter = Counter(wiring, start: 0, allowance: 16 * 1024)
  Console.print("The timer wraps after {counter.period} ticks.")

  first = run_timer(0, 1000)
  second = run_timer(first, 250_000)
  Console.print("0x{first.hex(8)} is tick {counter.ticks(first)}.")
  Console.print("0x{second.hex(8)} is {counter.ticks_between(first, second)} ticks later.")

  // The timer interrupts when it reads zero.
  load = counter.start_for_delay(target: 0, delay: 48_000)
  Console.print("Load 0x{load.hex(8)}, and 48000 ticks later it reads {run_timer(load, 48_000)}.")

  // A bus that nothing drives reads as all ones.
  _ = counter.ticks(0xffff_ffff) catch problem { Console.print("A bad read: {problem}.") }

  _ = Counter(wiring, start: 0, allowance: 16 * 1024, work_limit: 20) catch refusal {
    Console.print("A stricter plan: {refusal}.")
  }
}
