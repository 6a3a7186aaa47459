// Counters and timers at their real size. test/full_size.stet checks them, and bench/readings.stet
// times them.
import lfsr { Counter, Timer }
import random
import ./samples { galois, kib, mib }

pub data CounterCase { width: Int, allowance: Size, readings: Size }
pub data TimerCase { width: Int, length: u64, allowance: Size, readings: Size }

// The periods of 31 bits and of 49 have a very large prime factor.
pub const counters: List<CounterCase> = [
  CounterCase { width: 16, allowance: 4 * kib, readings: 100_000 },
  CounterCase { width: 23, allowance: 64 * kib, readings: 100_000 },
  CounterCase { width: 31, allowance: mib, readings: 5000 },
  CounterCase { width: 32, allowance: 32 * kib, readings: 100_000 },
  CounterCase { width: 32, allowance: 64 * kib, readings: 100_000 },
  CounterCase { width: 48, allowance: 64 * kib, readings: 100_000 },
  CounterCase { width: 49, allowance: 128 * mib, readings: 200 },
  CounterCase { width: 64, allowance: 16 * kib, readings: 10_000 },
  CounterCase { width: 64, allowance: mib, readings: 100_000 },
]

// The shorter timers can't keep their counters' tables.
pub const timers: List<TimerCase> = [
  TimerCase { width: 16, length: 60_000, allowance: 4 * kib, readings: 1_000_000 },
  TimerCase { width: 23, length: 100, allowance: 64 * kib, readings: 1_000_000 },
  TimerCase { width: 30, length: 10_000, allowance: mib, readings: 1_000_000 },
  TimerCase { width: 31, length: 1_000_000, allowance: mib, readings: 50_000 },
  TimerCase { width: 31, length: 1_000_000_000, allowance: mib, readings: 50_000 },
  TimerCase { width: 31, length: 4_000_000, allowance: 1024 * mib, readings: 100_000 },
  TimerCase { width: 32, length: 48_000, allowance: 64 * kib, readings: 1_000_000 },
  TimerCase { width: 49, length: 1_000_000_000, allowance: 128 * mib, readings: 2000 },
  TimerCase { width: 61, length: 1_000_000_000, allowance: mib, readings: 2000 },
  TimerCase { width: 64, length: 10_000, allowance: mib, readings: 1_000_000 },
  TimerCase { width: 64, length: 1 << 63, allowance: mib, readings: 100_000 },
]

pub const changes = 10_000

pub fn CounterCase.counter(self) -> Counter { Counter(galois(@width), 1, @allowance) }

pub fn TimerCase.timer(self) -> Timer { Timer.with_length(galois(@width), 1, @length, @allowance) }

// Counts that are spread evenly over a period.
pub fn drawn_counts(readings: Size, period: u64, edit rng: random.Rng) -> List<u64> {
  List.filled_by(readings, _ => rng.next() % period)
}

// Makes that many `changes` among lengths up to the timer's own, and ends on that one. Returns the
// match state.
pub fn change_lengths(edit timer: Timer, edit rng: random.Rng) -> u64 {
  length = timer.period
  for _ in 1..changes { timer.set_length(2 + rng.next() % (length - 1)) }
  timer.set_length(length)
  timer.match_state
}
