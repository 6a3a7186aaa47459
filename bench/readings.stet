// Prints how long counters and timers of a real size take to build and to read, and how long a
// change of length takes.
import lfsr { Counter, Timer }
import random
import /test/support/real_sizes { CounterCase, TimerCase, change_lengths, changes, drawn_counts }
import /test/support/timing { nanoseconds_each, timed }

fn nanoseconds_a_reading(states: [u64], ticks_of: fn(u64) -> u64) -> Int {
  read_all = nanoseconds_each(() => {
    var mixed: u64 = 0
    for state in states { mixed ^= ticks_of(state) }
    mixed
  })

  read_all / states.size
}

fn print_counter_reading(counter: Counter, counts: [u64]) {
  states = counts.map(count => counter.state_after(count))
  taken =
    nanoseconds_a_reading(states, state => counter.ticks(state) catch _ { panic("it's shown") })
  Console.print("  {taken} ns for the counter's reading, of at most {counter.work()} lookups")
}

fn print_timer_reading(timer: Timer, counts: [u64]) {
  states = counts.map(count => timer.state_after(count))
  taken = nanoseconds_a_reading(states, state => timer.ticks(state) catch _ { panic("it's shown") })
  Console.print(
    "  {taken} ns for a reading at length {timer.period}, of at most {timer.work()} lookups"
  )
}

fn time_counter(case: CounterCase) {
  (counter, building) = timed(() => case.counter())
  Console.print("{case.width} bits: {counter.table_bytes()} bytes built in {building}")

  var rng = random.new(case.width)
  print_counter_reading(counter, drawn_counts(case.readings, counter.period, edit rng))
}

fn time_timer(case: TimerCase) {
  (made, building) = timed(() => case.timer())
  var timer = made, rng = random.new(case.width)
  Console.print("{case.width} bits, {case.length} ticks: {timer.table_bytes()} bytes in {building}")

  counts = drawn_counts(case.readings, timer.period, edit rng)
  print_timer_reading(timer, counts)

  (_, changing) = timed(() => change_lengths(edit timer, edit rng))
  Console.print("  {changing.micros() * 1000 / changes} ns for a change of length")

  timer.set_length(case.length / 2)
  print_timer_reading(timer, counts)

  counter = Counter(timer.pattern, timer.start, case.allowance) catch _ { return }
  print_counter_reading(counter, counts)
}

fn main() {
  for case in real_sizes.counters { time_counter(case) }
  for case in real_sizes.timers { time_timer(case) }
}
