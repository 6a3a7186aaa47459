// The clocks of the scripts and the benchmarks.

// Returns what one call gives, and how long it took.
pub fn timed<T: Owned, E>(call: fn() -> T fails E) -> (T, Duration) fails E {
  began = Clock.monotonic()
  answer = call()
  (answer, Clock.monotonic() - began)
}

// The average time of a call, over enough of them for the clock to show. Each has to give the same
// answer.
pub fn nanoseconds_each(call: fn() -> u64) -> Int {
  answer = call()
  var calls = 1
  loop {
    began = Clock.monotonic()
    for _ in 0..calls {
      if call() != answer { panic("an answer changed") }
    }

    micros = (Clock.monotonic() - began).micros()
    if micros >= 50 { return micros * 1000 / calls }
    calls *= 4
  }
}
