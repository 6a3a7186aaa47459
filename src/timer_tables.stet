// The ways to read a timer.

import ./cost { Cost }
import ./listing { Listing }
import ./marks { Marks }
import ./method { Tables, lookups_made }
import ./orbit { Orbit }
import ./pattern { Pattern }
import ./stretch { Stretch }

// They read a counter's first `reach` ticks, which may be far more than their timer now has.
pub type TimerTables {
  kind: Kind,
  pub readonly reach: u64,
  pub readonly effort: u64,  // Every reading asks for this, so it's worked out once.
  pub readonly run: ProofOnly<FreeRun>,
}
  claim @kind.serves(@run, @reach) and @kind.has_effort(@effort)

// The counter that a timer would be if it never reloaded.
pub data FreeRun { pattern: Pattern, start: u64, period: u64 }

// A counter's tables read its whole cycle, and empty ones read nothing.
pub type Kind = counter(Tables) | listing(Listing) | stretch(Stretch) | empty

pub spec fn Kind.serves(self, run: FreeRun, reach: u64) -> Bool {
  run.pattern.has_period(run.start, run.period) and reach <= run.period and match self {
    :counter(tables) => reach == run.period and tables.serve(run.pattern, run.start, reach)
    :listing(own) => own.serves(run.pattern, run.start, reach)
    :stretch(own) => own.serves(run.pattern, run.start, reach)
    :empty => reach == 0
  }
}

// About how many ticks can be stepped through in the time that a reading takes.
fn Kind.effort(self) -> i128 {
  claim @has_effort(result)

  match self {
    :counter(tables) => tables.method.effort()
    :stretch(own) => own.effort()
    :listing(_) | :empty => 0
  }
}

spec fn Kind.has_effort(self, ticks: Int) -> Bool {
  match self {
    :counter(tables) => tables.method.has_effort(ticks)
    :stretch(own) => ticks == own.effort()
    :listing(_) | :empty => ticks == 0
  }
}

pub fn TimerTables.new(take kind: Kind, reach: u64, run: ProofOnly<FreeRun>) -> TimerTables {
  proved require kind.serves(run, reach)

  TimerTables { effort: u64(kind.effort()), kind, reach, run }
}

// Gives their memory back.
pub fn TimerTables.clear(edit self) { (@kind, @reach, @effort) = (:empty, 0, 0) }

pub spec fn TimerTables.is_proved(self) -> Bool {
  if @kind is :counter(tables) { tables.method.is_proved() } else { true }
}

pub fn TimerTables.cost(self) -> Cost {
  match @kind {
    :counter(tables) => Cost { bytes: tables.bytes(), lookups: tables.method.cost().lookups }
    :listing(own) => own.cost()
    :stretch(own) => own.cost()
    :empty => Cost { bytes: 0, lookups: 0 }
  }
}

pub spec fn timer_lookups_made() -> Int { lookups_made() + Listing.ticks.calls.size }

// Returns none if the reading isn't among the ticks that they reach.
pub inline fn TimerTables.ticks(self, reading: u64) -> u64? {
  proved require @reach > 0
  claim if @is_proved() { @run.pattern.finds(@run.start, @reach, reading, result) }
  claim timer_lookups_made() <= @cost().lookups
  claim Marks.find.calls.size <= @effort
  claim never panics

  match @kind {
    :counter(tables) =>
      tables.method.ticks(reading, @reach, proof_only(@run.pattern), proof_only(@run.start))
    :listing(own) => own.ticks(reading)
    :stretch(own) =>
      own.ticks(reading, proof_only(@run.pattern), proof_only(@reach), proof_only(@run.period))
    :empty => never
  }
}

// Steps from the start to the reading. Returns none if it isn't among the first `length` ticks.
pub fn TimerTables.step_to(self, reading: u64, length: u64) -> u64? {
  proved require length <= @reach and length < @effort
  claim @run.pattern.finds(@run.start, length, reading, result)
  claim Orbit.step_to.calls.size <= 1
  claim never panics

  spec pattern = @run.pattern
  match @kind {
    :counter(tables) =>
      tables.method.step_to(reading, length, @reach, proof_only(pattern), proof_only(@run.start))
    :stretch(own) => own.step_to(reading, length, proof_only(pattern))
    :listing(_) | :empty => never
  }
}

pub fn TimerTables.state_after(self, ticks: u64, pattern: Pattern) -> u64 {
  proved require pattern == @run.pattern and ticks < @reach
  claim result == pattern.after(@run.start, ticks)
  claim never panics

  match @kind {
    :counter(tables) =>
      tables.state_after(ticks, pattern, proof_only(@run.start), proof_only(@reach))
    :listing(own) => own.state_after(ticks)
    :stretch(own) => own.state_after(ticks, pattern)
    :empty => never
  }
}
