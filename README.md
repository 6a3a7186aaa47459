# lfsr
Some timers count by shifting their bits and feeding a few back. That's cheap to build, but it leaves their readings scrambled. This Stet package is for the author of a driver for such a device. It turns a reading into elapsed ticks, finds the ticks between two readings, and gives the state to load for a delay. It does so with tables that fit in the memory that you allow.

Add it to a project with `stet add DIR timers/lfsr`, where DIR is this folder.

## Reading a counter
A `Counter` is *free-running*: nothing reloads it, so it goes round its whole cycle of states.

```stet
import timers/lfsr { Counter, Pattern }

fn main() {
  pattern = Pattern { width: 16, taps: 0xb400, form: :galois, shift: :right }
  counter = Counter(pattern, start: 0xace1, allowance: 4096)

  Console.print("{counter.ticks(0x1c4e)}")  // 4
  Console.print("{counter.ticks_between(0xe270, 0x1c4e)}")  // 3
  Console.print(counter.start_for_delay(target: 0x1c4e, delay: 2).hex(4))  // 7138
}
```

The start is the state at tick 0, and the allowance is the most bytes that the tables may take. The pattern describes the wiring, which needn't give the longest period, so ring and Johnson counters work too. `pattern.step(state)` takes one tick, so you can check it against your device.

| Field | Meaning |
|-|-|
| `width` | The counter has from 1 to 64 bits. |
| `shift` | `:left` is toward the most significant bit, and `:right` is away from it. |
| `form` | `:fibonacci` XORs the tapped bits to make the bit that's shifted in. `:galois` XORs the bit that's shifted out into each tapped bit, after the shift. |
| `taps` | This is a mask of the tapped bits. A data sheet that numbers its stages from 1 and shifts left means bit n - 1 by tap n. |
| `inverted` | This optional mask is flipped after each tick. For XNOR feedback in the Fibonacci form, it's the bit that's shifted in. |

- `ticks(reading)` gives the fewest ticks from the start to that reading.
- `ticks_between(earlier, later)` gives the fewest from one reading to the other, even across a wrap.
- `start_for_delay(target, delay)` gives the state to load so that `target` first comes up after `delay` ticks. It fails with `DelayTooLong` unless the delay is less than `period`, the cycle's length.
- `state_after(ticks)` gives the reading after that many ticks.

A state that the counter never reaches is rejected with `OffCycle`. demo/main.stet is a whole driver, which also handles failures.

## Reading a timer
A `Timer` is a counter that reloads its start on the tick after its *match state*. Its length, or `period`, is that state's count plus one.

```stet
import timers/lfsr { Pattern, Timer }

fn main() {
  pattern = Pattern { width: 6, taps: 0x03, form: :fibonacci, shift: :right, inverted: 0x20 }
  var timer = Timer.with_length(pattern, start: 0, length: 57, allowance: 4096)

  Console.print(timer.match_state.hex(2))  // 14
  Console.print("{timer.ticks_between(0x14, 0x20)}")  // 2, across the reload
  Console.print(timer.start_for_delay(target: 0x20, delay: 3).hex(2))  // 29

  timer.set_length(20)
  Console.print(timer.match_state.hex(2))  // 2b
}
```

If you know the match state instead, call `Timer.with_match_state(pattern, start, match_state, allowance)`. A timer has all of a counter's calls, and `step(state)` takes one tick, reload included. They follow its own cycle, so it rejects a state that only its free-running counter reaches.

## Choosing an allowance
**Start with 1 MiB, and then ask `table_bytes()` how much was used.** If an allowance is too small, the call fails with `:allowance_too_small(bytes)`, which names the least that will do. Less memory usually means slower readings.

A reading works by *lookups*, each of which searches one table. After the allowance, you can pass a `work_limit`, which is the most lookups for one reading. The default of 1,000,000 allows a few milliseconds, and a lower limit may need more memory. `work()` gives the most that a reading will take with the tables that you got.

A counter's cost depends on the largest prime in its period. The longest periods of 49 and 59 bits need tens of MiB. That of 61 bits is itself prime, and needs a work limit of billions even with 4 GiB.

**A huge allowance may really be spent,** so a very large number isn't a safe way to say "no limit". A period with a huge prime, as at those three widths, spends all that it's given up to many GiB, and each GiB takes about 20 s to build. A long timer on such a counter may do the same. Only the allowance limits that time.

**Give a timer its length if you can, since it then pays only for that.** Divide the length by the work limit, and round up. If that's at most 2^32, then 16 bytes for each, plus 32 KiB, is enough. A timer is also accepted under any limits that its free-running counter is. It keeps at most 16 bytes for each tick of the greatest length that it has had, plus 32 KiB. Given its match state, a timer needs just the limits that its counter does, and can then take any length.

The allowance covers all that's kept on the heap, apart from the allocator's overhead. Choosing and building tables also takes under 48 KiB of scratch space there, even if they're refused.

### The faster tables
Any counter can be read by a general search. One with the longest period, 2^width - 1, gets much faster tables at the widths below, if its allowance and work limit are at least these. The sizes are in the order of the widths. A little less memory may do too, with slower delays. The answers are the same either way.

| Widths | KiB | Lookups | Source |
|-|-|-:|-|
| 2, 4, 6, 8, 10, 12, 14, 16 | 3.3 | 3 | src/byte_halves.stet |
| 18, 22, 26, 30 | 13, 26, 62, 210 | 3 | src/halves.stet |
| 20, 24, 28, 32 | 19, 23, 27, 55 | 4 | src/byte_quarters.stet |
| 20, 24, 28, 32 | 17, 38, 110, 402 | 3 | src/halves.stet, if the row above doesn't fit |
| 36, 40, 44, 48, 52, 56, 60, 64 | 34, 46, 70, 69, 128, 1605, 345, 998 | 18 | src/quarters.stet |
| 3, 5, 7, 11, 13, 17, 19, 23 | 12, 12, 13, 13, 17, 52, 154, 57 | 2 | src/wheel.stet |

## Refusals
Making a counter or a timer fails with the first of these that applies. Those that begin with a colon are cases of `Refusal`.
1. `:pattern_too_wide` or `:start_too_wide` means that a mask or the start doesn't fit the width.
2. `:start_is_stuck` means that the counter never leaves its start, which is nearly always a wrong reset value. `:start_never_returns` means that it never comes back.
3. `:start_is_stuck` is also given for a length of 1, or a match state that's the start.
4. `BadLength` means a length of 0, or one above the free-running period. It holds the longest that's allowed.
5. `:allowance_too_small` or `:work_limit_too_low` holds the least that would do.
6. `OffCycle` means a match state that the free-running counter never reaches.

`set_length` fails just as making a timer of that length with the same limits would, and then leaves the timer as it was.

## Speed
These times are for the longest periods, on one core of a shared x86-64 server. bench/readings.stet prints more.

| Bits | Length | Allowance | To build | A reading |
|-:|-:|-:|-:|-:|
| 16 | Free-running | 4 KiB | 0.1 ms | 10 ns |
| 31 | Free-running | 1 MiB | 10 ms | 1 µs |
| 32 | Free-running | 32 KiB | 0.3 ms | 1.5 µs |
| 32 | Free-running | 64 KiB | 0.4 ms | 18 ns |
| 49 | Free-running | 128 MiB | 2.9 s | 50 µs |
| 64 | Free-running | 16 KiB | 0.3 ms | 41 µs |
| 64 | Free-running | 1 MiB | 17 ms | 350 ns |
| 64 | 10,000 | 1 MiB | 0.1 ms | 20 ns |
| 61 | 1,000,000,000 | 1 MiB | 3 ms | 36 µs |

A timer's readings are about as fast as its counter's, or faster. Each takes at most about 10 ns for each tick of its present length, plus 2 µs, even for a rejected state. A difference costs at most two readings, and a delay one.

Changing to a length up to the greatest that a timer has had takes a few microseconds at most, and leaves its readings about as fast, or faster. A greater length may need new tables, which takes about as long as making a timer, and they read about as fast as a new timer's. They leave room to grow. So a rising sweep over 1,000 ticks, or a hundredth of the length, takes at most about 20 times as long as making its last timer, plus a few microseconds for each change.

## What's proved
The rules are stated by stepping one tick at a time, and a step is proved to match the wiring as it's described above. They hold for counters and for timers, with the exceptions in the next section.

**Readings**
1. Stepping by a count or a difference reaches the reading, and no smaller count does.
2. A state is rejected exactly when stepping never reaches it.
3. The state for a delay is on the cycle, and reaches the target after exactly that delay, and no earlier.
4. `period`, `match_state` and `state_after` agree with stepping. Counts and differences are less than the period. A delay is refused as too long exactly when it's a period or more, and the failure holds the longest that's allowed.
5. Counts, differences, delays and `state_after` always end, never panic and never allocate.
6. Two timers with the same pattern, start and length answer alike, so a changed timer answers as a new one does.

**Memory and work**
- `table_bytes()` is within the allowance, and within what a timer may keep for the lengths that it's given.
- `work()` is within the work limit. A reading or a delay makes at most that many lookups, and a difference twice that.
- A counter's search may scan ahead for marked states, and look up only those. For each of `work()`, a reading scans at most 810 ticks, passes at most 128 table slots, and checks at most 128 likely matches. It may scan 72,900 more ticks for each factor of the period. A difference takes at most twice as much.
- A timer's reading looks up no more states one tick at a time than the timer has ticks, which leaves out those scans. If it steps from its start instead, that's at most 90 ticks for each of `work()`.

**Making one, or changing a length**
- The call always ends, and gives the pattern, start, and length or match state that you asked for.
- A mask or a start is refused as too wide, or a start as stuck, exactly when that's so. If the start is on a cycle, the same goes for refusals 3 and 4. `:start_never_returns` and a match state's `OffCycle` are given only if they're true.
- A refusal of the limits names more than you gave. For a timer that's given a length, it names no more than the rule under "Choosing an allowance" calls for, where that applies. For a counter, it names at most 132 KiB plus 16 bytes for each state, or 64 lookups plus one for each 2^32 states.
- A change keeps the pattern, the start and the limits. One that's refused, or that's to the same length, changes nothing. A length from 2 up to the greatest so far is accepted and keeps the tables. For a timer that was given its match state, so is any up to the free-running period.

## What's only tested
**Some readings are only tested.** They're those by the faster tables of 3, 5, 7, 11, 13, 17, 19 or 23 bits, and of 36, 40, 44, 48, 52, 56, 60 or 64 bits. For a counter with those tables, rule 1 is only tested. For a timer, so are rules 2 and 3, and rule 6 as far as counts, differences and delays go. A timer may move to those tables when it's lengthened. In your own claims, `is_proved()` is true of every other counter and timer. It can't be called at run time.

**Making one, or changing a length, isn't proved free of panics.** It relies on some algebra that's checked as it runs, and no test has seen a check fail.
- It panics if the check on a matrix's inverse, a sort or a match state's count fails, or if the period has a prime that src/period.stet doesn't list. An overflow or a bad index that the compiler couldn't rule out would panic too.
- If a check on the faster tables fails, other tables are used. If none fit a timer that's being lengthened, that panics, since its old ones are gone by then.

**These are only tested too:**
- `table_bytes()` covers what's really on the heap, and the scratch space is as small as stated. A timer frees its old tables before it builds new ones, and going back to a length allocates nothing.
- Limits are refused only if no tables fit them, and a refusal names the least that will do. In particular, wide counters are accepted in realistic allowances, and get the faster tables at the listed sizes.
- A timer is accepted whenever its counter is, and a change is refused for its limits just when a new timer would be. No proof says that any limits are enough for a timer that's given its match state.
- The times are only measured. The proofs count lookups and scans, and say only that the arithmetic around them, and the work inside one lookup, comes to an end.

A search may take a difference by dividing the two readings. That quotient is checked on every call, and two readings are taken if it's wrong.

The tests compare with a model of the flip-flops on every state of small counters and timers, and with powers of a matrix on wide ones.

## A map of the source
A count is a discrete logarithm. The package factors the period, looks up the count's remainder by each factor in a baby-step giant-step table, and joins the remainders.

| Where | What's there |
|-|-|
| lfsr.stet, src/timer.stet | These have the public calls and their claims, whose shared wording is in src/promises.stet. |
| src/planning.stet, src/planning/ | These choose the tables or refuse the limits, and decide a timer's room to grow. src/faster.stet lists the faster tables, and src/plan.stet shares out a search's room. |
| src/method.stet | It reads a counter, by the faster tables or by src/search.stet. |
| src/timer_tables.stet | It reads a timer, by its counter's tables, src/listing.stet or src/stretch.stet. src/effort.stet has the measurements that say when stepping is quicker. |
| The rest of src/ | These are the tables' parts and their algebra. Long proofs are in src/proofs/, and shared facts in src/math/. |
| NAME.tests, test/*.tests | `stet test` runs these. The slow model is src/plain.tests, and shared helpers are in test/support/. |
| test/*.stet, test/*.sh | `stet test --scripts` adds these checks of full sizes and speed. |
| optimized_checks/ | This check of speed needs an optimized build, so test/short_timers.sh builds and runs it. |
| bench/ | These only print times, and are run by hand. Build one with `stet build`, which optimizes. |

.ci/run has all that a change must pass.
