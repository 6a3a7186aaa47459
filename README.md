# lfsr
A Stet package that turns the scrambled states of feedback shift-register counters into elapsed ticks. You give it the counter's wiring and a memory allowance. It factors the period, builds a baby-step giant-step table for each factor, and joins their answers by remainders.

Add it to a project with `stet add DIR timers/lfsr`, where DIR is this folder.

```stet
import timers/lfsr { Counter, Pattern }

fn main() {
  pattern = Pattern { width: 16, taps: 0xb400, form: :galois, shift: :right }
  counter = Counter(pattern, start: 0xace1, allowance: 4096)

  Console.print("{counter.ticks(0x1c4e)}")  // 4
  Console.print("{counter.ticks_between(0xe270, 0x1c4e)}")  // 3
  Console.print(counter.start_for_delay(target: 0x1c4e, delay: 2).hex(4))  // 7138
}
```

demo/main.stet is a driver for a 32-bit XNOR timer, which also handles the failures.

## Describing a counter
| Field of `Pattern` | Meaning |
|-|-|
| `width` | 1 to 64 bits. |
| `shift` | `:left`, toward the most significant bit, or `:right`. |
| `form` | `:fibonacci` XORs the tapped bits to make the bit that's shifted in. `:galois` XORs the bit that's shifted out into each tapped bit, after the shift. |
| `taps` | A mask of the tapped bits. A data sheet that numbers its stages from 1 and shifts left means bit n - 1 by tap n. |
| `inverted` | A mask of bits that are flipped after each tick, none by default. For XNOR feedback in the Fibonacci form, it's the bit that's shifted in. |

The feedback needn't give the longest period, so ring and Johnson counters work too. `pattern.step(state)` takes one tick, so you can check the description against your device.

## Calls
| Call | What it gives |
|-|-|
| `Counter(pattern, start, allowance, work_limit)` | A counter that reads `start` at tick 0. `allowance` is in bytes. `work_limit` is the most table lookups for one reading, and is 1,000,000 by default. |
| `ticks(reading)` | The fewest ticks from the start to that reading. |
| `ticks_between(earlier, later)` | The fewest ticks from one to the other, even across a wrap. It costs at most two readings. |
| `start_for_delay(target, delay)` | The state to load so that `target` first comes up after `delay` ticks. It fails with `DelayTooLong` unless the delay is less than the period. |
| `state_after(ticks)` | The reading after that many ticks. |
| `period`, `table_bytes()`, `work()` | The cycle's length, the memory in use, and a limit on the lookups that a reading takes. |

A state that the counter never reaches fails with `OffCycle`. Making a counter fails with a `Refusal` if a mask or the start is too wide, if the start is stuck or never comes round again, or if the plan can't meet the work limit. In that last case it holds the allowance, or the limit, that would do.

## Timers that reload
A `Timer` reads its start again on the tick after its match state. Give it either that state or its length, which is that state's count plus one.

```stet
import timers/lfsr { Pattern, Timer }

fn main() {
  pattern = Pattern { width: 6, taps: 0x03, form: :fibonacci, shift: :right, inverted: 0x20 }
  var timer = Timer.with_length(pattern, start: 0, length: 57, allowance: 4096)

  Console.print(timer.match_state.hex(2))  // 14
  Console.print("{timer.ticks_between(0x14, 0x20)}")  // 2, across the reload
  Console.print(timer.start_for_delay(target: 0x20, delay: 3).hex(2))  // 29

  timer.set_length(20)
  Console.print(timer.match_state.hex(2))  // 2b
  Console.print(timer.start_for_delay(target: 0x20, delay: 3).hex(2))  // 17
}
```

| Call | What it gives |
|-|-|
| `Timer.with_length(pattern, start, length, allowance, work_limit)` | A timer whose `period` is `length`. |
| `Timer.with_match_state(pattern, start, match_state, allowance, work_limit)` | A timer that reloads after that state. |
| `set_length(length)` | Changes its `period` and its `match_state`. The pattern, the start and the limits stay. |
| `match_state` | The state to program the device with. |
| `step(state)` | One tick, reload included. |

It has all of a counter's other calls, and they follow its own cycle. So a state that it never shows fails with `OffCycle`, even if the free-running counter reaches it. Making one fails with the first of these that applies:
1. The `Refusal` that a counter would give for the pattern or the start.
2. `:start_is_stuck`, for a length of 1 or a match state that's the start.
3. `BadLength`, for a length of 0 or one above the free-running period. It holds the longest that's allowed.
4. The `Refusal` of a plan, with the least allowance or work limit that would do.
5. `OffCycle`, for a match state that the free-running counter never reaches.

A timer is accepted under any limits that its free-running counter is, and its readings are then about as fast, or faster. However it was made, and whatever lengths it has had, a reading takes at most about 10 ns for each tick of its present length, plus 2 µs. So does a state that's rejected. A difference takes two readings, and a delay one.

**Given its length, a timer pays only for that.** Divide the length by the work limit, and round up. If that's at most 2^32, then 16 bytes for each, plus 32 KiB, is enough. It never keeps more than 16 bytes for each tick of the greatest length that it has had, plus 32 KiB.

**Given its match state, it pays for the whole cycle,** since its length isn't known yet. Its plan is accepted or refused just as the free-running counter's is, and making it takes one reading. So a 61-bit timer of a billion ticks fits in 1 MiB by its length, and by its match state needs a work limit of at least 536,870,912.

**Changing its length is quick, up to the greatest that it has had.** That keeps its tables, and takes under a microsecond in test/timer_speed.stet. Its readings stay about as fast as at that greatest length, until it's so short that stepping through its ticks is faster.

**A greater length may need new tables,** which takes about as long as making a timer. They leave it room to grow, so a rising sweep over 1,000 ticks, or over a hundredth of its length, takes at most about 20 times as long as making its last timer, plus a few microseconds for each change. Most take about as long as making it once. Its readings are then about as fast as a new timer's. One that was given by its match state already has tables for every length.

A change fails with the second, third or fourth refusal above, just as making a timer of that length with the same limits would. The timer is then as it was.

## Memory and speed
The allowance covers everything that a counter keeps on the heap, apart from the allocator's own overhead. Making one also takes some scratch space there, under 48 KiB, even if it's refused. A timer that needs new tables frees its old ones first. A lookup is a search of a factor's table. Besides its lookups and the ticks between them, a reading does a few microseconds of arithmetic at most.

Any counter can be read by a search in each prime power of its period. One with the longest period for its width gets faster tables if the width suits them and they fit both limits. The answers are the same either way.

| Widths | KiB | Lookups | Factors |
|-|-|-:|-|
| 2, 4, 6, 8, 10, 12, 14, 16 | 3.3 | 3 | 2^(n/2) + 1 and 2^(n/2) - 1, in whole tables (src/byte_halves.stet). |
| 18, 22, 26, 30 | 13, 26, 62, 210 | 3 | The same (src/halves.stet). |
| 20, 24, 28, 32 | 19, 23, 27, 55 | 4 | The second of those is split again, and the first takes doublings for its baby steps (src/byte_quarters.stet). |
| 20, 24, 28, 32 | 17, 38, 110, 402 | 3 | If only those fit, as at a work limit of 3, these widths take src/halves.stet's tables. |
| 36, 40, 44, 48, 52, 56, 60, 64 | 34, 46, 70, 69, 128, 1605, 345, 998 | 18 | Both are split (src/quarters.stet). |
| 3, 5, 7, 11, 13, 17, 19, 23 | 12, 12, 13, 13, 17, 52, 154, 57 | 2 | One or two primes, and the larger takes doublings (src/wheel.stet). |

The sizes are in the order of the widths, and are rounded up. So that allowance gets the faster tables, if the work limit is at least their lookups. A little less may do too, with slower delays.

These times are from test/full_size.stet, on one core of a shared x86-64 server. The counters have the longest period for their width.

| Bits | Allowance | To build | A reading |
|-:|-:|-:|-:|
| 16 | 4 KiB | 0.1 ms | 10 ns |
| 23 | 64 KiB | 2.3 ms | 30 ns |
| 31 | 1 MiB | 10 ms | 1 µs |
| 32 | 32 KiB | 0.3 ms | 1.5 µs |
| 32 | 64 KiB | 0.4 ms | 18 ns |
| 48 | 64 KiB | 0.8 ms | 130 ns |
| 49 | 128 MiB | 2.9 s | 50 µs |
| 64 | 16 KiB | 0.3 ms | 41 µs |
| 64 | 1 MiB | 17 ms | 350 ns |

bench/drivers.stet times 5.6 million mixed calls on six counters, which take about a third of a second.

The cost depends on the period's largest prime. 2^49 - 1 and 2^59 - 1 need tens of MiB at the default limit. 2^61 - 1 is itself prime, and needs a work limit of billions even with 4 GiB.

**A huge allowance may really be spent,** so a very large number isn't a safe way to say "no limit". A period with a huge prime, as at 49, 59 or 61 bits, spends all that it's given up to many GiB, and takes about 20 s to build each. So may a long timer on such a counter.

A timer that's given by its length takes its counter's faster tables if it may keep them. Otherwise one of up to 131,072 ticks lists its states, if there's room (src/listing.stet). Any other takes its counter's search, or baby steps and giant steps along its own ticks (src/stretch.stet) if the search is refused, too large or much slower. These times are from test/timer_speed.stet.

| Bits | Length | Allowance | Tables | A reading | The counter's |
|-:|-:|-:|-|-:|-:|
| 30 | 10,000 | 1 MiB | Listing | 19 ns | 18 ns |
| 31 | 1,000,000 | 1 MiB | Stretch | 330 ns | 1 µs |
| 32 | 48,000 | 64 KiB | The counter's | 20 ns | 17 ns |
| 49 | 1,000,000,000 | 128 MiB | Stretch | 3.5 µs | 35 µs |
| 61 | 1,000,000,000 | 1 MiB | Stretch | 36 µs | Refused |
| 64 | 10,000 | 1 MiB | Listing | 20 ns | 250 ns |

## What's proved
The rules are stated by stepping: `pattern.step` for a counter, or `timer.step` for a timer, over and over. A step is proved to give each bit what its flip-flop would take in, as the table of `Pattern`'s fields describes.

### Readings
For every counter, and every timer whatever lengths it has had:
- `period` is the fewest ticks that bring it back to its start. A timer reads `match_state` one tick before.
- `state_after` gives what stepping does.
- A count or a difference is less than `period`.
- A delay is refused as too long exactly when it's a period or more, and the refusal holds the longest that's allowed.
- `ticks`, `ticks_between`, `start_for_delay` and `state_after` always end, never panic and never allocate.

These three have an exception, which follows them:
1. Stepping by a count or a difference reaches the reading, and no smaller count does.
2. A state is rejected exactly when stepping never reaches it.
3. The state for a delay is on the cycle, and reaches the target after exactly that delay, and no earlier.

**At some widths, counts and differences are only tested.** That's when the free-running counter has the longest period, is read by the faster tables, and has one of these widths:
- 3, 5, 7, 11, 13, 17, 19 or 23 bits
- 36, 40, 44, 48, 52, 56, 60 or 64 bits

For such a counter, rule 1 is only tested. For a timer that reads by those tables, all three are, and a timer may move to those tables when it's lengthened. In your own claims, `is_proved()` is true of every other counter and timer. It can't be called at run time.

Two timers with the same pattern, start and length answer alike, so a changed timer answers as a new one does. If either reads by those tables, that's proved only of their match states, `step` and `state_after`.

### Memory and work
- `table_bytes()` is within the allowance. For a timer that was given its length, it's also within 16 bytes a tick of its greatest length, plus 32 KiB. That `table_bytes()` covers what's really on the heap is only tested.
- `work()` is within the work limit. A reading or a delay makes at most `work()` lookups, and a difference twice that.
- A counter's search of a large factor scans ahead for marked states, called landmarks, and looks up only those. For each of `work()`, a reading scans at most 810 ticks, passes at most 128 table slots, and checks at most 128 likely matches. It may scan 72,900 more ticks for each factor. A difference takes at most twice as much.
- A timer's reading takes no more single baby steps, each with its lookup, than the timer now has ticks. That leaves out scans for landmarks. If it steps through its ticks instead, they're at most 90 for each of `work()`.

Those limits count lookups and scans, not time. The arithmetic around them, and the work inside one lookup, are only proved to end.

### Making one, or changing a length
Each of these calls always ends, but isn't proved free of panics, as the next section says.

When a counter or a timer is made:
- It has the pattern and the start that were asked for, and a timer has the length or the match state.
- It's refused for a mask or a start that's too wide, or a start that's stuck, exactly when that's so. It's refused for a start that never returns only if stepping doesn't bring it back.
- A match state is refused with `OffCycle` only if the free-running counter never reaches it.

When a timer is made or changed, if its start is on a cycle:
- It's also refused as stuck exactly when the length is 1 or the match state is the start.
- It's refused with `BadLength` exactly when the length is 0 or above the free-running period.

When a timer's length is changed:
- If the change is accepted, the timer has that length, with the same pattern, start and limits.
- A change that's refused, or that's to the length that it has, leaves the whole timer as it was.
- A length from 2 up to the greatest that it has had is accepted, and leaves its tables as they were. If it was given by its match state, so is any up to the free-running period.

When a plan is refused, the refusal names a greater allowance or work limit than was given. How much is enough is only partly proved:
- **A timer that's given a length,** new or changed, is never refused for its limits if they meet the rule under "Given its length, a timer pays only for that". Nor does a refusal name more than that rule needs.
- **A counter** is never refused for its limits if it has 132 KiB plus 16 bytes for each state of its cycle, and 64 lookups plus one for each 2^32 states. That's 64 GiB at 32 bits, so it's only tested that a wide counter is accepted in a realistic allowance.
- **A timer that's given its match state** has no such proof. Only tests show that it's accepted whenever its counter is.

## What's checked as it runs
Making a counter or a timer, or changing a length, isn't proved free of panics, and the rules above are about those that it returns. It relies on some facts of algebra that aren't proved, so it checks them once:
- If the check on a matrix's inverse or on a sort fails, or the period has a prime that src/period.stet doesn't list, it panics. So does an overflow or an index that the compiler couldn't rule out.
- If a faster method finds no basis or no perfect hash, or its table has a gap, the search is used instead. If a timer is being lengthened and no other tables fit, that panics, since its old tables are gone by then. No test has met such a failure.
- If stepping by a match state's count doesn't reach it, it panics. Only a count that's just tested could cause that.

A search takes a difference by dividing the two readings, if there's room for that. The quotient is checked on every call, and two readings are taken if it's wrong.

## What's only tested
- The counts and differences at the widths listed above, which src/wheel.stet and src/quarters.stet read. For a timer that reads by those, that includes its delays and which states it rejects.
- That `table_bytes()` covers what's really on the heap. It's worked out from the lengths of a counter's lists, and a fixed size for each record. The tests compare it with the heap at every size of the faster tables, and for searches from the least allowance up. They check the scratch space too, and that no list has spare capacity.
- That a plan is refused only if neither the faster tables nor the search's plan keep to its limits, and that the refusal names the least that would be accepted.
- That making a counter doesn't panic, and that it gets the faster tables whenever they fit. The tests read their sizes from the table above.
- That a timer is accepted whenever its counter is, that its refusals name the least, and that one given by its match state has just its counter's plan. Its speed is only measured, and test/short_timers.sh checks it in an optimized build, at lengths from 2 up, for every kind of tables.
- That a change of length is refused for its limits just when a new timer would be. That the old tables are freed before the new ones are built, and that going back to a length allocates nothing.
- That a rising sweep seldom builds tables, and leaves a timer with about as few lookups as a new one. test/rising_sweeps.stet checks its time.
- That a lookup in a listing is short. It follows a chain of states, and the tests find none longer than 16.

The tests compare with a row of flip-flops, on every state of every counter of up to 4 bits, and of random ones up to 11. Wider counters are compared with powers of their matrices. The faster tables are compared with stepping and with the search at each width. test/any_polynomial.stet builds them for every primitive polynomial at each of their widths up to 14 bits, and for 60 at each greater one. test/every_state.stet steps twelve counters through every remainder of every factor. Timers are compared in the same ways, on every state of every one of up to 3 bits, and of random ones up to 9, whose lengths are also changed.

The proofs are beside the code, or in src/proofs/ where they're long. src/math/ has the facts about numbers and XOR that they share.
