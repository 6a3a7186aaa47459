# lfsr
A Stet package that turns the scrambled states of feedback shift-register counters into elapsed ticks. You give it the counter's wiring and a memory allowance. It factors the period, builds a baby-step giant-step table for each factor, and joins their answers by remainders.

Add it to a project with `stet add DIR timers/lfsr`, where DIR is this folder.

```stet
import timers/lfsr { Counter, Pattern }

fn main() {
  pattern = Pattern { width: 16, taps: 0xb400, form: :galois, shift: :right }
  counter = Counter(pattern, start: 0xace1, allowance: 4096)

  Console.print("{counter.ticks(0x1c4e)}")  // 4
  Console.print("{counter.ticks_between(0xe270, 0x1c4e)}")  // 3
  Console.print(counter.start_for_delay(target: 0x1c4e, delay: 2).hex(4))  // 7138
}
```

demo/main.stet is a driver for a 32-bit XNOR timer, which also handles the failures.

## Describing a counter
| Field of `Pattern` | Meaning |
|-|-|
| `width` | 1 to 64 bits. |
| `shift` | `:left`, toward the most significant bit, or `:right`. |
| `form` | `:fibonacci` XORs the tapped bits to make the bit that's shifted in. `:galois` XORs the bit that's shifted out into each tapped bit, after the shift. |
| `taps` | A mask of the tapped bits. A data sheet that numbers its stages from 1 and shifts left means bit n - 1 by tap n. |
| `inverted` | A mask of bits that are flipped after each tick, none by default. For XNOR feedback in the Fibonacci form, it's the bit that's shifted in. |

The feedback needn't give the longest period, so ring and Johnson counters work too. `pattern.step(state)` takes one tick, so you can check the description against your device.

## Calls
| Call | What it gives |
|-|-|
| `Counter(pattern, start, allowance, work_limit)` | A counter that reads `start` at tick 0. `allowance` is in bytes. `work_limit` is the most table lookups for one reading, and is 1,000,000 by default. |
| `ticks(reading)` | The fewest ticks from the start to that reading. |
| `ticks_between(earlier, later)` | The fewest ticks from one to the other, even across a wrap. It costs at most two readings. |
| `start_for_delay(target, delay)` | The state to load so that `target` first comes up after `delay` ticks. It fails with `DelayTooLong` unless the delay is less than the period. |
| `state_after(ticks)` | The reading after that many ticks. |
| `period`, `table_bytes()`, `work()` | The cycle's length, the memory in use, and a limit on the lookups that a reading takes. |

A state that the counter never reaches fails with `OffCycle`. Making a counter fails with a `Refusal` if a mask or the start is too wide, if the start is stuck or never comes round again, or if the plan can't meet the work limit. In that last case it holds the allowance, or the limit, that would do.

## Timers that reload
A `Timer` reads its start again on the tick after its match state. Give it either that state or its length, which is that state's count plus one.

```stet
import timers/lfsr { Pattern, Timer }

fn main() {
  pattern = Pattern { width: 6, taps: 0x03, form: :fibonacci, shift: :right, inverted: 0x20 }
  var timer = Timer.with_length(pattern, start: 0, length: 57, allowance: 4096)

  Console.print(timer.match_state.hex(2))  // 14
  Console.print("{timer.ticks_between(0x14, 0x20)}")  // 2, across the reload
  Console.print(timer.start_for_delay(target: 0x20, delay: 3).hex(2))  // 29

  timer.set_length(20)
  Console.print(timer.match_state.hex(2))  // 2b
  Console.print(timer.start_for_delay(target: 0x20, delay: 3).hex(2))  // 17
}
```

| Call | What it gives |
|-|-|
| `Timer.with_length(pattern, start, length, allowance, work_limit)` | A timer whose `period` is `length`. |
| `Timer.with_match_state(pattern, start, match_state, allowance, work_limit)` | A timer that reloads after that state. |
| `set_length(length)` | Changes its `period` and its `match_state`. The pattern, the start and the limits stay. |
| `match_state` | The state to program the device with. |
| `step(state)` | One tick, reload included. |

It has all of a counter's other calls, and they follow its own cycle. So a state that it never shows fails with `OffCycle`, even if the free-running counter reaches it. Making one fails with the first of these that applies:
1. The `Refusal` that a counter would give for the pattern or the start.
2. `:start_is_stuck`, for a length of 1 or a match state that's the start.
3. `BadLength`, for a length of 0 or one above the free-running period. It holds the longest that's allowed.
4. The `Refusal` of a plan, with the least allowance or work limit that would do.
5. `OffCycle`, for a match state that the free-running counter never reaches.

A timer is accepted under any limits that its free-running counter is, and its readings are then about as fast, or faster. A difference takes two readings, and a delay one.

**Given its length, a timer pays only for that.** Divide the length by the work limit, and round up. If that's at most 2^32, then 16 bytes for each, plus 32 KiB, is enough. It never keeps more than 16 bytes for each tick of the greatest length that it has had, plus 32 KiB.

**Given its match state, it pays for the whole cycle,** since its length isn't known yet. Its plan is accepted or refused just as the free-running counter's is, and making it takes one reading. So a 61-bit timer of a billion ticks fits in 1 MiB by its length, and by its match state needs a work limit of at least 536,870,912.

**Changing its length is quick, up to the greatest that it has had.** That keeps its tables, and takes under a microsecond in test/timer_speed.stet. A greater length may need new tables, which takes as long as making a timer, each time. So make it with the greatest length that you'll need, and then shorten it. One that was given by its match state already has tables for every length.

A change fails with the second, third or fourth refusal above, just as making a timer of that length with the same limits would. The timer is then as it was.

## Memory and speed
The allowance covers everything that a counter keeps on the heap, apart from the allocator's own overhead. Making one also takes some scratch space there, under 48 KiB, even if it's refused. A timer that needs new tables frees its old ones first. A lookup is a search of a factor's table. Besides its lookups and the ticks between them, a reading does a few microseconds of arithmetic at most.

Any counter can be read by a search in each prime power of its period. One with the longest period for its width gets faster tables if the width suits them and they fit both limits. The answers are the same either way.

| Widths | Tables | Factors |
|-|-:|-|
| Even, up to 16 | 3.3 KiB | 2^(n/2) + 1 and 2^(n/2) - 1, in whole tables (src/byte_halves.stet). |
| 18, 22, 26, 30 | 12 to 210 KiB | The same (src/halves.stet). |
| 20, 24, 28, 32 | 18 to 55 KiB | The second of those is split again, and the first takes doublings for its baby steps (src/byte_quarters.stet). |
| 36 to 64, by fours | Up to 1.6 MiB | Both are split (src/quarters.stet). |
| Odd primes, up to 23 | 11 to 57 KiB | One or two primes, and the larger takes doublings (src/wheel.stet). |

The widths 20, 24, 28 and 32 take src/halves.stet's tables instead if only those fit, as at a work limit of 3.

These times are from test/full_size.stet, on one core of a shared x86-64 server. The counters have the longest period for their width.

| Bits | Allowance | To build | A reading |
|-:|-:|-:|-:|
| 16 | 4 KiB | 0.1 ms | 10 ns |
| 23 | 64 KiB | 2.3 ms | 30 ns |
| 31 | 1 MiB | 10 ms | 1 µs |
| 32 | 32 KiB | 0.3 ms | 1.5 µs |
| 32 | 64 KiB | 0.4 ms | 18 ns |
| 48 | 64 KiB | 0.8 ms | 130 ns |
| 49 | 128 MiB | 2.9 s | 50 µs |
| 64 | 16 KiB | 0.3 ms | 41 µs |
| 64 | 1 MiB | 17 ms | 350 ns |

bench/drivers.stet times 5.6 million mixed calls on six counters, which take about a third of a second.

The cost depends on the period's largest prime. 2^49 - 1 and 2^59 - 1 need tens of MiB at the default limit. 2^61 - 1 is itself prime, and needs a work limit of billions even with 4 GiB.

**A huge allowance may really be spent,** so a very large number isn't a safe way to say "no limit". A period with a huge prime, as at 49, 59 or 61 bits, spends all that it's given up to many GiB, and takes about 20 s to build each. So may a long timer on such a counter.

A timer that's given by its length takes its counter's faster tables if it may keep them. Otherwise one of up to 131,072 ticks lists its states, if there's room (src/listing.stet). Any other takes its counter's search, or baby steps and giant steps along its own ticks (src/stretch.stet) if the search is refused, too large or much slower. These times are from test/timer_speed.stet.

| Bits | Length | Allowance | Tables | A reading | The counter's |
|-:|-:|-:|-|-:|-:|
| 30 | 10,000 | 1 MiB | Listing | 19 ns | 18 ns |
| 31 | 1,000,000 | 1 MiB | Stretch | 330 ns | 1 µs |
| 32 | 48,000 | 64 KiB | The counter's | 20 ns | 17 ns |
| 49 | 1,000,000,000 | 128 MiB | Stretch | 3.5 µs | 35 µs |
| 61 | 1,000,000,000 | 1 MiB | Stretch | 36 µs | Refused |
| 64 | 10,000 | 1 MiB | Listing | 20 ns | 250 ns |

## What's proved
The rules are stated by stepping: `pattern.step`, over and over. A step is proved to give each bit what its flip-flop would take in, as the table of `Pattern`'s fields describes.

For every counter:
- `period` is the fewest ticks that bring it back to its start.
- `ticks`, `ticks_between` and `start_for_delay` reject a state exactly when stepping never reaches it. A count or a difference is less than `period`.
- `state_after` gives what stepping does.
- The state for a delay reaches the target after exactly that delay, and no earlier. A delay is refused as too long exactly when it's a period or more, and the refusal holds the longest that's allowed.
- Those four calls always end, never panic and never allocate.
- `table_bytes()` is within the allowance, and `work()` is within the work limit.
- A reading or a delay makes at most `work()` lookups, and a difference twice that.
- A search among landmarks is limited by `work()` too. It scans at most `work()` blocks of 810 ticks, and 90 more for each factor. It passes over at most 128 slots for each of `work()`, and confirms at most as many likely matches by a multiplication. A difference takes at most twice as much.

Those limits count the calls that begin a lookup, pass a slot, confirm a match or scan a block. The arithmetic around them, with its small tables of digits and bytes, is only proved to end.

For every counter but those in the next paragraph:
- Stepping by a count reaches the reading, and no smaller count does. The same goes for a difference.

**That last rule is only tested** for a counter of the longest period that gets the faster tables for an odd prime width, or for 36 to 64 bits. `counter.is_proved()` says which kind it is, in your own claims, and it's proved true of every other width and period.

For making a counter:
- It always ends.
- It's refused for a mask or a start that's too wide, or a start that's stuck, exactly when that's so. It's refused for a start that never returns only if stepping doesn't bring it back.
- A refused plan names more than was given. It names at most 132 KiB plus 16 bytes for each state of the cycle, or 64 lookups plus one for each 2^32 states. Those limits are loose, and only show that a plan with plenty of both is accepted.

For every timer, whatever lengths it has had, by `timer.step` over and over:
- `period` is the fewest ticks that bring it back to its start, and it reads `match_state` one tick before.
- `state_after` gives what stepping does. A count or a difference is less than `period`.
- A delay is refused as too long exactly when it's a period or more, and the refusal holds the longest that's allowed.
- The four calls always end, never panic and never allocate. A reading or a delay makes at most `work()` lookups, and a difference twice that.
- `table_bytes()` is within the allowance, and `work()` is within the work limit. Given its length, `table_bytes()` is also within 16 bytes a tick of its greatest length, plus 32 KiB.

For every timer but one that reads by a counter's tables whose counts are only tested, which `timer.is_proved()` tells:
- `ticks`, `ticks_between` and `start_for_delay` reject a state exactly when the timer never shows it.
- Stepping by a count or a difference reaches the reading, and no smaller count does.
- The state for a delay is one that the timer shows, and reaches the target after exactly that delay, and no earlier.
- Any two with the same pattern, start and length give the same counts, differences and delays, and refuse the same ones. So a changed timer answers as a new one does. Their match states, steps and later states are the same whatever their tables.

For making a timer:
- It always ends, and the timer has the length or the match state that was asked for.
- The pattern and the start are refused as a counter's are. If the start is on a cycle, the second and third refusals above are made exactly when they apply, whatever the limits.
- A refused plan names more than was given. Given a length, it names no more than 16 bytes for each `work_limit` ticks, plus 32 KiB, where that rule applies, or one lookup for each 2^32 ticks, both rounded up. So those limits are always accepted.
- A match state is refused with `OffCycle` only if the free-running counter never reaches it.

For changing a timer's length:
- It always ends. The timer then has that length, with the same pattern, start and limits.
- A change that's refused, or that's to the length that it has, leaves the whole timer as it was.
- A length from 2 up to the greatest that it has had is accepted, and leaves its tables as they were.
- The second and third refusals are made exactly when they apply. A refused plan names more than the timer was given, and no more than it may when a timer is made with that length.

## What's checked as it runs
Making a counter or a timer, or changing a length, isn't proved free of panics, and the rules above are about those that it returns. It relies on some facts of algebra that aren't proved, so it checks them once:
- If the check on a matrix's inverse or on a sort fails, or the period has a prime that src/period.stet doesn't list, it panics. So does an overflow or an index that the compiler couldn't rule out.
- If a faster method finds no basis or no perfect hash, or its table has a gap, the search is used instead. If a timer is being lengthened and no other tables fit, that panics, since its old tables are gone by then. No test has met such a failure.
- If stepping by a match state's count doesn't reach it, it panics. Only a count that's just tested could cause that.

A search takes a difference by dividing the two readings, if there's room for that. The quotient is checked on every call, and two readings are taken if it's wrong.

## What's only tested
- The counts and differences of src/wheel.stet and src/quarters.stet, as above. For a timer that reads by those, that includes its delays and which states it rejects.
- That `table_bytes()` covers what's really on the heap. It's worked out from the lengths of a counter's lists, and a fixed size for each record. The tests compare it with the heap at every size of the faster tables, and for searches from the least allowance up. They check the scratch space too, and that no list has spare capacity.
- That a plan is refused only if neither the faster tables nor the search's plan keep to its limits, and that the refusal names the least that would be accepted.
- That making a counter doesn't panic, and that it gets the faster tables whenever they fit.
- That a timer is accepted whenever its counter is, that its refusals name the least, and that one given by its match state has just its counter's plan. Its speed is only measured.
- That a change of length is refused for its limits just when a new timer would be, and never if the timer was given by its match state. That the old tables are freed before the new ones are built, and that going back to a length allocates nothing.
- That a lookup in a listing is short. It follows a chain of states, and the tests find none longer than 16.

The tests compare with a row of flip-flops, on every state of every counter of up to 4 bits, and of random ones up to 11. Wider counters are compared with powers of their matrices. The faster tables are compared with stepping and with the search at each width. test/any_polynomial.stet builds them for every primitive polynomial at each of their widths up to 14 bits, and for 60 at each greater one. test/every_state.stet steps twelve counters through every remainder of every factor. Timers are compared in the same ways, on every state of every one of up to 3 bits, and of random ones up to 9, whose lengths are also changed.

The proofs are beside the code, or in src/proofs/ where they're long. src/math/ has the facts about numbers and XOR that they share.
