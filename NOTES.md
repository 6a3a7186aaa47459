# Notes

## Open questions about the spec
None.

## Rules that must always hold
Each holds for a timer too, whose stepping includes its reload.

1. Stepping my counter by a count or a difference that I'm given reaches the state that I asked about.
2. No smaller count reaches it.
3. A state that my counter never reaches is rejected, and no other state is. So a timer rejects the states that only its free-running counter reaches.
4. The tables never take more memory than I allowed.
5. No reading takes more work than my limit, and no difference more than twice that. If the plan can't promise that, it's refused before any search table is built.
6. If I load the starting state for a delay, the counter reaches my target after exactly that delay, and never earlier.
7. After any series of changes to its length, my timer answers as one made with its present length does.
8. A change that's refused leaves my timer as it was.

## Other rules
- Feedback with AND or OR gates has no discrete logarithm, and can't be described.
- The allowance leaves out the allocator's overhead, which is up to about 7% of a small one, and the stack that making a counter takes.
- A plan doesn't count on landmarks, since they can't be built for every cycle. It's judged by a plain table. So a 31-bit counter with a work limit of 513 needs an allowance of 64 MiB, and then uses 8 MiB.
- Only the allowance limits the time to make a counter.
- A factor may be any part of the period that shares no prime with the rest, and a baby step may be a doubling of the count. A factor that's small enough has a whole table, with no baby steps left. The factors 23 and 47, of 11 and 23 bits, are read off a rotated word.
- A counter that never leaves its start is refused, though its period is 1, since that's nearly always a wrong reset value.
- A delay of 0 gives the target itself. So a delay of a whole period is refused: it would give the target too.
- If both readings of a difference are off the cycle, the earlier one is reported. If a delay is too long and its target is off the cycle, the delay is.
- In the general search, spare allowance buys speed only down to about 64 lookups for a reading, unless the work limit is lower. A prime above 2^22 stops at 512 if the work limit lets it, since its table of landmarks is then faster than a larger one with fewer lookups. A counter of the longest period spends up to 18 KiB more on faster delays. The rest isn't used.
- Room is shared among the factors in proportion to their square roots. A perfect split could save about one table entry and one lookup for each factor, so a plan that's so close to both limits may be refused.
- One factor's table has at most 2^32 entries, which is 64 GiB. So for a period of 2^61 - 1, a work limit below 2^29 is refused whatever the allowance.

For timers:
- A timer's period is its length, which is the count of its match state, plus one. Counts, differences, delays and later states follow that cycle. One as long as the free-running period gives that counter's answers.
- Refusals come in this order: what a counter's pattern or start is refused for; a length of 1 or a match state equal to the start, as never leaving the start; a length of 0 or above the free-running period; a plan that can't meet the limits; a match state that the free-running counter never reaches.
- A timer is accepted under any limits that its free-running counter is, and its readings are then about as fast, or faster.
- Given its length, a timer needs at most 32 KiB plus 16 bytes for each `work_limit` ticks or part of them, if that's at most 2^32 entries. It keeps at most 32 KiB plus 16 bytes for each tick of the greatest length that it has had.
- Given its match state, a timer's plan is accepted or refused just as the free-running counter's is.
- Given its length, a timer that takes baby steps along its own ticks spends spare allowance only down to about 64 lookups, unless the work limit is lower. If its counter's search is accepted, it takes no more room than was planned for that.
- A timer steps through its ticks, and leaves its tables alone, when that's quicker for a typical reading. So a state that its tables happened to settle early, such as one just before a mark, can take longer after a shortening.
- The work limit counts lookups, and stepping makes none. So a timer may step through more ticks than its work limit, but only in place of a reading that would take about as long or longer.
- `timer.step` takes any state, and gives one that the timer never shows the free-running counter's step.

For changes of length:
- A change keeps the pattern, the start, the allowance and the work limit. It's refused just as making a timer with those and the new length would be.
- A change to a length no greater than one that the timer has had keeps its tables, and takes a few microseconds at most. Setting the length that it has changes nothing.
- Shortening leaves readings about as fast as just before the change, or faster. They may have been faster still when it last had that length.
- A timer that reads by its counter's tables keeps them at every length. So one that was given by its match state is never refused for its limits, and isn't held to 16 bytes a tick.
- Any other timer that outgrows its tables gets the kind that a new one would. They reach 1,024 ticks or an eightieth further, whichever is more, or as far as that kind can within the limits. Those that take baby steps reach at most half as far again. So its `table_bytes()` and `work()` can differ a little from a new timer's.
- A timer that's listed, and is within a 64th of the longest that could be, lists that many ticks, even if it's new. Any other listing stops a 64th short of that, unless its room to grow takes it all the way.
- A timer that needs new tables frees the old ones first, so the allowance holds during the change too.
