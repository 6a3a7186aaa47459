# Notes

## Open questions about the spec
None.

## Rules that must always hold
Each holds for a timer too, whose stepping includes its reload.

1. Stepping my counter by a count or a difference that I'm given reaches the state that I asked about, and no smaller count does.
2. A state that my counter never reaches is rejected, and no other state is.
3. The tables never take more memory than I allowed, even while a timer's length changes.
4. No reading takes more work than my limit, and no difference more than twice that. Limits that can't be met are refused before any search table is built.
5. If I load the starting state for a delay, the counter reaches my target after exactly that delay, and never earlier.
6. After any series of changes to its length, my timer answers as one made with its present length does.
7. A change that's refused leaves my timer as it was.

## Other rules

### Answers and failures
- Feedback with AND or OR gates has no discrete logarithm, and can't be described.
- A delay of 0 gives the target itself.
- If both readings of a difference are off the cycle, the earlier one is reported. If a delay is too long and its target is off the cycle, the delay is.
- `timer.step` takes any state. One that the timer never shows gets the free-running counter's step.

### Spending the allowance
- The allocator's overhead is up to about 7% of a small allowance. The stack that making a counter takes isn't counted either.
- A plan doesn't count on landmarks, since they can't be built for every cycle. It's judged by a plain table. So a 31-bit counter with a work limit of 513 needs an allowance of 64 MiB, and then uses 8 MiB.
- A factor may be any part of the period that shares no prime with the rest, and a baby step may be a doubling of the count. A factor that's small enough has a whole table, with no baby steps left. The factors 23 and 47, of 11 and 23 bits, are read off a rotated word.
- In a search, or in baby steps along a timer's own ticks, spare allowance buys speed only down to about 64 lookups for a reading, unless the work limit is lower. A search of a prime above 2^22 stops at 512 if the work limit lets it, since its landmarks are then faster than a larger table. A counter of the longest period spends up to 18 KiB more on faster delays. The rest isn't used.
- Room is shared among the factors in proportion to their square roots. A perfect split could save about one table entry and one lookup for each factor, so a plan that's so close to both limits may be refused.
- One factor's table has at most 2^32 entries, which is 64 GiB. So for a period of 2^61 - 1, a work limit below 2^29 is refused whatever the allowance.

### A timer's tables
- Given its length, a timer takes its counter's faster tables if it may keep that much. Otherwise one of up to 131,072 ticks lists its states, if there's room. Any other takes its counter's search, or baby steps along its own ticks if the search is refused, too large or much slower. Those take no more room than was planned for a search that's accepted.
- A timer that reads by its counter's tables keeps them at every length.

### Stepping
- A timer steps through its ticks, and leaves its tables alone, when that's quicker for a typical reading. So a state that its tables happened to settle early, such as one just before a mark, can take longer after a shortening. Readings may also have been faster when it last had that length.
- The work limit counts lookups, and stepping makes none. So a timer may step through more ticks than its work limit, but only in place of a reading that would take about as long or longer.

### Room to grow
- A timer that outgrows its tables gets the kind that a new one would. They reach 1,024 ticks or an eightieth further, whichever is more, or as far as that kind can within the limits. Those that take baby steps reach at most half as far again. So its `table_bytes()` and `work()` can differ a little from a new timer's.
- A timer that's listed, and is within a 64th of the longest that could be, lists that many ticks, even if it's new. Any other listing stops a 64th short of that, unless its room to grow takes it all the way.
