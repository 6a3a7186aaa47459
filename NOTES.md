# Notes

## Open questions about the spec
- **What is the work limit?** SPEC.md names one, and gives it no unit or value. Here it's the most table lookups that one reading may take. The caller chooses it, and it's 1,000,000 by default.
- **Which counters?** SPEC.md gives no width or wiring. Here a counter has 1 to 64 bits, and its feedback is XOR or XNOR, in the Galois or the Fibonacci form, shifting either way. Feedback with AND or OR gates has no discrete logarithm, and can't be described.
- **What does the allowance cover?** Here, all the tables that a counter keeps, and not only the baby-step giant-step ones. It leaves out the allocator's overhead, which is up to about 7% of a small allowance, and the stack that making a counter takes.
- **Should anything limit the time to make a counter?** Here only the allowance does. A period with a huge prime, as at 49, 59 or 61 bits, spends all that it's given up to many GiB, at about 20 s for each. So a very large number isn't a safe way to say "no limit".
- **Should a plan count on landmarks?** A long search's table of landmarks is often smaller than was planned, but it can't be built for every cycle, so a plan is judged by a plain table. So a 31-bit counter with a work limit of 513 needs an allowance of 64 MiB, and then uses 8 MiB. Trying landmarks first would accept more plans, but some refusals would come only after a long build.
- **How closely does "baby-step giant-step tables for each factor" bind?** Here a factor may be any part of the period that shares no prime with the rest, and a baby step may be a doubling of the count. A factor that's small enough has a whole table, with no baby steps left. The factors 23 and 47, of 11 and 23 bits, are read off a rotated word.

## Rules that must always hold
1. Stepping my counter by the count that I'm given reaches the state that I asked about.
2. No smaller count reaches it.
3. A state that my counter never reaches is rejected, and no other state is.
4. The tables never take more memory than I allowed.
5. No reading takes more work than my limit, and no difference more than twice that. If the plan can't promise that, it's refused before any search table is built.
6. If I load the starting state for a delay, the counter reaches my target after exactly that delay, and never earlier.

## Other rules
- A counter that never leaves its start is refused, though its period is 1, since that's nearly always a wrong reset value.
- A delay of 0 gives the target itself. So a delay of a whole period is refused: it would give the target too.
- If both readings of a difference are off the cycle, the earlier one is reported. If a delay is too long and its target is off the cycle, the delay is.
- In the general search, spare allowance buys speed only down to about 64 lookups for a reading, unless the work limit is lower. A prime above 2^22 stops at 512 if the work limit lets it, since its table of landmarks is then faster than a larger one with fewer lookups. A counter of the longest period spends up to 18 KiB more on faster delays. The rest isn't used.
- Room is shared among the factors in proportion to their square roots. A perfect split could save about one table entry and one lookup for each factor, so a plan that's so close to both limits may be refused.
- One factor's table has at most 2^32 entries, which is 64 GiB. So for a period of 2^61 - 1, a work limit below 2^29 is refused whatever the allowance.
