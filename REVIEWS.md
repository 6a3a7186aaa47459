# Reviews

## 2027-01-08, at 76b7099
**No bug found.**

### What I tried
I added the package to a separate program, and compared its answers with a model in Python that shares no code with it.
- About 14,000 patterns of 1 to 64 bits, in both forms and directions: primitive, sparse, random, and with repeated factors, under random limits. On some 120,000 counters, timers and changes of length, I checked the period, counts, differences, delays and rejected states. Each refused plan named the least that's accepted. Each change was refused just when a new timer was, and then left the timer as it was.
- The counts that are only tested: 600 more counters of those widths, stepped through 2.9 billion readings in all.
- 8,752 changes of length at the edges: the least allowance and a byte either side, work limits of 1 to 5 and 17 to 19, and the lengths where a timer changes its kind of tables.
- 73,000 timers' readings, timed beside their counters'. None took more than twice as long, plus 30 ns.
- Allowances of 0 and 2^56, work limits of 0 and 2^56, a length of 2^64 - 1, tables of 1 GiB with the process's peak memory, and README.md's examples.

I didn't try tables above 1 GiB, and couldn't provoke any of the panics that README.md lists.

### For the owner to decide
README.md or NOTES.md names each of these, so I don't count them as bugs. All use the Galois form, shifting left, with start 1 and the default work limit.
1. **A timer that was once long stays slow.** Take 61 bits, taps 0x27, 1 MiB and length 1,000. A reading takes 3 ns. Change the length to 60,000,000,000 and back to 1,000, and it takes 1.9 ms. The ticket's "as fast as they were" could mean as they were at that length. README.md's advice to make a timer at its greatest length leads to the same tables.
2. **Each new greatest length rebuilds the tables, even for one more tick.** Take 49 bits, taps 0x71, 128 MiB and length 1,000,000,000. Each change of +1 takes 0.6 s, so a rising sweep of 1,000 lengths would take ten minutes. At 61 bits with 1 MiB, that sweep took 3.1 s. The ticket promises speed only for lengths up to the greatest so far.
3. **A generous allowance is spent.** That 49-bit counter is accepted with 68 MiB. Given 1 GiB, it takes 992 MiB and 21 s to build. A 61-bit timer of a billion ticks fits in 1 MiB, but given 2^56 bytes it takes 238 MiB. By the plan, the 49-bit counter would then ask for tens of GiB, which I didn't run.
4. **A length within the free-running period can be refused.** The timer in 1 is refused a length of 100,000,000,000, which needs 1,605,072 bytes. The ticket allows any length up to the period, and a change can't raise the allowance.
