# Reviews

## 2027-01-08, at 76b7099
**No bug found.**

### What I tried
I added the package to a separate program, and compared its answers with a model in Python that shares no code with it.
- About 14,000 patterns of 1 to 64 bits, in both forms and directions: primitive, sparse, random, and with repeated factors, under random limits. On some 120,000 counters, timers and changes of length, I checked the period, counts, differences, delays and rejected states. Each refused plan named the least that's accepted. Each change was refused just when a new timer was, and then left the timer as it was.
- The counts that are only tested: 600 more counters of those widths, stepped through 2.9 billion readings in all.
- 8,752 changes of length at the edges: the least allowance and a byte either side, work limits of 1 to 5 and 17 to 19, and the lengths where a timer changes its kind of tables.
- 73,000 timers' readings, timed beside their counters'. None took more than twice as long, plus 30 ns.
- Allowances of 0 and 2^56, work limits of 0 and 2^56, a length of 2^64 - 1, tables of 1 GiB with the process's peak memory, and README.md's examples.

I didn't try tables above 1 GiB, and couldn't provoke any of the panics that README.md lists.

### For the owner to decide
README.md or NOTES.md names each of these, so I don't count them as bugs. All use the Galois form, shifting left, with start 1 and the default work limit.
1. **A timer that was once long stays slow.** Take 61 bits, taps 0x27, 1 MiB and length 1,000. A reading takes 3 ns. Change the length to 60,000,000,000 and back to 1,000, and it takes 1.9 ms. The ticket's "as fast as they were" could mean as they were at that length. README.md's advice to make a timer at its greatest length leads to the same tables.
2. **Each new greatest length rebuilds the tables, even for one more tick.** Take 49 bits, taps 0x71, 128 MiB and length 1,000,000,000. Each change of +1 takes 0.6 s, so a rising sweep of 1,000 lengths would take ten minutes. At 61 bits with 1 MiB, that sweep took 3.1 s. The ticket promises speed only for lengths up to the greatest so far.
3. **A generous allowance is spent.** That 49-bit counter is accepted with 68 MiB. Given 1 GiB, it takes 992 MiB and 21 s to build. A 61-bit timer of a billion ticks fits in 1 MiB, but given 2^56 bytes it takes 238 MiB. By the plan, the 49-bit counter would then ask for tens of GiB, which I didn't run.
4. **A length within the free-running period can be refused.** The timer in 1 is refused a length of 100,000,000,000, which needs 1,605,072 bytes. The ticket allows any length up to the period, and a change can't raise the allowance.

## 2027-01-08, at ee2cc35
**No wrong count, panic or overspent allowance. One small bug, in a size that README.md gives.**

### Bug
1. **A 19-bit counter's faster tables take nearly three times what README.md says.**
   - Input: 19 bits, Galois, shifting left, taps 0x27, start 1, with 64 KiB.
   - Right answer: it gets the faster tables, whose `work()` is 2. README.md's row for "Odd primes, up to 23" says that they take "11 to 57 KiB", and that a counter gets them if they fit.
   - What it did: it took the search, with a `work()` of 133, and a reading took 190 ns where the faster tables take 13. With a work limit of 2 or 18 it was refused, naming 154,362 bytes. Given room, it takes 157,114 bytes, which is 153 KiB. The counts are right either way, and the row holds for its other widths.

### What I tried
I used a separate importing program, and looked where the last review didn't.
- **Tables of 2 to 6 GiB:** counters of 31, 49, 59 and 61 bits, and a 61-bit timer of 10^14 ticks that I lengthened and shortened. The counts matched a model in Python. The process's peak memory was within 1 MiB of `table_bytes()`, even across the change.
- **Every remainder by 2^(n/2) + 1 and 2^(n/2) - 1,** for one dense polynomial each at 52, 56, 60 and 64 bits. That's 5.7 billion stepped readings, with a difference at every sixteenth.
- **Whether the faster tables always build:** all 69,128 primitive polynomials of 16 to 20 bits, and 2,000 drawn at each greater width that has such tables. From 19 bits I also lengthened a timer from 2 ticks to the whole period, which would panic if they didn't.
- **Data sheets' XNOR taps** for each width from 3 to 64, with counts, differences and delays, against the model. I ran those in plain, `--dev`, `--min` and `--no-avx512` builds. A smaller set passed as JavaScript and as Wasm.
- **6,000 products of small polynomials,** whose periods have up to 13 factors. The slowest reading took 5 µs. In samples of them, the slowest change of length took 0.6 µs, and the most scratch space was 18 KiB.
- **Sparse taps** at six widths from 31 to 62 bits, in case they lost their landmarks. No reading was slow.
- **As a user would ship it:** `stet release` and `stet prove deps` passed in the importer. Counters and timers were built in tasks with 64 KiB stacks, one counter was read from four threads at once, and a timer's copies kept their lengths when it changed.

I didn't try a table at the limit of 2^32 entries, which takes 64 GiB, or any processor but x86-64.

### For the owner to decide
Nothing new. The four gaps above are still open, and I measured two things that NOTES.md and README.md name:
- Gap 3 grows as feared. The 49-bit counter, given 4 GiB, took 3.9 GiB and 165 s to build on a busy machine.
- The imperfect split of room costs little. At work limits up to 80, on the longest periods that only a search reads (20 to 64 bits, but for 49, 59 and 61), a refusal named at most 13% more than a perfect split needs.
