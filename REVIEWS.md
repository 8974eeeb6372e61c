# Reviews

## 2027-01-07, of afd1bd2 (after `--budget`)
**No bug was found.**

### What was tried, on the built program
- 40,000 random apps of up to 11 screens, against a separately written model that lists every stack. They
  used every action, and had no budget, a random one, or one at the peak or 1 KB to either side. The exit
  codes, verdicts, amounts, stacks and listed taps all agreed, and each loop grew as reported. For bounded
  apps, so did the fewest taps, the nearest miss, the flows' ways out and "Not counted".
- Over 50 ways to write an amount, each as a budget and as a cost, including signs, commas, exponents,
  overflows and 44 decimal places. A budget that's missing, empty, repeated, misspelled or after `--`.
- Keywords as names and labels, other scripts, escapes, byte-order marks and mixed line ends. The same
  description twice, and a report piped back in.
- A file reached by a link or a named pipe, replaced while being read, or cut at each byte. A cut that
  leaves a valid description is analyzed as that smaller app, since the format has no end mark.
- A writer or a reader that stalls for 70 s, and output that's closed or full.
- Chains and hubs of 100,000 screens (0.3 s at most), 700 screens that all replace one another (1.3 s), and
  3,000 tangled screens that go back to up to 900 names (10 s and 1.4 GB).

### For the owner to decide
README.md or NOTES.md names each of these, so none counts as a bug.

1. **Should "Within budget" be given while a screen is never shown?** One slip can cut off most of the app,
   and the build still passes. Here `return home` was written for `home`:

       start Login
       screen Home 90 MB
         tap Again -> push Home
       screen Login 3 MB
         tap Done -> return home

   With `--budget 64` it exits with 0 and begins "Within budget: the stack holds at most 3 MB, and 64 MB is
   allowed." That's true as written, but the app that was meant is unbounded. The only sign is "Home is
   never shown" at the end of a report that nobody reads when a build passes.
2. **Should an unsure app whose peak fits pass?** This is the open question in NOTES.md. The ticket says that
   a peak which fits exits with 0, and that the first line says whether it fits. With `--budget 5`, this
   app exits with 3, begins "Unsure: the stack holds at most 2 MB as written" and never mentions the budget:

       screen A 1 MB
         tap x -> push B
         on ok -> push C
       screen B 1 MB
         tap y -> return OK
       screen C 100 MB

   I'd keep the 3, since with `return ok` its peak is 101 MB.
3. **Is the cost of thousands of results acceptable?** A 500 KB description of 8,000 screens that replace one
   another in a chain, each with a result of its own, took 17 s and 6.2 GB, with no warning. That's as
   README.md predicts, and only a generated description is likely to come near it.
