# Reviews

The owner has since settled all the questions in the two reviews of 2027-01-07. A screen that's never shown
now causes doubt, and refusals show hidden characters. The rest stay as the program had them.

## 2027-01-07, of afd1bd2 (after `--budget`)
**No bug was found.**

### What was tried, on the built program
- 40,000 random apps of up to 11 screens, against a separately written model that lists every stack. They
  used every action, and had no budget, a random one, or one at the peak or 1 KB to either side. The exit
  codes, verdicts, amounts, stacks and listed taps all agreed, and each loop grew as reported. For bounded
  apps, so did the fewest taps, the nearest miss, the flows' ways out and "Not counted".
- Over 50 ways to write an amount, each as a budget and as a cost, including signs, commas, exponents,
  overflows and 44 decimal places. A budget that's missing, empty, repeated, misspelled or after `--`.
- Keywords as names and labels, other scripts, escapes, byte-order marks and mixed line ends. The same
  description twice, and a report piped back in.
- A file reached by a link or a named pipe, replaced while being read, or cut at each byte. A cut that
  leaves a valid description is analyzed as that smaller app, since the format has no end mark.
- A writer or a reader that stalls for 70 s, and output that's closed or full.
- Chains and hubs of 100,000 screens (0.3 s at most), 700 screens that all replace one another (1.3 s), and
  3,000 tangled screens that go back to up to 900 names (10 s and 1.4 GB).

### For the owner to decide
README.md or NOTES.md names each of these, so none counts as a bug.

1. **Should "Within budget" be given while a screen is never shown?** One slip can cut off most of the app,
   and the build still passes. Here `return home` was written for `home`:

       start Login
       screen Home 90 MB
         tap Again -> push Home
       screen Login 3 MB
         tap Done -> return home

   With `--budget 64` it exits with 0 and begins "Within budget: the stack holds at most 3 MB, and 64 MB is
   allowed." That's true as written, but the app that was meant is unbounded. The only sign is "Home is
   never shown" at the end of a report that nobody reads when a build passes.
2. **Should an unsure app whose peak fits pass?** This is the open question in NOTES.md. The ticket says that
   a peak which fits exits with 0, and that the first line says whether it fits. With `--budget 5`, this
   app exits with 3, begins "Unsure: the stack holds at most 2 MB as written" and never mentions the budget:

       screen A 1 MB
         tap x -> push B
         on ok -> push C
       screen B 1 MB
         tap y -> return OK
       screen C 100 MB

   I'd keep the 3, since with `return ok` its peak is 101 MB.
3. **Is the cost of thousands of results acceptable?** A 500 KB description of 8,000 screens that replace one
   another in a chain, each with a result of its own, took 17 s and 6.2 GB, with no warning. That's as
   README.md predicts, and only a generated description is likely to come near it.

## 2027-01-07, of 97b604d (the same code, where the review above didn't look)
**No bug was found.**

### What was tried, on the built program
- 32,000 generated apps of up to 274 screens, against a new model that counts taps exactly. Every one agreed.
  - 12,318 were unbounded, and 6,248 of those could also miss. The nearest loop, the nearest miss, the flows'
    ways out and "Not counted" were right for them too.
  - 7,712 reports had parts, and 299 had a route of 2^63 - 1 taps or more. The taps were replayed on a stack
    where a route had under 30,000, and otherwise only counted.
- About 55 command lines: two files, an empty or non-UTF-8 file name, a folder, closed streams, the report
  sent to its own input, a pasted dash in `--budget`, UTF-16 input, a terminal and non-blocking pipes.
- Signals while it reads, works and writes, and limits on memory, stack, CPU time, open files and file size.
  A run that was cut short never exited with 0, 1, 3 or 4. Running out of memory gave 102 or a signal.
- 249 control, format and space characters, each in a name, a label and a result. None hid a loop: after a
  result, each was refused or gave "Unsure". No control character or direction mark reached a report.
- 30 large inputs, such as 100,000 taps or `on`s on one screen, 100,000 callers of one flow, and a 50 MB
  line (0.6 s at most). The slowest was 400 screens that all replace one another, each with a result of its
  own (25 s and 3.6 GB), which follows README.md's rule for time and memory.

### For the owner to decide
None of these breaks a rule in SPEC.md, README.md or NOTES.md. The three above are still open.

1. **Should a build pass when a result has no `on` anywhere?** README.md says that this causes no doubt, so
   a forgotten `on` can hide a loop. Unlike the first case above, it leaves no "Not counted" section at all:

       screen Home 14 MB
         tap Send -> push Pin
         tap History -> push Receipt
       screen Pin 1 MB
         tap Enter -> return ok
       screen Receipt 9 MB
         tap Again -> push Pin

   With `--budget 64` it's "Within budget" at 24 MB, and exits with 0. Add Receipt's forgotten
   `on ok -> push Receipt`, and it's unbounded.
2. **Should a budget allow for both screens of a `replace`?** NOTES.md says that the old one is gone before
   the new one counts, but a phone may hold both while it switches. With `--budget 64`, a 48 MB Scanner that
   has `tap Done -> replace Preview`, to a 40 MB Preview, is "Within budget" at 48 MB. Together they're 88 MB.
3. **Should every refusal show the characters that can't be seen?** Only the refusals of lookalike and
   invisible words do. The others rightly exit with 2, but can seem to be false:
   - `push Home` with a zero-width space after it gives `there is no screen named "Home"`, beside `screen Home`.
   - Joining two files with `cat`, where the second begins with a byte-order mark, gives `expected screen,
     tap, on, start or home, but found "screen"`. If the first file pushes the second's first screen, Pay, it
     gives `there is no screen named "Pay"` instead, at the line of the `push`, which has nothing wrong with it.
4. **Should zero-width characters count when they change how a word looks?** NOTES.md says that they never do.
   So two labels on one screen are refused as lookalikes if they're the flags of England and Scotland, or
   Persian words that differ by a non-joiner (U+200C), though a reader can tell them apart. Rewording one
   label gets around it.
