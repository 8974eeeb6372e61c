# Notes

## Rules that must always hold
1. **The peak is exact.** The listed taps give the reported stack, and its screens' costs add up to the
   peak. No taps, however many, make a heavier stack.
2. **A loop is real.** It's called unbounded only if it can be reached and repeated forever, and each
   repetition leaves more on the stack.
3. **Returning and going back reveal the right screen.** A `return` always reveals the screen directly
   beneath. `back to NAME` reveals the nearest NAME beneath this screen, changes nothing under it, and
   offers its result to that screen alone. If no NAME is beneath, it misses: nothing is removed or
   delivered, and this screen stays on top.
4. **Every valid description gets an answer,** without listing every possible stack, so long as its flows'
   ways out fit in memory. README.md gives that limit.
5. **The app that's analyzed is the one that was written.** No line is dropped or misread, and nothing is
   added. A description with a mistake in it is refused, with the line, and never analyzed in part.
6. **A refusal hides nothing.** It never quotes a hidden character from the description except by its number.
7. **The exit code agrees with the report.** An analysis exits with 0, 1, 3 or 4 only if the whole report
   was written, and then the code is that of its verdict.
8. **Exit code 0 leaves no doubt.** If an analysis exits with 0, some taps can show each screen, and no taps
   cause a miss or make a stack heavier than the reported peak. There's still no miss and no heavier stack
   however the results on the `return`, `back to` and `on` lines are respelled.
9. **A doubt is real.** It says "Unsure" and exits with 3 only if the stack is bounded as written, and some
   taps cause a miss, or a screen that can be shown has an `on` that no taps can fire, or no taps can show
   some screen. Whatever the verdict, the taps that are listed for a miss end in that miss, and no taps can
   show a screen that's said to be never shown.
10. **A budget is judged exactly.** If it says "Within budget", no taps make a stack heavier than the budget.
    It exits with 4 only if the listed taps produce a stack that is.

## Other rules

### Reading
- `--budget` can't be given twice, so a later one never loosens an earlier one.
- A cost is a whole number of kilobytes, from 1 KB to 1,000,000 MB. Any other is refused, not rounded. No
  screen is free, since a loop of free screens would grow the stack and leave the peak alone.
- Only an amount in MB may have a decimal point or an exponent, so `1e3 MB` is fine and `800.0 KB` isn't.
- Names, labels and results are case-sensitive. A label can't contain `#` or `->`.
- A screen, a `start` or a `home` can't be given twice, nor a label or a result twice on one screen.
- Two screen names, two results anywhere in the app, or two labels on one screen are refused if they
  differ only in what can't be seen: control and zero-width characters, the kind of space, a space at
  either end, or how an accent was typed. So is a name, a label or a result with nothing to see.
- A name can be refused as the lookalike of any `screen` line that has a name, even a later one with a
  mistake of its own.
- A zero-width character is one that Unicode calls default-ignorable, such as a joiner, a soft hyphen or
  an emoji's variation selector. An accent or a vowel sign isn't one.
- A line ends at LF, CR LF or CR. A soft line break inside a comment (VT, FF, U+0085, U+2028 or
  U+2029) is refused, since in some editors the text after it looks like a statement.
- A byte that isn't UTF-8 is reported before any other mistake.

### Navigating
- A return from the bottom screen closes the app.
- A result that the revealed screen has no `on` for is dropped. No `on` reacts to a plain `return` or
  `back to`.
- When an `on` misses, the screen that has the `on` stays on top. The screens that were removed to
  reveal it stay removed.
- Going home always leaves a fresh home screen, even if there was none on the stack.

### Reporting
- Of several growing loops, one is reported: the one whose push is the fewest taps from launch.
- Routes of 2^63 - 1 taps or more count as equally long, so the one listed may not be the shortest.
- A flow's "goes back to" lines follow its "returns" line, in the order of the NAMEs in the description
  and then of their results.
- A screen's "can miss" lines follow its "never receives" lines, in the order of the NAMEs in the
  description.
- Control characters and direction marks in names, labels and results are printed as U+FFFD in a
  report, in its tables too.
