# Notes

## Open questions about the spec
- Should a `screen` line be blamed if a hidden space joins its name to its cost? With `push Pay` on line 2
  and `screen Pay<U+00A0>2 MB` on line 3, the refusal is still `line 2: there is no screen named "Pay"`,
  which seems false. Line 3 begins with a keyword, and its name, "Pay 2", doesn't look like "Pay", so
  neither rule for a missing screen covers it.

## Rules that must always hold
1. If I make the listed taps, I get the reported stack, and its screens' costs add up to the peak.
2. No taps, however many, make a stack heavier than the reported peak.
3. A loop is called unbounded only if I can reach it and repeat it forever, and each repetition
   leaves more on the stack.
4. A `return` always reveals the screen directly beneath. `back to NAME` reveals the nearest NAME
   beneath this screen, changes nothing under it, and offers its result to that screen alone. If no
   NAME is beneath, it misses: nothing is removed or delivered, and this screen stays on top.
5. Every valid description gets an answer, without listing every possible stack, so long as its flows'
   ways out fit in memory. No real flow has thousands of different results, or goes back to thousands of
   different screens, and README.md gives that limit.
6. A description with a mistake in it is refused, with the line, and never analyzed in part.
7. The app that's analyzed is the one I wrote: no line is dropped or misread, and nothing is added.
8. An analysis exits with 0, 1, 3 or 4 only if the whole report was written, and then it agrees with
   the verdict.
9. If it exits with 0, no misspelled result is hiding anything: however I respell the results on my
   `return`, `back to` and `on` lines, no taps make a stack heavier than the reported peak, or cause
   a miss.
10. It says "Unsure" and exits with 3 only if the stack is bounded as written, and some taps cause a
    miss, or some screen that I can reach has an `on` that no taps can fire, or no taps can show some
    screen.
11. If it exits with 0, no taps can cause a miss. If it reports one, the listed taps really end in that
    miss.
12. If it says "Within budget", no taps make a stack heavier than the budget that I gave.
13. It exits with 4 only if the listed taps really produce a stack heavier than that budget.
14. If an analysis exits with 0, every screen that I described can be reached by some taps.
15. If it says that a screen is never shown, no taps can show that screen.
16. No refusal quotes a hidden character from my description except by its number.

## Other rules
- A screen may return a named result, and the screen beneath may react to it.
- An `on` that never fires isn't refused. If its screen can be shown and the stack is bounded and not over
  budget, the verdict is "Unsure".
- A `back to` that can miss isn't refused either. If the stack is bounded and not over budget, the verdict
  is "Unsure", and the first line speaks of the miss even if a result also never arrives.
- Nor is a screen that's never shown. If the stack is bounded and not over budget, the verdict is "Unsure",
  and the first line speaks of it only if neither of those two doubts applies.
- `--budget` can't be given twice, so a later one never loosens an earlier one.
- When an `on` misses, the screen that has the `on` stays on top. The screens that were removed to
  reveal it stay removed.
- Of several misses, one gets its taps listed: the one that's the fewest taps from launch.
- "Not counted" has one "can miss" line for each screen and NAME, after that screen's "never receives"
  lines, and in the order of the NAMEs in the description.
- A flow's "goes back to" lines follow its "returns" line, in the order of the NAMEs in the description
  and then of their results. "never returns" is for a flow with neither kind of line.
- A return from the bottom screen closes the app.
- No screen is free, since a loop of free screens would grow the stack and leave the peak alone.
- A replaced screen is gone before the new one counts, so the peak is always the weight of a stack that
  a user can rest on.
- A cost is a whole number of kilobytes, from 1 KB to 1,000,000 MB. Any other is refused, not rounded.
  Only an amount in MB may have a decimal point or an exponent, so `1e3 MB` is fine and `800.0 KB` isn't.
- Names, labels and results are case-sensitive. A label can't contain `#` or `->`.
- A screen, a `start` or a `home` can't be given twice, nor a label or a result twice on one screen.
- Two screen names, two results anywhere in the app, or two labels on one screen are refused if they
  differ only in what can't be seen: control and zero-width characters, the kind of space, a space at
  either end, or how an accent was typed. So is a name, a label or a result with nothing to see.
- A line that names a screen which doesn't exist, but looks like one that does, is refused as a lookalike
  of the first such screen. Any `screen` line with a name counts, even a later one that has its own mistake.
- A zero-width character is one that Unicode calls default-ignorable, such as a joiner, a soft hyphen or
  an emoji's variation selector. An accent or a vowel sign isn't one.
- A line ends at LF, CR LF or CR. A soft line break inside a comment (VT, FF, U+0085, U+2028 or
  U+2029) is refused, since in some editors the text after it looks like a statement.
- Only the first mistake in a description is reported, but a byte that isn't UTF-8 goes before
  any other. And if the first is a screen that doesn't exist and looks like none that does, the next line
  that begins with an unknown word is reported instead, if there is one.
- A result that the revealed screen has no `on` for is dropped. No `on` reacts to a plain `return` or
  `back to`.
- Going home always leaves a fresh home screen, even if there was none on the stack.
- Of several growing loops, one is reported: the one whose push is the fewest taps from launch.
- Routes of 2^63 - 1 taps or more count as equally long, so the one listed may not be the shortest.
- Control characters and direction marks in names, labels and results are printed as U+FFFD in a
  report, in its tables too.
