# screenstack

On a budget phone, an app can be killed because old screens pile up behind the current one. screenstack
tells you whether that can happen to yours. You describe the app's screens, the memory that each holds
and what each tap does. It then finds the heaviest back stack that a user can build, with the fewest taps
that lead there, or a loop of taps that grows the stack forever.

It works out how each nested flow can return, so it never has to list every stack, and it copes with very
large apps.

## Running it
The file examples/pay-again.nav describes a small payments app:

    # A receipt that opens a new payment on top of itself.
    screen Home 14 MB
      tap Send money -> push Amount

    screen Amount 6 MB
      tap Pay -> push Pin
      on ok -> replace Receipt

    screen Pin 800 KB
      tap Enter -> return ok

    screen Receipt 9.5 MB
      tap Pay again -> push Amount
      tap Done -> home

From the top of this project, build the program and run it on that file:

    stet build
    tmp/main examples/pay-again.nav

It prints this report, which shows that each repeated payment leaves a receipt behind:

    Unbounded: a loop adds 9.5 MB each time it's repeated.

    Taps from launch:
      1. On Home, tap Send money
      2. On Amount, tap Pay
      3. On Pin, tap Enter

    Then repeat:
      1. On Receipt, tap Pay again
      2. On Amount, tap Pay
      3. On Pin, tap Enter

    Left beneath Receipt each time:
      Receipt  9.5 MB

    How each nested flow can return:
      Amount never returns
      Pin returns ok

To mend the leak, change Receipt's first tap to `tap Pay again -> replace Amount`. The report then begins
"Bounded: the stack holds at most 23.5 MB", and gives the heaviest stack and the taps that lead there.
examples/payments.nav is a larger app that's bounded too.

With no file, or with `-`, the program reads standard input. With `--budget MB`, it also
[holds the peak to a budget](#holding-the-peak-to-a-budget). The *peak* is the memory that the heaviest
stack holds.

## Exit codes
| Code | The report begins | What it means |
|-|-|-|
| 0 | "Bounded", or "Within budget" if you gave one | The stack is bounded, its peak is at most any budget, and there's no cause for doubt. |
| 1 | "Unbounded" | A loop grows the stack forever. Neither a budget nor a doubt changes this. |
| 2 | There's a message on standard error instead. | The description is [refused](#when-a-description-is-refused), an option is wrong, the input can't be read or the report can't be written. |
| 3 | "Unsure" | The stack is bounded as written and isn't over budget, but [the real peak may be higher](#when-its-unsure), because going back can miss its screen, a result never arrives or a screen is never shown. |
| 4 | "Over budget" | The stack is bounded, but its peak is more than the budget, even by 1 KB. A doubt doesn't change this. |

`--help` also exits with 0. Any other code means that the program crashed or ran out of memory.

## Describing an app
A description is a text file with one of these on each line:

| Line | Meaning |
|-|-|
| `screen NAME COST` | A screen and the memory that it holds, in `KB` or `MB`. 1 MB is 1,000 KB. |
| `tap LABEL -> ACTION` | Something that the user can do on the screen last named. |
| `on RESULT -> ACTION` | What that screen does at once when a `return` or a `back to` gives it RESULT. |
| `home NAME` | The home screen. By default it's the first. |
| `start NAME` | The screen at launch. By default it's home. |

An action is one of these:

| Action | What it does |
|-|-|
| `push NAME` | Opens a screen on top of this one. |
| `replace NAME` | Swaps this screen for another. |
| `return`, `return RESULT` | Removes this screen, and reveals the one beneath, which gets the result. |
| `back to NAME`, `back to NAME with RESULT` | Removes this screen and all others above the nearest NAME beneath it, which gets the result. |
| `home` | Clears the stack, and leaves only the home screen. |

Names and results are one word, and a label may have spaces. `#` starts a comment, and indenting is
optional. Give a button that can go two ways a tap for each, such as `Pay (approved)` and
`Pay (declined)`. A plain Back button can be left out, since it only leads to an earlier stack.

### Going back to a named screen
`back to` leaves a whole flow at once, and the screens in between get nothing. A screen never counts as
its own NAME. If no NAME is beneath, it *misses*: nothing is removed or delivered, and the screen stays
on top.

For Android's popUpTo, go back with a result, and let that screen's `on` do the rest:

| To | On the screen that leaves | On Amount |
|-|-|-|
| pop up to Amount | `tap Edit -> back to Amount` | |
| open Receipt, with `popUpTo(Amount)` | `tap Pay -> back to Amount with paid` | `on paid -> push Receipt` |
| the same, with `inclusive = true` | `tap Pay -> back to Amount with paid` | `on paid -> replace Receipt` |
| pop Amount too, and open nothing | `tap Cancel -> back to Amount with canceled` | `on canceled -> return` |

Where a screen pops up to itself, write just the `push`, the `replace` or the `return`.

## Reading the report
The first line gives the verdict. If the stack is bounded, the heaviest stack and its taps follow. If it
isn't, the report gives the taps that reach a loop, the taps to repeat, and the screens that each
repetition leaves behind.

A *nested flow* starts at each screen that a user can push, and includes all that follows from there. The
report says how each flow can end:
- `Pin returns ok` lists the results that the flow can return to the screen beneath it.
- `Scanner goes back to Home with paid` is a `back to` that the flow can make with no such screen beneath
  inside the flow. There's a line for each.
- `Amount never returns` means that the description gives the flow neither of those ways out. **That's no
  fault,** and doesn't change the verdict. It's said of most screens when plain Back buttons are left out,
  as advised above.

Last, "Not counted" lists any screens that are never shown, results that never arrive and `back to`s that
can miss. [When it's unsure](#when-its-unsure) says what to do about each.

Nested flows can need more taps than could ever be printed. So a stretch of over 20 taps that's needed
more than once is listed once, as "Part 1", and a step then says "do part 1".

## Holding the peak to a budget
To have a build pass or fail on the peak, give `--budget MB` before or after the file:

    $ tmp/main --budget 64 examples/payments.nav
    Within budget: the stack holds at most 45.5 MB, and 64 MB is allowed.
    ...
    $ tmp/main examples/payments.nav --budget 23.5
    Over budget: the stack can hold 45.5 MB, but only 23.5 MB is allowed.
    ...

The amount is written as a cost in MB is, without the unit: from 0.001 to 1000000, in whole KB. Any other
is refused. A budget changes only the report's first line and the [exit code](#exit-codes), and it changes
neither for an app that's unbounded, or that's unsure with a peak that fits.

A phone may briefly hold both screens of a `replace`. The peak doesn't count that, so a budget should leave
room.

## When it's unsure
A slip in a description can make the peak too low, or hide a loop. So a bounded app is called "Unsure" if it
shows one of the three signs below. If it shows several, the first line speaks of a miss before a result,
and of a result before a screen. An app that's unbounded or over budget keeps that verdict, and its report
still lists the signs.

A forgotten `tap` or `on` can go unnoticed if every screen is still shown. A result that no `on` waits for
causes no doubt.

### A result never arrives
If a screen that can be shown has an `on` that never fires, a result may be misspelled. With `return OK`
for `return ok` in examples/pay-again.nav, the report begins and ends like this:

    Unsure: the stack holds at most 20.8 MB as written, but a result never arrives.
    ...
    Not counted:
      Amount never receives ok
      Receipt is never shown

To clear it, deal with each "never receives" line in one of these ways, and run it again:
- Spell the result the same way on the `return` or the `back to`, and on the `on`.
- Add the `return` that's missing, or the `push` that opens its flow.
- Move the `on` to the screen that pushes that flow, or that the `back to` names, since only the
  revealed screen gets a result.
- Remove the `on`, or comment it out, if the app really never gets that result.

### Going back can miss
A real app leaks when the screen that it pops to isn't there, so any taps that cause a miss are a
sign. The report gives the miss that's the fewest taps from launch, and has one "can miss" line for each
screen and each NAME that it can miss:

    Unsure: the stack holds at most 39 MB as written, but going back can miss its screen.
    ...
    Detail misses Chat after these taps from launch:
      1. On Home, tap History
      2. On History, tap A payment
      3. On Detail, tap Payee
    ...
    Not counted:
      Detail can miss Chat

To clear it, deal with each "can miss" line in one of these ways, and run it again:
- Go back to a screen that's beneath on every way in, or use `return` or `home`.
- Keep the named screen on the stack, by a `push` where it now does a `replace`.
- If the app really acts differently on each way in, describe a screen for each, such as ChatDetail and
  HistoryDetail, and give the `back to` only to the one that has Chat beneath.

### A screen is never shown
One lost line can cut off screens, which then aren't counted. So it's a sign if no taps can show some
screen. Without `on paid -> push Receipt`, examples/payments.nav gives:

    Unsure: the stack holds at most 32 MB as written, but a screen is never shown.
    ...
    Not counted:
      Receipt is never shown
      Share is never shown

To clear it, deal with each "is never shown" line in one of these ways, and run it again:
- Add the `tap` or the `on` that opens the screen. That may bring back the screens that it leads to as well.
- Correct the line that should lead there, such as `return home` written for `home`, or a wrong `start` or
  `home` line.
- If only a link or a notification opens it, give that a `tap` on each screen where it can happen.
- Remove the screen with its `tap` and `on` lines, or comment them out, if the app really never shows it.

## When a description is refused
A refusal gives the first mistake and its line. If that line names a screen that doesn't exist:
- A name that looks like a screen's is refused as a lookalike of the first such screen, as in
  `line 2: "Pay" looks like "Pay<U+200B>" on line 3, but is spelled differently`.
- Otherwise, if a later line begins with a word that isn't a keyword, such as `Screen`, the first such line
  is refused instead.

A character is *hidden* if it's a control or zero-width character or any kind of space, except a plain
space, a tab, or a byte-order mark that begins the input. A refusal gives these by number, and ends by
showing its line if there's one before the comment:

    ...from 1 KB to 1000000 MB; the line reads "screen Home 14<U+00A0>MB"

The messages for lookalikes and for words with nothing to see don't show the line, and give all but plain
ASCII by number.

Words that differ only by zero-width characters are lookalikes even where they're drawn differently, as
some flags are. Reword one of them.

If a hidden space joins a screen's name to its cost, as in `screen Pay<U+00A0>2 MB`, an earlier line that
names Pay is still told that there's no such screen. Retype the space on the `screen` line.

## Time and memory
An app of 100,000 screens takes from under a second to a few seconds. Time and memory both grow with the
number of actions times the number of ways out of a flow: the results that it can return, and the different
`back to`s that leave it. So a flow with thousands of results, or that goes back to thousands of different
NAMEs, is costly even in a short description. That's a known limit, which no real flow comes near: a chain
twice as long as either of the last two below would take four times the memory. These are rough
measurements, and test/large.sh runs the first three.

| App | Time | Memory |
|-|-|-|
| 100,000 screens in a chain, with one tap and one `on` each, and one result | 0.3 s | 125 MB |
| 100,000 screens that lead all over the app, with five taps and one `on` each, and eight results | 5 to 9 s | 410 MB |
| 100,000 screens in a chain that each go back to the first, and can all miss it | 0.3 s | 140 MB |
| 1,000 screens that can each return 1,000 results, with two taps each | 0.4 s | 180 MB |
| The same, with 21 taps each | 10 s | 820 MB |
| 4,000 screens that replace one another in a chain, each with a result of its own | 5 s | 1,550 MB |
| 4,000 screens that push one another in a chain, each of which can miss a NAME of its own | 5 s | 2,200 MB |

## What's proved
The proofs cover how a description is read, the answer that's worked out, and the exit code. **The
report's text is only tested**, including its first line and the amounts and taps that it prints. So is
getting an answer at all: the proofs only say that an answer which is given is right.

They rest on two definitions: src/format.stet says what a description's text means, and
src/navigation.stet says what taps do to a real stack.

**Returning and going back.** By that second definition:
- A `return` reveals the screen directly beneath.
- A `back to` reveals the nearest screen of that name beneath, changes nothing under it, and offers its
  result to that screen alone. With no such screen, it misses and changes nothing.

**Reading.** If a description is accepted, the app that's analyzed is the one that was written:
- Every line is blank, a comment or a statement, so none is skipped.
- Each `screen` line gives one screen, with that name and cost, and no two share a name.
- Each `tap` and `on` line gives that action to the nearest screen above it, and a screen has no others.
- The start and home screens are the ones that are named, or else the defaults.

A budget's amount is read and limited just as a cost in MB is.

Stet's library is trusted to split lines and words, and to read an amount's digits. It's only tested that
1 MB is 1,000 KB, and that a fraction of a KB is refused rather than rounded.

**Refusing.** The message for a mistake in a description has no hidden character. Which characters count
as hidden, that their numbers are right, and that this is the message which gets printed are only tested.

**The answer.** The searches aren't proved. Instead their answer is **checked on every run**, and the
program crashes with no report if a check fails. The checks are proved to guarantee these rules:
- The peak's taps can all be made from launch, and they produce the peak's stack, whose screens'
  costs add up to the peak.
- No taps, however many, make a heavier stack.
- If the app is called bounded or within budget, no taps cause a miss. However the results on `return`,
  `back to` and `on` lines are respelled, there's still no miss and no heavier stack.
- If the app is called bounded or within budget, every screen can be shown by some taps.
- Whatever the verdict, a screen is marked as never shown just when no taps can show it.
- A peak is called over budget just when it's more than the budget. If it's called within budget, no taps
  make a stack heavier than the budget.
- If a miss is given, its taps can all be made from launch, and the last one causes that miss.
- If the answer is unsure, the doubt that it names is real: it gives a miss, or some screen that taps can
  reach has an `on` that no taps can fire, or no taps can show some screen.
- If a loop is given, it can be reached from launch and repeated any number of times. Each repetition
  leaves the same screens behind, and makes the stack heavier by the same amount.

Splitting a route into single taps and parts is proved to keep the same taps in the same order.

**The command.** Apart from its help, all that it writes to standard output is one report, made from
the answer for the whole of its input. Given a valid command line that doesn't ask for help, it exits with
0, 1, 3 or 4 only if that report was written, and only for the verdict that the
[table](#exit-codes) gives that code. So the rules above hold of the exit code too. In particular, it
exits with 0 only if no taps can exceed any budget that you gave, however the results are respelled.

Reading the command line is only tested: that it finds `--budget`, and opens the file that you named.

## What's only tested
Most of these are compared with a model phone that lists stacks, on thousands of generated apps of up
to nine screens.
- That every app gets an answer. This is also tried on apps of 60 screens, and test/large.sh runs very
  large ones.
- That the taps to the peak are the fewest, and that the reported loop and miss are the nearest.
- That an app which can miss is given a miss. It's only proved that it doesn't exit with 0.
- The report's text. Tests make its printed taps on the phone, and compare the headline, the heaviest
  stack, the screens left beneath a loop and the miss with what they get.
- That the flows' ways out and "Not counted", with its "can miss" lines, list just what the phone finds,
  and that a bounded app's report begins "Unsure" just when it has a miss, a "never receives" line or an
  "is never shown" line, and isn't over budget.
- That a budget changes just the first line, and that its words and amounts agree with the heaviest stack
  that the phone finds, for budgets at that weight and 1 KB to each side.
- That a valid description is accepted, and that a refusal names the right line and problem. Generated
  apps are written out in varied layouts and read back, with and without planted mistakes.
- That a table prints a name just as the taps do, with its columns in line.
- That two words which differ only in characters that can't be seen are refused.
- That a refusal shows its line just when it should, with hidden characters planted anywhere on a line.

## Finding your way in the code
`stet test --scripts` runs the tests, and `stet prove` proves the claims. NOTES.md lists the rules that
must always hold, and the finer ones that this page leaves out. Each file below is in src/.

| Job | Files |
|-|-|
| Running the command | main.stet |
| Reading a description into an app | description.stet, with statements, memory, lookalikes and app |
| Refusing one | blame.stet picks the line, and mistakes.stet words the message, with characters |
| Reaching a verdict | analysis.stet |
| Searching | summaries, moves, routes, survey, peaks, loops, misses and doubts |
| Checking what the searches found | replay, completeness, shown, ceiling and respellings |
| Writing the report | report.stet, with parts |
| Defining what the claims mean | format.stet and navigation.stet. The longer proofs are in proofs/. |

A module's tests are beside it, in a .tests file. Those in src/end_to_end/ run the whole command, and the
scripts in test/ run the built program. phone.tests is the model phone, samples.tests generates apps for
it, and writer.tests writes apps out as descriptions.
