// Descriptions with a mistake, which exit with 2 and print no report.
import server/scenarios
import ../main { run, trouble }

with scenarios

test "a mistake in a `back to` is refused with its line" {
  home = "screen Home 10 MB\n  tap Send -> push Pay\n"
  forms = "push SCREEN, replace SCREEN, return, return RESULT, back to SCREEN, "
    + "back to SCREEN with RESULT or home"
  expect run(input: "{home}screen Pay 6 MB\n  tap Cancel -> back to Hmoe\n")
    == trouble(`line 4: there is no screen named "Hmoe"`)
  input = "{home}  on paid -> home\nscreen Pay 6 MB\n  tap Done -> back to Home paid\n"
  expect run(input: input) == trouble("line 5: expected {forms}")
}

test "a name that only looks like a screen's is refused as a lookalike" {
  home = "screen Home 10 MB\n  tap Send -> push Pay\n"
  expect run(input: "{home}screen Pay\u{200b} 2 MB\n")
    == trouble(`line 2: "Pay" looks like "Pay<U+200B>" on line 3, but is spelled differently`)
  input = "{home}screen Pay 2 MB\n  tap Done -> back to Home\u{200b} with paid\n"
  expect run(input: input)
    == trouble(`line 4: "Home<U+200B>" looks like "Home" on line 1, but is spelled differently`)
}

test "a refusal shows the hidden characters on its line" {
  cost = "expected a cost such as 800 KB or 12.5 MB, in whole KB from 1 KB to 1000000 MB"
  expect run(input: "screen Home 10 MB\n  screen भुगतान 14\u{a0}MB  # pasted\n")
    == trouble("line 2: {cost}; the line reads \"screen भुगतान 14<U+00A0>MB\"")
  unknown = `there is no screen named "Pay<U+200B>"`
  expect run(input: "\tstart\tPay\u{200b}\t\nscreen Home 10 MB")
    == trouble("line 1: {unknown}; the line reads \"start\tPay<U+200B>\"")
}

test "a misspelled `screen` line is blamed, and not the line that names its screen" {
  home = "screen Home 10 MB\n  tap Send -> push Pay\n"
  found = "line 3: expected screen, tap, on, start or home, but found"
  expect run(input: "{home}Screen Pay 2 MB\n  tpa Done -> return\n")
    == trouble("{found} \"Screen\"")
  expect run(input: "\u{feff}{home}\u{feff}screen Pay 2 MB\n")
    == trouble("{found} \"<U+FEFF>screen\"; the line reads \"<U+FEFF>screen Pay 2 MB\"")
}

test "a screen that's given twice is refused at its second line" {
  input = "screen Home 10 MB\n  tap Send -> push Pay\nscreen Pay 6 MB\nscreen Home 12 MB\n"
  expect run(input: input) == trouble(`line 4: "screen Home" is given twice`)
}

test "a screen seems to be missing if a hidden space joins its name to its cost" {
  expect run(input: "screen Home 10 MB\n  tap Send -> push Pay\nscreen Pay\u{a0}2 MB\n")
    == trouble(`line 2: there is no screen named "Pay"`)
}
