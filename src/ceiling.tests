import ./description
import ./summaries { summarize }

// The peak is 101 KB, with Receipt on Home, and only the returned result leads there.
const text = """
  screen Home 1 KB
    tap pay -> push Amount
    on paid -> push Receipt
  screen Amount 10 KB
    tap next -> replace Confirm
  screen Confirm 20 KB
    tap pay -> return paid
  screen Receipt 100 KB
  """

test "the check accepts the true peak, and nothing lower" {
  app = description.parse(text)
  summaries = summarize(app).by_screen
  beneath: List<Int?> = [0, 1, 1, 1]
  expect check(app, Evidence { summaries, beneath }, 101)
  expect not check(app, Evidence { summaries, beneath }, 100)
}

test "the check rejects evidence that leaves out a screen or what's beneath it" {
  app = description.parse(text)
  summaries = summarize(app).by_screen
  var beneath: List<Int?> = [0, 1, 1, 1]
  beneath[each(1..4)] = if each(true, false) { none } else { 0 }
  expect not check(app, Evidence { summaries, beneath }, 101)
}

test "the check rejects summaries that hide a screen by missing a return" {
  app = description.parse(text)
  var summaries = summarize(app).by_screen
  _ = summaries[0].onward.swap_remove(:push(3))
  for screen in 1..each(1..4) { summaries[screen].returns.clear() }
  beneath: List<Int?> = [0, 1, 1, none]
  expect not check(app, Evidence { summaries, beneath }, 21)
}

test "the check rejects summaries that hide a screen by missing a `back to`" {
  app = description.parse(
    text
      .replace("return paid", "back to Home with paid")
      .replace("replace", each("replace", "push"))
  )
  var summaries = summarize(app).by_screen
  expect check(app, Evidence { summaries, beneath: [0, 1, 11, 1] }, 101)
  _ = summaries[0].onward.swap_remove(:push(3))
  for screen in 1..each(1..4) { summaries[screen].goes_back.clear() }
  expect not check(app, Evidence { summaries, beneath: [0, 1, 11, none] }, 31)
}

test "with no limit, the check accepts a growing loop, but not evidence that leaves out a screen" {
  app = description.parse("{text}\ntap again -> push Home\nscreen Unused 1 KB")
  summaries = summarize(app).by_screen
  var beneath: List<Int?> = [0, 0, 0, 0, none]
  expect check(app, Evidence { summaries, beneath }, none)
  beneath[each(0..4)] = none
  expect not check(app, Evidence { summaries, beneath }, none)
}
