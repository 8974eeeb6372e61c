import ./description
import ./summaries { summarize }

// Only the returned result leads to Receipt.
const text = """
  screen Home 1 KB
    tap pay -> push Amount
    on paid -> push Receipt
  screen Amount 10 KB
    tap next -> replace Confirm
  screen Confirm 20 KB
    tap pay -> return paid
  screen Receipt 100 KB
  """

test "the check rejects summaries that hide a screen by missing a return" {
  app = description.parse(text)
  var summaries = summarize(app).by_screen
  expect check(app, summaries, [true, true, true, true])
  _ = summaries[0].onward.swap_remove(:push(3))
  for screen in 1..each(1..4) { summaries[screen].returns.clear() }
  expect not check(app, summaries, [true, true, true, false])
}

test "the check rejects summaries that hide a screen by missing a `back to`" {
  app = description.parse(
    text
      .replace("return paid", "back to Home with paid")
      .replace("replace", each("replace", "push"))
  )
  var summaries = summarize(app).by_screen
  expect check(app, summaries, [true, true, true, true])
  _ = summaries[0].onward.swap_remove(:push(3))
  for screen in 1..each(1..4) { summaries[screen].goes_back.clear() }
  expect not check(app, summaries, [true, true, true, false])
}

test "the check accepts a growing loop, but not marks that leave out a screen" {
  app = description.parse("{text}\ntap again -> push Home\nscreen Unused 1 KB")
  summaries = summarize(app).by_screen
  var is_shown = [true, true, true, true, false]
  expect check(app, summaries, is_shown)
  is_shown[each(0..4)] = false
  expect not check(app, summaries, is_shown)
}
