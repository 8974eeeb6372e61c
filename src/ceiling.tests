import ./description
import ./summaries { summarize }

// The peak is 101 KB, with Receipt on Home, and only the returned result leads there.
const text = """
  screen Home 1 KB
    tap pay -> push Amount
    on paid -> push Receipt
  screen Amount 10 KB
    tap next -> replace Confirm
  screen Confirm 20 KB
    tap pay -> return paid
  screen Receipt 100 KB
  """

test "the check accepts the true peak, and nothing lower" {
  app = description.parse(text)
  summaries = summarize(app).by_screen
  beneath: List<Int?> = [0, 1, 1, 1]
  expect check(app, Evidence { summaries, beneath }, 101)
  expect not check(app, Evidence { summaries, beneath }, 100)
}

test "the check rejects evidence that leaves out a screen or what's beneath it" {
  app = description.parse(text)
  summaries = summarize(app).by_screen
  var beneath: List<Int?> = [0, 1, 1, 1]
  beneath[each(1..4)] = if each(true, false) { none } else { 0 }
  expect not check(app, Evidence { summaries, beneath }, 101)
}

test "the check counts a screen that only a `back to` leads to" {
  app = description.parse(
    text
      .replace("return paid", "back to Home with paid")
      .replace("replace", each("replace", "push"))
  )
  summaries = summarize(app).by_screen
  expect check(app, Evidence { summaries, beneath: [0, 1, 11, 1] }, 101)
  expect not check(app, Evidence { summaries, beneath: [0, 1, 11, none] }, 31)
}
