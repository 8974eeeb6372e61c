import ./description
import ./summaries { Summary, summarize }

// Pin goes back to Home, so Home has to be beneath every screen that leads there.
const text = """
  screen Home 1 KB
    tap pay -> push Amount
  screen Amount 1 KB
    tap next -> replace Confirm
  screen Confirm 1 KB
    tap pay -> push Pin
  screen Pin 1 KB
    on ok -> back to Home
  """

const beneath: List<Int?> = [0, 1, 1, 2]

test "the check rejects evidence that leaves out a screen that only an `on` goes back to" {
  app = description.parse(text)
  var summaries = summarize(description.parse(text.replace("on ok", "tap ok"))).by_screen
  expect check(app, Evidence { summaries, beneath }, 3)
  summaries[each(1..4)].goes_back.clear()
  expect not check(app, Evidence { summaries, beneath }, 3)
}

test "the check rejects an app that can miss, whatever the evidence" {
  app = description.parse(
    each(
      text.replace("push Amount", "replace Amount"),
      "start Amount\n{text}",
      "start Home\nhome Amount\n{text}\ntap quit -> home",
    )
  )
  var summaries = List.filled(4, Summary {})
  for edit summary in summaries {
    if each(true, false) { summary.goes_back[(0, "")] = 0 }
  }

  expect not check(app, Evidence { summaries, beneath }, 3)
}
