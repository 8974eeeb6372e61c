import ./description
import ./labels { labels }
import ./phone { Phone, explore, small_app }

// The loop as "lead-in (repeated) +growth".
fn loop_in(text: Str) -> Text? {
  app = description.parse(text)
  survey = Survey(app)
  found = try find(app, survey)
  lead_in = labels(survey.summaries.moves, found.lead_in).join(" ")
  "{lead_in} ({labels(survey.summaries.moves, found.repeated).join(" ")}) +{found.growth}"
}

// Home leads to Payee and then to Receipt, which takes `action`.
fn receipt_that(action: Str) -> Text {
  """
    screen Home 1 KB
      tap people -> push Payee
    screen Payee 10 KB
      tap pay -> push Receipt
    screen Receipt 100 KB
      tap again -> {action}
    """
}

test "a loop grows by the screens that it pushes from" {
  expect loop_in(receipt_that("push Payee")) == "people (pay again) +110"
  expect loop_in(receipt_that("replace Payee")) == "people (pay again) +10"
  expect loop_in(receipt_that("push Receipt")) == "people pay (again) +100"
}

test "a loop that leaves nothing behind isn't unbounded" {
  expect loop_in(receipt_that(each("return", "home", "replace Receipt"))) is none
}

test "a loop that can't be reached isn't reported" {
  expect loop_in("screen A 1 KB\nscreen B 1 KB\ntap again -> push B") is none
  expect loop_in("screen A 1 KB\non never -> push A") is none
}

test "a loop may need a nested flow to return, or lie beyond a trip home" {
  text = """
    start Splash
    screen Home 5 KB
      tap pay -> push Pin
      on ok -> push Home
    screen Pin 7 KB
      tap enter -> return ok
    screen Splash 1 KB
      tap go -> home
    """
  expect loop_in(text) == "go (pay enter) +5"
}

test "a loop grows a phone's stack each time, and without one no screen is stacked twice" {
  var loop_count = 0
  for seed in 0..2000 {
    app = small_app(seed)
    survey = Survey(app)
    found = find(app, survey) else {
      count = app.screens.size
      expect explore(app, app.start, count + 1).all((phone, _) => phone.stack.size <= count)
      continue
    }

    loop_count += 1
    var phone = Phone { stack: [app.start] }
    phone.tap_all(app, labels(survey.summaries.moves, found.lead_in))
    for _ in 0..3 {
      before = copy phone
      phone.tap_all(app, labels(survey.summaries.moves, found.repeated))
      expect phone.stack
        == before.stack[..before.stack.size - 1] + found.left_behind + [found.screen]
      expect phone.weight(app) - before.weight(app) == found.growth and found.growth > 0
    }
  }

  expect 200 < loop_count < 1800  // Both answers are well tried.
}
