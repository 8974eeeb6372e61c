import ./description
import ./labels { labels }
import ./phone { Phone, ample_depth, events_from, explore }
import ./samples { Shape, sample_app }

// The loop as "lead-in (repeated) +growth".
fn loop_in(text: Str) -> Text? {
  app = description.parse(text)
  survey = Survey(app)
  found = try find(app, survey)
  lead_in = labels(survey.summaries.moves, found.lead_in).join(" ")
  "{lead_in} ({labels(survey.summaries.moves, found.repeated).join(" ")}) +{found.growth}"
}

// Home leads to Payee and then to Receipt, which takes `action`.
fn receipt_that(action: Str) -> Text {
  """
    screen Home 1 KB
      tap people -> push Payee
    screen Payee 10 KB
      tap pay -> push Receipt
    screen Receipt 100 KB
      tap again -> {action}
    """
}

test "a loop grows by the screens that it pushes from" {
  expect loop_in(receipt_that("push Payee")) == "people (pay again) +110"
  expect loop_in(receipt_that("replace Payee")) == "people (pay again) +10"
  expect loop_in(receipt_that("push Receipt")) == "people pay (again) +100"
}

test "a loop that leaves nothing behind isn't unbounded" {
  expect loop_in(receipt_that(each("return", "home", "replace Receipt"))) is none
}

test "a loop that can't be reached isn't reported" {
  expect loop_in("screen A 1 KB\nscreen B 1 KB\ntap again -> push B") is none
  expect loop_in("screen A 1 KB\non never -> push A") is none
}

test "a loop may need a nested flow to return, or lie beyond a trip home" {
  text = """
    start Splash
    screen Home 5 KB
      tap pay -> push Pin
      on ok -> push Home
    screen Pin 7 KB
      tap enter -> return ok
    screen Splash 1 KB
      tap go -> home
    """
  expect loop_in(text) == "go (pay enter) +5"
}

test "a loop grows a phone's stack each time, and without one no screen is stacked twice" {
  shape = each(Shape.all)
  var loop_count = 0
  for seed in 0..2000 {
    app = sample_app(shape, seed)
    survey = Survey(app)
    found = find(app, survey) else {
      count = app.screens.size
      expect explore(app, app.start, count + 1).all((phone, _) => phone.stack.size <= count)
      continue
    }

    loop_count += 1
    var phone = Phone { stack: [app.start] }
    phone.tap_all(app, labels(survey.summaries.moves, found.lead_in))
    for _ in 0..3 {
      before = copy phone
      phone.tap_all(app, labels(survey.summaries.moves, found.repeated))
      expect phone.stack
        == before.stack[..before.stack.size - 1] + found.left_behind + [found.screen]
      expect phone.weight(app) - before.weight(app) == found.growth and found.growth > 0
    }
  }

  expect 200 < loop_count < 1800  // Both answers are well tried.
}

test "of two separate loops, the one that's fewer taps from launch is reported" {
  far = "tap far -> push Hall"
  near = "tap near -> push Near"
  (first, second) = each((far, near), (near, far))
  text = """
    screen Home 1 KB
      {first}
      {second}
    screen Hall 1 KB
      tap on -> push Far
    screen Far 500 KB
      tap again -> push Far
    screen Near 2 KB
      tap again -> push Near
    """
  expect loop_in(text) == "near (again) +2"
}

test "the taps that a loop's own push needs count toward its distance" {
  // Home pushes itself on the third tap. Feed is further from launch, but does so on the second.
  text = """
    screen Home 1 KB
      tap pay -> push Amount
      on paid -> push Home
      tap feed -> push Feed
    screen Amount 10 KB
      tap next -> replace Confirm
    screen Confirm 10 KB
      tap yes -> return paid
    screen Feed 100 KB
      tap more -> push Feed
    """
  expect loop_in(text) == "feed (more) +100"
  expect loop_in(text.replace("more -> push Feed", "more -> home")) == " (pay next yes) +1"
}

// The fewest taps from launch to each push that starts a growing loop on a phone. That's one whose
// screen can come to the top again while the first copy is still beneath.
fn growing_pushes(app: App) -> List<Int> {
  events_from(app, explore(app, app.start, ample_depth)).filter_map((event, tap_count) => {
    :pushed(from, target) = event else return none
    comes_back = explore(app, target, ample_depth)
      .any((phone, _) => { phone.stack.last() == from and not phone.went_home })

    if comes_back { tap_count } else { none }
  })
}

test "a phone finds no growing loop whose push is nearer than the reported one's" {
  shape = each(Shape.all)
  var choice_count = 0
  for seed in 0..5000 {
    app = sample_app(shape, seed)
    survey = Survey(app)
    distances = growing_pushes(app)
    reported = find(app, survey).map(found => {
      labels(survey.summaries.moves, found.lead_in + [found.repeated[0]]).size
    })

    expect reported == distances.min()
    if distances.min() != distances.max() { choice_count += 1 }
  }

  expect choice_count > 200  // There often is a farther one to pick.
}
