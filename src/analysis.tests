import random
import ./app { Action }
import ./description
import ./labels { labels }
import ./phone { Phone, events_from, explore }
import ./samples {
  Shape, sample_app, without_misses, without_unfired_handlers, without_unshown_screens,
}

// The peak as "kilobytes: stack, by taps".
fn peak_of(text: Str) -> Text {
  app = description.parse(text)
  analysis = analyze(app)
  :bounded(peak, _) = analysis.verdict else return "unbounded"
  names = peak.stack.map(screen => app.screens[screen].name).join(" ")
  "{peak.kilobytes}: {names}, by {labels(analysis.survey.summaries.moves, peak.route).join(" ")}"
}

test "the first screen may be the peak" {
  unused = each("", "screen Unused 9 KB")
  expect peak_of("screen A 5 KB\ntap quit -> return\n{unused}") == "5: A, by "
}

test "the heaviest stack needn't be the deepest" {
  text = """
    screen Home 1 KB
      tap deep -> push A
      tap scan -> push Camera
    screen A 2 KB
      tap on -> push B
    screen B 2 KB
    screen Camera 5 KB
    """
  expect peak_of(text) == "6: Home Camera, by scan"
}

test "a replaced screen no longer counts" {
  text = "screen A 3 KB\ntap b -> replace B\nscreen B 4 KB\ntap a -> replace A"
  expect peak_of(text) == "4: B, by b"
}

test "a handler counts only if its result can arrive" {
  text = """
    screen Home 1 KB
      tap pay -> push Pin
      on ok -> push Receipt
      on locked -> push Camera
    screen Pin 2 KB
      tap enter -> return ok
    screen Receipt 5 KB
    screen Camera 50 KB
    """
  expect peak_of(text) == "6: Home Receipt, by pay enter"
}

test "going home may be the way to the peak, even with the first screen on top" {
  text = """
    start Login
    screen Home 10 KB
      tap switch -> push Login
    screen Login 3 KB
      tap enter -> home
    """
  expect peak_of(text) == "13: Home Login, by enter switch"
}

test "of two ways home, the one with fewer taps in all is taken" {
  text = """
    start Login
    screen Home 100 KB
    screen Login 1 KB
      tap enroll -> push Form
      on done -> home
      tap skip -> replace Guest
    screen Form 1 KB
      tap next -> replace Review
    screen Review 1 KB
      tap send -> return done
    screen Guest 1 KB
      tap enter -> home
    """
  expect peak_of(text) == "100: Home, by skip enter"
}

test "of two stacks that tie, the nearer one is reported" {
  text = """
    screen Home 1 KB
      tap far -> push A
      tap near -> push C
    screen A 2 KB
      tap on -> push B
    screen B 2 KB
    screen C 4 KB
    """
  expect peak_of(text) == "5: Home C, by near"
}

test "going back gives its result to the named screen, and not to those in between" {
  text = """
    screen Home 1 KB
      tap send -> push Amount
      on paid -> push Receipt
    screen Amount 2 KB
      tap pay -> push Pin
      on paid -> push Offer
    screen Pin 2 KB
      tap enter -> back to Home with paid
    screen Receipt 10 KB
    screen Offer 50 KB
    """
  expect peak_of(text) == "11: Home Receipt, by send pay enter"
}

test "going back stops at the nearest screen of that name, which is never the screen itself" {
  text = """
    screen Home 1 KB
      tap open -> push A
    screen A 2 KB
      tap self -> back to A with done
      on done -> replace Big
    screen Big 50 KB
    """
  expect peak_of(text) == "3: Home A, by open"

  // Only the lower A can get the result, so Big has just Home beneath it.
  app = description.parse(text.replace("tap self", "tap again -> push A\ntap self"))
  survey = Survey(app)
  route = survey.from_start.to(survey.summaries.moves, 2)
  expect labels(survey.summaries.moves, route) == ["open", "again", "self"]
  expect replay.follow(app, survey.summaries.moves, 0, route) == [0, 2]
}

test "README.md's popUpTo keeps the named screen, unless it's inclusive" {
  text = """
    screen Home 1 KB
      tap send -> push Amount
    screen Amount 2 KB
      tap next -> push Confirm
      on paid -> push Receipt
    screen Confirm 4 KB
      tap pay -> back to Amount with paid
    screen Receipt 50 KB
    """
  expect peak_of(text) == "53: Home Amount Receipt, by send next pay"
  inclusive = text.replace("push Receipt", "replace Receipt")
  expect peak_of(inclusive) == "51: Home Receipt, by send next pay"
}

fn check_against_phone(app: App) {
  analysis = analyze(app)

  // loops.tests checks the rest.
  :bounded(peak, _) = analysis.verdict else return
  taps = labels(analysis.survey.summaries.moves, peak.route)
  var phone = Phone { stack: [app.start] }
  phone.tap_all(app, taps)
  expect phone.stack == peak.stack and phone.weight(app) == peak.kilobytes

  for other, tap_count in explore(app, app.start, app.screens.size + 1) {
    expect other.weight(app) <= peak.kilobytes
    if other.weight(app) == peak.kilobytes { expect tap_count >= taps.size }
  }
}

test "the taps build the peak on a phone, which finds no heavier stack and no shorter way" {
  shape = each(Shape.all)
  for seed in 0..5000 { check_against_phone(sample_app(shape, seed)) }
}

test "the peak agrees with a phone for any seed" (shape: Shape, seed: u32) {
  check_against_phone(sample_app(shape, seed))
}

// The same app, with a result drawn afresh for each `return`, each `back to` and each `on`.
fn respell(edit rng: random.Rng, take app: App) -> App {
  for edit screen in app.screens {
    for _, edit action in screen.taps { respell_return(edit rng, edit action) }
    var reactions = screen.handlers.values()
    screen.handlers.clear()
    for at, result in rng.sample(spellings, reactions.size) {
      respell_return(edit rng, edit reactions[at])
      screen.handlers[result] = reactions[at]
    }
  }

  app
}

fn respell_return(edit rng: random.Rng, edit action: Action) {
  if action is :return_with(_) { action = :return_with(spellings[rng.below(spellings.size)]) }
  if action is :back_to(destination, _) {
    action = :back_to(destination, spellings[rng.below(spellings.size)])
  }
}

const spellings: List<Text> = ["yes", "no", "later"]

fn check_respellings(app: App, seed: Int) {
  :bounded(peak, :sure | :unsure(:unshown_screen)) = analyze(app).verdict else return
  var rng = random.new(seed)
  for _ in 0..5 {
    meant = respell(edit rng, app)
    explored = explore(meant, meant.start, meant.screens.size + 1)
    for phone, _ in explored { expect phone.weight(meant) <= peak.kilobytes }
    expect not events_from(meant, explored).any((event, _) => event is :missed(_, _, _))
  }
}

test "with no miss or unfired `on`, a phone finds no heavier stack or miss in any respelling" {
  shape = each(Shape.all)
  for seed in 0..5000 { check_respellings(sample_app(shape, seed), seed) }
}

test "once each miss and unfired `on` is removed, only a screen that's never shown is a doubt" {
  shape = each(Shape.all)
  var unsure_count = 0
  for seed in 0..2000 {
    var app = without_misses(sample_app(shape, seed))
    :bounded(before, :unsure(:miss | :unfired_handler)) = analyze(app).verdict else continue
    unsure_count += 1
    app = without_unfired_handlers(app)
    trimmed = without_unshown_screens(app)
    expect analyze(trimmed).verdict is :bounded(after, :sure)
      and after.kilobytes == before.kilobytes
    if trimmed.screens.size < app.screens.size {
      expect analyze(app).verdict is :bounded(peak, :unsure(:unshown_screen))
        and peak.kilobytes == before.kilobytes
    }

    check_respellings(app, seed)
  }

  expect unsure_count > 500
}
