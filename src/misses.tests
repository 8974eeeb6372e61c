import ./analysis { analyze }
import ./description
import ./labels { labels }
import ./phone { Phone, ample_depth, events_from, explore }
import ./samples { Shape, sample_app }

// The reported miss as "screen misses destination, by taps".
fn miss_in(text: Str) -> Text? {
  app = description.parse(text)
  analysis = analyze(app)
  miss = try analysis.miss
  taps = labels(analysis.survey.summaries.moves, miss.steps).join(" ")
  "{app.screens[miss.screen].name} misses {app.screens[miss.destination].name}, by {taps}"
}

test "the bottom screen misses whatever it goes back to, and doesn't close the app" {
  expect miss_in("screen A 1 MB\ntap x -> back to A") == "A misses A, by x"
}

test "a screen that was replaced is no longer beneath" {
  text = "screen A 1 MB\ntap b -> push B\nscreen B 1 MB\ntap x -> back to A"
  expect miss_in(text) is none
  expect miss_in(text.replace("push", "replace")) == "B misses A, by b x"
}

test "going home clears away a screen that every route has passed" {
  text = """
    start Login
    screen Home 1 MB
      tap out -> back to Login
    screen Login 1 MB
      tap peek -> push Home
    """
  expect miss_in(text) is none
  expect miss_in(text + "\ntap enter -> home") == "Home misses Login, by enter out"
}

test "one tap may go back, and then miss by the `on` that it fires" {
  text = """
    screen Home 1 MB
      tap a -> push A
    screen A 1 MB
      tap b -> push B
      on done -> back to B
    screen B 1 MB
      tap c -> push C
    screen C 1 MB
      tap x -> back to A with done
    """
  expect miss_in(text) == "A misses B, by a b c x"
}

test "a `back to` that can't be made can't miss" {
  expect miss_in("screen A 1 MB\non never -> back to A\nscreen B 1 MB\ntap x -> back to B") is none
}

// Returns whether the app has a miss.
fn check_against_phone(app: App) -> Bool {
  events = events_from(app, explore(app, app.start, ample_depth))
  distances =
    events.filter_map((event, taps) => if event is :missed(_, _, _) { taps } else { none })
  analysis = analyze(app)
  miss = analysis.miss else {
    expect distances.is_empty()
    return false
  }

  taps = labels(analysis.survey.summaries.moves, miss.steps)
  expect taps.size == distances.min()
    and analysis.verdict is :bounded(_, :unsure(:miss)) | :unbounded(_)
  var phone = Phone { stack: [app.start] }
  phone.tap_all(app, taps[..taps.size - 1])
  expect phone.tap(app, taps[taps.size - 1]).last() is some(:missed(screen, destination, _))
    and (screen, destination) == (miss.screen, miss.destination)
  true
}

test "the taps end in the miss on a phone, which finds no nearer one, and none if there's none" {
  shape = each(Shape.tangled_going_back, Shape.layered_going_back)
  var miss_count = 0
  for seed in 0..5000 {
    if check_against_phone(sample_app(shape, seed)) { miss_count += 1 }
  }

  expect 500 < miss_count < 4500  // Both answers are well tried.
}

test "the miss agrees with a phone for any seed" (shape: Shape, seed: u32) {
  _ = check_against_phone(sample_app(shape, seed))
}
