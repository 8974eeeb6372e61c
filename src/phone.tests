// A slow and obvious model for the tests: a phone that keeps a real stack, and a search that lists
// stacks one by one. It's written from the spec, and calls nothing of the analysis.
import random
import ./app { Action, App, Screen, ScreenId }

// `result` is what the bottom screen returned, once the stack is empty.
pub data Phone { stack: List<Int>, result: Text? = none, went_home: Bool = false }

// What can happen during a tap.
pub type Event =
  | pushed(from: Int, target: Int)
  | received(screen: Int, result: Text)
  | missed(screen: Int, name: Int, result: Text)

pub fn Phone.tap(edit self, app: App, label: Str) -> List<Event> {
  var events = List<Event>()
  top = @stack.last() else panic("the app has closed")
  var action = app.screens[top].taps.get(label) else panic("the screen has no such tap")
  while action is :back(result) | :back_to(_, result) {
    leaving = @stack.pop() else panic("some screen is acting")
    if action is :back_to(name, _) {
      if not @stack.has(name) {
        @stack.push(leaving)
        events.push(:missed(leaving, name, result))
        return events
      }

      while @stack.last() != name { _ = @stack.pop() }
    }

    revealed = @stack.last() else {
      @result = result
      return events
    }

    events.push(:received(revealed, result))
    action = app.screens[revealed].handlers.get(result) else return events
  }

  match action {
    :push(screen) => {
      events.push(:pushed(@stack[@stack.size - 1], screen))
      @stack.push(screen)
    }
    :replace(screen) => @stack[@stack.size - 1] = screen
    :home => {
      @stack = [app.home]
      @went_home = true
    }
    :back(_) | :back_to(_, _) => panic("the loop took every way back")
  }

  events
}

pub fn Phone.tap_all(edit self, app: App, labels: [Text]) {
  for label in labels { _ = @tap(app, label) }
}

pub fn Phone.weight(self, app: App) -> Int { @stack.sum(screen => app.screens[screen].cost) }

// Every state that taps can lead to with at most `max_depth` screens, and the fewest taps to it.
pub fn explore(app: App, start: Int, max_depth: Int) -> Map<Phone, Int> {
  var taps_to = Map.of_pairs([(Phone { stack: [start] }, 0)])
  var order: List<Phone> = [Phone { stack: [start] }], done = 0
  while done < order.size {
    phone = copy order[done]
    done += 1
    top = phone.stack.last() else continue
    for label, _ in app.screens[top].taps {
      var next = copy phone
      _ = next.tap(app, label)
      if next.stack.size > max_depth or taps_to.has(next) { continue }
      taps_to[next] = taps_to[phone] + 1
      order.push(next)
    }
  }

  taps_to
}

// All that can happen on one more tap in the explored states, and the fewest taps to make it
// happen.
pub fn events_from(app: App, explored: Map<Phone, Int>) -> Map<Event, Int> {
  var taps_to = Map<Event, Int>()
  for phone, tap_count in explored {
    top = phone.stack.last() else continue
    for label, _ in app.screens[top].taps {
      var next = copy phone
      for event in next.tap(app, label) {
        if taps_to.get(event) is some(fewest) and fewest <= tap_count + 1 { continue }
        taps_to[event] = tap_count + 1
      }
    }
  }

  taps_to
}

// Each `back to` that misses in the flow which starts at a screen, if nothing is beneath that flow,
// with the fewest taps to it.
pub fn ways_back(app: App, screen: Int) -> Map<(Int, Text), Int> {
  var explored = explore(app, screen, ample_depth), taps_to = Map<(Int, Text), Int>()
  explored.retain((phone, _) => not phone.went_home)
  for event, tap_count in events_from(app, explored) {
    :missed(_, name, result) = event else continue
    edit fewest = taps_to.get_or_insert((name, result), tap_count)
    fewest = min(fewest, tap_count)
  }

  taps_to
}

// Exploring this deep finds all that the tests' sample apps can do. It can take more than an app's
// screens, since a flow that opens itself may return a result only by passing it down several
// copies.
pub const ample_depth = 9

pub type Shape = tangled | layered | tangled_going_back | layered_going_back

pub fn sample_app(shape: Shape, seed: Int) -> App {
  match shape {
    :tangled => tangled_app(seed)
    :layered => layered_app(seed)
    :tangled_going_back => going_back(tangled_app(seed), seed)
    :layered_going_back => going_back(layered_app(seed), seed)
  }
}

// The same app, with about a third of its returns turned into `back to`s.
pub fn going_back(take app: App, seed: Int) -> App {
  var rng = random.new(seed + 1), openers = List.filled(app.screens.size, List<ScreenId>())
  for id, screen in app.screens {
    for action in screen.taps.values() + screen.handlers.values() {
      if action is :push(target) | :replace(target) { openers[target].push(id) }
    }
  }

  for id, edit screen in app.screens {
    for _, edit action in screen.taps { action = maybe_back_to(edit rng, openers, id, action) }
    for _, edit action in screen.handlers { action = maybe_back_to(edit rng, openers, id, action) }
  }

  app
}

// Mostly names a screen that leads to this one, or nearly every `back to` would miss.
fn maybe_back_to(
  edit rng: random.Rng,
  openers: [List<ScreenId>],
  from: ScreenId,
  action: Action,
) -> Action {
  :back(result) = action else return action
  if rng.below(3) > 0 { return action }
  if rng.below(6) == 0 { return :back_to(rng.below(openers.size), result) }
  var name = from
  for _ in 0..rng.between(1, 3) { name = rng.choice(openers[name]) else name }
  :back_to(name, result)
}

// An app of up to five screens. Most pushes lead to a later screen, or nearly every app would loop.
fn tangled_app(seed: Int) -> App {
  var rng = random.new(seed), screens = List<Screen>()
  count = 1 + rng.below(5)
  for id in 0..count {
    var screen = Screen { name: "S{id}", cost: 1 + rng.below(4) }
    for n in 0..rng.below(4) { screen.taps["t{n}"] = random_action(edit rng, id, count) }
    for result in ["yes", "no"] {
      if rng.below(3) > 0 { screen.handlers[result] = random_action(edit rng, id, count) }
    }

    screens.push(screen)
  }

  home = if rng.below(2) == 0 { 0 } else { rng.below(count) }
  App { screens, start: if rng.below(4) > 0 { 0 } else { rng.below(count) }, home }
}

fn random_action(edit rng: random.Rng, from: Int, count: Int) -> Action {
  match rng.below(16) {
    0..=5 if from + 1 < count => :push(from + 1 + rng.below(count - from - 1))
    6 => :push(rng.below(count))
    7..=9 => :replace(rng.below(count))
    10 => :home
    else => :back(["yes", "yes", "no", "no", ""][rng.below(5)])
  }
}

const page_count = 4
const dialog_count = 5

// Pages that open dialogs and act on their results. A tangled app seldom has a long move, or two
// ways to one place, so it can't tell whether a search finds the fewest taps. These often have
// both.
fn layered_app(seed: Int) -> App {
  var rng = random.new(seed), screens = List<Screen>()
  for id in 0..page_count + dialog_count {
    var screen = Screen { name: "S{id}", cost: 1 + rng.below(3) }
    for n in 0..1 + rng.below(3) {
      screen.taps["t{n}"] = if id >= page_count {
        dialog_action(edit rng, id)
      } else if rng.below(2) == 0 {
        :push(page_count + rng.below(dialog_count))
      } else {
        page_action(edit rng, id)
      }
    }

    for result in results {
      if rng.below(4) == 0 { continue }
      screen.handlers[result] = if id >= page_count {
        dialog_action(edit rng, id)
      } else {
        page_action(edit rng, id)
      }
    }

    screens.push(screen)
  }

  App { screens, start: 0, home: rng.below(page_count) }
}

const results: List<Text> = ["yes", "no", "later"]

fn page_action(edit rng: random.Rng, from: Int) -> Action {
  match rng.below(12) {
    0..=5 if from + 1 < page_count => :push(rng.between(from + 1, page_count - 1))
    6 => :push(rng.below(page_count))
    7..=8 => :replace(rng.between(from, page_count - 1))
    9 => :home
    else => :push(page_count + rng.below(dialog_count))
  }
}

// A dialog only leads to later ones, so it's never part of a loop.
fn dialog_action(edit rng: random.Rng, from: Int) -> Action {
  last = page_count + dialog_count - 1
  match rng.below(6) {
    0..=1 if from < last => :push(rng.between(from + 1, last))
    2..=3 if from < last => :replace(rng.between(from + 1, min(from + 2, last)))
    else => :back(results[rng.below(results.size)])
  }
}

// An app of 60 screens in shuffled order, with costs up to the limit. Its screens mostly lead to
// the next few, so its flows nest deeply.
pub fn large_app(seed: Int) -> App {
  var rng = random.new(seed), ids = List<ScreenId>.filled_by(60, id => id)
  rng.shuffle(edit ids)
  var screens = List.filled_by(ids.size, id => {
    Screen { name: "S{id}", cost: rng.between(1, 1_000_000_000) }
  })

  for rank, id in ids {
    for n in 0..rng.between(1, 3) {
      screens[id].taps["t{n}"] = nearby_action(edit rng, ids, rank)
    }

    for result in results {
      screens[id].handlers[result] = nearby_action(edit rng, ids, rank)
    }
  }

  App { screens, start: ids[rng.below(10)], home: ids[rng.below(10)] }
}

fn nearby_action(edit rng: random.Rng, ids: [ScreenId], rank: Int) -> Action {
  later = ids.get(rank + rng.between(1, 6))
  earlier = ids[max(rank - rng.below(4), 0)]
  match (rng.below(100), later) {
    (0..=39, some(target)) => :push(target)
    (40..=59, some(target)) => :replace(target)
    (60..=61, _) => :replace(earlier)
    (62..=64, _) => :home
    else => :back(results[rng.below(results.size)])
  }
}
