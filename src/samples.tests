// Generates apps for the tests to analyze. The same seed always gives the same app.
import random
import ./app { Action, App, Screen, ScreenId }
import ./phone { Event, ample_depth, events_from, explore }

pub type Shape = tangled | layered | tangled_going_back | layered_going_back

pub fn sample_app(shape: Shape, seed: Int) -> App {
  match shape {
    :tangled => tangled_app(seed)
    :layered => layered_app(seed)
    :tangled_going_back => going_back(tangled_app(seed), seed)
    :layered_going_back => going_back(layered_app(seed), seed)
  }
}

// The same app, with about a third of its returns turned into `back to`s.
pub fn going_back(take app: App, seed: Int) -> App {
  var rng = random.new(seed + 1), openers = List.filled(app.screens.size, List<ScreenId>())
  for id, screen in app.screens {
    for action in screen.taps.values() + screen.handlers.values() {
      if action is :push(target) | :replace(target) { openers[target].push(id) }
    }
  }

  for id, edit screen in app.screens {
    for _, edit action in screen.taps { action = maybe_back_to(edit rng, openers, id, action) }
    for _, edit action in screen.handlers { action = maybe_back_to(edit rng, openers, id, action) }
  }

  app
}

// Mostly names a screen that leads to this one, or nearly every `back to` would miss.
fn maybe_back_to(
  edit rng: random.Rng,
  openers: [List<ScreenId>],
  from: ScreenId,
  action: Action,
) -> Action {
  :return_with(result) = action else return action
  if rng.below(3) > 0 { return action }
  if rng.below(6) == 0 { return :back_to(rng.below(openers.size), result) }
  var destination = from
  for _ in 0..rng.between(1, 3) {
    destination = rng.choice(openers[destination]) else destination
  }

  :back_to(destination, result)
}

// An app of up to five screens. Most pushes lead to a later screen, or nearly every app would loop.
fn tangled_app(seed: Int) -> App {
  var rng = random.new(seed), screens = List<Screen>()
  count = 1 + rng.below(5)
  for id in 0..count {
    var screen = Screen { name: "S{id}", cost: 1 + rng.below(4) }
    for n in 0..rng.below(4) { screen.taps["t{n}"] = random_action(edit rng, id, count) }
    for result in ["yes", "no"] {
      if rng.below(3) > 0 { screen.handlers[result] = random_action(edit rng, id, count) }
    }

    screens.push(screen)
  }

  home = if rng.below(2) == 0 { 0 } else { rng.below(count) }
  App { screens, start: if rng.below(4) > 0 { 0 } else { rng.below(count) }, home }
}

fn random_action(edit rng: random.Rng, from: Int, count: Int) -> Action {
  match rng.below(16) {
    0..=5 if from + 1 < count => :push(from + 1 + rng.below(count - from - 1))
    6 => :push(rng.below(count))
    7..=9 => :replace(rng.below(count))
    10 => :home
    else => :return_with(["yes", "yes", "no", "no", ""][rng.below(5)])
  }
}

const page_count = 4
const dialog_count = 5

// Pages that open dialogs and act on their results. A tangled app seldom has a long move, or two
// ways to one place, so it can't tell whether a search finds the fewest taps. These often have
// both.
fn layered_app(seed: Int) -> App {
  var rng = random.new(seed), screens = List<Screen>()
  for id in 0..page_count + dialog_count {
    var screen = Screen { name: "S{id}", cost: 1 + rng.below(3) }
    for n in 0..1 + rng.below(3) {
      screen.taps["t{n}"] = if id >= page_count {
        dialog_action(edit rng, id)
      } else if rng.below(2) == 0 {
        :push(page_count + rng.below(dialog_count))
      } else {
        page_action(edit rng, id)
      }
    }

    for result in results {
      if rng.below(4) == 0 { continue }
      screen.handlers[result] = if id >= page_count {
        dialog_action(edit rng, id)
      } else {
        page_action(edit rng, id)
      }
    }

    screens.push(screen)
  }

  App { screens, start: 0, home: rng.below(page_count) }
}

const results: List<Text> = ["yes", "no", "later"]

fn page_action(edit rng: random.Rng, from: Int) -> Action {
  match rng.below(12) {
    0..=5 if from + 1 < page_count => :push(rng.between(from + 1, page_count - 1))
    6 => :push(rng.below(page_count))
    7..=8 => :replace(rng.between(from, page_count - 1))
    9 => :home
    else => :push(page_count + rng.below(dialog_count))
  }
}

// A dialog only leads to later ones, so it's never part of a loop.
fn dialog_action(edit rng: random.Rng, from: Int) -> Action {
  last = page_count + dialog_count - 1
  match rng.below(6) {
    0..=1 if from < last => :push(rng.between(from + 1, last))
    2..=3 if from < last => :replace(rng.between(from + 1, min(from + 2, last)))
    else => :return_with(results[rng.below(results.size)])
  }
}

// An app of 60 screens in shuffled order, with costs up to the limit. Its screens mostly lead to
// the next few, so its flows nest deeply.
pub fn large_app(seed: Int) -> App {
  var rng = random.new(seed), ids = List<ScreenId>.filled_by(60, id => id)
  rng.shuffle(edit ids)
  var screens = List.filled_by(ids.size, id => {
    Screen { name: "S{id}", cost: rng.between(1, 1_000_000_000) }
  })

  for rank, id in ids {
    for n in 0..rng.between(1, 3) {
      screens[id].taps["t{n}"] = nearby_action(edit rng, ids, rank)
    }

    for result in results {
      screens[id].handlers[result] = nearby_action(edit rng, ids, rank)
    }
  }

  App { screens, start: ids[rng.below(10)], home: ids[rng.below(10)] }
}

fn nearby_action(edit rng: random.Rng, ids: [ScreenId], rank: Int) -> Action {
  later = ids.get(rank + rng.between(1, 6))
  earlier = ids[max(rank - rng.below(4), 0)]
  match (rng.below(100), later) {
    (0..=39, some(target)) => :push(target)
    (40..=59, some(target)) => :replace(target)
    (60..=61, _) => :replace(earlier)
    (62..=64, _) => :home
    else => :return_with(results[rng.below(results.size)])
  }
}

// The same app, without all that a phone finds to doubt. It passes unless it has a growing loop.
pub fn without_doubts(take app: App) -> App {
  without_unshown_screens(without_unfired_handlers(without_misses(app)))
}

// The same app, without each `back to` that a phone can make miss.
pub fn without_misses(take app: App) -> App {
  events = events_from(app, explore(app, app.start, ample_depth))
  for id, edit screen in app.screens {
    screen.taps.retain((_, action) => not can_miss(events, id, action))
    screen.handlers.retain((_, action) => not can_miss(events, id, action))
  }

  app
}

fn can_miss(events: Map<Event, Int>, screen: Int, action: Action) -> Bool {
  action is :back_to(destination, result) and events.has(:missed(screen, destination, result))
}

// The same app, without each `on` that a phone can't fire.
pub fn without_unfired_handlers(take app: App) -> App {
  events = events_from(app, explore(app, app.start, ample_depth))
  for id, edit screen in app.screens {
    screen.handlers.retain((result, _) => events.has(:received(id, result)))
  }

  app
}

// The same app, with only the screens that a phone can show. None of those may name another, so
// remove misses and unfired `on`s first.
pub fn without_unshown_screens(app: App) -> App {
  tops = explore(app, app.start, ample_depth).filter_map((phone, _) => phone.stack.last())
  kept = Set.of(tops).keys().sorted()
  var screens: List<Screen> = kept.map(id => copy app.screens[id])
  for edit screen in screens {
    for _, edit action in screen.taps { action = renumber_action(kept, action) }
    for _, edit action in screen.handlers { action = renumber_action(kept, action) }
  }

  // If home is never shown, nothing goes there, and any screen will do.
  App { screens, start: renumber(kept, app.start), home: kept.find(app.home) else 0 }
}

fn renumber_action(kept: [Int], action: Action) -> Action {
  match action {
    :push(target) => :push(renumber(kept, target))
    :replace(target) => :replace(renumber(kept, target))
    :back_to(destination, result) => :back_to(renumber(kept, destination), result)
    :return_with(_) | :home => action
  }
}

fn renumber(kept: [Int], screen: ScreenId) -> ScreenId {
  kept.find(screen) else panic("a shown screen only names shown ones")
}
