// A slow and obvious model for the tests: a phone that keeps a real stack, and a search that lists
// stacks one by one. It's written from the spec, and calls nothing of the analysis.
import ./app { App }

// `result` is what the bottom screen returned, once the stack is empty.
pub data Phone { stack: List<Int>, result: Text? = none, went_home: Bool = false }

// What can happen during a tap.
pub type Event =
  | pushed(from: Int, target: Int)
  | received(screen: Int, result: Text)
  | missed(screen: Int, destination: Int, result: Text)

pub fn Phone.tap(edit self, app: App, label: Str) -> List<Event> {
  var events = List<Event>()
  top = @stack.last() else panic("the app has closed")
  var action = app.screens[top].taps.get(label) else panic("the screen has no such tap")
  while action is :return_with(result) | :back_to(_, result) {
    leaving = @stack.pop() else panic("some screen is acting")
    if action is :back_to(destination, _) {
      if not @stack.has(destination) {
        @stack.push(leaving)
        events.push(:missed(leaving, destination, result))
        return events
      }

      while @stack.last() != destination { _ = @stack.pop() }
    }

    revealed = @stack.last() else {
      @result = result
      return events
    }

    events.push(:received(revealed, result))
    action = app.screens[revealed].handlers.get(result) else return events
  }

  match action {
    :push(screen) => {
      events.push(:pushed(@stack[@stack.size - 1], screen))
      @stack.push(screen)
    }
    :replace(screen) => @stack[@stack.size - 1] = screen
    :home => {
      @stack = [app.home]
      @went_home = true
    }
    :return_with(_) | :back_to(_, _) => panic("the loop took every way back")
  }

  events
}

pub fn Phone.tap_all(edit self, app: App, labels: [Text]) {
  for label in labels { _ = @tap(app, label) }
}

pub fn Phone.weight(self, app: App) -> Int { @stack.sum(screen => app.screens[screen].cost) }

// Every state that taps can lead to with at most `max_depth` screens, and the fewest taps to it.
pub fn explore(app: App, start: Int, max_depth: Int) -> Map<Phone, Int> {
  var taps_to = Map.of_pairs([(Phone { stack: [start] }, 0)])
  var order: List<Phone> = [Phone { stack: [start] }], done = 0
  while done < order.size {
    phone = copy order[done]
    done += 1
    top = phone.stack.last() else continue
    for label, _ in app.screens[top].taps {
      var next = copy phone
      _ = next.tap(app, label)
      if next.stack.size > max_depth or taps_to.has(next) { continue }
      taps_to[next] = taps_to[phone] + 1
      order.push(next)
    }
  }

  taps_to
}

// All that can happen on one more tap in the explored states, and the fewest taps to make it
// happen.
pub fn events_from(app: App, explored: Map<Phone, Int>) -> Map<Event, Int> {
  var taps_to = Map<Event, Int>()
  for phone, tap_count in explored {
    top = phone.stack.last() else continue
    for label, _ in app.screens[top].taps {
      var next = copy phone
      for event in next.tap(app, label) {
        if taps_to.get(event) is some(fewest) and fewest <= tap_count + 1 { continue }
        taps_to[event] = tap_count + 1
      }
    }
  }

  taps_to
}

// Each `back to` that misses in the flow which starts at a screen, if nothing is beneath that flow,
// with the fewest taps to it.
pub fn ways_back(app: App, screen: Int) -> Map<(Int, Text), Int> {
  var explored = explore(app, screen, ample_depth), taps_to = Map<(Int, Text), Int>()
  explored.retain((phone, _) => not phone.went_home)
  for event, tap_count in events_from(app, explored) {
    :missed(_, destination, result) = event else continue
    edit fewest = taps_to.get_or_insert((destination, result), tap_count)
    fewest = min(fewest, tap_count)
  }

  taps_to
}

// Exploring this deep finds all that the tests' sample apps can do. It can take more than an app's
// screens, since a flow that opens itself may return a result only by passing it down several
// copies.
pub const ample_depth = 9
