// Finds the heaviest stack of an app that has no growing loop.
import ./app { App, ScreenId }
import ./moves { Move, count_taps, route_taps }
import ./navigation { after_taps, weight }
import ./replay { all_justified }
import ./routes { Route }
import ./survey { Survey }

pub data Peak {
  kilobytes: Int,
  stack: List<ScreenId>,  // bottom first
  route: Route,           // from launch
}

// For each screen, the most memory that can be beneath it, or none if it's never shown.
//
// With no growing loop, only replaces link the screens of a group, so they share one answer. Every
// other link leads to a group with a lower number, so one pass downward finds the longest paths.
pub fn most_beneath(app: App, survey: Survey) -> List<Int?> {
  groups = survey.groups
  var by_group = List.filled(groups.count, 0)
  var by_screen = List<Int?>.filled(app.screens.size, none)
  for group in reverse 0..groups.count {
    for screen in groups.members(group) {
      if not survey.from_start.reaches(screen) { continue }
      by_screen[screen] = by_group[group]
      for action, id in survey.summaries.by_screen[screen].onward {
        (:push(target) | :replace(target)) = action else continue
        beneath = by_group[group] + weight_kept(app, survey.summaries.moves[id])
        by_group[groups.labels[target]] = max(by_group[groups.labels[target]], beneath)
      }
    }
  }

  by_screen
}

// What a move adds beneath the screen that it opens.
fn weight_kept(app: App, move: Move) -> Int {
  if move.action is :push(_) { app.screens[move.screen].cost } else { 0 }
}

// The peak's taps produce its stack from launch, and that stack weighs what the peak says.
pub spec fn is_produced(app: App, moves: [Move], peak: Peak) -> Bool {
  not peak.stack.is_empty()
    and after_taps(app, [app.start], route_taps(moves, peak.route)) == peak.stack
    and peak.kilobytes == weight(app, peak.stack)
}

pub fn find(app: App, survey: Survey, beneath: [Int?]) -> Peak {
  proved require all_justified(app, survey.summaries.moves)
  claim is_produced(app, survey.summaries.moves, result)

  route = heaviest_route(app, survey, beneath)
  stack = replay.follow(app, survey.summaries.moves, app.start, route)
  proof replay.route_works(app, survey.summaries.moves, app.start, route, [])
  Peak { kilobytes: app.weigh(stack), stack, route }
}

// Of the stacks that are equally heavy, picks the one that's the fewest taps from launch.
fn heaviest_route(app: App, survey: Survey, beneath: [Int?]) -> Route {
  moves = survey.summaries.moves
  totals = List<Int?>.filled_by(beneath.size, id => beneath[id].map(b => b + app.screens[id].cost))
  kilobytes = totals.filter_map(total => total).max() else panic("the first screen is shown")

  var candidates = List<Route>()
  for bottom in survey.bottoms {
    if beneath[bottom.screen] != 0 { continue }
    climbs = routes.shortest(app, survey.summaries, bottom.screen, move => {
      keeps_up(app, beneath, move)
    })

    var tops = List<ScreenId>()
    for screen, total in totals {
      if total == kilobytes and climbs.reaches(screen) { tops.push(screen) }
    }

    top = tops.min_by(screen => climbs.tap_count(screen)) else continue
    candidates.push(bottom.route + climbs.to(moves, top))
  }

  candidates.min_by(route => count_taps(moves, route))
    else panic("the heaviest stack is built on some bottom screen")
}

// Whether a move, made with the most beneath its screen, leaves the most beneath the next one. The
// heaviest stack is built from these moves alone.
fn keeps_up(app: App, beneath: [Int?], move: Move) -> Bool {
  (:push(target) | :replace(target)) = move.action else return false
  beneath[move.screen] is some(most) and beneath[target] == most + weight_kept(app, move)
}
