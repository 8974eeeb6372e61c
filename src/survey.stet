// What the searches for a loop, for the peak and for a miss need to know about an app.
import graph
import ./app { App, ScreenId }
import ./moves { Move }
import ./routes { Route, Routes }
import ./summaries { Summaries, summarize }

pub data Survey {
  summaries: Summaries,
  from_start: Routes,
  // Screens are in one group if pushes and replaces lead from each to the others. Going home
  // doesn't count, since it throws away whatever a loop had built.
  groups: graph.Components,
  bottoms: List<Bottom>,
}

// A screen that can be alone on the stack, and how to get there.
pub data Bottom { screen: ScreenId, route: Route }

pub fn Survey.new(app: App) -> Survey {
  found = summarize(app)
  links = graph.Graph.of(found.by_screen, (edges, summary) => {
    for action, _ in summary.onward {
      if action is :push(target) | :replace(target) { edges.add(target) }
    }
  })

  from_start = routes.shortest(app, found, app.start, _ => true)
  bottoms = find_bottoms(app, found.moves, from_start)
  Survey { summaries: found, from_start, groups: links.strongly_connected_components(), bottoms }
}

fn find_bottoms(app: App, moves: [Move], from_start: Routes) -> List<Bottom> {
  var found: List<Bottom> = [Bottom { screen: app.start, route: [] }]
  if from_start.nearest_move(moves, move => move.action is :home) is some(id) {
    route = from_start.to(moves, moves[id].screen) + [id]
    found.push(Bottom { screen: app.home, route })
  }

  found
}
