// What the searches for a loop and for the peak both need to know about an app.
import graph
import ./app { App }
import ./routes { Routes }
import ./summaries { Summaries, summarize }

pub data Survey {
  summaries: Summaries,
  from_start: Routes,
  // Screens are in one group if pushes and replaces lead from each to the others. Going home
  // doesn't count, since it throws away whatever a loop had built.
  groups: graph.Components,
}

pub fn Survey.new(app: App) -> Survey {
  found = summarize(app)
  links = graph.Graph.of(found.by_screen, (edges, summary) => {
    for action, _ in summary.onward {
      if action is :push(target) | :replace(target) { edges.add(target) }
    }
  })

  from_start = routes.shortest(app, found, app.start, _ => true)
  Survey { summaries: found, from_start, groups: links.strongly_connected_components() }
}
