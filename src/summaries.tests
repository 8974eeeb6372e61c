import ./description
import ./labels { labels }
import ./phone { Phone, ample_depth, explore, ways_back }
import ./samples { Shape, sample_app }

// The results that the first screen's flow can return, each with its taps.
fn ways_to_return(text: Str) -> List<Text> {
  summaries = summarize(description.parse(text))
  summaries.by_screen[0].returns.map(
    (result, id) => "{result}: {labels(summaries.moves, [id]).join(" ")}"
  )
}

test "a flow returns through the screens that replace it and the flows that it opens" {
  text = """
    screen Amount 1 MB
      tap cancel -> return canceled
      tap next -> replace Confirm
    screen Confirm 1 MB
      tap pay -> push Pin
      on ok -> return paid
      on locked -> return failed
    screen Pin 1 MB
      tap enter -> return ok
    """
  expect ways_to_return(text) == ["canceled: cancel", "paid: next pay enter"]
}

test "a result goes to the screen directly beneath, and no further" {
  text = """
    screen A 1 MB
      tap b -> push B
      on done -> return done
    screen B 1 MB
      tap c -> push C
    screen C 1 MB
      tap finish -> return done
    """
  expect ways_to_return(text).is_empty()
}

test "a flow that only waits for itself never returns" {
  expect ways_to_return("screen A 1 MB\ntap again -> push A\non done -> return done").is_empty()
}

fn check_against_phone(app: App) {
  summaries = summarize(app)
  for screen, summary in summaries.by_screen {
    for result, id in summary.returns {
      taps = labels(summaries.moves, [id])
      var phone = Phone { stack: [screen] }
      phone.tap_all(app, taps)
      expect phone == Phone { stack: [], result }
      expect taps.size == summaries.moves[id].tap_count
    }

    on_phone = ways_back(app, screen)
    expect summary.goes_back.size == on_phone.size
    for (destination, result), id in summary.goes_back {
      expect on_phone.get((destination, result)) == summaries.moves[id].tap_count
    }

    for phone, tap_count in explore(app, screen, ample_depth) {
      if phone.result is some(result) and not phone.went_home {
        expect summary.returns.get(result) is some(id)
          and summaries.moves[id].tap_count <= tap_count
      }
    }
  }
}

test "every summarized way out happens on a phone, and a phone finds no other or shorter one" {
  shape = each(Shape.all)
  for seed in 0..1000 { check_against_phone(sample_app(shape, seed)) }
}
