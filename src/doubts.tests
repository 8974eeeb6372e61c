import ./analysis { analyze }
import ./description

fn doubt_in(text: Str) -> Doubt? {
  verdict = analyze(description.parse(text)).verdict
  if verdict is :bounded(_, :unsure(doubt)) { doubt } else { none }
}

test "an `on` may be fired by another `on`, with no tap of its own" {
  text = """
    screen Home 1 MB
      tap pay -> push Amount
      on paid -> home
    screen Amount 1 MB
      tap confirm -> push Pin
      on ok -> return paid
    screen Pin 1 MB
      tap enter -> return ok
    """
  expect doubt_in(text) is none
  expect doubt_in(text.replace("return paid", each("return piad", "return", "home")))
    == :unfired_handler
}

test "a result that's spelled right is still missed if the flow wasn't pushed by that screen" {
  text = """
    screen Home 1 MB
      tap pay -> push Pin
      tap send -> push Amount
      on ok -> home
    screen Amount 1 MB
      tap confirm -> push Pin
    screen Pin 1 MB
      tap enter -> return ok
    """
  expect doubt_in(text) is none
  slip = text.replace("pay -> push Pin", each("pay -> replace Pin", "pay -> push Amount"))
  expect doubt_in(slip) == :unfired_handler
}

test "an `on` doesn't fire if only it could lead to its result" {
  expect doubt_in("screen A 1 MB\non ok -> push B\nscreen B 1 MB\ntap enter -> return ok")
    == :unfired_handler
}

test "the home screen's `on` matters only if the user can get there" {
  text = "start Login\nscreen Home 1 MB\non paid -> home\nscreen Login 1 MB\n"
  expect doubt_in(text) == :unshown_screen
  expect doubt_in(text + "tap enter -> home") == :unfired_handler
}

test "a screen isn't shown just because it's home, or because unshown screens lead to it" {
  text = """
    start A
    screen A 1 MB
      %
    screen B 1 MB
      tap c -> replace C
    screen C 1 MB
      tap b -> replace B
    """
  expect doubt_in(text.replace("%", each("", "home B"))) == :unshown_screen
  way_in = each("tap b -> push B", "tap c -> replace C", "home B\ntap b -> home")
  expect doubt_in(text.replace("%", way_in)) is none
}
