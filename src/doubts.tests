import ./analysis { analyze }
import ./description

fn is_unsure(text: Str) -> Bool { analyze(description.parse(text)).verdict is :unsure(_) }

test "an `on` may be fired by another `on`, with no tap of its own" {
  text = """
    screen Home 1 MB
      tap pay -> push Amount
      on paid -> home
    screen Amount 1 MB
      tap confirm -> push Pin
      on ok -> return paid
    screen Pin 1 MB
      tap enter -> return ok
    """
  expect not is_unsure(text)
  expect is_unsure(text.replace("return paid", each("return piad", "return", "home")))
}

test "a result that's spelled right is still missed if the flow wasn't pushed by that screen" {
  text = """
    screen Home 1 MB
      tap pay -> push Pin
      on ok -> home
    screen Amount 1 MB
      tap confirm -> push Pin
    screen Pin 1 MB
      tap enter -> return ok
    """
  expect not is_unsure(text)
  expect is_unsure(
    text.replace("pay -> push Pin", each("pay -> replace Pin", "pay -> push Amount"))
  )
}

test "an `on` doesn't fire if only it could lead to its result" {
  expect is_unsure("screen A 1 MB\non ok -> push B\nscreen B 1 MB\ntap enter -> return ok")
}

test "the home screen's `on` matters only if the user can get there" {
  text = "start Login\nscreen Home 1 MB\non paid -> home\nscreen Login 1 MB\n"
  expect not is_unsure(text)
  expect is_unsure(text + "tap enter -> home")
}
