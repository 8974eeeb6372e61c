// Apps that exit with 3, because a result never arrives, going back can miss or a screen is never
// shown.
import server/scenarios { CommandResult }
import ../main { pay_again, run }

with scenarios

test "a leak that's hidden by a misspelled result doesn't pass" {
  stdout = """
    Unsure: the stack holds at most 20.8 MB as written, but a result never arrives.

    Heaviest stack, bottom first:
      Home     14 MB
      Amount    6 MB
      Pin     0.8 MB

    Taps from launch:
      1. On Home, tap Send money
      2. On Amount, tap Pay

    How each nested flow can return:
      Amount never returns
      Pin returns OK

    Not counted:
      Amount never receives ok
      Receipt is never shown

    """
  slip = pay_again.replace("return ok", "return OK")
  expect run("slip.nav", files: [("slip.nav", slip)]) == CommandResult { exit_code: 3, stdout }
}

test "the first line is the same if several results never arrive" {
  input = """
    screen Home 10 MB
      tap Sign in -> push Otp
      tap Send -> push Amount
      on ok -> home
    screen Otp 2 MB
      tap Enter -> return ok
    screen Amount 6 MB
      tap Pay -> push Pin
      on ok -> push Amount
      on wrong -> home
    screen Pin 1 MB
      tap Enter -> return \u{43e}k
      tap Miss -> return wrnog
    """
  stdout = """
    Unsure: the stack holds at most 17 MB as written, but a result never arrives.

    Heaviest stack, bottom first:
      Home    10 MB
      Amount   6 MB
      Pin      1 MB

    Taps from launch:
      1. On Home, tap Send
      2. On Amount, tap Pay

    How each nested flow can return:
      Otp returns ok
      Amount never returns
      Pin returns wrnog, \u{43e}k

    Not counted:
      Amount never receives ok
      Amount never receives wrong

    """
  expect run(input: input) == CommandResult { exit_code: 3, stdout }
}

test "a half-written description gets an answer, but doesn't pass" {
  input = """
    screen Home 10 MB
      on paid -> home
    """
  stdout = """
    Unsure: the stack holds at most 10 MB as written, but a result never arrives.

    Heaviest stack, bottom first:
      Home  10 MB

    Taps from launch:
      (none)

    Not counted:
      Home never receives paid

    """
  expect run(input: input) == CommandResult { exit_code: 3, stdout }
}

test "what a misspelled result leaves out is listed" {
  input = """
    screen Home 1 MB
      tap Pay -> push Pin
      on okay -> push Receipt
      on canceled -> home
    screen Pin 1 MB
      tap Enter -> return ok
      tap Back -> return canceled
    screen Receipt 9 MB
    """
  (_, unused) = run("-", input: input).stdout.cut_text("Not counted:\n")
  expect unused == "  Home never receives okay\n  Receipt is never shown\n"
}

test "the screens that `back to` passes get no result" {
  input = """
    screen Home 10 MB
      tap Send -> push Amount
    screen Amount 6 MB
      tap Pay -> push Pin
      on paid -> push Offer
    screen Pin 1 MB
      tap Change amount -> back to Amount
      tap Enter -> back to Home with paid
      tap Cancel -> return
    screen Offer 40 MB
    """
  stdout = """
    Unsure: the stack holds at most 17 MB as written, but a result never arrives.

    Heaviest stack, bottom first:
      Home    10 MB
      Amount   6 MB
      Pin      1 MB

    Taps from launch:
      1. On Home, tap Send
      2. On Amount, tap Pay

    How each nested flow can return:
      Amount goes back to Home with paid
      Pin returns (no result)
      Pin goes back to Home with paid
      Pin goes back to Amount

    Not counted:
      Amount never receives paid
      Offer is never shown

    """
  expect run(input: input) == CommandResult { exit_code: 3, stdout }
}

test "a `back to` that can miss doesn't pass, and gets its taps" {
  input = """
    screen Home 14 MB
      tap Contacts -> push Chat
      tap History -> push History
    screen Chat 9 MB
      tap A payment -> push Detail
    screen History 18 MB
      tap A payment -> push Detail
    screen Detail 7 MB
      tap Payee -> back to Chat
    """
  stdout = """
    Unsure: the stack holds at most 39 MB as written, but going back can miss its screen.

    Heaviest stack, bottom first:
      Home     14 MB
      History  18 MB
      Detail    7 MB

    Taps from launch:
      1. On Home, tap History
      2. On History, tap A payment

    Detail misses Chat after these taps from launch:
      1. On Home, tap History
      2. On History, tap A payment
      3. On Detail, tap Payee

    How each nested flow can return:
      Chat never returns
      History goes back to Chat
      Detail goes back to Chat

    Not counted:
      Detail can miss Chat

    """
  expect run(input: input) == CommandResult { exit_code: 3, stdout }
}

test "an `on` can miss, and that leads the report even if a result never arrives" {
  input = """
    start Login
    home Home
    screen Login 5 MB
      tap Send code -> replace Otp
      on verified -> home
    screen Otp 2 MB
      tap Enter -> push Check
      on ok -> back to Login with verified
      on late -> back to Home
    screen Check 1 MB
      tap Done -> return ok
    screen Home 14 MB
    """
  stdout = """
    Unsure: the stack holds at most 5 MB as written, but going back can miss its screen.

    Heaviest stack, bottom first:
      Login  5 MB

    Taps from launch:
      (none)

    Otp misses Login after these taps from launch:
      1. On Login, tap Send code
      2. On Otp, tap Enter
      3. On Check, tap Done

    How each nested flow can return:
      Check returns ok

    Not counted:
      Login never receives verified
      Otp never receives late
      Otp can miss Login
      Home is never shown

    """
  expect run(input: input) == CommandResult { exit_code: 3, stdout }
}

test "an unshown screen causes doubt, but not its `on` or a result that nothing waits for" {
  input = """
    screen Home 10 MB
      tap Selfie -> push Camera
    screen Camera 55 MB
      tap Take -> return photo
    screen Old 4 MB
      on photo -> push Old
    """
  stdout = """
    Unsure: the stack holds at most 65 MB as written, but a screen is never shown.

    Heaviest stack, bottom first:
      Home    10 MB
      Camera  55 MB

    Taps from launch:
      1. On Home, tap Selfie

    How each nested flow can return:
      Camera returns photo

    Not counted:
      Old is never shown

    """
  expect run(input: input) == CommandResult { exit_code: 3, stdout }
  expect run(input: input.cut_text("screen Old").0).exit_code == 0
}

test "a loop that's hidden by `return home` for `home` doesn't pass" {
  input = """
    start Login
    screen Home 90 MB
      tap Again -> push Home
    screen Login 3 MB
      tap Done -> return home
    """
  stdout = """
    Unsure: the stack holds at most 3 MB as written, but a screen is never shown.

    Heaviest stack, bottom first:
      Login  3 MB

    Taps from launch:
      (none)

    Not counted:
      Home is never shown

    """
  expect run(input: input) == CommandResult { exit_code: 3, stdout }
}
