// Apps with a growing loop, which exit with 1 whatever else is wrong.
import server/scenarios { CommandResult }
import ../main { pay_again, run }

with scenarios

test "an unbounded app gets a loop, and exits with 1" {
  stdout = """
    Unbounded: a loop adds 9.5 MB each time it's repeated.

    Taps from launch:
      1. On Home, tap Send money
      2. On Amount, tap Pay
      3. On Pin, tap Enter

    Then repeat:
      1. On Receipt, tap Pay again
      2. On Amount, tap Pay
      3. On Pin, tap Enter

    Left beneath Receipt each time:
      Receipt  9.5 MB

    How each nested flow can return:
      Amount never returns
      Pin returns ok

    """
  expect run("pay-again.nav", files: [("pay-again.nav", pay_again)])
    == CommandResult { exit_code: 1, stdout }
}

test "a loop may go back, and grow from the screen that it reveals" {
  input = """
    screen Home 10 MB
      tap Send -> push Amount
    screen Amount 6 MB
      tap Next -> push Confirm
      on again -> push Amount
    screen Confirm 8 MB
      tap Pay -> push Receipt
    screen Receipt 9.5 MB
      tap Pay again -> back to Amount with again
    """
  stdout = """
    Unbounded: a loop adds 6 MB each time it's repeated.

    Taps from launch:
      1. On Home, tap Send

    Then repeat:
      1. On Amount, tap Next
      2. On Confirm, tap Pay
      3. On Receipt, tap Pay again

    Left beneath Amount each time:
      Amount  6 MB

    How each nested flow can return:
      Amount never returns
      Confirm goes back to Amount with again
      Receipt goes back to Amount with again

    """
  expect run(input: input) == CommandResult { exit_code: 1, stdout }
}

test "a growing loop is reported even if a result never arrives" {
  input = """
    screen Home 10 MB
      tap Help -> push Help
      on paid -> home
    screen Help 3 MB
      tap Related -> push Help
    """
  stdout = """
    Unbounded: a loop adds 3 MB each time it's repeated.

    Taps from launch:
      1. On Home, tap Help

    Then repeat:
      1. On Help, tap Related

    Left beneath Help each time:
      Help  3 MB

    How each nested flow can return:
      Help never returns

    Not counted:
      Home never receives paid

    """
  expect run(input: input) == CommandResult { exit_code: 1, stdout }
}

test "a growing loop is reported with a miss, and a screen never counts as its own NAME" {
  input = """
    screen Home 10 MB
      tap Offers -> push Offer
    screen Offer 19 MB
      tap Similar -> push Offer
      tap Previous -> back to Offer
    """
  stdout = """
    Unbounded: a loop adds 19 MB each time it's repeated.

    Taps from launch:
      1. On Home, tap Offers

    Then repeat:
      1. On Offer, tap Similar

    Left beneath Offer each time:
      Offer  19 MB

    Offer misses Offer after these taps from launch:
      1. On Home, tap Offers
      2. On Offer, tap Previous

    How each nested flow can return:
      Offer goes back to Offer

    Not counted:
      Offer can miss Offer

    """
  expect run(input: input) == CommandResult { exit_code: 1, stdout }
}

test "the nearer of two loops is given, and a screen that's never shown is still listed" {
  input = """
    screen Home 10 MB
      tap Offers -> push Offers
      tap Help -> push Help
    screen Offers 5 MB
      tap Open -> push Offer
    screen Offer 19 MB
      tap Similar -> push Offer
    screen Help 800 KB
      tap Related -> push Help
    screen Old 4 MB
    """
  stdout = """
    Unbounded: a loop adds 0.8 MB each time it's repeated.

    Taps from launch:
      1. On Home, tap Help

    Then repeat:
      1. On Help, tap Related

    Left beneath Help each time:
      Help  0.8 MB

    How each nested flow can return:
      Offers never returns
      Offer never returns
      Help never returns

    Not counted:
      Old is never shown

    """
  expect run(input: input) == CommandResult { exit_code: 1, stdout }
}
