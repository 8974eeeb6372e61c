// Apps whose stack is bounded with no doubt, which exit with 0.
import server/scenarios { CommandResult }
import ../main { payments, run }

with scenarios

test "a bounded app gets its heaviest stack and the taps that lead there" {
  stdout = """
    Bounded: the stack holds at most 45.5 MB.

    Heaviest stack, bottom first:
      Home      14 MB
      Receipt  9.5 MB
      Share     22 MB

    Taps from launch:
      1. On Splash, tap Continue
      2. On Home, tap Send money
      3. On Amount, tap Next
      4. On Confirm, tap Pay
      5. On Pin, tap Enter
      6. On Receipt, tap Share

    How each nested flow can return:
      Amount returns (no result), paid
      Pin returns ok
      Receipt never returns
      Share returns (no result)
      History returns (no result)

    """
  expect run("payments.nav", files: [("payments.nav", payments)]) == CommandResult { stdout }
}

test "a result that arrives through a replace and a nested flow causes no doubt" {
  input = """
    screen Home 10 MB
      tap Send -> push Amount
      on paid -> push Receipt
    screen Amount 6 MB
      tap Next -> replace Confirm
    screen Confirm 8 MB
      tap Pay -> push Pin
      on ok -> return paid
    screen Pin 1 MB
      tap Enter -> return ok
    screen Receipt 20 MB
    """
  stdout = """
    Bounded: the stack holds at most 30 MB.

    Heaviest stack, bottom first:
      Home     10 MB
      Receipt  20 MB

    Taps from launch:
      1. On Home, tap Send
      2. On Amount, tap Next
      3. On Confirm, tap Pay
      4. On Pin, tap Enter

    How each nested flow can return:
      Amount returns paid
      Pin returns ok
      Receipt never returns

    """
  expect run(input: input) == CommandResult { stdout }
}

test "`back to` leaves a whole flow at once" {
  input = """
    screen Home 14 MB
      tap Scan -> push Scanner
      on paid -> push Receipt
    screen Scanner 48 MB
      tap Code found -> push Amount
    screen Amount 6 MB
      tap Pay -> push Pin
      on ok -> back to Home with paid
      tap Cancel -> back to Home
    screen Pin 800 KB
      tap Enter -> return ok
    screen Receipt 9.5 MB
      tap Share -> push Share
    screen Share 50 MB
    """
  stdout = """
    Bounded: the stack holds at most 73.5 MB.

    Heaviest stack, bottom first:
      Home      14 MB
      Receipt  9.5 MB
      Share     50 MB

    Taps from launch:
      1. On Home, tap Scan
      2. On Scanner, tap Code found
      3. On Amount, tap Pay
      4. On Pin, tap Enter
      5. On Receipt, tap Share

    How each nested flow can return:
      Scanner goes back to Home
      Scanner goes back to Home with paid
      Amount goes back to Home
      Amount goes back to Home with paid
      Pin returns ok
      Receipt never returns
      Share never returns

    """
  expect run(input: input) == CommandResult { stdout }
}

test "the screen at launch can be a nested flow too, once home is beneath it" {
  input = """
    start Login
    screen Home 10 MB
      tap Switch account -> push Login
    screen Login 3 MB
      tap Enter -> home
    """
  stdout = """
    Bounded: the stack holds at most 13 MB.

    Heaviest stack, bottom first:
      Home   10 MB
      Login   3 MB

    Taps from launch:
      1. On Login, tap Enter
      2. On Home, tap Switch account

    How each nested flow can return:
      Login never returns

    """
  expect run(input: input) == CommandResult { stdout }
}

test "the nearer of two equal stacks is given, and flows that never return are no fault" {
  input = """
    screen Home 10 MB
      tap Bills -> push Bills
      tap Scan -> push Scanner
    screen Bills 8 MB
      tap Open -> push Bill
    screen Bill 12 MB
    screen Scanner 20 MB
    """
  stdout = """
    Bounded: the stack holds at most 30 MB.

    Heaviest stack, bottom first:
      Home     10 MB
      Scanner  20 MB

    Taps from launch:
      1. On Home, tap Scan

    How each nested flow can return:
      Bills never returns
      Bill never returns
      Scanner never returns

    """
  expect run(input: input) == CommandResult { stdout }
}

test "the bottom screen is no nested flow, even if it can return" {
  input = "screen Wallet 6 MB\r\n  tap Cards -> replace Cards  # a tab\r\n  tap Quit -> return\r\n"
    + "screen Cards 7500KB\r\n  tap Wallet -> replace Wallet\r\n"
  stdout = """
    Bounded: the stack holds at most 7.5 MB.

    Heaviest stack, bottom first:
      Cards  7.5 MB

    Taps from launch:
      1. On Wallet, tap Cards

    """
  expect run(input: input) == CommandResult { stdout }
}
