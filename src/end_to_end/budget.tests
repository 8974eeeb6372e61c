// What --budget does to the first line and the exit code.
import server/scenarios { CommandResult }
import ../main { pay_again, payments, run }

with scenarios

test "a peak fits its budget unless it's more, even by 1 KB" {
  input = """
    screen Home 14 MB
      tap Send money -> push Amount
    screen Amount 6 MB
      tap Pay -> push Pin
      on ok -> replace Receipt
    screen Pin 800 KB
      tap Enter -> return ok
    screen Receipt 9.5 MB
      tap Pay again -> replace Amount
      tap Done -> home
    """
  rest = """
    Heaviest stack, bottom first:
      Home      14 MB
      Receipt  9.5 MB

    Taps from launch:
      1. On Home, tap Send money
      2. On Amount, tap Pay
      3. On Pin, tap Enter

    How each nested flow can return:
      Amount never returns
      Pin returns ok

    """
  within = "Within budget: the stack holds at most 23.5 MB, and"
  over = "Over budget: the stack can hold 23.5 MB, but only"
  expect run("--budget 30", input: input)
    == CommandResult { stdout: "{within} 30 MB is allowed.\n\n{rest}" }
  expect run("--budget 23.50 pay.nav", files: [("pay.nav", input)])
    == CommandResult { stdout: "{within} 23.5 MB is allowed.\n\n{rest}" }
  expect run("--budget 23.499 -", input: input)
    == CommandResult { exit_code: 4, stdout: "{over} 23.499 MB is allowed.\n\n{rest}" }
  expect run(input: input)
    == CommandResult { stdout: "Bounded: the stack holds at most 23.5 MB.\n\n{rest}" }
}

test "the budget may come after the file" {
  input = """
    screen Home 14 MB
      tap Scan -> push Scanner
      on paid -> push Receipt
    screen Scanner 48 MB
      tap Code found -> push Amount
    screen Amount 6 MB
      tap Pay -> push Pin
    screen Pin 800 KB
      tap Enter -> back to Home with paid
    screen Receipt 9.5 MB
      tap Done -> return
    """
  stdout = """
    Over budget: the stack can hold 68.8 MB, but only 64 MB is allowed.

    Heaviest stack, bottom first:
      Home      14 MB
      Scanner   48 MB
      Amount     6 MB
      Pin      0.8 MB

    Taps from launch:
      1. On Home, tap Scan
      2. On Scanner, tap Code found
      3. On Amount, tap Pay

    How each nested flow can return:
      Scanner goes back to Home with paid
      Amount goes back to Home with paid
      Pin goes back to Home with paid
      Receipt returns (no result)

    """
  expect run("scan.nav --budget 64", files: [("scan.nav", input)])
    == CommandResult { exit_code: 4, stdout }
}

test "a growing loop keeps its report and exit code, whatever the budget" {
  budget = each("0.001", "1000000")
  expect run("--budget {budget}", input: pay_again)
    == CommandResult { exit_code: 1, stdout: run(input: pay_again).stdout }
}

test "an unsure app can be over budget, but never within it" {
  slip = each("return OK", "back to Receipt with ok")
  input = pay_again.replace("return ok", slip)
  unsure = run(input: input).stdout
  expect run("--budget 20.8", input: input) == CommandResult { exit_code: 3, stdout: unsure }

  over = "Over budget: the stack can hold 20.8 MB, but only 20.799 MB is allowed."
  expect run("--budget 20.799", input: input)
    == CommandResult { exit_code: 4, stdout: unsure.replace(unsure.lines()[0], over) }
}

test "one lost line can't make an app pass its budget" {
  rest = """
    Heaviest stack, bottom first:
      Home     14 MB
      History  18 MB

    Taps from launch:
      1. On Splash, tap Continue
      2. On Home, tap History

    How each nested flow can return:
      Amount returns (no result), paid
      Pin returns ok
      History returns (no result)

    Not counted:
      Receipt is never shown
      Share is never shown

    """
  unsure = "Unsure: the stack holds at most 32 MB as written, but a screen is never shown."
  over = "Over budget: the stack can hold 32 MB, but only 31.999 MB is allowed."
  input = payments.replace("  on paid -> push Receipt\n", "")
  expect run("--budget 40", input: input)
    == CommandResult { exit_code: 3, stdout: "{unsure}\n\n{rest}" }
  expect run("--budget 31.999", input: input)
    == CommandResult { exit_code: 4, stdout: "{over}\n\n{rest}" }
}

test "a report that's within budget lists a long stretch once, as a part" {
  var input = """
    screen Home 10 MB
      tap Verify me -> push Step1
      on done -> replace Partner
    screen Partner 12 MB
      tap Verify partner -> push Step1
      on done -> push Account
    screen Account 30 MB

    """
  for step in 1..=20 {
    input.add("screen Step{step} 1 MB\n  tap Next -> replace Step{step + 1}\n")
  }

  input.add("screen Step21 1 MB\n  tap Finish -> return done\n")
  stdout = """
    Within budget: the stack holds at most 42 MB, and 42 MB is allowed.

    Heaviest stack, bottom first:
      Partner  12 MB
      Account  30 MB

    Taps from launch:
      1. On Home, tap Verify me
      2. On Step1, do part 1
      3. On Partner, tap Verify partner
      4. On Step1, do part 1

    Part 1:
      1. On Step1, tap Next
      2. On Step2, tap Next
      3. On Step3, tap Next
      4. On Step4, tap Next
      5. On Step5, tap Next
      6. On Step6, tap Next
      7. On Step7, tap Next
      8. On Step8, tap Next
      9. On Step9, tap Next
      10. On Step10, tap Next
      11. On Step11, tap Next
      12. On Step12, tap Next
      13. On Step13, tap Next
      14. On Step14, tap Next
      15. On Step15, tap Next
      16. On Step16, tap Next
      17. On Step17, tap Next
      18. On Step18, tap Next
      19. On Step19, tap Next
      20. On Step20, tap Next
      21. On Step21, tap Finish

    How each nested flow can return:
      Account never returns
      Step1 returns done

    """
  expect run("--budget 42", input: input) == CommandResult { stdout }
}
