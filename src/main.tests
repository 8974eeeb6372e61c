// These tests run the real main on a simulated machine.
import server/scenarios { CommandResult }

with scenarios

const payments: [u8] = embed "../examples/payments.nav"
const pay_again: [u8] = embed "../examples/pay-again.nav"

// Runs the command once, on a fresh machine that has just these files.
fn run(arguments: Str = "", input: [u8] = [], files: [(Str, [u8])] = []) -> CommandResult {
  var result = CommandResult {}
  scenarios.run(main, autostart: false, files: files, scene: () => {
    result = scenarios.run_command(arguments, input: input)
  })

  result
}

test "a bounded app gets its heaviest stack and the taps that lead there" {
  stdout = """
    Bounded: the stack holds at most 45.5 MB.

    Heaviest stack, bottom first:
      Home      14 MB
      Receipt  9.5 MB
      Share     22 MB

    Taps from launch:
      1. On Splash, tap Continue
      2. On Home, tap Send money
      3. On Amount, tap Next
      4. On Confirm, tap Pay
      5. On Pin, tap Enter
      6. On Receipt, tap Share

    How each nested flow can return:
      Amount returns (no result), paid
      Pin returns ok
      Receipt never returns
      Share returns (no result)
      History returns (no result)

    """
  expect run("payments.nav", files: [("payments.nav", payments)]) == CommandResult { stdout }
}

test "an unbounded app gets a loop, and exits with 1" {
  stdout = """
    Unbounded: a loop adds 9.5 MB each time it's repeated.

    Taps from launch:
      1. On Home, tap Send money
      2. On Amount, tap Pay
      3. On Pin, tap Enter

    Then repeat:
      1. On Receipt, tap Pay again
      2. On Amount, tap Pay
      3. On Pin, tap Enter

    Left beneath Receipt each time:
      Receipt  9.5 MB

    How each nested flow can return:
      Amount never returns
      Pin returns ok

    """
  expect run("pay-again.nav", files: [("pay-again.nav", pay_again)])
    == CommandResult { exit_code: 1, stdout }
}

test "a leak that's hidden by a misspelled result doesn't pass" {
  stdout = """
    Unsure: the stack holds at most 20.8 MB as written, but a result never arrives.

    Heaviest stack, bottom first:
      Home     14 MB
      Amount    6 MB
      Pin     0.8 MB

    Taps from launch:
      1. On Home, tap Send money
      2. On Amount, tap Pay

    How each nested flow can return:
      Amount never returns
      Pin returns OK

    Not counted:
      Amount never receives ok
      Receipt is never shown

    """
  slip = pay_again.replace("return ok", "return OK")
  expect run("slip.nav", files: [("slip.nav", slip)]) == CommandResult { exit_code: 3, stdout }
}

test "the first line is the same if several results never arrive" {
  input = """
    screen Home 10 MB
      tap Sign in -> push Otp
      tap Send -> push Amount
      on ok -> home
    screen Otp 2 MB
      tap Enter -> return ok
    screen Amount 6 MB
      tap Pay -> push Pin
      on ok -> push Amount
      on wrong -> home
    screen Pin 1 MB
      tap Enter -> return \u{43e}k
      tap Miss -> return wrnog
    """
  stdout = """
    Unsure: the stack holds at most 17 MB as written, but a result never arrives.

    Heaviest stack, bottom first:
      Home    10 MB
      Amount   6 MB
      Pin      1 MB

    Taps from launch:
      1. On Home, tap Send
      2. On Amount, tap Pay

    How each nested flow can return:
      Otp returns ok
      Amount never returns
      Pin returns wrnog, \u{43e}k

    Not counted:
      Amount never receives ok
      Amount never receives wrong

    """
  expect run(input: input) == CommandResult { exit_code: 3, stdout }
}

test "a half-written description gets an answer, but doesn't pass" {
  input = """
    screen Home 10 MB
      on paid -> home
    """
  stdout = """
    Unsure: the stack holds at most 10 MB as written, but a result never arrives.

    Heaviest stack, bottom first:
      Home  10 MB

    Taps from launch:
      (none)

    Not counted:
      Home never receives paid

    """
  expect run(input: input) == CommandResult { exit_code: 3, stdout }
}

test "a growing loop is reported even if a result never arrives" {
  input = """
    screen Home 10 MB
      tap Help -> push Help
      on paid -> home
    screen Help 3 MB
      tap Related -> push Help
    """
  stdout = """
    Unbounded: a loop adds 3 MB each time it's repeated.

    Taps from launch:
      1. On Home, tap Help

    Then repeat:
      1. On Help, tap Related

    Left beneath Help each time:
      Help  3 MB

    How each nested flow can return:
      Help never returns

    Not counted:
      Home never receives paid

    """
  expect run(input: input) == CommandResult { exit_code: 1, stdout }
}

test "an unshown screen causes doubt, but not its `on` or a result that nothing waits for" {
  input = """
    screen Home 10 MB
      tap Selfie -> push Camera
    screen Camera 55 MB
      tap Take -> return photo
    screen Old 4 MB
      on photo -> push Old
    """
  stdout = """
    Unsure: the stack holds at most 65 MB as written, but a screen is never shown.

    Heaviest stack, bottom first:
      Home    10 MB
      Camera  55 MB

    Taps from launch:
      1. On Home, tap Selfie

    How each nested flow can return:
      Camera returns photo

    Not counted:
      Old is never shown

    """
  expect run(input: input) == CommandResult { exit_code: 3, stdout }
  expect run(input: input.cut_text("screen Old").0).exit_code == 0
}

test "a result that arrives through a replace and a nested flow causes no doubt" {
  input = """
    screen Home 10 MB
      tap Send -> push Amount
      on paid -> push Receipt
    screen Amount 6 MB
      tap Next -> replace Confirm
    screen Confirm 8 MB
      tap Pay -> push Pin
      on ok -> return paid
    screen Pin 1 MB
      tap Enter -> return ok
    screen Receipt 20 MB
    """
  stdout = """
    Bounded: the stack holds at most 30 MB.

    Heaviest stack, bottom first:
      Home     10 MB
      Receipt  20 MB

    Taps from launch:
      1. On Home, tap Send
      2. On Amount, tap Next
      3. On Confirm, tap Pay
      4. On Pin, tap Enter

    How each nested flow can return:
      Amount returns paid
      Pin returns ok
      Receipt never returns

    """
  expect run(input: input) == CommandResult { stdout }
}

test "what a misspelled result leaves out is listed" {
  input = """
    screen Home 1 MB
      tap Pay -> push Pin
      on okay -> push Receipt
      on canceled -> home
    screen Pin 1 MB
      tap Enter -> return ok
      tap Back -> return canceled
    screen Receipt 9 MB
    """
  (_, unused) = run("-", input: input).stdout.cut_text("Not counted:\n")
  expect unused == "  Home never receives okay\n  Receipt is never shown\n"
}

test "a peak may need no taps, and a name can't send escapes to the terminal" {
  stdout = """
    Unsure: the stack holds at most 1 MB as written, but a screen is never shown.

    Heaviest stack, bottom first:
      A\u{fffd}c  1 MB

    Taps from launch:
      (none)

    Not counted:
      B\u{fffd}c is never shown

    """
  expect run(input: "screen A\u{1b}c 1 MB\nscreen B\u{1b}c 1 MB")
    == CommandResult { exit_code: 3, stdout }

  (_, some(peak)) = stdout.cut_text("\nNot counted:").0.cut('\n') else panic("it has a headline")
  expect run(input: "screen A\u{1b}c 1 MB")
    == CommandResult { stdout: "Bounded: the stack holds at most 1 MB.\n{peak}" }
}

test "a loop's titles, labels and results can't send escapes either" {
  stdout = """
    Unbounded: a loop adds 1 MB each time it's repeated.

    Taps from launch:
      (none)

    Then repeat:
      1. On A\u{fffd}c, tap x\u{fffd}

    Left beneath A\u{fffd}c each time:
      A\u{fffd}c  1 MB

    How each nested flow can return:
      A\u{fffd}c returns r\u{fffd}

    """
  input = "screen A\u{1b}c 1 MB\ntap x\u{7} -> push A\u{1b}c\ntap y -> return r\u{9b}"
  expect run(input: input) == CommandResult { exit_code: 1, stdout }
}

test "a direction mark is shown in the heaviest stack as it is in the taps" {
  input = """
    screen Home\u{200f} 10 MB
      tap Send -> push Pay
    screen Pay 6 MB
    """
  stdout = """
    Bounded: the stack holds at most 16 MB.

    Heaviest stack, bottom first:
      Home\u{fffd}  10 MB
      Pay     6 MB

    Taps from launch:
      1. On Home\u{fffd}, tap Send

    How each nested flow can return:
      Pay never returns

    """
  expect run(input: input) == CommandResult { stdout }
}

test "a direction mark is shown in a loop's table as it is in the taps" {
  input = """
    screen Chat\u{200e} 9 MB
      tap A payment -> push Bill\u{61c}
    screen Bill\u{61c} 7 MB
      tap Payee -> push Chat\u{200e}
    """
  stdout = """
    Unbounded: a loop adds 16 MB each time it's repeated.

    Taps from launch:
      (none)

    Then repeat:
      1. On Chat\u{fffd}, tap A payment
      2. On Bill\u{fffd}, tap Payee

    Left beneath Chat\u{fffd} each time:
      Chat\u{fffd}  9 MB
      Bill\u{fffd}  7 MB

    How each nested flow can return:
      Chat\u{fffd} never returns
      Bill\u{fffd} never returns

    """
  expect run(input: input) == CommandResult { exit_code: 1, stdout }
}

test "`back to` leaves a whole flow at once" {
  input = """
    screen Home 14 MB
      tap Scan -> push Scanner
      on paid -> push Receipt
    screen Scanner 48 MB
      tap Code found -> push Amount
    screen Amount 6 MB
      tap Pay -> push Pin
      on ok -> back to Home with paid
      tap Cancel -> back to Home
    screen Pin 800 KB
      tap Enter -> return ok
    screen Receipt 9.5 MB
      tap Share -> push Share
    screen Share 50 MB
    """
  stdout = """
    Bounded: the stack holds at most 73.5 MB.

    Heaviest stack, bottom first:
      Home      14 MB
      Receipt  9.5 MB
      Share     50 MB

    Taps from launch:
      1. On Home, tap Scan
      2. On Scanner, tap Code found
      3. On Amount, tap Pay
      4. On Pin, tap Enter
      5. On Receipt, tap Share

    How each nested flow can return:
      Scanner goes back to Home
      Scanner goes back to Home with paid
      Amount goes back to Home
      Amount goes back to Home with paid
      Pin returns ok
      Receipt never returns
      Share never returns

    """
  expect run(input: input) == CommandResult { stdout }
}

test "the screens that `back to` passes get no result" {
  input = """
    screen Home 10 MB
      tap Send -> push Amount
    screen Amount 6 MB
      tap Pay -> push Pin
      on paid -> push Offer
    screen Pin 1 MB
      tap Change amount -> back to Amount
      tap Enter -> back to Home with paid
      tap Cancel -> return
    screen Offer 40 MB
    """
  stdout = """
    Unsure: the stack holds at most 17 MB as written, but a result never arrives.

    Heaviest stack, bottom first:
      Home    10 MB
      Amount   6 MB
      Pin      1 MB

    Taps from launch:
      1. On Home, tap Send
      2. On Amount, tap Pay

    How each nested flow can return:
      Amount goes back to Home with paid
      Pin returns (no result)
      Pin goes back to Home with paid
      Pin goes back to Amount

    Not counted:
      Amount never receives paid
      Offer is never shown

    """
  expect run(input: input) == CommandResult { exit_code: 3, stdout }
}

test "a loop may go back, and grow from the screen that it reveals" {
  input = """
    screen Home 10 MB
      tap Send -> push Amount
    screen Amount 6 MB
      tap Next -> push Confirm
      on again -> push Amount
    screen Confirm 8 MB
      tap Pay -> push Receipt
    screen Receipt 9.5 MB
      tap Pay again -> back to Amount with again
    """
  stdout = """
    Unbounded: a loop adds 6 MB each time it's repeated.

    Taps from launch:
      1. On Home, tap Send

    Then repeat:
      1. On Amount, tap Next
      2. On Confirm, tap Pay
      3. On Receipt, tap Pay again

    Left beneath Amount each time:
      Amount  6 MB

    How each nested flow can return:
      Amount never returns
      Confirm goes back to Amount with again
      Receipt goes back to Amount with again

    """
  expect run(input: input) == CommandResult { exit_code: 1, stdout }
}

test "a `back to` that can miss doesn't pass, and gets its taps" {
  input = """
    screen Home 14 MB
      tap Contacts -> push Chat
      tap History -> push History
    screen Chat 9 MB
      tap A payment -> push Detail
    screen History 18 MB
      tap A payment -> push Detail
    screen Detail 7 MB
      tap Payee -> back to Chat
    """
  stdout = """
    Unsure: the stack holds at most 39 MB as written, but going back can miss its screen.

    Heaviest stack, bottom first:
      Home     14 MB
      History  18 MB
      Detail    7 MB

    Taps from launch:
      1. On Home, tap History
      2. On History, tap A payment

    Detail misses Chat after these taps from launch:
      1. On Home, tap History
      2. On History, tap A payment
      3. On Detail, tap Payee

    How each nested flow can return:
      Chat never returns
      History goes back to Chat
      Detail goes back to Chat

    Not counted:
      Detail can miss Chat

    """
  expect run(input: input) == CommandResult { exit_code: 3, stdout }
}

test "an `on` can miss, and that leads the report even if a result never arrives" {
  input = """
    start Login
    home Home
    screen Login 5 MB
      tap Send code -> replace Otp
      on verified -> home
    screen Otp 2 MB
      tap Enter -> push Check
      on ok -> back to Login with verified
      on late -> back to Home
    screen Check 1 MB
      tap Done -> return ok
    screen Home 14 MB
    """
  stdout = """
    Unsure: the stack holds at most 5 MB as written, but going back can miss its screen.

    Heaviest stack, bottom first:
      Login  5 MB

    Taps from launch:
      (none)

    Otp misses Login after these taps from launch:
      1. On Login, tap Send code
      2. On Otp, tap Enter
      3. On Check, tap Done

    How each nested flow can return:
      Check returns ok

    Not counted:
      Login never receives verified
      Otp never receives late
      Otp can miss Login
      Home is never shown

    """
  expect run(input: input) == CommandResult { exit_code: 3, stdout }
}

test "a growing loop is reported with a miss, and a screen never counts as its own NAME" {
  input = """
    screen Home 10 MB
      tap Offers -> push Offer
    screen Offer 19 MB
      tap Similar -> push Offer
      tap Previous -> back to Offer
    """
  stdout = """
    Unbounded: a loop adds 19 MB each time it's repeated.

    Taps from launch:
      1. On Home, tap Offers

    Then repeat:
      1. On Offer, tap Similar

    Left beneath Offer each time:
      Offer  19 MB

    Offer misses Offer after these taps from launch:
      1. On Home, tap Offers
      2. On Offer, tap Previous

    How each nested flow can return:
      Offer goes back to Offer

    Not counted:
      Offer can miss Offer

    """
  expect run(input: input) == CommandResult { exit_code: 1, stdout }
}

test "a peak fits its budget unless it's more, even by 1 KB" {
  input = """
    screen Home 14 MB
      tap Send money -> push Amount
    screen Amount 6 MB
      tap Pay -> push Pin
      on ok -> replace Receipt
    screen Pin 800 KB
      tap Enter -> return ok
    screen Receipt 9.5 MB
      tap Pay again -> replace Amount
      tap Done -> home
    """
  rest = """
    Heaviest stack, bottom first:
      Home      14 MB
      Receipt  9.5 MB

    Taps from launch:
      1. On Home, tap Send money
      2. On Amount, tap Pay
      3. On Pin, tap Enter

    How each nested flow can return:
      Amount never returns
      Pin returns ok

    """
  within = "Within budget: the stack holds at most 23.5 MB, and"
  over = "Over budget: the stack can hold 23.5 MB, but only"
  expect run("--budget 30", input: input)
    == CommandResult { stdout: "{within} 30 MB is allowed.\n\n{rest}" }
  expect run("--budget 23.50 pay.nav", files: [("pay.nav", input)])
    == CommandResult { stdout: "{within} 23.5 MB is allowed.\n\n{rest}" }
  expect run("--budget 23.499 -", input: input)
    == CommandResult { exit_code: 4, stdout: "{over} 23.499 MB is allowed.\n\n{rest}" }
  expect run(input: input)
    == CommandResult { stdout: "Bounded: the stack holds at most 23.5 MB.\n\n{rest}" }
}

test "the budget may come after the file" {
  input = """
    screen Home 14 MB
      tap Scan -> push Scanner
      on paid -> push Receipt
    screen Scanner 48 MB
      tap Code found -> push Amount
    screen Amount 6 MB
      tap Pay -> push Pin
    screen Pin 800 KB
      tap Enter -> back to Home with paid
    screen Receipt 9.5 MB
      tap Done -> return
    """
  stdout = """
    Over budget: the stack can hold 68.8 MB, but only 64 MB is allowed.

    Heaviest stack, bottom first:
      Home      14 MB
      Scanner   48 MB
      Amount     6 MB
      Pin      0.8 MB

    Taps from launch:
      1. On Home, tap Scan
      2. On Scanner, tap Code found
      3. On Amount, tap Pay

    How each nested flow can return:
      Scanner goes back to Home with paid
      Amount goes back to Home with paid
      Pin goes back to Home with paid
      Receipt returns (no result)

    """
  expect run("scan.nav --budget 64", files: [("scan.nav", input)])
    == CommandResult { exit_code: 4, stdout }
}

test "a growing loop keeps its report and exit code, whatever the budget" {
  budget = each("0.001", "1000000")
  expect run("--budget {budget}", input: pay_again)
    == CommandResult { exit_code: 1, stdout: run(input: pay_again).stdout }
}

test "an unsure app can be over budget, but never within it" {
  slip = each("return OK", "back to Receipt with ok")
  input = pay_again.replace("return ok", slip)
  unsure = run(input: input).stdout
  expect run("--budget 20.8", input: input) == CommandResult { exit_code: 3, stdout: unsure }

  over = "Over budget: the stack can hold 20.8 MB, but only 20.799 MB is allowed."
  expect run("--budget 20.799", input: input)
    == CommandResult { exit_code: 4, stdout: unsure.replace(unsure.lines()[0], over) }
}

test "one lost line can't make an app pass its budget" {
  rest = """
    Heaviest stack, bottom first:
      Home     14 MB
      History  18 MB

    Taps from launch:
      1. On Splash, tap Continue
      2. On Home, tap History

    How each nested flow can return:
      Amount returns (no result), paid
      Pin returns ok
      History returns (no result)

    Not counted:
      Receipt is never shown
      Share is never shown

    """
  unsure = "Unsure: the stack holds at most 32 MB as written, but a screen is never shown."
  over = "Over budget: the stack can hold 32 MB, but only 31.999 MB is allowed."
  input = payments.replace("  on paid -> push Receipt\n", "")
  expect run("--budget 40", input: input)
    == CommandResult { exit_code: 3, stdout: "{unsure}\n\n{rest}" }
  expect run("--budget 31.999", input: input)
    == CommandResult { exit_code: 4, stdout: "{over}\n\n{rest}" }
}

test "a loop that's hidden by `return home` for `home` doesn't pass" {
  input = """
    start Login
    screen Home 90 MB
      tap Again -> push Home
    screen Login 3 MB
      tap Done -> return home
    """
  stdout = """
    Unsure: the stack holds at most 3 MB as written, but a screen is never shown.

    Heaviest stack, bottom first:
      Login  3 MB

    Taps from launch:
      (none)

    Not counted:
      Home is never shown

    """
  expect run(input: input) == CommandResult { exit_code: 3, stdout }
}

test "the help gives the budget, and the exit codes for an unsure or over-budget app" {
  help = run("--help").stdout
  expect help.contains("--budget MB") and help.contains("Exits with 4")
  expect help.contains("Exits with 3 if") and help.contains("can miss")
  expect help.contains("a screen is never shown")
}

fn trouble(message: Str) -> CommandResult {
  CommandResult { exit_code: 2, stderr: "screenstack: {message}\n" }
}

test "trouble exits with 2, and prints no report" {
  expect run("x") == trouble(`"x": no such file or folder`)
  expect run(input: "screen A 1 MB\ntap x -> push B")
    == trouble(`line 2: there is no screen named "B"`)
  expect run("binary", files: [("binary", [0xff, 0xfe])])
    == trouble("line 1: the description isn't UTF-8 text")
  expect run("a.nav b.nav", files: [("a.nav", payments), ("b.nav", pay_again)])
    is CommandResult { exit_code: 2, stdout: "", .. }
}

test "a mistake in a `back to` is refused with its line" {
  home = "screen Home 10 MB\n  tap Send -> push Pay\n"
  forms = "push SCREEN, replace SCREEN, return, return RESULT, back to SCREEN, "
    + "back to SCREEN with RESULT or home"
  expect run(input: "{home}screen Pay 6 MB\n  tap Cancel -> back to Hmoe\n")
    == trouble(`line 4: there is no screen named "Hmoe"`)
  input = "{home}  on paid -> home\nscreen Pay 6 MB\n  tap Done -> back to Home paid\n"
  expect run(input: input) == trouble("line 5: expected {forms}")
}

test "a budget that's wrong, missing or given twice is refused" {
  option = each(
    "--budget 0",
    "--budget 23.4996",
    "--budget -5",
    "--budget 64MB",
    "--budget 1000000.001",
    "--budget",
    "--budget=",
    "--budget payments.nav",
    "--budget 1 --budget 64",
  )
  expect run("payments.nav {option}", files: [("payments.nav", payments)])
      is CommandResult { exit_code: 2, stdout: "", stderr }
    and stderr.lines()[0].contains("--budget")
}

test "a name that only looks like a screen's is refused as a lookalike" {
  home = "screen Home 10 MB\n  tap Send -> push Pay\n"
  expect run(input: "{home}screen Pay\u{200b} 2 MB\n")
    == trouble(`line 2: "Pay" looks like "Pay<U+200B>" on line 3, but is spelled differently`)
  input = "{home}screen Pay 2 MB\n  tap Done -> back to Home\u{200b} with paid\n"
  expect run(input: input)
    == trouble(`line 4: "Home<U+200B>" looks like "Home" on line 1, but is spelled differently`)
}

test "a refusal shows the hidden characters on its line" {
  cost = "expected a cost such as 800 KB or 12.5 MB, in whole KB from 1 KB to 1000000 MB"
  expect run(input: "screen Home 10 MB\n  screen भुगतान 14\u{a0}MB  # pasted\n")
    == trouble("line 2: {cost}; the line reads \"screen भुगतान 14<U+00A0>MB\"")
  unknown = `there is no screen named "Pay<U+200B>"`
  expect run(input: "\tstart\tPay\u{200b}\t\nscreen Home 10 MB")
    == trouble("line 1: {unknown}; the line reads \"start\tPay<U+200B>\"")
}

test "a misspelled `screen` line is blamed, and not the line that names its screen" {
  home = "screen Home 10 MB\n  tap Send -> push Pay\n"
  found = "line 3: expected screen, tap, on, start or home, but found"
  expect run(input: "{home}Screen Pay 2 MB\n  tpa Done -> return\n")
    == trouble("{found} \"Screen\"")
  expect run(input: "\u{feff}{home}\u{feff}screen Pay 2 MB\n")
    == trouble("{found} \"<U+FEFF>screen\"; the line reads \"<U+FEFF>screen Pay 2 MB\"")
}
