// How a report prints characters that aren't safe to send to a terminal.
import server/scenarios { CommandResult }
import ../main { run }

with scenarios

test "a peak may need no taps, and a name can't send escapes to the terminal" {
  stdout = """
    Unsure: the stack holds at most 1 MB as written, but a screen is never shown.

    Heaviest stack, bottom first:
      A\u{fffd}c  1 MB

    Taps from launch:
      (none)

    Not counted:
      B\u{fffd}c is never shown

    """
  expect run(input: "screen A\u{1b}c 1 MB\nscreen B\u{1b}c 1 MB")
    == CommandResult { exit_code: 3, stdout }

  (_, some(peak)) = stdout.cut_text("\nNot counted:").0.cut('\n') else panic("it has a headline")
  expect run(input: "screen A\u{1b}c 1 MB")
    == CommandResult { stdout: "Bounded: the stack holds at most 1 MB.\n{peak}" }
}

test "a loop's titles, labels and results can't send escapes either" {
  stdout = """
    Unbounded: a loop adds 1 MB each time it's repeated.

    Taps from launch:
      (none)

    Then repeat:
      1. On A\u{fffd}c, tap x\u{fffd}

    Left beneath A\u{fffd}c each time:
      A\u{fffd}c  1 MB

    How each nested flow can return:
      A\u{fffd}c returns r\u{fffd}

    """
  input = "screen A\u{1b}c 1 MB\ntap x\u{7} -> push A\u{1b}c\ntap y -> return r\u{9b}"
  expect run(input: input) == CommandResult { exit_code: 1, stdout }
}

test "a direction mark is shown in the heaviest stack as it is in the taps" {
  input = """
    screen Home\u{200f} 10 MB
      tap Send -> push Pay
    screen Pay 6 MB
    """
  stdout = """
    Bounded: the stack holds at most 16 MB.

    Heaviest stack, bottom first:
      Home\u{fffd}  10 MB
      Pay     6 MB

    Taps from launch:
      1. On Home\u{fffd}, tap Send

    How each nested flow can return:
      Pay never returns

    """
  expect run(input: input) == CommandResult { stdout }
}

test "a direction mark is shown in a loop's table as it is in the taps" {
  input = """
    screen Chat\u{200e} 9 MB
      tap A payment -> push Bill\u{61c}
    screen Bill\u{61c} 7 MB
      tap Payee -> push Chat\u{200e}
    """
  stdout = """
    Unbounded: a loop adds 16 MB each time it's repeated.

    Taps from launch:
      (none)

    Then repeat:
      1. On Chat\u{fffd}, tap A payment
      2. On Bill\u{fffd}, tap Payee

    Left beneath Chat\u{fffd} each time:
      Chat\u{fffd}  9 MB
      Bill\u{fffd}  7 MB

    How each nested flow can return:
      Chat\u{fffd} never returns
      Bill\u{fffd} never returns

    """
  expect run(input: input) == CommandResult { exit_code: 1, stdout }
}
