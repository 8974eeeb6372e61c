// Runs the real main on a simulated machine. The command line is tested here, and each kind of
// answer has a file in end_to_end/.
import server/scenarios { CommandResult }

with scenarios

pub const payments: [u8] = embed "../examples/payments.nav"
pub const pay_again: [u8] = embed "../examples/pay-again.nav"

// Runs the command once, on a fresh machine that has just these files.
pub fn run(arguments: Str = "", input: [u8] = [], files: [(Str, [u8])] = []) -> CommandResult {
  var result = CommandResult {}
  scenarios.run(main, autostart: false, files: files, scene: () => {
    result = scenarios.run_command(arguments, input: input)
  })

  result
}

pub fn trouble(message: Str) -> CommandResult {
  CommandResult { exit_code: 2, stderr: "screenstack: {message}\n" }
}

test "the help gives the budget, and the exit codes for an unsure or over-budget app" {
  help = run("--help").stdout
  expect help.contains("--budget MB") and help.contains("Exits with 4")
  expect help.contains("Exits with 3 if") and help.contains("can miss")
  expect help.contains("a screen is never shown")
}

test "trouble exits with 2, and prints no report" {
  expect run("x") == trouble(`"x": no such file or folder`)
  expect run(input: "screen A 1 MB\ntap x -> push B")
    == trouble(`line 2: there is no screen named "B"`)
  expect run("binary", files: [("binary", [0xff, 0xfe])])
    == trouble("line 1: the description isn't UTF-8 text")
  expect run("a.nav b.nav", files: [("a.nav", payments), ("b.nav", pay_again)])
    is CommandResult { exit_code: 2, stdout: "", .. }
}

test "a budget that's wrong, missing or given twice is refused" {
  option = each(
    "--budget 0",
    "--budget 23.4996",
    "--budget -5",
    "--budget 64MB",
    "--budget 1000000.001",
    "--budget",
    "--budget=",
    "--budget payments.nav",
    "--budget 1 --budget 64",
  )
  expect run("payments.nav {option}", files: [("payments.nav", payments)])
      is CommandResult { exit_code: 2, stdout: "", stderr }
    and stderr.lines()[0].contains("--budget")
}

test "a second budget can't loosen the first" {
  expect run("--budget 8 --budget 64", input: "screen Home 10 MB\n")
    == trouble("--budget was given twice (see --help)")
}
