// screenstack [FILE]
import cli
import io
import system
import ./analysis { analyze }
import ./description
import ./report

const exit_bounded = 0
const exit_unbounded = 1
const exit_trouble = 2

// Finds the heaviest back stack that an app can build, or a loop that grows it forever.
// Exits with 0 if the stack is bounded, with 1 if it isn't, and with 2 for any trouble.
data Options {
  file: cli.FileOrDash?,  // the app's description, or standard input if there's none
}

Options is cli.Cli { file as "FILE" }

fn main() -> u8 {
  options = cli.read<Options>("screenstack") catch e { return cli.report(e) }
  bytes = io.reader_or_stdin(options.file?.path()).read_all() catch e { return complain("{e}") }
  app = description.parse(description.decode(bytes)) catch mistake {
    return complain("line {mistake.line}: {mistake.problem.message()}")
  }

  analysis = analyze(app)
  io.write_stdout(report.write(app, analysis)) catch e {
    return complain("the report is incomplete: {e}")
  }

  match analysis.verdict {
    :bounded(_) => exit_bounded
    :unbounded(_) => exit_unbounded
  }
}

fn complain(message: Str) -> u8 {
  io.report(exit_trouble, "screenstack: {system.unquoted_line(message)}")
}
