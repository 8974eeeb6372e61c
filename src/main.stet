// screenstack [--budget MB] [FILE]
import cli
import io
import system
import ./analysis { analyze }
import ./ceiling
import ./description
import ./doubts
import ./format
import ./loops
import ./memory { Budget }
import ./misses
import ./navigation
import ./peaks
import ./report
import ./respellings

const exit_bounded = 0
const exit_unbounded = 1
const exit_trouble = 2
const exit_unsure = 3
const exit_over_budget = 4

// Finds the heaviest back stack that an app can build, or a loop that grows it forever.
// Exits with 0 if the stack is bounded, with 1 if it isn't, and with 2 for any trouble.
// Exits with 3 if it's bounded as written, but an `on` never fires, so a result may be misspelled,
// or a `back to` can miss, because the screen that it names isn't beneath,
// or a screen is never shown, so a line that leads to it may be missing.
// Exits with 4, in place of 0 or 3, if the heaviest stack is over the budget.
data Options {
  file: cli.FileOrDash?,  // the app's description, or standard input if there's none
  budget: Budget?,        // the most that the stack may hold, such as 64 or 23.5
}

Options is cli.Cli { file as "FILE", budget as "--budget MB" }

fn main() -> u8 {
  // Apart from --help, nothing is printed but the report on an app that has all that the input
  // says.
  claim before io.write_stdout(output) {
    any io.Reader.read_all returned input {
      any analyze(described, _) returned found {
        format.describes(format.lines_of(input), described)
          and any report.write(reported_app, reported_analysis) returned text {
            identical(reported_app, described)
              and identical(reported_analysis, found)
              and output == text.bytes
          }
      }
    }
  }

  // A script can trust the exit code. Only --help exits with 0 and no verdict.
  claim (not io.Reader.read_all called and any cli.report returned code { result == code })
    or result == 2
    or (io.write_stdout returned _ and any analyze(described, _) returned found {
      (if found.miss is some(miss) {
        misses.is_produced(described, found.survey.summaries.moves, miss)
      })
        and match found.verdict {
          :bounded(peak, :sure | :within_budget(_)) => result == 0
            and ceiling.is_never_exceeded(described, peak.kilobytes)
            and respellings.no_spelling_exceeds(described, peak.kilobytes)
            and respellings.no_spelling_misses(described)
            and navigation.can_show_every_screen(described)
          :bounded(peak, :over_budget(budget)) => result == 4
            and peaks.is_produced(described, found.survey.summaries.moves, peak)
            and peak.kilobytes > budget.kilobytes
          :bounded(peak, :unsure(doubt)) => result == 3
            and ceiling.is_never_exceeded(described, peak.kilobytes)
            and doubts.is_founded(described, found.miss, doubt)
          :unbounded(growing) =>
            result == 1 and loops.grows_forever(described, found.survey.summaries.moves, growing)
        }
    })

  // The app is held to the budget on the command line, and passes only if no taps can exceed that.
  claim before analyze(_, budget) {
    any cli.read<Options> returned given { budget == given.budget }
  }

  claim if result == 0 {
    every analyze(described, budget) returned _ {
      if budget is some(allowed) {
        ceiling.is_never_exceeded(described, allowed.kilobytes)
          and respellings.no_spelling_exceeds(described, allowed.kilobytes)
      }
    }
  }

  claim never uses Console except [cli.read, cli.report, io.write_stdout]

  // The input is read whole, so no part of it can be taken before the rest is analyzed.
  claim never uses Stdin except [io.reader_or_stdin, io.Reader.read_all]
  claim never uses files except [io.reader_or_stdin, io.Reader.read_all]
  claim io.Reader.read_all.calls.size <= 1 and io.reader_or_stdin.calls.size <= 1
  claim analyze.calls.size <= 1 and io.write_stdout.calls.size <= 1

  options = cli.read<Options>("screenstack", reject_repeats: true) catch e { return cli.report(e) }
  bytes = io.reader_or_stdin(options.file?.path()).read_all() catch e { return complain("{e}") }
  app = description.parse(description.decode(bytes)) catch mistake {
    return complain("line {mistake.line}: {mistake.message()}")
  }

  analysis = analyze(app, options.budget)
  io.write_stdout(report.write(app, analysis)) catch e {
    return complain("the report is incomplete: {e}")
  }

  match analysis.verdict {
    :bounded(_, :sure | :within_budget(_)) => exit_bounded
    :bounded(_, :over_budget(_)) => exit_over_budget
    :bounded(_, :unsure(_)) => exit_unsure
    :unbounded(_) => exit_unbounded
  }
}

fn complain(message: Str) -> u8 {
  io.report(exit_trouble, "screenstack: {system.unquoted_line(message)}")
}
