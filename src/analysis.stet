// Decides whether an app's stack is bounded.
import ./app { App }
import ./loops { Loop }
import ./peaks { Peak }
import ./replay
import ./survey { Survey }

pub type Verdict = bounded(Peak) | unbounded(Loop)

pub data Analysis { survey: Survey, verdict: Verdict }

pub fn analyze(app: App) -> Analysis {
  claim if result.verdict is :bounded(peak) {
    peaks.is_produced(app, result.survey.summaries.moves, peak)
  }

  claim if result.verdict is :unbounded(found) {
    loops.grows_forever(app, result.survey.summaries.moves, found)
  }

  survey = Survey(app)
  if not replay.check_moves(app, survey.summaries.moves) { panic("every move can be made") }
  if loops.find(app, survey) is some(found) {
    return Analysis { survey, verdict: :unbounded(found) }
  }

  peak = peaks.find(app, survey, peaks.most_beneath(app, survey))
  Analysis { survey, verdict: :bounded(peak) }
}
