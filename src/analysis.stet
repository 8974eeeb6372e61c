// Decides whether an app's stack is bounded.
import ./app { App }
import ./loops { Loop }
import ./peaks { Peak }
import ./survey { Survey }

pub type Verdict = bounded(Peak) | unbounded(Loop)

pub data Analysis { survey: Survey, verdict: Verdict }

pub fn analyze(app: App) -> Analysis {
  survey = Survey(app)
  if loops.find(app, survey) is some(found) {
    return Analysis { survey, verdict: :unbounded(found) }
  }

  peak = peaks.find(app, survey, peaks.most_beneath(app, survey))
  Analysis { survey, verdict: :bounded(peak) }
}
