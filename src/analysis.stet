// Decides whether an app's stack is bounded.
import ./app { App }
import ./ceiling { Evidence }
import ./doubts
import ./loops { Loop }
import ./misses { Miss }
import ./peaks { Peak }
import ./replay
import ./respellings
import ./survey { Survey }

pub type Verdict =
  | bounded(Peak)
  | unsure(Peak)  // bounded as written, but going back can miss or a result never arrives
  | unbounded(Loop)

pub data Analysis { survey: Survey, verdict: Verdict, miss: Miss? }

pub fn analyze(app: App) -> Analysis {
  claim if result.verdict is :bounded(peak) | :unsure(peak) {
    peaks.is_produced(app, result.survey.summaries.moves, peak)
      and ceiling.is_never_exceeded(app, peak.kilobytes)
  }

  claim if result.verdict is :bounded(peak) {
    respellings.never_exceed(app, peak.kilobytes)
      and respellings.never_miss(app)
      and result.miss is none
  }

  claim if result.verdict is :unsure(_) {
    result.miss is not none or doubts.has_unfired_handler(app)
  }

  claim if result.miss is some(miss) {
    misses.is_produced(app, result.survey.summaries.moves, miss)
  }

  claim if result.verdict is :unbounded(found) {
    loops.grows_forever(app, result.survey.summaries.moves, found)
  }

  survey = Survey(app)
  if not replay.check_moves(app, survey.summaries.moves) { panic("every move can be made") }
  miss = misses.find(app, survey)
  if loops.find(app, survey) is some(found) {
    return Analysis { survey, verdict: :unbounded(found), miss }
  }

  beneath = peaks.most_beneath(app, survey)
  peak = peaks.find(app, survey, beneath)
  evidence = Evidence { summaries: survey.summaries.by_screen, beneath }
  if not ceiling.check(app, evidence, peak.kilobytes) { panic("no stack is heavier than the peak") }
  if miss is not none or doubts.has_cause(app, survey) {
    return Analysis { survey, verdict: :unsure(peak), miss }
  }

  if not respellings.check(app, evidence, peak.kilobytes) {
    panic("no spelling hides a stack or a miss")
  }

  Analysis { survey, verdict: :bounded(peak), miss }
}
