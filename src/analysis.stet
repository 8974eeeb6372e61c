// Decides whether an app's stack is bounded, and whether it fits a budget.
import ./app { App }
import ./ceiling { Evidence }
import ./doubts { Doubt }
import ./loops { Loop }
import ./memory { Budget }
import ./misses { Miss }
import ./navigation
import ./peaks { Peak }
import ./replay
import ./respellings
import ./shown
import ./survey { Survey }

pub type Verdict =
  | bounded(Peak)  // only if there's no budget
  | within_budget(Peak, Budget)
  | over_budget(Peak, Budget)
  | unsure(Peak, Doubt)  // bounded as written, which may not be as it was meant
  | unbounded(Loop)

pub data Analysis {
  survey: Survey,
  verdict: Verdict,
  miss: Miss?,
  is_shown: List<Bool>,  // by screen
}

pub fn analyze(app: App, budget: Budget? = none) -> Analysis {
  claim if result.verdict is :bounded(peak)
      | :within_budget(peak, _)
      | :over_budget(peak, _)
      | :unsure(peak, _) {
    peaks.is_produced(app, result.survey.summaries.moves, peak)
      and ceiling.is_never_exceeded(app, peak.kilobytes)
  }

  claim match result.verdict {
    :bounded(_) => budget is none
    :within_budget(peak, allowed) => budget == allowed and peak.kilobytes <= allowed.kilobytes
    :over_budget(peak, allowed) => budget == allowed and peak.kilobytes > allowed.kilobytes
    :unsure(peak, _) => if budget is some(allowed) { peak.kilobytes <= allowed.kilobytes }
    :unbounded(_) => true
  }

  claim if result.verdict is :bounded(peak) | :within_budget(peak, _) {
    respellings.no_spelling_exceeds(app, peak.kilobytes)
      and respellings.no_spelling_misses(app)
      and result.miss is none
      and navigation.can_show_every_screen(app)
  }

  claim if result.verdict is :within_budget(_, allowed) {
    ceiling.is_never_exceeded(app, allowed.kilobytes)
      and respellings.no_spelling_exceeds(app, allowed.kilobytes)
  }

  claim if result.verdict is :unsure(_, doubt) { doubts.is_founded(app, result.miss, doubt) }

  claim if result.miss is some(miss) {
    misses.is_produced(app, result.survey.summaries.moves, miss)
  }

  claim if result.verdict is :unbounded(found) {
    loops.grows_forever(app, result.survey.summaries.moves, found)
  }

  claim shown.is_exact(app, result.is_shown)

  survey = Survey(app)
  if not replay.check_moves(app, survey.summaries.moves) { panic("every move can be made") }
  is_shown = shown.find(app, survey.summaries)
  miss = misses.find(app, survey)
  if loops.find(app, survey) is some(found) {
    return Analysis { survey, verdict: :unbounded(found), miss, is_shown }
  }

  beneath = peaks.most_beneath(app, survey)
  peak = peaks.find(app, survey, beneath)
  evidence = Evidence { summaries: survey.summaries.by_screen, beneath }
  if not ceiling.check(app, evidence, peak.kilobytes) { panic("no stack is heavier than the peak") }

  // The peak's taps really produce it, so no doubt can excuse a peak that's over budget.
  if budget is some(allowed) and peak.kilobytes > allowed.kilobytes {
    return Analysis { survey, verdict: :over_budget(peak, allowed), miss, is_shown }
  }

  if doubts.find(app, survey.summaries, is_shown, miss) is some(doubt) {
    return Analysis { survey, verdict: :unsure(peak, doubt), miss, is_shown }
  }

  if not respellings.check(app, evidence, peak.kilobytes) {
    panic("no spelling hides a stack or a miss")
  }

  verdict: Verdict = if budget is some(allowed) {
    :within_budget(peak, allowed)
  } else {
    :bounded(peak)
  }

  Analysis { survey, verdict, miss, is_shown }
}
