// Decides whether an app's stack is bounded, and whether it fits a budget.
import ./app { App }
import ./ceiling { Evidence }
import ./completeness
import ./doubts { Doubt }
import ./loops { Loop }
import ./memory { Budget }
import ./misses { Miss }
import ./navigation
import ./peaks { Peak }
import ./replay
import ./respellings
import ./shown
import ./survey { Survey }

pub type Verdict = bounded(Peak, Judgment) | unbounded(Loop)

// What to make of a peak.
pub type Judgment =
  | sure  // only if there's no budget
  | within_budget(Budget)
  | over_budget(Budget)
  | unsure(Doubt)  // bounded as written, which may not be as it was meant

pub data Analysis {
  survey: Survey,
  verdict: Verdict,
  miss: Miss?,
  is_shown: List<Bool>,  // by screen
}

pub fn analyze(app: App, budget: Budget? = none) -> Analysis {
  claim if result.verdict is :bounded(peak, _) {
    peaks.is_produced(app, result.survey.summaries.moves, peak)
      and ceiling.is_never_exceeded(app, peak.kilobytes)
  }

  claim if result.verdict is :bounded(peak, judgment) {
    match judgment {
      :sure => budget is none
      :within_budget(allowed) => budget == allowed and peak.kilobytes <= allowed.kilobytes
      :over_budget(allowed) => budget == allowed and peak.kilobytes > allowed.kilobytes
      :unsure(_) => if budget is some(allowed) { peak.kilobytes <= allowed.kilobytes }
    }
  }

  claim if result.verdict is :bounded(peak, :sure | :within_budget(_)) {
    respellings.no_spelling_exceeds(app, peak.kilobytes)
      and respellings.no_spelling_misses(app)
      and result.miss is none
      and navigation.can_show_every_screen(app)
  }

  claim if result.verdict is :bounded(_, :within_budget(allowed)) {
    ceiling.is_never_exceeded(app, allowed.kilobytes)
      and respellings.no_spelling_exceeds(app, allowed.kilobytes)
  }

  claim if result.verdict is :bounded(_, :unsure(doubt)) {
    doubts.is_founded(app, result.miss, doubt)
  }

  claim if result.miss is some(miss) {
    misses.is_produced(app, result.survey.summaries.moves, miss)
  }

  claim if result.verdict is :unbounded(found) {
    loops.grows_forever(app, result.survey.summaries.moves, found)
  }

  claim shown.is_exact(app, result.is_shown)

  survey = Survey(app)
  if not replay.check_moves(app, survey.summaries.moves) { panic("every move can be made") }
  is_shown = shown.find(app, survey.summaries)
  miss = misses.find(app, survey)
  verdict: Verdict = match loops.find(app, survey) {
    some(found) => :unbounded(found)
    none => judge_peak(app, survey, is_shown, miss, budget)
  }

  Analysis { survey, verdict, miss, is_shown }
}

// The verdict on an app that has no growing loop.
fn judge_peak(app: App, survey: Survey, is_shown: [Bool], miss: Miss?, budget: Budget?) -> Verdict {
  proved require replay.all_justified(app, survey.summaries.moves), shown.is_exact(app, is_shown)
  proved require completeness.lists_every_delivery(app, survey.summaries.by_screen)
  proved require completeness.lists_every_opening(app, survey.summaries.by_screen)

  beneath = peaks.most_beneath(app, survey)
  peak = peaks.find(app, survey, beneath)
  evidence = Evidence { summaries: survey.summaries.by_screen, beneath }
  if not ceiling.check(app, evidence, peak.kilobytes) { panic("no stack is heavier than the peak") }

  // The peak's taps really produce it, so no doubt can excuse a peak that's over budget.
  if budget is some(allowed) and peak.kilobytes > allowed.kilobytes {
    return :bounded(peak, :over_budget(allowed))
  }

  if doubts.find(app, survey.summaries, is_shown, miss) is some(doubt) {
    return :bounded(peak, :unsure(doubt))
  }

  if not respellings.check(app, evidence, peak.kilobytes) {
    panic("no spelling hides a stack or a miss")
  }

  :bounded(peak, if budget is some(allowed) { :within_budget(allowed) } else { :sure })
}
