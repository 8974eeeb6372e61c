// Finds cause to doubt a peak: an `on` that never fires, on a screen that the user can reach. Its
// result may be misspelled, and then whatever it leads to wasn't counted.
import ./app { App }
import ./survey { Survey }

pub fn has_cause(app: App, survey: Survey) -> Bool {
  for screen in 0..app.screens.size {
    if not survey.from_start.reaches(screen) { continue }
    if not survey.summaries.missed_by(app, screen).is_empty() { return true }
  }

  false
}
