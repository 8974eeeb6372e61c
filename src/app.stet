// An app's navigation: its screens, and what a tap or a returned result does on each.
import ./memory { Cost }
import ./navigation

// A position in `App.screens`.
pub type ScreenId = Size

// What a screen tells the one that it reveals. A plain `return` or `back to` has the empty result.
pub type Result = Text

pub type Action =
  | push(ScreenId)       // open a screen on top of this one
  | replace(ScreenId)    // swap this screen for another
  | return_with(Result)  // remove this screen, and give the result to the one beneath
  // Remove this screen and all others above the nearest copy of this destination beneath, which
  // gets the result.
  | back_to(ScreenId, Result)
  | home  // clear the stack, and leave only the home screen

pub data Screen {
  name: Text,
  cost: Cost,
  taps: Map<Text, Action> = Map(),        // by the tap's label
  handlers: Map<Result, Action> = Map(),  // run at once, when that result reveals this screen
}

pub data App { screens: List<Screen>, start: ScreenId, home: ScreenId }

// The screen that an action opens. Returning and going back only reveal one, so they have none.
pub fn App.target(self, action: Action) -> ScreenId? {
  match action {
    :push(screen) | :replace(screen) => screen
    :home => @home
    :return_with(_) | :back_to(_, _) => none
  }
}

// The memory that a stack holds, in kilobytes.
pub fn App.weigh(self, stack: [ScreenId]) -> Int {
  claim result == navigation.weight(self, stack)

  stack.sum(screen => @screens[screen].cost)
}
