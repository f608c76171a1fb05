// Wanders through an interactive program by its offered actions, and maps its screens.

pub module

part dead_recipes, evidence, problems, report, summary, verdict

import unicode
import ./inner/atlas { At, Atlas, ControlId, ScreenId, Step }
import ./inner/directions { Span, UnwalkedRoutes }
import ./inner/driver { Driver }
import ./inner/findings { Conflict, Finding, Symptom, was_shown }
import ./inner/homeward
import ./inner/quoting { quote, read_quoted }
import ./inner/search
import ./inner/traps
import ./inner/walker { Walker }
import ./inner/welcome
import ./transcript {
  ends_run, has_led, is_on, lacks, offers, performs, was_run, was_seen, was_tried,
}

// Only proofs have any use for this. See `Program.remembers`.
pub type Event = transcript.Event

// The program that's explored. Its members may use ports and wait, so it can stand for another
// process or a server as well as for a value in memory.
pub trait Program {
  // Starts the program afresh, on its home screen.
  reset(edit self) fails Crash

  // Identifies the current screen. Leave out what changes without end, such as a clock. It's
  // read both before and after `actions`, and two different keys count as a crash.
  key(self) -> Text fails Crash

  // The labels of the actions that the current screen offers. Equal labels are one action.
  actions(self) -> List<Text> fails Crash

  // Performs one of those actions, and returns once the next screen is ready.
  perform(edit self, action: Str) fails Crash

  // Leave this out. It's never run, and lets proved.stet check the explorer against a program's own
  // record of what was done to it.
  spec remembers(self, _events: [Event]) -> Bool { true }
}

// How a Program says that something went wrong. It's reset before it's used again.
pub data Crash { message: Text }

// The functions here are given a screen's key, and some of them an action's label too.
pub data Options {
  // The most resets and actions to perform, in all. There's no default, since some programs have
  // no last screen, and only you know how long a step takes.
  max_steps: Size,
  // Picks out the actions that must never be performed.
  is_forbidden: fn(Str, Str) -> Bool = forbids_nothing,
  // Picks out the actions that should return to the screen before. By default, that's any whose
  // label is "Back", in any case.
  is_back: fn(Str, Str) -> Bool = is_labeled_back,
  // Names the page that a screen is on. Give the same name to keys that differ only by a tab or a
  // switch, so that Back isn't expected to undo those. By default, each key is its own page.
  page_of: fn(Str) -> Text = own_page,
  // Picks out more screens that count as home, such as a wizard's last. The page that a reset leads
  // to always does. But if that isn't the first reset's page, the report is only clean if this
  // picks out the screen.
  is_home: fn(Str) -> Bool = is_no_screen,
  // How many more times to head for an untried action, after its route and the run that first found
  // it have both led elsewhere, to recheck a Back, or to reset for another start. This only
  // matters if the program behaves at random, or its resets lead to several screens.
  max_retries: Size = 10,
  // The problems that a report may have and still pass. If the search doesn't find one, its
  // recipes are replayed.
  accepted: ProblemList = ProblemList.empty(),
}

fn forbids_nothing(_screen: Str, _action: Str) -> Bool { false }
fn is_labeled_back(_screen: Str, action: Str) -> Bool { action.equals_no_case_ascii("back") }
fn is_no_screen(_screen: Str) -> Bool { false }
fn own_page(screen: Str) -> Text { screen }

internal fn Options.forbids(self, atlas: Atlas, id: ControlId) -> Bool {
  control = atlas.controls[id]
  @is_forbidden(atlas.screens[control.screen].key, control.action)
}

internal fn Options.goes_back(self, atlas: Atlas, id: ControlId) -> Bool {
  control = atlas.controls[id]
  @is_back(atlas.screens[control.screen].key, control.action)
}

internal fn Options.may_go_back(self, atlas: Atlas, id: ControlId) -> Bool {
  @goes_back(atlas, id) and not @forbids(atlas, id)
}

// A reset crashed, or the screen after it couldn't be read, so the exploration couldn't go on.
pub data ResetFailed { message: Text, so_far: Report }

ResetFailed is Shown {
  fn text(self) -> Text { "the program couldn't be reset: {@message}" }
}

// Resets the program and explores it, until there's nothing left to try or the steps run out.
pub fn explore<P: Program>(edit program: P, options: Options) -> Report fails ResetFailed {
  claim if succeeds { result.is_finished == (search.run returned _) }

  // The other rules are in proved.stet, since they need the program's side of the story.
  claim if succeeds { result.steps <= options.max_steps }

  var walker = Walker.new(options)
  search.run(edit walker, edit program) catch halt {
    so_far = Report.new(walker, is_finished: false)
    match halt {
      :out_of_steps => return so_far
      :reset_failed(message) => fail ResetFailed { message, so_far }
    }
  }

  Report.new(walker, is_finished: true)
}
