// Programs whose resets don't always lead to the same screen.

import ../explorer { Crash, Options, ProblemList, Program, ResetFailed, explore }
import ./machines { Machine, welcoming }

const plenty = 1_000

// Only its first reset leads home. Later ones leave it where it was.
type Resuming { screen: Text = "home" }

Resuming is Program {
  fn reset(edit self) {}
  fn key(self) -> Text { @screen }

  fn actions(self) -> List<Text> {
    match @screen {
      "home" => ["Help", "Language"]
      "help" => ["Back"]
      else => []
    }
  }

  fn perform(edit self, action: Str) {
    @screen = if action == "Back" { "home" } else { action.lower_ascii() }
  }
}

fn is_screen(screen: Str, wanted: Str) -> Bool { screen == wanted }

fn with_home(take home: Text) -> Options {
  Options { max_steps: plenty, is_home: is_screen(_, home) }
}

test "a trap that survives a reset isn't clean, even if the first screen is marked as home" {
  var app = Resuming {}
  report = explore(edit app, each(Options { max_steps: plenty }, with_home("home")))
  expect report.starts == ["home", "language"] and report.traps == []
  expect report.unexpected_starts == ["language"]
  expect "{report}" == """
    Mapped 3 screens and 3 links in 16 steps.

    Resets that led somewhere else
      "language", and not "home"
    """
  expect not report.is_clean()
}

test "a listed trap that survives a reset is unchecked, and the report doesn't pass" {
  var app = Resuming {}
  accepted = ProblemList.parse(`trap "language"`)
  report = explore(edit app, Options { max_steps: plenty, accepted })
  expect report.unchecked_problems == [:trap("language")] and report.new_problems == []
  expect not report.passes()
}

fn offline_app() -> Machine { welcoming(["welcome: Start > home", "home: Sync > !"]) }

test "the screen after a welcome screen is unexpected, even if the welcome is marked as home" {
  var app = offline_app()
  report = explore(edit app, each(Options { max_steps: plenty }, with_home("welcome")))
  expect report.unexpected_starts == ["home"]
  expect "{report}".lines()[1..6]
    == ["", "Resets that led somewhere else", `  "home", and not "welcome"`, "", "Errors"]
}

fn one_page(_screen: Str) -> Text { "start" }

test "it's expected if it's marked as home, or is on the welcome screen's page" {
  var app = offline_app()
  report =
    explore(edit app, each(with_home("home"), Options { max_steps: plenty, page_of: one_page }))
  expect report.starts == ["welcome", "home"] and report.unexpected_starts == []
  expect not "{report}".contains("Resets")
}

fn is_past_welcome(screen: Str) -> Bool { screen != "welcome" }

test "a sound program with a welcome screen is clean, once that's declared" {
  var kiosk = welcoming(["welcome: Start > home", "home: Buy > bye, Leave > bye", "bye:"])
  report = explore(edit kiosk, Options { max_steps: plenty, is_home: is_past_welcome })
  expect report.starts == ["welcome", "home"] and report.is_clean()
}

// Its resets lead to these screens in turn, and then crash. So does every action.
type Rotating { starts: List<Text>, resets: Size = 0 }

Rotating is Program {
  fn reset(edit self) fails Crash {
    if @resets == @starts.size { fail Crash { message: "worn out" } }
    @resets += 1
  }

  fn key(self) -> Text { @starts[@resets - 1] }
  fn actions(self) -> List<Text> { ["1", "2", "3", "4", "5"] }
  fn perform(edit self, _action: Str) fails Crash { fail Crash { message: "broken" } }
}

test "a failed reset's report lists each unexpected start once, in the order first seen" {
  var app = Rotating { starts: ["a", "b", "c", "b"] }
  _ = explore(edit app, Options { max_steps: plenty }) catch ResetFailed(failure) {
    expect failure.message == "worn out" and failure.so_far.unexpected_starts == ["b", "c"]
    return
  }

  panic("it should have failed")
}
