// Programs whose resets don't always lead to the same screen.

import ../explorer { Options, Program, explore }

const plenty = 1_000

// Only its first reset leads home. Later ones leave it where it was.
type Resuming { screen: Text = "home" }

Resuming is Program {
  fn reset(edit self) {}
  fn key(self) -> Text { @screen }

  fn actions(self) -> List<Text> {
    match @screen {
      "home" => ["Help", "Language"]
      "help" => ["Back"]
      else => []
    }
  }

  fn perform(edit self, action: Str) {
    @screen = if action == "Back" { "home" } else { action.lower_ascii() }
  }
}

fn is_screen(screen: Str, wanted: Str) -> Bool { screen == wanted }

fn with_home(take home: Text) -> Options {
  Options { max_steps: plenty, is_home: is_screen(_, home) }
}

test "a trap that survives a reset isn't clean, even if the first screen is marked as home" {
  var app = Resuming {}
  report = explore(edit app, each(Options { max_steps: plenty }, with_home("home")))
  expect report.starts == ["home", "language"] and report.traps == []
  expect "{report}" == """
    Mapped 3 screens and 3 links in 6 steps.

    Resets that led somewhere else
      "language", and not "home"
    """
  expect not report.is_clean()
}
