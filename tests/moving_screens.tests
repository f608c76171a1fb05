// Programs whose screens change by themselves while they're being read.

import ../explorer { Crash, Error, Options, Program, Recipe, ResetFailed, explore }
import ./machines { Placeholder, Slow, machine, take_reading }

fn deletes_account(screen: Str, action: Str) -> Bool { screen == "account" and action == "Delete" }

fn options() -> Options { Options { max_steps: 1_000, is_forbidden: deletes_account } }

// The account screen appears just after the placeholder's key is read, or just after its actions
// are.
fn with_slow_account(lines: [Str], placeholder: Str) -> Slow {
  placeholders =
    Map.of_pairs([(Text("account"), Placeholder { key: placeholder, readings: each(1, 2) })])
  Slow { machine: machine(lines), placeholders }
}

test "a screen that changes as it's read is an error of the action that led to it" {
  var app = with_slow_account(
    [
      "home: Account > account, Help > help",
      "help: Back > home",
      "account: Delete > home, Back > home",
    ],
    "loading",
  )
  report = explore(edit app, options())
  expect app.machine.runs.all(run => run.all(press => press.action != "Delete"))
  expect report.screens == ["home", "help"] and report.links.all(link => link.action != "Account")
  expect report.errors == [
    Error {
      screen: "home",
      action: "Account",
      message: `the screen changed from "loading" to "account" while it was being read`,
      recipe: Recipe { actions: ["Account"], is_reproduced: true },
    },
  ]
  expect report.is_finished and not report.is_clean()
}

test "if that's the screen after a reset, the exploration fails" {
  var app = with_slow_account(["account: Delete > account"], "splash")
  _ = explore(edit app, options()) catch ResetFailed(failure) {
    expect failure.message
      == `the screen changed from "splash" to "account" while it was being read`
    expect failure.so_far.steps == 1 and failure.so_far.screens == []
    expect app.machine.runs == [[]]
    return
  }

  panic("it should have failed")
}

test "the keys in that failure can't control the terminal" {
  var app = with_slow_account(["account:"], "\u{1b}[2J\u{9b}")
  _ = explore(edit app, options()) catch ResetFailed(failure) {
    expect "{failure}".contains(`from "\u001b[2J\u{9b}" to`)
    return
  }

  panic("it should have failed")
}

// The key of the screen that Open leads to can only be read once.
type Popup { opened_at: Moment? = none }

Popup is Program {
  fn reset(edit self) { @opened_at = none }
  fn perform(edit self, _action: Str) { @opened_at = Clock.now() }

  fn actions(self) -> List<Text> {
    if @opened_at is none { ["Open"] } else { [] }
  }

  fn key(self) -> Text fails Crash {
    opened_at = @opened_at else return "home"
    if take_reading(opened_at) > 0 { fail Crash { message: "gone" } }
    "popup"
  }
}

test "a crash in the second reading of a key counts as one in the first would" {
  var popup = Popup {}
  report = explore(edit popup, options())
  [error] = report.errors else panic("one error")
  expect (error.screen, error.action, error.message) == ("home", "Open", "gone")
  expect report.screens == ["home"]
}
