// Exploring with a list of accepted problems.

import ../explorer { Crash, Options, ProblemList, Program, Report, ResetFailed, explore }
import ./helpers { verdicts }
import ./kiosk { gated, kiosk, kiosk_list }
import ./machines { Machine, machine }

test "with no list, every problem is new, and no step goes to dead controls" {
  report = gated(kiosk(), "")
  expect verdicts(report) == [`new error "tickets" "Pay"`, `new trap "language"`]
  expect report.steps == 17 and not report.passes() and report.saved() == kiosk_list
  expect "{report}" == """
    Mapped 3 screens and 3 links in 17 steps.

    Errors
      "Pay" on "tickets": "Pay broke"
        reset > "Tickets" > "Pay"

    Traps
      "language"
        reset > "Language"

    Forbidden
      "Shut down" on "home"
    """
}

test "with its own list, a program passes in the same steps, but isn't clean" {
  report = gated(kiosk())
  expect verdicts(report) == [`known error "tickets" "Pay"`, `known trap "language"`]
  expect report.steps == 17 and report.passes() and not report.is_clean()
  expect report.errors.size == 1 and report.traps == ["language"]

  // The text counts the problems, and leaves out those that are known.
  expect "{report}" == """
    Mapped 3 screens and 3 links in 17 steps.
    Problems: 0 new, 2 known.

    Forbidden
      "Shut down" on "home"
    """
}

fn expect_nothing_checked(report: Report) {
  expect verdicts(report) == [`unchecked error "tickets" "Pay"`, `unchecked trap "language"`]
  expect not report.passes() and report.saved() == kiosk_list
}

test "a search with no steps doesn't pass, and loses nothing from the list" {
  expect_nothing_checked(gated(kiosk(), max_steps: 0))
}

type Unplugged {}

Unplugged is Program {
  fn reset(edit self) fails Crash { fail Crash { message: "no power" } }
  fn key(self) -> Text { "" }
  fn actions(self) -> List<Text> { [] }
  fn perform(edit self, _action: Str) {}
}

test "nor does one whose first reset crashes" {
  var program = Unplugged {}
  options = Options { max_steps: 1_000, accepted: ProblemList.parse(kiosk_list) }
  _ = explore(edit program, options) catch ResetFailed(failure) {
    expect_nothing_checked(failure.so_far)
    return
  }

  panic("it should have failed")
}

test "a trap that gains a forbidden action is a new stranded screen, and isn't gone" {
  report = gated(kiosk(language: "Quit > home"))
  expect verdicts(report)
    == [`new stranded "language"`, `known error "tickets" "Pay"`, `unchecked trap "language"`]
  expect not report.passes()
}

test "a known problem is saved with its listed recipes only if the report has none" {
  report = gated(kiosk(language: "Quit > home"), """
    error "tickets" "Pay"
      reset > "Tickets" > "Back" > "Tickets" > "Pay"
    stranded "language"
      reset > "Language"
    """)
  expect verdicts(report) == [`known error "tickets" "Pay"`, `known stranded "language"`]
  expect report.passes() and report.saved() == """
    error "tickets" "Pay"
      reset > "Tickets" > "Pay"
    stranded "language"
      reset > "Language"

    """
}

test "a trap behind another keeps all of its listed recipes" {
  list = """
    trap "failed"
      reset > "Update" > "Retry"
      reset > "Update" > "Install"
    trap "update"
      reset > "Update"

    """
  report = gated(machine(["home: Update > update", "update: Install > failed", "failed:"]), list)
  expect report.known_problems.size == 2 and report.saved() == list
}

test "a trap that can't be reached any more is unchecked, and the report passes" {
  report = gated(kiosk(home: "Tickets > tickets, Shut down > !"))
  expect verdicts(report) == [`known error "tickets" "Pay"`, `unchecked trap "language"`]
  expect report.passes() and report.saved() == kiosk_list
}

test "a trap that gains a way home is gone, and the report passes unless something is new" {
  mended = gated(kiosk(language: "Back > home"))
  expect mended.gone_problems == [:trap("language")] and mended.passes()

  report = gated(kiosk(tickets: "Pay > !, Back > home, Print > tickets", language: "Back > home"))
  expect verdicts(report)
    == [`new dead "tickets" "Print"`, `known error "tickets" "Pay"`, `gone trap "language"`]
  expect not report.passes()
  expect report.saved() == """
    error "tickets" "Pay"
      reset > "Tickets" > "Pay"
    dead "tickets" "Print"
      reset > "Tickets" > "Print"

    """
}

// What a sound program makes of a list with one problem.
fn verdict_on(list: Str) -> Text {
  program = machine(["home: Help > help, Shut down > !", "help: Back > home"])
  [verdict] = verdicts(gated(program, list)) else panic("just one")
  verdict.cut(' ').0
}

test "a problem with a screen is only gone if that screen was seen" {
  kind = each("trap", "stranded")
  expect verdict_on("{kind} \"help\"") == "gone"
  expect verdict_on("{kind} \"about\"") == "unchecked"
}

test "a problem with an action is only gone if that action was tried on that screen" {
  form = each("error _", "dead _", "varies _", `back _ "about"`)
  expect verdict_on(form.replace("_", `"help" "Back"`)) == "gone"
  for control in [`"home" "Back"`, `"about" "Back"`, `"home" "Shut down"`] {
    expect verdict_on(form.replace("_", control)) == "unchecked"
  }
}

test "a problem is only gone if every one of its recipes was performed to its end" {
  list = "trap \"help\"\nreset\nreset > \"Help\"\n"
  expect verdict_on(list) == "gone"
  expect verdict_on("{list}reset > \"Help\" > \"Help\"") == "unchecked"
}

test "a crash cuts a recipe short, unless it's at the last action" {
  list = "dead \"tickets\" \"Pay\"\nreset > \"Tickets\" > \"Pay\""
  expect verdicts(gated(kiosk(), list))[2] == `gone dead "tickets" "Pay"`
  expect verdicts(gated(kiosk(), "{list} > \"Back\""))[2] == `unchecked dead "tickets" "Pay"`
}

test "the text ends with the problems that are gone, and those that weren't checked" {
  report = gated(kiosk(home: "Tickets > tickets, Shut down > !", tickets: "Pay > home"))
  expect report.is_clean()
  expect "{report}".cut('\n').1 == """
    Problems: 0 new, 0 known.

    Forbidden
      "Shut down" on "home"

    Listed problems that are gone
      error "tickets" "Pay"

    Listed problems that weren't checked
      trap "language"
    """
}

// Only the routes to its dead controls show all that's wrong with it.
fn syncer() -> Machine {
  machine([
    "home: Offline > home#off, Sync > dialog, About > dialog#stuck",
    "home#off: Offline > home#off, Sync > home#off, About > dialog#stuck",
    "dialog: OK > home",
    "dialog#stuck: OK > dialog#stuck",
  ])
}

test "a program with hidden state passes with its own list, whenever its search is complete" {
  max_steps = each(1_000, each(0..60))
  first = gated(syncer(), "", max_steps)
  second = gated(syncer(), first.saved(), max_steps)
  expect second.new_problems == [] and second.gone_problems == []
  expect second.unchecked_problems == []
  expect second.steps == first.steps and second.saved() == first.saved()
  expect second.passes() == first.is_finished and (first.is_finished or max_steps < 1_000)
}
