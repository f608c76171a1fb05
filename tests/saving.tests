import ../explorer { Control, Options, Problem, ProblemList, explore }
import ./machines { Button, Machine, State, machine }

fn is_dangerous(_screen: Str, action: Str) -> Bool { action == "Shut down" }

fn saved(take program: Machine) -> Text {
  explore(edit program, Options { max_steps: 1_000, is_forbidden: is_dangerous }).saved()
}

test "a sound program is saved as nothing" {
  expect saved(machine(["home: Help > help", "help: Back > home"])) == ""
}

fn with_every_kind() -> Machine {
  machine([
    "home: Share > home, Next > one, Admin > admin, Update > update, Print > !",
    "one: Next > two",
    "two: Back > home",
    "admin: Shut down > home",
    "update: Install > failed",
    "failed: Hide > failed#hidden",
    "failed#hidden:",
  ])
}

test "each kind of problem is saved, with whatever recipes it has" {
  expect saved(with_every_kind()) == """
    error "home" "Print"
      reset > "Print"
    trap "failed"
    trap "update"
      reset > "Update"
    stranded "admin"
    back "two" "Back" "home"
      reset > "Next" > "Next" > "Back"
    dead "home" "Share"
      reset > "Share"
    varies "failed" "Hide"
      reset > "Update" > "Install"
      reset > "Update" > "Install" > "Hide"

    """
}

test "a problem that's taken off the saved list is the only one that's printed" {
  (dropped, section) = each(
    (`error "home"`, "Errors\n  \"Print\" on"),
    (`trap "failed"`, "Traps\n  \"failed\", behind another trap"),
    (`trap "update"`, "Traps\n  \"update\"\n"),
    (`stranded "admin"`, "Other screens with no known way home\n  \"admin\""),
    (`back "two"`, "Back actions that go astray\n  \"Back\" on"),
    (`dead "home"`, "Controls that did nothing visible\n  \"Share\" on"),
    (`varies "failed"`, "Screens that behave in two ways\n  \"Hide\" on"),
  )
  text = saved(with_every_kind())
  kept = text.lines().filter(line => not line.starts_with(dropped) and not line.starts_with(" "))
  accepted = ProblemList.parse(kept.join("\n"))
  var program = with_every_kind()
  report = explore(edit program, Options { max_steps: 1_000, is_forbidden: is_dangerous, accepted })
  printed = "{report}"
  expect not report.passes() and printed.contains("\nProblems: 1 new, 6 known.\n\n{section}")

  // The other entry is the forbidden action.
  expect printed.count("\n  \"") == 2
}

test "a control with two inconsistencies is one problem, with the recipes of both" {
  program = machine(["a: Go > a#2", "a#2: Go > b", "b: Close > a#3", "a#3:"])
  expect saved(program) == """
    varies "a" "Go"
      reset > "Go"
      reset > "Go" > "Go"
      reset
      reset > "Go" > "Go" > "Close"

    """
}

test "a recipe that wasn't reproduced is saved with no remark" {
  var program = machine(["home: Print > !"])
  report = explore(edit program, Options { max_steps: 2 })
  expect not report.errors[0].recipe.is_reproduced
  expect report.saved() == "error \"home\" \"Print\"\n  reset > \"Print\"\n"
}

test "an odd key or label is saved and read back unchanged" {
  names: List<Text> = ["", `a"b`, `a\`, "a\nb", " > ", `" > "`, "\u{9b}", `\u{9b}`, "# a\r"]
  for key in names {
    for label in names {
      list = ProblemList.parse(saved(Machine.new([
        State { key, buttons: [Button { label, to: none }] },
      ])))
      problem: Problem = :error(Control { screen: key, action: label })
      expect list.recipes.keys() == [problem] and list.recipes[problem] == [[label]]
    }
  }
}
