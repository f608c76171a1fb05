import ../explorer { Control, Options, Problem, ProblemList, explore }
import ./machines { Button, Machine, State, machine }

fn is_dangerous(_screen: Str, action: Str) -> Bool { action == "Shut down" }

fn saved(take program: Machine) -> Text {
  explore(edit program, Options { max_steps: 1_000, is_forbidden: is_dangerous }).saved()
}

test "a sound program is saved as nothing" {
  expect saved(machine(["home: Help > help", "help: Back > home"])) == ""
}

test "each kind of problem is saved, with whatever recipes it has" {
  program = machine([
    "home: Share > home, Next > one, Admin > admin, Update > update, Print > !",
    "one: Next > two",
    "two: Back > home",
    "admin: Shut down > home",
    "update: Install > failed",
    "failed: Hide > failed#hidden",
    "failed#hidden:",
  ])
  expect saved(program) == """
    error "home" "Print"
      reset > "Print"
    trap "failed"
    trap "update"
      reset > "Update"
    stranded "admin"
    back "two" "Back" "home"
      reset > "Next" > "Next" > "Back"
    dead "home" "Share"
    varies "failed" "Hide"
      reset > "Update" > "Install"
      reset > "Update" > "Install" > "Hide"

    """
}

test "a control with two inconsistencies is one problem, with the recipes of both" {
  program = machine(["a: Go > a#2", "a#2: Go > b", "b: Close > a#3", "a#3:"])
  expect saved(program) == """
    varies "a" "Go"
      reset > "Go"
      reset > "Go" > "Go"
      reset
      reset > "Go" > "Go" > "Close"

    """
}

test "a recipe that wasn't reproduced is saved with no remark" {
  var program = machine(["home: Print > !"])
  report = explore(edit program, Options { max_steps: 2 })
  expect not report.errors[0].recipe.is_reproduced
  expect report.saved() == "error \"home\" \"Print\"\n  reset > \"Print\"\n"
}

test "an odd key or label is saved and read back unchanged" {
  names: List<Text> = ["", `a"b`, `a\`, "a\nb", " > ", `" > "`, "\u{9b}", `\u{9b}`, "# a\r"]
  for key in names {
    for label in names {
      list = ProblemList.parse(saved(Machine.new([
        State { key, buttons: [Button { label, to: none }] },
      ])))
      problem: Problem = :error(Control { screen: key, action: label })
      expect list.recipes.keys() == [problem] and list.recipes[problem] == [[label]]
    }
  }
}
