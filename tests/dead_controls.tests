import ../explorer { Control, Options, Report, explore }
import ./machines { machine }

fn explored(lines: [Str], max_steps: Size = 1_000) -> Report {
  var program = machine(lines)
  explore(edit program, Options { max_steps })
}

// Each dead control's recipe, with spaces between its actions.
fn recipes(report: Report) -> List<Text> {
  report.dead_controls.map(each => (report.dead_recipe(each) else panic("no recipe")).join(" "))
}

test "a control that changes nothing is dead, and one that crashes isn't" {
  report = explored(["home: Share > home, Print > !, Help > help", "help: Share > home"])
  expect report.dead_controls == [Control { screen: "home", action: "Share" }]
}

test "a control that only changes what's on offer isn't dead" {
  report = explored(["page: More > page#more", "page#more: Less > page"])
  expect report.dead_controls == []
}

test "a control that only changes the order of the actions is dead" {
  report = explored([
    "list: Sort > list#sorted, Close > end",
    "list#sorted: Close > end, Sort > list",
    "end:",
  ])
  expect report.dead_controls == [Control { screen: "list", action: "Sort" }]
}

test "a control that was waiting for another gets a second chance" {
  report = explored([
    "terms: Next > terms, Accept > terms#accepted",
    "terms#accepted: Next > done, Accept > terms#accepted",
    "done:",
  ])
  expect report.screens == ["terms", "done"]
  expect report.inconsistencies.map(found => copy found.action) == ["Next"]

  // Nothing that the key or the actions show has changed.
  expect report.dead_controls == [Control { screen: "terms", action: "Accept" }]
}

test "a dead control's recipe presses it once, and is printed with no remark" {
  report = explored(["home: Refresh > home"], each(2, 1_000))
  expect recipes(report) == ["Refresh"]
  expect "{report}".ends_with("visible\n  \"Refresh\" on \"home\"\n    reset > \"Refresh\"")
}

test "a search that's cut short gives the run that really pressed a dead control" {
  report = explored(["home: Sound > sound", "sound: Mute > sound, Back > home"], 5)
  expect not report.is_finished and recipes(report) == ["Sound Back Sound Mute"]
}
