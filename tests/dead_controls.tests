import ../explorer { Control, Options, Report, explore }
import ./machines { machine }

fn explored(lines: [Str]) -> Report {
  var program = machine(lines)
  explore(edit program, Options { max_steps: 10_000 })
}

test "a control that changes nothing is dead, and one that crashes isn't" {
  report = explored(["home: Share > home, Print > !, Help > help", "help: Share > home"])
  expect report.dead_controls == [Control { screen: "home", action: "Share" }]
}

test "a control that only changes what's on offer isn't dead" {
  report = explored(["page: More > page#more", "page#more: Less > page"])
  expect report.dead_controls == []
}

test "a control that only changes the order of the actions is dead" {
  report = explored([
    "list: Sort > list#sorted, Close > end",
    "list#sorted: Close > end, Sort > list",
    "end:",
  ])
  expect report.dead_controls == [Control { screen: "list", action: "Sort" }]
}

test "a control that was waiting for another gets a second chance" {
  report = explored([
    "terms: Next > terms, Accept > terms#accepted",
    "terms#accepted: Next > done, Accept > terms#accepted",
    "done:",
  ])
  expect report.screens == ["terms", "done"]
  expect report.inconsistencies.map(found => copy found.action) == ["Next"]

  // Nothing that the key or the actions show has changed.
  expect report.dead_controls == [Control { screen: "terms", action: "Accept" }]
}
