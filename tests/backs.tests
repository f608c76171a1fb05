import ../explorer { Control, Options, Recipe, Report, StrayBack, explore }
import ./machines { machine }

const plenty = 10_000

fn explored(lines: [Str], options: Options = Options { max_steps: plenty }) -> Report {
  var program = machine(lines)
  explore(edit program, options)
}

test "a Back that skips a screen has gone astray" {
  report = explored(["one: Next > two", "two: Next > three, Back > one", "three: BACK > one"])
  expect report.stray_backs == [
    StrayBack {
      screen: "three",
      action: "BACK",
      expected: "two",
      landed_on: "one",
      recipe: Recipe { actions: ["Next", "Next", "BACK"], is_reproduced: true },
    },
  ]
}

test "a Back that returns to wherever its screen was opened from is right, and consistent" {
  report = explored([
    "home: Help > help#home, Files > files",
    "files: Help > help#files, Back > home",
    "help#home: Back > home",
    "help#files: Back > files",
  ])
  expect report.stray_backs == [] and report.inconsistencies == []
  expect report.links.count(link => link.from == "help") == 2
}

test "after an edit is saved, Back may go up a level or return to the edit" {
  report = explored([
    "home: List > list",
    "list: Edit > edit, Back > home",
    "edit: Save > list#saved",
    "list#saved: Edit > edit, Back > {each("home", "edit")}",
  ])
  expect report.stray_backs == []
}

test "Back on the home screen may lead anywhere" {
  report = explored(["home: Back > quit?, Files > files", "quit?: No > home", "files: Home > home"])
  expect report.stray_backs == []
}

test "a Back that does nothing is a dead control" {
  report = explored(["home: Files > files", "files: Back > files"])
  expect report.stray_backs == []
  expect report.dead_controls == [Control { screen: "files", action: "Back" }]
}

test "the Back after one that went astray isn't blamed for it" {
  report = explored([
    "home: Sound > sound, Network > network",
    "sound: Back > wifi",
    "network: Wifi > wifi, Back > home",
    "wifi: Back > network",
  ])
  expect report.stray_backs.map(stray => copy stray.screen) == ["sound"]
}

fn before_slash(screen: Str) -> Text { screen.cut('/').0 }

test "Back needn't undo a switch, if both keys are on one page" {
  lines = [
    "home/on: Sound > sound/on",
    "home/off: Sound > sound/off",
    "sound/on: Mute > sound/off, Back > home/on",
    "sound/off: Unmute > sound/on, Back > home/off",
  ]
  expect explored(lines).stray_backs != []
  expect explored(lines, Options { max_steps: plenty, page_of: before_slash }).stray_backs == []
}

fn is_cancel(_screen: Str, action: Str) -> Bool { action == "Cancel" }

test "the caller says which actions go back" {
  lines = ["one: Next > two", "two: Next > three", "three: Cancel > one, Back > one"]
  report = explored(lines, Options { max_steps: plenty, is_back: is_cancel })
  expect report.stray_backs.map(stray => copy stray.action) == ["Cancel"]
}
