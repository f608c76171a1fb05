import tasks
import ../explorer { Control, Crash, Link, Options, Program, ResetFailed, explore }
import ./machines { machine }

const plenty = 10_000

test "every screen and link of a menu is mapped" {
  var menu = machine(["home: Files > files, Help > help", "files: Close > home", "help:"])
  report = explore(edit menu, Options { max_steps: plenty })
  expect report.is_finished and report.untried == []
  expect report.starts == ["home"] and report.screens == ["home", "files", "help"]
  expect report.links == [
    Link { from: "home", action: "Files", to: "files" },
    Link { from: "files", action: "Close", to: "home" },
    Link { from: "home", action: "Help", to: "help" },
  ]
}

test "it heads for the nearest untried action" {
  var menu = machine([
    "a: Next > b, Far > end",
    "b: Next > c",
    "c: Next > d, Near > end",
    "d: Up > c2",
    "c2: Up > c",
    "end:",
  ])
  _ = explore(edit menu, Options { max_steps: plenty })

  // The last four runs check the ways into b and end, which are traps.
  expect menu.runs.map(run => run.map(press => copy press.action).join(" "))
    == ["Next Next Next Up Up Near", "Far", "Next", "Next", "Far", "Far"]
}

fn confirms_erase(screen: Str, action: Str) -> Bool { screen == "erase?" and action == "Yes" }

test "an action can be forbidden on one screen and allowed on another" {
  var menu = machine([
    "home: Erase > erase?, Save > save?",
    "erase?: Yes > erased, No > home",
    "save?: Yes > home",
    "erased:",
  ])
  report = explore(edit menu, Options { max_steps: plenty, is_forbidden: confirms_erase })
  expect report.screens == ["home", "erase?", "save?"]
  expect report.links.has(Link { from: "save?", action: "Yes", to: "home" })
  expect report.forbidden == [Control { screen: "erase?", action: "Yes" }] and report.untried == []
}

test "it goes on after a crash" {
  var menu = machine(["home: Print > !, Help > help", "help:"])
  report = explore(edit menu, Options { max_steps: plenty })
  expect report.links == [Link { from: "home", action: "Help", to: "help" }]
  expect report.untried == []
}

// It has no last screen, and its actions take time.
type Counter { count: Int = 0, resets_left: Int = 9 }

Counter is Program {
  fn reset(edit self) fails Crash {
    if @resets_left == 0 { fail Crash { message: "worn out" } }
    @resets_left -= 1
    @count = 0
  }

  fn key(self) -> Text fails Crash {
    if @count < 0 { fail Crash { message: "can't draw {@count}" } }
    "{@count}"
  }

  fn actions(self) -> List<Text> {
    if @resets_left == 0 { ["Down", "Up"] } else { ["Up"] }
  }

  fn perform(edit self, action: Str) {
    _ = tasks.sleep(1s)
    @count += if action == "Up" { 1 } else { -1 }
  }
}

test "a program without end is explored until the steps run out" {
  var counter = Counter {}
  report = explore(edit counter, Options { max_steps: 4 })
  expect not report.is_finished and report.steps == 4 and counter.count == 3
  expect report.untried == [Control { screen: "3", action: "Up" }]
}

test "with no steps, the program isn't touched" {
  var menu = machine(["home:"])
  report = explore(edit menu, Options { max_steps: 0 })
  expect not report.is_finished and report.screens == [] and menu.runs == []
}

test "a reset that fails is a failure, which holds what was found" {
  var counter = Counter { resets_left: 1 }
  _ = explore(edit counter, Options { max_steps: plenty }) catch ResetFailed(failure) {
    expect "{failure}" == "the program couldn't be reset: worn out"
    expect not failure.so_far.is_finished and failure.so_far.screens == ["0"]

    // It reset, pressed Down, and tried to reset again.
    expect failure.so_far.steps == 3
    return
  }

  panic("it should have failed")
}
