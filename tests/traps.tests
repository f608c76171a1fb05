import ../explorer { Options, Recipe, Report, TrapEntrance, explore }
import ./machines { machine }

const plenty = 10_000

fn explored(lines: [Str], options: Options = Options { max_steps: plenty }) -> Report {
  var program = machine(lines)
  explore(edit program, options)
}

const updater: List<Str> = [
  "home: Help > help, Update > checking",
  "help: Close > home",
  "checking: Wait > failed",
  "failed: Retry > checking, Details > !",
]

test "a loop with no way out is a trap, and comes with the way in" {
  report = explored(updater)
  expect report.traps == ["checking", "failed"]
  expect report.trap_entrances == [
    TrapEntrance {
      screen: "checking",
      recipe: Recipe { actions: ["Update"], is_reproduced: true },
    },
  ]
}

test "a screen isn't a trap while an action behind it is untried" {
  report = explored(updater, Options { max_steps: each(0..8) })
  expect report.traps == []
}

fn is_details(_screen: Str, action: Str) -> Bool { action == "Details" }

test "a screen isn't a trap if a forbidden action might be the way out" {
  expect explored(updater, Options { max_steps: plenty, is_forbidden: is_details }).traps == []
}

fn is_done(screen: Str) -> Bool { screen == "done" }

test "a wizard's last screen is a trap, unless it counts as home" {
  wizard = ["welcome: Next > name", "name: Next > done", "done:"]
  expect explored(wizard).traps == ["name", "done"]
  expect explored(wizard, Options { max_steps: plenty, is_home: is_done }).traps == []
}

fn before_slash(screen: Str) -> Text { screen.cut('/').0 }

test "every screen on the starting page is home" {
  inbox = ["home/unread: Read > mail", "mail: Close > home/read", "home/read: Read > mail"]
  expect explored(inbox).traps == ["mail", "home/read"]
  expect explored(inbox, Options { max_steps: plenty, page_of: before_slash }).traps == []
}
