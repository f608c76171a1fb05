import ../explorer { Options, Program, Recipe, TrapEntrance, explore }
import ./helpers { explored, page_of }

const plenty = 10_000

const updater: List<Str> = [
  "home: Help > help, Update > checking",
  "help: Close > home",
  "checking: Wait > failed",
  "failed: Retry > checking, Details > !",
]

test "a loop with no way out is a trap, and comes with the way in" {
  report = explored(updater)
  expect report.traps == ["checking", "failed"] and report.no_way_home == report.traps
  expect report.trap_entrances == [
    TrapEntrance {
      screen: "checking",
      recipe: Recipe { actions: ["Update"], is_reproduced: true },
    },
  ]
}

test "each way into the traps is reported, even to a trap that was first found behind another" {
  home =
    each("home: Update > checking, Restore > failed", "home: Restore > failed, Update > checking")
  report = explored([home, "checking: Wait > failed", "failed:"])
  expect Set.of(report.trap_entrances) == Set.of([
    TrapEntrance {
      screen: "checking",
      recipe: Recipe { actions: ["Update"], is_reproduced: true },
    },
    TrapEntrance { screen: "failed", recipe: Recipe { actions: ["Restore"], is_reproduced: true } },
  ])
}

test "a screen isn't a trap while an action behind it is untried" {
  report = explored(updater, Options { max_steps: each(0..8) })
  expect report.traps == []
}

test "a trap is reported even if there are no steps left to replay the way in" {
  report = explored(["home: Quit > gone, Help > home", "gone:"], Options { max_steps: 2 })
  expect report.trap_entrances[0].recipe == Recipe { actions: ["Quit"], is_reproduced: false }
}

fn is_details(_screen: Str, action: Str) -> Bool { action == "Details" }

test "a screen isn't a trap if a forbidden action might be the way out" {
  report = explored(updater, Options { max_steps: plenty, is_forbidden: is_details })
  expect report.traps == [] and report.no_way_home == ["checking", "failed"]
}

fn is_done(screen: Str) -> Bool { screen == "done" }

test "a wizard's last screen is a trap, unless it counts as home" {
  wizard = ["welcome: Next > name", "name: Next > done", "done:"]
  expect explored(wizard).traps == ["name", "done"]
  expect explored(wizard, Options { max_steps: plenty, is_home: is_done }).traps == []
}

test "every screen on the starting page is home" {
  inbox = ["home/unread: Read > mail", "mail: Close > home/read", "home/read: Read > mail"]
  expect explored(inbox).traps == ["mail", "home/read"]
  expect explored(inbox, Options { max_steps: plenty, page_of }).traps == []
}

fn is_first_done(screen: Str) -> Bool { screen == "done/1" }

test "marking a screen as home doesn't cover the rest of its page" {
  options = Options { max_steps: 1_000, page_of, is_home: is_first_done }
  report = explored(["home: Start > done/1", "done/1: Details > done/2", "done/2:"], options)
  expect "{report}" == """
    Mapped 3 screens and 2 links in 9 steps.

    Traps
      "done/2"
        reset > "Start" > "Details"
    """
}

test "a shared Help screen isn't a way home" {
  report = explored([
    "home: Help > help#home, Update > stuck",
    "stuck: Help > help#stuck",
    "help#home: Back > home",
    "help#stuck: Back > stuck",
  ])
  expect report.no_way_home == ["stuck"]

  // The map has a path from there, so it can't be called a trap.
  expect report.traps == []
}

test "a way home through a shared screen is found by walking it" {
  report = explored([
    "home: Help > help#home, Files > files",
    "files: Help > help#files, Close > home",
    "help#home: Back > home, Topic > topic#home, Quit > !",
    "help#files: Back > files, Topic > topic#files, Quit > !",
    "topic#home: Close > help#home",
    "topic#files: Close > help#files",
  ])
  expect report.no_way_home == []
}

test "a way home is walked from a screen that no steady route leads to" {
  // The hall only sometimes offers the way into the vault, and only sometimes the way home.
  report = explored([
    "home: Back > hall, Save > home",
    "hall: Next > hall#far, Exit > home, Skip > hall#far",
    "hall#far: Back > vault, Next > hall",
    "vault: Open > hall, Save > hall",
  ])
  expect report.screens.has("vault") and report.no_way_home == []
}

// Shows the screens in its list in turn, whatever is done to it, and then stays on "home".
type Slides { screens: List<Text>, shown: Size = 0 }

fn Slides.slide(self) -> Text { @screens.get(@shown - 1) else "home" }

Slides is Program {
  fn reset(edit self) { @shown += 1 }
  fn perform(edit self, _action: Str) { @shown += 1 }
  fn key(self) -> Text { @slide().cut('#').0 }

  fn actions(self) -> List<Text> {
    match @slide() {
      "welcome" => ["Tour", "Tips"]
      "tour" => ["Close"]
      else => []
    }
  }
}

test "a run has gone home even if only a later reset shows that screen to be home" {
  // The first run ends on "home". In the second, Close is missing, so it isn't steady.
  var slides = Slides { screens: ["welcome", "tour", "home", "welcome", "tour#bare"] }
  report = explore(edit slides, Options { max_steps: plenty })
  expect report.starts == ["welcome", "home"] and report.no_way_home == []
}
