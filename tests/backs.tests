import random
import ../explorer { Control, Options, Recipe, StrayBack, explore }
import ./helpers { explored, page_of }
import ./machines { Stacked, machine, welcoming }

const plenty = 10_000

test "a Back that skips a screen has gone astray" {
  report = explored(["one: Next > two", "two: Next > three, Back > one", "three: BACK > one"])
  expect report.stray_backs == [
    StrayBack {
      screen: "three",
      action: "BACK",
      expected: "two",
      landed_on: "one",
      recipe: Recipe { actions: ["Next", "Next", "BACK"], is_reproduced: true },
    },
  ]
}

test "a Back that returns to wherever its screen was opened from is right, and consistent" {
  report = explored([
    "home: Help > help#home, Files > files",
    "files: Help > help#files, Back > home",
    "help#home: Back > home",
    "help#files: Back > files",
  ])
  expect report.stray_backs == [] and report.inconsistencies == []
  expect report.links.count(link => link.from == "help") == 2
}

test "after an edit is saved, Back may go up a level or return to the edit" {
  report = explored([
    "home: List > list",
    "list: Edit > edit, Back > home",
    "edit: Save > list#saved",
    "list#saved: Edit > edit, Back > {each("home", "edit")}",
  ])
  expect report.stray_backs == []
}

test "a Back that goes up to a parent which a shortcut skipped has gone astray" {
  report = explored([
    "home: Settings > settings, Wifi > wifi",
    "settings: Wifi > wifi, Back > home",
    "wifi: Back > settings",
  ])
  expect "{report}" == """
    Mapped 3 screens and 5 links in 15 steps.

    Back actions that go astray
      "Back" on "wifi" led to "settings", and not to "home"
        reset > "Wifi" > "Back"
    """
}

test "Back on the home screen may lead anywhere" {
  report = explored(["home: Back > quit?, Files > files", "quit?: No > home", "files: Home > home"])
  expect report.stray_backs == []
}

test "Back isn't blamed on a page that turns out to be a starting page" {
  var program = welcoming(["welcome: Go on > home", "home: Back > quit?", "quit?: Go on > home"])
  report = explore(edit program, Options { max_steps: plenty })
  expect report.starts == ["welcome", "home"] and report.stray_backs == []
}

test "each Back that goes astray says where it should have led" {
  report = explored([
    "home: A > a, B > b",
    "a: Open > a2, Back > home",
    "b: Open > b2, Back > home",
    "a2: Back > home",
    "b2: Back > home",
  ])
  expect report.stray_backs.map(stray => "{stray.screen} to {stray.expected}")
    == ["a2 to a", "b2 to b"]
}

test "a Back that does nothing is a dead control" {
  report = explored(["home: Files > files", "files: Back > files"])
  expect report.stray_backs == []
  expect report.dead_controls == [Control { screen: "files", action: "Back" }]
}

test "the Back after one that went astray isn't blamed for it" {
  report = explored([
    "home: Sound > sound, Network > network",
    "sound: Back > wifi",
    "network: Wifi > wifi, Back > home",
    "wifi: Back > network",
  ])
  expect report.stray_backs.map(stray => copy stray.screen) == ["sound"]
}

test "Back needn't undo a switch, if both keys are on one page" {
  lines = [
    "home/on: Sound > sound/on",
    "home/off: Sound > sound/off",
    "sound/on: Mute > sound/off, Back > home/on",
    "sound/off: Unmute > sound/on, Back > home/off",
  ]
  expect explored(lines).stray_backs != []
  expect explored(lines, Options { max_steps: plenty, page_of }).stray_backs == []
}

test "a Back that undoes a change of tab, or else leaves the page, is consistent" {
  lines = [
    "home: Mail > mail/inbox",
    "mail/inbox: Sent > mail/sent, Write > draft, Back > home",
    "mail/sent: Back > mail/inbox",
    "draft: Send > mail/sent#draft, Back > mail/inbox",
    "mail/sent#draft: Back > draft",
  ]
  expect explored(lines).is_clean()
  expect explored(lines, Options { max_steps: plenty, page_of }).inconsistencies == []
}

fn is_cancel(_screen: Str, action: Str) -> Bool { action == "Cancel" }

test "the caller says which actions go back" {
  lines = ["one: Next > two", "two: Next > three", "three: Cancel > one, Back > one"]
  report = explored(lines, Options { max_steps: plenty, is_back: is_cancel })
  expect report.stray_backs.map(stray => copy stray.action) == ["Cancel"]
}

fn is_back_label(_screen: Str, action: Str) -> Bool { action == "Back" }

test "a Back that's forbidden is left alone" {
  lines = ["one: Next > two", "two: Back > one, Home > one"]
  report = explored(lines, Options { max_steps: plenty, is_forbidden: is_back_label })
  expect report.is_clean() and report.forbidden == [Control { screen: "two", action: "Back" }]
}

test "a Back that's only right for the first way in is caught" {
  report = explored([
    "home: Help > help, Files > files",
    "help: Back > home",
    "files: Help > help, Back > home",
  ])
  expect report.stray_backs == [
    StrayBack {
      screen: "help",
      action: "Back",
      expected: "files",
      landed_on: "home",
      recipe: Recipe { actions: ["Files", "Help", "Back"], is_reproduced: true },
    },
  ]
}

test "a Back that's wired to home is caught, even if the search had come in from there before" {
  report = explored([
    "home: Help > help, Files > files",
    "help: Back > home, Close > home",
    "files: Help > help, Back > home",
  ])
  expect report.stray_backs.map(stray => copy stray.recipe)
    == [Recipe { actions: ["Files", "Help", "Back"], is_reproduced: true }]
}

test "a Back is still tried again without the detour, if the reset leads somewhere new" {
  // Help's Back is wired to home.
  var program = welcoming([
    "welcome: home > home",
    "home: help > help, files > files",
    "help: Back > home, home > home",
    "files: help > help, Back > home",
  ])
  report = explore(edit program, Options { max_steps: plenty })
  expect report.stray_backs.map(stray => copy stray.recipe.actions) == [["files", "help", "Back"]]
}

test "a Back isn't tried again after a link that only its own submenu has" {
  var menu = machine(["home: Files > files", "files: Open > file, Back > home", "file: Up > files"])
  expect explore(edit menu, Options { max_steps: plenty }).is_clean() and menu.runs.size == 1
}

test "a Back that bounces between the last two screens is caught" {
  report = explored([
    "home: Files > files",
    "files: Open > file, Back > home",
    "file: Back > files#again",
    "files#again: Open > file, Back > file",
  ])
  expect report.stray_backs == [
    StrayBack {
      screen: "files",
      action: "Back",
      expected: "home",
      landed_on: "file",
      recipe: Recipe { actions: ["Files", "Open", "Back", "Back"], is_reproduced: true },
    },
  ]
}

fn generate_opens(seed: u32, has_cycles: Bool) -> List<List<Int>> {
  var dice = random.new(seed)
  count = 2 + dice.below(10)
  List.filled_by(count, from => {
    var opens = List<Int>()
    for to in 0..count {
      if (to > from or (has_cycles and to < from)) and dice.below(3) == 0 { opens.push(to) }
    }

    opens
  })
}

test "a program with a sound stack is never blamed" (seed: u32, is_browser: Bool) {
  var program = Stacked { opens: generate_opens(seed, true), is_browser }
  report = explore(edit program, Options { max_steps: plenty })
  expect report.is_finished and report.stray_backs == [] and report.inconsistencies == []
  expect report.no_way_home == []
}

fn page_in(screen: Str, pages: [Int]) -> Text {
  "{pages[screen.to_int() else panic("a key is a number")]}"
}

test "a sound program is clean, however its screens are grouped into pages" (seed: u32) {
  opens = generate_opens(seed, each(false, true))
  var dice = random.new(seed), program = Stacked { opens, is_browser: each(false, true) }
  for _ in 0..20 {
    pages = opens.map(_ => dice.below(opens.size))
    report = explore(edit program, Options { max_steps: plenty, page_of: page_in(_, pages) })
    expect report.stray_backs == [] and report.inconsistencies == [] and report.no_way_home == []
    expect report.is_clean()
  }
}

test "a sound program isn't clean until the last step that the search wanted" (seed: u32, cut: u8) {
  var program = Stacked { opens: generate_opens(seed, true), is_browser: each(false, true) }
  whole = explore(edit program, Options { max_steps: plenty })
  expect whole.is_clean()
  for max_steps in [whole.steps - 1, Int(cut) % whole.steps] {
    expect not explore(edit program, Options { max_steps }).is_clean()
  }
}

test "a Back that's wired to home is caught if another screen opens its own" (seed: u32, pick: u8) {
  opens = generate_opens(seed, false)
  faulty = 1 + Int(pick) % (opens.size - 1)
  var program = Stacked { opens, is_browser: false, faulty }
  report = explore(edit program, Options { max_steps: plenty })
  is_exposed = report.links.any(link => link.from != "0" and link.action == "{faulty}")
  expect report.stray_backs.map(stray => "{stray.screen} to {stray.landed_on}")
    == if is_exposed { ["{faulty} to 0"].list() } else { [] }
}

test "a way home that needs a long history to be unwound is found" {
  var program = Stacked { opens: generate_opens(25, true), is_browser: true }
  expect explore(edit program, Options { max_steps: plenty }).no_way_home == []
}

test "a way home is found when Back has to step through a page's screens" {
  opens: List<List<Int>> = [[4, 6, 7], [3], [8], [7], [1, 3], [2], [7], [1, 6, 8], [2, 6, 7]]
  pages: List<Int> = [6, 3, 5, 5, 1, 8, 2, 0, 5]
  var program = Stacked { opens, is_browser: true }
  report = explore(edit program, Options { max_steps: plenty, page_of: page_in(_, pages) })
  expect report.no_way_home == []
}

test "a screen isn't a trap if Back undoes the move within a page that led to it" {
  var program = Stacked { opens: [[4], [3], [1, 3], [1, 2], [1]], is_browser: true }
  pages: List<Int> = [4, 0, 1, 0, 0]
  report = explore(edit program, Options { max_steps: plenty, page_of: page_in(_, pages) })
  expect report.traps == []
}
