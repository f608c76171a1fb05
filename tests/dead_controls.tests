import ../explorer { Control, Options, ProblemList, Report, explore }
import ./kiosk { gated, kiosk, kiosk_list }
import ./machines { Button, Machine, State, machine }

fn explored(lines: [Str], max_steps: Size = 1_000) -> Report {
  var program = machine(lines)
  explore(edit program, Options { max_steps })
}

// Each dead control's recipe, with spaces between its actions.
fn recipes(report: Report) -> List<Text> {
  report.dead_controls.map(each => (report.dead_recipe(each) else panic("no recipe")).join(" "))
}

test "a control that changes nothing is dead, and one that crashes isn't" {
  report = explored(["home: Share > home, Print > !, Help > help", "help: Share > home"])
  expect report.dead_controls == [Control { screen: "home", action: "Share" }]
}

test "a control that only changes what's on offer isn't dead" {
  report = explored(["page: More > page#more", "page#more: Less > page"])
  expect report.dead_controls == []
}

test "a control that only changes the order of the actions is dead" {
  report = explored([
    "list: Sort > list#sorted, Close > end",
    "list#sorted: Close > end, Sort > list",
    "end:",
  ])
  expect report.dead_controls == [Control { screen: "list", action: "Sort" }]
}

test "a control that was waiting for another gets a second chance" {
  report = explored([
    "terms: Next > terms, Accept > terms#accepted",
    "terms#accepted: Next > done, Accept > terms#accepted",
    "done:",
  ])
  expect report.screens == ["terms", "done"]
  expect report.inconsistencies.map(found => copy found.action) == ["Next"]

  // Nothing that the key or the actions show has changed.
  expect report.dead_controls == [Control { screen: "terms", action: "Accept" }]
}

test "a dead control's recipe presses it once, and is printed with no remark" {
  report = explored(["home: Refresh > home"], each(2, 1_000))
  expect recipes(report) == ["Refresh"]
  expect "{report}".ends_with("visible\n  \"Refresh\" on \"home\"\n    reset > \"Refresh\"")
}

test "a search that's cut short gives the run that really pressed a dead control" {
  report = explored(["home: Sound > sound", "sound: Mute > sound, Back > home"], 5)
  expect not report.is_finished and recipes(report) == ["Sound Back Sound Mute"]
}

const sound_menu: List<Str> = [
  "home: Settings > settings, Sound > sound",
  "settings: Audio > sound, Home > home",
  "sound: Mute > sound, Test > sound, Home > home",
]

test "a recipe takes the shortest route on the map, and not the one that was found first" {
  expect recipes(explored(sound_menu)) == ["Sound Mute", "Sound Test"]
}

fn is_sound(_screen: Str, action: Str) -> Bool { action == "Sound" }

test "a recipe goes round a forbidden action" {
  var program = machine(sound_menu)
  report = explore(edit program, Options { max_steps: 1_000, is_forbidden: is_sound })
  expect recipes(report) == ["Settings Audio Mute", "Settings Audio Test"]
}

test "a route is only walked if there are steps for all of it, and the search is finished anyway" {
  enough = explored(sound_menu).steps
  report = explored(sound_menu, enough - each(1..=3))
  expect report.is_finished and report.steps == enough - 3
  expect recipes(report) == ["Sound Mute", "Settings Audio Mute Test"]
}

const shared_help: List<Str> = [
  "home: Help > help#home, A > a",
  "a: B > b, Back > home",
  "b: C > c, Back > a",
  "c: Help > help#c, Mute > c, Back > b",
  "help#home: Back > home",
  "help#c: Back > c",
]

test "a recipe doesn't take a shortcut by a shared Help screen's Back" {
  expect recipes(explored(shared_help)) == ["A B C Mute"]
}

test "a recipe takes a link that has behaved in two ways, if it works" {
  report = explored([
    "home: Settings > settings, Sound > sound",
    "settings: Audio > sound",
    "sound: Mute > sound, Home > home#tired, Restart > home",
    "home#tired: Settings > settings",
  ])
  expect recipes(report) == ["Sound Mute"]
}

test "a control that the shortest route doesn't offer keeps a run that does" {
  report = explored(["page: Type > page#typed", "page#typed: Undo > page#typed"])
  expect report.dead_recipe(Control { screen: "page", action: "Undo" }) == ["Type", "Undo"]
}

test "a control that does something at the end of its route isn't dead, and is followed up" {
  report = explored([
    "home: Settings > settings, Sound > sound#direct",
    "settings: Audio > sound",
    "sound: Mute > sound, Home > home",
    "sound#direct: Mute > muted, Home > home",
    "muted: Print > !, Home > home",
  ])
  expect report.is_finished and report.dead_controls == [] and report.untried == []
  expect report.errors.map(error => copy error.recipe.actions) == [["Sound", "Mute", "Print"]]
}

test "a control that only a listed recipe shows to do something has its route walked first" {
  var program = machine([
    "home: Hall > hall, Wait > home#1",
    "hall: Back > home",
    "home#1: Hall > hall, Wait > home#2",
    "home#2: Hall > hall, Wait > home#3",
    "home#3: Hall > hall, Wait > hall",
  ])
  accepted = ProblemList.parse("varies \"home\" \"Wait\"\nreset{` > "Wait"`.repeat(4)}")
  report = explore(edit program, Options { max_steps: 1_000, accepted })
  expect report.dead_controls == []
  expect program.runs[1].map(press => copy press.action) == ["Wait"]
  expect program.runs[2].map(press => copy press.action) == ["Wait", "Wait", "Wait", "Wait"]
}

const remark = "    shorter on the map, but not walked: "

fn unwalked(report: Report) -> List<Text> {
  text = "{report}"
  text.lines().filter_map(line => Text(try line.strip_prefix(remark)))
}

test "a shorter route that there were too few steps for is printed, but isn't saved" {
  report = explored(sound_menu, explored(sound_menu).steps - each(1..=3))
  expect "{report}".cut_text("\n\n").1 == """
    Controls that did nothing visible
      "Mute" on "sound"
        reset > "Sound" > "Mute"
      "Test" on "sound"
        reset > "Settings" > "Audio" > "Mute" > "Test"
        shorter on the map, but not walked: reset > "Sound" > "Test"
    """
  expect report.saved().lines()[2..]
    == [`dead "sound" "Test"`, `  reset > "Settings" > "Audio" > "Mute" > "Test"`]
}

test "a route that was walked and went wrong isn't printed, but the next one may be" {
  enough = explored(shared_help).steps
  expect unwalked(explored(shared_help, enough)) == []
  expect unwalked(explored(shared_help, enough - 1)) == [`reset > "A" > "B" > "C" > "Mute"`]
}

// It has five levels, with four branches at each.
fn large_menu() -> Machine {
  Machine.new(List.filled_by(341, screen => {
    branches = List.filled_by(4, at => Button { label: "{at}", to: 4 * screen + 1 + at })
    var buttons: List<Button> = if screen < 85 { branches } else { [] }
    buttons.push(Button { label: "Mute", to: screen })
    if screen > 0 { buttons.push(Button { label: "Back", to: (screen - 1) / 4 }) }
    State { key: "{screen}", buttons }
  }))
}

test "in a large menu, each dead control has a short recipe or else a short route" {
  var menu = large_menu()
  max_steps = each(1_000, 3_000, 100_000)
  report = explore(edit menu, Options { max_steps })
  text = "{report}"
  lines = text.lines()
  for at, line in lines {
    if not line.starts_with("    reset") { continue }
    best = if lines.get(at + 1) is some(next) and next.starts_with(remark) { next } else { line }
    expect best.count(" > ") <= 5 and best.ends_with(` > "Mute"`)
  }

  expect report.saved().lines().size == 2 * report.dead_controls.size + report.no_way_home.size
  expect (unwalked(report) == []) == (max_steps == 100_000)
  expect report.dead_controls.size == 341 or max_steps == 1_000
}

fn kiosk_with_print(to: Str) -> Machine { kiosk(tickets: "Pay > !, Back > home, Print > {to}") }

const print_list = "{kiosk_list}dead \"tickets\" \"Print\"\n  reset > \"Tickets\" > \"Print\"\n"

test "a dead control is printed and saved with its recipe" {
  report = gated(kiosk_with_print("tickets"), "")
  expect report.saved() == print_list
  expect "{report}".split_text("\n\n").has("""
    Controls that did nothing visible
      "Print" on "tickets"
        reset > "Tickets" > "Print"
    """)
}

test "a dead control that's listed with no recipe is known, and is saved with one" {
  report = gated(kiosk_with_print("tickets"), "{kiosk_list}dead \"tickets\" \"Print\"\n")
  expect report.passes() and report.known_problems.size == 3
  expect not "{report}".contains("did nothing") and report.saved() == print_list
}

test "a dead control that's listed with its recipe is gone once it does something" {
  report = gated(kiosk_with_print("home"), print_list)
  expect report.gone_problems.map(problem => "{problem}") == [`dead "tickets" "Print"`]
  expect report.passes()
}
