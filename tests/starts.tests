// Recipes, in programs whose resets lead to more than one screen.

import ../explorer { Control, Options, ProblemList, Recipe, Report, explore }
import ./helpers { is_home, page_of, reproduced, verdicts }
import ./machines { Machine, alternating, machine, welcoming }

fn explored(take program: Machine, list: Str = "", max_retries: Size = 10) -> Report {
  accepted = ProblemList.parse(list)
  explore(edit program, Options { max_steps: 1_000, is_home, page_of, max_retries, accepted })
}

fn kiosk(pay: Str) -> Machine {
  welcoming([
    "welcome: Continue > home",
    "home: Tickets > tickets",
    "tickets: Pay > {pay}, Back > home",
  ])
}

test "a crash's recipe leaves out the welcome screen, so it's gone once it's mended" {
  report = explored(kiosk("!"), max_retries: each(0, 10, 1 << 50))
  expect report.errors.map(error => copy error.recipe) == [reproduced(["Tickets", "Pay"])]
  expect report.is_finished
  expect verdicts(explored(kiosk("home"), report.saved())) == [`gone error "tickets" "Pay"`]
}

test "so does a trap's" {
  lines: List<Str> = [
    each("welcome: Continue > home", "welcome: Continue > language"),
    "home: Language > language",
  ]
  report = explored(welcoming(lines + ["language:"]))
  expect report.trap_entrances.map(each => copy each.recipe) == [reproduced(["Language"])]
  expect verdicts(explored(welcoming(lines + ["language: Home > home"]), report.saved()))
    == [`gone trap "language"`]
}

fn speaker(mute: Str) -> Machine {
  welcoming(["welcome: Start > sound", "home: Sound > sound", "sound: Mute > {mute}, Home > home"])
}

test "so does a dead control's" {
  saved = explored(speaker("sound")).saved()
  expect saved.lines() == [`dead "sound" "Mute"`, `  reset > "Sound" > "Mute"`]
  expect verdicts(explored(speaker("home"), saved)) == [`gone dead "sound" "Mute"`]
}

test "a problem that only the welcome screen leads to keeps its real run" {
  program = welcoming(["welcome: Tour > tour", "home:", "tour: Mute > tour, Play > !"])
  report = explored(program)
  expect report.errors.map(error => copy error.recipe)
    == [Recipe { actions: ["Tour", "Mute", "Play"], is_reproduced: false }]
  expect report.dead_controls.map(each => report.dead_recipe(each)) == [["Tour", "Mute"]]
}

test "a replay counts whichever screen of the starting page it begins on" {
  program = alternating([
    "home/day: Tickets > tickets",
    "home/night: Tickets > tickets",
    "tickets: Back > home/day, Pay > !",
  ])
  expect explored(program, max_retries: each(0, 10)).errors.map(error => copy error.recipe)
    == [reproduced(["Tickets", "Pay"])]
}

test "a replay waits for the one start that leads to its problem" {
  (day, night) = each(("Tickets > tickets", ""), ("Sleep > !", "Tickets > tickets"))
  program = alternating(["home/day: {day}", "home/night: {night}", "tickets: Pay > !"])
  expect explored(program).errors.last()?.recipe == reproduced(["Tickets", "Pay"])
}

test "a problem on the welcome screen is reproduced, if a later run can get there" {
  program = welcoming(["welcome: Tour > !", "home: {each("About", "Back")} > welcome"])
  expect explored(program).errors.map(error => error.recipe.is_reproduced) == [true]
}

test "a listed recipe that only one start offers is tried from each, so its problem can be gone" {
  (day, night) = each(("Tickets > tickets", ""), ("Sleep > !", "Tickets > tickets"))
  program = alternating(["home/day: {day}", "home/night: {night}", "tickets: Pay > home/day"])
  report = explored(program, "error \"tickets\" \"Pay\"\nreset > \"Tickets\" > \"Pay\"")
  expect verdicts(report).last() == `gone error "tickets" "Pay"`
}

test "a dead control that needs hidden state keeps that, and loses the welcome screen" {
  program = welcoming([
    "welcome: Continue > home",
    "home: Open > files, New > page",
    "page: Edit > page#typed, Open > page, Type > page#typed",
    "files: Edit > page#typed",
    "page#typed: Open > page#typed, Save > page#typed, Type > page#typed",
  ])
  saved = explored(program).saved()
  expect saved.contains(`dead "page" "Save"`) and not saved.contains("Continue")
}

test "an action that was first missing after the welcome screen gets a later run's recipe" {
  program = welcoming([
    "welcome: Start > cart#empty",
    "home: Cart > cart, Clear > cleared",
    "cleared: Cart > cart#empty",
    "cart: Pay > home",
    "cart#empty:",
  ])
  expect explored(program).inconsistencies.map(ways => copy ways.second.recipe)
    == [reproduced(["Clear", "Cart"])]
}

test "a trap that only the welcome screen opens from outside is reached through the other traps" {
  program = welcoming([
    "welcome: Start > failed",
    "home: Update > update",
    "update: Install > failed",
    "failed:",
  ])
  expect explored(program).trap_entrances.map(each => copy each.recipe)
    == [reproduced(["Update", "Install"]), reproduced(["Update"])]
}

test "an action that only the welcome screen led to is tried once a later start leads there" {
  states = machine([
    "home/welcome: Back > home/night, Tour > tour, Tips > tips",
    "home/day: Open > files, About > home/welcome",
    "home/night: Wait > home/night, Open > mail",
    "mail: Next > draft",
    "draft: Next > home/night, Save > !",
    "files: Open > tips",
    "tips: Tour > tour",
    "tour: Play > !",
  ]).states
  report = explored(Machine.new(states, [1, 2]))
  expect report.untried == [] and report.errors.size == 2
}

fn is_skip(_screen: Str, action: Str) -> Bool { action == "Skip" }

test "a welcome screen's second button stays untried, so it has to be forbidden" {
  var program = welcoming([
    "welcome: Continue > home, Skip > home",
    "home: Tickets > tickets",
    "tickets: Back > home",
  ])
  report = explored(program)
  expect report.is_finished and report.steps == 25 and not report.passes()
  expect report.untried == [Control { screen: "welcome", action: "Skip" }]

  without_skip = explore(edit program, Options { max_steps: 1_000, is_home, is_forbidden: is_skip })
  expect without_skip.is_clean() and without_skip.steps == 4
}

test "a dead control's second reset shows up a welcome screen that wasn't declared" {
  (max_steps, steps, unexpected) = each((1_000, 13, "home"), (3, 3, ""))
  var program = welcoming(["welcome: Refresh > welcome", "home:"])
  report = explore(edit program, Options { max_steps })
  expect report.is_finished and report.steps == steps
  expect report.unexpected_starts.join(" ") == unexpected
  expect report.saved().lines() == [`dead "welcome" "Refresh"`, `  reset > "Refresh"`]
}

test "a start that comes back rarely isn't a welcome screen" {
  states = machine(["home/tip: Read > !", "home/plain:"]).states
  report = explored(Machine.new(states, [1, 1, 1, 1, 0]))
  expect "{report}" == """
    Mapped 2 screens and 0 links in 19 steps.

    Errors
      "Read" on "home/tip": "Read broke"
        reset > "Read"
    """
}

test "a later run to a dead control beats a shorter one from the welcome screen" {
  program = welcoming([
    "welcome: Start > sound",
    "home: Settings > settings",
    "settings: Sound > sound, Home > home",
    "sound: Mute > sound, Home > home",
  ])
  expect "{explored(program)}" == """
    Mapped 4 screens and 6 links in 24 steps.

    Controls that did nothing visible
      "Mute" on "sound"
        reset > "Settings" > "Sound" > "Mute"
    """
}
