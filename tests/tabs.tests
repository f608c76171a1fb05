// Programs with a stack of screens, whose pages have several screens each.

import graph
import random
import ../explorer { Options, ProblemList, Report, explore }
import ./helpers { is_home, page_of, verdicts }
import ./machines { Button, Effect, Machine, State, machine, welcoming }

fn explored(take program: Machine, list: Str = "", max_steps: Size = 1_000) -> Report {
  explore(edit program, Options { max_steps, is_home, page_of, accepted: ProblemList.parse(list) })
}

test "a wrong Back on a page's second screen is caught" {
  program = machine([
    "home: Help > help/1, Files > files",
    "files: Help > help/1, Back > home",
    "help/1: More > help/2",
    "help/2: Less > help/1, Back > home",
  ])
  expect "{explored(program)}".cut_text("\n\n").1 == """
    Back actions that go astray
      "Back" on "help/2" led to "home", and not to "files"
        reset > "Files" > "Help" > "More" > "Back"
    """
  listed = `back "help/2" "Back" "home"`
  expect verdicts(explored(program, listed)) == ["known {listed}"]
}

test "a right one isn't blamed" {
  program = machine([
    "home: Help + help/1, Files + files",
    "files: Help + help/1, Back",
    "help/1: More > help/2",
    "help/2: Less > help/1, Back",
  ])
  expect explored(program).is_clean()
}

test "a way home may need a move to the tab that has the Back" {
  program = machine([
    "home: Shop + shop/about",
    "shop/about: Items > shop/items, Back",
    "shop/items: About > shop/about, Hat + hat",
    "hat: Shop + shop/about, Back",
  ])
  expect explored(program).is_clean()
}

test "a page isn't a trap just because its Back was never pressed where it would lead home" {
  program = machine([
    "home: Mail + mail/inbox",
    "mail/inbox: Search + mail/search, Folders > mail/folders",
    "mail/search: Inbox > mail/inbox",
    "mail/folders: Back",
  ])
  expect explored(program).is_clean()
}

test "a way home doesn't take a move within a page that Back would only undo" {
  program = machine([
    "home: Reviews + shop/reviews, Shop + shop/about",
    "shop/reviews: Back",
    "shop/about: Items > shop/items, Back",
    "shop/items: Reviews + shop/reviews, Menu > shop/menu, Hat + hat",
    "shop/menu: About > shop/about",
    "hat: Shop + shop/about, Back",
  ])
  expect explored(program).is_clean()
}

test "a walk home ends even if the Back that it heads for isn't on offer" {
  program = machine([
    "home: Open > page/a#bare, Edit > page/b, View > page/c",
    "page/a#bare: B > page/b#bare, C > page/c#a",
    "page/b#bare: A > page/a#bare",
    "page/b: Back > page/d, A > page/a#bare",
    "page/c#a: Back > page/a#bare",
    "page/d:",
    "page/c: Back > home",
  ])
  expect explored(program).is_finished
}

test "a welcome screen hides no way home" {
  program = welcoming([
    "welcome: Go > home",
    "home: 1 + 1, 2 + 2",
    "1: 3 + 3, Back, 6 + 6, 2 + 2, 4 + 4",
    "2: Back, 5 + 5",
    "3: 7 + 7, 4 + 4, Back",
    "4: 8 + 8, Back, 7 + 7, 6 + 6",
    "5: Back, 7 + 7",
    "6: Back",
    "7: Back",
    "8: Back",
  ])
  expect explored(program).is_clean()
}

test "a screen that only opens a shared Help has no known way home" {
  program =
    machine(["home: Help + help, Language + language", "help: Back", "language: Help + help"])
  expect verdicts(explored(program)) == [`new stranded "language"`]
}

// Where a program's resets lead.
type Starts = one | after_welcome | two_in_turn

// Its pages open each other's screens, and some of the screens have a Back, which works. A move
// within a page may have no way back. In a browser it's pushed, and every screen has a Back.
fn generate(edit dice: random.Rng, starts: Starts) -> Machine {
  var keys: List<Text> = match starts {
    :one => ["home"]
    :after_welcome => ["welcome", "home"]
    :two_in_turn => ["home/day", "home/night"]
  }

  first = keys.size
  for page in 0..2 + dice.below(9) {
    for tab in 0..=dice.below(3) { keys.push("{page}/{tab}") }
  }

  is_browser = dice.below(4) == 0
  var states = keys.map(key => State { key, buttons: [] })
  for from, key in keys {
    edit buttons = states[from].buttons
    if key == "welcome" {
      buttons.push(Button { label: "Go", to: 1 })
      continue
    }

    for to in first..keys.size {
      is_tab = page_of(keys[to]) == page_of(key)
      if to == from or dice.below(if is_tab { 3 } else { keys.size }) >= 2 { continue }
      effect: Effect = if is_tab and not is_browser { :replaces } else { :pushes }
      buttons.push(Button { label: "{buttons.size}", to, effect })
    }

    if from >= first and (is_browser or dice.below(3) > 0) {
      buttons.push(Button { label: "Back", to: none, effect: :pops })
    }

    dice.shuffle(edit buttons)
  }

  Machine.new(states, match starts {
    :one => [0]
    :after_welcome => [1]
    :two_in_turn => [1, 0]
  })
}

fn page(program: Machine, state: Size) -> Text { page_of(program.states[state].key) }

// The states that these lead to without a Back, by the moves that `can_go` accepts.
fn reached(program: Machine, starts: [Size], can_go: fn(Size, Size) -> Bool) -> Set<Size> {
  graph.reachable(starts, from => {
    onward = program.states[from].buttons.filter(button => button.label != "Back")
    onward.filter_map(button => button.to).filter(to => can_go(from, to))
  })
}

fn with_wired_back(program: Machine, faulty: Size, landing: Size) -> Machine {
  var states = copy program.states
  states[faulty].buttons.retain(button => button.label != "Back")
  states[faulty].buttons.push(Button { label: "Back", to: landing, effect: :pushes })
  Machine.new(states, program.later_starts)
}

test "a Back that's wired to one place is caught, if its page can be opened from others" (
  seed: u32,
) {
  var dice = random.new(seed)
  sound = generate(edit dice, each(Starts.all))
  for _ in 0..3 {
    (faulty, landing) = (dice.below(sound.states.size), dice.below(sound.states.size))
    (own, other) = (page(sound, faulty), page(sound, landing))
    if own == "home" or own == "welcome" or own == other { continue }
    report = explored(with_wired_back(sound, faulty, landing), max_steps: 1_000_000)

    // A search that needs only one reset can't know of a second start.
    starts: List<Size> =
      report.starts.filter_map(key => sound.states.find_where(state => state.key == key))
    exposed =
      reached(sound, starts, (from, to) => { (page(sound, from), page(sound, to)) != (other, own) })

    expect not exposed.has(faulty) or report.stray_backs.any(stray => {
      stray.screen == sound.states[faulty].key and stray.recipe.is_reproduced
    })
  }
}

test "a Back that works is never blamed, and every action is tried" (seed: u32) {
  var dice = random.new(seed)
  report = explored(generate(edit dice, each(Starts.all)), max_steps: 1_000_000)
  expect report.stray_backs == [] and report.inconsistencies == []
  expect report.is_finished and report.untried == []
}

// Whether this state is home, or moves within its page lead to a Back.
fn can_go_back(program: Machine, state: Size) -> Bool {
  tabs = reached(program, [state], (from, to) => page(program, from) == page(program, to))
  page(program, state) == "home"
    or tabs.any(tab => program.states[tab].buttons.any(button => button.label == "Back"))
}

test "a screen that can get home by Backs and moves within pages has a known way" (seed: u32) {
  var dice = random.new(seed)
  program = generate(edit dice, each(Starts.all))
  report = explored(program, max_steps: 1_000_000)
  opened = reached(program, program.later_starts, (from, _) => can_go_back(program, from))
  for state in opened {
    expect not (can_go_back(program, state) and report.no_way_home.has(program.states[state].key))
  }
}
