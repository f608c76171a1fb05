// Explores generated programs, and compares each report with the program's own record of what was
// done to it. A Machine panics if it's given an action that it isn't offering.

import random
import ../explorer { Control, Error, Link, Options, ProblemList, Report, Way, explore }
import ./machines { Button, Machine, Placeholder, Press, Slow, State }

const labels: List<Text> = ["Back", "Next", "Open", "Save", "Erase"]
const plenty = 1_000_000

// With fewer keys than states, some keys stand for several states.
fn generate(seed: u32, has_hidden_state: Bool) -> Machine {
  var dice = random.new(seed)
  count = 1 + dice.below(14)
  Machine.new(List.filled_by(count, state => {
    var buttons = List<Button>()
    for label in labels {
      if dice.below(2) == 0 { continue }
      to: Size? = if dice.below(12) == 0 { none } else { dice.below(count) }
      buttons.push(Button { label, to })
    }

    State { key: "{if has_hidden_state { dice.below(count) } else { state }}", buttons }
  }))
}

fn is_forbidden(screen: Str, action: Str) -> Bool { action == "Erase" and screen != "1" }

fn run(edit machine: Machine, max_steps: Size) -> Report {
  explore(edit machine, Options { max_steps, is_forbidden, max_retries: 0 })
}

test "nothing forbidden is pressed, and the steps are counted and kept to" (seed: u32, limit: u8) {
  var machine = generate(seed, each(false, true))
  report = run(edit machine, limit)
  expect machine.runs.all(run => run.all(press => not is_forbidden(press.from, press.action)))
  expect report.steps == machine.steps() and report.steps <= limit
  expect report.is_finished or report.steps == limit
}

test "the links on the map are just those that happened" (seed: u32, limit: u8) {
  var machine = generate(seed, each(false, true))
  report = run(edit machine, limit)
  var happened = Set<Link>()
  for press in machine.runs.flat_map(run => copy run) {
    if press.to is some(to) {
      happened.add(Link { from: press.from, action: press.action, to })
    }
  }

  expect report.links == happened.keys()
}

test "unless a program is random, every allowed action that's seen gets tried" (seed: u32) {
  var machine = generate(seed, each(false, true))
  report = run(edit machine, plenty)
  expect report.is_finished and report.untried == []
}

test "however few its steps, it's only called finished if it tried them all" (
  seed: u32,
  limit: u8,
) {
  var machine = generate(seed, each(false, true))
  report = run(edit machine, limit)
  expect report.untried == [] or not report.is_finished
}

// The states that the allowed buttons can lead to from this one, including itself.
fn reachable(machine: Machine, from: Size) -> List<Size> {
  var found: List<Size> = [from], next = 0
  while next < found.size {
    state = machine.states[found[next]]
    for button in state.buttons {
      if button.to is some(to) and not is_forbidden(state.key, button.label) {
        found.push_unique(to)
      }
    }

    next += 1
  }

  found
}

test "if keys hide nothing, the map is the whole program" (seed: u32) {
  var machine = generate(seed, false)
  report = run(edit machine, plenty)
  var links = Set<Link>(), forbidden = Set<Control>(), dead = Set<Control>()
  for id in reachable(machine, 0) {
    State { key, buttons } = machine.states[id]
    for button in buttons {
      if is_forbidden(key, button.label) {
        forbidden.add(Control { screen: key, action: button.label })
      } else if button.to is some(to) {
        links.add(Link { from: key, action: button.label, to: "{to}" })
        if to == id { dead.add(Control { screen: key, action: button.label }) }
      }
    }
  }

  expect Set.of(report.links) == links and Set.of(report.forbidden) == forbidden
  expect Set.of(report.dead_controls) == dead and report.inconsistencies == []
}

// The fewest allowed presses that lead from a start to each state that can be reached.
fn distances(machine: Machine, start: Size = 0) -> Map<Text, Int> {
  var found = Map<Text, Int>()
  found["{start}"] = 0
  for _ in machine.states {
    for state in machine.states {
      from = found.get(state.key) else continue
      for button in state.buttons {
        if button.to is some(to) and not is_forbidden(state.key, button.label) {
          found["{to}"] = min(from + 1, found.get("{to}") else (from + 1))
        }
      }
    }
  }

  found
}

test "if keys hide nothing, a dead control's recipe is a shortest route and then the control" (
  seed: u32,
) {
  var machine = generate(seed, false)
  report = run(edit machine, plenty)
  for control in report.dead_controls {
    Control { screen, action } = control
    recipe = report.dead_recipe(control) else panic("it has a recipe")
    expect recipe.size == distances(machine)[screen] + 1 and was_run(machine, recipe)
    expect replay(machine, recipe)?.last_press == Press { from: screen, action, to: screen }
  }
}

// The same machine, with only the buttons that are on a report's map.
fn as_mapped(machine: Machine, report: Report) -> Machine {
  Machine.new(machine.states.map(state => {
    links = report.links.filter(link => link.from == state.key)
    buttons = state.buttons.filter(button => links.any(link => link.action == button.label))
    State { ..state, buttons }
  }))
}

test "however few the steps, each dead control is printed with a shortest route on the map" (
  seed: u32,
  limit: u8,
) {
  var machine = generate(seed, false)
  report = run(edit machine, limit)
  mapped = as_mapped(machine, report)
  text = "{report}"
  lines = text.lines()
  for control in report.dead_controls {
    Control { screen, action } = control
    fewest = distances(mapped)[screen] + 1
    at = lines.find("  \"{action}\" on \"{screen}\"") else panic("it's printed")
    below_recipe = lines.get(at + 2) else ""
    route = below_recipe.strip_prefix("    shorter on the map, but not walked: reset > ")
    expect (route is none) == (report.dead_recipe(control)?.size == fewest)
    actions = (route else continue).split_text(" > ").map(name => Text(name[1..name.size - 1]))
    expect actions.size == fewest
    expect replay(mapped, actions)?.last_press == Press { from: screen, action, to: screen }
  }
}

// The states that a user can come to without pressing Back, and without passing through `avoided`.
fn reachable_around(machine: Machine, avoided: Size) -> List<Size> {
  states = List.filled_by(machine.states.size, id => {
    State { key, buttons } = machine.states[id]
    State { key, buttons: buttons.filter(each => each.label != "Back" and each.to != avoided) }
  })

  reachable(Machine.new(states), 0)
}

test "if keys hide nothing, a Back is blamed if its screen can be opened from elsewhere" (
  seed: u32,
) {
  var machine = generate(seed, false)
  report = run(edit machine, plenty)
  for id in 1..machine.states.size {
    back = machine.states[id].buttons.first_where(button => button.label == "Back") else continue
    landing = back.to else continue
    is_wrong = landing != id and reachable_around(machine, id).any(from => {
      State { key, buttons } = machine.states[from]
      from != landing
        and buttons.any(
          button => button.to == id
            and button.label != "Back"
            and not is_forbidden(key, button.label)
        )
    })

    if is_wrong {
      expect report.stray_backs.any(stray => stray.screen == "{id}")
    }
  }
}

// Whether some run of the machine began with just these actions.
fn was_run(machine: Machine, actions: [Text]) -> Bool {
  machine.runs.any(run => run.first_items(actions.size).map(press => copy press.action) == actions)
}

// The last press of a replay, and the state that it left the machine in, unless it crashed.
data Ending { last_press: Press?, state: State? }

// How these actions end after a reset that leads to `start`, if they can all be performed.
fn replay(machine: Machine, actions: [Text], start: Size = 0) -> Ending? {
  var state: State? = machine.states[start], last_press: Press? = none
  for action in actions {
    State { key, buttons } = try state
    button = try buttons.first_where(each => each.label == action)
    next = button.to.map(to => copy machine.states[to])
    last_press = Press { from: key, action, to: next?.key }
    state = next
  }

  Ending { last_press, state }
}

fn State.offers(self, action: Str) -> Bool { @buttons.any(button => button.label == action) }

test "every control that crashed is reported once, with a real run" (seed: u32, limit: u8) {
  var machine = generate(seed, each(false, true))
  report = run(edit machine, each(Int(limit), plenty))
  crashes = Set.of(machine.runs.flat_map(run => run.filter(press => press.to is none)))
  expect report.errors.map(error => Press { from: error.screen, action: error.action, to: none })
    == crashes.keys()
  for error in report.errors {
    expect was_run(machine, error.recipe.actions)
    expect replay(machine, error.recipe.actions)?.last_press
      == Press { from: error.screen, action: error.action, to: none }
    expect error.recipe.is_reproduced or not report.is_finished
  }
}

fn shows(machine: Machine, screen: Str, action: Str, way: Way) -> Bool {
  Ending { last_press, state } = replay(machine, way.recipe.actions) else return false
  match way.behavior {
    :leads_to(to) => last_press == Press { from: screen, action, to }
    :crashes(_) => last_press == Press { from: screen, action, to: none }
    :is_offered => state is some(end) and end.key == screen and end.offers(action)
    :is_missing => state is some(end) and end.key == screen and not end.offers(action)
  }
}

test "both ways of an inconsistency can be repeated" (seed: u32) {
  var machine = generate(seed, true)
  for found in run(edit machine, plenty).inconsistencies {
    expect found.first.behavior != found.second.behavior
    for way in [found.first, found.second] {
      expect way.recipe.is_reproduced and was_run(machine, way.recipe.actions)
      expect shows(machine, found.screen, found.action, way)
    }
  }
}

test "every action that had two results is reported as inconsistent" (seed: u32) {
  var machine = generate(seed, true)
  report = run(edit machine, plenty)
  presses = Set.of(machine.runs.flat_map(run => copy run)).keys()
  for press in presses {
    results = presses.count(other => other.from == press.from and other.action == press.action)
    reported = report.inconsistencies.count(
      found => found.screen == press.from
        and found.action == press.action
        and found.first.behavior is not :is_offered
    )

    // Back may lead to any number of other screens, and that's a single way to behave.
    leaving = presses.count(
      other => other.from == press.from
        and other.action == press.action
        and other.to is some(to)
        and to != other.from
    )
    ways = if press.action == "Back" and leaving > 0 { results - leaving + 1 } else { results }
    expect reported == if ways > 1 { 1 } else { 0 }
  }
}

fn is_trap(machine: Machine, state: Size) -> Bool {
  reachable(machine, state).all(id => {
    State { key, buttons } = machine.states[id]
    id != 0 and buttons.all(button => not is_forbidden(key, button.label))
  })
}

test "if keys hide nothing, the traps are just the real ones" (seed: u32) {
  var machine = generate(seed, false)
  report = run(edit machine, plenty)
  real_traps = reachable(machine, 0).filter(state => is_trap(machine, state))
  expect Set.of(report.traps) == Set.of(real_traps.map(state => "{state}"))
  cut_off = reachable(machine, 0).filter(state => not reachable(machine, state).has(0))
  expect Set.of(report.no_way_home) == Set.of(cut_off.map(state => "{state}"))
}

test "however early it stops, a trap has only tried actions, which lead to traps" (
  seed: u32,
  limit: u8,
) {
  var machine = generate(seed, each(false, true))
  report = run(edit machine, limit)
  presses = machine.runs.flat_map(run => copy run)
  expect report.traps.all(trap => report.no_way_home.has(trap))
  expect not report.traps.has(machine.states[0].key)
  expect (report.untried + report.forbidden).all(control => not report.traps.has(control.screen))
  for press in presses {
    if report.traps.has(press.from) and press.to is some(to) { expect report.traps.has(to) }
  }

  for entrance in report.trap_entrances {
    expect report.traps.has(entrance.screen) and was_run(machine, entrance.recipe.actions)
    end = replay(machine, entrance.recipe.actions)?.state else panic("it ends on a screen")
    expect end.key == entrance.screen
    for button in end.buttons {
      expect presses.any(press => press.from == entrance.screen and press.action == button.label)
    }
  }
}

// Some screens, but not the first, show another key and other actions until they've been partly
// read.
fn slow_down(take machine: Machine, seed: u32) -> Slow {
  var dice = random.new(~seed), placeholders = Map<Text, Placeholder>()
  for state in machine.states {
    key = "{dice.below(machine.states.size + 1)}"
    if state.key == machine.states[0].key or state.key == key or dice.below(3) > 0 { continue }
    actions = labels.filter(_ => dice.below(2) == 0)
    placeholders[state.key] = Placeholder { key, actions, readings: 1 + dice.below(2) }
  }

  Slow { machine, placeholders }
}

// The same machine, except that each button that leads to a slow screen crashes.
fn crashing_instead(slow: Slow) -> Machine {
  var states = copy slow.machine.states
  for edit state in states {
    for edit button in state.buttons {
      if button.to is some(to) and slow.placeholders.has(slow.machine.states[to].key) {
        button.to = none
      }
    }
  }

  Machine.new(states)
}

test "a screen that changes as it's read is never acted on, and is just like a crash" (seed: u32) {
  var slow = slow_down(generate(seed, each(false, true)), seed)
  var crashing = crashing_instead(slow)
  report = explore(edit slow, Options { max_steps: plenty, is_forbidden, max_retries: 0 })
  expect slow.machine.runs.all(run => run.all(press => not slow.placeholders.has(press.from)))

  expected = run(edit crashing, plenty)
  expect report.steps == expected.steps and report.is_clean() == expected.is_clean()
  expect report.screens == expected.screens and report.links == expected.links
  expect report.untried == expected.untried and report.forbidden == expected.forbidden
  expect report.errors.map(error => Error { ..error, message: "" })
    == expected.errors.map(error => Error { ..error, message: "" })
}

test "a program's own list changes nothing that's done to it, and nothing that's found" (
  seed: u32,
  limit: u8,
) {
  // Few programs keep a problem back until their last steps, so each run tries many.
  var dice = random.new(seed)
  for max_steps in [Int(limit), plenty].repeat(20) {
    var unaided = generate(u32(dice.below(1 << 32)), true), aided = Machine.new(unaided.states)
    options = Options { max_steps, is_forbidden }
    first = explore(edit unaided, options)
    second = explore(edit aided, Options { ..options, accepted: ProblemList.parse(first.saved()) })
    expect aided.runs == unaided.runs and second.saved() == first.saved()
    expect second.known_problems == first.new_problems and second.new_problems == []
    expect second.gone_problems == [] and second.unchecked_problems == []
    expect second.passes() == (first.is_finished and first.untried == [])
  }
}

fn starts_as_one_page(screen: Str) -> Text {
  if screen is "0" | "1" | "2" { "start" } else { screen }
}

test "if a later reset leads to a problem, a short recipe shows it from there" (seed: u32) {
  states = generate(seed, false).states
  later_starts = each([1].list(), [1, 0].list(), [1, 2].list(), [1, 2, 0].list())
  var machine = Machine.new(states, later_starts.map(start => start % states.size))
  options = Options { max_steps: plenty, is_forbidden, page_of: starts_as_one_page }
  report = explore(edit machine, options)
  for error in report.errors {
    crash = Press { from: error.screen, action: error.action, to: none }
    expect error.recipe.is_reproduced == expect_short_recipe(machine, error.recipe.actions, crash)
  }

  for control in report.dead_controls {
    press = Press { from: control.screen, action: control.action, to: control.screen }
    _ = expect_short_recipe(machine, report.dead_recipe(control) else panic("it has one"), press)
  }

  for entrance in report.trap_entrances {
    starts = machine.later_starts.filter(start => distances(machine, start).has(entrance.screen))
    expect entrance.recipe.is_reproduced == (starts != [])
    expect starts == [] or starts.any(start => {
      replay(machine, entrance.recipe.actions, start)?.last_press is some(last)
        and last.to == entrance.screen
    })
  }
}

// Returns false if no later reset leads to the press.
fn expect_short_recipe(machine: Machine, actions: [Text], press: Press) -> Bool {
  lengths = machine.later_starts.filter_map(start => distances(machine, start).get(press.from))
  longest = lengths.max() else return false
  expect machine.later_starts.any(start => replay(machine, actions, start)?.last_press == press)
  expect actions.size <= longest + 1
  true
}

// The same machine, behind a welcome screen.
fn behind_welcome(machine: Machine) -> Machine {
  welcome = State { key: "welcome", buttons: [Button { label: "Continue", to: 1 }] }
  moved = machine.states.map(state => {
    buttons = state.buttons.map(button => Button { ..button, to: button.to.map(to => to + 1) })
    State { ..state, buttons }
  })

  Machine.new([welcome] + moved, [1])
}

test "whatever its keys hide, a welcome screen spoils none of a program's recipes" (seed: u32) {
  var machine = behind_welcome(generate(seed, each(false, true)))
  report = run(edit machine, plenty)
  expect report.is_finished and report.untried == [] and not report.saved().contains("Continue")
  recipes = report.errors.map(error => copy error.recipe)
    + report.stray_backs.map(stray => copy stray.recipe)
    + report.trap_entrances.map(entrance => copy entrance.recipe)
    + report.inconsistencies.flat_map(ways => [ways.first.recipe, ways.second.recipe].list())
  expect recipes.all(recipe => recipe.is_reproduced and was_run(machine, recipe.actions))
}
