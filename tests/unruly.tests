// Explores generated programs that mostly follow a table, but sometimes start elsewhere, land
// elsewhere, hide an action or crash. Each report is compared with what the program's own diary
// says that it should hold.

import random
import ../explorer {
  Behavior, Control, Crash, Options, Problem, ProblemList, Program, Recipe, Report, explore,
}
import ../inner/walker { Walker }
import ./helpers { page_of }
import ./machines { steps_to_search }

const labels: List<Text> = ["Back", "Next", "Open", "Erase"]

// A reset or an action, and what the program showed afterward. A crash has no key.
data Entry { action: Text?, key: Text?, offered: List<Text>, message: Text = "" }

type Unruly {
  dice: random.Rng,
  // Where each label leads from each state, if it's there.
  table: List<Map<Text, Size>>,
  // How often it misbehaves in each way, out of 100.
  unruliness: Size,
  state: Size = 0,
  diary: List<Entry> = [],
}

fn Unruly.new(seed: u32) -> Unruly {
  var dice = random.new(seed)
  count = 2 + dice.below(9)
  table = List.filled_by(count, _ => {
    var buttons = Map<Text, Size>()
    for label in labels {
      if dice.below(5) < 3 { buttons[label] = dice.below(count) }
    }

    buttons
  })

  unruliness = [0, 2, 5, 20][dice.below(4)]
  Unruly { dice, table, unruliness }
}

fn Unruly.slips(edit self) -> Bool { @dice.below(100) < @unruliness }

// Two states share a key if the table is long enough, and two keys share a page.
fn Unruly.enter(edit self, take action: Text?, state: Size) {
  @state = if @slips() { @dice.below(@table.size) } else { state }
  var offered = @table[@state].keys()
  if @slips() { _ = offered.pop() }
  @diary.push(Entry { action, key: "{@state % 8 / 2}/{@state % 2}", offered })
}

Unruly is Program {
  fn reset(edit self) { @enter(none, 0) }
  fn key(self) -> Text { @diary[@diary.size - 1].key else panic("it has crashed") }
  fn actions(self) -> List<Text> { @diary[@diary.size - 1].offered }

  fn perform(edit self, action: Str) fails Crash {
    if @slips() {
      message = "crash {@diary.size}"
      @diary.push(Entry { action: Text(action), key: none, offered: [], message })
      fail Crash { message }
    }

    @enter(Text(action), @table[@state][action])
  }
}

fn is_forbidden(screen: Str, action: Str) -> Bool { action == "Erase" and screen.ends_with("1") }
fn is_home(screen: Str) -> Bool { screen == "3/1" }

// Every other search is likely to be cut short.
fn options_for(seed: u32) -> Options {
  max_steps = if seed % 2 == 0 { 2_000 } else { Int(seed) / 2 % 100 }
  Options { max_steps, is_forbidden, page_of, is_home, max_retries: 2 }
}

fn explored(seed: u32, accepted: ProblemList = ProblemList.empty()) -> (Report, List<Entry>) {
  var program = Unruly.new(seed)
  report = explore(edit program, Options { ..options_for(seed), accepted })
  (report, program.diary)
}

// The control that an entry pressed, unless it's a reset.
fn pressed(diary: [Entry], at: Int) -> Control? {
  action = try diary[at].action
  Control { screen: try diary[at - 1].key, action }
}

fn presses_of(diary: [Entry], control: Control) -> List<Int> {
  var found = List<Int>()
  for at, _ in diary {
    if pressed(diary, at) == control { found.push(at) }
  }

  found
}

fn controls_seen(diary: [Entry]) -> List<Control> {
  var seen = Set<Control>()
  for entry in diary {
    screen = entry.key else continue
    for action in entry.offered { seen.add(Control { screen, action }) }
  }

  seen.keys()
}

fn is_sometimes_missing(diary: [Entry], control: Control) -> Bool {
  diary.any(entry => entry.key == control.screen and not entry.offered.has(control.action))
}

test "the screens, the starts and the actions that were left alone are as they were seen" (
  seed: u32,
) {
  (report, diary) = explored(seed)
  expect report.screens == Set.of(diary.filter_map(entry => copy entry.key)).keys()
  resets = diary.filter(entry => entry.action is none)
  expect report.starts == Set.of(resets.filter_map(entry => copy entry.key)).keys()
  expect report.unexpected_starts == report.starts.filter(
    start => page_of(start) != page_of(report.starts[0]) and not is_home(start)
  )

  unpressed = controls_seen(diary).filter(control => presses_of(diary, control).is_empty())
  expect report.forbidden == unpressed.filter(each => is_forbidden(each.screen, each.action))
  expect report.untried == unpressed.filter(each => not is_forbidden(each.screen, each.action))
}

test "no number of retries keeps the search from stopping" (seed: u32) {
  var program = Unruly.new(seed)
  report = explore(edit program, Options { max_steps: 500, is_forbidden, max_retries: 1 << 50 })
  expect report.steps == program.diary.size
  expect if report.is_finished { report.untried == [] } else { report.steps == 500 }
}

test "unless a program is random, Back is tried after each link into its screen" (seed: u32) {
  var program = Unruly { ..Unruly.new(seed), unruliness: 0 }
  report = explore(edit program, Options { max_steps: 100_000, is_forbidden, page_of })
  diary = program.diary
  var wanted = Set<(Control, Text)>(), tried = Set<(Control, Text)>()
  for at, entry in diary {
    control = pressed(diary, at) else continue
    to = entry.key else continue
    if to == control.screen or not entry.offered.has("Back") { continue }
    wanted.add((control, to))
    if diary.get(at + 1) is some(next) and next.action == "Back" { tried.add((control, to)) }
  }

  expect report.is_finished and tried == wanted
}

fn did_nothing(diary: [Entry], at: Int) -> Bool {
  diary[at].key == diary[at - 1].key
    and diary[at].offered.sorted() == diary[at - 1].offered.sorted()
}

fn dead_in(diary: [Entry]) -> List<Control> {
  controls_seen(diary).filter(control => {
    presses = presses_of(diary, control)
    not presses.is_empty() and presses.all(at => did_nothing(diary, at))
  })
}

test "a control is dead just if it was pressed, and no press changed anything" (seed: u32) {
  (report, diary) = explored(seed)
  expect report.dead_controls == dead_in(diary)
}

test "steps are only added to a search that has ended with a dead control" (seed: u32) {
  diary = explored(seed).1
  searched = steps_to_search(Unruly.new(seed), options_for(seed))
  expect diary.size == searched or dead_in(diary[..searched]) != []
}

// The actions since the latest reset, up to and including the entry at `at`.
fn run_up_to(diary: [Entry], at: Int) -> List<Text> {
  start = diary[..at + 1].find_last_where(entry => entry.action is none) else panic("it was reset")
  diary[start..at + 1].filter_map(entry => copy entry.action)
}

// The steps in the first run, if there were later resets and they all led elsewhere, or else 0.
fn welcome_run_size(diary: [Entry]) -> Int {
  if diary[1..].any(entry => entry.action is none and entry.key == diary[0].key) { return 0 }
  1 + (diary[1..].find_where(entry => entry.action is none) else return 0)
}

test "just the dead controls have recipes, each a shortest real run that ended with it" (
  seed: u32,
) {
  (report, diary) = explored(seed)
  for control in controls_seen(diary) {
    expect (report.dead_recipe(control) is not none) == report.dead_controls.has(control)
    recipe = report.dead_recipe(control) else continue
    presses = presses_of(diary, control)
    later = presses.filter(at => at >= welcome_run_size(diary))
    runs = (if later.is_empty() { presses } else { later }).map(at => run_up_to(diary, at))
    expect runs.has(recipe) and runs.all(run => run.size >= recipe.size)
  }
}

test "each action that was only sometimes on offer is reported once" (seed: u32) {
  (report, diary) = explored(seed)
  for control in controls_seen(diary) {
    reported = report.inconsistencies.count(
      found => Control { screen: found.screen, action: found.action } == control
        and found.second.behavior is :is_missing
    )
    expect reported == if is_sometimes_missing(diary, control) { 1 } else { 0 }
  }
}

fn behaves(diary: [Entry], at: Int, control: Control, behavior: Behavior) -> Bool {
  entry = diary[at]
  match behavior {
    :leads_to(to) => pressed(diary, at) == control and entry.key == to
    :crashes(_) => pressed(diary, at) == control and entry.key is none
    :is_offered => entry.key == control.screen and entry.offered.has(control.action)
    :is_missing => entry.key == control.screen and not entry.offered.has(control.action)
  }
}

// Whether a run showed a problem at the end of its recipe. If that's marked as reproduced, the next
// run has to have started straight afterward, and shown it too. Only runs that began on another
// screen than the second may come between them.
fn is_backed(diary: [Entry], recipe: Recipe, shows: fn(Int) -> Bool) -> Bool {
  var run: List<Text?> = [none]
  for action in recipe.actions { run.push(action) }
  var ends = Set<Int>()
  for end in run.size - 1..diary.size {
    entries = diary[end + 1 - run.size..end + 1]
    if entries.map(entry => copy entry.action) == run and shows(end) { ends.add(end) }
  }

  ends.any(
    end => not recipe.is_reproduced or ends.any(next => {
      start = next + 1 - run.size
      end < start
        and diary[end + 1].action is none
        and diary[end + 1..start].all(
          entry => entry.action is not none or entry.key != diary[start].key
        )
    })
  )
}

test "a recipe is only called reproduced if two runs in a row showed its problem" (seed: u32) {
  (report, diary) = explored(seed)
  for error in report.errors {
    control = Control { screen: error.screen, action: error.action }
    expect is_backed(diary, error.recipe, at => behaves(diary, at, control, :crashes("")))
  }

  for stray in report.stray_backs {
    control = Control { screen: stray.screen, action: stray.action }
    expect is_backed(
      diary,
      stray.recipe,
      at => behaves(diary, at, control, :leads_to(stray.landed_on)),
    )
    expect page_of(stray.expected) != page_of(stray.landed_on)
  }

  for entrance in report.trap_entrances {
    expect is_backed(diary, entrance.recipe, at => diary[at].key == entrance.screen)
  }

  for found in report.inconsistencies {
    control = Control { screen: found.screen, action: found.action }
    for way in [found.first, found.second] {
      expect is_backed(diary, way.recipe, at => behaves(diary, at, control, way.behavior))
    }
  }
}

fn homes(report: Report) -> List<Text> {
  start_pages = report.starts.map(start => page_of(start))
  report.screens.filter(screen => is_home(screen) or start_pages.has(page_of(screen)))
}

// The goals, and the screens that have a path to one by the presses that `can_use` accepts.
fn leading_to(diary: [Entry], goals: [Text], can_use: fn(Control) -> Bool) -> Set<Text> {
  var links = Set<(Text, Text)>()
  for control in controls_seen(diary).filter(each => can_use(each)) {
    for at in presses_of(diary, control) {
      if diary[at].key is some(to) { links.add((control.screen, to)) }
    }
  }

  var found = Set.of(goals)
  for _ in 0..links.size {
    for (from, to) in links {
      if found.has(to) { found.add(from) }
    }
  }

  found
}

test "the traps are the screens that lead neither home nor to an untried action" (seed: u32) {
  (report, diary) = explored(seed)
  unfinished = (report.untried + report.forbidden).map(control => copy control.screen)
  has_hope = leading_to(diary, homes(report) + unfinished, _ => true)
  expect report.traps == report.screens.filter(screen => not has_hope.has(screen))
}

test "the entrances are the traps that were entered from outside, each with such a run" (
  seed: u32,
) {
  (report, diary) = explored(seed)
  traps = Set.of(report.traps)
  entries = report.links.filter(link => traps.has(link.to) and not traps.has(link.from))
  expect report.trap_entrances.map(entrance => copy entrance.screen).sorted()
    == Set.of(entries.map(link => copy link.to)).keys().sorted()
  for entrance in report.trap_entrances {
    expect is_backed(diary, entrance.recipe, at => {
      diary[at].key == entrance.screen
        and pressed(diary, at) is some(by)
        and (not traps.has(by.screen) or report.starts.size > 1)
    })
  }
}

fn is_steady(diary: [Entry], control: Control) -> Bool {
  results = Set.of(presses_of(diary, control).map(at => copy diary[at].key))
  results.size == 1 and not is_sometimes_missing(diary, control)
}

test "a way home is known just if it's steady, or some run took it" (seed: u32) {
  (report, diary) = explored(seed)
  home = homes(report)
  var known = leading_to(diary, home, control => is_steady(diary, control))
  var does_run_go_home = false
  for _, entry in reverse diary {
    if entry.key is some(screen) {
      if home.has(screen) { does_run_go_home = true }
      if does_run_go_home { known.add(screen) }
    }

    if entry.action is none { does_run_go_home = false }
  }

  expect report.no_way_home == report.screens.filter(screen => not known.has(screen))
}

// What's saved from another program with the same names, and sometimes from this one too.
fn some_list(seed: u32) -> ProblemList {
  own = if seed % 3 == 0 { explored(seed).0.saved() } else { "" }
  ProblemList.parse(explored(seed ^ 1).0.saved() + own)
}

fn has_problem(report: Report, problem: Problem) -> Bool {
  match problem {
    :error(Control { screen, action }) =>
      report.errors.any(each => each.screen == screen and each.action == action)
    :trap(screen) => report.traps.has(screen)
    :stranded(screen) => report.no_way_home.has(screen) and not report.traps.has(screen)
    :back(link) => report.stray_backs.any(
      each => each.screen == link.from and each.action == link.action and each.landed_on == link.to
    )
    :dead(control) => report.dead_controls.has(control)
    :varies(Control { screen, action }) =>
      report.inconsistencies.any(each => each.screen == screen and each.action == action)
  }
}

// How many of these actions were performed in turn after each reset, and what showed after those.
fn attempts(diary: [Entry], actions: [Text]) -> List<(Int, Entry)> {
  var found = List<(Int, Entry)>()
  for start, entry in diary {
    if entry.action is not none { continue }
    var done = 0
    while done < actions.size
        and diary.get(start + done + 1) is some(next)
        and next.action == actions[done] {
      done += 1
    }

    found.push((done, diary[start + done]))
  }

  found
}

fn was_looked_for(report: Report, diary: [Entry], problem: Problem, recipes: [List<Text>]) -> Bool {
  was_examined = match problem {
    :trap(screen) | :stranded(screen) =>
      diary.any(entry => entry.key == screen) and not report.no_way_home.has(screen)
    :back(link) => presses_of(diary, Control { screen: link.from, action: link.action }) != []
    :error(control) | :dead(control) | :varies(control) => presses_of(diary, control) != []
  }

  report.is_finished
    and report.untried == []
    and report.unexpected_starts == []
    and was_examined
    and recipes.all(actions => attempts(diary, actions).any(((done, _)) => done == actions.size))
}

test "each listed problem is known, gone or unchecked, as the diary says" (seed: u32) {
  accepted = some_list(seed)
  (report, diary) = explored(seed, accepted)
  listed = accepted.recipes.keys()
  expect report.new_problems.all(each => has_problem(report, each) and not listed.has(each))
  expect report.known_problems == listed.filter(each => has_problem(report, each))

  lacking = listed.filter(each => not has_problem(report, each))
  expect report.unchecked_problems == lacking.filter(each => not report.gone_problems.has(each))
  looked_for = lacking.filter(each => was_looked_for(report, diary, each, accepted.recipes[each]))
  expect report.gone_problems.all(each => looked_for.has(each))

  // A random program may cut a replay short, and yet let the search take the same steps.
  if Unruly.new(seed).unruliness == 0 { expect report.gone_problems == looked_for }
}

test "a list only adds steps after the search, and no lacking problem's recipe is skipped" (
  seed: u32,
) {
  accepted = some_list(seed)
  (report, diary) = explored(seed, accepted)
  unaided = explored(seed).1
  expect diary.starts_with(unaided)
  for problem, recipes in accepted.recipes {
    if not report.is_finished or has_problem(report, problem) { continue }
    for actions in recipes {
      expect attempts(diary[unaided.size..], actions).any(((done, last)) => {
        next = actions.get(done) else return true
        screen = last.key else return true
        not last.offered.has(next) or is_forbidden(screen, next)
      })
    }
  }
}

test "saving drops just the problems that are gone, and keeps the unchecked ones' recipes" (
  seed: u32,
) {
  accepted = some_list(seed)
  report = explored(seed, accepted).0
  saved = ProblemList.parse(report.saved())
  expect Set.of(saved.recipes.keys())
    == Set.of(report.new_problems + report.known_problems + report.unchecked_problems)
  expect report.unchecked_problems.all(each => saved.recipes[each] == accepted.recipes[each])
}

test "a known problem is saved with the report's recipes, or else with its listed ones" (
  seed: u32,
) {
  stale: List<Text> = ["Stale"]
  lines = some_list(seed).recipes.keys().map(problem => "{problem}\nreset > \"Stale\"")
  report = explored(seed, ProblemList.parse(lines.join("\n"))).0
  saved = ProblemList.parse(report.saved())
  for problem in report.known_problems {
    has_own = match problem {
      :stranded(_) => false
      :trap(screen) => report.trap_entrances.any(entrance => entrance.screen == screen)
      else => true
    }

    recipes = saved.recipes[problem]
    expect if has_own { recipes != [] and not recipes.has(stale) } else { recipes == [stale] }
  }
}

// The checklist relies on this to keep its recipes from one replay to the next.
test "no step changes a report's problems and leaves the revision alone" (seed: u32) {
  var program = Unruly.new(seed), dice = random.new(~seed)
  var walker = Walker.new(Options { max_steps: 100, is_forbidden, page_of, is_home })
  var problems_at = Map<Int, List<Problem>>()
  for _ in 0..100 {
    if dice.below(10) > 0 and dice.choice(walker.driver.atlas.offered) is some(control) {
      _ = walker.make(edit program, :press(control))
    } else {
      _ = walker.make(edit program, :reset)
    }

    problems = Report.new(walker, is_finished: false).new_problems
    expect problems_at.get_or_insert(walker.revision(), problems) == problems
  }
}
