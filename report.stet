// What an exploration found. Screens are named by their keys, and actions by their labels.

part of explorer

// One action on one screen.
pub data Control { screen: Text, action: Text }

// An action that was seen to lead from one screen to another, or to the same one.
pub data Link { from: Text, action: Text, to: Text }

// The actions of a real run that ended in a problem, in order, beginning straight after a reset.
pub data Recipe {
  actions: List<Text>,
  // True if they were replayed twice, and showed the problem both times. Otherwise they're the run
  // that first showed it, or the latest if the first began on a welcome screen.
  is_reproduced: Bool,
}

// An action that crashed. It's the last in its recipe, and the message is from that run.
pub data Error { screen: Text, action: Text, message: Text, recipe: Recipe }

// A Back that didn't return to the screen before. The recipe ends with it.
pub data StrayBack { screen: Text, action: Text, expected: Text, landed_on: Text, recipe: Recipe }

// A way into the traps. The recipe's last action leads to this screen from one that isn't a trap,
// unless resets lead to several screens, and the recipe's start has a way there through the traps.
pub data TrapEntrance { screen: Text, recipe: Recipe }

pub type Behavior = leads_to(Text) | crashes(Text) | is_offered | is_missing

// How a control behaved at the end of a run.
pub data Way { behavior: Behavior, recipe: Recipe }

// One screen key that behaved in two ways. Either the key leaves out some state that matters, or
// the program is unpredictable.
pub data Inconsistency { screen: Text, action: Text, first: Way, second: Way }

pub type Report {
  // False if the exploration was cut short, by `max_steps` or by a reset that failed.
  pub readonly is_finished: Bool,
  // How many resets and actions were performed.
  pub readonly steps: Size,
  // Every screen, in the order that they were found.
  pub readonly screens: List<Text>,
  // The screens that a reset led to. There's usually one.
  pub readonly starts: List<Text>,
  // Those of them that aren't on the first one's page, and that `is_home` doesn't pick out. They
  // count as home all the same, so they may be traps that aren't listed as such.
  pub readonly unexpected_starts: List<Text>,
  pub readonly links: List<Link>,
  // Controls that were allowed but never tried, because the steps ran out or they couldn't be
  // reached again.
  pub readonly untried: List<Control>,
  // Controls that were left alone because of `is_forbidden`.
  pub readonly forbidden: List<Control>,
  // One for each control that has crashed.
  pub readonly errors: List<Error>,
  // Controls that were tried, and never changed the key or the actions on offer. `dead_recipe` has
  // the way to each.
  pub readonly dead_controls: List<Control>,
  // One for each wrong place that a Back has led to.
  pub readonly stray_backs: List<StrayBack>,
  pub readonly inconsistencies: List<Inconsistency>,
  // Screens with no known way home. They include the traps. The others may have a way that's
  // untried or forbidden, or have a path on the map that led elsewhere when it was walked.
  pub readonly no_way_home: List<Text>,
  // Screens from which every action that can be reached was tried, and none led home.
  pub readonly traps: List<Text>,
  // The traps that were ever entered from outside. The others lie behind these.
  pub readonly trap_entrances: List<TrapEntrance>,
  // The list that the options gave. The rest of the fields compare the report with it, and are in
  // saved order.
  pub readonly accepted: ProblemList,
  // Found, and not listed.
  pub readonly new_problems: List<Problem> = [],
  // Found, and listed. The lists above hold these too.
  pub readonly known_problems: List<Problem> = [],
  // Listed, and not found by a complete search that performed each of its recipes to the end. A
  // trap or a stranded screen was seen, and has a known way home. For the other kinds, the action
  // was tried on that screen.
  pub readonly gone_problems: List<Problem> = [],
  // Every other listed problem.
  pub readonly unchecked_problems: List<Problem> = [],
  dead_recipes: DeadRecipes,
  unwalked: UnwalkedRoutes,
}

// Other packages can compare reports, despite the private fields.
Report is Equal

internal fn Report.new(walker: Walker, is_finished: Bool) -> Report {
  spec events = walker.driver.events

  claim result.is_finished == is_finished and result.steps == events.size
  claim result.traps_were_tried(events)
  claim result.traps_led_to_traps(events)
  claim result.has_every_entrance(events)
  claim result.has_no_trap_at_home(events, walker.driver.options)
  claim result.blames_only_backs(events, walker.driver.options)
  claim are_unexpected_starts(result.unexpected_starts, events, walker.driver.options)
  claim result.links_happened(events)
  claim result.has_every_link(events)
  claim result.problems_happened(events)
  claim result.has_every_dead_recipe(events)
  claim result.has_every_crash(events)
  claim result.admits_untried(events, walker.driver.options)
  claim result.is_compared_with(walker.driver.options.accepted)
  claim result.gone_were_looked_for(events, walker.driver.options.accepted)

  atlas = walker.driver.atlas
  options = walker.driver.options
  is_trap = walker.traps()
  report = Report {
    is_finished,
    steps: atlas.journal.size,
    screens: atlas.screens.map(screen => copy screen.key),
    starts: atlas.starts.map(id => key_of(atlas, id)),
    unexpected_starts: unexpected_starts_of(walker.driver),
    links: links_of(walker.driver),
    untried: controls_where(atlas, id => {
      atlas.controls[id].presses == 0 and not options.forbids(atlas, id)
    }),
    forbidden: controls_where(atlas, id => options.forbids(atlas, id)),
    errors: errors_of(walker),
    dead_controls: controls_where(atlas, id => {
      atlas.controls[id].presses > 0 and not atlas.controls[id].has_had_effect
    }),
    stray_backs: walker.findings.all.filter_map(finding => stray_back_of(walker, finding)),
    inconsistencies: walker.findings.conflicts.map(conflict => inconsistency_of(walker, conflict)),
    no_way_home: keys_of(atlas, homeward.known_ways(walker).map(is_known => not is_known)),
    traps: keys_of(atlas, is_trap),
    trap_entrances: trap_entrances_of(walker, is_trap),
    accepted: options.accepted,
    dead_recipes: dead_recipes_of(walker.driver),
    unwalked: UnwalkedRoutes.new(walker),
  }

  report.compared(walker)
}

fn key_of(atlas: Atlas, screen: ScreenId) -> Text { atlas.screens[screen].key }

fn keys_of(atlas: Atlas, is_wanted: [Bool]) -> List<Text> {
  require is_wanted.size == atlas.screens.size
  claim every index, screen in atlas.screens { result.has(screen.key) == is_wanted[index] }
  claim every key in result { atlas.screens.any(screen => screen.key == key) }

  var keys = List<Text>()
  for index, screen in atlas.screens {
    if is_wanted[index] { keys.push(screen.key) }
  }

  keys
}

internal fn control_of(atlas: Atlas, id: ControlId) -> Control {
  control = atlas.controls[id]
  Control { screen: key_of(atlas, control.screen), action: control.action }
}

fn controls_where(atlas: Atlas, matches: fn(ControlId) -> Bool) -> List<Control> {
  claim every id: ControlId, _ in atlas.controls {
    if matches(id) { result.has(control_of(atlas, id)) }
  }

  claim every control in result {
    any id: ControlId, _ in atlas.controls { matches(id) and control == control_of(atlas, id) }
  }

  var found = List<Control>()
  for id: ControlId, _ in atlas.controls {
    if matches(id) { found.push(control_of(atlas, id)) }
  }

  found
}

fn unexpected_starts_of(driver: Driver) -> List<Text> {
  claim are_unexpected_starts(result, driver.events, driver.options)

  starts = driver.atlas.starts.map(id => key_of(driver.atlas, id))
  prove every id in driver.atlas.starts {
    at = driver.atlas.links[Step { move: :reset, to: id }]
    driver.events[at].action is none and is_on(driver.events, at, key_of(driver.atlas, id))
  }

  prove every key in starts { was_start(driver.events, key) }
  expected = driver.options.page_of(starts.first() else return [])
  starts.filter(key => driver.options.page_of(key) != expected and not driver.options.is_home(key))
}

fn links_of(driver: Driver) -> List<Link> {
  claim every link in result { has_led(driver.events, link.from, link.action, link.to) }
  claim every step, _ in driver.atlas.links {
    if step.move is :press(id) and step.to is some(to) {
      Control { screen, action } = control_of(driver.atlas, id)
      result.has(Link { from: screen, action, to: key_of(driver.atlas, to) })
    }
  }

  atlas = driver.atlas
  var links = List<Link>()
  for step, _ in atlas.links {
    if step.move is :press(id) and step.to is some(to) {
      Control { screen, action } = control_of(atlas, id)
      links.push(Link { from: screen, action, to: key_of(atlas, to) })
    }
  }

  links
}

// A finding's recipe, and where in the journal that run ended.
fn recipe_of(walker: Walker, finding: Finding) -> (Recipe, At) {
  claim ends_run(walker.driver.events, result.1, result.0.actions)
  claim if was_shown(walker.driver, finding.symptom, finding.seen_at) {
    was_shown(walker.driver, finding.symptom, result.1)
  }

  end = welcome.best_sighting(walker.driver, walker.history, finding)
  (Recipe { actions: actions_up_to(walker.driver, end), is_reproduced: finding.is_reproduced }, end)
}

// The actions of a real run, from its reset up to and including the step at `at`.
fn actions_up_to(driver: Driver, at: At) -> List<Text> {
  claim ends_run(driver.events, at, result)

  driver.atlas.run_up_to(at)[1..].map(step => {
    :press(id) = step.move else panic("only the first step of a run is a reset")
    copy driver.atlas.controls[id].action
  })
}

fn errors_of(walker: Walker) -> List<Error> {
  spec events = walker.driver.events

  claim every error in result { error.happened_in(events) }
  claim every at, step in walker.driver.atlas.journal {
    if step.move is :press(_) and step.to is none {
      any error in result { performs(events, at, error.screen, error.action) }
    }
  }

  var errors = List<Error>()
  for done, finding in walker.findings.all {
    invariant every earlier in walker.findings.all[..done] {
      if earlier.symptom is :outcome(Step { move: :press(id), to: none }) {
        any error in errors {
          Control { screen: error.screen, action: error.action }
            == control_of(walker.driver.atlas, id)
        }
      }
    }

    if error_of(walker, finding) is some(error) { errors.push(error) }
  }

  // Each crash is a finding, and was a press of that finding's control.
  prove every at, step in walker.driver.atlas.journal {
    if step.move is :press(id) and step.to is none {
      Control { screen, action } = control_of(walker.driver.atlas, id)
      performs(events, at, screen, action)
        and any finding in walker.findings.all { finding.symptom == :outcome(step) }
    }
  }

  errors
}

fn error_of(walker: Walker, finding: Finding) -> Error? {
  claim if was_shown(walker.driver, finding.symptom, finding.seen_at) and result is some(error) {
    error.happened_in(walker.driver.events)
  }

  :outcome(Step { move: :press(id), to: none }) = finding.symptom else return none
  atlas = walker.driver.atlas
  Control { screen, action } = control_of(atlas, id)
  (recipe, end) = recipe_of(walker, finding)
  Error { screen, action, message: walker.driver.crashes[end], recipe }
}

fn stray_back_of(walker: Walker, finding: Finding) -> StrayBack? {
  claim if was_shown(walker.driver, finding.symptom, finding.seen_at) and result is some(stray) {
    stray.happened_in(walker.driver.events)
      and walker.driver.options.is_back(stray.screen, stray.action)
      and not is_on_start_page(walker.driver.events, walker.driver.options, stray.screen)
  }

  :stray(Step { move: :press(id), to: some(to) }) = finding.symptom else return none
  atlas = walker.driver.atlas

  // A reset may have led to this page since its Back was judged.
  if walker.history.is_start_page(atlas.controls[id].screen) { return none }

  Control { screen, action } = control_of(atlas, id)
  (recipe, end) = recipe_of(walker, finding)
  expected = key_of(atlas, walker.history.strays[end])
  StrayBack { screen, action, expected, landed_on: key_of(atlas, to), recipe }
}

fn trap_entrances_of(walker: Walker, is_trap: [Bool]) -> List<TrapEntrance> {
  spec atlas = walker.driver.atlas

  require is_trap.size == walker.driver.atlas.screens.size
  claim every entrance in result {
    entrance.happened_in(walker.driver.events)
      and any index, screen in atlas.screens { is_trap[index] and screen.key == entrance.screen }
  }

  claim every at in 1..atlas.journal.size {
    if atlas.journal[at] is Step { move: :press(id), to: some(to) }
        and is_trap[Int(to)]
        and not is_trap[Int(atlas.controls[id].screen)] {
      any entrance in result { entrance.screen == atlas.screens[to].key }
    }
  }

  traps.entrances(walker.driver.atlas, is_trap).map(link => trap_entrance_of(walker, link))
}

fn trap_entrance_of(walker: Walker, link: Step) -> TrapEntrance {
  claim result.happened_in(walker.driver.events)
  claim link.to is some(id) and result.screen == walker.driver.atlas.screens[id].key

  atlas = walker.driver.atlas
  screen = link.to else panic("an entrance is a screen")

  // If the search was cut short, it hasn't looked for a better way in than the first.
  finding = walker.findings.get(:arrival(link))
    else Finding { symptom: :arrival(link), seen_at: atlas.links[link] }
  TrapEntrance { screen: key_of(atlas, screen), recipe: recipe_of(walker, finding).0 }
}

fn inconsistency_of(walker: Walker, conflict: Conflict) -> Inconsistency {
  claim if walker.findings.conflicts.has(conflict) { result.happened_in(walker.driver.events) }

  Control { screen, action } = control_of(walker.driver.atlas, conflict.control)
  first = way_of(walker, conflict.first)
  Inconsistency { screen, action, first, second: way_of(walker, conflict.second) }
}

fn way_of(walker: Walker, symptom: Symptom) -> Way {
  atlas = walker.driver.atlas
  finding = walker.findings.get(symptom) else panic("both sides of a conflict are findings")
  (recipe, end) = recipe_of(walker, finding)
  behavior: Behavior = match symptom {
    :outcome(Step { to: some(to), .. }) => :leads_to(key_of(atlas, to))
    :outcome(_) => :crashes(walker.driver.crashes[end])
    :stray(_) | :arrival(_) => panic("that's never part of a conflict")
    :offered(_) => :is_offered
    :missing(_) => :is_missing
  }

  Way { behavior, recipe }
}
