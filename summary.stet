// A report in words, for a person to read.

part of explorer

// Whether every allowed action was tried, and nothing was found wrong.
pub fn Report.is_clean(self) -> Bool {
  @is_complete()
    and @errors.is_empty()
    and @dead_controls.is_empty()
    and @stray_backs.is_empty()
    and @inconsistencies.is_empty()
    and @no_way_home.is_empty()
}

Report is Shown {
  fn text(self) -> Text {
    var lines: List<Text> = [headline(self)]
    if not @accepted.recipes.is_empty() {
      (new, known) = (@new_problems.size.with_commas(), @known_problems.size.with_commas())
      lines.push("Problems: {new} new, {known} known.")
    } else if @is_clean() {
      lines.push("Nothing was found wrong.")
    }

    add_section(edit lines, "Resets that led somewhere else", describe_unexpected_starts(self))
    add_new_problems(edit lines, self)
    add_section(edit lines, "Not tried", @untried.map(describe_control))
    add_section(edit lines, "Forbidden", @forbidden.map(describe_control))
    add_section(edit lines, "Listed problems that are gone", saved_lines(@gone_problems))
    add_section(
      edit lines,
      "Listed problems that weren't checked",
      saved_lines(@unchecked_problems),
    )
    lines.join("\n")
  }
}

fn add_new_problems(edit lines: List<Text>, report: Report) {
  known = Set.of(report.known_problems)
  errors = report.errors.filter(error => not known.has(error.problem()))
  stranded = report.stranded().filter(screen => not known.has(:stranded(screen)))
  strays = report.stray_backs.filter(stray => not known.has(stray.problem()))
  dead = report.dead_controls.filter(control => not known.has(:dead(control)))
  varying = report.inconsistencies.filter(ways => not known.has(ways.problem()))
  add_section(edit lines, "Errors", errors.map(describe_error))
  add_section(edit lines, "Traps", describe_traps(report, known))
  add_section(edit lines, "Other screens with no known way home", stranded.map(key => quote(key)))
  add_section(edit lines, "Back actions that go astray", strays.map(describe_stray_back))
  add_section(
    edit lines,
    "Controls that did nothing visible",
    dead.map(control => describe_dead(report, control)),
  )
  add_section(edit lines, "Screens that behave in two ways", varying.map(describe_ways))
}

fn headline(report: Report) -> Text {
  screens = report.screens.size.with_noun("screen", "screens")
  links = report.links.size.with_noun("link", "links")
  found = "Mapped {screens} and {links} in {report.steps.with_noun("step", "steps")}"
  if report.is_finished { "{found}." } else { "{found}, but had to stop before the end." }
}

fn add_section(edit lines: List<Text>, title: Str, items: [Text]) {
  if items.is_empty() { return }
  lines.push("\n{title}")
  for item in items { lines.push("  {item.replace("\n", "\n    ")}") }
}

fn saved_lines(problems: [Problem]) -> List<Text> { problems.map(problem => "{problem}") }

fn describe_control(control: Control) -> Text { action_on(control.action, control.screen) }

fn action_on(action: Str, screen: Str) -> Text { "{quote(action)} on {quote(screen)}" }

fn describe_actions(actions: [Text]) -> Text {
  (["reset"].map(word => Text(word)) + actions.map(action => quote(action))).join(" > ")
}

fn describe_recipe(recipe: Recipe) -> Text {
  steps = describe_actions(recipe.actions)
  if recipe.is_reproduced { steps } else { "{steps} (seen, but not reproduced)" }
}

fn describe_unexpected_starts(report: Report) -> List<Text> {
  report.unexpected_starts.map(start => "{quote(start)}, and not {quote(report.starts[0])}")
}

fn describe_error(error: Error) -> Text {
  "{action_on(error.action, error.screen)}: {quote(error.message)}\n{describe_recipe(error.recipe)}"
}

fn describe_traps(report: Report, known: Set<Problem>) -> List<Text> {
  new_entrances = report.trap_entrances.filter(each => not known.has(:trap(each.screen)))
  var items = new_entrances.map(each => "{quote(each.screen)}\n{describe_recipe(each.recipe)}")
  entrances = Set.of(report.trap_entrances.map(each => copy each.screen))
  for screen in report.traps {
    if entrances.has(screen) or known.has(:trap(screen)) { continue }
    items.push("{quote(screen)}, behind another trap")
  }

  items
}

fn describe_stray_back(stray: StrayBack) -> Text {
  outcome = "led to {quote(stray.landed_on)}, and not to {quote(stray.expected)}"
  "{action_on(stray.action, stray.screen)} {outcome}\n{describe_recipe(stray.recipe)}"
}

fn describe_dead(report: Report, control: Control) -> Text {
  actions = report.dead_recipe(control) else panic("every dead control has a recipe")
  described = "{describe_control(control)}\n{describe_actions(actions)}"
  shorter = report.unwalked.to(control) else return described
  "{described}\nshorter on the map, but not walked: {describe_actions(shorter)}"
}

fn describe_ways(found: Inconsistency) -> Text {
  control = action_on(found.action, found.screen)
  "{control}\n{describe_way(found.first)}\n{describe_way(found.second)}"
}

fn describe_way(way: Way) -> Text {
  behavior = match way.behavior {
    :leads_to(screen) => "leads to {quote(screen)}"
    :crashes(message) => "crashes with {quote(message)}"
    :is_offered => Text("is offered")
    :is_missing => Text("is missing")
  }

  "{behavior}: {describe_recipe(way.recipe)}"
}
