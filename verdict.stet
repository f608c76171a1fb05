// A report as a list of problems, to be saved or compared with those that were accepted.

part of explorer

// Whether the search was complete, and found only problems that were accepted.
pub fn Report.passes(self) -> Bool { @is_complete() and @new_problems.is_empty() }

fn Report.is_complete(self) -> Bool {
  @is_finished and @untried.is_empty() and @unexpected_starts.is_empty()
}

// The report's problems and their recipes, as text that `ProblemList.parse` reads. It keeps the
// unchecked problems too, so that a short run loses nothing. A known problem keeps its listed
// recipes if the report has none for it.
pub fn Report.saved(self) -> Text { "{@to_save()}" }

fn Report.to_save(self) -> ProblemList {
  // Rule 13.
  claim every problem in @known_problems { keeps_a_recipe(result.recipes, @accepted, problem) }

  var recipes = Map<Problem, List<List<Text>>>()
  for problem in @found() { recipes[problem] = [] }
  for error in @errors { recipes[error.problem()].push(error.recipe.actions) }
  for entrance in @trap_entrances {
    recipes[:trap(entrance.screen)].push(entrance.recipe.actions)
  }

  for stray in @stray_backs { recipes[stray.problem()].push(stray.recipe.actions) }
  for control in @dead_controls {
    actions = @dead_recipe(control) else panic("every dead control has a recipe")
    recipes[:dead(control)].push(actions)
  }

  for ways in @inconsistencies {
    recipes[ways.problem()].append([ways.first.recipe.actions, ways.second.recipe.actions])
  }

  for at, problem in @known_problems {
    invariant every done in @known_problems[..at] { keeps_a_recipe(recipes, @accepted, done) }

    if recipes[problem].is_empty() { recipes[problem] = @accepted.recipes[problem] }
  }

  for problem in @unchecked_problems {
    invariant every known in @known_problems { keeps_a_recipe(recipes, @accepted, known) }

    recipes[problem] = @accepted.recipes[problem]
  }

  ProblemList.of(recipes)
}

// Fills in the lists that compare the report with the accepted problems.
fn Report.compared(take self, walker: Walker) -> Report {
  claim result.is_compared_with(old @accepted)
  claim result.gone_were_looked_for(walker.driver.events, old @accepted)

  found = @found()
  problems = in_saved_order(found.keys())
  new_problems = problems.filter(problem => not @accepted.recipes.has(problem))
  known_problems = problems.filter(problem => @accepted.recipes.has(problem))

  cut_off = Set.of(@no_way_home)
  var gone_problems = List<Problem>(), unchecked_problems = List<Problem>()
  for problem, recipes in @accepted.recipes {
    if found.has(problem) { continue }
    is_gone = @is_complete()
      and recipes.all(actions => was_replayed_to_end(walker, actions))
      and was_examined(walker.driver, cut_off, problem)
    if is_gone { gone_problems.push(problem) } else { unchecked_problems.push(problem) }
  }

  prove every each: Problem { problems.has(each) == found.has(each) }
  prove every each: Problem {
    new_problems.has(each) == (found.has(each) and not @accepted.recipes.has(each))
  }

  prove every each: Problem {
    known_problems.has(each) == (found.has(each) and @accepted.recipes.has(each))
  }

  prove every each: Problem {
    (gone_problems.has(each) or unchecked_problems.has(each))
      == (@accepted.recipes.has(each) and not found.has(each))
  }

  Report { ..self, new_problems, known_problems, gone_problems, unchecked_problems }
}

fn was_replayed_to_end(walker: Walker, actions: List<Text>) -> Bool {
  claim if result { was_run(walker.driver.events, actions) }

  walker.replayed.get(actions) is some(end) and actions_up_to(walker.driver, end) == actions
}

// Whether the problem's screen was seen and isn't cut off from home, or its action was tried.
fn was_examined(driver: Driver, cut_off: Set<Text>, problem: Problem) -> Bool {
  match problem {
    :trap(screen) | :stranded(screen) =>
      driver.atlas.find(screen) is not none and not cut_off.has(screen)
    :back(link) => was_pressed(driver, link.from, link.action)
    :error(control) | :dead(control) | :varies(control) =>
      was_pressed(driver, control.screen, control.action)
  }
}

fn was_pressed(driver: Driver, key: Str, action: Str) -> Bool {
  claim if result { was_tried(driver.events, key, action) }

  atlas = driver.atlas
  atlas.find(key) is some(screen)
    and atlas.screens[screen].controls.get(action) is some(control)
    and atlas.controls[control].presses > 0
}

fn Report.found(self) -> Set<Problem> {
  claim every problem: Problem { result.has(problem) == @has_problem(problem) }

  found = @errors.map(error => error.problem())
    + @traps.map(screen => Problem.trap(screen))
    + @stranded().map(screen => Problem.stranded(screen))
    + @stray_backs.map(stray => stray.problem())
    + @dead_controls.map(control => Problem.dead(control))
    + @inconsistencies.map(ways => ways.problem())
  prove every screen in @traps { found.has(:trap(screen)) }
  prove every screen in @no_way_home { @traps.has(screen) or found.has(:stranded(screen)) }
  Set.of(found)
}

fn Report.stranded(self) -> List<Text> {
  claim every key: Text {
    result.has(key) == (@no_way_home.has(key) and not @traps.has(key))
  }

  trapped = Set.of(@traps)
  @no_way_home.filter(screen => not trapped.has(screen))
}

fn Error.problem(self) -> Problem { :error(Control { screen: @screen, action: @action }) }
fn Inconsistency.problem(self) -> Problem { :varies(Control { screen: @screen, action: @action }) }

fn StrayBack.problem(self) -> Problem {
  :back(Link { from: @screen, action: @action, to: @landed_on })
}
