// A report as a list of problems, to be saved or compared with those that were accepted.

part of explorer

// Whether the search was complete, and found only problems that were accepted.
pub fn Report.passes(self) -> Bool { @is_complete() and @new_problems.is_empty() }

fn Report.is_complete(self) -> Bool {
  @is_finished and @untried.is_empty() and @unexpected_starts.is_empty()
}

// The report's problems and their recipes, as text that `ProblemList.parse` reads. It keeps the
// unchecked problems too, so that a short run loses nothing.
pub fn Report.saved(self) -> Text {
  var recipes = @found()
  for problem in @unchecked_problems { recipes[problem] = @accepted.recipes[problem] }
  "{ProblemList.of(recipes)}"
}

// Fills in the lists that compare the report with the accepted problems.
fn Report.compared(take self, walker: Walker) -> Report {
  found = @found()
  problems = in_saved_order(found.keys())
  new_problems = problems.filter(problem => not @accepted.recipes.has(problem))
  known_problems = problems.filter(problem => @accepted.recipes.has(problem))

  cut_off = Set.of(@no_way_home)
  var gone_problems = List<Problem>(), unchecked_problems = List<Problem>()
  for problem, recipes in @accepted.recipes {
    if found.has(problem) { continue }
    is_gone = @is_complete()
      and recipes.all(actions => was_replayed_to_end(walker, actions))
      and was_examined(walker.driver, cut_off, problem)
    if is_gone { gone_problems.push(problem) } else { unchecked_problems.push(problem) }
  }

  Report { ..self, new_problems, known_problems, gone_problems, unchecked_problems }
}

fn was_replayed_to_end(walker: Walker, actions: List<Text>) -> Bool {
  walker.replayed.get(actions) is some(end) and run_up_to(walker.driver, end) == actions
}

// Whether the problem's screen was seen and isn't cut off from home, or its action was tried.
fn was_examined(driver: Driver, cut_off: Set<Text>, problem: Problem) -> Bool {
  match problem {
    :trap(screen) | :stranded(screen) =>
      driver.atlas.find(screen) is not none and not cut_off.has(screen)
    :back(link) => was_pressed(driver, link.from, link.action)
    :error(control) | :dead(control) | :varies(control) =>
      was_pressed(driver, control.screen, control.action)
  }
}

fn was_pressed(driver: Driver, key: Str, action: Str) -> Bool {
  atlas = driver.atlas
  atlas.find(key) is some(screen)
    and atlas.screens[screen].controls.get(action) is some(control)
    and atlas.controls[control].presses > 0
}

// Each problem that was found, with its recipes.
fn Report.found(self) -> Map<Problem, List<List<Text>>> {
  var found = Map<Problem, List<List<Text>>>()
  for error in @errors { found[error.problem()] = [error.recipe.actions] }
  for screen in @traps { found[:trap(screen)] = [] }
  for entrance in @trap_entrances { found[:trap(entrance.screen)].push(entrance.recipe.actions) }
  for screen in @stranded() { found[:stranded(screen)] = [] }
  for stray in @stray_backs { found[stray.problem()] = [stray.recipe.actions] }
  for control in @dead_controls { found[:dead(control)] = [] }

  // One control can vary both in what it does and in whether it's offered.
  for ways in @inconsistencies {
    edit recipes = found.get_or_insert(ways.problem(), [])
    recipes.append([ways.first.recipe.actions, ways.second.recipe.actions])
  }

  found
}

fn Report.stranded(self) -> List<Text> {
  trapped = Set.of(@traps)
  @no_way_home.filter(screen => not trapped.has(screen))
}

fn Error.problem(self) -> Problem { :error(Control { screen: @screen, action: @action }) }
fn Inconsistency.problem(self) -> Problem { :varies(Control { screen: @screen, action: @action }) }

fn StrayBack.problem(self) -> Problem {
  :back(Link { from: @screen, action: @action, to: @landed_on })
}
