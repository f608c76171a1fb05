// A report as a list of problems, to be saved.

part of explorer

// The report's problems and their recipes, as text that `ProblemList.parse` reads.
pub fn Report.saved(self) -> Text { "{ProblemList.of(@found())}" }

// Each problem that was found, with its recipes.
fn Report.found(self) -> Map<Problem, List<List<Text>>> {
  var found = Map<Problem, List<List<Text>>>()
  for error in @errors { found[error.problem()] = [error.recipe.actions] }
  for screen in @traps { found[:trap(screen)] = [] }
  for entrance in @trap_entrances { found[:trap(entrance.screen)].push(entrance.recipe.actions) }
  for screen in @stranded() { found[:stranded(screen)] = [] }
  for stray in @stray_backs { found[stray.problem()] = [stray.recipe.actions] }
  for control in @dead_controls { found[:dead(control)] = [] }

  // One control can vary both in what it does and in whether it's offered.
  for ways in @inconsistencies {
    edit recipes = found.get_or_insert(ways.problem(), [])
    recipes.append([ways.first.recipe.actions, ways.second.recipe.actions])
  }

  found
}

fn Report.stranded(self) -> List<Text> {
  trapped = Set.of(@traps)
  @no_way_home.filter(screen => not trapped.has(screen))
}

fn Error.problem(self) -> Problem { :error(Control { screen: @screen, action: @action }) }
fn Inconsistency.problem(self) -> Problem { :varies(Control { screen: @screen, action: @action }) }

fn StrayBack.problem(self) -> Problem {
  :back(Link { from: @screen, action: @action, to: @landed_on })
}
