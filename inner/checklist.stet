// Looks for the accepted problems that the search hasn't found, by replaying their recipes.

import ../explorer { Program, Report }
import ./driver { Halt }
import ./walker { Walker }

// Returns the first recipe that hasn't been replayed, of an accepted problem that the report would
// lack.
pub fn next(walker: Walker) -> List<Text>? {
  accepted = walker.driver.options.accepted
  if accepted.recipes.is_empty() { return none }

  // An unfinished report leaves all the problems that it lacks unchecked.
  lacking = Report.new(walker, is_finished: false).unchecked_problems
  recipes = lacking.flat_map(problem => copy accepted.recipes[problem])
  recipes.first_where(actions => not walker.replayed.has(actions))
}

// Performs the actions after a reset. It stops at a crash, or before an action that's forbidden or
// isn't offered, and needs no spare step to do so.
pub fn replay<P: Program>(edit walker: Walker, edit program: P, actions: List<Text>) fails Halt {
  claim if old walker.is_in_step(program) { walker.is_in_step(program) }
  claim if fails halt { walker.driver.has_cause_for(halt) } else { Walker.make never failed }

  _ = walker.make(edit program, :reset)
  for action in actions {
    control = walker.driver.find_allowed(action) else break
    if not walker.make(edit program, :press(control)) { panic("it's offered and allowed") }
  }

  walker.replayed[actions] = walker.driver.atlas.now()
}
