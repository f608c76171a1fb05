// Looks for the accepted problems that the search hasn't found, by replaying their recipes.

import ../explorer { Program, Report }
import ./driver { Halt }
import ./restarts { Tries }
import ./walker { Walker }

pub type Checklist {
  // The recipes of the accepted problems that the report would lack, in saved order.
  due: Deque<List<Text>> = Deque(),
  // The walker's revision when those were worked out, which costs a look at the whole map.
  revision: Int? = none,
}

pub fn Checklist.new() -> Checklist { Checklist {} }

// Returns the first recipe that hasn't been replayed, of an accepted problem that the report would
// lack. The caller has to replay it.
pub fn Checklist.next(edit self, walker: Walker) -> List<Text>? {
  if @revision != walker.revision() {
    self = Checklist { due: recipes_due(walker), revision: walker.revision() }
  }

  while @due.pop_front() is some(actions) {
    if not walker.replayed.has(actions) { return actions }
  }

  none
}

fn recipes_due(walker: Walker) -> Deque<List<Text>> {
  accepted = walker.driver.options.accepted
  var due = Deque<List<Text>>()
  if accepted.recipes.is_empty() { return due }

  // An unfinished report leaves all the problems that it lacks unchecked.
  for problem in Report.new(walker, is_finished: false).unchecked_problems {
    for actions in accepted.recipes[problem] { due.push_back(actions) }
  }

  due
}

// Performs the actions after a reset. It stops at a crash, or before an action that's forbidden or
// isn't offered, and needs no spare step to do so. If it stops short, the other starts get a turn.
pub fn replay<P: Program>(edit walker: Walker, edit program: P, actions: List<Text>) fails Halt {
  claim if old walker.is_in_step(program) { walker.is_in_step(program) }
  claim if fails halt { walker.driver.has_cause_for(halt) } else { Walker.make never failed }

  var tries = Tries.new(:each_once, walker.driver.options.max_retries)
  while tries.next(edit walker, edit program) {
    if walker.perform(edit program, actions) { break }
  }

  walker.replayed[actions] = walker.driver.atlas.now()
}
