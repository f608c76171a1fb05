// Decides what to do next, until there's nothing left to do. `run` has the order of the phases, and
// `do_next_job` has the order of the jobs that each of them may bring up.

import ../explorer { Program }
import ./checklist { Checklist }
import ./directions
import ./driver { Halt }
import ./errands
import ./homeward
import ./rechecks
import ./replays
import ./walker { Walker }
import ./welcome

// How far the search has got.
pub type Progress {
  // How many of the findings have been replayed, and how many have had their recipes polished.
  replayed: Size = 0,
  polished: Size = 0,
  // How many links the map had at the latest survey.
  surveyed_links: Size = 0,
  // Whether a walk or a listed recipe has found something since then. An action that turns out to
  // be sometimes missing puts ways home in doubt, with no new link.
  is_survey_in_doubt: Bool = false,
  ways_home: homeward.Attempts = homeward.Attempts {},
  // The walker's revision when it last set out on the routes to dead controls.
  walked_revision: Int? = none,
  checklist: Checklist = Checklist.new(),
}

pub fn Progress.new() -> Progress { Progress {} }

pub fn run<P: Program>(edit walker: Walker, edit program: P) fails Halt {
  claim if old walker.is_in_step(program) { walker.is_in_step(program) }
  claim if fails halt { walker.driver.has_cause_for(halt) }

  // It only gets to its end if no move was halted, unless that move was just to shorten a recipe.
  claim if succeeds {
    Walker.make never failed or replays.shorten failed :out_of_steps
  }

  // Even then, whatever that replay came across has had its turn.
  claim if succeeds { walker.agenda.is_done() }

  // First, the program is explored.
  var progress = Progress.new()
  walker.reset(edit program)
  do_all_jobs(edit walker, edit program, edit progress)

  // Then come the routes to dead controls, until they turn up nothing new.
  while walk_to_dead_controls(edit walker, edit program, edit progress) {
    do_all_jobs(edit walker, edit program, edit progress)
  }

  // A search with no list would end here, which is why a program's own list changes nothing. The
  // listed recipes now go before any more walks, or each replay could repeat those.
  while replay_listed(edit walker, edit program, edit progress)
      or walk_to_dead_controls(edit walker, edit program, edit progress) {
    do_all_jobs(edit walker, edit program, edit progress)
  }
}

// Returns false if nothing has been found since the routes were last walked.
fn walk_to_dead_controls<P: Program>(
  edit walker: Walker,
  edit program: P,
  edit progress: Progress,
) -> Bool fails Halt {
  claim if old walker.is_in_step(program) { walker.is_in_step(program) }
  claim if fails halt { walker.driver.has_cause_for(halt) } else { Walker.make never failed }
  claim if succeeds and not result { identical(walker.agenda, old walker.agenda) }

  if progress.walked_revision == walker.revision() { return false }
  progress.walked_revision = walker.revision()
  directions.walk_routes(edit walker, edit program)
  true
}

// Replays one listed recipe, and returns false if none is due.
fn replay_listed<P: Program>(edit walker: Walker, edit program: P, edit progress: Progress) -> Bool
    fails Halt {
  claim if old walker.is_in_step(program) { walker.is_in_step(program) }
  claim if fails halt { walker.driver.has_cause_for(halt) } else { Walker.make never failed }
  claim if succeeds and not result { identical(walker.agenda, old walker.agenda) }

  recipe = progress.checklist.next(walker) else return false
  checklist.replay(edit walker, edit program, recipe)
  true
}

// Follows up the steps so far, until no job is left.
pub fn do_all_jobs<P: Program>(edit walker: Walker, edit program: P, edit progress: Progress)
    fails Halt {
  claim if old walker.is_in_step(program) { walker.is_in_step(program) }
  claim if fails halt { walker.driver.has_cause_for(halt) }
  claim if succeeds {
    Walker.make never failed or replays.shorten failed :out_of_steps
  }

  claim if succeeds { walker.agenda.is_done() }

  progress.is_survey_in_doubt = progress.replayed < walker.findings.all.size
  while do_next_job(edit walker, edit program, edit progress) {}
}

// Does the most urgent job, and returns false if there's none. Problems come first, so that they
// have been replayed even if the steps run out. Polishing gets only the steps that are left over.
fn do_next_job<P: Program>(edit walker: Walker, edit program: P, edit progress: Progress) -> Bool
    fails Halt {
  claim if old walker.is_in_step(program) { walker.is_in_step(program) }
  claim if fails halt { walker.driver.has_cause_for(halt) }
  claim if succeeds {
    Walker.make never failed or replays.shorten failed :out_of_steps
  }

  claim if succeeds and not result { walker.agenda.is_done() }

  reproduce_next(edit walker, edit program, edit progress)
    or errands.run_nearest(edit walker, edit program)
    or test_welcome(edit walker, edit program)
    or errands.chase_next(edit walker, edit program)
    or rechecks.run_some(edit walker, edit program)
    or survey(edit walker, edit program, edit progress)
    or polish_next(edit walker, edit program, edit progress)
}

// Replays the oldest finding that hasn't been, and returns false if there's none.
fn reproduce_next<P: Program>(edit walker: Walker, edit program: P, edit progress: Progress) -> Bool
    fails Halt {
  claim if old walker.is_in_step(program) { walker.is_in_step(program) }
  claim if fails halt { walker.driver.has_cause_for(halt) } else { Walker.make never failed }

  finding = walker.findings.all.get(progress.replayed) else return false
  progress.replayed += 1
  replays.reproduce(edit walker, edit program, finding)
  true
}

// Resets the program if a welcome screen is in doubt, and returns whether it did.
fn test_welcome<P: Program>(edit walker: Walker, edit program: P) -> Bool fails Halt {
  claim if old walker.is_in_step(program) { walker.is_in_step(program) }
  claim if fails halt { walker.driver.has_cause_for(halt) } else { Walker.make never failed }

  welcome.is_in_doubt(walker.driver.atlas) and walker.make(edit program, :reset)
}

// Does the work that needs the whole map, and returns false if that's up to date.
fn survey<P: Program>(edit walker: Walker, edit program: P, edit progress: Progress) -> Bool
    fails Halt {
  claim if old walker.is_in_step(program) { walker.is_in_step(program) }
  claim if fails halt { walker.driver.has_cause_for(halt) } else { Walker.make never failed }
  claim if succeeds and not result { identical(walker.agenda, old walker.agenda) }

  links = walker.driver.atlas.links.size
  if links == progress.surveyed_links and not progress.is_survey_in_doubt { return false }
  progress.surveyed_links = links
  progress.is_survey_in_doubt = false
  errands.revive(edit walker)
  rechecks.add_fixed_backs(edit walker)
  homeward.walk_doubtful_ways(edit walker, edit program, edit progress.ways_home)
  walker.note_traps()
  true
}

// Gives the next finding the best recipe that it can have, and returns false if all have had that.
fn polish_next<P: Program>(edit walker: Walker, edit program: P, edit progress: Progress) -> Bool
    fails Halt {
  claim if old walker.is_in_step(program) { walker.is_in_step(program) }
  claim if fails halt { walker.driver.has_cause_for(halt) }
  claim if succeeds {
    Walker.make never failed or replays.shorten failed :out_of_steps
  }

  claim if succeeds and not result { identical(walker.agenda, old walker.agenda) }

  finding = walker.findings.all.get(progress.polished) else return false
  progress.polished += 1
  replays.reproduce_from_later_starts(edit walker, edit program, finding)

  // Running out of steps here is no halt in itself. But the replays may have come across something
  // new, and the job for that will then halt.
  replays.shorten(edit walker, edit program, finding.symptom) catch :out_of_steps {}
  true
}
