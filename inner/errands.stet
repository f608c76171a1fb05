// Goes to the errands on the agenda, and does them.

import ../explorer { Program }
import ./agenda { Errand }
import ./atlas { Atlas, ScreenId, Step }
import ./driver { Halt }
import ./restarts
import ./routes
import ./walker { Walker }
import ./welcome

// Heads for the nearest errand by steady links, and returns false if there's none. A trip that goes
// wrong shows one of its links not to be steady, so no trip fails twice.
pub fn run_nearest<P: Program>(edit walker: Walker, edit program: P) -> Bool fails Halt {
  claim if old walker.is_in_step(program) { walker.is_in_step(program) }
  claim if fails halt { walker.driver.has_cause_for(halt) } else { Walker.make never failed }

  atlas = walker.driver.atlas
  if walker.agenda.at_hand(atlas) is some(control) {
    walker.press(edit program, control)
    return true
  }

  if not walker.agenda.is_worth_a_trip() { return false }
  route = routes.nearest(
    atlas,
    atlas.here(),
    move => routes.is_steady(atlas, move),
    screen => walker.agenda.first_at(screen) is not none,
  ) else return false
  if not route.is_empty() {
    _ = walker.follow(edit program, route)
    return true
  }

  here = walker.driver.atlas.here() else panic("only a screen has an empty route")
  errand = walker.agenda.first_at(here) else panic("the route ends at an errand")
  if not run_errand(edit walker, edit program, errand) { walker.agenda.put_off_first(here) }
  true
}

// Goes after one of the errands that steady links couldn't get done, and returns false if there's
// none. Each errand is chased only once while a reset leads to it, so that the search ends.
pub fn chase_next<P: Program>(edit walker: Walker, edit program: P) -> Bool fails Halt {
  claim if old walker.is_in_step(program) { walker.is_in_step(program) }
  claim if fails halt { walker.driver.has_cause_for(halt) } else { Walker.make never failed }
  claim if succeeds and not result { walker.agenda.has_none_to_chase() }

  (errand, possible_at) = walker.agenda.next_to_chase() else return false
  head_for(edit walker, edit program, errand)

  // A program that hides some state from its keys, but isn't random, has to repeat a whole run.
  if walker.agenda.is_pending(errand)
      and restarts.return_to(edit walker, edit program, possible_at) {
    _ = walker.make(edit program, :press(errand.control()))
  }

  for _ in 0..walker.driver.options.max_retries {
    if not walker.agenda.is_pending(errand) { break }
    head_for(edit walker, edit program, errand)
  }

  if walker.agenda.is_pending(errand) and not is_in_reach(walker.driver.atlas, errand) {
    walker.agenda.set_aside(errand, possible_at)
  }

  true
}

// Gives another chase to each errand that only a welcome screen led to, if a reset now does.
pub fn revive(edit walker: Walker) {
  walker.agenda.revive(errand => is_in_reach(walker.driver.atlas, errand))
}

fn is_in_reach(atlas: Atlas, errand: Errand) -> Bool {
  not welcome.cuts_off(atlas, errand.screen(atlas))
}

// Tries the shortest route to an errand, over any links that have ever been seen. This takes at
// least one step, or else every retry would find the program just as the last one left it.
fn head_for<P: Program>(edit walker: Walker, edit program: P, errand: Errand) fails Halt {
  claim if old walker.is_in_step(program) { walker.is_in_step(program) }
  claim if fails halt { walker.driver.has_cause_for(halt) } else { Walker.make never failed }

  goal = errand.screen(walker.driver.atlas)

  // An action that isn't on offer now may be there on the next visit.
  if walker.driver.atlas.here() == goal {
    if run_errand(edit walker, edit program, errand) { return }
    walker.reset(edit program)
  } else if not can_set_out(walker.driver.atlas, goal) {
    walker.reset(edit program)
  }

  route = any_route(walker.driver.atlas, goal) else return
  if walker.follow(edit program, route) is none {
    _ = run_errand(edit walker, edit program, errand)
  }
}

// Whether there's a route to another screen, whose first move can be made right now.
fn can_set_out(atlas: Atlas, goal: ScreenId) -> Bool {
  route = any_route(atlas, goal) else return false
  if route[0].move is :press(first) { atlas.is_offered(first) } else { true }
}

// There's none if only a welcome screen leads to the goal.
fn any_route(atlas: Atlas, goal: ScreenId) -> List<Step>? {
  routes.nearest(atlas, atlas.here(), _ => true, screen => screen == goal)
}

// Does an errand that starts from the current screen, and returns whether it's done.
fn run_errand<P: Program>(edit walker: Walker, edit program: P, errand: Errand) -> Bool fails Halt {
  claim if old walker.is_in_step(program) { walker.is_in_step(program) }
  claim if fails halt { walker.driver.has_cause_for(halt) } else { Walker.make never failed }

  if not walker.agenda.is_pending(errand) { return true }
  if errand is :back_after(entry, _) and walker.follow(edit program, [entry]) is not none {
    return false
  }

  _ = walker.make(edit program, :press(errand.control()))
  not walker.agenda.is_pending(errand)
}
