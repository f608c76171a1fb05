// Decides what to do next, until there's nothing left to do.

import ../explorer { Program }
import ./agenda { Errand }
import ./atlas { Atlas, ScreenId, Step }
import ./checklist { Checklist }
import ./directions
import ./driver { Halt }
import ./homeward
import ./rechecks
import ./replays
import ./restarts
import ./routes
import ./walker { Walker }
import ./welcome

pub fn run<P: Program>(edit walker: Walker, edit program: P) fails Halt {
  claim if old walker.is_in_step(program) { walker.is_in_step(program) }
  claim if fails halt { walker.driver.has_cause_for(halt) }

  // It only gets to its end if no move was halted, unless that move was just to shorten a recipe.
  claim if succeeds {
    Walker.make never failed or replays.shorten failed :out_of_steps
  }

  // Even then, whatever that replay came across has had its turn.
  claim if succeeds {
    walker.agenda.has_none_to_chase() and walker.agenda.rechecks.is_empty()
  }

  walker.reset(edit program)
  var progress = Progress {}, to_check = Checklist.new(), directed_at: Int? = none
  loop {
    catch_up(edit walker, edit program, edit progress)

    // The list isn't looked at until a search without one would have ended, so that a program's own
    // list changes nothing. From then on it comes first, or each replay could repeat the walks.
    are_walks_due = directed_at != walker.revision()
    if (to_check.has_begun() or not are_walks_due) and to_check.next(walker) is some(recipe) {
      checklist.replay(edit walker, edit program, recipe)
    } else if are_walks_due {
      directed_at = walker.revision()
      directions.walk_routes(edit walker, edit program)
    } else {
      return
    }
  }
}

// How far the search has got through the findings, the links and the doubtful ways home.
pub data Progress {
  replayed: Size = 0,
  shortened: Size = 0,
  surveyed_links: Size = 0,
  ways_home: homeward.Attempts = homeward.Attempts {},
}

// Does all that there is to do, apart from the routes to dead controls and the listed recipes.
pub fn catch_up<P: Program>(edit walker: Walker, edit program: P, edit progress: Progress)
    fails Halt {
  claim if old walker.is_in_step(program) { walker.is_in_step(program) }
  claim if fails halt { walker.driver.has_cause_for(halt) }
  claim if succeeds {
    Walker.make never failed or replays.shorten failed :out_of_steps
  }

  claim if succeeds {
    walker.agenda.has_none_to_chase() and walker.agenda.rechecks.is_empty()
  }

  // An action that turns out to be sometimes missing puts ways home in doubt, with no new link.
  if progress.shortened < walker.findings.all.size { progress.surveyed_links = 0 }
  loop {
    // Problems come first, so that they have been replayed even if the steps run out.
    if progress.replayed < walker.findings.all.size {
      replays.reproduce(edit walker, edit program, walker.findings.all[progress.replayed])
      progress.replayed += 1
      continue
    }

    if run_nearest_errand(edit walker, edit program) { continue }
    if restarts.test_welcome(edit walker, edit program) { continue }
    if chase_errand(edit walker, edit program) { continue }
    if rechecks.run_some(edit walker, edit program) { continue }
    if progress.surveyed_links < walker.driver.atlas.links.size {
      progress.surveyed_links = walker.driver.atlas.links.size
      walker.agenda.revive(errand => is_in_reach(walker.driver.atlas, errand))
      rechecks.add_fixed_backs(edit walker)
      homeward.walk_doubtful_ways(edit walker, edit program, edit progress.ways_home)
      walker.note_traps()
      continue
    }

    // Its first replays may have come before the way from the later starts was known.
    waiting = walker.findings.all.get(progress.shortened) else return
    if not waiting.is_reproduced
        and welcome.is_before_second_start(walker.driver.atlas, waiting.seen_at) {
      replays.reproduce(edit walker, edit program, waiting)
    }

    // Shortening gets only the steps that are left over, so running out here is no halt in itself.
    // But its replays may have come across something new, so there's always another pass.
    finding = walker.findings.all[progress.shortened]
    progress.shortened += 1
    if finding.is_reproduced {
      replays.shorten(edit walker, edit program, finding) catch :out_of_steps {}
    }
  }
}

// Heads for the nearest errand by steady links, and returns false if there's none. A trip that goes
// wrong shows one of its links not to be steady, so no trip fails twice.
fn run_nearest_errand<P: Program>(edit walker: Walker, edit program: P) -> Bool fails Halt {
  claim if old walker.is_in_step(program) { walker.is_in_step(program) }
  claim if fails halt { walker.driver.has_cause_for(halt) } else { Walker.make never failed }

  atlas = walker.driver.atlas
  if walker.agenda.at_hand(atlas) is some(control) {
    walker.press(edit program, control)
    return true
  }

  if not walker.agenda.is_worth_a_trip() { return false }
  route = routes.nearest(
    atlas,
    atlas.here(),
    move => routes.is_steady(atlas, move),
    screen => walker.agenda.first_at(screen) is not none,
  ) else return false
  if not route.is_empty() {
    _ = walker.follow(edit program, route)
    return true
  }

  here = walker.driver.atlas.here() else panic("only a screen has an empty route")
  errand = walker.agenda.first_at(here) else panic("the route ends at an errand")
  if not run_errand(edit walker, edit program, errand) { walker.agenda.put_off_first(here) }
  true
}

// Goes after one of the errands that steady links couldn't get done, and returns false if there's
// none. Each errand is chased only once while a reset leads to it, so that the search ends.
fn chase_errand<P: Program>(edit walker: Walker, edit program: P) -> Bool fails Halt {
  claim if old walker.is_in_step(program) { walker.is_in_step(program) }
  claim if fails halt { walker.driver.has_cause_for(halt) } else { Walker.make never failed }
  claim if succeeds and not result { walker.agenda.has_none_to_chase() }

  (errand, possible_at) = walker.agenda.next_to_chase() else return false
  head_for(edit walker, edit program, errand)

  // A program that hides some state from its keys, but isn't random, has to repeat a whole run.
  if walker.agenda.is_pending(errand)
      and restarts.return_to(edit walker, edit program, possible_at) {
    _ = walker.make(edit program, :press(errand.control()))
  }

  for _ in 0..walker.driver.options.max_retries {
    if not walker.agenda.is_pending(errand) { break }
    head_for(edit walker, edit program, errand)
  }

  if walker.agenda.is_pending(errand) and not is_in_reach(walker.driver.atlas, errand) {
    walker.agenda.out_of_reach.push((errand, possible_at))
  }

  true
}

fn is_in_reach(atlas: Atlas, errand: Errand) -> Bool {
  not welcome.cuts_off(atlas, errand.screen(atlas))
}

// Tries the shortest route to an errand, over any links that have ever been seen. This takes at
// least one step, or else every retry would find the program just as the last one left it.
fn head_for<P: Program>(edit walker: Walker, edit program: P, errand: Errand) fails Halt {
  claim if old walker.is_in_step(program) { walker.is_in_step(program) }
  claim if fails halt { walker.driver.has_cause_for(halt) } else { Walker.make never failed }

  goal = errand.screen(walker.driver.atlas)

  // An action that isn't on offer now may be there on the next visit.
  if walker.driver.atlas.here() == goal {
    if run_errand(edit walker, edit program, errand) { return }
    walker.reset(edit program)
  } else if not can_set_out(walker.driver.atlas, goal) {
    walker.reset(edit program)
  }

  route = any_route(walker.driver.atlas, goal) else return
  if walker.follow(edit program, route) is none {
    _ = run_errand(edit walker, edit program, errand)
  }
}

// Whether there's a route to another screen, whose first move can be made right now.
fn can_set_out(atlas: Atlas, goal: ScreenId) -> Bool {
  route = any_route(atlas, goal) else return false
  if route[0].move is :press(first) { atlas.is_offered(first) } else { true }
}

// There's none if only a welcome screen leads to the goal.
fn any_route(atlas: Atlas, goal: ScreenId) -> List<Step>? {
  routes.nearest(atlas, atlas.here(), _ => true, screen => screen == goal)
}

// Does an errand that starts from the current screen, and returns whether it's done.
fn run_errand<P: Program>(edit walker: Walker, edit program: P, errand: Errand) -> Bool fails Halt {
  claim if old walker.is_in_step(program) { walker.is_in_step(program) }
  claim if fails halt { walker.driver.has_cause_for(halt) } else { Walker.make never failed }

  if not walker.agenda.is_pending(errand) { return true }
  if errand is :back_after(entry, _) and walker.follow(edit program, [entry]) is not none {
    return false
  }

  _ = walker.make(edit program, :press(errand.control()))
  not walker.agenda.is_pending(errand)
}
