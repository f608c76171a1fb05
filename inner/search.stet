// Decides what to do next, until there's nothing left to do.

import ../explorer { Program }
import ./checklist { Checklist }
import ./directions
import ./driver { Halt }
import ./errands
import ./homeward
import ./rechecks
import ./replays
import ./restarts
import ./walker { Walker }
import ./welcome

pub fn run<P: Program>(edit walker: Walker, edit program: P) fails Halt {
  claim if old walker.is_in_step(program) { walker.is_in_step(program) }
  claim if fails halt { walker.driver.has_cause_for(halt) }

  // It only gets to its end if no move was halted, unless that move was just to shorten a recipe.
  claim if succeeds {
    Walker.make never failed or replays.shorten failed :out_of_steps
  }

  // Even then, whatever that replay came across has had its turn.
  claim if succeeds {
    walker.agenda.has_none_to_chase() and not walker.agenda.has_rechecks()
  }

  walker.reset(edit program)
  var progress = Progress {}, to_check = Checklist.new(), directed_at: Int? = none
  loop {
    catch_up(edit walker, edit program, edit progress)

    // The list isn't looked at until a search without one would have ended, so that a program's own
    // list changes nothing. From then on it comes first, or each replay could repeat the walks.
    are_walks_due = directed_at != walker.revision()
    if (to_check.has_begun() or not are_walks_due) and to_check.next(walker) is some(recipe) {
      checklist.replay(edit walker, edit program, recipe)
    } else if are_walks_due {
      directed_at = walker.revision()
      directions.walk_routes(edit walker, edit program)
    } else {
      return
    }
  }
}

// How far the search has got through the findings, the links and the doubtful ways home.
pub data Progress {
  replayed: Size = 0,
  shortened: Size = 0,
  surveyed_links: Size = 0,
  ways_home: homeward.Attempts = homeward.Attempts {},
}

// Does all that there is to do, apart from the routes to dead controls and the listed recipes.
pub fn catch_up<P: Program>(edit walker: Walker, edit program: P, edit progress: Progress)
    fails Halt {
  claim if old walker.is_in_step(program) { walker.is_in_step(program) }
  claim if fails halt { walker.driver.has_cause_for(halt) }
  claim if succeeds {
    Walker.make never failed or replays.shorten failed :out_of_steps
  }

  claim if succeeds {
    walker.agenda.has_none_to_chase() and not walker.agenda.has_rechecks()
  }

  // An action that turns out to be sometimes missing puts ways home in doubt, with no new link.
  if progress.shortened < walker.findings.all.size { progress.surveyed_links = 0 }
  loop {
    // Problems come first, so that they have been replayed even if the steps run out.
    if progress.replayed < walker.findings.all.size {
      replays.reproduce(edit walker, edit program, walker.findings.all[progress.replayed])
      progress.replayed += 1
      continue
    }

    if errands.run_nearest(edit walker, edit program) { continue }
    if restarts.test_welcome(edit walker, edit program) { continue }
    if errands.chase_next(edit walker, edit program) { continue }
    if rechecks.run_some(edit walker, edit program) { continue }
    if progress.surveyed_links < walker.driver.atlas.links.size {
      progress.surveyed_links = walker.driver.atlas.links.size
      errands.revive(edit walker)
      rechecks.add_fixed_backs(edit walker)
      homeward.walk_doubtful_ways(edit walker, edit program, edit progress.ways_home)
      walker.note_traps()
      continue
    }

    // Its first replays may have come before the way from the later starts was known.
    waiting = walker.findings.all.get(progress.shortened) else return
    if not waiting.is_reproduced
        and welcome.is_before_second_start(walker.driver.atlas, waiting.seen_at) {
      replays.reproduce(edit walker, edit program, waiting)
    }

    // Shortening gets only the steps that are left over, so running out here is no halt in itself.
    // But its replays may have come across something new, so there's always another pass.
    finding = walker.findings.all[progress.shortened]
    progress.shortened += 1
    if finding.is_reproduced {
      replays.shorten(edit walker, edit program, finding) catch :out_of_steps {}
    }
  }
}
