// Finds out which screens have a known way home.
//
// A path on the map isn't enough. Say that Help's Back returns to whichever screen opened it. The
// map then has a path home through Help from every screen that offers it, even one that nobody can
// leave. So a way home has to be made of steady links, or else to have been walked in a real run.

import ../explorer { Program }
import ./atlas { ScreenId }
import ./driver { Halt }
import ./restarts { Tries }
import ./retreat { Retreat }
import ./routes
import ./traps
import ./walker { Walker }
import ./walks_home
import ./welcome

// Whether each screen has a known way home.
pub fn known_ways(walker: Walker) -> List<Bool> {
  atlas = walker.driver.atlas
  var is_known = traps.leading_to(atlas, walker.homes(), step => routes.is_steady(atlas, step.move))
  for screen in walker.went_home { is_known[Int(screen)] = true }
  is_known
}

// What has been tried already.
pub data Attempts {
  // The latest plan, and the screens that it has been tried on.
  plan: Retreat? = none,
  retreated_from: Set<ScreenId> = Set(),
  wandered_from: Set<ScreenId> = Set(),
}

// Tries to walk home from each screen that has no known way, but may have one.
pub fn walk_doubtful_ways<P: Program>(edit walker: Walker, edit program: P, edit attempts: Attempts)
    fails Halt {
  claim if old walker.is_in_step(program) { walker.is_in_step(program) }
  claim if fails halt { walker.driver.has_cause_for(halt) } else { Walker.make never failed }

  loop {
    doubtful = doubtful_screens(walker)
    if doubtful.is_empty() { return }

    // A retreat that fails may show what was wrong with the plan.
    plan = Retreat.new(walker)
    if plan != attempts.plan {
      attempts.plan = plan
      attempts.retreated_from.clear()
    }

    hopeful = doubtful.filter(screen => {
      plan.should_work_from(screen) and not attempts.retreated_from.has(screen)
    })

    if hopeful.is_empty() {
      wander_from(edit walker, edit program, doubtful, plan, edit attempts.wandered_from)
      return
    }

    starts_before = walker.driver.atlas.starts.size
    attempts.retreated_from.extend(hopeful)
    retreat_from(edit walker, edit program, hopeful, plan)

    // The search comes back here once it has explored from a new start.
    if walker.driver.atlas.starts.size > starts_before { return }
  }
}

// The screens that were found last come first. They tend to be farthest out, so their walks settle
// others too.
fn doubtful_screens(walker: Walker) -> List<ScreenId> {
  var doubtful = List<ScreenId>()
  for index, is_known in reverse known_ways(walker) {
    if not is_known { doubtful.push(ScreenId(index)) }
  }

  doubtful
}

// Opens each screen in a fresh run that can be undone, and undoes it. The map needn't have a path
// home, since a Back may not yet have been pressed where it would lead that way.
fn retreat_from<P: Program>(
  edit walker: Walker,
  edit program: P,
  screens: [ScreenId],
  plan: Retreat,
) fails Halt {
  claim if old walker.is_in_step(program) { walker.is_in_step(program) }
  claim if fails halt { walker.driver.has_cause_for(halt) } else { Walker.make never failed }

  // The first run may have begun on a welcome screen, and be the only one to see some of these.
  if welcome.is_untested(walker.driver.atlas) {
    walks_home.undo_run(edit walker, edit program, plan)
  }

  for screen in screens {
    if walker.went_home.has(screen) { continue }
    route = plan.route_to(screen)
    if welcome.has_outdated(walker.driver.atlas, route) { return }
    var tries = Tries.new(:same_as(route[0]), walker.driver.options.max_retries)
    while not walker.went_home.has(screen) and tries.next(edit walker, edit program) {
      if restarts.carry_on(edit walker, edit program, route) {
        walks_home.undo_run(edit walker, edit program, plan)
      }
    }
  }
}

// Tries any way there and back, for each screen that has a path home on the map and isn't in
// `tried`.
fn wander_from<P: Program>(
  edit walker: Walker,
  edit program: P,
  screens: [ScreenId],
  plan: Retreat,
  edit tried: Set<ScreenId>,
) fails Halt {
  claim if old walker.is_in_step(program) { walker.is_in_step(program) }
  claim if fails halt { walker.driver.has_cause_for(halt) } else { Walker.make never failed }

  has_path = traps.leading_to(walker.driver.atlas, walker.homes(), _ => true)
  for screen in screens {
    if not has_path[Int(screen)] or walker.went_home.has(screen) or not tried.add(screen) {
      continue
    }

    // The plan has no route to a screen that only a Back leads to, but may still get home from it.
    if plan.is_open_from(screen) and not plan.should_work_from(screen) {
      // Without a reset, each walk that failed would leave more for the next one to undo.
      walker.reset(edit program)
      if go_to(edit walker, edit program, screen) {
        walks_home.undo_run(edit walker, edit program, plan)
      }
    }

    if not walker.went_home.has(screen) and go_to(edit walker, edit program, screen) {
      walks_home.follow_map(edit walker, edit program)
    }
  }
}

fn go_to<P: Program>(edit walker: Walker, edit program: P, goal: ScreenId) -> Bool fails Halt {
  claim if old walker.is_in_step(program) { walker.is_in_step(program) }
  claim if fails halt { walker.driver.has_cause_for(halt) } else { Walker.make never failed }

  atlas = walker.driver.atlas
  route =
    routes.nearest(atlas, atlas.here(), move => routes.is_steady(atlas, move), id => id == goal)
  if route is some(steady) and walker.follow(edit program, steady) is none { return true }

  restarts.return_to(edit walker, edit program, walker.driver.atlas.screens[goal].first_seen_at)
}
