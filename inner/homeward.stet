// Finds out which screens have a known way home.
//
// A path on the map isn't enough. Say that Help's Back returns to whichever screen opened it. The
// map then has a path home through Help from every screen that offers it, even one that nobody can
// leave. So a way home has to be made of steady links, or else to have been walked in a real run.

import ../explorer { Program }
import ./atlas { Move, ScreenId }
import ./driver { Halt }
import ./restarts
import ./routes
import ./traps
import ./walker { Walker }

// Whether each screen has a known way home.
pub fn known_ways(walker: Walker) -> List<Bool> {
  atlas = walker.driver.atlas
  var is_known = traps.leading_to(atlas, walker.homes(), step => routes.is_steady(atlas, step.move))
  for screen in walker.went_home { is_known[Int(screen)] = true }
  is_known
}

// Tries to walk home from each screen that only has a doubtful path there, unless it's in `tried`.
pub fn walk_doubtful_ways<P: Program>(
  edit walker: Walker,
  edit program: P,
  edit tried: Set<ScreenId>,
) fails Halt {
  claim if old walker.is_in_step(program) { walker.is_in_step(program) }
  claim if fails halt { walker.driver.has_cause_for(halt) } else { Walker.make never failed }

  is_known = known_ways(walker)
  has_path = traps.leading_to(walker.driver.atlas, walker.homes(), _ => true)

  // The screens that were found last tend to be farthest out, so their walks settle others too.
  for index, may_lead_home in reverse has_path {
    screen = ScreenId(index)
    if not may_lead_home or is_known[index] or walker.went_home.has(screen) { continue }
    if tried.add(screen) and go_to(edit walker, edit program, screen) {
      walk_home(edit walker, edit program)
    }
  }
}

fn go_to<P: Program>(edit walker: Walker, edit program: P, goal: ScreenId) -> Bool fails Halt {
  claim if old walker.is_in_step(program) { walker.is_in_step(program) }
  claim if fails halt { walker.driver.has_cause_for(halt) } else { Walker.make never failed }

  atlas = walker.driver.atlas
  route =
    routes.nearest(atlas, atlas.here(), move => routes.is_steady(atlas, move), id => id == goal)
  if route is some(steady) and walker.follow(edit program, steady.steps) is none { return true }

  restarts.return_to(edit walker, edit program, walker.driver.atlas.screens[goal].first_seen_at)
}

// Heads home without a reset. When a control lets it down, it goes on from there without planning
// on that control again, since a shared screen's Back may have a link to every other screen.
fn walk_home<P: Program>(edit walker: Walker, edit program: P) fails Halt {
  claim if old walker.is_in_step(program) { walker.is_in_step(program) }
  claim if fails halt { walker.driver.has_cause_for(halt) } else { Walker.make never failed }

  var missed = Set<Move>()
  loop {
    route = routes.nearest(
      walker.driver.atlas,
      walker.driver.atlas.here(),
      move => move is not :reset and not missed.has(move),
      screen => walker.is_home(screen),
    )
    if route is some(found) {
      step = walker.follow(edit program, found.steps) else return
      missed.add(step.move)
    } else if not step_back(edit walker, edit program) {
      return
    }
  }
}

// Presses Back if this run has anything left to undo, and returns whether that left the screen. A
// Back that missed home at first may still get there, once a long history has been unwound.
fn step_back<P: Program>(edit walker: Walker, edit program: P) -> Bool fails Halt {
  claim if old walker.is_in_step(program) { walker.is_in_step(program) }
  claim if fails halt { walker.driver.has_cause_for(halt) } else { Walker.make never failed }

  if walker.history.depth == 0 { return false }
  driver = walker.driver
  back = driver.atlas.offered.first_where(id => driver.options.may_go_back(driver.atlas, id))
    else return false
  if not walker.make(edit program, :press(back)) { panic("it's offered and allowed") }
  atlas = walker.driver.atlas
  atlas.leaves_screen(atlas.journal[atlas.now()])
}
