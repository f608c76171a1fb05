// The two ways to walk home from the current screen.
//
// `undo_run` comes first. It keeps to a plan, and suits a screen that Backs and moves within pages
// get home from. `follow_map` is the last resort, for a screen that this hasn't got home from, but
// that has some path home on the map. It searches the map again each time that a link lets it down.
//
// Neither presses Back more often than the run has steps to undo, which is `History.depth`.

import ../explorer { Program }
import ./atlas { ControlId, Move, ScreenId }
import ./driver { Halt }
import ./retreat { Retreat, is_exit, is_live_back }
import ./routes
import ./walker { Walker }

// Undoes the current run, as far as it has to. It gives up if a move goes wrong.
pub fn undo_run<P: Program>(edit walker: Walker, edit program: P, plan: Retreat) fails Halt {
  claim if old walker.is_in_step(program) { walker.is_in_step(program) }
  claim if fails halt { walker.driver.has_cause_for(halt) } else { Walker.make never failed }

  // The depth is only read once. A move toward a Back adds to it, and that Back may just undo the
  // move, for ever.
  var backs_left = walker.history.depth, since_back = Set<ScreenId>()
  while walker.driver.atlas.here() is some(screen) and not walker.is_home(screen) {
    if not plan.needs_no_back(screen) and surest_back(walker) is some(back) {
      if backs_left == 0 { return }
      backs_left -= 1
      since_back.clear()
      walker.press(edit program, back)
    } else {
      // The moves can go round in a circle, if a Back that they lead to isn't on offer.
      if not since_back.add(screen) { return }
      step = plan.step_from(screen) else return
      if walker.follow(edit program, [step]) is not none { return }
    }
  }
}

// Heads home by any links. When a control lets it down, it goes on from there without planning on
// that control again, since a shared screen's Back may have a link to every other screen.
pub fn follow_map<P: Program>(edit walker: Walker, edit program: P) fails Halt {
  claim if old walker.is_in_step(program) { walker.is_in_step(program) }
  claim if fails halt { walker.driver.has_cause_for(halt) } else { Walker.make never failed }

  var missed = Set<Move>()
  loop {
    route = routes.nearest(
      walker.driver.atlas,
      walker.driver.atlas.here(),
      move => move is not :reset and not missed.has(move),
      screen => walker.is_home(screen),
    )
    if route is some(found) {
      step = walker.follow(edit program, found) else return
      missed.add(step.move)
    } else {
      // A Back that missed home at first may still get there, once a long history has been unwound.
      // The depth is read each time, since the routes that went wrong have to be undone too.
      if walker.history.depth == 0 { return }
      back = first_back(walker) else return
      walker.press(edit program, back)
      atlas = walker.driver.atlas
      if not atlas.leaves_screen(atlas.journal[atlas.now()]) { return }
    }
  }
}

// The Back on offer that a plan can count on. It has done something before, and has left the page
// if any has.
fn surest_back(walker: Walker) -> ControlId? {
  backs = walker.driver.atlas.offered.filter(id => is_live_back(walker, id))
  backs.first_where(id => is_exit(walker, id)) else backs.first()
}

// The first Back on offer that may be pressed, whatever it has done so far.
fn first_back(walker: Walker) -> ControlId? {
  driver = walker.driver
  driver.atlas.offered.first_where(id => driver.options.may_go_back(driver.atlas, id))
}
