// Finds the way to each dead control.
//
// A route on the map isn't enough, since a recipe has to have been performed, and a route may not
// even work. So the report takes its recipes from real runs, and the search walks the routes that
// would be shorter.

import ../explorer { Program }
import ./atlas { At, Atlas, ControlId, Step }
import ./driver { Halt }
import ./routes { Tree }
import ./walker { Walker }

// The part of the journal from a reset up to and including a later step.
pub data Run { reset_at: At, end: At }

// How many steps it took, counting the reset.
fn Run.size(self) -> Int { @end - @reset_at + 1 }

// For each dead control, the shortest real run that ended by pressing it. So that run pressed it
// only once.
pub fn shortest_runs(atlas: Atlas) -> Map<ControlId, Run> {
  var runs = Map<ControlId, Run>(), reset_at = 0
  for at, step in atlas.journal {
    match step.move {
      :reset => reset_at = at
      :press(id) => {
        if atlas.controls[id].has_had_effect { continue }
        run = Run { reset_at, end: at }
        if runs.get(id) is some(best) and best.size() <= run.size() { continue }
        runs[id] = run
      }
    }
  }

  runs
}

// Walks the shortest route to each dead control, and presses it, unless a run as short has done so
// already. It never runs out of steps, since it only begins a route that it could finish.
pub fn walk_routes<P: Program>(edit walker: Walker, edit program: P) fails Halt {
  claim if old walker.is_in_step(program) { walker.is_in_step(program) }
  claim if fails halt { walker.driver.has_cause_for(halt) } else { Walker.make never failed }

  start = walker.driver.atlas.trail(walker.driver.atlas.now())[0].to
    else panic("a reset that crashes ends the search")

  // The map may have a shortcut that isn't real, as from a shared Help screen by its Back. So the
  // controls that are left get a second route, by steady links.
  for is_cautious in [false, true] {
    atlas = walker.driver.atlas
    runs = shortest_runs(atlas)
    if runs.is_empty() { return }
    tree = Tree.new(atlas, start, move => not is_cautious or routes.is_steady(atlas, move))
    for id, run in runs {
      screen = walker.driver.atlas.controls[id].screen
      steps_left = walker.driver.options.max_steps - walker.driver.atlas.journal.size
      longest_walk = min(run.size() - 1, steps_left)
      route = tree.route_to(walker.driver.atlas, screen, longest_walk - 1) else continue
      _ = walker.follow(edit program, route + [Step { move: :press(id), to: screen }])
    }
  }
}
