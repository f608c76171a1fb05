// Finds the way to each dead control.
//
// A route on the map isn't enough, since a recipe has to have been performed, and a route may not
// even work. So the report takes its recipes from real runs, and the search walks the routes that
// would be shorter.

import ../explorer { Program }
import ./atlas { At, Atlas, ControlId, Step }
import ./driver { Halt }
import ./routes { Tree }
import ./walker { Walker }

// The part of the journal from a reset up to and including a later step.
pub data Run { reset_at: At, end: At }

// How many steps it took, counting the reset.
fn Run.size(self) -> Int { @end - @reset_at + 1 }

// Whether a run begins with a reset, has no other, and ends by pressing this control.
pub spec fn Run.leads_to(self, atlas: Atlas, id: ControlId) -> Bool {
  @reset_at < @end < atlas.journal.size
    and atlas.journal[@reset_at].move is :reset
    and (every at in @reset_at + 1..@end { atlas.journal[at].move is :press(_) })
    and atlas.journal[@end].move == :press(id)
}

// For each dead control, the shortest real run that ended by pressing it. So that run pressed it
// only once.
pub fn shortest_runs(atlas: Atlas) -> Map<ControlId, Run> {
  spec has_begun = atlas.journal.is_empty() or atlas.journal[0].move is :reset

  claim every id, run in result {
    Int(id) < atlas.controls.size
      and not atlas.controls[id].has_had_effect
      and if has_begun { run.leads_to(atlas, id) }
  }

  claim every step in atlas.journal {
    if step.move is :press(id) and not atlas.controls[id].has_had_effect { result.has(id) }
  }

  var runs = Map<ControlId, Run>(), reset_at = 0
  for at, step in atlas.journal {
    invariant if has_begun and at > 0 { reset_at < at and atlas.journal[reset_at].move is :reset }
    invariant every since in reset_at + 1..at { atlas.journal[since].move is :press(_) }

    match step.move {
      :reset => reset_at = at
      :press(id) => {
        if atlas.controls[id].has_had_effect { continue }
        run = Run { reset_at, end: at }
        if runs.get(id) is some(best) and best.size() <= run.size() { continue }
        runs[id] = run
      }
    }
  }

  runs
}

// Walks the shortest route to each dead control, and presses it, unless a run as short has done so
// already. It never runs out of steps, since it only begins a route that it could finish.
pub fn walk_routes<P: Program>(edit walker: Walker, edit program: P) fails Halt {
  claim if old walker.is_in_step(program) { walker.is_in_step(program) }
  claim if fails halt { walker.driver.has_cause_for(halt) } else { Walker.make never failed }

  start = walker.driver.atlas.trail(walker.driver.atlas.now())[0].to
    else panic("a reset that crashes ends the search")

  // The map may have a shortcut that isn't real, as from a shared Help screen by its Back. So the
  // controls that are left get a second route, by steady links.
  for is_cautious in [false, true] {
    atlas = walker.driver.atlas
    runs = shortest_runs(atlas)
    if runs.is_empty() { return }
    tree = Tree.new(atlas, start, move => not is_cautious or routes.is_steady(atlas, move))
    for id, run in runs {
      screen = walker.driver.atlas.controls[id].screen
      steps_left = walker.driver.options.max_steps - walker.driver.atlas.journal.size
      longest_walk = min(run.size() - 1, steps_left)
      route = tree.route_to(walker.driver.atlas, screen, longest_walk - 1) else continue
      _ = walker.follow(edit program, route + [Step { move: :press(id), to: screen }])
    }
  }
}
