// Finds the way to each dead control.
//
// A route on the map isn't enough, since a recipe has to have been performed, and a route may not
// even work. So the report takes its recipes from real runs, and the search walks the routes that
// would be shorter.

import ../explorer { Control, Program, control_of }
import ./atlas { At, Atlas, ControlId, ScreenId, Step }
import ./driver { Halt }
import ./restarts
import ./routes { LinkKind, ResetRoutes }
import ./walker { Walker }
import ./welcome

// The shortest route on the map may not be real, as from a shared Help screen by its Back. So the
// controls that are left get a second route, by steady links.
const route_kinds: List<LinkKind> = [:seen, :steady]

// Where a run is in the journal, from its reset up to and including a later step.
pub data Span { reset_at: At, end: At }

// How many steps it took, counting the reset.
fn Span.size(self) -> Int { @end - @reset_at + 1 }

// Lower is better. Any run that can be repeated beats one that began on a welcome screen.
fn Span.rank(self, atlas: Atlas) -> (Bool, Int) { (welcome.began_run(atlas, @end), @size()) }

// Whether a run begins with a reset, has no other, and ends by pressing this control.
pub spec fn Span.leads_to(self, atlas: Atlas, id: ControlId) -> Bool {
  @reset_at < @end < atlas.journal.size
    and atlas.journal[@reset_at].move is :reset
    and (every at in @reset_at + 1..@end { atlas.journal[at].move is :press(_) })
    and atlas.journal[@end].move == :press(id)
}

// For each dead control, the shortest real run that ended by pressing it, by `rank`. So that run
// pressed it only once.
pub fn shortest_runs(atlas: Atlas) -> Map<ControlId, Span> {
  spec has_begun = atlas.journal.is_empty() or atlas.journal[0].move is :reset

  claim every id, run in result {
    Int(id) < atlas.controls.size
      and not atlas.controls[id].has_had_effect
      and if has_begun { run.leads_to(atlas, id) }
  }

  claim every step in atlas.journal {
    if step.move is :press(id) and not atlas.controls[id].has_had_effect { result.has(id) }
  }

  var runs = Map<ControlId, Span>(), reset_at = 0
  for at, step in atlas.journal {
    invariant if has_begun and at > 0 { reset_at < at and atlas.journal[reset_at].move is :reset }
    invariant every since in reset_at + 1..at { atlas.journal[since].move is :press(_) }

    match step.move {
      :reset => reset_at = at
      :press(id) => {
        if atlas.controls[id].has_had_effect { continue }
        run = Span { reset_at, end: at }
        if runs.get(id) is some(best) and best.rank(atlas) <= run.rank(atlas) { continue }
        runs[id] = run
      }
    }
  }

  runs
}

// What to do about a route to a dead control.
type Choice =
  | walk
  // There's no route, or the control's run is as good.
  | keep_run
  // It would be better, but needs this many steps, and fewer are left.
  | lacks_steps(Int)

fn choose(walker: Walker, from_reset: ResetRoutes, id: ControlId, run: Span) -> Choice {
  atlas = walker.driver.atlas
  steps = (from_reset.steps_to(atlas.controls[id].screen) else return :keep_run) + 1
  if run.rank(atlas) <= (false, steps) { return :keep_run }
  if steps > steps_left(walker) { :lacks_steps(steps) } else { :walk }
}

// Walks the shortest route to each dead control, and presses it, unless a run as good has done so
// already. It never runs out of steps, since it only begins a route that it could finish.
pub fn walk_routes<P: Program>(edit walker: Walker, edit program: P) fails Halt {
  claim if old walker.is_in_step(program) { walker.is_in_step(program) }
  claim if fails halt { walker.driver.has_cause_for(halt) } else { Walker.make never failed }

  for kind in route_kinds {
    atlas = walker.driver.atlas
    runs = shortest_runs(atlas)
    if runs.is_empty() { return }
    from_reset = ResetRoutes.new(atlas, walker.driver.options, kind)
    for id, run in runs {
      if choose(walker, from_reset, id, run) is not :walk { continue }
      route = from_reset.route_to(walker.driver.atlas.controls[id].screen)
      if not walk(edit walker, edit program, route, id) {
        walker.wrong_routes.get_or_insert(id, Set()).add(route)
      }

      // The search comes back here once it has explored from the new start.
      if welcome.has_outdated(walker.driver.atlas, route) { return }
    }
  }

  leave_out_welcome(edit walker, edit program)

  // Only a second reset can show whether the recipes begin on a welcome screen.
  if welcome.is_untested(walker.driver.atlas) and steps_left(walker) > 0 {
    walker.reset(edit program)
  }
}

// Repeats from a usual start each recipe that still begins on a welcome screen. Its control may
// need some hidden state that no shortest route sets up.
fn leave_out_welcome<P: Program>(edit walker: Walker, edit program: P) fails Halt {
  claim if old walker.is_in_step(program) { walker.is_in_step(program) }
  claim if fails halt { walker.driver.has_cause_for(halt) } else { Walker.make never failed }

  if not welcome.is_known(walker.driver.atlas) { return }
  from_reset = ResetRoutes.new(walker.driver.atlas, walker.driver.options, :seen)
  for id, run in shortest_runs(walker.driver.atlas) {
    is_in_reach = from_reset.has(walker.driver.atlas.controls[id].screen)
    if not is_in_reach or not welcome.began_run(walker.driver.atlas, run.end) { continue }
    for route in welcome.repeats_of(walker.driver.atlas, walker.driver.options, run.end - 1) {
      if walk(edit walker, edit program, route, id) { break }
    }
  }
}

// Takes a route and presses a dead control, if there are steps for that. Returns whether it did.
fn walk<P: Program>(edit walker: Walker, edit program: P, route: [Step], id: ControlId) -> Bool
    fails Halt {
  claim if old walker.is_in_step(program) { walker.is_in_step(program) }
  claim if fails halt { walker.driver.has_cause_for(halt) } else { Walker.make never failed }

  press = Step { move: :press(id), to: walker.driver.atlas.controls[id].screen }
  steps = route + [press]
  if steps.size > steps_left(walker) { return false }

  // Retries cost a reset each, on top of the presses of a second walk.
  spare_steps = max(steps_left(walker) - steps.size - (steps.size - 1), 0)
  max_retries = min(walker.driver.options.max_retries, spare_steps)
  restarts.shows(edit walker, edit program, steps, :outcome(press), max_retries)
}

// The routes that are shorter than their dead controls' runs, but that too few steps are left to
// walk. They aren't recipes. They're kept as trees, since in a deep menu separate lists could fill
// the memory.
pub type UnwalkedRoutes {
  // For each of `route_kinds`, its routes, and the screen of each control whose route is unwalked.
  kinds: List<(ResetRoutes, Map<Control, ScreenId>)>,
  // The label of each control in the atlas. It's empty if `kinds` is.
  labels: List<Text>,
}

UnwalkedRoutes is Equal

// This can't just list what `walk_routes` skipped, since an unfinished search may never get to
// that.
pub fn UnwalkedRoutes.new(walker: Walker) -> UnwalkedRoutes {
  atlas = walker.driver.atlas
  long_runs = shortest_runs(atlas).filter((_, run) => run.size() > steps_left(walker))
  if long_runs.is_empty() { return UnwalkedRoutes { kinds: [], labels: [] } }
  kinds = route_kinds.map(kind => {
    from_reset = ResetRoutes.new(atlas, walker.driver.options, kind)
    var screens = Map<Control, ScreenId>()
    for id, run in long_runs {
      if choose(walker, from_reset, id, run) is :lacks_steps(steps)
          and steps < run.size()
          and not went_wrong(walker, from_reset, id) {
        screens[control_of(atlas, id)] = atlas.controls[id].screen
      }
    }

    (from_reset, screens)
  })

  UnwalkedRoutes { kinds, labels: atlas.controls.map(control => copy control.action) }
}

// The actions of the shortest, which end with the control.
pub fn UnwalkedRoutes.to(self, control: Control) -> List<Text>? {
  for (from_reset, screens) in @kinds {
    route = from_reset.route_to(screens.get(control) else continue)
    actions = route[1..].map(step => copy @labels[Int(step.control())])
    return actions + [control.action]
  }

  none
}

fn went_wrong(walker: Walker, from_reset: ResetRoutes, id: ControlId) -> Bool {
  walker.wrong_routes.get(id) is some(wrong)
    and wrong.has(from_reset.route_to(walker.driver.atlas.controls[id].screen))
}

fn steps_left(walker: Walker) -> Int {
  walker.driver.options.max_steps - walker.driver.atlas.journal.size
}
