// Plans how to open a screen, and then go home as a person would, by undoing the way there. All of
// it is planned at once, since every screen of a large program may need such a walk.

import ./atlas { ControlId, ScreenId, Step }
import ./routes { ResetRoutes, Tree }
import ./walker { Walker }

pub type Retreat {
  // The next step from each screen that gets home by steady links, with no Back.
  toward_home: Map<ScreenId, Step>,
  // The next move within each screen's page, toward a Back.
  toward_back: Map<ScreenId, Step>,
  // The screens that have one of those, or are home, or have a Back themselves.
  can_leave: Set<ScreenId>,
  // The routes from a reset, with no Back.
  from_reset: ResetRoutes,
  // The presses that Backs can undo, from the screens that get home without one. The sure ones
  // don't count on leaving a page by a link that Back has always undone.
  sure_way_out: Tree,
  any_way_out: Tree,
}

pub fn Retreat.new(walker: Walker) -> Retreat {
  atlas = walker.driver.atlas
  options = walker.driver.options
  screens = List.filled_by(atlas.screens.size, index => ScreenId(index))
  homes = screens.filter(screen => walker.is_home(screen))
  toward_home = routes.toward(atlas, homes, step => routes.is_onward(atlas, options, step.move))

  // A base gets home with no Back, so a run only has to be undone as far as one.
  bases = homes + toward_home.keys()
  from_reset = ResetRoutes.new(atlas, options, :onward)
  open_bases = bases.filter(base => from_reset.has(base))

  backs = BackScreens.new(walker)
  sure_moves = moves_toward(walker, backs, avoided: always_undone(walker))
  var can_leave = Set.of(bases + backs.with_any + sure_moves.keys())
  sure_way_out = way_out(walker, open_bases, can_leave)

  // A link may only seem undone, if its screen was in the history twice, so it's a last resort.
  toward_back = with_fallback(sure_moves, moves_toward(walker, backs, avoided: Set()))
  can_leave.extend(toward_back.keys())
  any_way_out = way_out(walker, open_bases, can_leave)
  Retreat { toward_home, toward_back, can_leave, from_reset, sure_way_out, any_way_out }
}

// The screens that have a live Back, and those of them on which one has left the page.
data BackScreens { with_any: List<ScreenId>, with_exit: List<ScreenId> }

fn BackScreens.new(walker: Walker) -> BackScreens {
  atlas = walker.driver.atlas
  controls = List.filled_by(atlas.controls.size, index => ControlId(index))
  backs = controls.filter(id => is_live_back(walker, id))
  BackScreens {
    with_any: backs.map(id => atlas.controls[id].screen),
    with_exit: backs.filter(id => is_exit(walker, id)).map(id => atlas.controls[id].screen),
  }
}

// The next move within each screen's page, toward a Back. One that has only stayed on its page is
// the second choice, since it may always do so.
fn moves_toward(walker: Walker, backs: BackScreens, avoided: Set<Step>) -> Map<ScreenId, Step> {
  with_fallback(
    moves_within_pages(walker, backs.with_exit, avoided),
    moves_within_pages(walker, backs.with_any, avoided),
  )
}

fn moves_within_pages(
  walker: Walker,
  goals: [ScreenId],
  avoided: Set<Step>,
) -> Map<ScreenId, Step> {
  atlas = walker.driver.atlas
  routes.toward(atlas, goals, step => {
    not walker.history.leaves_page(atlas, step) and not avoided.has(step)
  })
}

fn with_fallback(
  take moves: Map<ScreenId, Step>,
  fallback: Map<ScreenId, Step>,
) -> Map<ScreenId, Step> {
  for screen, step in fallback { _ = moves.get_or_insert(screen, step) }
  moves
}

// The onward presses from the bases that only pass through screens which can be left again.
fn way_out(walker: Walker, bases: [ScreenId], can_leave: Set<ScreenId>) -> Tree {
  atlas = walker.driver.atlas
  Tree.new(atlas, bases, move => {
    move is :press(id)
      and can_leave.has(atlas.controls[id].screen)
      and routes.is_onward(atlas, walker.driver.options, move)
  })
}

// Whether a control is a Back that may be pressed, and has ever done anything.
pub fn is_live_back(walker: Walker, id: ControlId) -> Bool {
  atlas = walker.driver.atlas
  atlas.controls[id].has_had_effect and walker.driver.options.may_go_back(atlas, id)
}

// Whether a control has ever left its page.
pub fn is_exit(walker: Walker, id: ControlId) -> Bool {
  atlas = walker.driver.atlas
  atlas.controls[id].outcomes.any(to => {
    walker.history.leaves_page(atlas, Step { move: :press(id), to })
  })
}

// The links that a Back has undone, and that none has gone back past. They're no way to leave a
// page, even if they lead to a Back.
fn always_undone(walker: Walker) -> Set<Step> {
  atlas = walker.driver.atlas
  var undone = Set<Step>(), passed = Set<Step>(), since_back = List<(ScreenId, Step)>()
  for step in atlas.journal {
    if step.move is :press(id) {
      if not walker.driver.options.goes_back(atlas, id) {
        since_back.push((atlas.controls[id].screen, step))
        continue
      }

      for _, (from, link) in reverse since_back {
        if from == step.to {
          undone.add(link)
          break
        }

        passed.add(link)
      }
    }

    since_back.clear()
  }

  undone.difference(passed)
}

// Whether `walks_home.undo_run` has anything to try on this screen.
pub fn Retreat.is_open_from(self, screen: ScreenId) -> Bool { @can_leave.has(screen) }

// Whether it should also get there, after the route that `route_to` gives.
pub fn Retreat.should_work_from(self, screen: ScreenId) -> Bool {
  @is_open_from(screen) and @any_way_out.has(screen)
}

// The route from a reset to a screen that the plan should work from.
pub fn Retreat.route_to(self, screen: ScreenId) -> List<Step> {
  tree = if @sure_way_out.has(screen) { @sure_way_out } else { @any_way_out }
  (base, presses) = tree.branch_to(screen)
  @from_reset.route_to(base) + presses
}

// Whether a screen that isn't home gets there with no Back.
pub fn Retreat.needs_no_back(self, screen: ScreenId) -> Bool { @toward_home.has(screen) }

// The next step that isn't a Back: toward home if it can be, or else toward a Back.
pub fn Retreat.step_from(self, screen: ScreenId) -> Step? {
  @toward_home.get(screen) else @toward_back.get(screen)
}
