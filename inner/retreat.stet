// Goes home as a person would, by undoing the way here. All of it is planned at once, since every
// screen of a large program may need such a walk.

import ../explorer { Program }
import ./atlas { ControlId, ScreenId, Step }
import ./driver { Halt }
import ./routes { ResetRoutes, Tree }
import ./walker { Walker }

pub type Retreat {
  // The next step from each screen that gets home by steady links, with no Back.
  toward_home: Map<ScreenId, Step>,
  // The next move within each screen's page, toward a Back.
  toward_back: Map<ScreenId, Step>,
  // The screens that have one of those, or are home, or have a Back themselves.
  can_leave: Set<ScreenId>,
  // The routes from a reset, with no Back.
  from_reset: ResetRoutes,
  // The routes that Backs can undo, from the screens that get home without one. The surer come
  // first.
  outward: List<Tree>,
}

pub fn Retreat.new(walker: Walker) -> Retreat {
  atlas = walker.driver.atlas
  options = walker.driver.options
  screens = List.filled_by(atlas.screens.size, index => ScreenId(index))
  homes = screens.filter(screen => walker.is_home(screen))
  toward_home = routes.toward(atlas, homes, step => routes.is_onward(atlas, options, step.move))
  bases = homes + toward_home.keys()

  controls = List.filled_by(atlas.controls.size, index => ControlId(index))
  backs = controls.filter(id => is_live_back(walker, id))
  with_backs = backs.map(id => atlas.controls[id].screen)
  with_exits = backs.filter(id => is_exit(walker, id)).map(id => atlas.controls[id].screen)

  // A Back that has only stayed on its page is the second choice, since it may always do so.
  choices = [with_exits, with_backs]

  from_reset = ResetRoutes.new(atlas, options, :onward)
  open_bases = bases.filter(base => from_reset.has(base))
  var toward_back = Map<ScreenId, Step>(), can_leave = Set.of(bases + with_backs)
  var outward = List<Tree>()

  // A link may only seem undone, if its screen was in the history twice, so it's a last resort.
  for avoided in [always_undone(walker), Set()] {
    for goals in choices {
      moves = routes.toward(atlas, goals, step => {
        not walker.history.leaves_page(atlas, step) and not avoided.has(step)
      })

      for screen, step in moves { _ = toward_back.get_or_insert(screen, step) }
    }

    can_leave.extend(toward_back.keys())
    outward.push(Tree.new(atlas, open_bases, move => {
      move is :press(id)
        and can_leave.has(atlas.controls[id].screen)
        and routes.is_onward(atlas, options, move)
    }))
  }

  Retreat { toward_home, toward_back, can_leave, from_reset, outward }
}

fn is_live_back(walker: Walker, id: ControlId) -> Bool {
  atlas = walker.driver.atlas
  atlas.controls[id].has_had_effect and walker.driver.options.may_go_back(atlas, id)
}

// Whether a control has ever left its page.
fn is_exit(walker: Walker, id: ControlId) -> Bool {
  atlas = walker.driver.atlas
  atlas.controls[id].outcomes.any(to => {
    walker.history.leaves_page(atlas, Step { move: :press(id), to })
  })
}

// The links that a Back has undone, and that none has gone back past. They're no way to leave a
// page, even if they lead to a Back.
fn always_undone(walker: Walker) -> Set<Step> {
  atlas = walker.driver.atlas
  var undone = Set<Step>(), passed = Set<Step>(), since_back = List<(ScreenId, Step)>()
  for step in atlas.journal {
    if step.move is :press(id) {
      if not walker.driver.options.goes_back(atlas, id) {
        since_back.push((atlas.controls[id].screen, step))
        continue
      }

      for _, (from, link) in reverse since_back {
        if from == step.to {
          undone.add(link)
          break
        }

        passed.add(link)
      }
    }

    since_back.clear()
  }

  undone.difference(passed)
}

// Whether `go_home` has anything to try on this screen.
pub fn Retreat.is_open_from(self, screen: ScreenId) -> Bool { @can_leave.has(screen) }

// Whether it should also get there, after the route that `route_to` gives.
pub fn Retreat.should_work_from(self, screen: ScreenId) -> Bool {
  @is_open_from(screen) and @outward.any(tree => tree.has(screen))
}

pub fn Retreat.route_to(self, screen: ScreenId) -> List<Step> {
  tree = @outward.first_where(each => each.has(screen))
    else panic("the caller has asked `should_work_from`")
  (base, presses) = tree.branch_to(screen)
  @from_reset.route_to(base) + presses
}

// Undoes the current run, as far as it has to. It gives up if a move goes wrong.
pub fn Retreat.go_home<P: Program>(self, edit walker: Walker, edit program: P) fails Halt {
  claim if old walker.is_in_step(program) { walker.is_in_step(program) }
  claim if fails halt { walker.driver.has_cause_for(halt) } else { Walker.make never failed }

  var backs_left = walker.history.depth, since_back = Set<ScreenId>()
  while walker.driver.atlas.here() is some(screen) and not walker.is_home(screen) {
    if not @toward_home.has(screen) and offered_back(walker) is some(back) {
      if backs_left == 0 { return }
      backs_left -= 1
      since_back.clear()
      walker.press(edit program, back)
    } else {
      // The moves can go round in a circle, if a Back that they lead to isn't on offer.
      if not since_back.add(screen) { return }
      step = (@toward_home.get(screen) else @toward_back.get(screen)) else return
      if walker.follow(edit program, [step]) is not none { return }
    }
  }
}

// A Back that can be pressed right now, and leaves the page if any does.
fn offered_back(walker: Walker) -> ControlId? {
  atlas = walker.driver.atlas
  backs = atlas.offered.filter(id => is_live_back(walker, id))
  backs.first_where(id => is_exit(walker, id)) else backs.first()
}
