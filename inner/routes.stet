// Finds shortest routes over the links in an atlas.

import ../explorer { Options }
import ./atlas { Atlas, Move, ScreenId, Step }
import ./welcome

// Whether a move has always been on offer, and has always had the same result. A welcome screen
// doesn't count against a reset.
pub fn is_steady(atlas: Atlas, move: Move) -> Bool {
  match move {
    :reset => welcome.usual_starts(atlas).size == 1
    :press(id) =>
      atlas.controls[id].outcomes.size == 1 and atlas.controls[id].first_missing_at is none
  }
}

// Whether a move is a steady press, and isn't a Back, whose result depends on the way there.
pub fn is_onward(atlas: Atlas, options: Options, move: Move) -> Bool {
  move is :press(id) and is_steady(atlas, move) and not options.goes_back(atlas, id)
}

// A screen that the search has come to, with the step that led there from an earlier visit.
data Visit { screen: ScreenId?, came_by: (Size, Step)? }

// Returns a shortest route to a goal, made of moves that `can_make` accepts. A reset counts as one
// step, and it's the only way on if `from` is none.
pub fn nearest(
  atlas: Atlas,
  from: ScreenId?,
  can_make: fn(Move) -> Bool,
  is_goal: fn(ScreenId) -> Bool,
) -> List<Step>? {
  var visits: List<Visit> = [Visit { screen: from, came_by: none }]
  var seen = Set<ScreenId>(), steps = List<Step>(), next = 0
  if from is some(screen) {
    if is_goal(screen) { return [] }
    seen.add(screen)
  }

  while next < visits.size {
    steps.clear()
    if visits[next].screen is some(screen) { add_presses(edit steps, atlas, screen, can_make) }

    // A reset is no use later in a route. It comes last, so that it loses a tie.
    if next == 0 and can_make(:reset) {
      steps.append(welcome.usual_starts(atlas).map(to => Step { move: :reset, to }))
    }

    for step in steps {
      to = step.to else continue
      if seen.has(to) { continue }
      seen.add(to)
      visits.push(Visit { screen: to, came_by: (next, step) })
      if is_goal(to) { return steps_to_last(visits) }
    }

    next += 1
  }

  none
}

// The shortest presses to each screen from the nearest of some roots, for the cost of one search.
pub type Tree { arrivals: Map<ScreenId, Arrival> }

Tree is Equal

// How many presses lead to a screen. Unless it's a root, this has the last, and the screen that
// it's made on.
data Arrival { presses: Size, came_by: (ScreenId, Step)? }

pub fn Tree.new(atlas: Atlas, roots: [ScreenId], can_make: fn(Move) -> Bool) -> Tree {
  var arrivals = Map<ScreenId, Arrival>(), waiting = Deque<ScreenId>(), steps = List<Step>()
  for root in roots {
    arrivals[root] = Arrival { presses: 0, came_by: none }
    waiting.push_back(root)
  }

  while waiting.pop_front() is some(screen) {
    steps.clear()
    add_presses(edit steps, atlas, screen, can_make)
    presses = arrivals[screen].presses + 1
    for step in steps {
      to = step.to else continue
      if arrivals.has(to) { continue }
      arrivals[to] = Arrival { presses, came_by: (screen, step) }
      waiting.push_back(to)
    }
  }

  Tree { arrivals }
}

pub fn Tree.has(self, screen: ScreenId) -> Bool { @arrivals.has(screen) }

// The root that's nearest to a screen of the tree, and the presses from there.
pub fn Tree.branch_to(self, goal: ScreenId) -> (ScreenId, List<Step>) {
  var presses = List<Step>(), screen = goal
  while @arrivals[screen].came_by is some((from, step)) {
    presses.push(step)
    screen = from
  }

  presses.reverse()
  (screen, presses)
}

// The links that a route may use, from the boldest choice to the most cautious.
pub type LinkKind = seen | steady | onward

// A shortest route to each screen that can be reached from a reset, by one kind of link.
pub type ResetRoutes { tree: Tree }

ResetRoutes is Equal

pub fn ResetRoutes.new(atlas: Atlas, options: Options, kind: LinkKind) -> ResetRoutes {
  tree = Tree.new(atlas, welcome.usual_starts(atlas), move => match kind {
    :seen => true
    :steady => is_steady(atlas, move)
    :onward => is_onward(atlas, options, move)
  })

  ResetRoutes { tree }
}

pub fn ResetRoutes.has(self, screen: ScreenId) -> Bool { @tree.has(screen) }

// How many steps the route to a screen has, counting its reset, if there is one.
pub fn ResetRoutes.steps_to(self, goal: ScreenId) -> Size? {
  (try @tree.arrivals.get(goal)).presses + 1
}

// The route to a screen that has one.
pub fn ResetRoutes.route_to(self, goal: ScreenId) -> List<Step> {
  (start, presses) = @tree.branch_to(goal)
  [Step { move: :reset, to: start }] + presses
}

// For each screen that isn't a goal but has a route to one, the first step of a shortest such
// route.
pub fn toward(atlas: Atlas, goals: [ScreenId], can_take: fn(Step) -> Bool) -> Map<ScreenId, Step> {
  var links_into = List.filled(atlas.screens.size, List<(ScreenId, Step)>())
  for step, _ in atlas.links {
    if step.move is :press(id) and step.to is some(to) and can_take(step) {
      links_into[Int(to)].push((atlas.controls[id].screen, step))
    }
  }

  var first_steps = Map<ScreenId, Step>(), seen = Set.of(goals), found = copy goals, next = 0
  while next < found.size {
    for (from, step) in links_into[Int(found[next])] {
      if not seen.add(from) { continue }
      first_steps[from] = step
      found.push(from)
    }

    next += 1
  }

  first_steps
}

fn add_presses(edit steps: List<Step>, atlas: Atlas, screen: ScreenId, can_make: fn(Move) -> Bool) {
  for _, id in atlas.screens[screen].controls {
    // This is asked first, since a shared screen's Back may have as many outcomes as there are
    // screens.
    if not can_make(:press(id)) { continue }
    for to in atlas.controls[id].outcomes { steps.push(Step { move: :press(id), to }) }
  }
}

fn steps_to_last(visits: [Visit]) -> List<Step> {
  var steps = List<Step>(), at = visits.size - 1
  while visits[at].came_by is some((earlier, step)) {
    steps.push(step)
    at = earlier
  }

  steps.reverse()
  steps
}
