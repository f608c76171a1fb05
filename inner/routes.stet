// Finds shortest routes over the links in an atlas.

import ../explorer { Options }
import ./atlas { Atlas, Move, ScreenId, Step }

// Whether a move has always been on offer, and has always had the same result. A welcome screen
// doesn't count against a reset.
pub fn is_steady(atlas: Atlas, move: Move) -> Bool {
  match move {
    :reset => atlas.usual_starts().size == 1
    :press(id) =>
      atlas.controls[id].outcomes.size == 1 and atlas.controls[id].first_missing_at is none
  }
}

// Whether a move is a steady press, and isn't a Back, whose result depends on the way there.
pub fn is_onward(atlas: Atlas, options: Options, move: Move) -> Bool {
  move is :press(id) and is_steady(atlas, move) and not options.goes_back(atlas, id)
}

// A screen that the search has come to, with the step that led there from an earlier visit.
data Visit { screen: ScreenId?, came_by: (Size, Step)? }

// Returns a shortest route to a goal, made of moves that `can_make` accepts. A reset counts as one
// step, and it's the only way on if `from` is none.
pub fn nearest(
  atlas: Atlas,
  from: ScreenId?,
  can_make: fn(Move) -> Bool,
  is_goal: fn(ScreenId) -> Bool,
) -> List<Step>? {
  var visits: List<Visit> = [Visit { screen: from, came_by: none }]
  var seen = Set<ScreenId>(), steps = List<Step>(), next = 0
  if from is some(screen) {
    if is_goal(screen) { return [] }
    seen.add(screen)
  }

  while next < visits.size {
    steps.clear()
    if visits[next].screen is some(screen) { add_presses(edit steps, atlas, screen, can_make) }

    // A reset is no use later in a route. It comes last, so that it loses a tie.
    if next == 0 and can_make(:reset) {
      steps.append(atlas.usual_starts().map(to => Step { move: :reset, to }))
    }

    for step in steps {
      to = step.to else continue
      if seen.has(to) { continue }
      seen.add(to)
      visits.push(Visit { screen: to, came_by: (next, step) })
      if is_goal(to) { return steps_to_last(visits) }
    }

    next += 1
  }

  none
}

// A shortest route to each screen that can be reached from some starts, for the cost of one search.
pub type Tree { arrivals: Map<ScreenId, Arrival> }

Tree is Equal

// The last step of a route, the screen that it's taken from, and how many steps there are in all.
data Arrival { step: Step, from: ScreenId?, steps: Size }

// Each route is a reset that leads to one of `starts`, and then presses that `can_make` accepts.
pub fn Tree.new(atlas: Atlas, starts: [ScreenId], can_make: fn(Move) -> Bool) -> Tree {
  var arrivals = Map<ScreenId, Arrival>(), waiting = Deque<ScreenId>(), presses = List<Step>()
  for start in starts {
    arrivals[start] = Arrival { step: Step { move: :reset, to: start }, from: none, steps: 1 }
    waiting.push_back(start)
  }

  while waiting.pop_front() is some(screen) {
    presses.clear()
    add_presses(edit presses, atlas, screen, can_make)
    steps = arrivals[screen].steps + 1
    for step in presses {
      to = step.to else continue
      if arrivals.has(to) { continue }
      arrivals[to] = Arrival { step, from: screen, steps }
      waiting.push_back(to)
    }
  }

  Tree { arrivals }
}

// How many steps the route to a screen has, if there is one.
pub fn Tree.steps_to(self, goal: ScreenId) -> Size? { @arrivals.get(goal)?.steps }

pub fn Tree.route_to(self, goal: ScreenId) -> List<Step> {
  var arrival = @arrivals.get(goal) else panic("the caller has asked `steps_to`")
  var route: List<Step> = [arrival.step]
  while arrival.from is some(screen) {
    arrival = @arrivals[screen]
    route.push(arrival.step)
  }

  route.reverse()
  route
}

// For each screen that isn't a goal but has a route to one, the first step of a shortest such
// route.
pub fn toward(atlas: Atlas, goals: [ScreenId], can_take: fn(Step) -> Bool) -> Map<ScreenId, Step> {
  var links_into = List.filled(atlas.screens.size, List<(ScreenId, Step)>())
  for step, _ in atlas.links {
    if step.move is :press(id) and step.to is some(to) and can_take(step) {
      links_into[Int(to)].push((atlas.controls[id].screen, step))
    }
  }

  var first_steps = Map<ScreenId, Step>(), seen = Set.of(goals), found = copy goals, next = 0
  while next < found.size {
    for (from, step) in links_into[Int(found[next])] {
      if not seen.add(from) { continue }
      first_steps[from] = step
      found.push(from)
    }

    next += 1
  }

  first_steps
}

fn add_presses(edit steps: List<Step>, atlas: Atlas, screen: ScreenId, can_make: fn(Move) -> Bool) {
  for _, id in atlas.screens[screen].controls {
    // This is asked first, since a shared screen's Back may have as many outcomes as there are
    // screens.
    if not can_make(:press(id)) { continue }
    for to in atlas.controls[id].outcomes { steps.push(Step { move: :press(id), to }) }
  }
}

fn steps_to_last(visits: [Visit]) -> List<Step> {
  var steps = List<Step>(), at = visits.size - 1
  while visits[at].came_by is some((earlier, step)) {
    steps.push(step)
    at = earlier
  }

  steps.reverse()
  steps
}
