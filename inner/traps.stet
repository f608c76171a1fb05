// Works out from the map which screens lead home, and which certainly don't.

import ./atlas { Atlas, ScreenId, Step }
import ./reach { Edge }

// Marks each screen that is a goal, or has a path to one by steps that `can_take` accepts.
pub fn leading_to(atlas: Atlas, is_goal: [Bool], can_take: fn(Step) -> Bool) -> List<Bool> {
  var edges = List<Edge>()
  for step, _ in atlas.links {
    if step.move is :press(id) and step.to is some(to) and can_take(step) {
      edges.push(Edge { from: Int(atlas.controls[id].screen), to: Int(to) })
    }
  }

  reach.leading_to(edges, is_goal)
}

// Marks the traps. A control that hasn't been pressed might be the way out, even if it's forbidden,
// so no screen that leads to one is a trap.
pub fn find(atlas: Atlas, is_home: [Bool]) -> List<Bool> {
  require is_home.size == atlas.screens.size

  var has_hope = copy is_home
  for control in atlas.controls {
    if control.presses == 0 { has_hope[Int(control.screen)] = true }
  }

  leading_to(atlas, has_hope, _ => true).map(may_escape => not may_escape)
}

// The traps that were first entered from a screen that isn't one. The others all lie behind these.
pub fn entrances(atlas: Atlas, is_trap: [Bool]) -> List<ScreenId> {
  var found = List<ScreenId>()
  for id: ScreenId, screen in atlas.screens {
    if is_trap[Int(id)]
        and atlas.journal[screen.first_seen_at].move is :press(entry)
        and not is_trap[Int(atlas.controls[entry].screen)] {
      found.push(id)
    }
  }

  found
}
