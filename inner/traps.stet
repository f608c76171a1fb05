// Works out from the map which screens lead home, and which certainly don't.

import ./atlas { Atlas, ScreenId, Step }
import ./reach { Edge }

// Marks each screen that is a goal, or has a path to one by steps that `can_take` accepts.
pub fn leading_to(atlas: Atlas, is_goal: [Bool], can_take: fn(Step) -> Bool) -> List<Bool> {
  require is_goal.size == atlas.screens.size
  claim result.size == is_goal.size
  claim every index in 0..is_goal.size {
    if is_goal[index] { result[index] }
  }

  claim every step, _ in atlas.links {
    if step.move is :press(id) and step.to is some(to) and can_take(step) and result[Int(to)] {
      result[Int(atlas.controls[id].screen)]
    }
  }

  var edges = List<Edge>()
  for step, _ in atlas.links {
    invariant every done, _ in atlas.links {
      if not _rest.has(done)
          and done.move is :press(id)
          and done.to is some(to)
          and can_take(done) {
        edges.has(Edge { from: Int(atlas.controls[id].screen), to: Int(to) })
      }
    }

    if step.move is :press(id) and step.to is some(to) and can_take(step) {
      edges.push(Edge { from: Int(atlas.controls[id].screen), to: Int(to) })
    }
  }

  reach.leading_to(edges, is_goal)
}

// Marks the traps. A control that hasn't been pressed might be the way out, even if it's forbidden,
// so no screen that leads to one is a trap.
pub fn find(atlas: Atlas, is_home: [Bool]) -> List<Bool> {
  require is_home.size == atlas.screens.size
  claim result.size == atlas.screens.size

  // No trap is home, or has an untried control, or has a link to a screen that isn't a trap.
  claim every index, is_trap in result { not (is_trap and is_home[index]) }
  claim every control in atlas.controls {
    if result[Int(control.screen)] { control.presses > 0 }
  }

  claim every step, _ in atlas.links {
    if step.move is :press(id) and step.to is some(to) and result[Int(atlas.controls[id].screen)] {
      result[Int(to)]
    }
  }

  var has_hope = copy is_home
  for at, control in atlas.controls {
    invariant every index in 0..is_home.size {
      if is_home[index] { has_hope[index] }
    }

    invariant every done in atlas.controls[..at] { done.presses > 0 or has_hope[Int(done.screen)] }

    if control.presses == 0 { has_hope[Int(control.screen)] = true }
  }

  leading_to(atlas, has_hope, _ => true).map(may_escape => not may_escape)
}

// For each trap that was ever entered from a screen that isn't one, the first link that did so. The
// other traps all lie behind these.
pub fn entrances(atlas: Atlas, is_trap: [Bool]) -> List<Step> {
  claim every step in result { atlas.links.has(step) and enters(atlas, is_trap, step) }
  claim every step, _ in atlas.links {
    if enters(atlas, is_trap, step) { result.any(first => first.to == step.to) }
  }

  var found = List<Step>(), entered = Set<ScreenId?>()
  for step, _ in atlas.links {
    if enters(atlas, is_trap, step) and entered.add(step.to) { found.push(step) }
  }

  found
}

fn enters(atlas: Atlas, is_trap: [Bool], step: Step) -> Bool {
  step.move is :press(id)
    and step.to is some(to)
    and is_trap[Int(to)]
    and not is_trap[Int(atlas.controls[id].screen)]
}
