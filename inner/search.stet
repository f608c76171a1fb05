// Decides what to do next, until there's nothing left to do.

import ../explorer { Program }
import ./driver { Halt }
import ./routes
import ./walker { Walker }

pub fn run<P: Program>(edit walker: Walker, edit program: P) fails Halt {
  _ = walker.make(edit program, :reset)
  while run_nearest_errand(edit walker, edit program) {}
}

// Heads for the nearest errand by steady links, and returns false if there's none. A trip that goes
// wrong shows one of its links not to be steady, so no trip fails twice.
fn run_nearest_errand<P: Program>(edit walker: Walker, edit program: P) -> Bool fails Halt {
  atlas = walker.driver.atlas
  if walker.agenda.at_hand(atlas) is some(control) {
    if not walker.make(edit program, :press(control)) { panic("it's offered and allowed") }
    return true
  }

  route = routes.nearest(
    atlas,
    atlas.here(),
    step => routes.is_steady(atlas, step),
    screen => walker.agenda.first_at(screen) is not none,
  ) else return false
  if not route.steps.is_empty() {
    _ = walker.follow(edit program, route.steps)
    return true
  }

  // The screen is here, but its untried action isn't on offer now.
  walker.agenda.put_off_first(route.end)
  true
}
