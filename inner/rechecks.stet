// Tries a Back again if a detour may have hidden its fault.
//
// The history accepts any screen from which Back's page was entered on the way there. So a Back
// that always goes home passes after Files opens Help, if that run had also opened Help from home.
// A run that enters the page only once leaves just one right answer.

import ../explorer { Program }
import ./atlas { Atlas, ScreenId, Step }
import ./driver { Halt }
import ./routes
import ./walker { Walker }

// Rechecks one excused Back, and returns false if there's none. It passes over any whose link can
// only be reached through Back's own page, as a link up from a submenu can.
pub fn run_next<P: Program>(edit walker: Walker, edit program: P) -> Bool fails Halt {
  claim if old walker.is_in_step(program) { walker.is_in_step(program) }
  claim if fails halt { walker.driver.has_cause_for(halt) } else { Walker.make never failed }
  claim if succeeds and not result {
    walker.agenda.excused.is_empty()
      and if old walker.agenda.has_none_to_chase() { walker.agenda.has_none_to_chase() }
  }

  if walker.agenda.excused.is_empty() { return false }
  var approaches = Approaches.new(walker)
  while walker.agenda.excused.pop_front() is some((entry, back)) {
    if approaches.through(walker, entry) is none { continue }
    for _ in 0..=walker.driver.options.max_retries {
      steps = approaches.through(walker, entry) else break
      if walker.follow(edit program, steps) is none {
        _ = walker.make(edit program, :press(back))
        break
      }

      // A link wasn't steady after all, or the reset led somewhere else.
      approaches = Approaches.new(walker)
    }

    return true
  }

  false
}

// The latest reset, and the steady links into each screen apart from Backs.
type Approaches { reset: Step, links_into: Map<ScreenId, List<Step>> }

fn Approaches.new(walker: Walker) -> Approaches {
  atlas = walker.driver.atlas
  var links_into = Map<ScreenId, List<Step>>()
  for step, _ in atlas.links {
    if step.move is :press(id)
        and step.to is some(to)
        and routes.is_steady(atlas, step.move)
        and not walker.driver.options.goes_back(atlas, id) {
      links_into.get_or_insert(to, []).push(step)
    }
  }

  Approaches { reset: atlas.trail(atlas.now())[0], links_into }
}

// Returns a shortest run that ends with `entry`, and isn't on that link's page until then. It
// searches backward, so that finding no such run only costs a look at the submenu.
fn Approaches.through(self, walker: Walker, entry: Step) -> List<Step>? {
  atlas = walker.driver.atlas
  goal = entry.to else panic("a Back was pressed after it")
  var onward = Map<ScreenId, Step>(), waiting = Deque<Step>()
  waiting.push_back(entry)
  while waiting.pop_front() is some(step) {
    screen = source_of(atlas, step)
    if onward.has(screen) or walker.history.is_same_page(screen, goal) { continue }
    onward[screen] = step
    if screen == @reset.to { return steps_from(@reset, onward) }
    if @links_into.get(screen) is some(links) {
      for link in links { waiting.push_back(link) }
    }
  }

  none
}

fn source_of(atlas: Atlas, link: Step) -> ScreenId {
  :press(id) = link.move else panic("a reset isn't a link")
  atlas.controls[id].screen
}

fn steps_from(first: Step, onward: Map<ScreenId, Step>) -> List<Step> {
  var steps: List<Step> = [first]
  while steps[steps.size - 1].to is some(screen) and onward.get(screen) is some(next) {
    steps.push(next)
  }

  steps
}
