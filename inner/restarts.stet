// Takes routes from a reset, in a program whose resets may lead to more than one screen.

import ../explorer { Program }
import ./atlas { At, Step }
import ./driver { Halt }
import ./findings { Symptom, is_showing }
import ./walker { Walker }
import ./welcome

// Resets the program if a welcome screen is in doubt, and returns whether it did.
pub fn test_welcome<P: Program>(edit walker: Walker, edit program: P) -> Bool fails Halt {
  claim if old walker.is_in_step(program) { walker.is_in_step(program) }
  claim if fails halt { walker.driver.has_cause_for(halt) } else { Walker.make never failed }

  welcome.is_in_doubt(walker.driver.atlas) and walker.make(edit program, :reset)
}

// Takes a route that begins with a reset, and returns whether it got to the end. If the reset leads
// somewhere else, the same actions are performed from there, wherever they lead.
pub fn retrace<P: Program>(edit walker: Walker, edit program: P, route: [Step]) -> Bool fails Halt {
  claim if old walker.is_in_step(program) { walker.is_in_step(program) }
  claim if fails halt { walker.driver.has_cause_for(halt) } else { Walker.make never failed }

  walker.reset(edit program)
  atlas = walker.driver.atlas
  if atlas.here() == route[0].to { return walker.follow(edit program, route[1..]) is none }
  actions = route[1..].map(step => copy atlas.controls[step.control()].action)
  walker.perform(edit program, actions)
}

// If the latest reset missed a route's start, this resets until one leads there, and takes the
// route. It returns whether that got to the end.
pub fn retry<P: Program>(
  edit walker: Walker,
  edit program: P,
  route: [Step],
  max_retries: Size,
) -> Bool fails Halt {
  claim if old walker.is_in_step(program) { walker.is_in_step(program) }
  claim if fails halt { walker.driver.has_cause_for(halt) } else { Walker.make never failed }

  atlas = walker.driver.atlas
  if atlas.run_up_to(atlas.now())[0] == route[0] or welcome.has_outdated(atlas, route) {
    return false
  }

  for _ in 0..max_retries {
    if walker.follow(edit program, route[..1]) is none {
      return walker.follow(edit program, route[1..]) is none
    }
  }

  false
}

// Whether a route ends in this symptom, from wherever the next reset leads or else from its own
// start.
pub fn shows<P: Program>(
  edit walker: Walker,
  edit program: P,
  route: [Step],
  symptom: Symptom,
  max_retries: Size,
) -> Bool fails Halt {
  claim if old walker.is_in_step(program) { walker.is_in_step(program) }
  claim if fails halt { walker.driver.has_cause_for(halt) } else { Walker.make never failed }

  if retrace(edit walker, edit program, route)
      and is_showing(walker.driver.atlas, walker.history, symptom) {
    return true
  }

  retry(edit walker, edit program, route, max_retries)
    and is_showing(walker.driver.atlas, walker.history, symptom)
}

// Repeats the run that ended at `at`, and returns whether that led to the same screen.
pub fn return_to<P: Program>(edit walker: Walker, edit program: P, at: At) -> Bool fails Halt {
  claim if old walker.is_in_step(program) { walker.is_in_step(program) }
  claim if fails halt { walker.driver.has_cause_for(halt) } else { Walker.make never failed }

  arrival: Symptom = :arrival(walker.driver.atlas.journal[at])
  max_retries = walker.driver.options.max_retries
  for route in welcome.repeats_of(walker.driver.atlas, walker.driver.options, at) {
    if shows(edit walker, edit program, route, arrival, max_retries) { return true }
  }

  false
}
