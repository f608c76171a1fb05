// Takes routes from a reset, in a program whose resets may lead to more than one screen.

import ../explorer { Program }
import ./atlas { At, Atlas, Step }
import ./driver { Halt }
import ./findings { Symptom, is_showing }
import ./routes { LinkKind, ResetRoutes }
import ./walker { Walker }

// How many resets in a row have to miss the first one's screen before it's given up on.
const resets_to_confirm_welcome = 10

// Whether what seems to be a welcome screen may only be one of several starts.
pub fn is_welcome_in_doubt(atlas: Atlas) -> Bool {
  atlas.welcome() is not none and atlas.resets <= resets_to_confirm_welcome
}

// Resets the program if a welcome screen is in doubt, and returns whether it did.
pub fn test_welcome<P: Program>(edit walker: Walker, edit program: P) -> Bool fails Halt {
  claim if old walker.is_in_step(program) { walker.is_in_step(program) }
  claim if fails halt { walker.driver.has_cause_for(halt) } else { Walker.make never failed }

  is_welcome_in_doubt(walker.driver.atlas) and walker.make(edit program, :reset)
}

// Takes a route that begins with a reset, and returns whether it got to the end. If the reset leads
// somewhere else, the same actions are performed from there, wherever they lead.
pub fn retrace<P: Program>(edit walker: Walker, edit program: P, route: [Step]) -> Bool fails Halt {
  claim if old walker.is_in_step(program) { walker.is_in_step(program) }
  claim if fails halt { walker.driver.has_cause_for(halt) } else { Walker.make never failed }

  walker.reset(edit program)
  atlas = walker.driver.atlas
  if atlas.here() == route[0].to { return walker.follow(edit program, route[1..]) is none }
  actions = route[1..].map(step => copy atlas.controls[step.control()].action)
  walker.perform(edit program, actions)
}

// If the latest reset missed a route's start, this resets until one leads there, and takes the
// route. It returns whether that got to the end.
pub fn retry<P: Program>(
  edit walker: Walker,
  edit program: P,
  route: [Step],
  max_retries: Size,
) -> Bool fails Halt {
  claim if old walker.is_in_step(program) { walker.is_in_step(program) }
  claim if fails halt { walker.driver.has_cause_for(halt) } else { Walker.make never failed }

  atlas = walker.driver.atlas
  if atlas.run_up_to(atlas.now())[0] == route[0] or route[0].to == atlas.welcome() { return false }
  for _ in 0..max_retries {
    if walker.follow(edit program, route[..1]) is none {
      return walker.follow(edit program, route[1..]) is none
    }
  }

  false
}

// Whether a route ends in this symptom, from wherever the next reset leads or else from its own
// start.
pub fn shows<P: Program>(
  edit walker: Walker,
  edit program: P,
  route: [Step],
  symptom: Symptom,
  max_retries: Size,
) -> Bool fails Halt {
  claim if old walker.is_in_step(program) { walker.is_in_step(program) }
  claim if fails halt { walker.driver.has_cause_for(halt) } else { Walker.make never failed }

  if retrace(edit walker, edit program, route)
      and is_showing(walker.driver.atlas, walker.history, symptom) {
    return true
  }

  retry(edit walker, edit program, route, max_retries)
    and is_showing(walker.driver.atlas, walker.history, symptom)
}

// The routes that might repeat the run that ended at `at`. That's just itself, unless it began
// on a welcome screen. Then they join it from a usual start, as early as they can.
pub fn repeats_of(walker: Walker, at: At) -> List<List<Step>> {
  atlas = walker.driver.atlas
  run = atlas.run_up_to(at)
  if not atlas.is_in_welcome_run(at) { return [copy run] }

  // The map's ways back to the welcome screen may have been for that run alone.
  last_welcome = run.find_last_where(step => step.to == run[0].to) else panic("it began there")

  // Any link that was seen keeps more of the run's hidden state, and onward ones are surer to work.
  var repeats = List<List<Step>>()
  for kind in [LinkKind.seen, LinkKind.onward] {
    from_reset = ResetRoutes.new(atlas, walker.driver.options, kind)
    for rest in [run[last_welcome + 1..], run] {
      if join(from_reset, rest) is some(route) { repeats.push_unique(route) }
    }
  }

  repeats
}

// A route from a reset, and then the last of these steps, as many as stay on screens that have one.
fn join(from_reset: ResetRoutes, steps: [Step]) -> List<Step>? {
  last_lost = steps.find_last_where(step => step.to is some(to) and not from_reset.has(to))
  kept = if last_lost is some(lost) { steps[lost + 1..] } else { steps }
  from_reset.route_to(try (try kept.first()).to) + kept[1..]
}

// Repeats the run that ended at `at`, and returns whether that led to the same screen.
pub fn return_to<P: Program>(edit walker: Walker, edit program: P, at: At) -> Bool fails Halt {
  claim if old walker.is_in_step(program) { walker.is_in_step(program) }
  claim if fails halt { walker.driver.has_cause_for(halt) } else { Walker.make never failed }

  arrival: Symptom = :arrival(walker.driver.atlas.journal[at])
  max_retries = walker.driver.options.max_retries
  for route in repeats_of(walker, at) {
    if shows(edit walker, edit program, route, arrival, max_retries) { return true }
  }

  false
}
