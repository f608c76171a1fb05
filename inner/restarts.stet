// Takes routes from a reset, in a program whose resets may lead to more than one screen.

import ../explorer { Program }
import ./atlas { At, Atlas, ScreenId, Step }
import ./driver { Halt }
import ./findings { Symptom, is_showing }
import ./walker { Walker }
import ./welcome

// The starts that are worth another try at something, once the first try has failed.
pub type Wanted =
  // Just the one that this reset led to.
  | same_as(Step)
  | each_once
  | whichever

// Tries at something that begins with a reset. The first is made from wherever its reset leads.
// Up to `max_retries` more resets then go to finding the starts that are wanted.
pub type Tries {
  wanted: Wanted,
  max_retries: Size,
  resets: Size = 0,
  starts_seen: Set<ScreenId?> = Set(),
}

pub fn Tries.new(wanted: Wanted, max_retries: Size) -> Tries { Tries { wanted, max_retries } }

// Resets the program until it's ready for the next try. Returns false if there won't be another.
pub fn Tries.next<P: Program>(edit self, edit walker: Walker, edit program: P) -> Bool fails Halt {
  claim if old walker.is_in_step(program) { walker.is_in_step(program) }
  claim if fails halt { walker.driver.has_cause_for(halt) } else { Walker.make never failed }

  while @resets == 0 or (@resets <= @max_retries and @may_find_wanted(walker.driver.atlas)) {
    walker.reset(edit program)
    @resets += 1
    start = walker.driver.atlas.here()
    is_wanted = @wants(start)
    @starts_seen.add(start)
    if @resets == 1 or is_wanted { return true }
  }

  false
}

fn Tries.wants(self, start: ScreenId?) -> Bool {
  match @wanted {
    :same_as(reset) => start == reset.to
    :each_once => not @starts_seen.has(start)
    :whichever => true
  }
}

// Whether another reset might lead to a start that's wanted, and hasn't had its try.
fn Tries.may_find_wanted(self, atlas: Atlas) -> Bool {
  match @wanted {
    :same_as(reset) => not @starts_seen.has(reset.to) and not welcome.has_outdated(atlas, [reset])
    :each_once => welcome.is_in_doubt(atlas)
      or welcome.usual_starts(atlas).any(start => not @starts_seen.has(start))
    :whichever => true
  }
}

// Takes the rest of a route whose reset has just been made, and returns whether it got to the end.
// If that reset led somewhere else, the same actions are performed from there, wherever they lead.
pub fn carry_on<P: Program>(edit walker: Walker, edit program: P, route: [Step]) -> Bool
    fails Halt {
  claim if old walker.is_in_step(program) { walker.is_in_step(program) }
  claim if fails halt { walker.driver.has_cause_for(halt) } else { Walker.make never failed }

  atlas = walker.driver.atlas
  if atlas.here() == route[0].to { return walker.follow(edit program, route[1..]) is none }
  actions = route[1..].map(step => copy atlas.controls[step.control()].action)
  walker.perform(edit program, actions)
}

// Whether a route ends in this symptom, from wherever the next reset leads or else from its own
// start.
pub fn shows<P: Program>(
  edit walker: Walker,
  edit program: P,
  route: [Step],
  symptom: Symptom,
  max_retries: Size,
) -> Bool fails Halt {
  claim if old walker.is_in_step(program) { walker.is_in_step(program) }
  claim if fails halt { walker.driver.has_cause_for(halt) } else { Walker.make never failed }

  var tries = Tries.new(:same_as(route[0]), max_retries)
  while tries.next(edit walker, edit program) {
    if carry_on(edit walker, edit program, route)
        and is_showing(walker.driver.atlas, walker.history, symptom) {
      return true
    }
  }

  false
}

// Repeats the run that ended at `at`, and returns whether that led to the same screen.
pub fn return_to<P: Program>(edit walker: Walker, edit program: P, at: At) -> Bool fails Halt {
  claim if old walker.is_in_step(program) { walker.is_in_step(program) }
  claim if fails halt { walker.driver.has_cause_for(halt) } else { Walker.make never failed }

  arrival: Symptom = :arrival(walker.driver.atlas.journal[at])
  max_retries = walker.driver.options.max_retries
  for route in welcome.repeats_of(walker.driver.atlas, walker.driver.options, at) {
    if shows(edit walker, edit program, route, arrival, max_retries) { return true }
  }

  false
}
