// Replays the runs that showed problems, to find steps that a person can repeat.

import ../explorer { Program }
import ./atlas { Atlas, Step }
import ./driver { Halt }
import ./findings { Finding, Symptom }
import ./restarts
import ./routes
import ./walker { Walker }
import ./welcome

pub fn reproduce<P: Program>(edit walker: Walker, edit program: P, finding: Finding) fails Halt {
  claim if old walker.is_in_step(program) { walker.is_in_step(program) }
  claim if fails halt { walker.driver.has_cause_for(halt) } else { Walker.make never failed }

  seen_at = welcome.best_sighting(walker.driver, walker.history, finding)
  for route in welcome.repeats_of(walker.driver.atlas, walker.driver.options, seen_at) {
    if reproduce_by(edit walker, edit program, route, finding.symptom) { return }
  }
}

// Gives a finding a second chance, if its first replays may have come before the way from the later
// starts was known.
pub fn reproduce_from_later_starts<P: Program>(
  edit walker: Walker,
  edit program: P,
  finding: Finding,
) fails Halt {
  claim if old walker.is_in_step(program) { walker.is_in_step(program) }
  claim if fails halt { walker.driver.has_cause_for(halt) } else { Walker.make never failed }

  is_early = welcome.is_before_second_start(walker.driver.atlas, finding.seen_at)
  if is_early and not finding.is_reproduced { reproduce(edit walker, edit program, finding) }
}

// Most problems depend only on the last few steps. So this goes the shortest way to the last step,
// then to the last two, the last four and so on, and only then repeats the whole route.
fn reproduce_by<P: Program>(
  edit walker: Walker,
  edit program: P,
  route: [Step],
  symptom: Symptom,
) -> Bool fails Halt {
  claim if old walker.is_in_step(program) { walker.is_in_step(program) }
  claim if fails halt { walker.driver.has_cause_for(halt) } else { Walker.make never failed }

  var kept = 1
  while kept < route.size {
    if without_detour(walker.driver.atlas, route, 0, route.size - 1 - kept) is some(steps)
        and reproduces(edit walker, edit program, steps, symptom) {
      return true
    }

    kept *= 2
  }

  reproduces(edit walker, edit program, route, symptom)
}

// If a symptom has been reproduced, this cuts the detours out of that run, long ones first, as far
// as it still shows the symptom.
pub fn shorten<P: Program>(edit walker: Walker, edit program: P, symptom: Symptom) fails Halt {
  claim if old walker.is_in_step(program) { walker.is_in_step(program) }
  claim if fails halt { walker.driver.has_cause_for(halt) } else { Walker.make never failed }

  finding = walker.findings.get(symptom) else panic("only a finding is shortened")
  if not finding.is_reproduced { return }
  var route = copy walker.driver.atlas.run_up_to(finding.seen_at)
  var tried = Set<List<Step>>()

  // The reset and the last step always stay.
  var stretch = route.size - 2
  while stretch >= 1 {
    var from = 0
    while from < route.size - 2 {
      to = min(from + stretch, route.size - 2)
      if without_detour(walker.driver.atlas, route, from, to) is some(steps)
          and tried.add(copy steps)
          and reproduces(edit walker, edit program, steps, symptom) {
        route = steps
      } else {
        // The stretches overlap, since a detour may begin anywhere.
        from += max(1, stretch / 4)
      }
    }

    stretch = if stretch > 8 { stretch / 2 } else { stretch - 1 }
  }
}

// Replaces the steps between two positions of a route with fewer, if the map allows.
fn without_detour(atlas: Atlas, route: [Step], from: Size, to: Size) -> List<Step>? {
  direct = try routes.nearest(
    atlas,
    route[from].to,
    move => move is not :reset and routes.is_steady(atlas, move),
    screen => screen == route[to].to,
  )
  if direct.size >= to - from { return none }
  route[..from + 1] + direct + route[to + 1..]
}

// Runs the steps twice, since once could be luck. If both runs show the symptom, they become its
// evidence.
fn reproduces<P: Program>(
  edit walker: Walker,
  edit program: P,
  steps: [Step],
  symptom: Symptom,
) -> Bool fails Halt {
  claim if old walker.is_in_step(program) { walker.is_in_step(program) }
  claim if fails halt { walker.driver.has_cause_for(halt) } else { Walker.make never failed }

  max_retries = walker.driver.options.max_retries
  for _ in 0..2 {
    if not restarts.shows(edit walker, edit program, steps, symptom, max_retries) { return false }
  }

  walker.mark_reproduced(symptom)
  true
}
