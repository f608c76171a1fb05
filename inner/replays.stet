// Replays the runs that showed problems, to find steps that a person can repeat.

import ../explorer { Program }
import ./atlas { Atlas, Step }
import ./driver { Halt }
import ./findings { Finding, Symptom }
import ./restarts
import ./routes
import ./walker { Walker }

pub fn reproduce<P: Program>(edit walker: Walker, edit program: P, finding: Finding) fails Halt {
  claim if old walker.is_in_step(program) { walker.is_in_step(program) }
  claim if fails halt { walker.driver.has_cause_for(halt) } else { Walker.make never failed }

  seen_at = finding.renewed(walker.driver, walker.history).seen_at
  for run in restarts.repeats_of(walker, seen_at) {
    if reproduce_by(edit walker, edit program, run, finding.symptom) { return }
  }
}

// Most problems depend only on the last few steps. So this goes the shortest way to the last step,
// then to the last two, the last four and so on, and only then repeats the whole run.
fn reproduce_by<P: Program>(
  edit walker: Walker,
  edit program: P,
  trail: [Step],
  symptom: Symptom,
) -> Bool fails Halt {
  claim if old walker.is_in_step(program) { walker.is_in_step(program) }
  claim if fails halt { walker.driver.has_cause_for(halt) } else { Walker.make never failed }

  var kept = 1
  while kept < trail.size {
    if with_shortcut(walker.driver.atlas, trail, 0, trail.size - 1 - kept) is some(steps)
        and reproduces(edit walker, edit program, steps, symptom) {
      return true
    }

    kept *= 2
  }

  reproduces(edit walker, edit program, trail, symptom)
}

// Cuts the detours out of a finding's run, long ones first, as far as it still shows the problem.
pub fn shorten<P: Program>(edit walker: Walker, edit program: P, finding: Finding) fails Halt {
  claim if old walker.is_in_step(program) { walker.is_in_step(program) }
  claim if fails halt { walker.driver.has_cause_for(halt) } else { Walker.make never failed }

  var trail = copy walker.driver.atlas.trail(finding.seen_at)
  var tried = Set<List<Step>>()

  // The reset and the last step always stay.
  var span = trail.size - 2
  while span >= 1 {
    var from = 0
    while from < trail.size - 2 {
      to = min(from + span, trail.size - 2)
      if with_shortcut(walker.driver.atlas, trail, from, to) is some(steps)
          and tried.add(copy steps)
          and reproduces(edit walker, edit program, steps, finding.symptom) {
        trail = steps
      } else {
        // The stretches overlap, since a detour may begin anywhere.
        from += max(1, span / 4)
      }
    }

    span = if span > 8 { span / 2 } else { span - 1 }
  }
}

// Replaces the steps between two positions of a trail with a shorter route, if there is one.
fn with_shortcut(atlas: Atlas, trail: [Step], from: Size, to: Size) -> List<Step>? {
  route = try routes.nearest(
    atlas,
    trail[from].to,
    move => move is not :reset and routes.is_steady(atlas, move),
    screen => screen == trail[to].to,
  )
  if route.steps.size >= to - from { return none }
  trail[..from + 1] + route.steps + trail[to + 1..]
}

// Runs the steps twice, since once could be luck. If both runs show the symptom, they become its
// evidence.
fn reproduces<P: Program>(
  edit walker: Walker,
  edit program: P,
  steps: [Step],
  symptom: Symptom,
) -> Bool fails Halt {
  claim if old walker.is_in_step(program) { walker.is_in_step(program) }
  claim if fails halt { walker.driver.has_cause_for(halt) } else { Walker.make never failed }

  max_retries = walker.driver.options.max_retries
  for _ in 0..2 {
    if not restarts.shows(edit walker, edit program, steps, symptom, max_retries) { return false }
  }

  walker.mark_reproduced(symptom)
  true
}
