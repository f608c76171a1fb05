// Finds the way to each dead control.

import ./atlas { At, Atlas, ControlId }

// The part of the journal from a reset up to and including a later step.
pub data Run { reset_at: At, end: At }

// How many steps it took, counting the reset.
fn Run.size(self) -> Int { @end - @reset_at + 1 }

// For each dead control, the shortest real run that ended by pressing it. So that run pressed it
// only once.
pub fn shortest_runs(atlas: Atlas) -> Map<ControlId, Run> {
  var runs = Map<ControlId, Run>(), reset_at = 0
  for at, step in atlas.journal {
    match step.move {
      :reset => reset_at = at
      :press(id) => {
        if atlas.controls[id].has_had_effect { continue }
        run = Run { reset_at, end: at }
        if runs.get(id) is some(best) and best.size() <= run.size() { continue }
        runs[id] = run
      }
    }
  }

  runs
}
