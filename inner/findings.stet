// Spots problems as they happen, and keeps the best run that's known to show each.

import ./atlas { At, Atlas, ControlId, Step }

// Something that the last step of a run can show.
pub type Symptom = outcome(Step) | offered(ControlId) | missing(ControlId)

// Two ways that one control has behaved.
pub data Conflict { control: ControlId, first: Symptom, second: Symptom }

pub data Finding {
  symptom: Symptom,
  // The end of a real run that showed it.
  seen_at: At,
  // Whether that run's steps showed it twice in a row.
  is_reproduced: Bool = false,
}

pub type Findings {
  pub readonly all: List<Finding> = [],
  pub readonly conflicts: List<Conflict> = [],
  positions: Map<Symptom, Size> = Map(),
}

pub fn Findings.new() -> Findings { Findings {} }

// Takes in the latest step.
pub fn Findings.update(edit self, atlas: Atlas) {
  step = atlas.journal[atlas.now()]
  if step.to is none { @add(:outcome(step), atlas.now()) }
  if step.move is :press(control) and atlas.links[step] == atlas.now() {
    @compare_outcome(atlas, control, step)
  }

  if step.to is some(screen) {
    for _, control in atlas.screens[screen].controls { @compare_offer(atlas, control) }
  }
}

// Looks at a step that has never been seen before. A control's third outcome is only more of the
// same problem, so it just goes on the map.
fn Findings.compare_outcome(edit self, atlas: Atlas, control: ControlId, step: Step) {
  [earlier, _] = atlas.controls[control].outcomes else return
  first = Step { move: step.move, to: earlier }
  @add(:outcome(first), atlas.links[first])
  @add(:outcome(step), atlas.now())
  @conflicts.push(Conflict { control, first: :outcome(first), second: :outcome(step) })
}

// Notes a control the first time that its screen has been seen both with it and without it.
fn Findings.compare_offer(edit self, atlas: Atlas, control: ControlId) {
  offered_at = atlas.controls[control].first_offered_at
  missing_at = atlas.controls[control].first_missing_at else return
  if max(offered_at, missing_at) != atlas.now() { return }
  @add(:offered(control), offered_at)
  @add(:missing(control), missing_at)
  @conflicts.push(Conflict { control, first: :offered(control), second: :missing(control) })
}

// Whether the latest step showed this symptom.
pub fn Findings.is_showing(self, atlas: Atlas, symptom: Symptom) -> Bool {
  match symptom {
    :outcome(step) => atlas.journal[atlas.now()] == step
    :offered(control) => atlas.is_offered(control)
    :missing(control) =>
      atlas.here() == atlas.controls[control].screen and not atlas.is_offered(control)
  }
}

pub fn Findings.get(self, symptom: Symptom) -> Finding { @all[@positions[symptom]] }

pub fn Findings.mark_reproduced(edit self, symptom: Symptom, at: At) {
  @all[@positions[symptom]] = Finding { symptom, seen_at: at, is_reproduced: true }
}

fn Findings.add(edit self, symptom: Symptom, at: At) {
  if @positions.has(symptom) { return }
  @positions[symptom] = @all.size
  @all.push(Finding { symptom, seen_at: at })
}
