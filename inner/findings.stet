// Spots problems as they happen, and keeps the best run that's known to show each.

import ./atlas { At, Atlas, Step }

// Something that the last step of a run can show.
pub type Symptom = outcome(Step)

pub data Finding {
  symptom: Symptom,
  // The end of a real run that showed it.
  seen_at: At,
  // Whether that run's steps showed it twice in a row.
  is_reproduced: Bool = false,
}

pub type Findings { pub readonly all: List<Finding> = [], positions: Map<Symptom, Size> = Map() }

pub fn Findings.new() -> Findings { Findings {} }

// Takes in the latest step.
pub fn Findings.update(edit self, atlas: Atlas) {
  step = atlas.journal[atlas.now()]
  if step.to is none { @add(:outcome(step), atlas.now()) }
}

// Whether the latest step showed this symptom.
pub fn Findings.is_showing(self, atlas: Atlas, symptom: Symptom) -> Bool {
  match symptom {
    :outcome(step) => atlas.journal[atlas.now()] == step
  }
}

pub fn Findings.get(self, symptom: Symptom) -> Finding { @all[@positions[symptom]] }

pub fn Findings.mark_reproduced(edit self, symptom: Symptom, at: At) {
  @all[@positions[symptom]] = Finding { symptom, seen_at: at, is_reproduced: true }
}

fn Findings.add(edit self, symptom: Symptom, at: At) {
  if @positions.has(symptom) { return }
  @positions[symptom] = @all.size
  @all.push(Finding { symptom, seen_at: at })
}
