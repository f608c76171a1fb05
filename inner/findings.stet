// Spots problems as they happen, and keeps the best run that's known to show each.

import ../explorer { Options }
import ../transcript { lacks, offers }
import ./atlas { At, Atlas, ControlId, Step }
import ./driver { Driver }
import ./history { History }

// Something that the last step of a run can show.
pub type Symptom =
  | outcome(Step)
  | stray(Step)
  // Being on the screen that this step led to, whichever step led there this time. It holds the
  // whole step so that each link into a trap is a finding of its own. If the screen before turns
  // out to be a trap too, another link becomes the entrance, and needs a new recipe.
  | arrival(Step)
  | offered(ControlId)
  | missing(ControlId)

// Two ways that one control has behaved.
pub data Conflict { control: ControlId, first: Symptom, second: Symptom }

pub data Finding {
  symptom: Symptom,
  // The end of a real run that showed it.
  seen_at: At,
  // Whether that run's steps showed it twice in a row.
  is_reproduced: Bool = false,
}

pub type Findings {
  pub readonly all: List<Finding> = [],
  pub readonly conflicts: List<Conflict> = [],
  positions: Map<Symptom, Size> = Map(),
  two_way_controls: Set<ControlId> = Set(),
}
  claim every symptom, index in @positions { index < @all.size and @all[index].symptom == symptom }
  claim every conflict in @conflicts {
    conflict.first != conflict.second
      and is_about(conflict.first, conflict.control)
      and is_about(conflict.second, conflict.control)
  }

spec fn is_about(symptom: Symptom, control: ControlId) -> Bool {
  match symptom {
    :outcome(step) => step.move == :press(control)
    :offered(id) | :missing(id) => id == control
    :stray(_) | :arrival(_) => false
  }
}

// Whether the step at `at` really showed this symptom. It goes by the transcript, and not by the
// times on the map, as `is_showing` does.
pub spec fn was_shown(driver: Driver, symptom: Symptom, at: Int) -> Bool {
  atlas = driver.atlas
  0 <= at < atlas.journal.size and match symptom {
    :outcome(step) | :stray(step) => atlas.journal[at] == step
    :arrival(step) => atlas.journal[at].to == step.to
    :offered(id) => atlas.controls.get(Int(id)) is some(control)
      and offers(driver.events, at, atlas.screens[control.screen].key, control.action)
    :missing(id) => atlas.controls.get(Int(id)) is some(control)
      and lacks(driver.events, at, atlas.screens[control.screen].key, control.action)
  }
}

pub spec fn Findings.has(self, symptom: Symptom) -> Bool { @positions.has(symptom) }

pub spec fn Findings.were_shown(self, driver: Driver) -> Bool {
  every finding in @all { was_shown(driver, finding.symptom, finding.seen_at) }
}

// Later steps don't change what an earlier one showed.
pub proof fn stay_shown(findings: Findings, earlier: Driver, later: Driver) {
  require findings.were_shown(earlier) and later.follows(earlier)
  claim findings.were_shown(later)
}

pub fn Findings.new() -> Findings { Findings {} }

// Takes in the latest step.
pub fn Findings.update(edit self, driver: Driver, history: History) {
  claim if old @were_shown(driver) { @were_shown(driver) }
  claim every symptom, _ in old @positions { @has(symptom) }
  claim if driver.atlas.journal.last() is some(step) and step.to is none { @has(:outcome(step)) }

  atlas = driver.atlas
  step = atlas.journal[atlas.now()]
  if step.to is none { @add(:outcome(step), atlas.now()) }
  if history.strays.has(atlas.now()) { @add(:stray(step), atlas.now()) }
  if atlas.links[step] == atlas.now() { @compare_outcome(atlas, driver.options, step) }
  if step.to is some(screen) {
    for _, control in atlas.screens[screen].controls { @compare_offer(atlas, control) }
  }
}

// Looks at a press whose result has never been seen before.
fn Findings.compare_outcome(edit self, atlas: Atlas, options: Options, step: Step) {
  :press(control) = step.move else return
  first = Step { move: step.move, to: atlas.controls[control].outcomes[0] }
  if first == step { return }

  // Back is meant to lead to different screens, and the history judges those.
  if options.goes_back(atlas, control)
      and atlas.leaves_screen(first)
      and atlas.leaves_screen(step) {
    return
  }

  // A third result is only more of the same problem, so it just goes on the map.
  if not @two_way_controls.add(control) { return }
  @add(:outcome(first), atlas.links[first])
  @add(:outcome(step), atlas.now())
  @conflicts.push(Conflict { control, first: :outcome(first), second: :outcome(step) })
}

// Notes a control the first time that its screen has been seen both with it and without it.
fn Findings.compare_offer(edit self, atlas: Atlas, control: ControlId) {
  offered_at = atlas.controls[control].first_offered_at
  missing_at = atlas.controls[control].first_missing_at else return
  if max(offered_at, missing_at) != atlas.now() { return }
  @add(:offered(control), offered_at)
  @add(:missing(control), missing_at)
  @conflicts.push(Conflict { control, first: :offered(control), second: :missing(control) })
}

// Whether the latest step showed this symptom.
pub fn is_showing(atlas: Atlas, history: History, symptom: Symptom) -> Bool {
  match symptom {
    :outcome(step) => atlas.journal[atlas.now()] == step
    :stray(step) => atlas.journal[atlas.now()] == step and history.strays.has(atlas.now())
    :arrival(step) => atlas.journal[atlas.now()].to == step.to
    :offered(control) => atlas.is_offered(control)
    :missing(control) =>
      atlas.here() == atlas.controls[control].screen and not atlas.is_offered(control)
  }
}

pub fn Findings.get(self, symptom: Symptom) -> Finding? { @all[try @positions.get(symptom)] }

// A trap only shows once the map is finished, so the search has to ask for the way into it.
pub fn Findings.add_entrance(edit self, atlas: Atlas, link: Step) {
  @add(:arrival(link), atlas.links[link])
}

pub fn Findings.mark_reproduced(edit self, symptom: Symptom, at: At) {
  @all[@positions[symptom]] = Finding { symptom, seen_at: at, is_reproduced: true }
}

fn Findings.add(edit self, symptom: Symptom, at: At) {
  if @positions.has(symptom) { return }
  @positions[symptom] = @all.size
  @all.push(Finding { symptom, seen_at: at })
}
