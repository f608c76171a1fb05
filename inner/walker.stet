// Moves through the program, and takes note of every step, whatever it was taken for.

import ../explorer { Options, Program }
import ./agenda { Agenda }
import ./atlas { At, ControlId, Move, ScreenId, Step }
import ./driver { Driver, Halt }
import ./findings { Findings, Symptom, stay_shown, was_shown }
import ./history { History }
import ./traps

pub type Walker {
  pub readonly driver: Driver,
  pub readonly history: History,
  pub agenda: Agenda,
  pub readonly findings: Findings,
  // The screens that some run has gone home from.
  pub readonly went_home: Set<ScreenId> = Set(),
  // The accepted problems' recipes that have been replayed, and where each replay ended.
  pub replayed: Map<List<Text>, At> = Map(),
  // The routes to each dead control that went wrong when they were walked.
  pub wrong_routes: Map<ControlId, Set<List<Step>>> = Map(),
  // The screens that this run has been on since it was last home.
  away: List<ScreenId> = [],
}
  claim @history.is_true_of(@driver.atlas, @driver.options, @driver.atlas.journal.size)
  claim @findings.were_shown(@driver)
  claim every step in @driver.atlas.journal {
    if step.move is :press(_) and step.to is none { @findings.has(:outcome(step)) }
  }

pub fn Walker.new(take options: Options) -> Walker {
  Walker {
    driver: Driver.new(options),
    history: History.new(),
    agenda: Agenda.new(),
    findings: Findings.new(),
  }
}

// Whether nothing has been done to the program that the driver doesn't know of, or the other way
// round. Each function that moves the program claims this, so that none can go round the driver.
// It only says anything of proved.stet's witness, so `stet prove` calls those claims empty for the
// demo's program.
pub spec fn Walker.is_in_step<P: Program>(self, program: P) -> Bool {
  program.remembers(@driver.events)
}

// Returns false if the driver refused the move.
pub fn Walker.make<P: Program>(edit self, edit program: P, move: Move) -> Bool fails Halt {
  claim if old @is_in_step(program) { @is_in_step(program) }
  claim if fails halt { @driver.has_cause_for(halt) }

  match move {
    :reset => @driver.reset(edit program)
    :press(control) => if not @driver.press(edit program, control) { return false }
  }

  // These save the prover a long search.
  proof stay_shown(@findings, old @driver, @driver)
  prove @history.is_true_of(@driver.atlas, @driver.options, @driver.atlas.journal.size - 1)
  @history.update(@driver.atlas, @driver.options)
  @agenda.update(@driver.atlas, @history, @driver.options)
  @findings.update(@driver, @history)
  @note_going_home()
  true
}

fn Walker.note_going_home(edit self) {
  // A new starting screen is home for the earlier runs too, so those are gone over again.
  now = @driver.atlas.now()
  latest = @driver.atlas.journal[now]
  is_new_start = latest.move is :reset and @driver.atlas.links[latest] == now
  for at in (if is_new_start { 0 } else { now })..=now {
    step = @driver.atlas.journal[at]
    if step.move is :reset { @away.clear() }
    screen = step.to else continue
    @away.push(screen)
    if @is_home(screen) {
      @went_home.extend(@away)
      @away.clear()
    }
  }
}

pub fn Walker.reset<P: Program>(edit self, edit program: P) fails Halt {
  claim if old @is_in_step(program) { @is_in_step(program) }
  claim if fails halt { @driver.has_cause_for(halt) } else { Walker.make never failed }

  _ = @make(edit program, :reset)
}

// Presses a control that the caller knows to be on offer and allowed. If it may not be, use `make`.
pub fn Walker.press<P: Program>(edit self, edit program: P, control: ControlId) fails Halt {
  claim if old @is_in_step(program) { @is_in_step(program) }
  claim if fails halt { @driver.has_cause_for(halt) } else { Walker.make never failed }

  if not @make(edit program, :press(control)) { panic("it's offered and allowed") }
}

// Takes the steps for as long as they go as expected, and returns the first one that didn't.
pub fn Walker.follow<P: Program>(edit self, edit program: P, steps: [Step]) -> Step? fails Halt {
  claim if old @is_in_step(program) { @is_in_step(program) }
  claim if fails halt { @driver.has_cause_for(halt) } else { Walker.make never failed }

  for step in steps {
    if not @make(edit program, step.move) or @driver.atlas.here() != step.to { return step }
  }

  none
}

// Performs the actions wherever they lead. It returns false if one of them is forbidden or isn't
// offered, and needs no spare step to do so.
pub fn Walker.perform<P: Program>(edit self, edit program: P, actions: [Text]) -> Bool fails Halt {
  claim if old @is_in_step(program) { @is_in_step(program) }
  claim if fails halt { @driver.has_cause_for(halt) } else { Walker.make never failed }

  for action in actions {
    control = @driver.find_allowed(action) else return false
    @press(edit program, control)
  }

  true
}

pub fn Walker.is_home(self, screen: ScreenId) -> Bool {
  @history.is_start_page(screen) or @driver.options.is_home(@driver.atlas.screens[screen].key)
}

// Whether each screen counts as home.
pub fn Walker.homes(self) -> List<Bool> {
  List.filled_by(@driver.atlas.screens.size, index => @is_home(ScreenId(index)))
}

// Whether each screen is a trap.
pub fn Walker.traps(self) -> List<Bool> { traps.find(@driver.atlas, @homes()) }

// A number that grows with each step that could add a problem to the report, or take one off it.
pub fn Walker.revision(self) -> Int {
  atlas = @driver.atlas
  atlas.links.size + atlas.live_controls + @findings.all.size + @went_home.size
}

// Makes the run that has just ended the evidence for a symptom.
internal fn Walker.mark_reproduced(edit self, symptom: Symptom) {
  proved require was_shown(@driver, symptom, @driver.atlas.journal.size - 1)

  @findings.mark_reproduced(symptom, @driver.atlas.now())
}

// Adds a finding for each way into the traps.
pub fn Walker.note_traps(edit self) {
  for link in traps.entrances(@driver.atlas, @traps()) {
    @findings.add_entrance(@driver.atlas, link)
  }
}
