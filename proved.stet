// Proves the rules about what's done to a program, for any program and any choice of moves. This
// file has no `pub module` line, so the package's users can't import it.

import ./explorer { Control, Crash, Link, Options, Program }
import ./inner/atlas { Atlas, ControlId, Move, ScreenId, View }
import ./inner/driver { Driver }
import ./inner/traps

// How a program responds to one reset or action. A part that's none crashes when it's read.
pub data Response { is_crash: Bool, key: Text?, actions: List<Text>? }

// A program that gives a list of responses in turn, whatever is done to it. Any run of any program
// is a run of one of these. It keeps its own record of how it was treated.
pub type Witness {
  script: List<Response>,
  forbidden: List<Control>,
  current: Response = Response { is_crash: true, key: none, actions: none },
  steps: Size = 0,
  was_misused: Bool = false,
  shown: List<View> = [],
  tried: List<Control> = [],
  happened: List<Link> = [],
}

fn Witness.respond(edit self) fails Crash {
  @current = @script.get(@steps) else Response { is_crash: true, key: none, actions: none }
  @steps += 1
  if @view() is some(view) { @shown.push(view) }
  if @current.is_crash { fail Crash { message: "crashed" } }
}

// The screen that it's showing, unless it has crashed or can't be read.
fn Witness.view(self) -> View? {
  if @current.is_crash { return none }
  View { key: try @current.key, actions: try @current.actions }
}

fn Witness.allows(self, action: Str) -> Bool {
  @view() is some(view)
    and view.actions.has(action)
    and not @forbidden.has(Control { screen: view.key, action })
}

Witness is Program {
  fn reset(edit self) fails Crash { @respond() }
  fn key(self) -> Text fails Crash { @current.key else fail Crash { message: "no key" } }

  fn actions(self) -> List<Text> fails Crash {
    @current.actions else fail Crash { message: "no actions" }
  }

  fn perform(edit self, action: Str) fails Crash {
    if not @allows(action) { @was_misused = true }
    from = copy @current.key else ""
    @tried.push(Control { screen: from, action })
    @respond()
    if @view() is some(view) { @happened.push(Link { from, action, to: view.key }) }
  }
}

fn is_listed(screen: Str, action: Str, forbidden: [Control]) -> Bool {
  forbidden.has(Control { screen, action })
}

// What a report would say after some moves, beside the program's own record of them.
pub data Outcome { witness: Witness, links: List<Link>, traps: List<Text> }

// Whatever the search decides, all that it does to a program is give the driver moves. So these are
// the rules for any moves at all, and any choice of home screens.
pub fn drive_and_report(
  script: [Response],
  forbidden: [Control],
  max_steps: Size,
  moves: [Move],
  is_home: [Bool],
) -> Outcome {
  // Every action was on offer and allowed, at the moment that it was performed.
  claim not result.witness.was_misused
  claim result.witness.steps <= max_steps

  // Every link on the map happened.
  claim every link in result.links { result.witness.happened.has(link) }

  // Every action that a trap ever offered was tried, and whatever it led to is a trap too.
  claim every view in result.witness.shown {
    if result.traps.has(view.key) {
      every action in view.actions {
        result.witness.tried.has(Control { screen: view.key, action })
      }
    }
  }

  claim every link in result.witness.happened {
    if result.traps.has(link.from) { result.traps.has(link.to) }
  }

  (witness, atlas) = drive(script, forbidden, max_steps, moves)
  is_trap = traps.find(atlas, is_home)
  Outcome { witness, links: explorer.links_of(atlas), traps: explorer.keys_of(atlas, is_trap) }
}

fn drive(
  script: [Response],
  forbidden: [Control],
  max_steps: Size,
  moves: [Move],
) -> (Witness, Atlas) {
  claim not result.0.was_misused and result.0.steps <= max_steps
  claim links_happened(result.1, result.0.happened)
  claim has_links(result.1, result.0.happened)
  claim has_views(result.1, result.0.shown)
  claim presses_happened(result.1, result.0.tried)

  var witness = Witness { script, forbidden }
  var driver = Driver.new(Options { max_steps, is_forbidden: is_listed(_, _, forbidden) })
  spec options = driver.options
  for move in moves {
    invariant not witness.was_misused and witness.forbidden == forbidden
    invariant identical(driver.options, options)
    invariant witness.steps == driver.atlas.journal.size <= max_steps
    invariant if driver.view is some(view) {
      not witness.current.is_crash
        and witness.current.key == view.key
        and witness.current.actions == view.actions
    }

    invariant links_happened(driver.atlas, witness.happened)
    invariant has_links(driver.atlas, witness.happened)
    invariant has_views(driver.atlas, witness.shown)
    invariant presses_happened(driver.atlas, witness.tried)

    match move {
      :reset => driver.reset(edit witness) catch _ { break }
      :press(control) => _ = driver.press(edit witness, control) catch _ { break }
    }
  }

  (witness, driver.atlas)
}

spec fn link_of(atlas: Atlas, id: ControlId, to: ScreenId) -> Link {
  control = atlas.controls[id]
  Link {
    from: atlas.screens[control.screen].key,
    action: control.action,
    to: atlas.screens[to].key,
  }
}

spec fn links_happened(atlas: Atlas, happened: [Link]) -> Bool {
  every step, _ in atlas.links {
    if step.move is :press(id) and step.to is some(to) { happened.has(link_of(atlas, id, to)) }
  }
}

spec fn has_links(atlas: Atlas, happened: [Link]) -> Bool {
  every link in happened {
    any step, _ in atlas.links {
      step.move is :press(id) and step.to is some(to) and link_of(atlas, id, to) == link
    }
  }
}

spec fn has_views(atlas: Atlas, shown: [View]) -> Bool {
  every view in shown {
    every action in view.actions { atlas.knows(view.key, action) }
  }
}

spec fn presses_happened(atlas: Atlas, tried: [Control]) -> Bool {
  every control in atlas.controls {
    if control.presses > 0 {
      tried.has(Control { screen: atlas.screens[control.screen].key, action: control.action })
    }
  }
}
