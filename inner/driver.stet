// The only code that touches the program. The rest of the package proposes moves, and the driver
// makes those that are allowed, and records what happened.

import ../explorer { Crash, Options, Program }
import ./atlas { At, Atlas, ControlId, View }

// Why no more moves can be made.
pub type Halt = out_of_steps | reset_failed(Text)

pub type Driver {
  pub readonly options: Options,
  pub readonly atlas: Atlas,
  // The message of each crash in the journal.
  pub readonly crashes: Map<At, Text>,
  // What the program showed after the latest move, unless it crashed.
  pub readonly view: View?,
}

pub fn Driver.new(take options: Options) -> Driver {
  Driver { options, atlas: Atlas.new(), crashes: Map(), view: none }
}

pub fn Driver.reset<P: Program>(edit self, edit program: P) fails Halt {
  if @atlas.journal.size >= @options.max_steps { fail :out_of_steps }
  @view = some(restart(edit program)) catch crash {
    @view = none
    @atlas.record(:reset, none)
    fail :reset_failed(crash.message)
  }

  @atlas.record(:reset, @view)
}

// Presses a control and returns true, unless it's forbidden or isn't on the screen right now. This
// goes by what the program itself last showed, since the map may be wrong about it.
pub fn Driver.press<P: Program>(edit self, edit program: P, id: ControlId) -> Bool fails Halt {
  if @atlas.journal.size >= @options.max_steps { fail :out_of_steps }
  view = @view else return false
  control = @atlas.controls[id]
  if view.key != @atlas.screens[control.screen].key { return false }
  if not view.actions.has(control.action) { return false }
  if @options.is_forbidden(view.key, control.action) { return false }

  @view = some(act(edit program, control.action)) catch crash {
    @crashes[@atlas.journal.size] = crash.message
    none
  }

  @atlas.record(:press(id), @view)
  true
}

fn restart<P: Program>(edit program: P) -> View fails Crash {
  program.reset()
  look(program)
}

// A screen that can't be read counts against the action that led to it.
fn act<P: Program>(edit program: P, action: Str) -> View fails Crash {
  program.perform(action)
  look(program)
}

fn look<P: Program>(program: P) -> View fails Crash {
  View { key: program.key(), actions: program.actions() }
}
