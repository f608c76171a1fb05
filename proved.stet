// Proves the rules about what's done to a program, for any program and any choice of moves. This
// file has no `pub module` line, so the package's users can't import it.

import ./explorer { Control, Crash, Link, Options, Program }
import ./inner/atlas { Move }
import ./inner/driver { Driver }

// How a program responds to one reset or action. A part that's none crashes when it's read.
pub data Response { is_crash: Bool, key: Text?, actions: List<Text>? }

// A program that gives a list of responses in turn, whatever is done to it. Any run of any program
// is a run of one of these. It keeps its own record of how it was treated.
pub type Witness {
  script: List<Response>,
  forbidden: List<Control>,
  current: Response = Response { is_crash: true, key: none, actions: none },
  steps: Size = 0,
  was_misused: Bool = false,
  happened: List<Link> = [],
}

fn Witness.respond(edit self) fails Crash {
  @current = @script.get(@steps) else Response { is_crash: true, key: none, actions: none }
  @steps += 1
  if @current.is_crash { fail Crash { message: "crashed" } }
}

fn Witness.allows(self, action: Str) -> Bool {
  not @current.is_crash
    and @current.key is some(screen)
    and @current.actions is some(offered)
    and offered.has(action)
    and not @forbidden.has(Control { screen, action })
}

Witness is Program {
  fn reset(edit self) fails Crash { @respond() }
  fn key(self) -> Text fails Crash { @current.key else fail Crash { message: "no key" } }

  fn actions(self) -> List<Text> fails Crash {
    @current.actions else fail Crash { message: "no actions" }
  }

  fn perform(edit self, action: Str) fails Crash {
    if not @allows(action) { @was_misused = true }
    before = copy @current.key
    @respond()
    if before is some(from) and @current.key is some(to) {
      @happened.push(Link { from, action, to })
    }
  }
}

fn is_listed(screen: Str, action: Str, forbidden: [Control]) -> Bool {
  forbidden.has(Control { screen, action })
}

// Whatever the search decides, all that it can do is give the driver moves.
pub fn drive(
  script: [Response],
  forbidden: [Control],
  max_steps: Size,
  moves: [Move],
) -> (Witness, List<Link>) {
  // Every action was on offer and allowed, at the moment that it was performed.
  claim not result.0.was_misused
  claim result.0.steps <= max_steps

  // Every link on the map happened.
  claim every link in result.1 { result.0.happened.has(link) }

  var witness = Witness { script, forbidden }
  var driver = Driver.new(Options { max_steps, is_forbidden: is_listed(_, _, forbidden) })
  spec options = driver.options
  for move in moves {
    invariant not witness.was_misused and witness.forbidden == forbidden
    invariant identical(driver.options, options)
    invariant witness.steps == driver.atlas.journal.size <= max_steps
    invariant if driver.view is some(view) {
      not witness.current.is_crash
        and witness.current.key == view.key
        and witness.current.actions == view.actions
        and driver.atlas.here() is some(here)
        and Int(here) < driver.atlas.screens.size
        and driver.atlas.screens[here].key == view.key
    }

    invariant every step, _ in driver.atlas.links {
      if step.move is :press(id) and step.to is some(to) {
        witness.happened.has(Link {
          from: driver.atlas.screens[driver.atlas.controls[id].screen].key,
          action: driver.atlas.controls[id].action,
          to: driver.atlas.screens[to].key,
        })
      }
    }

    match move {
      :reset => driver.reset(edit witness) catch _ { break }
      :press(control) => _ = driver.press(edit witness, control) catch _ { break }
    }
  }

  (witness, explorer.links_of(driver.atlas))
}
