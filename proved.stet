// Proves the rules about `explore` and its report, against a program's own record of what was done
// to it. This file has no `pub module` line, so the package's users can't import it.

import ./explorer {
  Control, Crash, Options, Problem, ProblemList, Program, Report, are_unexpected_starts,
}
import ./inner/atlas { ControlId, Move }
import ./inner/driver { Driver }
import ./transcript { Event, Response, was_tried }

// When a program crashes, if it's going to: at once, or as one part of its screen is read.
pub type Stage = moving | reading_key | reading_actions

pub data Turn { response: Response, crashes_while: Stage }

// A program that gives a list of responses in turn, whatever is done to it. Any run of any program
// is a run of one of these.
type Witness { script: List<Turn>, turn: Turn = worn_out(), events: List<Event> = [] }

fn worn_out() -> Turn {
  Turn { response: :crashes("worn out"), crashes_while: :moving }
}

fn Witness.respond(edit self, take action: Text?) fails Crash {
  @turn = @script.get(@events.size) else worn_out()
  @events.push(Event { action, response: @turn.response })
  @crash_if(:moving)
}

fn Witness.crash_if(self, stage: Stage) fails Crash {
  if @turn.response is :crashes(message) and @turn.crashes_while == stage { fail Crash { message } }
}

Witness is Program {
  fn reset(edit self) fails Crash { @respond(none) }
  fn perform(edit self, action: Str) fails Crash { @respond(Text(action)) }

  fn key(self) -> Text fails Crash {
    @crash_if(:reading_key)
    if @turn.response is :shows(view) { view.key } else { "" }
  }

  fn actions(self) -> List<Text> fails Crash {
    @crash_if(:reading_actions)
    if @turn.response is :shows(view) { view.actions } else { [] }
  }

  spec fn remembers(self, events: [Event]) -> Bool { @events == events }
}

// Options with tables in place of functions. A run only asks so many questions, so these can stand
// for any functions.
pub data Choices {
  max_steps: Size,
  max_retries: Size = 0,
  forbidden: List<Control> = [],
  backs: List<Control> = [],
  pages: Map<Text, Text> = Map(),
  homes: List<Text> = [],
  accepted: ProblemList = ProblemList.empty(),
}

fn Choices.options(self) -> Options {
  Options {
    max_steps: @max_steps,
    max_retries: @max_retries,
    is_forbidden: lists_control(_, _, @forbidden),
    is_back: lists_control(_, _, @backs),
    page_of: page_in(_, @pages),
    is_home: lists_screen(_, @homes),
    accepted: @accepted,
  }
}

fn lists_control(screen: Str, action: Str, controls: [Control]) -> Bool {
  controls.has(Control { screen, action })
}

fn lists_screen(screen: Str, screens: [Text]) -> Bool { screens.has(screen) }
fn page_in(screen: Str, pages: Map<Text, Text>) -> Text { pages.get(screen) else screen }

// The report that a caller got, beside the program's own record.
pub data Outcome { report: Report, did_reset_fail: Bool, events: List<Event> }

pub fn explored(script: [Turn], choices: Choices) -> Outcome {
  spec events = result.events
  spec report = result.report

  // Rules 1 and 2. Every action was on offer and allowed, at the moment that it was performed.
  claim every at, event in events {
    if event.action is some(action) {
      at > 0
        and events[at - 1].response is :shows(view)
        and view.actions.has(action)
        and not choices.forbidden.has(Control { screen: view.key, action })
    }
  }

  // Rule 3. Every action that a trap ever offered was tried, and whatever it led to is a trap too.
  // No trap is marked as home, or is on a page that a reset led to.
  claim report.traps_were_tried(events) and report.traps_led_to_traps(events)
  claim report.has_no_trap_at_home(events, choices.options())

  // No way into the traps that was ever taken is left out.
  claim report.has_every_entrance(events)

  // Rule 4. Every link on the map happened, and every link that happened is on the map.
  claim report.links_happened(events) and report.has_every_link(events)

  // Rule 5. Each problem's steps were performed straight after a reset, and ended in that problem.
  claim report.problems_happened(events)

  // Each dead control has such steps too. They end with that control, which was pressed on its
  // screen and stayed there.
  claim report.has_every_dead_recipe(events)

  // Only a Back is said to go astray, and never on a page that a reset led to.
  claim report.blames_only_backs(events, choices.options())

  // The unexpected starts are just those that the resets led to.
  claim are_unexpected_starts(report.unexpected_starts, events, choices.options())

  // Rule 6. The steps are counted, and kept to.
  claim report.steps == events.size <= choices.max_steps

  // It only stops early if the steps run out or a reset crashes.
  claim if result.did_reset_fail {
    not report.is_finished
      and events.last() is some(event)
      and event.action is none
      and event.response is :crashes(_)
  } else {
    report.is_finished or report.steps == choices.max_steps
  }

  // A clean report is of a finished search, which tried every allowed action that it was offered,
  // and in which no action crashed.
  claim if report.is_clean() {
    report.is_finished and every event in events {
      match event.response {
        :shows(view) => every action in view.actions {
          was_tried(events, view.key, action)
            or choices.forbidden.has(Control { screen: view.key, action })
        }
        :crashes(_) => event.action is none
      }
    }
  }

  // Rule 8. Nor did any reset lead off the first reset's page, except to a screen that's marked as
  // home.
  claim every event in events {
    if report.is_clean()
        and events[0].response is :shows(first)
        and event.action is none
        and event.response is :shows(view) {
      page_in(view.key, choices.pages) == page_in(first.key, choices.pages)
        or choices.homes.has(view.key)
    }
  }

  // However it ends, every action that crashed has an error.
  claim report.has_every_crash(events)

  // The new and the known problems are those that were found. The other listed ones aren't lost.
  claim report.is_compared_with(choices.accepted)

  // Rule 9. A report that passes has no problem that isn't listed.
  claim every problem: Problem {
    if report.passes() and report.has_problem(problem) { choices.accepted.recipes.has(problem) }
  }

  // Nor did any action really crash that isn't listed as an error.
  claim every at in 1..events.size {
    if report.passes()
        and events[at].action is some(action)
        and events[at].response is :crashes(_)
        and events[at - 1].response is :shows(view) {
      choices.accepted.recipes.has(:error(Control { screen: view.key, action }))
    }
  }

  // Rules 9 and 10. It only passes, or calls a problem gone, after a finished search that tried
  // every allowed action that it was offered, and had no unexpected start.
  claim if report.passes() or not report.gone_problems.is_empty() {
    report.is_finished and report.unexpected_starts.is_empty() and every event in events {
      if event.response is :shows(view) {
        every action in view.actions {
          was_tried(events, view.key, action)
            or choices.forbidden.has(Control { screen: view.key, action })
        }
      }
    }
  }

  // Rule 10. Each recipe of a problem that's gone was performed to its end. Its action was tried on
  // its screen, or else its screen was seen, and isn't among those with no known way home.
  claim report.gone_were_looked_for(events, choices.accepted)

  var witness = Witness { script }
  found = explorer.explore(edit witness, choices.options()) catch failure {
    return Outcome { report: failure.so_far, did_reset_fail: true, events: witness.events }
  }

  Outcome { report: found, did_reset_fail: false, events: witness.events }
}

// The witness can't change as it's read, since reading doesn't edit it. A port can answer anything.
pub port Display {
  move(action: Text?) fails Crash
  key() -> Text fails Crash
  actions() -> List<Text> fails Crash
}

// A program whose screen may be different each time that it's read.
type Restless {}

Restless is Program {
  fn reset(edit self) fails Crash { Display.move(none) }
  fn perform(edit self, action: Str) fails Crash { Display.move(Text(action)) }
  fn key(self) -> Text fails Crash { Display.key() }
  fn actions(self) -> List<Text> fails Crash { Display.actions() }
}

// Makes any move, from any point in any exploration, and then tries to press any control.
pub fn move_and_press(edit driver: Driver, first: Move, next: ControlId) {
  // The key is read before the actions.
  claim before Display.actions { Display.key returned _ }

  // Rule 7. Nothing is pressed after a move unless the key was read after the actions too, and was
  // the same every time. The action was among those that were read, and is allowed under that key.
  claim before Display.move(pressed) {
    if Display.move called and pressed is some(action) {
      (after Display.actions returned _ { Display.key returned _ })
        and (any Display.actions returned offered { offered.has(action) })
        and any Display.key returned key {
          not (old driver).options.is_forbidden(key, action)
            and every Display.key returned other { other == key }
        }
    }
  }

  var program = Restless {}
  match first {
    :reset => driver.reset(edit program) catch _ {}
    :press(id) => _ = driver.press(edit program, id)
  }

  _ = driver.press(edit program, next)
}
