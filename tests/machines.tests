// Programs for tests, written as tables of states. A Machine keeps its own record of what was done
// to it.

import tasks
import ../explorer { Crash, Options, Program }
import ../inner/search
import ../inner/walker { Walker }

// Several states may share a key, which hides the difference between them from the explorer.
pub data State { key: Text, buttons: List<Button> }

// What a button does to the stack of states.
pub type Effect = replaces | pushes | pops

// A button that leads to no state crashes the program, unless it pops one.
pub data Button { label: Text, to: Size?, effect: Effect = :replaces }

pub data Press { from: Text, action: Text, to: Text? }

pub type Machine {
  pub readonly states: List<State>,
  // The first reset leads to the first state, and the others to these in turn.
  pub readonly later_starts: List<Size>,
  stack: List<Size> = [],
  // What was pressed after each reset.
  pub readonly runs: List<List<Press>> = [],
}

pub fn Machine.new(take states: List<State>, take later_starts: List<Size> = [0]) -> Machine {
  Machine { states, later_starts }
}

// Reads lines such as "door#locked: Push > door#locked, Kick > !". The first state is the start,
// the part of a name before its # is the key, and ! is a crash. "Help + help" pushes a state, and
// a bare "Back" pops one.
pub fn machine(lines: [Str]) -> Machine {
  names = lines.map(line => line.cut(':').0)
  Machine.new(lines.map(line => {
    (name, buttons) = line.cut(':')
    written = (buttons else "").split(',').filter(button => not button.is_blank())
    State { key: name.cut('#').0, buttons: written.map(button => parse_button(button, names)) }
  }))
}

// Only the first reset leads to the first state. The others lead to the second.
pub fn welcoming(lines: [Str]) -> Machine { Machine.new(machine(lines).states, [1]) }

// Resets lead to the first two states in turn.
pub fn alternating(lines: [Str]) -> Machine { Machine.new(machine(lines).states, [1, 0]) }

fn parse_button(text: Str, names: [Str]) -> Button {
  is_push = text.has('+')
  (label, rest) = if is_push { text.cut('+') } else { text.cut('>') }
  target = (rest else return Button { label: label.trim(), to: none, effect: :pops }).trim()
  if target == "!" { return Button { label: label.trim(), to: none } }
  to = names.find(target) else panic("there's no state called {target}")
  Button { label: label.trim(), to, effect: if is_push { :pushes } else { :replaces } }
}

pub fn Machine.steps(self) -> Int { @runs.sum(run => 1 + run.size) }

fn Machine.state(self) -> read State {
  @states[@stack.last() else panic("it was used before a reset, or after a crash")]
}

pub Machine is Program {
  fn reset(edit self) {
    start = if @runs.is_empty() { 0 } else { @later_starts[(@runs.size - 1) % @later_starts.size] }
    @stack = [start]
    @runs.push([])
  }

  fn key(self) -> Text { @state().key }

  fn actions(self) -> List<Text> { @state().buttons.map(button => button.label) }

  fn perform(edit self, action: Str) fails Crash {
    from = copy @state().key
    button = @state().buttons.first_where(each => each.label == action)
      else panic("{from} doesn't offer {action}")
    if button.effect is not :pushes { _ = @stack.pop() }
    if button.to is some(state) {
      @stack.push(state)
    } else if button.effect is not :pops {
      @stack.clear()
    }

    to = @stack.last().map(state => copy @states[state].key)
    @runs[@runs.size - 1].push(Press { from, action, to })
    if to is none { fail Crash { message: "{action} broke" } }
  }
}

const help = -1

// A program that keeps a stack of numbered screens, each of which can open some others. Opening one
// that's already on the stack either pushes it again, as a browser does, or returns to it, as a
// menu does.
pub data Stacked {
  opens: List<List<Int>>,
  is_browser: Bool,
  // Whether every screen also opens one shared Help screen.
  has_help: Bool = false,
  // On this screen, Back always goes home.
  faulty: Int? = none,
  stack: List<Int> = [],
}

fn Stacked.top(self) -> Int { @stack[@stack.size - 1] }

pub Stacked is Program {
  fn reset(edit self) { @stack = [0] }
  fn key(self) -> Text { "{@top()}" }

  fn actions(self) -> List<Text> {
    if @top() == help { return ["Back"] }
    var actions = @opens[@top()].map(screen => "{screen}")
    if @has_help { actions.push("{help}") }
    if @top() != 0 { actions.push("Back") }
    actions
  }

  fn perform(edit self, action: Str) {
    if action.to_int() is some(screen) {
      if not @is_browser and @stack.find(screen) is some(at) { @stack.truncate(at) }
      @stack.push(screen)
    } else {
      @stack.truncate(if @top() == @faulty { 1 } else { @stack.size - 1 })
    }
  }
}

// How many steps a search takes before it turns to the routes to dead controls and the listed
// recipes, or in all if it never gets that far.
pub fn steps_to_search<P: Program>(take program: P, options: Options) -> Int {
  var walker = Walker.new(options), progress = search.Progress.new()
  {
    walker.reset(edit program)
    search.do_all_jobs(edit walker, edit program, edit progress)
  } catch _ {}

  walker.driver.atlas.journal.size
}

// Each call to `key` or `actions` can take a second by this, so that a screen can change between
// two of them. Returns how many had been made since `start`.
pub fn take_reading(start: Moment) -> Int {
  earlier = (Clock.now() - start).seconds()
  _ = tasks.sleep(1s)
  earlier
}

// What's shown in place of a screen, for its first few calls to `key` or `actions`.
pub data Placeholder { key: Text, actions: List<Text> = [], readings: Size }

// A machine whose screens load slowly, if their keys have placeholders.
pub data Slow {
  machine: Machine,
  placeholders: Map<Text, Placeholder>,
  moved_at: Moment = Moment.epoch(),
}

fn Slow.placeholder(self) -> Placeholder? {
  earlier = take_reading(@moved_at)
  placeholder = try @placeholders.get(@machine.key())
  if earlier < placeholder.readings { placeholder } else { none }
}

pub Slow is Program {
  fn reset(edit self) {
    @moved_at = Clock.now()
    @machine.reset()
  }

  fn key(self) -> Text { @placeholder()?.key else @machine.key() }
  fn actions(self) -> List<Text> { @placeholder()?.actions else @machine.actions() }

  fn perform(edit self, action: Str) fails Crash {
    @moved_at = Clock.now()
    @machine.perform(action)
  }
}
