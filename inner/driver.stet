// The only code that touches the program. The rest of the package proposes moves, and the driver
// makes those that are allowed, and records what happened.

import ../explorer { Crash, Options, Program }
import ../transcript { Event, Response, is_on, lacks, offers }
import ./atlas { At, Atlas, ControlId, Move, View, keeps_names }
import ./quoting { quote }

// Why no more moves can be made.
pub type Halt = out_of_steps | reset_failed(Text)

pub type Driver {
  pub readonly options: Options,
  pub readonly atlas: Atlas,
  // The message of each crash in the journal.
  pub readonly crashes: Map<At, Text>,
  // What the program showed after the latest move, unless it crashed.
  pub readonly view: View?,
  pub readonly events: ProofOnly<List<Event>>,
}
  claim @events.size == @atlas.journal.size <= @options.max_steps
  claim if @view is some(view) {
    @events.size > 0 and @events[@events.size - 1].response == :shows(view)
  }
  // Every action was on offer and allowed, at the moment that it was performed.
  claim every at, event in @events {
    if event.action is some(action) {
      at > 0
        and @events[at - 1].response is :shows(view)
        and view.actions.has(action)
        and not @options.is_forbidden(view.key, action)
    }
  }
  // The journal tells the same story as the events.
  claim every at, step in @atlas.journal {
    match step.move {
      :reset => @events[at].action is none
      :press(id) => at > 0
        and @events[at].action == @atlas.controls[id].action
        and @atlas.journal[at - 1].to == @atlas.controls[id].screen
    }
  }
  claim every at, step in @atlas.journal {
    match @events[at].response {
      :shows(view) => step.to is some(to) and @atlas.screens[to].key == view.key
      :crashes(message) => step.to is none and @crashes.get(at) == message
    }
  }
  // Every action that was ever on offer is on the map.
  claim every event in @events {
    if event.response is :shows(view) {
      every action in view.actions { @atlas.knows(view.key, action) }
    }
  }
  // The times that the map keeps are true.
  claim every screen in @atlas.screens { is_on(@events, screen.first_seen_at, screen.key) }
  claim every screen in @atlas.screens { is_on(@events, screen.last_seen_at, screen.key) }
  claim every control in @atlas.controls {
    key = @atlas.screens[control.screen].key
    offers(@events, control.first_offered_at, key, control.action)
      and offers(@events, control.last_offered_at, key, control.action)
  }
  claim every control in @atlas.controls {
    key = @atlas.screens[control.screen].key
    if control.first_missing_at is some(at) { lacks(@events, at, key, control.action) }
  }
  claim every control in @atlas.controls {
    key = @atlas.screens[control.screen].key
    if control.last_missing_at is some(at) { lacks(@events, at, key, control.action) }
  }
  claim every control in @atlas.controls {
    if offers(@events, @events.size - 1, @atlas.screens[control.screen].key, control.action) {
      control.last_offered_at == @events.size - 1
    }
  }

pub fn Driver.new(take options: Options) -> Driver {
  Driver { options, atlas: Atlas.new(), crashes: Map(), view: none, events: proof_only([]) }
}

// Whether all that an earlier driver had recorded is still there.
pub spec fn Driver.follows(self, earlier: Driver) -> Bool {
  earlier.events.is_prefix_of(@events)
    and earlier.atlas.journal.is_prefix_of(@atlas.journal)
    and keeps_names(earlier.atlas, @atlas)
}

pub spec fn Driver.has_cause_for(self, halt: Halt) -> Bool {
  match halt {
    :out_of_steps => @events.size == @options.max_steps
    :reset_failed(message) =>
      @events.last() is some(event) and event.action is none and event.response == :crashes(message)
  }
}

pub fn Driver.reset<P: Program>(edit self, edit program: P) fails Halt {
  claim @follows(old self)

  if @atlas.journal.size >= @options.max_steps { fail :out_of_steps }
  @record(:reset, restart(edit program))
  if @view is none { fail :reset_failed(@crashes[@atlas.now()]) }
}

// Presses a control and returns true, unless it's forbidden or isn't on the screen right now. This
// goes by what the program itself last showed, since the map may be wrong about it.
pub fn Driver.press<P: Program>(edit self, edit program: P, id: ControlId) -> Bool fails Halt {
  claim @follows(old self)

  if @atlas.journal.size >= @options.max_steps { fail :out_of_steps }
  if not @allows(id) { return false }
  @record(:press(id), act(edit program, @atlas.controls[id].action))
  true
}

// The control that has this label on the screen right now, if it may be pressed.
pub fn Driver.find_allowed(self, action: Str) -> ControlId? {
  id = try @atlas.screens[try @atlas.here()].controls.get(action)
  if @allows(id) { id } else { none }
}

fn Driver.allows(self, id: ControlId) -> Bool {
  view = @view else return false
  control = @atlas.controls[id]
  view.key == @atlas.screens[control.screen].key
    and view.actions.has(control.action)
    and not @options.is_forbidden(view.key, control.action)
}

fn Driver.record(edit self, move: Move, take response: Response) {
  proved require @atlas.journal.size < @options.max_steps
  proved require if move is :press(id) { Int(id) < @atlas.controls.size and @allows(id) }

  @events = proof_only(@events + [Event { action: action_of(@atlas, move), response }])
  match take response {
    :shows(view) => @view = view
    :crashes(message) => {
      @view = none
      @crashes[@atlas.journal.size] = message
    }
  }

  @atlas.record(move, @view)

  // The earlier sights of a missing control still stand.
  prove every index, control in (old @atlas).controls {
    key = @atlas.screens[@atlas.controls[index].screen].key
    if control.first_missing_at is some(at) {
      lacks(@events, at, key, @atlas.controls[index].action)
    }
  }
}

spec fn action_of(atlas: Atlas, move: Move) -> Text? {
  if move is :press(id) and Int(id) < atlas.controls.size {
    atlas.controls[id].action
  } else {
    none
  }
}

fn restart<P: Program>(edit program: P) -> Response {
  program.reset() catch crash { return :crashes(crash.message) }
  look(program)
}

fn act<P: Program>(edit program: P, action: Str) -> Response {
  program.perform(action) catch crash { return :crashes(crash.message) }
  look(program)
}

// A screen that can't be read counts against the move that led to it.
fn look<P: Program>(program: P) -> Response {
  view = read_view(program) catch crash { return :crashes(crash.message) }
  :shows(view)
}

// If the screen moves on partway, its actions may not belong to its key, and `is_forbidden` would
// be asked about the wrong screen.
fn read_view<P: Program>(program: P) -> View fails Crash {
  key = program.key()
  actions = program.actions()
  key_after = program.key()
  if key_after != key {
    change = "from {quote(key)} to {quote(key_after)}"
    fail Crash { message: "the screen changed {change} while it was being read" }
  }

  View { key, actions }
}
