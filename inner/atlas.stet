// What's known of a program: a journal of every step that was taken, and the map that it adds up
// to.
//
// The package has three words for steps:
// - A run is steps that were really taken, from a reset on. Recipes come from runs.
// - A route is steps that are to be taken, and may not go as planned.
// - A link is a step that has happened at least once, and so is on the map.

pub type ScreenId = index of Atlas.screens
pub type ControlId = index of Atlas.controls

// A position in the journal.
pub type At = Size

// What a program shows at one moment.
pub data View { key: Text, actions: List<Text> }

pub type Move = reset | press(ControlId)

// A move, and the screen that it led to. That's none if the program crashed.
pub data Step { move: Move, to: ScreenId? }

// The control that a step pressed, if the caller knows that it wasn't a reset.
pub fn Step.control(self) -> ControlId {
  :press(id) = @move else panic("a reset has no control")
  id
}

pub data Screen {
  key: Text,
  first_seen_at: At,
  last_seen_at: At,
  // Every action that it has ever offered, by its label.
  controls: Map<Text, ControlId> = Map(),
}

// One action on one screen.
pub data Control {
  screen: ScreenId,
  action: Text,
  first_offered_at: At,
  last_offered_at: At,
  // The first and the last time that its screen was seen without it.
  first_missing_at: At?,
  last_missing_at: At?,
  presses: Size = 0,
  // Whether a press has ever crashed, or changed the key or the actions on offer.
  has_had_effect: Bool = false,
  // Each different result that it has had, in the order that they were seen.
  outcomes: List<ScreenId?> = [],
}

pub type Atlas {
  pub readonly screens: List<Screen> = [],
  pub readonly controls: List<Control> = [],
  // How many of those have had an effect.
  pub readonly live_controls: Size = 0,
  // The screens that a reset has led to.
  pub readonly starts: List<ScreenId> = [],
  // How many resets there have been.
  pub readonly resets: Size = 0,
  // Whether a later one has led where the first did.
  pub readonly has_first_start_recurred: Bool = false,
  pub readonly journal: List<Step> = [],
  // Each different step in the journal, and where it first appears.
  pub readonly links: Map<Step, At> = Map(),
  // The controls that are on offer right now.
  pub readonly offered: List<ControlId> = [],
  screen_ids: Map<Text, ScreenId> = Map(),
}
  claim every key, id in @screen_ids { Int(id) < @screens.size and @screens[id].key == key }
  claim every index, screen in @screens {
    @screen_ids.get(screen.key) is some(id) and Int(id) == index
  }
  claim every index, screen in @screens {
    every action, id in screen.controls {
      Int(id) < @controls.size
        and Int(@controls[id].screen) == index
        and @controls[id].action == action
    }
  }
  claim every index, control in @controls {
    Int(control.screen) < @screens.size
      and @screens[control.screen].controls.get(control.action) is some(id)
      and Int(id) == index
  }
  claim every step in @journal {
    (if step.move is :press(id) { Int(id) < @controls.size })
      and if step.to is some(to) { Int(to) < @screens.size }
  }
  claim every step, at in @links { at < @journal.size and @journal[at] == step }
  claim every step in @journal { @links.has(step) }
  claim every start in @starts { @links.has(Step { move: :reset, to: start }) }
  claim every step in @journal {
    if step is Step { move: :reset, to: some(start) } { @starts.has(start) }
  }
  claim if @journal.first() is some(Step { move: :reset, to: some(start) }) {
    @starts.first() == start
  }
  claim every index, control in @controls {
    (control.presses > 0) == any step in @journal { step.move is :press(id) and Int(id) == index }
  }
  claim every step in @journal {
    if step.move is :press(id) and not @controls[id].has_had_effect {
      step.to == @controls[id].screen
    }
  }

pub fn Atlas.new() -> Atlas { Atlas {} }

pub fn Atlas.find(self, key: Str) -> ScreenId? { @screen_ids.get(key) }

// The screen that the program is on. There's none before the first reset, or after a crash.
pub fn Atlas.here(self) -> ScreenId? { (try @journal.last()).to }

// The position of the latest step.
pub fn Atlas.now(self) -> At {
  require not @journal.is_empty()

  @journal.size - 1
}

// Whether the screen that the program is on offers this control right now.
pub fn Atlas.is_offered(self, control: ControlId) -> Bool {
  @controls[control].last_offered_at == @journal.size - 1
}

// Whether a step is a press that led to another screen.
pub fn Atlas.leaves_screen(self, step: Step) -> Bool {
  step.move is :press(id) and step.to is some(to) and to != @controls[id].screen
}

// The steps of a real run, from its reset up to and including the step at `at`.
pub fn Atlas.run_up_to(self, at: At) -> [Step] {
  require at < @journal.size

  start = @journal[..at + 1].find_last_where(step => step.move is :reset)
    else panic("the journal begins with a reset")
  @journal[start..at + 1]
}

// Notes that a move was made, and what the program showed afterward, or none if it crashed.
pub fn Atlas.record(edit self, move: Move, view: View?) {
  require if move is :press(id) { Int(id) < @controls.size }
  claim @journal == old @journal + [Step { move, to: @here() }] and keeps_names(old self, self)
  claim if view is some(shown) {
    @here() is some(id) and Int(id) < @screens.size and @screens[id].key == shown.key
  } else {
    @here() is none
  }

  claim if view is some(shown) {
    every action in shown.actions { @knows(shown.key, action) }
  }

  claim if view is some(shown) {
    notes_sight(old self, self, @here(), shown.actions, old @journal.size)
  } else {
    notes_sight(old self, self, none, [], old @journal.size)
  }

  at = @journal.size
  offered_before = replace(edit @offered, [])
  to: ScreenId? = if view is some(shown) { @record_view(shown, at) } else { none }
  step = Step { move, to }
  is_new = not @links.has(step)
  @journal.push(step)
  if is_new { @links[step] = at }

  match move {
    :reset => {
      @resets += 1
      if at > 0 and step == @journal[0] { @has_first_start_recurred = true }
      if is_new and to is some(start) { @starts.push(start) }
    }
    :press(id) => {
      edit control = @controls[id]
      control.presses += 1

      if (to != control.screen or @offered != offered_before) and not control.has_had_effect {
        control.has_had_effect = true
        @live_controls += 1
      }

      if is_new { control.outcomes.push(to) }
    }
  }
}

fn Atlas.record_view(edit self, view: View, at: At) -> ScreenId {
  claim Int(result) < @screens.size and @screens[result].key == view.key
  claim keeps_names(old self, self)
  claim every action in view.actions { @knows(view.key, action) }
  claim notes_sight(old self, self, result, view.actions, at)
  claim every index, control in @controls {
    control.presses == if index < old @controls.size { (old @controls)[index].presses } else { 0 }
  }

  claim every index, control in old @controls {
    @controls[index].has_had_effect == control.has_had_effect
  }

  id = @find(view.key) else { @add_screen(view.key, at) }
  edit screen = @screens[id]
  for done, action in view.actions {
    // The times are right for the actions so far.
    invariant notes_sight(old self, self, id, view.actions[..done], at)

    if screen.controls.get(action) is some(known) {
      @controls[known].last_offered_at = at
    } else {
      first_missing_at: At? = if screen.first_seen_at < at { screen.first_seen_at } else { none }
      last_missing_at: At? = if screen.last_seen_at < at { screen.last_seen_at } else { none }
      screen.controls[action] = ControlId(@controls.size)
      @controls.push(Control {
        screen: id,
        action,
        first_offered_at: at,
        last_offered_at: at,
        first_missing_at,
        last_missing_at,
      })
    }
  }

  for _, known in screen.controls {
    edit control = @controls[known]
    if control.last_offered_at == at {
      @offered.push(known)
    } else {
      if control.first_missing_at is none { control.first_missing_at = at }
      control.last_missing_at = at
    }
  }

  screen.last_seen_at = at
  id
}

fn Atlas.add_screen(edit self, key: Str, at: At) -> ScreenId {
  proved require @find(key) is none

  id = ScreenId(@screens.size)
  @screens.push(Screen { key, first_seen_at: at, last_seen_at: at })
  @screen_ids[key] = id
  id
}

// Whether there's a control for this action on the screen with this key.
pub spec fn Atlas.knows(self, key: Str, action: Str) -> Bool {
  any control in @controls {
    @screens[control.screen].key == key and control.action == action
  }
}

// Whether every id still stands for the same screen or control.
pub spec fn keeps_names(before: Atlas, after: Atlas) -> Bool {
  before.screens.size <= after.screens.size
    and before.controls.size <= after.controls.size
    and (every index, screen in before.screens { after.screens[index].key == screen.key })
    and every index, control in before.controls {
      after.controls[index].screen == control.screen
        and after.controls[index].action == control.action
    }
}

// Whether the times that are kept for screens and controls have taken in one more sight of a screen
// with these actions, and nothing else.
spec fn notes_sight(before: Atlas, after: Atlas, seen: ScreenId?, actions: [Text], at: At) -> Bool {
  (every index, screen in after.screens {
    if index < before.screens.size {
      screen.first_seen_at == before.screens[index].first_seen_at
        and (screen.last_seen_at == before.screens[index].last_seen_at
          or (screen.last_seen_at == at and seen is some(id) and Int(id) == index))
    } else {
      screen.first_seen_at == screen.last_seen_at == at and seen is some(id) and Int(id) == index
    }
  })
    and every index, control in after.controls {
      is_offered = seen == control.screen and actions.has(control.action)
      is_missing = seen == control.screen and not is_offered
      if index < before.controls.size {
        was = before.controls[index]
        control.first_offered_at == was.first_offered_at
          and control.last_offered_at == (if is_offered { at } else { was.last_offered_at })
          and (control.first_missing_at == was.first_missing_at
            or (is_missing and control.first_missing_at == at))
          and (control.last_missing_at == was.last_missing_at
            or (is_missing and control.last_missing_at == at))
      } else {
        is_offered
          and control.first_offered_at == at
          and control.last_offered_at == at
          and (if control.first_missing_at is some(missed) {
            missed == after.screens[control.screen].first_seen_at < at
          })
          and if control.last_missing_at is some(missed) {
            Int(control.screen) < before.screens.size
              and missed == before.screens[control.screen].last_seen_at
          }
      }
    }
}
