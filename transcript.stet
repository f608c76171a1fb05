// All that was done to a program and all that it showed, by keys and labels. The rules are stated
// in these terms, which owe nothing to the map. Only proofs keep a transcript.

import ./inner/atlas { View }

internal type Response = shows(View) | crashes(Text)

// An action, or a reset if that's none, and how the program responded.
pub type Event { internal action: Text?, internal response: Response }

// Whether the event at `at` left the program on this screen.
pub spec fn is_on(events: [Event], at: Int, screen: Str) -> Bool {
  0 <= at < events.size and events[at].response is :shows(view) and view.key == screen
}

// Whether it left the program on this screen, with this action on offer.
pub spec fn offers(events: [Event], at: Int, screen: Str, action: Str) -> Bool {
  0 <= at < events.size
    and events[at].response is :shows(view)
    and view.key == screen
    and view.actions.has(action)
}

// Whether it left the program on this screen, without this action on offer.
pub spec fn lacks(events: [Event], at: Int, screen: Str, action: Str) -> Bool {
  is_on(events, at, screen) and not offers(events, at, screen, action)
}

// Whether it was this action, performed on this screen.
pub spec fn performs(events: [Event], at: Int, screen: Str, action: Str) -> Bool {
  at < events.size and is_on(events, at - 1, screen) and events[at].action == action
}

pub spec fn was_seen(events: [Event], screen: Str) -> Bool {
  any at in 0..events.size { is_on(events, at, screen) }
}

pub spec fn was_tried(events: [Event], screen: Str, action: Str) -> Bool {
  any at in 0..events.size { performs(events, at, screen, action) }
}

pub spec fn has_led(events: [Event], from: Str, action: Str, to: Str) -> Bool {
  any at in 0..events.size { performs(events, at, from, action) and is_on(events, at, to) }
}

// Whether the events that end at `at` are a reset and then just these actions.
pub spec fn ends_run(events: [Event], at: Int, actions: [Text]) -> Bool {
  start = at - actions.size
  0 <= start
    and at < events.size
    and events[start].action is none
    and every index, action in actions { events[start + 1 + index].action == action }
}

// Whether these actions were ever performed in turn, straight after a reset.
pub spec fn was_run(events: [Event], actions: [Text]) -> Bool {
  any at in 0..events.size { ends_run(events, at, actions) }
}
