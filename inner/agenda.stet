// Keeps track of what's left to try, and where.

import ../explorer { Options }
import ./atlas { At, Atlas, ControlId, ScreenId, Step }
import ./history { History }

pub type Errand =
  | first_press(ControlId)
  // A control that seems to do nothing gets another press, once the rest of its screen has had a
  // turn. It may have been waiting for one of them, as a wizard's Next waits for a box to be
  // ticked.
  | second_press(ControlId)
  // A Back that's right after one link may be wrong after another, so it's tried after each. That
  // includes other Backs and moves within a page, which change a program's history too.
  | back_after(Step, ControlId)

// The control that an errand is there to press.
pub fn Errand.control(self) -> ControlId {
  match self {
    :first_press(control) | :second_press(control) | :back_after(_, control) => control
  }
}

// The screen that an errand starts from.
pub fn Errand.screen(self, atlas: Atlas) -> ScreenId {
  if self is :back_after(Step { move: :press(entry), .. }, _) {
    return atlas.controls[entry].screen
  }

  atlas.controls[@control()].screen
}

// A reason to try a Back again, in a fresh run.
pub type Recheck =
  // It didn't return after this link, and yet wasn't blamed.
  | excused(Step, ControlId)
  // It has always led to the same page.
  | fixed(ControlId)

pub fn Recheck.back(self) -> ControlId {
  match self {
    :excused(_, back) | :fixed(back) => back
  }
}

pub type Agenda {
  pending: Set<Errand> = Set(),
  finished: Set<Errand> = Set(),
  // The errands that are worth a trip to each screen. The first in a queue is always pending, and
  // no queue is empty.
  queues: Map<ScreenId, Deque<Errand>> = Map(),
  // The errands that are waiting for a chase, in the order that they came up or were revived. Each
  // has a time when its control was there to press.
  unchased: Deque<(Errand, At)> = Deque(),
  // Those that were chased when only a welcome screen was known to lead to them.
  out_of_reach: List<(Errand, At)> = [],
  known_controls: Size = 0,
  rechecks: Deque<Recheck> = Deque(),
  // The rechecks that have had a try.
  rechecked: Set<Recheck> = Set(),
}

pub fn Agenda.new() -> Agenda { Agenda {} }

// Takes in the latest step, which may have finished an errand and brought up others.
pub fn Agenda.update(edit self, atlas: Atlas, history: History, options: Options) {
  step = atlas.journal[atlas.now()]
  if step.move is :press(control) {
    entry = atlas.journal[atlas.now() - 1]
    if @is_pending(:back_after(entry, control)) and history.has_excused(atlas, options) {
      @rechecks.push_back(:excused(entry, control))
    }

    @note_press(atlas, control)
  }

  for index in @known_controls..atlas.controls.size {
    id = ControlId(index)
    if not options.forbids(atlas, id) { @add(atlas, :first_press(id)) }
  }

  @known_controls = atlas.controls.size
  if atlas.leaves_screen(step) {
    for id in atlas.offered {
      if options.may_go_back(atlas, id) { @add(atlas, :back_after(step, id)) }
    }
  }
}

fn Agenda.note_press(edit self, atlas: Atlas, id: ControlId) {
  @finish(atlas, :back_after(atlas.journal[atlas.now() - 1], id))
  control = atlas.controls[id]
  if control.presses == 1 {
    @finish(atlas, :first_press(id))
    if not control.has_had_effect { @add(atlas, :second_press(id)) }
  } else if control.presses == 2 {
    @finish(atlas, :second_press(id))
  }
}

// Returns a control that's worth pressing on the spot. A Back comes first, since any other press
// would spoil the chance to try it after the latest link.
pub fn Agenda.at_hand(self, atlas: Atlas) -> ControlId? {
  latest = atlas.journal[atlas.now()]
  atlas.offered.first_where(id => @is_pending(:back_after(latest, id)))
    else atlas.offered.first_where(
      id => atlas.controls[id].presses == 0 and @is_pending(:first_press(id))
    )
}

pub fn Agenda.is_pending(self, errand: Errand) -> Bool { @pending.has(errand) }

// Whether every errand that ever came up has been done, or has had its turn to be chased.
pub spec fn Agenda.has_none_to_chase(self) -> Bool { @unchased.is_empty() }

pub spec fn Agenda.is_done(self) -> Bool { @has_none_to_chase() and not @has_rechecks() }

// Whether `first_at` has an errand for any screen.
pub fn Agenda.is_worth_a_trip(self) -> Bool { not @queues.is_empty() }

pub fn Agenda.first_at(self, screen: ScreenId) -> Errand? { (try @queues.get(screen))[0] }

// Stops making trips for the first errand at a screen. It stays pending.
pub fn Agenda.put_off_first(edit self, screen: ScreenId) {
  _ = @queues[screen].pop_front()
  @tidy(screen)
}

// Returns the pending errand that has waited longest for a chase, and when it could have been done.
// It's only returned again if it's set aside and then revived.
pub fn Agenda.next_to_chase(edit self) -> (Errand, At)? {
  while @unchased.pop_front() is some((errand, at)) {
    if @pending.has(errand) { return (errand, at) }
  }

  none
}

// Keeps an errand that was chased while it was out of reach, in case that changes.
pub fn Agenda.set_aside(edit self, errand: Errand, at: At) { @out_of_reach.push((errand, at)) }

// Gives another chase to each errand that was set aside, and is now in reach.
pub fn Agenda.revive(edit self, is_in_reach: fn(Errand) -> Bool) {
  for (errand, at) in replace(edit @out_of_reach, []) {
    if is_in_reach(errand) { @unchased.push_back((errand, at)) } else { @set_aside(errand, at) }
  }
}

// Asks for a recheck, unless it has had a try.
pub fn Agenda.request_recheck(edit self, recheck: Recheck) {
  if not @rechecked.has(recheck) { @rechecks.push_back(recheck) }
}

pub fn Agenda.has_rechecks(self) -> Bool { not @rechecks.is_empty() }

pub fn Agenda.next_recheck(edit self) -> Recheck? { @rechecks.pop_front() }

// Makes a recheck the next one again.
pub fn Agenda.put_back(edit self, recheck: Recheck) { @rechecks.push_front(recheck) }

pub fn Agenda.note_tried(edit self, recheck: Recheck) { @rechecked.add(recheck) }

fn Agenda.add(edit self, atlas: Atlas, errand: Errand) {
  if @finished.has(errand) or not @pending.add(errand) { return }
  @unchased.push_back((errand, atlas.now()))
  @queues.get_or_insert(errand.screen(atlas), Deque()).push_back(errand)
}

fn Agenda.finish(edit self, atlas: Atlas, errand: Errand) {
  if not @pending.swap_remove(errand) { return }
  @finished.add(errand)
  @tidy(errand.screen(atlas))
}

fn Agenda.tidy(edit self, screen: ScreenId) {
  edit queue = @queues.get(screen) else return
  while queue.first() is some(errand) and not @pending.has(errand) { _ = queue.pop_front() }
  if queue.is_empty() { _ = @queues.swap_remove(screen) }
}
