// What it means for each part of a report to be true of a transcript. proved.stet claims these.

part of explorer

internal spec fn Report.traps_were_tried(self, events: [Event]) -> Bool {
  every event in events {
    if event.response is :shows(view) and @traps.has(view.key) {
      every action in view.actions { was_tried(events, view.key, action) }
    }
  }
}

internal spec fn Report.traps_led_to_traps(self, events: [Event]) -> Bool {
  every at in 1..events.size {
    if events[at].action is not none
        and events[at - 1].response is :shows(from)
        and events[at].response is :shows(to)
        and @traps.has(from.key) {
      @traps.has(to.key)
    }
  }
}

// Whether each action that led into the traps from outside led to one of their entrances.
internal spec fn Report.has_every_entrance(self, events: [Event]) -> Bool {
  every at in 1..events.size {
    if events[at].action is not none
        and events[at - 1].response is :shows(from)
        and events[at].response is :shows(to)
        and not @traps.has(from.key)
        and @traps.has(to.key) {
      any entrance in @trap_entrances { entrance.screen == to.key }
    }
  }
}

internal spec fn Report.has_no_trap_at_home(self, events: [Event], options: Options) -> Bool {
  every trap in @traps {
    not options.is_home(trap) and not is_on_start_page(events, options, trap)
  }
}

internal spec fn Report.blames_only_backs(self, events: [Event], options: Options) -> Bool {
  every stray in @stray_backs {
    options.is_back(stray.screen, stray.action)
      and not is_on_start_page(events, options, stray.screen)
  }
}

// Whether any reset led to this screen's page.
spec fn is_on_start_page(events: [Event], options: Options, screen: Str) -> Bool {
  any event in events {
    event.action is none
      and event.response is :shows(view)
      and options.page_of(view.key) == options.page_of(screen)
  }
}

// Whether these are just the screens that a reset led to, apart from those that are on the first
// reset's page or are marked as home.
internal spec fn are_unexpected_starts(keys: [Text], events: [Event], options: Options) -> Bool {
  if events.size > 0 and events[0].response is :shows(first) {
    (every key in keys {
      is_unexpected(options, key, first.key) and was_start(events, key)
    })
      and every event in events {
        if event.action is none
            and event.response is :shows(view)
            and is_unexpected(options, view.key, first.key) {
          keys.has(view.key)
        }
      }
  }
}

spec fn was_start(events: [Event], screen: Str) -> Bool {
  any at in 0..events.size { events[at].action is none and is_on(events, at, screen) }
}

spec fn is_unexpected(options: Options, start: Str, first: Str) -> Bool {
  options.page_of(start) != options.page_of(first) and not options.is_home(start)
}

internal spec fn Report.links_happened(self, events: [Event]) -> Bool {
  every link in @links { has_led(events, link.from, link.action, link.to) }
}

internal spec fn Report.has_every_link(self, events: [Event]) -> Bool {
  every at in 1..events.size {
    if events[at].action is some(action)
        and events[at - 1].response is :shows(from)
        and events[at].response is :shows(to) {
      @links.has(Link { from: from.key, action, to: to.key })
    }
  }
}

internal spec fn Report.has_every_crash(self, events: [Event]) -> Bool {
  every at, event in events {
    if event.action is not none and event.response is :crashes(_) {
      any error in @errors { performs(events, at, error.screen, error.action) }
    }
  }
}

// Whether every allowed action that was on offer was tried, or else is listed as untried.
internal spec fn Report.admits_untried(self, events: [Event], options: Options) -> Bool {
  every event in events {
    if event.response is :shows(view) {
      every action in view.actions {
        was_tried(events, view.key, action)
          or options.is_forbidden(view.key, action)
          or @untried.has(Control { screen: view.key, action })
      }
    }
  }
}

internal spec fn Report.problems_happened(self, events: [Event]) -> Bool {
  (every error in @errors { error.happened_in(events) })
    and (every stray in @stray_backs { stray.happened_in(events) })
    and (every found in @inconsistencies { found.happened_in(events) })
    and every entrance in @trap_entrances {
      entrance.happened_in(events) and @traps.has(entrance.screen)
    }
}

// Whether each dead control has a recipe, whose run ended by pressing it and staying on its screen.
internal spec fn Report.has_every_dead_recipe(self, events: [Event]) -> Bool {
  every control in @dead_controls {
    @dead_recipe(control) is some(actions)
      and actions.last() == control.action
      and any at in 0..events.size {
        ends_run(events, at, actions) and stays_after(events, at, control)
      }
  }
}

spec fn stays_after(events: [Event], at: Int, control: Control) -> Bool {
  performs(events, at, control.screen, control.action) and is_on(events, at, control.screen)
}

spec fn Error.happened_in(self, events: [Event]) -> Bool {
  any at in 0..events.size {
    ends_run(events, at, @recipe.actions)
      and performs(events, at, @screen, @action)
      and events[at].response == :crashes(@message)
  }
}

spec fn StrayBack.happened_in(self, events: [Event]) -> Bool {
  any at in 0..events.size {
    ends_run(events, at, @recipe.actions)
      and performs(events, at, @screen, @action)
      and is_on(events, at, @landed_on)
  }
}

spec fn TrapEntrance.happened_in(self, events: [Event]) -> Bool {
  any at in 0..events.size {
    ends_run(events, at, @recipe.actions) and is_on(events, at, @screen)
  }
}

spec fn Inconsistency.happened_in(self, events: [Event]) -> Bool {
  @first.behavior != @second.behavior
    and @first.happened_in(events, @screen, @action)
    and @second.happened_in(events, @screen, @action)
}

spec fn Way.happened_in(self, events: [Event], screen: Str, action: Str) -> Bool {
  any at in 0..events.size {
    ends_run(events, at, @recipe.actions) and match @behavior {
      :leads_to(to) => performs(events, at, screen, action) and is_on(events, at, to)
      :crashes(message) =>
        performs(events, at, screen, action) and events[at].response == :crashes(message)
      :is_offered => offers(events, at, screen, action)
      :is_missing => lacks(events, at, screen, action)
    }
  }
}

// Whether the report's errors, traps and so on include this problem.
internal spec fn Report.has_problem(self, problem: Problem) -> Bool {
  match problem {
    :error(control) => any error in @errors {
      error.screen == control.screen and error.action == control.action
    }
    :trap(screen) => @traps.has(screen)
    :stranded(screen) => @no_way_home.has(screen) and not @traps.has(screen)
    :back(link) => any stray in @stray_backs {
      stray.screen == link.from and stray.action == link.action and stray.landed_on == link.to
    }
    :dead(control) => @dead_controls.has(control)
    :varies(control) => any found in @inconsistencies {
      found.screen == control.screen and found.action == control.action
    }
  }
}

// Whether each problem is in the list that it belongs in, taking gone and unchecked together.
internal spec fn Report.is_compared_with(self, accepted: ProblemList) -> Bool {
  every problem: Problem {
    is_found = @has_problem(problem)
    is_listed = accepted.recipes.has(problem)
    is_lacking = @gone_problems.has(problem) or @unchecked_problems.has(problem)
    @new_problems.has(problem) == (is_found and not is_listed)
      and @known_problems.has(problem) == (is_found and is_listed)
      and is_lacking == (is_listed and not is_found)
  }
}

internal spec fn Report.gone_were_looked_for(self, events: [Event], accepted: ProblemList) -> Bool {
  every problem in @gone_problems {
    @is_finished
      and @untried.is_empty()
      and @unexpected_starts.is_empty()
      and accepted.recipes.get(problem) is some(recipes)
      and (every actions in recipes { was_run(events, actions) })
      and match problem {
        :trap(screen) | :stranded(screen) =>
          was_seen(events, screen) and not @no_way_home.has(screen)
        :back(link) => was_tried(events, link.from, link.action)
        :error(control) | :dead(control) | :varies(control) =>
          was_tried(events, control.screen, control.action)
      }
  }
}

// Whether the problem is saved with a recipe, if it was listed with one.
spec fn keeps_a_recipe(
  saved: Map<Problem, List<List<Text>>>,
  accepted: ProblemList,
  problem: Problem,
) -> Bool {
  if accepted.recipes.get(problem) is some(listed) and not listed.is_empty() {
    saved.get(problem) is some(kept) and not kept.is_empty()
  }
}
