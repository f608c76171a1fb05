// How a report keeps its dead controls' recipes.

part of explorer

// The actions of the shortest real run that ended with this control, beginning straight after a
// reset. It only begins on a welcome screen if no other run pressed the control. It's none unless
// the control is one of `dead_controls`.
pub fn Report.dead_recipe(self, control: Control) -> List<Text>? {
  Span { reset_at, end } = try @dead_recipes.runs.get(control)
  copy @dead_recipes.actions[reset_at + 1..end + 1]
}

// The dead controls' recipes share one list of actions. Until their routes have been walked, each
// may be nearly as long as the search, so separate lists could fill the memory.
type DeadRecipes {
  runs: Map<Control, Span>,
  // The label of each step in the journal, or "" for a reset. It's empty if there are no runs.
  actions: List<Text>,
}
  claim every _, run in @runs { run.reset_at < run.end < @actions.size }

DeadRecipes is Equal

fn dead_recipes_of(driver: Driver) -> DeadRecipes {
  claim every id: ControlId, control in driver.atlas.controls {
    if control.presses > 0 and not control.has_had_effect {
      result.runs.has(control_of(driver.atlas, id))
    }
  }

  claim every control, run in result.runs {
    ends_run(driver.events, run.end, result.actions[run.reset_at + 1..run.end + 1])
      and stays_after(driver.events, run.end, control)
  }

  atlas = driver.atlas
  shortest = directions.shortest_runs(atlas)
  if shortest.is_empty() { return DeadRecipes { runs: Map(), actions: [] } }

  actions = atlas.journal.map(step => match step.move {
    :reset => Text("")
    :press(id) => copy atlas.controls[id].action
  })

  var runs = Map<Control, Span>()
  for id, run in shortest {
    invariant every done, _ in shortest { _rest.has(done) or runs.has(control_of(atlas, done)) }
    invariant every control, kept in runs {
      kept.reset_at < kept.end < actions.size
        and ends_run(driver.events, kept.end, actions[kept.reset_at + 1..kept.end + 1])
        and stays_after(driver.events, kept.end, control)
    }

    prove run.leads_to(atlas, id)
    prove ends_run(driver.events, run.end, actions[run.reset_at + 1..run.end + 1])
    prove stays_after(driver.events, run.end, control_of(atlas, id))
    runs[control_of(atlas, id)] = run
  }

  DeadRecipes { runs, actions }
}
