// What a welcome screen changes. That's the screen that the first reset led to, if the later ones
// have all led elsewhere. No other module asks which screen it is.
//
// - Only more resets can show that there is one: `is_known`, `is_untested` and `is_in_doubt`.
// - No route starts there: `usual_starts`, `has_outdated` and `cuts_off`.
// - The first run can't be repeated, so it's a last resort for a recipe: `began_run`,
//   `is_before_second_start`, `best_sighting` and `repeats_of`.

import ../explorer { Options }
import ./atlas { At, Atlas, ScreenId, Step }
import ./driver { Driver }
import ./findings { Finding, was_shown }
import ./history { History }
import ./routes { LinkKind, ResetRoutes }

// How many resets in a row have to miss the first one's screen before it's given up on.
const resets_to_confirm = 10

fn welcome_screen(atlas: Atlas) -> ScreenId? {
  if atlas.starts.size > 1 and not atlas.has_first_start_recurred { atlas.starts[0] } else { none }
}

pub fn is_known(atlas: Atlas) -> Bool { welcome_screen(atlas) is not none }

// Whether there's been only one reset, so that the current run may have begun on a welcome screen.
pub fn is_untested(atlas: Atlas) -> Bool { atlas.resets == 1 }

// Whether what seems to be a welcome screen may only be one of several starts.
pub fn is_in_doubt(atlas: Atlas) -> Bool { is_known(atlas) and atlas.resets <= resets_to_confirm }

// The screens that the next reset can be expected to lead to.
pub fn usual_starts(atlas: Atlas) -> [ScreenId] {
  if is_known(atlas) { atlas.starts[1..] } else { atlas.starts[..] }
}

// Whether a route from a reset starts on what has since turned out to be a welcome screen. Any that
// were planned with it are out of date too, and the search has a new start to explore first.
pub fn has_outdated(atlas: Atlas, route: [Step]) -> Bool { route[0].to == welcome_screen(atlas) }

// Whether only a welcome screen is known to lead to this one.
pub fn cuts_off(atlas: Atlas, screen: ScreenId) -> Bool {
  is_known(atlas) and routes.nearest(atlas, none, _ => true, id => id == screen) is none
}

// Whether the step at `at` is in a run that began on a welcome screen.
pub fn began_run(atlas: Atlas, at: At) -> Bool {
  is_known(atlas) and is_before_second_start(atlas, at)
}

// Whether resets have led to several screens, but had only led to one by the step at `at`. That
// holds whether or not the first is a welcome screen.
pub fn is_before_second_start(atlas: Atlas, at: At) -> Bool {
  atlas.starts.get(1) is some(second) and at < atlas.links[Step { move: :reset, to: second }]
}

// Where the run ends that best shows a finding. That's its own, unless it began on a welcome
// screen. Then it's the latest that showed the same.
pub fn best_sighting(driver: Driver, history: History, finding: Finding) -> At {
  claim if was_shown(driver, finding.symptom, finding.seen_at) {
    was_shown(driver, finding.symptom, result)
  }

  atlas = driver.atlas
  if not began_run(atlas, finding.seen_at) { return finding.seen_at }
  latest: At? = match finding.symptom {
    :outcome(step) => atlas.journal.find_last_where(each => each == step)
    :stray(step) => history.strays.keys().last_where(at => atlas.journal[at] == step)
    :arrival(step) => atlas.journal.find_last_where(each => each.to == step.to)
    :offered(control) => atlas.controls[control].last_offered_at
    :missing(control) => atlas.controls[control].last_missing_at
  }

  latest else panic("it has been seen at least once")
}

// The routes that might repeat the run that ended at `at`. That's just itself, unless it began
// on a welcome screen. Then they join it from a usual start, as early as they can.
pub fn repeats_of(atlas: Atlas, options: Options, at: At) -> List<List<Step>> {
  run = atlas.run_up_to(at)
  if not began_run(atlas, at) { return [copy run] }

  // The map's ways back to the welcome screen may have been for that run alone.
  last_welcome = run.find_last_where(step => step.to == run[0].to) else panic("it began there")

  // Any link that was seen keeps more of the run's hidden state, and onward ones are surer to work.
  var repeats = List<List<Step>>()
  for kind in [LinkKind.seen, LinkKind.onward] {
    from_reset = ResetRoutes.new(atlas, options, kind)
    for rest in [run[last_welcome + 1..], run] {
      if join(from_reset, rest) is some(route) { repeats.push_unique(route) }
    }
  }

  repeats
}

// A route from a reset, and then the last of these steps, as many as stay on screens that have one.
fn join(from_reset: ResetRoutes, steps: [Step]) -> List<Step>? {
  last_lost = steps.find_last_where(step => step.to is some(to) and not from_reset.has(to))
  kept = if last_lost is some(lost) { steps[lost + 1..] } else { steps }
  from_reset.route_to(try (try kept.first()).to) + kept[1..]
}
