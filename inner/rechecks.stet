// Tries a Back again, in a fresh run, if the way that the search came may have hidden its fault.
//
// The history accepts any screen from which Back's page was entered on the way there. So a Back
// that always goes home passes after Files opens Help, if that run had also opened Help from home.
// And if it's on Help's second screen, the search may only ever have come to it from home.

import graph { Graph }
import ../explorer { Program }
import ./agenda { Recheck }
import ./atlas { Atlas, ControlId, ScreenId, Step }
import ./driver { Halt }
import ./history { Page }
import ./restarts { Tries }
import ./routes { ResetRoutes }
import ./walker { Walker }
import ./welcome

// Adds a recheck for each Back that has always led to one page, if another page can open its own.
pub fn add_fixed_backs(edit walker: Walker) {
  openers = openers_of_pages(walker)
  for index in 0..walker.driver.atlas.controls.size {
    back = ControlId(index)
    landing = fixed_landing(walker, back) else continue
    page = walker.history.page(walker.driver.atlas.controls[back].screen)
    if openers[page].any(opener => opener != landing) {
      walker.agenda.request_recheck(:fixed(back))
    }
  }
}

// The one page that a Back has always led to, if it could be blamed for that and hasn't been.
fn fixed_landing(walker: Walker, back: ControlId) -> Page? {
  atlas = walker.driver.atlas
  history = walker.history
  control = atlas.controls[back]
  first = try try control.outcomes.first()
  stray = walker.findings.get(:stray(Step { move: :press(back), to: first }))
  is_suspect = walker.driver.options.goes_back(atlas, back)
    and not history.is_start_page(control.screen)
    and not history.is_same_page(control.screen, first)
    and control.outcomes.all(outcome => outcome is some(to) and history.is_same_page(to, first))
    and stray?.is_reproduced != true
  if is_suspect { history.page(first) } else { none }
}

// For each page, those that can be the first to open it in a run without Backs. That leaves out its
// own submenus, which would each take a long search to rule out.
fn openers_of_pages(walker: Walker) -> List<List<Page>> {
  history = walker.history
  var openings = List<(Int, Int)>()
  for hop in onward_hops(walker) {
    openings.push((history.page(hop.from), history.page(hop.to)))
  }

  // One more node stands for a reset.
  reset = history.page_count()
  starts =
    welcome.usual_starts(walker.driver.atlas).map(start => (Int(reset), Int(history.page(start))))
  pages = Graph.from_edges(reset + 1, openings + starts) else panic("each page has a number")
  dominators = pages.dominators(reset)
  var openers = List.filled(reset, List<Page>())
  for (from, to) in openings {
    if not dominators.dominates(to, from) { openers[to].push(from) }
  }

  openers
}

// Rechecks Backs until one finds something, and returns false if none was waiting.
pub fn run_some<P: Program>(edit walker: Walker, edit program: P) -> Bool fails Halt {
  claim if old walker.is_in_step(program) { walker.is_in_step(program) }
  claim if fails halt { walker.driver.has_cause_for(halt) } else { Walker.make never failed }
  claim if succeeds and not result {
    not walker.agenda.has_rechecks()
      and if old walker.agenda.has_none_to_chase() { walker.agenda.has_none_to_chase() }
  }

  if not walker.agenda.has_rechecks() { return false }
  var approaches = Approaches.new(walker)
  found_before = walker.findings.all.size
  while walker.agenda.next_recheck() is some(recheck) {
    // Any start will do, so long as the route's actions lead through the same pages from there.
    var tries = Tries.new(:whichever, walker.driver.options.max_retries)
    while approaches.route_for(walker, recheck) is some(route)
        and tries.next(edit walker, edit program) {
      has_arrived =
        restarts.carry_on(edit walker, edit program, route) and has_come_by(walker, route)

      // It has to wait until the search has explored from the new start.
      if welcome.has_outdated(walker.driver.atlas, route) {
        walker.agenda.put_back(recheck)
        return true
      }

      walker.agenda.note_tried(recheck)
      if has_arrived {
        _ = walker.make(edit program, :press(recheck.back()))
        break
      }

      // Either the reset led somewhere else, or a link wasn't steady after all.
      if walker.findings.all.size > found_before { approaches = Approaches.new(walker) }
    }

    if walker.findings.all.size > found_before { break }
  }

  true
}

// Whether the current run has come to the same screen as this route, through the same pages.
fn has_come_by(walker: Walker, route: [Step]) -> Bool {
  atlas = walker.driver.atlas
  atlas.here() == route[route.size - 1].to
    and pages_of(walker, atlas.run_up_to(atlas.now())) == pages_of(walker, route)
}

fn pages_of(walker: Walker, steps: [Step]) -> List<Page> {
  steps.filter_map(step => walker.history.page(try step.to))
}

// A link, with the screens at both of its ends.
data Hop { from: ScreenId, to: ScreenId, step: Step }

fn onward_hops(walker: Walker) -> List<Hop> {
  atlas = walker.driver.atlas
  atlas.links.filter_map((step, _) => {
    :press(id) = step.move else return none
    if not routes.is_onward(atlas, walker.driver.options, step.move) { return none }
    Hop { from: atlas.controls[id].screen, to: try step.to, step }
  })
}

// The routes from a reset that use only steady links, and no Back.
type Approaches {
  shortest: ResetRoutes,
  // The fewest steps that it takes to get to each page.
  steps_to_page: Map<Page, Size>,
  hops_into: Map<ScreenId, List<Hop>>,
}

fn Approaches.new(walker: Walker) -> Approaches {
  atlas = walker.driver.atlas
  shortest = ResetRoutes.new(atlas, walker.driver.options, :onward)
  var steps_to_page = Map<Page, Size>(), hops_into = Map<ScreenId, List<Hop>>()
  for hop in onward_hops(walker) {
    steps = (shortest.steps_to(hop.from) else continue) + 1
    edit fewest = steps_to_page.get_or_insert(walker.history.page(hop.to), steps)
    fewest = min(fewest, steps)
    hops_into.get_or_insert(hop.to, []).push(hop)
  }

  Approaches { shortest, steps_to_page, hops_into }
}

// The route to take before a Back is pressed again. There's none if its page can't be opened in
// that way, as when the link comes up from a submenu.
fn Approaches.route_for(self, walker: Walker, recheck: Recheck) -> List<Step>? {
  atlas = walker.driver.atlas
  screen = atlas.controls[recheck.back()].screen
  page = walker.history.page(screen)
  match recheck {
    // A run that enters the page only once leaves just one right answer.
    :excused(entry, _) => {
      opener = atlas.controls[entry.control()].screen
      (try @route_to(walker, opener, page, _ => false)) + [entry]
    }
    :fixed(back) => {
      landing = try fixed_landing(walker, back)
      @route_to(walker, screen, page, opener => opener != landing)
    }
  }
}

// Returns a route to `goal` that only enters `page` from pages that `may_open` accepts. It searches
// backward, until it comes to a screen whose shortest route is too short to have been on that page.
fn Approaches.route_to(
  self,
  walker: Walker,
  goal: ScreenId,
  page: Page,
  may_open: fn(Page) -> Bool,
) -> List<Step>? {
  history = walker.history
  steps_to_page = try @steps_to_page.get(page)
  var onward = Map<ScreenId, Hop>(), waiting = Deque<ScreenId>()
  waiting.push_back(goal)
  while waiting.pop_front() is some(screen) {
    if history.page(screen) != page and (try @shortest.steps_to(screen)) <= steps_to_page {
      return @shortest.route_to(screen) + steps_from(screen, onward)
    }

    for hop in @hops_into.get(screen) else continue {
      if hop.from == goal or onward.has(hop.from) { continue }
      if history.page(screen) == page and not may_open(history.page(hop.from)) { continue }
      onward[hop.from] = hop
      waiting.push_back(hop.from)
    }
  }

  none
}

fn steps_from(start: ScreenId, onward: Map<ScreenId, Hop>) -> List<Step> {
  var steps = List<Step>(), screen = start
  while onward.get(screen) is some(hop) {
    steps.push(hop.step)
    screen = hop.to
  }

  steps
}
