// Explores a menu of 87,381 screens, all of which share one Help screen, and checks the map. Then
// it explores it again, with a list that has a problem and a recipe for each screen. Last, it
// gives each screen a dead control.

import explorer { Options, ProblemList, Program, Report }

const screen_count = 87_381  // A full tree of nine levels, with four branches at each.
const help = -1

type Menu { has_dead_controls: Bool = false, stack: List<Int> = [] }

fn Menu.top(self) -> Int { @stack[@stack.size - 1] }

Menu is Program {
  fn reset(edit self) { @stack = [0] }
  fn key(self) -> Text { "{@top()}" }

  fn actions(self) -> List<Text> {
    if @top() == help { return ["Back"] }
    var actions: List<Text> = ["Help"]
    if @top() * 4 + 4 < screen_count { actions.append(["1", "2", "3", "4"]) }
    if @has_dead_controls { actions.push("Share") }
    if @top() > 0 { actions.push("Back") }
    actions
  }

  fn perform(edit self, action: Str) {
    match action {
      "Back" => _ = @stack.pop()
      "Share" => {}
      "Help" => @stack.push(help)
      else => @stack.push(@top() * 4 + (action.to_int() else panic("it's a branch's number")))
    }
  }
}

fn explored(list: Str) -> Report {
  var menu = Menu {}
  accepted = ProblemList.parse(list)

  // No recipe takes more than ten steps.
  max_steps = 10 * screen_count + 10 * accepted.recipes.size
  explorer.explore(edit menu, Options { max_steps, accepted })
}

fn is_mapped(report: Report) -> Bool {
  // There's a link each way between a screen and its parent, and between a screen and Help.
  is_whole = report.screens.size == screen_count + 1 and report.links.size == 4 * screen_count - 2
  is_whole and report.is_clean()
}

// A list with a problem of this kind for this action on every screen, by the shortest route.
fn everywhere(kind: Str, action: Str) -> Text {
  var routes: List<Text> = ["reset"], list = ""
  for screen in 1..screen_count {
    routes.push("{routes[(screen - 1) / 4]} > \"{(screen - 1) % 4 + 1}\"")
  }

  for screen, route in routes {
    list.add("{kind} \"{screen}\" \"{action}\"\n  {route} > \"{action}\"\n")
  }

  list
}

fn finds_dead_controls() -> Bool {
  var menu = Menu { has_dead_controls: true }
  accepted = ProblemList.parse(everywhere("dead", "Share"))
  report = explorer.explore(edit menu, Options { max_steps: 30 * screen_count, accepted })
  report.passes() and report.known_problems.size == screen_count and report.saved() == "{accepted}"
}

// With no steps to walk their routes, these recipes would hold billions of actions between them.
fn stops_early_with_dead_controls() -> Bool {
  var menu = Menu { has_dead_controls: true }
  report = explorer.explore(edit menu, Options { max_steps: 4 * screen_count })
  last = report.dead_controls.last() else return false
  not report.is_finished and report.dead_recipe(last) is some(actions) and actions.last() == "Share"
}

fn main() -> u8 {
  for (list, gone) in [(Text(""), 0), (everywhere("error", "Help"), screen_count)] {
    report = explored(list)
    if not is_mapped(report) or report.gone_problems.size != gone {
      Console.print("{report}".first_bytes(2_000))
      return 1
    }
  }

  if not finds_dead_controls() or not stops_early_with_dead_controls() {
    Console.print("the dead controls' recipes are wrong")
    return 1
  }

  0
}
