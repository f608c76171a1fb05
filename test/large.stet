// Explores a menu of 87,381 screens, all of which share one Help screen, and checks the map.

import explorer { Options, Program }

const screen_count = 87_381  // A full tree of nine levels, with four branches at each.
const help = -1

type Menu { stack: List<Int> = [] }

fn Menu.top(self) -> Int { @stack[@stack.size - 1] }

Menu is Program {
  fn reset(edit self) { @stack = [0] }
  fn key(self) -> Text { "{@top()}" }

  fn actions(self) -> List<Text> {
    if @top() == help { return ["Back"] }
    var actions: List<Text> = ["Help"]
    if @top() * 4 + 4 < screen_count { actions.append(["1", "2", "3", "4"]) }
    if @top() > 0 { actions.push("Back") }
    actions
  }

  fn perform(edit self, action: Str) {
    match action {
      "Back" => _ = @stack.pop()
      "Help" => @stack.push(help)
      else => @stack.push(@top() * 4 + (action.to_int() else panic("it's a branch's number")))
    }
  }
}

fn main() -> u8 {
  var menu = Menu {}
  report = explorer.explore(edit menu, Options { max_steps: 10 * screen_count })

  // There's a link each way between a screen and its parent, and between a screen and Help.
  is_whole = report.screens.size == screen_count + 1 and report.links.size == 4 * screen_count - 2
  if is_whole and report.is_clean() { return 0 }
  Console.print("{report}".first_bytes(2_000))
  1
}
