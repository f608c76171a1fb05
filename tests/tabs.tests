// Programs with a stack of screens, whose pages have several screens each.

import ../explorer { Options, ProblemList, Report, explore }
import ./accepted { verdicts }
import ./machines { Machine, machine }

fn is_home(screen: Str) -> Bool { screen == "home" }
fn page_of(screen: Str) -> Text { screen.cut('/').0 }

fn explored(take program: Machine, list: Str = "", max_steps: Size = 1_000) -> Report {
  explore(edit program, Options { max_steps, is_home, page_of, accepted: ProblemList.parse(list) })
}

test "a wrong Back on a page's second screen is caught" {
  program = machine([
    "home: Help > help/1, Files > files",
    "files: Help > help/1, Back > home",
    "help/1: More > help/2",
    "help/2: Less > help/1, Back > home",
  ])
  expect "{explored(program)}".cut_text("\n\n").1 == """
    Back actions that go astray
      "Back" on "help/2" led to "home", and not to "files"
        reset > "Files" > "Help" > "More" > "Back"
    """
  listed = `back "help/2" "Back" "home"`
  expect verdicts(explored(program, listed)) == ["known {listed}"]
}

test "a right one isn't blamed" {
  program = machine([
    "home: Help + help/1, Files + files",
    "files: Help + help/1, Back",
    "help/1: More > help/2",
    "help/2: Less > help/1, Back",
  ])
  expect explored(program).is_clean()
}
