// Small helpers that several files of tests share.

import ../explorer { Options, Recipe, Report, explore }
import ./machines { machine }

// Explores a program that's written as `machine` reads it.
pub fn explored(lines: [Str], options: Options = Options { max_steps: 10_000 }) -> Report {
  var program = machine(lines)
  explore(edit program, options)
}

// A key's page is the part before any /.
pub fn page_of(screen: Str) -> Text { screen.cut('/').0 }

pub fn is_home(screen: Str) -> Bool { screen == "home" }

pub fn reproduced(take actions: List<Text>) -> Recipe { Recipe { actions, is_reproduced: true } }

// The report's problems, each after the name of the list that it's in.
pub fn verdicts(report: Report) -> List<Text> {
  report.new_problems.map(problem => "new {problem}")
    + report.known_problems.map(problem => "known {problem}")
    + report.gone_problems.map(problem => "gone {problem}")
    + report.unchecked_problems.map(problem => "unchecked {problem}")
}
