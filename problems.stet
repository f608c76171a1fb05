// Lists of problems, and the text that they're saved as.

part of explorer

// What tells one problem from another. Messages and recipes don't.
pub type Problem =
  | error(Control)
  | trap(Text)
  // Any other screen with no known way home.
  | stranded(Text)
  // A Back that went astray, and where it landed.
  | back(Link)
  | dead(Control)
  // An inconsistency.
  | varies(Control)

// A problem prints as its saved line.
Problem is Shown {
  fn text(self) -> Text {
    (_, kind, names) = @sort_key()
    "{kind} {names.map(name => quote(name)).join(" ")}"
  }
}

// Its kind's place in the saved order, its kind, and its names.
fn Problem.sort_key(self) -> (Int, Text, List<Text>) {
  match self {
    :error(control) => (0, "error", [control.screen, control.action])
    :trap(screen) => (1, "trap", [screen])
    :stranded(screen) => (2, "stranded", [screen])
    :back(link) => (3, "back", [link.from, link.action, link.to])
    :dead(control) => (4, "dead", [control.screen, control.action])
    :varies(control) => (5, "varies", [control.screen, control.action])
  }
}

fn in_saved_order(problems: [Problem]) -> List<Problem> {
  claim every problem: Problem { result.has(problem) == problems.has(problem) }

  problems.sorted_by(problem => problem.sort_key())
}

pub type ProblemList {
  // Each problem in saved order, with the actions of each of its recipes.
  pub readonly recipes: Map<Problem, List<List<Text>>>,
}

pub fn ProblemList.empty() -> ProblemList { ProblemList { recipes: Map() } }

// Puts the problems in saved order, and drops any recipe that one of them has twice.
fn ProblemList.of(recipes: Map<Problem, List<List<Text>>>) -> ProblemList {
  claim every problem, given in recipes {
    result.recipes.get(problem) is some(kept) and kept.is_empty() == given.is_empty()
  }

  var ordered = Map<Problem, List<List<Text>>>()
  for problem in in_saved_order(recipes.keys()) {
    invariant every done, kept in ordered {
      recipes.get(done) is some(given) and kept.is_empty() == given.is_empty()
    }

    ordered[problem] = Set.of(recipes[problem]).keys()
  }

  ProblemList { recipes: ordered }
}

// A list prints as the text that `parse` reads.
ProblemList is Shown {
  fn text(self) -> Text {
    var text = ""
    for problem, recipes in @recipes {
      text.add("{problem}\n")
      for actions in recipes { text.add("  {describe_actions(actions)}\n") }
    }

    text
  }
}

// The first line of a list that couldn't be read, counting from 1.
pub data BadLine { number: Size }

BadLine is Shown {
  fn text(self) -> Text { "line {@number} is neither a problem nor a recipe under one" }
}

// Reads saved text, with its problems in any order. It ignores white space around a line, blank
// lines, and lines that begin with #.
pub fn ProblemList.parse(text: Str) -> ProblemList fails BadLine {
  var recipes = Map<Problem, List<List<Text>>>(), latest: Problem? = none
  for index, padded in text.lines() {
    line = unicode.trim(padded)
    if line.is_empty() or line.starts_with("#") { continue }
    if parse_problem(line) is some(problem) {
      _ = recipes.get_or_insert(problem, [])
      latest = problem
    } else if latest is some(problem) and parse_recipe(line) is some(actions) {
      recipes[problem].push(actions)
    } else {
      fail BadLine { number: index + 1 }
    }
  }

  ProblemList.of(recipes)
}

fn parse_problem(line: Str) -> Problem? {
  kind = line.cut(' ').0
  names = try parse_names(line[kind.size..], " ")
  match (kind, names) {
    ("error", [screen, action]) => :error(Control { screen, action })
    ("trap", [screen]) => :trap(screen)
    ("stranded", [screen]) => :stranded(screen)
    ("back", [from, action, to]) => :back(Link { from, action, to })
    ("dead", [screen, action]) => :dead(Control { screen, action })
    ("varies", [screen, action]) => :varies(Control { screen, action })
    else => none
  }
}

fn parse_recipe(line: Str) -> List<Text>? { parse_names(try line.strip_prefix("reset"), " > ") }

// Reads quoted names to the end of the text, with the separator before each.
fn parse_names(text: Str, separator: Str) -> List<Text>? {
  var names = List<Text>(), rest = text
  while not rest.is_empty() {
    (name, after) = try read_quoted(try rest.strip_prefix(separator))
    names.push(name)
    rest = after
  }

  names
}
