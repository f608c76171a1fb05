// Reading lists of problems, and writing them out again.

import ../explorer { BadLine, Control, Problem, ProblemList }

test "comments, blank lines, white space and a repeated problem are ignored" {
  line = `dead "feed" "Tab #1"`
  text = "{each("", "\u{feff}")}# Accepted\r\n\r\n{line}\r\n \t{line}\u{a0} \r\n  # Done\r\n"
  list = ProblemList.parse(text)
  expect list.recipes.keys() == [:dead(Control { screen: "feed", action: "Tab #1" })]
  expect "{list}" == "{line}\n"
}

test "empty text is an empty list" { expect "{ProblemList.parse("")}" == "" }

test "a bare reset is a recipe with no actions" {
  [recipe] = ProblemList.parse("trap \"a\"\nreset").recipes[:trap("a")] else panic("just one")
  expect recipe == []
}

test "anything else is refused, with the first bad line's number" {
  line = each(`dead "feed"`, `trap "a" "b"`, `trap a`, `trap "a`, `start "home"`, `reset > "Pay"`)
  expect ProblemList.parse("# Accepted\n{line}\nworse\n") fails BadLine { number: 2 }
}

test "a problem or a recipe that's nearly right is refused too" {
  problems: List<Str> = [
    "trap",
    `trap"a"`,
    `trap  "a"`,
    `Trap "a"`,
    `trap "a" # old`,
    `dead "a""b"`,
  ]
  recipes: List<Str> = [
    "reset >",
    "resets",
    `reset "Go"`,
    `> "Go"`,
    "reset (seen, but not reproduced)",
  ]
  for line in problems + recipes {
    expect ProblemList.parse("trap \"a\"\n\n{line}") fails BadLine { number: 3 }
  }
}

test "problems are sorted by kind and by their names' bytes, and keep all their recipes" {
  list = ProblemList.parse("""
    varies "a" "b"
    reset > "z"
    dead "a b" "a"
    dead "a" "z"
    back "a" "b" "d"
    back "a" "b" "c"
    stranded "é"
    stranded "a"
    stranded "Z"
    stranded "\\n"
    trap "z"
    error "z" "z"
    varies "a" "b"
    reset > "a" > "b"
    reset > "z"
    """)
  expect "{list}" == """
    error "z" "z"
    trap "z"
    stranded "\\n"
    stranded "Z"
    stranded "a"
    stranded "é"
    back "a" "b" "c"
    back "a" "b" "d"
    dead "a" "z"
    dead "a b" "a"
    varies "a" "b"
      reset > "z"
      reset > "a" > "b"

    """
}
