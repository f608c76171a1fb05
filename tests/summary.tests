import ../explorer { Options, Report, explore }
import ./machines { Button, Machine, State, machine }

fn explored(lines: [Str], max_steps: Size = 10_000) -> Report {
  var program = machine(lines)
  explore(edit program, Options { max_steps })
}

const sound_menu: List<Str> = ["home: Help > help", "help: Back > home"]

test "a sound program is clean" {
  report = explored(sound_menu)
  expect report.is_clean()
  expect "{report}" == "Mapped 2 screens and 2 links in 3 steps.\nNothing was found wrong."
}

test "a search that was cut short is never clean" {
  expect not explored(sound_menu, each(0..3)).is_clean()
}

test "any one kind of problem makes a report unclean" {
  lines = each(
    ["home: Print > !"].list(),
    ["home: Share > home"].list(),
    ["home: Quit > gone", "gone:"].list(),
    ["a: Next > b", "b: Next > c", "c: Back > a"].list(),
    ["a: Type > a#typed", "a#typed: Undo > a"].list(),
  )
  expect not explored(lines).is_clean()
}

test "the text says what was left undone" {
  expect "{explored(["home: Print > !, Help > help", "help: Back > home"], 2)}" == """
    Mapped 1 screen and 0 links in 2 steps, but had to stop before the end.

    Errors
      "Print" on "home": "Print broke"
        reset > "Print" (seen, but not reproduced)

    Not tried
      "Help" on "home"
    """
}

test "the text says which steps an action is offered after, and which it's missing after" {
  report = explored(["page: Type > page#typed", "page#typed: Undo > page"])
  expect "{report}".cut_text("two ways\n").1 == """
      "Type" on "page"
        is offered: reset
        is missing: reset > "Type"
      "Undo" on "page"
        is offered: reset > "Type"
        is missing: reset
    """
}

test "the text lists a screen with no known way home that isn't a trap" {
  report = explored(["home: Next > more", "more: Next > home"], 2)
  expect "{report}".contains("Other screens with no known way home\n  \"more\"\n")
}

test "a key or a label can't start a line or move the cursor" {
  var program =
    Machine.new([State { key: "a\nb", buttons: [Button { label: "\u{1b}[2J", to: 0 }] }])
  report = explore(edit program, Options { max_steps: 9 })
  expect "{report}".lines().last_items(2) == [`  "\u001b[2J" on "a\nb"`, `    reset > "\u001b[2J"`]
}

test "nor can a control character beyond ASCII, or a mark that reverses the text" {
  key = "a\u{85}b\u{9b}2J\u{202e}"
  var program = Machine.new([State { key, buttons: [Button { label: "Go", to: 0 }] }])
  report = explore(edit program, Options { max_steps: 9 })
  expect "{report}".lines().last_items(2)
    == [`  "Go" on "a\u{85}b\u{9b}2J\u{202e}"`, `    reset > "Go"`]
}
