import ./explorer { Link }
import ./inner/atlas { View }

fn showing(key: Str, actions: [Text]) -> Turn {
  Turn { response: :shows(View { key, actions }), crashes_while: :moving }
}

// A search that did nothing would meet many of the claims too, so this checks that the witness sees
// real work.
test "the witness is explored, mapped and found to have a trap" {
  script = [showing("home", ["Quit"]), showing("gone", [])]
  outcome = explored(script, Choices { max_steps: 2 })
  expect outcome.report.links == [Link { from: "home", action: "Quit", to: "gone" }]
  expect outcome.events.map(event => copy event.action) == [none, "Quit"]
  expect outcome.report.traps == ["gone"]
}

test "the witness can crash as it acts, or as either part of its screen is read" {
  crash = Turn { response: :crashes("oops"), crashes_while: each(Stage.all) }
  outcome = explored([showing("home", ["Print"]), crash], Choices { max_steps: 9 })
  expect outcome.report.errors.map(error => copy error.message) == ["oops"]

  // Its script has run out by the next reset.
  expect outcome.did_reset_fail and outcome.events.size == 3
}

test "the witness can pass, with one listed problem known and another gone" {
  script = [showing("home", ["Quit"]), showing("gone", [])].repeat(4)
  accepted = ProblemList.parse("trap \"gone\"\nerror \"home\" \"Quit\"\nreset > \"Quit\"")
  report = explored(script, Choices { max_steps: 8, accepted }).report
  expect report.passes() and report.known_problems == [:trap("gone")]
  expect report.gone_problems == [:error(Control { screen: "home", action: "Quit" })]
}
