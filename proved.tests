import ./explorer { Link }
import ./inner/atlas { View }

fn showing(key: Str, actions: [Text]) -> Turn {
  Turn { response: :shows(View { key, actions }), crashes_while: :moving }
}

// A search that did nothing would meet many of the claims too, so this checks that the witness sees
// real work.
test "the witness is explored, mapped and found to have a trap" {
  script = [showing("home", ["Quit"]), showing("gone", [])]
  outcome = explored(script, Choices { max_steps: 2 })
  expect outcome.report.links == [Link { from: "home", action: "Quit", to: "gone" }]
  expect outcome.events.map(event => copy event.action) == [none, "Quit"]
  expect outcome.report.traps == ["gone"]
}
