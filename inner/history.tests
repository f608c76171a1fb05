import ../tests/helpers { page_of }
import ./atlas { View }

// Follows a route such as "home a <home". Each word is a screen, which is reached by a reset if
// it's the first or follows a |, by Back if it follows a <, and otherwise by another action.
// Returns what each Back that went astray should have done.
fn strays_on(route: Str) -> List<Text> {
  options = Options { max_steps: 0, page_of }
  var atlas = Atlas.new(), history = History.new()
  for word in "|{route}".words() {
    view = View { key: word.trim_prefix("|").trim_prefix("<"), actions: ["Back", "Open"] }
    if word.starts_with("|") {
      atlas.record(:reset, view)
    } else {
      here = atlas.here() else panic("nothing crashes here")
      action = if word.starts_with("<") { "Back" } else { "Open" }
      atlas.record(:press(atlas.screens[here].controls[action]), view)
    }

    history.update(atlas, options)
  }

  history.strays.map((at, expected) => {
    from = atlas.journal[at - 1].to else panic("nothing crashes here")
    "{atlas.screens[from].key} to {atlas.screens[expected].key}"
  })
}

test "each Back in a row undoes one more step" {
  expect strays_on("home a b c <b <a <home") == []
  expect strays_on("home a b c <b <home") == ["b to a"]
  expect strays_on("home a b <a <b") == ["a to home"]
  expect strays_on("home a b <a <c") == ["a to home"]
}

test "Back isn't judged on the starting page, however the way came to it" {
  expect strays_on("home <quit?") == []
  expect strays_on("home a home <quit?") == []
  expect strays_on("home <quit? home <elsewhere") == []
  expect strays_on("home <quit? home/muted <elsewhere") == []
}

test "Back isn't judged on a page that an earlier Back landed on from nowhere" {
  expect strays_on("home a <lost <b") == ["a to home"]
  expect strays_on("home a <lost b lost <c") == ["a to home"]
}

test "a Back that skips a screen keeps the way to where it landed" {
  expect strays_on("home a b c <a <home") == ["c to b"]
  expect strays_on("home a b c <a <b") == ["c to b", "a to home"]
}

test "a reset forgets the way" { expect strays_on("home a b |home b <a") == ["b to home"] }

test "a move within a page isn't a step of the way" {
  expect strays_on("home a/1 a/2 a/3 <home") == []
  expect strays_on("home a/1 a/2 <b") == ["a/2 to home"]
  expect strays_on("home a/1 a/2 b <home") == ["b to a/2"]
}
