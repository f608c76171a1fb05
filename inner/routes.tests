import ./atlas { View }

// Records one run through these screens. Each offers "Next" and "Skip".
fn record_run(edit atlas: Atlas, presses: [(Str, Str)]) {
  atlas.record(:reset, View { key: "a", actions: ["Next", "Skip"] })
  for (action, key) in presses {
    here = atlas.here() else panic("nothing crashes here")
    control = atlas.screens[here].controls[action]
    atlas.record(:press(control), View { key, actions: ["Next", "Skip"] })
  }
}

fn steady_route(atlas: Atlas, from: Str, to: Str) -> List<Text>? {
  goal = atlas.find(to)
  route = try nearest(atlas, atlas.find(from), move => is_steady(atlas, move), id => id == goal)
  route.map(step => match step.move {
    :reset => Text("reset")
    :press(id) => copy atlas.controls[id].action
  })
}

fn ring() -> Atlas {
  var atlas = Atlas.new()
  record_run(edit atlas, [("Next", "b"), ("Next", "c"), ("Next", "d"), ("Next", "a")])
  record_run(edit atlas, [("Skip", "c")])
  atlas
}

test "a route is as short as the known links allow" {
  expect steady_route(ring(), "a", "a") == []
  expect steady_route(ring(), "a", "d") == ["Skip", "Next"]
}

test "a reset is taken when it's shorter or nothing else is left, and loses a tie" {
  expect steady_route(ring(), "b", "a") == ["reset"]
  expect steady_route(ring(), "nowhere", "b") == ["reset", "Next"]
  expect steady_route(ring(), "d", "a") == ["Next"]
}

test "a control that has led two ways is left out of steady routes" {
  var atlas = ring()
  record_run(edit atlas, [("Skip", "e")])
  expect steady_route(atlas, "a", "d") == ["Next", "Next", "Next"]
  expect steady_route(atlas, "a", "e") is none
}
