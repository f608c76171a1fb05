fn Atlas.control(self, key: Str, action: Str) -> ControlId {
  screen = @find(key) else panic("no such screen")
  @screens[screen].controls[action]
}

fn at_home() -> Atlas {
  var atlas = Atlas.new()
  atlas.record(:reset, View { key: "home", actions: ["Open", "Quit"] })
  atlas
}

test "a screen that's seen again is the same screen, whatever order its actions come in" {
  var atlas = at_home()
  atlas.record(:reset, View { key: "home", actions: ["Quit", "Open", "Quit"] })
  expect atlas.screens.size == 1 and atlas.starts.size == 1 and atlas.controls.size == 2
  expect atlas.controls.all(control => control.first_missing_at is none)
}

test "a control remembers each different outcome once" {
  var atlas = at_home()
  open = atlas.control("home", "Open")
  for _ in 0..2 {
    atlas.record(:press(open), View { key: "home", actions: ["Open", "Quit"] })
  }

  atlas.record(:press(open), none)
  expect atlas.controls[open].outcomes == [atlas.find("home"), none]
  expect atlas.controls[open].presses == 3
  expect atlas.here() is none and not atlas.is_offered(open)
}

test "an action that comes or goes is noticed" {
  var atlas = at_home()
  atlas.record(:reset, View { key: "home", actions: ["Open", "Undo"] })
  expect atlas.controls.map(control => control.first_missing_at) == [none, 1, 0]
  expect atlas.is_offered(atlas.control("home", "Undo"))
  expect not atlas.is_offered(atlas.control("home", "Quit"))
}

test "a run starts at its own reset" {
  var atlas = at_home()
  open = atlas.control("home", "Open")
  atlas.record(:press(open), none)
  atlas.record(:reset, View { key: "home", actions: ["Open", "Quit"] })
  atlas.record(:press(open), View { key: "file", actions: [] })
  expect atlas.run_up_to(1) == atlas.journal[..2]
  expect atlas.run_up_to(2) == atlas.journal[2..3]
  expect atlas.run_up_to(3) == atlas.journal[2..]
}
