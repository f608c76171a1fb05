import sim
import tasks
import ../explorer { Crash, Error, Options, Program, Recipe, ResetFailed, explore }
import ./machines { machine, steps_to_search }

const plenty = 100_000

test "an error comes with the shortest known way to it, and not the way that it was found" {
  var menu = machine(["home: Files > files, Help > help", "files: Close > home", "help: Print > !"])
  expect explore(edit menu, Options { max_steps: plenty }).errors == [
    Error {
      screen: "help",
      action: "Print",
      message: "Print broke",
      recipe: Recipe { actions: ["Help", "Print"], is_reproduced: true },
    },
  ]
}

test "an error that depends on an earlier action keeps that action" {
  var printer = machine([
    "home: Paper > paper, Print > home",
    "paper: A3 > home#a3",
    "home#a3: Paper > paper, Print > !",
  ])
  report = explore(edit printer, Options { max_steps: plenty })
  expect report.errors.map(error => copy error.recipe)
    == [Recipe { actions: ["Paper", "A3", "Print"], is_reproduced: true }]
}

test "an error is reported even if there are no steps left to replay it" {
  var menu = machine(["home: Print > !"])
  report = explore(edit menu, Options { max_steps: 2 })
  expect report.errors[0].recipe == Recipe { actions: ["Print"], is_reproduced: false }
}

// Its one action crashes on the calls that are listed, with a new message each time.
type Flaky { bad_calls: List<Int>, calls: Int = 0 }

Flaky is Program {
  fn reset(edit self) {}
  fn key(self) -> Text { "home" }
  fn actions(self) -> List<Text> { ["Sync"] }

  fn perform(edit self, _action: Str) fails Crash {
    @calls += 1
    if @bad_calls.has(@calls) { fail Crash { message: "request {@calls} was lost" } }
  }
}

test "an error that doesn't come back twice in a row isn't called reproduced" {
  var program = Flaky { bad_calls: each([1].list(), [1, 2].list(), [1, 3].list()) }
  [error] = explore(edit program, Options { max_steps: plenty }).errors else panic("one error")
  expect error.message == "request 1 was lost" and not error.recipe.is_reproduced
}

test "an error whose message changes is still one error" {
  var program = Flaky { bad_calls: [1, 2, 3] }
  [error] = explore(edit program, Options { max_steps: plenty }).errors else panic("one error")
  expect error.message == "request 3 was lost" and error.recipe.is_reproduced
}

type Pager { page: Int = 0 }

fn title(page: Int) -> Text { ["first", "second"][page] }

Pager is Program {
  fn reset(edit self) { @page = 0 }
  fn actions(self) -> List<Text> { ["Next"] }
  fn perform(edit self, _action: Str) { @page += 1 }

  fn key(self) -> Text fails Crash {
    page = @page
    tasks.isolated(() => title(page)) catch stop { fail Crash { message: "{stop}" } }
  }
}

test "a screen that panics as it's read counts against the action that led to it" {
  sim.allow_panics(3)
  var pager = Pager {}
  [error] = explore(edit pager, Options { max_steps: plenty }).errors else panic("one error")
  expect error.screen == "second"
  expect error.recipe == Recipe { actions: ["Next", "Next"], is_reproduced: true }
}

// A row of rooms. The last one's Exit crashes if the alarm was set in the second, which no key
// shows.
type Museum {
  rooms: Int,
  room: Int = 0,
  is_alarmed: Bool = false,
  resets: Int = 0,
  bad_reset: Int? = none,
}

Museum is Program {
  fn reset(edit self) fails Crash {
    @resets += 1
    if @resets == @bad_reset { fail Crash { message: "closed" } }
    @room = 0
    @is_alarmed = false
  }

  fn key(self) -> Text { "room {@room}" }

  fn actions(self) -> List<Text> {
    if @room == 0 { return ["Next"] }
    if @room == 1 { return ["Alarm", "Look", "Next", "Lift"] }
    if @room == @rooms - 1 { ["Look", "Exit"] } else { ["Look", "Lift", "Next"] }
  }

  fn perform(edit self, action: Str) fails Crash {
    match action {
      "Alarm" => @is_alarmed = true
      "Next" => @room += 1
      "Lift" => @room = 1
      "Exit" => if @is_alarmed { fail Crash { message: "locked in" } }
      else => {}
    }
  }
}

test "the detours around an action that matters are cut out" {
  var museum = Museum { rooms: each(3, 5, 12) }
  [error] = explore(edit museum, Options { max_steps: plenty }).errors else panic("one error")
  expect error.recipe.actions.join(" ") == "Next Alarm {"Next ".repeat(museum.rooms - 2)}Exit"
  expect error.recipe.is_reproduced
}

test "running out of steps while a recipe is shortened doesn't make the search unfinished" {
  var museum = Museum { rooms: 5 }
  needed = steps_to_search(museum, Options { max_steps: plenty })
  report = explore(edit museum, Options { max_steps: needed - 1 })
  expect report.is_finished and report.steps == needed - 1
}

test "an action that's only come across while a recipe is shortened still has to be tried" {
  var maze = machine([
    "x#0: a > x#1, c > y",
    "x#1: c > x#4, a > x#2",
    "x#2: b > y",
    "x#3: a > x#0",
    "x#4: a > x#3, c > x#2",
    "y: b > x#0, a > x#3",
  ])
  report = explore(edit maze, Options { max_steps: each(0..=100) })
  expect report.untried == [] or not report.is_finished
}

test "a reset that crashes is never passed over, even while a recipe is shortened" {
  var sound = Museum { rooms: 5 }
  _ = explore(edit sound, Options { max_steps: plenty })
  var museum = Museum { rooms: 5, bad_reset: each(1..=sound.resets) }
  expect explore(edit museum, Options { max_steps: plenty }) fails ResetFailed {
    message: "closed",
    ..,
  }
}
