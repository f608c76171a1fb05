import ../tests/machines { Press, machine }

fn Driver.control(self, key: Str, action: Str) -> ControlId {
  screen = @atlas.find(key) else panic("no such screen")
  @atlas.screens[screen].controls[action]
}

fn is_erase(_screen: Str, action: Str) -> Bool { action == "Erase" }

test "a control is refused once its screen has stopped offering it" {
  var program = machine(["home: Send > home#sent", "home#sent:"])
  var driver = Driver.new(Options { max_steps: 9 })
  driver.reset(edit program)
  send = driver.control("home", "Send")
  expect driver.press(edit program, send)
  expect not driver.press(edit program, send)
  expect program.runs == [[Press { from: "home", action: "Send", to: "home" }]]
}

test "a control is refused on another screen that has the same label" {
  var program = machine(["first: Next > second", "second: Next > first"])
  var driver = Driver.new(Options { max_steps: 9 })
  driver.reset(edit program)
  next = driver.control("first", "Next")
  expect driver.press(edit program, next)
  expect not driver.press(edit program, next)
}

test "a forbidden control is refused" {
  var program = machine(["home: Erase > home"])
  var driver = Driver.new(Options { max_steps: 9, is_forbidden: is_erase })
  driver.reset(edit program)
  expect not driver.press(edit program, driver.control("home", "Erase"))
  expect program.steps() == 1
}

test "after a crash, nothing is pressed until a reset" {
  var program = machine(["home: Open > !"])
  var driver = Driver.new(Options { max_steps: 9 })
  driver.reset(edit program)
  open = driver.control("home", "Open")
  expect driver.press(edit program, open)
  expect not driver.press(edit program, open)
  driver.reset(edit program)
  expect driver.press(edit program, open)
}

test "resets and presses both use up steps" {
  var program = machine(["home: Wait > home"])
  var driver = Driver.new(Options { max_steps: 2 })
  driver.reset(edit program)
  wait = driver.control("home", "Wait")
  expect driver.press(edit program, wait)
  expect driver.press(edit program, wait) fails :out_of_steps
  expect driver.reset(edit program) fails :out_of_steps
  expect program.steps() == 2
}
