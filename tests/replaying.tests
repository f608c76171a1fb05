// Replaying the recipes of accepted problems that the search didn't find.

import ../explorer { Crash, Options, ProblemList, Program, Report, ResetFailed, explore }
import ./helpers { verdicts }
import ./machines { machine }

// Until it's fixed, Pay crashes once Add has been pressed five times since the reset.
type Shop {
  is_fixed: Bool = false,
  add_label: Text = "Add",
  resets_left: Size = 1_000,
  screen: Text = "",
  items: Size = 0,
  payments: Size = 0,
}

Shop is Program {
  fn reset(edit self) fails Crash {
    if @resets_left == 0 { fail Crash { message: "closed" } }
    @resets_left -= 1
    @screen = "home"
    @items = 0
  }

  fn key(self) -> Text { @screen }

  fn actions(self) -> List<Text> {
    if @screen == "home" { [@add_label, "Pay"] } else { ["Back"] }
  }

  fn perform(edit self, action: Str) fails Crash {
    match action {
      "Back" => @screen = "home"
      "Pay" if @items >= 5 and not @is_fixed => fail Crash { message: "too many" }
      "Pay" => {
        @payments += 1
        @screen = "paid"
      }
      else => {
        @items += 1
        @screen = "added"
      }
    }
  }
}

const shop_list = "error \"home\" \"Pay\"\n  reset{` > "Add" > "Back"`.repeat(5)} > \"Pay\"\n"

fn accepting(list: Str, max_steps: Size = 1_000) -> Options {
  Options { max_steps, accepted: ProblemList.parse(list) }
}

fn explored(take shop: Shop, list: Str = shop_list, max_steps: Size = 1_000) -> Report {
  explore(edit shop, accepting(list, max_steps))
}

test "a crash that the search misses is found by its recipe" {
  unaided = explored(Shop {}, "")
  expect unaided.is_clean() and unaided.steps == 5

  report = explored(Shop {})
  expect verdicts(report) == [`new varies "home" "Pay"`, `known error "home" "Pay"`]
  expect report.errors[0].message == "too many" and report.errors[0].recipe.is_reproduced
  expect report.is_finished and not report.passes() and report.saved().starts_with(shop_list)
  expect explored(Shop {}, each("{shop_list}varies \"home\" \"Pay\"", report.saved())).passes()
}

test "a recipe that shows nothing is replayed once, and its problem is gone" {
  report = explored(Shop { is_fixed: true }, max_steps: each(17, 1_000))
  expect verdicts(report) == [`gone error "home" "Pay"`] and report.saved() == ""
  expect report.steps == 17 and report.passes() and report.is_clean()
}

test "running out of steps before the replays are done leaves the search unfinished" {
  report = explored(Shop { is_fixed: true }, max_steps: each(5..=16))
  expect verdicts(report) == [`unchecked error "home" "Pay"`] and report.saved() == shop_list
  expect not report.is_finished and not report.passes() and not report.is_clean()
}

test "so does a replay's reset that crashes" {
  _ = explored(Shop { is_fixed: true, resets_left: 1 }) catch ResetFailed(failure) {
    expect verdicts(failure.so_far) == [`unchecked error "home" "Pay"`]
    expect not failure.so_far.passes()
    return
  }

  panic("it should have failed")
}

test "a replay stops before an action that isn't offered, even with no steps to spare" {
  report = explored(Shop { is_fixed: true, add_label: "Put" }, max_steps: each(6, 1_000))
  expect verdicts(report) == [`unchecked error "home" "Pay"`]
  expect report.steps == 6 and report.passes()
}

fn is_pay(_screen: Str, action: Str) -> Bool { action == "Pay" }

test "a replay stops before an action that's forbidden" {
  var shop = Shop { is_fixed: true }
  options = Options { ..accepting(shop_list, each(16, 1_000)), is_forbidden: is_pay }
  report = explore(edit shop, options)
  expect shop.payments == 0 and shop.items == 5
  expect verdicts(report) == [`unchecked error "home" "Pay"`] and report.passes()
}

test "recipes are replayed in saved order, once each, and only for problems that are lacking" {
  lines: List<Str> = ["home: A > a, B > b, Wait > home", "a: Back > home", "b: Back > home"]
  var unaided = machine(lines), program = machine(lines)
  _ = explore(edit unaided, accepting(""))
  _ = explore(edit program, accepting("""
    varies "home" "A"
      reset > "A" > "Back"
      reset > "B"
    dead "home" "Wait"
      reset > "Wait"
    trap "b"
      reset > "B"
      reset > "A"
    """))

  expect program.runs.starts_with(unaided.runs)
  replays = program.runs[unaided.runs.size..].map(run => run.map(press => copy press.action))
  expect replays.map(actions => actions.join(" ")) == ["B", "A", "A Back"]
}

// The search alone never presses Wait a third time.
const waiting: List<Str> = ["home: Wait > home#1", "home#1: Wait > home#2", "home#2: Wait > home#3"]

const long_wait = "error \"home\" \"Wait\"\n  reset{` > "Wait"`.repeat(4)}\n"

test "a screen that a replay comes across is explored" {
  var program = machine(waiting + ["home#3: Wait > secret", "secret: Print > !, Back > home"])
  report = explore(edit program, accepting(long_wait))
  expect report.screens == ["home", "secret"] and report.untried == []
  expect verdicts(report)[..2] == [`new error "secret" "Print"`, `new varies "home" "Wait"`]
}

test "a problem that a replay takes off the report has its own recipes replayed" {
  var program = machine(waiting + ["home#3: Wait > secret", "secret: Back > home"])
  list = "dead \"home\" \"Wait\"\nreset\n{long_wait.replace("error", "varies")}"
  report = explore(edit program, accepting(list))
  expect report.dead_controls == [] and program.runs[program.runs.size - 1] == []
}

test "a way home that a replay puts in doubt is walked" {
  var program = machine([
    "home: Hall > hall, Side > side, Wait > home#1",
    "home#1: Hall > hall, Side > side, Wait > home#2",
    "home#2: Hall > hall, Side > side, Wait > home#3",
    "home#3: Hall > hall#shut, Side > side, Wait > home#3",
    "side: Hall > hall",
    "hall: Close > home, Quit > bye",
    "hall#shut: Quit > bye",
    "bye:",
  ])
  list = "varies \"hall\" \"Close\"\nreset{` > "Wait"`.repeat(3)} > \"Hall\""
  report = explore(edit program, accepting(list))
  expect report.known_problems.size == 1 and report.no_way_home == ["bye"]
}
