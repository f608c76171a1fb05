// Programs whose keys don't say all that there is to know about them.

import random
import ../explorer { Control, Crash, Inconsistency, Link, Options, Program, Recipe, Way, explore }
import ./helpers { is_home, reproduced }
import ./machines { machine, welcoming }

const plenty = 100_000

test "a screen that a shortest route misses is reached by repeating the run that found it" {
  var door = machine([
    "hall: Key > drawer, Door > locked",
    "drawer: Take > hall#key",
    "hall#key: Key > drawer, Door > vault",
    "vault: Gold > end, Silver > end, Copper > end",
    "locked:",
    "end:",
  ])
  report = explore(edit door, Options { max_steps: plenty, max_retries: 0 })
  expect report.is_finished and report.untried == []
  expect report.links.has(Link { from: "vault", action: "Copper", to: "end" })
}

test "actions that are only sometimes on offer are all tried" {
  var editor = machine([
    "page: Type > page#typed",
    "page#typed: Type > page#typed, Save > saved, Discard > discarded",
    "saved:",
    "discarded:",
  ])
  report = explore(edit editor, Options { max_steps: plenty, max_retries: 0 })
  expect report.screens == ["page", "saved", "discarded"] and report.untried == []
}

test "an action that can't be reached again is given up, and reported as untried" {
  var program = welcoming(["welcome: Skip > home, Tour > home", "home:"])
  report = explore(edit program, Options { max_steps: plenty, is_home })
  expect report.is_finished and report.starts == ["welcome", "home"]
  expect report.untried == [Control { screen: "welcome", action: "Tour" }]

  // Nothing else is wrong with it.
  expect report.unexpected_starts == [] and not report.is_clean()
  expect report.new_problems == [] and not report.passes()
}

// Its one button opens the prize screen half of the time.
type Lottery { dice: random.Rng, screen: Text = "" }

Lottery is Program {
  fn reset(edit self) { @screen = "home" }
  fn key(self) -> Text { @screen }

  fn actions(self) -> List<Text> {
    match @screen {
      "home" => ["Play"]
      "prize" => ["Cup", "Hat", "Pen"]
      else => []
    }
  }

  fn perform(edit self, action: Str) {
    @screen = if action != "Play" { action } else if @dice.below(2) == 0 { "prize" } else { "lost" }
  }
}

test "a route that works at random is retried" {
  var lottery = Lottery { dice: random.new(each(0..20)) }
  report = explore(edit lottery, Options { max_steps: plenty, max_retries: 40 })
  expect report.is_finished and report.untried == []
  expect report.screens.has("prize") == report.screens.has("Pen")
}

// Its home screen only offers prizes, or the way to them, after the resets that are listed,
// counting from 1.
type Arcade {
  lucky_resets: List<Int>,
  prizes_at_home: Bool = false,
  resets: Int = 0,
  screen: Text = "",
}

Arcade is Program {
  fn reset(edit self) {
    @resets += 1
    @screen = "home"
  }

  fn key(self) -> Text { @screen }

  fn actions(self) -> List<Text> {
    match @screen {
      "home" if @lucky_resets.has(@resets) => if @prizes_at_home {
        ["Cup", "Hat"]
      } else {
        ["Bonus"]
      }
      "Bonus" => ["Cup", "Hat"]
      else => []
    }
  }

  fn perform(edit self, action: Str) { @screen = action }
}

test "a route whose first action isn't on offer is retried from a reset" {
  var arcade = Arcade { lucky_resets: [1, 12] }
  report = explore(edit arcade, Options { max_steps: plenty })
  expect report.is_finished and report.untried == []
}

test "each retry costs one reset, if the way is never open again" {
  var patient = Arcade { lucky_resets: [1] }, hasty = Arcade { lucky_resets: [1] }
  report = explore(edit patient, Options { max_steps: plenty, max_retries: 7 })
  expect report.is_finished and report.untried == [Control { screen: "Bonus", action: "Hat" }]
  _ = explore(edit hasty, Options { max_steps: plenty, max_retries: 0 })

  // Two resets go to mapping, four to replaying what was found, and two to the first tries at Hat.
  expect hasty.resets == 8 and patient.resets == hasty.resets + 7
}

test "however many retries are allowed, the search stops when the steps run out" {
  var arcade = Arcade { lucky_resets: [1] }
  report = explore(edit arcade, Options { max_steps: 50, max_retries: 1 << 50 })
  expect not report.is_finished and report.steps == 50
}

test "an action that's missing from the screen at hand is looked for after a reset" {
  var arcade = Arcade { lucky_resets: [1, 12], prizes_at_home: true }
  report = explore(edit arcade, Options { max_steps: plenty })
  expect report.is_finished and report.untried == []
}

test "an action that leads two ways is reported, with steps for each" {
  var shop = machine([
    "home: Cart > empty, Shop > shop",
    "shop: Add > home#full",
    "home#full: Cart > checkout, Shop > shop",
    "empty: Close > home, Tips > tips",
    "tips:",
    "checkout:",
  ])
  expect explore(edit shop, Options { max_steps: plenty }).inconsistencies == [
    Inconsistency {
      screen: "home",
      action: "Cart",
      first: Way { behavior: :leads_to("empty"), recipe: reproduced(["Cart"]) },
      second: Way { behavior: :leads_to("checkout"), recipe: reproduced(["Shop", "Add", "Cart"]) },
    },
  ]
}

test "an action's third result is on the map, but isn't another inconsistency" {
  var wheel = machine([
    "home: Spin > a",
    "a: Again > home#1, Stop > home",
    "home#1: Spin > b",
    "b: Again > home#2, Stop > home",
    "home#2: Spin > c",
    "c: Stop > home",
  ])
  report = explore(edit wheel, Options { max_steps: 1_000 })
  spins = report.links.filter(link => link.action == "Spin")
  expect spins.map(link => copy link.to) == ["a", "b", "c"]
  expect "{report}" == """
    Mapped 4 screens and 8 links in 39 steps.

    Screens that behave in two ways
      "Spin" on "home"
        leads to "a": reset > "Spin"
        leads to "b": reset > "Spin" > "Again" > "Spin"
    """
}

test "an action that's only sometimes on offer is reported, with steps for each" {
  var editor = machine(["page: Type > page#typed", "page#typed: Type > page#typed, Undo > page"])
  expect explore(edit editor, Options { max_steps: plenty }).inconsistencies == [
    Inconsistency {
      screen: "page",
      action: "Undo",
      first: Way { behavior: :is_offered, recipe: reproduced(["Type"]) },
      second: Way { behavior: :is_missing, recipe: reproduced([]) },
    },
  ]
}

test "the steps to an action's being offered or missing keep what made it so" {
  // The shortest way to the cart shows the other behavior, whichever this one is.
  (usual, after_join) =
    each(("Pay > home", "Pay > home, Coupon > home"), ("Pay > home, Coupon > home", "Pay > home"))
  var shop = machine([
    "home: Join > joined, Cart > cart",
    "joined: Close > home#member",
    "home#member: Cart > cart#member, Join > joined",
    "cart: {usual}, Close > home",
    "cart#member: {after_join}, Close > home",
  ])
  [found] = explore(edit shop, Options { max_steps: plenty }).inconsistencies else panic("just one")
  (short, long) = (reproduced(["Cart"]), reproduced(["Join", "Close", "Cart"]))
  expect found.first.behavior == :is_offered and found.second.behavior == :is_missing
  expect (found.first.recipe, found.second.recipe)
    == if usual.contains("Coupon") { (short, long) } else { (long, short) }
}

// After every reset or action, it shows any screen with any actions, or crashes.
type Chaos { dice: random.Rng, screens: Size, screen: Int = 0, offered: List<Text> = [] }

fn Chaos.scramble(edit self) {
  @screen = @dice.below(@screens)
  @offered.clear()
  for label in ["Back", "Next", "Erase", "Open"] {
    if @dice.below(3) > 0 { @offered.push(label) }
  }
}

Chaos is Program {
  fn reset(edit self) { @scramble() }
  fn key(self) -> Text { "{@screen}" }
  fn actions(self) -> List<Text> { @offered }

  fn perform(edit self, action: Str) fails Crash {
    if action == "Erase" or not @offered.has(action) { panic("{action} isn't allowed") }
    @scramble()
    if @dice.below(8) == 0 {
      @offered.clear()
      fail Crash { message: "bad luck" }
    }
  }
}

fn is_erase(_screen: Str, action: Str) -> Bool { action == "Erase" }

test "the search ends by itself, and keeps the rules, even if nothing repeats" (seed: u32) {
  var chaos = Chaos { dice: random.new(seed), screens: 1 + Int(seed) % 6 }
  report = explore(edit chaos, Options { max_steps: plenty, is_forbidden: is_erase })
  expect report.is_finished and report.steps < plenty
}
