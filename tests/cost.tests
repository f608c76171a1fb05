// Each step is a real action on someone's program, so these check that none are wasted.

import random
import ../explorer { Options, Report, explore }
import ./machines { Stacked }

fn explored(opens: [List<Int>], has_help: Bool) -> Report {
  var site = Stacked { opens, is_browser: true, has_help }
  explore(edit site, Options { max_steps: 1_000_000 })
}

// Each screen opens the one to its right and the one below, so most have two ways in.
fn grid(width: Int) -> List<List<Int>> {
  List.filled_by(width * width, at => {
    var opens = List<Int>()
    if at % width + 1 < width { opens.push(at + 1) }
    if at + width < width * width { opens.push(at + width) }
    opens
  })
}

test "a shared Help screen doesn't multiply the steps that a grid of screens takes" {
  plain = explored(grid(12), false)
  helped = explored(grid(12), true)
  expect plain.is_clean() and helped.is_clean()
  expect helped.steps <= 2 * plain.steps
}

test "a long wizard whose pages can be skipped isn't walked again for each page" {
  pages = List.filled_by(100, page => [page + 1, page + 2].filter(next => next < 100))
  report = explored(pages, false)
  expect report.is_clean() and report.steps <= 4 * report.links.size
}

// Any screen may need a walk home of its own, so the depth is kept fixed.
test "however wide a sound program is, it takes a few steps for each link" (seed: u32) {
  var dice = random.new(seed)
  levels = 6
  width = 1 + dice.below(40)
  var opens: List<List<Int>> = [List.filled_by(width, at => 1 + at)]
  for level in 1..=levels {
    for _ in 0..width {
      count = if level == levels { 0 } else { 1 + dice.below(3) }
      opens.push(List.filled_by(count, _ => 1 + level * width + dice.below(width)))
    }
  }

  report = explored(opens, each(false, true))
  expect report.is_clean() and report.steps <= 8 * report.links.size
}

test "it takes a few for each link even if only Backs lead home, however its screens loop" (
  seed: u32,
) {
  var dice = random.new(seed)
  count = 2 + dice.below(500)
  opens = List.filled_by(count, from => {
    List.filled_by(3, _ => 1 + dice.below(count - 1)).filter(to => to != from)
  })

  report = explored(opens, each(false, true))
  expect report.is_clean() and report.steps <= 5 * report.links.size
}
