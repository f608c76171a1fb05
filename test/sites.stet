// Explores sound sites of up to 10,000 pages, each of which opens three others at random. In a few,
// no page links to the first, so every page needs a walk home.

import explorer { Options, Program }
import random

type Site { to: List<Int>, history: List<Int> = [] }

fn Site.new(page_count: Size, seed: Size) -> Site {
  var dice = random.new(seed)
  to = List.filled_by(3 * page_count, at => (at / 3 + 1 + dice.below(page_count - 1)) % page_count)
  Site { to }
}

fn Site.page(self) -> Int { @history[@history.size - 1] }

Site is Program {
  fn reset(edit self) { @history = [0] }
  fn key(self) -> Text { "{@page()}" }

  fn actions(self) -> List<Text> {
    if @page() == 0 { ["0", "1", "2"] } else { ["0", "1", "2", "Back"] }
  }

  fn perform(edit self, action: Str) {
    if action.to_int() is some(link) {
      @history.push(@to[3 * @page() + link])
    } else {
      _ = @history.pop()
    }
  }
}

fn main() -> u8 {
  for page_count in [3_000, 10_000] {
    for seed in 1..=25 {
      var site = Site.new(page_count, seed)
      began = Clock.monotonic()
      report = explorer.explore(edit site, Options { max_steps: 10_000_000 })
      time = Clock.monotonic() - began
      if not report.is_clean() or report.steps > 5 * report.links.size or time > 10s {
        Console.print("{page_count} pages, seed {seed}, {time}: {report}".first_bytes(2_000))
        return 1
      }
    }
  }

  0
}
