# explorer
Nobody writes tests for every corner of a menu system or a setup wizard. This Stet package tries every action that such a program offers, and maps its screens. It reports crashes, traps that have no way out, controls that do nothing, Back actions that go astray, and screens that behave in two ways. It also gives you *recipes*, which are the actions that led from a reset to a problem.

Add it to your project with `stet add PATH/TO/THIS/FOLDER tools/explorer`.

## Exploring a program
Describe your program with four functions. They reset it, give a key that identifies the current screen, list that screen's actions, and perform one. This is src/kiosk.stet:

```stet
import tools/explorer { Crash, Program }

pub data Kiosk { screen: Text = "" }

pub Kiosk is Program {
  fn reset(edit self) { @screen = "home" }
  fn key(self) -> Text { @screen }

  fn actions(self) -> List<Text> {
    match @screen {
      "home" => ["Tickets", "Language", "Shut down"]
      "tickets" => ["Pay", "Back"]
      else => []
    }
  }

  fn perform(edit self, action: Str) fails Crash {
    match action {
      "Pay" => fail Crash { message: "the cart is empty" }
      "Back" => @screen = "home"
      else => @screen = action.lower_ascii()
    }
  }
}

pub fn is_dangerous(_screen: Str, action: Str) -> Bool { action == "Shut down" }
```

Then explore it from src/main.stet:

```stet
import tools/explorer { Options }
import ./kiosk { Kiosk, is_dangerous }

fn main() -> u8 {
  var program = Kiosk {}
  report = explorer.explore(edit program, Options { max_steps: 1_000, is_forbidden: is_dangerous })
  Console.print("{report}")
  if report.is_clean() { 0 } else { 1 }
}
```

`stet run src/main.stet` prints this:

```text
Mapped 3 screens and 3 links in 17 steps.

Errors
  "Pay" on "tickets": "the cart is empty"
    reset > "Tickets" > "Pay"

Traps
  "language"
    reset > "Language"

Forbidden
  "Shut down" on "home"
```

For a larger example, with each kind of fault, run `stet run demo/main.stet` in this package's folder.

### Describing your program
- **Actions are really performed, many times over.** Forbid any that would do harm.
- **The key decides what counts as one screen.** Put in what changes how the screen behaves, such as a switch. Leave out what changes without end, such as a clock.
- **An action is known by its label.** Give two buttons on one screen different labels, and leave counters out of them, since each new label is a new action.
- **A screen should hold still once it's shown.** Have `reset` and `perform` wait until it has settled. Its key is read before and after its actions, and two different keys count as a crash.
- **A reset must really start afresh,** since wherever it leads counts as home. If a later reset leads off the first one's page, to a screen that `is_home` doesn't pick out, that's an *unexpected start*.
- **Declare a welcome screen** that only the first reset shows. Have `is_home` pick out the screen that later resets lead to, or have `page_of` put both on one page. Marking just the welcome screen isn't enough.
- **The four functions may use ports and wait,** so they can drive another process. They report trouble by failing with `Crash`, and the program is then reset.

| Option | What it says | Default |
|-|-|-|
| `max_steps` | The most resets and actions to perform | You have to choose |
| `is_forbidden(screen, action)` | Which actions must never be performed | None are |
| `is_back(screen, action)` | Which actions should return to the screen before | Those labeled "Back", in any case |
| `page_of(screen)` | Which keys are one page, such as its tabs. Back needn't undo a move within a page, and the whole starting page is home | Each key is a page |
| `is_home(screen)` | Which other screens count as home, such as a wizard's last, which is otherwise a trap | None do |
| `max_retries` | How many more times to head for an action or recheck a Back when routes fail at random, and to reset for another start | 10 |
| `accepted` | The problems that a report may have and still pass | None |

### Reading the report
A search is *complete* if it finished, tried every allowed action that it saw, and had no unexpected start. `is_clean()` is true if it was complete and found nothing wrong. If a reset crashes, or the screen after it can't be read, `explore` fails with `ResetFailed`, which holds the report so far.

| Field | What it holds |
|-|-|
| `screens`, `starts`, `links` | The map |
| `errors` | Actions that crashed |
| `dead_controls` | Actions that never changed the key or what's on offer |
| `stray_backs` | Back actions that didn't return to a screen that theirs was entered from |
| `inconsistencies` | Actions that had two results, or were only sometimes on offer |
| `no_way_home` | Screens with no known way home, apart from a reset |
| `traps`, `trap_entrances` | Those of them from which every reachable action was tried, and the traps that were entered from outside. A screen with a forbidden action isn't a trap |
| `untried`, `forbidden` | Actions that were left alone |
| `is_finished`, `steps`, `unexpected_starts` | How the search went |

Errors, stray Backs, inconsistencies and trap entrances each have a `Recipe`. It's marked `is_reproduced` if two replays both showed the problem, and spare steps go to cutting its detours.

`report.dead_recipe(control)` gives the shortest run that pressed a dead control. If too few steps were left to walk a shorter route, the report prints that route as "shorter on the map, but not walked". It may not work, and isn't saved. Raise `max_steps` to have it walked.

## Gating a build
Few real programs are clean, so save today's problems, and fail only on new ones. Use this as src/main.stet, and add `may edit accepted.txt` to the limits in package.stet.

```stet
import io
import tools/explorer { Options, ProblemList }
import ./kiosk { Kiosk, is_dangerous }

fn main() -> u8 {
  accepted = ProblemList.parse(io.read_text("accepted.txt"))
  var program = Kiosk {}
  options = Options { max_steps: 1_000, is_forbidden: is_dangerous, accepted }
  report = explorer.explore(edit program, options)
  Console.print("{report}")
  if Env.args() is ["--accept"] {
    io.save("accepted.txt", report.saved())
    return 0
  }

  if report.passes() { 0 } else { 1 }
}
```

1. Create an empty accepted.txt. `stet run src/main.stet` fails, since both problems are new.
2. Run `stet run src/main.stet -- --accept`, and commit what it saves:
   ```text
   error "tickets" "Pay"
     reset > "Tickets" > "Pay"
   trap "language"
     reset > "Language"
   ```
3. Have your build run `stet run src/main.stet`. It now passes, and leaves the known problems out:
   ```text
   Mapped 3 screens and 3 links in 17 steps.
   Problems: 0 new, 2 known.

   Forbidden
     "Shut down" on "home"
   ```

`passes()` is true if the search was complete and nothing is new. Known problems still make a report unclean, and are still in `errors` and the other lists.

| A problem is in | If it's | Saving |
|-|-|-|
| `new_problems` | Found, and not listed | Adds it |
| `known_problems` | Found, and listed | Keeps it, with the report's recipes, or else its listed ones |
| `gone_problems` | Listed, not found, and properly looked for | Drops it |
| `unchecked_problems` | Any other that's listed | Keeps it, with its listed recipes |

Before it ends, the search replays the recipes of each listed problem that it hasn't found, and explores whatever they come across. That costs steps too. A problem was *properly looked for* if the search was complete, each of its recipes was performed to its end, and its action was tried on its screen. A trap or a stranded screen must instead have been seen, and have a known way home.

You can edit the list, and add your own recipes under any problem. Its order, blank lines, white space around a line and lines that begin with `#` don't matter. `parse` fails with `BadLine` on anything else. Names are quoted as in the report.

| Line | Problem |
|-|-|
| `error SCREEN ACTION` | A crash |
| `trap SCREEN` | A trap |
| `stranded SCREEN` | Any other screen with no known way home |
| `back SCREEN ACTION LANDED_ON` | A Back that goes astray |
| `dead SCREEN ACTION` | A dead control |
| `varies SCREEN ACTION` | An inconsistency |

## Limits
**It can miss a fault.**
- An action counts as tried after one press under its screen's key. If keys leave out some state, or the program is random, a clean report can miss a fault, a gone problem may still be there, and a trap may have a way out.
- A screen that only opens a shared Help screen seems to have a way home, unless Help's return button is an `is_back`.
- The explorer only knows the starts that its own resets led to, and a small program may need just one reset. It can't notice a program that always resumes on the same page.
- A different crash of a listed control counts as known, since messages and recipes don't tell problems apart.

**It can fail the gate, or keep a problem, when you don't expect it.**
- A welcome screen's second button stays untried, so it has to be forbidden.
- A home page with many random variants needs a higher `max_retries`. With ten variants and the default, about one search in five leaves an action untried.
- One wrong Back can hide another, so reordering buttons can bring up a new problem.
- A Next that waits for a hidden tick is called dead if a Cancel clears the tick first.
- A way home can be missed if only a welcome screen leads to its screen, or, rarely, if Back undoes some of a page's moves and not others.
- A problem whose screen or button you've removed stays unchecked until you delete its lines.
- A recipe may only work from one of several starts, and one that begins on a welcome screen can't be replayed.

**It relies on your four functions.**
- It doesn't catch a panic or a hang. Use `tasks.isolated` or a timeout, as `Pager` does for a panic in tests/errors.tests.
- It can't see a screen move after the last reading, or away and back between the two, and may then press an action that's forbidden on the new screen. To guard against that, note what the screen shows once it has settled, answer `key` and `actions` from that note, and have `perform` fail if the screen has changed.

**Large programs take time.** A sound program usually takes 2 to 5 steps for each link, and a deep one takes more. These times are for the explorer's own work:
- A menu of 87,000 screens with Back takes under a second and 210 MB. With a listed recipe or a dead control on every screen, it takes up to 3 seconds and 580 MB. A site of 10,000 pages takes up to 2 seconds.
- Each reset or jump to home means searching the map again. So 22,000 screens with a Home button take 6 seconds, 10,000 that each crash take 10, and a tree of 100,000 with no Back takes 35.
- A page with many switches and a Back is slow. Thirteen take about a minute.
- If the steps run out early, each dead control's recipe may be nearly as long as the search, so a printed or saved report can be huge.

## What's proved
proved.stet runs the real `explore` on a stand-in program that can respond in any way, with any options, and compares the report with that program's own record. The proofs cover calls that return or fail with `ResetFailed`, and aren't made again for your program. The numbers are those of the rules in NOTES.md.

- **Actions (1, 2).** Only actions that the current screen offers are performed, and forbidden ones never are.
- **Traps (3).** Every action that a trap offered was tried, and every screen that it led to is a trap too. No trap counts as home, and every way into the traps that was taken led to a reported entrance.
- **Links (4).** The links on the map are just those that happened.
- **Recipes (5).** Each recipe was performed straight after a reset, and ended as the report says. Every dead control has one, whose last action pressed it and stayed on its screen. That a recipe works again isn't proved.
- **Errors and Back.** Every action that crashed has an error. Only a Back is said to go astray, and never on a page that a reset led to.
- **Steps (6).** `steps` counts the resets and actions, and is at most `max_steps`. A search is only unfinished if it used them all, or a reset crashed. A finished one has nothing left on its list of things to try, and lacked no steps except to improve a recipe.
- **Clean reports (6, 8).** A clean report is of a complete search, in which no action crashed. The unexpected starts are just those described above.
- **Passing (9).** The new problems are just those in the report that aren't listed, the known ones are just those that are, and every other listed one is gone or unchecked. A report only passes after a complete search, and if each of its problems and each action that crashed is listed.
- **Gone problems (10).** A problem is only called gone if it's listed, isn't in the report, and was properly looked for. For a trap or a stranded screen, that takes `no_way_home` on trust.
- **Saving (13).** A known problem that was listed with a recipe has one in the list that's saved.

Those proofs assume that a screen only changes when it's reset or acted on. One more proof allows it to change at any time, and covers any two moves in a row of the one module that touches the program. It shows that an action is only performed if the key was the same before and after the actions were read, and the action was among those and is allowed under that key (7).

## What's only tested
Everything else is tested, with examples and with generated programs, some of which misbehave at random.

- **The search.** It ends, doesn't panic, and heads for the nearest untried action. It tries every allowed action that it sees, unless the program is random or a reset leaves state behind. A screen that changes as it's read is reported as a crash, and stays off the map.
- **Finding problems.** It finds every trap if keys hide nothing, and reports every inconsistency that it sees. A dead control left the same actions on offer, and an entrance was entered from outside. Any problem makes a report unclean, and a sound program's is clean.
- **Back.** Back is tried after each link unless the program is random, and one that's blamed did land in the wrong place. Where keys hide nothing, a Back that always leads to one other page is caught, unless it's on a starting page. That needs a run without Backs that reaches its screen, and never enters its page from that other one.
- **Ways home.** A screen that gets home by Backs and moves within pages has a known way home, within the limits above.
- **Recipes.** They're short, and one that's marked as reproduced showed its problem twice. A recipe starts where later resets lead, if the search found a way from there. A dead control's is a shortest route if keys hide nothing and there are enough steps, and no step goes to such routes unless a control seems dead (12).
- **Lists.** Saved text reads back as the same problems and recipes (11), and keeps the unchecked ones. A program's own list changes neither its steps nor its problems, unless it's random or a reset leaves state behind (14). A problem that was properly looked for is called gone, and a complete search with nothing new passes.
- **The rest of the report.** Its other lists, their order and its printed text are as described here.
