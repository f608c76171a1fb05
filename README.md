# explorer
A Stet package that wanders through a menu system, a setup wizard or any other interactive program, by the actions that it offers. It maps the screens, and reports errors, traps, dead controls and Back actions that go astray.

Add it to your project with `stet add PATH/TO/THIS/FOLDER tools/explorer`. Then give it four functions:

```stet
import tools/explorer { Crash, Options, Program }

type Kiosk { screen: Text = "" }

Kiosk is Program {
  fn reset(edit self) { @screen = "home" }
  fn key(self) -> Text { @screen }

  fn actions(self) -> List<Text> {
    match @screen {
      "home" => ["Tickets", "Language", "Shut down"]
      "tickets" => ["Pay", "Back"]
      else => []
    }
  }

  fn perform(edit self, action: Str) fails Crash {
    match action {
      "Pay" => fail Crash { message: "the cart is empty" }
      "Back" => @screen = "home"
      else => @screen = action.lower_ascii()
    }
  }
}

fn is_dangerous(_screen: Str, action: Str) -> Bool { action == "Shut down" }

fn main() -> u8 {
  var kiosk = Kiosk {}
  report = explorer.explore(edit kiosk, Options { max_steps: 1_000, is_forbidden: is_dangerous })
  Console.print("{report}")
  if report.is_clean() { 0 } else { 1 }
}
```

```text
Mapped 3 screens and 3 links in 17 steps.

Errors
  "Pay" on "tickets": "the cart is empty"
    reset > "Tickets" > "Pay"

Traps
  "language"
    reset > "Language"

Forbidden
  "Shut down" on "home"
```

demo/main.stet is a larger example, with one of each kind of fault. Run it with `stet run demo/main.stet`.

## Describing your program
- **The key decides what counts as one screen.** Leave out what changes without end, such as a clock. Put in what changes how the screen behaves, such as a switch. State that's left out is only noticed if the explorer happens to run into it.
- **An action is known by its label,** so give two buttons on one screen different labels. Leave clocks and counters out of labels too. Each new label is a new action, and a screen that never runs out of them can use up every step.
- **A screen should hold still once it's shown.** Its key is read both before and after its actions. If the two differ, the screen couldn't be read, just as if reading it had crashed, and the message names both keys. So it's an error of the action that led there, or a `ResetFailed` after a reset, and nothing from that reading is pressed or goes on the map. To avoid that, have `reset` and `perform` wait until the screen has settled.
- **A screen that moves after the last reading can only be caught by your `perform`.** The explorer would press an action that it chose for the screen before, even one that's forbidden on the new one. The same goes for a screen that moves away and back between the two readings. So note what the screen shows once it has settled, answer `key` and `actions` from that note, and have `perform` fail with `Crash` if the screen is no longer that one.
- **A reset must really start afresh.** Wherever it leads counts as home, so a program that resumes on its last screen hides its traps. The first reset therefore sets the expected page. If a later one leads off that page, to a screen that `is_home` doesn't pick out, that's an unexpected start, and the report isn't clean. A program that resumes on the same page every time can't be noticed.
- **To declare a welcome screen** that only the first reset shows, have `is_home` pick out the screen that the later resets lead to, or have `page_of` put both on one page. Marking just the welcome screen isn't enough. Recipes then start where the later resets lead. A problem that only the welcome screen leads to keeps its real run, which can't be replayed.
- **Resets may lead to several screens of one page.** A replay counts whichever of them it begins on. If only one of them leads to a problem, its recipe only works from that one. The explorer only knows the starts that its own resets led to, and a small program may need just one reset.
- **The four functions may use ports and wait,** so they can drive another process. They report trouble by failing with `Crash`, and the program is then reset. A panic or a hang isn't caught. To catch one, use `tasks.isolated` or a timeout in your own function, as `Pager` does for a panic in tests/errors.tests.
- **Actions are really performed, many times over.** Forbid any that would do harm.

| Option | What it says | Default |
|-|-|-|
| `max_steps` | The most resets and actions to perform | You have to choose |
| `is_forbidden(screen, action)` | Which actions must never be performed | None are |
| `is_back(screen, action)` | Which actions should return to the screen before | Those labeled "Back", in any case |
| `page_of(screen)` | Which keys are one page, such as its tabs or the states of its switches. Back needn't undo a move within a page, and the whole starting page is home | Each key is a page |
| `is_home(screen)` | Which other screens count as home, such as a wizard's last. A reset may lead to these too | None do |
| `max_retries` | How many more times to head for an action, or to recheck a Back, when routes fail at random, and to reset when a run needs another start | 10 |
| `accepted` | The problems that a report may have and still pass. See [Gating a build](#gating-a-build) | None |

## The report
| Field | What it holds |
|-|-|
| `screens`, `starts`, `links` | The map |
| `unexpected_starts` | Screens that a later reset led to, unless they're on the first reset's page or are marked as home. They still count as home in the other lists |
| `errors` | Actions that crashed |
| `dead_controls` | Actions that never changed the key or what's on offer. `report.dead_recipe(control)` returns the actions that lead to one and press it |
| `stray_backs` | Back actions that didn't return to a screen that theirs was entered from. Back is tried after each link from another screen, even another Back, and again without detours if one may have excused it. One that has always led to the same page is also tried after opening its own from another |
| `inconsistencies` | Keys that behaved in two ways: an action had two results, or was only sometimes on offer |
| `no_way_home` | Screens with no known way home, apart from a reset |
| `traps`, `trap_entrances` | Those of them from which every reachable action was tried, and each of those that was entered from outside |
| `untried`, `forbidden` | Actions that were left alone |
| `is_finished`, `steps` | Whether the search got to its end, and what it cost |
| `accepted`, `new_problems`, `known_problems`, `gone_problems`, `unchecked_problems` | The list that you gave, and how the report compares with it |

Errors, stray Backs, inconsistencies and trap entrances come with a `Recipe`, which lists the actions of a real run, starting from a reset. It's marked `is_reproduced` if it was replayed twice and showed the problem both times. Any steps that are left over go to cutting its detours.

A dead control's recipe is the shortest route on the map to its screen, and then the control:

```text
Controls that did nothing visible
  "Print" on "tickets"
    reset > "Tickets" > "Print"
```

It's a real run too, so the explorer walks that route once there's nothing left to explore, which costs steps. If there aren't enough left, or the route goes wrong, as it may if keys hide some state or the program is random, you get the shortest run that did press the control. That can be long. Where too few steps were left to walk a shorter route, it's printed below the recipe:

```text
  "Mute" on "sound"
    reset > "Settings" > "Audio" > "Mute"
    shorter on the map, but not walked: reset > "Sound" > "Mute"
```

That line isn't a recipe, may not work, and isn't saved. To have it walked, raise `max_steps`.

`is_clean()` is true if the search finished, tried every allowed action that it saw, and found nothing wrong. If a reset crashes, or the screen after it can't be read, `explore` fails with `ResetFailed`, which holds the report so far.

## Gating a build
Few real programs are clean, so save today's problems, and fail only on new ones. Give the kiosk this `main`. It needs `import io`, `ProblemList` among its imports from the explorer, and `may edit accepted.txt` in package.stet's limits.

```stet
fn main() -> u8 {
  accepted = ProblemList.parse(io.read_text("accepted.txt"))
  var kiosk = Kiosk {}
  options = Options { max_steps: 1_000, is_forbidden: is_dangerous, accepted }
  report = explorer.explore(edit kiosk, options)
  Console.print("{report}")
  if Env.args() is ["--accept"] {
    io.save("accepted.txt", report.saved())
    return 0
  }

  if report.passes() { 0 } else { 1 }
}
```

1. Start with an empty accepted.txt. The gate fails, since both problems are new.
2. Run it with `--accept`, and commit what it saves:
   ```text
   error "tickets" "Pay"
     reset > "Tickets" > "Pay"
   trap "language"
     reset > "Language"
   ```
3. Have the build run it with no arguments. It now passes, and leaves the known problems out:
   ```text
   Mapped 3 screens and 3 links in 17 steps.
   Problems: 0 new, 2 known.

   Forbidden
     "Shut down" on "home"
   ```

`passes()` is true if nothing is new and the search is complete, which means finished, with nothing untried and no unexpected start. Known problems still make a report unclean, and are still in `errors` and the other lists.

| A problem is | If it's | Saving |
|-|-|-|
| New | Found, and not listed | Adds it |
| Known | Found, and listed | Keeps it, with this report's recipes, or its listed ones if the report has none |
| Gone | Listed, not found, and properly looked for | Drops it |
| Unchecked | Any other that's listed | Keeps it, with its listed recipes |

Where a search with no list would end, it replays the recipes of each listed problem that it hasn't found, and explores whatever they come across. That costs steps too. But a program that isn't random, and starts afresh, takes the same steps and has the same problems with its own saved list as with none. A problem was *properly looked for* if the search is complete, each of its recipes was performed to its end, and its action was tried on its screen. A trap or a stranded screen must instead have been seen, and have a known way home. So a problem whose screen or button you've removed stays unchecked until you delete its lines.

There are two limits:
- **A different crash of a listed control counts as known.** Messages and recipes don't tell problems apart.
- **A fault that strikes at random may be called gone,** since each recipe is only replayed to its end once.

You can edit the list, and add recipes of your own under any problem. Its order, blank lines, white space around a line and lines that begin with `#` don't matter. For anything else, `parse` fails with `BadLine`, which has the line's number. Names are quoted as in the printed report.

| Line | Problem |
|-|-|
| `error SCREEN ACTION` | A crash |
| `trap SCREEN` | A trap |
| `stranded SCREEN` | Any other screen with no known way home |
| `back SCREEN ACTION LANDED_ON` | A Back that goes astray |
| `dead SCREEN ACTION` | A dead control |
| `varies SCREEN ACTION` | An inconsistency |

## What's proved, and what's tested
proved.stet calls the real `explore` on a program that can respond in any way, with any options, and compares the report with that program's own record of what was done to it. The numbers here are those of the rules in NOTES.md. These are proved, of the report in a `ResetFailed` too:
- **Actions (1, 2).** Only actions that the current screen offers are performed, and forbidden ones never are.
- **Traps (3).** Every action that a trap was seen to offer was tried, and every screen that it led to is a trap too. No trap is marked as home, or is on a page that a reset led to. Every action that led into the traps from outside led to a reported entrance.
- **Links (4).** Every link on the map happened, and every link that happened is on the map.
- **Recipes (5).** Each recipe's actions were performed straight after a reset, and ended as the report says: in that crash and message, on that trap's entrance, or with that Back landing on that screen. An inconsistency's two ways differ, and each happened. That a recipe works again isn't proved, and one that begins on a welcome screen may not.
- **Dead controls (5).** Every dead control has a recipe, which ends with that control. Its actions were performed straight after a reset, and the last was pressed on that screen and stayed there. That it left the same actions on offer is only tested.
- **Errors and Back.** Every action that crashed has an error. Only a Back is said to go astray, and never on a page that a reset led to.
- **Resets (8).** The unexpected starts are just the screens that a reset led to, apart from those on the first reset's page and those marked as home. If a reset led to such a screen, the report isn't clean.
- **Steps (6).** `steps` is the number of resets and actions that were performed, and it's no more than `max_steps`. A search is only unfinished if it used them all, or a reset crashed.
- **Finished searches (6).** A finished search has nothing left on its list of things to try. That every new action goes on that list is only tested. A search that runs out of steps isn't finished, unless it only lacked them to shorten a recipe or to improve a dead control's.
- **Clean results (6).** A clean report is of a finished search, in which every allowed action that was seen was tried, and none crashed.
- **Passing (9).** The new problems are just those in the report that aren't listed, and the known ones just those that are. Every other listed problem is gone or unchecked. If a report passes, each problem in it is listed, and so is each action that crashed. Its search was complete: it finished, tried every allowed action that it saw, and had no unexpected start.
- **Gone problems (10).** A problem is only called gone if it's listed, isn't in the report, and the search was complete. Each of its recipes was performed to its end, straight after a reset, though it may now end on another screen. Its action was tried on its screen at some point, or for a trap or a stranded screen, that screen was seen and isn't in `no_way_home`. That `no_way_home` is right is only tested.
- **Saving (13).** A known problem that was listed with a recipe has one in the list that's saved. Keeping the unchecked problems, and writing the list as text, are only tested.

An action counts as tried after one press under its screen's key. So if keys leave out some state, or the program is random, a clean or passing report can miss a fault, a problem that's gone may still be there, and a trap may have a way out. A screen that only opens a shared Help screen seems to have a way home if Help's return button isn't an `is_back`, and a Next that waits for a hidden tick is called dead if a Cancel clears the tick first.

The proofs above are about calls that return, and about a program whose screen only changes when it's reset or acted on. One more is about a program that may answer differently each time that it's read, and covers any two moves in a row of the one module that touches the program:
- **Screens that move (7).** An action is only performed if the key was read both before and after the actions and was the same each time, and the action was among those and is allowed under that key.

All are made with the package's own stand-ins for your program, and aren't made again for yours.

The rest is only tested, with examples and with generated programs that keep their own record, some of which misbehave at random:
- that the search ends and doesn't panic, heads for the nearest untried action, and tries every allowed action that it sees unless the program is random or a reset leaves state behind;
- that a screen which changes as it's read is reported as a crash would be, and stays off the map;
- that it finds every trap if keys hide nothing, reports every inconsistency that it sees, and lists no entrance that wasn't entered from outside;
- that Back is tried after each link unless the program is random, and that a Back which always leads to one place is caught on any screen of its page, where keys hide nothing. That needs a run without Backs to its screen that never enters the page from that place, and leaves out starting pages and a Back that stays on its own page;
- that a screen which gets home by Backs and moves within pages has a known way home. That can be missed if only a welcome screen leads to it, or, rarely, if Back undoes some of a page's moves and not others;
- that a recipe starts where later resets lead, and is reproduced, if its problem can be reached from there. With hidden state, the search has to come across such a way;
- that a program's own saved list changes neither its steps nor its problems (14);
- that a trap, a dead control, an inconsistency or a stray Back makes a report unclean, and that a sound program's is clean;
- that a Back which is blamed did land in the wrong place, and where it should have led;
- that a recipe marked `is_reproduced` showed its problem twice, and that recipes are short;
- that a dead control's recipe is the shortest real run that pressed it, from a welcome screen only as a last resort, and a shortest route if keys hide nothing and there are enough steps, that a shorter route is printed if there aren't, and that no steps are spent on those routes unless a control has seemed dead (12);
- that saved text reads back as the same problems and recipes (11), which is tried with every character, and what's saved and refused;
- which listed recipes are replayed and when, that a problem which was properly looked for is called gone, that a complete search with nothing new passes, and the order of the four lists;
- the lists of screens, starts, dead controls, forbidden actions and screens with no known way home, that each unexpected start is listed once and in order, that an action listed as untried really was, and the printed report.

## Size
A sound program usually takes 2 to 5 steps for each link. A screen whose Back leads to several places may need a walk home of its own, so deep programs cost more.

The explorer's own work is usually small beside a real program's. A menu of 87,000 screens with Back takes under a second and 210 MB. A site of 10,000 pages that open each other at random takes under a second too, and about 2 if each page has two tabs. Each reset or jump to home means searching the map again, so programs that force many take longer: 22,000 screens that each have a Home button take 6 seconds, 10,000 that each crash take 10, and a tree of 100,000 with no Back takes 35. A menu that's 20,000 levels deep, with both Up and Back, takes 7.

Replaying a listed recipe for each of those 87,000 screens brings that menu to about 2 seconds and 390 MB. A replay that finds something means going over the map again, which there takes a tenth of a second each time.

With a dead control on each of those screens, walking and saving their recipes takes about 3 seconds and 580 MB. If the steps run out before those walks, each recipe may be nearly as long as the search. The report holds them cheaply, but printing or saving spells each one out, so that takes up to the number of dead controls times the number of steps.
