# Reviews

## 2027-01-08, at 8b202b1
Tried from callers that aren't committed:
- 60,000 generated programs with dead controls and a sound Back. None was wrongly blamed, and every dead control's recipe was a shortest route.
- 200,000 generated programs, many with hidden state. Each was explored, saved and explored again with its own list, with plenty of steps and with few. None panicked. Seven failed their own list with plenty of steps (bug 2).
- Welcome screens, and the gaps that README.md and NOTES.md name.
- Menus of up to 21,845 screens, and sites of up to 10,000 pages. Smaller sites also had a wrong Back, a limited history, or crashes at random or after a long run.

The small programs below have a line for each state, and start in the first. `!` is a crash, and the key is the part of a name before any `#`, as in tests/machines.tests. `max_steps` is 1,000 unless it's given.

### Bug 1. With a declared welcome screen, recipes can't be followed, and a fixed problem is never gone
Input: the first reset leads to "welcome", and every later one to "home". `is_home` picks out "home", as README.md says to.

    welcome: Continue > home
    home: Tickets > tickets
    tickets: Pay > !, Back > home

Right answer: the error's recipe is `reset > "Tickets" > "Pay"`, and is reproduced. SPEC.md promises reproducible errors, this one happens every time, and 991 steps are left over. Once "Pay" is mended, the saved problem is gone.

What it did: it finished in 9 steps, and gave `reset > "Continue" > "Tickets" > "Back" > "Tickets" > "Pay" (seen, but not reproduced)`. No later reset offers "Continue". With that saved as the list, and `Pay > home`, the error is under "Listed problems that weren't checked", and is saved again with the same recipe. So it stays accepted until someone deletes it by hand, and the gate would pass if the crash came back.

A trap and a dead control fare the same, and stay unchecked once they're mended:
- `welcome: Continue > home`, `home: Language > language` and `language:` give `reset > "Continue" > "Language" (seen, but not reproduced)`.
- `welcome: Start > sound`, `home: Sound > sound` and `sound: Mute > sound, Home > home` give `reset > "Start" > "Mute"`.

### Bug 2. An unchanged program fails the gate straight after its problems are accepted
Input: explore this program, and then explore it again with `report.saved()` as the list. Nothing in it is random, and every reset starts afresh.

    home: Offline > home#off, Sync > dialog, About > dialog#stuck
    home#off: Offline > home#off, Sync > home#off, About > dialog#stuck
    dialog: OK > home
    dialog#stuck: OK > dialog#stuck

Right answer: the second report passes, and nothing is gone. README.md's steps for gating a build say "It now passes".

What it did: the first run finished in 32 steps, and saved four problems. The second took 52, and didn't pass. It had `varies "dialog" "OK"` as new, and called `trap "dialog"` and `dead "dialog" "OK"` gone, although their recipes still show both. It only passed after a second accept. Before dead controls had recipes (c58ff03), this program passed with its own list.

### Bug 3. Some sound sites take minutes, where others of the same size take a third of a second
Input: pages 0 to n - 1, whose keys are their numbers, with a browser's history. A reset leaves just page 0 in it. Each page offers "0", "1" and "2", and then "Back" unless it's page 0. Back pops the history, and action k on page p pushes `to[3 * p + k]`. `max_steps` is 10,000,000.

    var rng = random.new(seed)
    to = List.filled_by(3 * n, i => (i / 3 + 1 + rng.below(n - 1)) % n)

Right answer: a clean report within seconds, whatever the seed. The program's own steps cost next to nothing, and README.md's slowest case is 35 seconds, for 100,000 screens.

What it did, built with `stet build`:

| n | Seed | Time | Steps |
|-|-|-|-|
| 10,000 | 1 | 0.3 s | 120,897 |
| 10,000 | 17, and 22 | Still running when stopped at 400 s | |
| 3,000 | 8 | 35 s | 191,513, where the other seeds take about 36,000 |

At both sizes, every other seed from 1 to 25 took under 2 seconds.

### For the owner to decide
These follow from README.md or NOTES.md, so they aren't counted as bugs. Each was seen, and could hurt a user.
1. **A real trap can be called clean, or gone.** Take `home: Help > help, Language > language`, `help: Close > home`, `language: Help > help#l` and `help#l: Close > language`. Nobody can get home from "language", but the report says "Nothing was found wrong". If that trap is listed with its recipe, it's gone, and saving drops it.
2. **A crash that's still there can be called gone.** A listed "Pay" that crashes on every third press was gone after 5 steps. So was one that only crashes after a coupon which the key leaves out, when it was listed with no recipe.
3. **A new crash of a listed control passes the gate,** and its message isn't printed.
4. **A forbidden action can be performed on a screen that moves after it's read.** A notice that turned into a forbidden "wipe" screen had its "OK" pressed, and the report was clean.
5. **Part of a program can be missed.** Where "Next" waits for a hidden tick and "Cancel" clears it, "Next" is called dead, and the crash behind it isn't found. A program that always resumes on a screen with no actions is clean after one step.
6. **A finished search can give dead controls very long recipes, with no remark** (the open question in NOTES.md). Take a menu of 341 screens, with four branches at each level, a Back and a dead "Share". With 3,000 steps it's finished, and a recipe has 161 actions where the map's route needs at most 5. With 21,845 screens, a shared Help and 270,000 steps, it's finished too, and prints 231 MB.
7. **A declared welcome screen with two buttons can never pass.** With `welcome: Continue > home, Skip > home`, "Skip" stays untried, which no list can accept. It would have to be forbidden, and README.md doesn't say so.
8. **Accepting can make a finished search unfinished,** if `max_steps` is tight, since the new list's recipes cost steps. That or bug 2 failed 43 of the generated programs that had finished with few steps.
