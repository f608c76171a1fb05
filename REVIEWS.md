# Reviews

## 2027-01-08, at 8b202b1
Tried from callers that aren't committed:
- 60,000 generated programs with dead controls and a sound Back. None was wrongly blamed, and every dead control's recipe was a shortest route.
- 200,000 generated programs, many with hidden state. Each was explored, saved and explored again with its own list, with plenty of steps and with few. None panicked. Seven failed their own list with plenty of steps (bug 2).
- Welcome screens, and the gaps that README.md and NOTES.md name.
- Menus of up to 21,845 screens, and sites of up to 10,000 pages. Smaller sites also had a wrong Back, a limited history, or crashes at random or after a long run.

The small programs below have a line for each state, and start in the first. `!` is a crash, and the key is the part of a name before any `#`, as in tests/machines.tests. `max_steps` is 1,000 unless it's given.

### Bug 1. With a declared welcome screen, recipes can't be followed, and a fixed problem is never gone
Input: the first reset leads to "welcome", and every later one to "home". `is_home` picks out "home", as README.md says to.

    welcome: Continue > home
    home: Tickets > tickets
    tickets: Pay > !, Back > home

Right answer: the error's recipe is `reset > "Tickets" > "Pay"`, and is reproduced. SPEC.md promises reproducible errors, this one happens every time, and 991 steps are left over. Once "Pay" is mended, the saved problem is gone.

What it did: it finished in 9 steps, and gave `reset > "Continue" > "Tickets" > "Back" > "Tickets" > "Pay" (seen, but not reproduced)`. No later reset offers "Continue". With that saved as the list, and `Pay > home`, the error is under "Listed problems that weren't checked", and is saved again with the same recipe. So it stays accepted until someone deletes it by hand, and the gate would pass if the crash came back.

A trap and a dead control fare the same, and stay unchecked once they're mended:
- `welcome: Continue > home`, `home: Language > language` and `language:` give `reset > "Continue" > "Language" (seen, but not reproduced)`.
- `welcome: Start > sound`, `home: Sound > sound` and `sound: Mute > sound, Home > home` give `reset > "Start" > "Mute"`.

### Bug 2. An unchanged program fails the gate straight after its problems are accepted
Input: explore this program, and then explore it again with `report.saved()` as the list. Nothing in it is random, and every reset starts afresh.

    home: Offline > home#off, Sync > dialog, About > dialog#stuck
    home#off: Offline > home#off, Sync > home#off, About > dialog#stuck
    dialog: OK > home
    dialog#stuck: OK > dialog#stuck

Right answer: the second report passes, and nothing is gone. README.md's steps for gating a build say "It now passes".

What it did: the first run finished in 32 steps, and saved four problems. The second took 52, and didn't pass. It had `varies "dialog" "OK"` as new, and called `trap "dialog"` and `dead "dialog" "OK"` gone, although their recipes still show both. It only passed after a second accept. Before dead controls had recipes (c58ff03), this program passed with its own list.

### Bug 3. Some sound sites take minutes, where others of the same size take a third of a second
Input: pages 0 to n - 1, whose keys are their numbers, with a browser's history. A reset leaves just page 0 in it. Each page offers "0", "1" and "2", and then "Back" unless it's page 0. Back pops the history, and action k on page p pushes `to[3 * p + k]`. `max_steps` is 10,000,000.

    var rng = random.new(seed)
    to = List.filled_by(3 * n, i => (i / 3 + 1 + rng.below(n - 1)) % n)

Right answer: a clean report within seconds, whatever the seed. The program's own steps cost next to nothing, and README.md's slowest case is 35 seconds, for 100,000 screens.

What it did, built with `stet build`:

| n | Seed | Time | Steps |
|-|-|-|-|
| 10,000 | 1 | 0.3 s | 120,897 |
| 10,000 | 17, and 22 | Still running when stopped at 400 s | |
| 3,000 | 8 | 35 s | 191,513, where the other seeds take about 36,000 |

At both sizes, every other seed from 1 to 25 took under 2 seconds.

### For the owner to decide
These follow from README.md or NOTES.md, so they aren't counted as bugs. Each was seen, and could hurt a user.
1. **A real trap can be called clean, or gone.** Take `home: Help > help, Language > language`, `help: Close > home`, `language: Help > help#l` and `help#l: Close > language`. Nobody can get home from "language", but the report says "Nothing was found wrong". If that trap is listed with its recipe, it's gone, and saving drops it.
2. **A crash that's still there can be called gone.** A listed "Pay" that crashes on every third press was gone after 5 steps. So was one that only crashes after a coupon which the key leaves out, when it was listed with no recipe.
3. **A new crash of a listed control passes the gate,** and its message isn't printed.
4. **A forbidden action can be performed on a screen that moves after it's read.** A notice that turned into a forbidden "wipe" screen had its "OK" pressed, and the report was clean.
5. **Part of a program can be missed.** Where "Next" waits for a hidden tick and "Cancel" clears it, "Next" is called dead, and the crash behind it isn't found. A program that always resumes on a screen with no actions is clean after one step.
6. **A finished search can give dead controls very long recipes, with no remark** (the open question in NOTES.md). Take a menu of 341 screens, with four branches at each level, a Back and a dead "Share". With 3,000 steps it's finished, and a recipe has 161 actions where the map's route needs at most 5. With 21,845 screens, a shared Help and 270,000 steps, it's finished too, and prints 231 MB.
7. **A declared welcome screen with two buttons can never pass.** With `welcome: Continue > home, Skip > home`, "Skip" stays untried, which no list can accept. It would have to be forbidden, and README.md doesn't say so.
8. **Accepting can make a finished search unfinished,** if `max_steps` is tight, since the new list's recipes cost steps. That or bug 2 failed 43 of the generated programs that had finished with few steps.

## 2027-01-08, at a265573
This looked where the review above didn't, and doesn't repeat its findings. Tried from a caller that isn't committed:
- About 280,000 generated sound programs with a stack of screens, and with tabs (`page_of`), a welcome screen or two starting screens. No Back was wrongly blamed and no trap was invented, but see bug 2.
- About 50,000 with one planted fault, each explored, accepted, mended and explored again. Every crash, trap and dead control was found, but see bugs 1 and 3.
- 90,000 whose keys hide nothing. Each passed with its own list, and was then explored with its buttons in another order.
- 100,000 with hidden state, several starts, failing resets, two Backs, few steps and another program's list. None panicked.
- Lists with a byte order mark, CR LF or Unicode spaces, and `max_steps` of 0 and 1. All were right.
- The time taken by wide screens, grids, long wizards and pages of switches (bug 4).

Programs are written as above, and `page_of` is the part of a key before any `/`. Some keep a stack of screens, which a reset leaves with just the start in it. There `>` replaces the top screen, `+` pushes one, and a bare `Back` pops one.

### Bug 1. A wrong Back on a page's second screen is missed, and the report is clean
Input: nothing here is hidden or random.

    home: Help > help/1, Files > files
    files: Help > help/1, Back > home
    help/1: More > help/2
    help/2: Less > help/1, Back > home

Right answer: "Back" on "help/2" goes astray. After `reset > "Files" > "Help" > "More" > "Back"` it leads to "home", and not to "files". README.md says that a Back which always leads to one place is caught if its screen can be opened from another, where keys hide nothing.

What it did: it finished in 10 steps with "Nothing was found wrong", and did the same with 1,000,000 steps. With `back "help/2" "Back" "home"` listed and no recipe, that's called gone. With the recipe above listed too, it's found, so the explorer agrees that it's a fault.

The same happens where every tab has a Back, and one of them is wired to home. Of 862 generated programs with tabs and one such Back, 127 were called clean. Of 644 with no tabs, none was.

### Bug 2. A sound program has screens with "no known way home", and fails the gate
Input: a stack, and a shop with two tabs, of which only the first has a Back.

    home: Shop + shop/about
    shop/about: Items > shop/items, Back
    shop/items: About > shop/about, Hat + hat
    hat: Shop + shop/about, Back

Right answer: a clean report, as README.md says of a sound program. Every screen can get home, however it was reached. After `reset > "Shop" > "Items" > "Hat"`, the way is "Back", "About" and "Back".

What it did: it finished in 19 steps, listed "hat" under "Other screens with no known way home", and didn't pass. It did the same with 1,000,000 steps. Of 500 generated programs of up to 40 pages, with Back on each page's first tab and no loops between pages, 78 got such a false alarm.

It also happens with no tabs, though rarely, if resets lead to more than one screen. Here the first reset leads to "welcome", later ones lead to "home", and `is_home` picks out "home":

    welcome: Go > home
    home: 1 + 1, 2 + 2
    1: 3 + 3, Back, 6 + 6, 2 + 2, 4 + 4
    2: Back, 5 + 5
    3: 7 + 7, 4 + 4, Back
    4: 8 + 8, Back, 7 + 7, 6 + 6
    5: Back, 7 + 7
    6: Back
    7: Back
    8: Back

It finished in 60 steps, with no known way home from "8". Without the welcome screen, it's clean.

### Bug 3. If resets lead to two screens of one page, a crash that always happens is "not reproduced"
Input: resets lead to "home/day" and "home/night" in turn. README.md allows that, since they're one page.

    home/day: Tickets > tickets
    home/night: Tickets > tickets
    tickets: Back > home/day, Pay > !

Right answer: `reset > "Tickets" > "Pay"`, reproduced. SPEC.md promises reproducible errors, those actions crash after every reset, and 982 steps are left over. Unlike the earlier review's bug 1, there's no welcome screen, and every recipe can be followed from either start.

What it did: it finished in 18 steps, with `reset > "Tickets" > "Back" > "Tickets" > "Pay" (seen, but not reproduced)`. Traps and stray Backs fare the same.
- In a menu of 341 screens, with four branches at each level, a Back and a crash on the last screen, the recipe has 387 actions. With one start it has 5.
- With the start drawn at random, the small program's crash was "not reproduced" in 447 of 1,000 explorations. With five starts, it was 891.

### Bug 4. One settings page with 14 switches takes nearly four minutes
Input: "home" offers "Settings", which opens the page with every switch off. Its keys are `s/0` to `s/16383`, since README.md says to put switches in the key and on one page. Each offers 14 actions that flip one switch each, and a Back that leads home. `max_steps` is 50,000,000.

Right answer: a clean report within seconds. The program's own steps cost next to nothing. README.md does warn that jumps to home take longer, but its figure for that is 6 seconds for 22,000 screens, and its slowest is 35 seconds for 100,000.

What it did, built with `stet build`. Each report was clean.

| Switches | Screens | Steps | Time |
|-|-|-|-|
| 12 | 4,097 | 442,371 | 7 s |
| 13 | 8,193 | 1,011,715 | 36 s |
| 14 | 16,385 | 2,293,763 | 222 s |
| 14, with "Done" in place of each Back | 16,385 | 376,833 | 51 s |
| 14, with no Back, and "Done" on `s/0` alone | 16,385 | 237,571 | 0.6 s |

### For the owner to decide
These follow from README.md or NOTES.md, so they aren't counted as bugs. Each was seen.
1. **Reordering buttons can fail the gate.** One wrong Back can hide another, depending on the order. Take `home: A > a`, `a: Back > b`, `b: Back > d, C > c`, `c: D > d, B > b` and `d: C > c, Home > home`. Only the Back on "a" is reported. Swap the buttons on "c", and the one on "b" is too. Reordering gave a new problem in 81 of 30,000 generated programs, and in 415 of 30,000 with pages.
2. **A home page with many variants often can't pass with the default `max_retries`.** With bug 3's program and ten starts drawn at random, as for a tip of the day, 749 of 1,000 explorations left an action untried, which no list can accept. None used more than 102 of its 1,000 steps. With five starts, it was 89. The report doesn't point to `max_retries`.
