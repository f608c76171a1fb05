# Notes

## Rules that must always hold
1. The explorer never presses something that the screen in front of it doesn't offer.
2. It never presses something that I've forbidden, not even to replay a route.
3. It calls a screen a trap only when it has tried every action that can be reached from there, and none of them led home.
4. Every link on the map is one that it saw happen in a real run.
5. The steps that it gives me for a problem are ones that it really performed, straight after a reset, and they ended in that problem. Every dead control has such a recipe, which ends with that control.
6. It stops within the steps that I allow, and never passes off an unfinished search as a clean result.
7. It never presses anything on a screen whose key changed while it was being read.
8. A report is never clean if a reset led off the first reset's page, to a screen that I haven't marked as home.
9. A report never passes with a problem that I haven't listed, or after an incomplete search.
10. A problem is never called gone unless it was properly looked for.
11. Saved text reads back as the same problems and recipes, whatever characters the names hold.
12. No step is spent on a dead control's recipe unless a control still seems dead when there's nothing left to explore.
13. Saving never leaves a known problem with no recipe, if it was listed with one.
14. If a program isn't random and starts afresh, it takes the same steps and has the same problems with its own saved list as with none. So if that search was complete, it passes, and nothing is gone.

## Other rules

### Steps
- A reset counts as one step, even if it crashes, both against `max_steps` and in deciding which action is nearest. It loses a tie with a route that doesn't reset. Reading a screen isn't a step.
- If a retry's first action isn't on offer, the program is reset first, so every retry takes at least one step.
- Running out of steps while recipes are being shortened doesn't make the search unfinished, unless a replay has come across something new to try, or a listed recipe is still to be replayed.

### Starts
- The first reset's screen is a welcome screen if every later reset has led elsewhere. The search makes at least ten of those, to tell it from one of several starts, and it makes a second reset before it ends with a dead control, if there's a step left. No route starts on a welcome screen. A recipe only does if no later run showed its problem, even if that makes a dead control's longer.
- If a reset leads to another screen than was planned, the same actions are performed from there, and that counts if it shows the problem. Otherwise the program is reset up to `max_retries` more times, until it starts as planned. A listed recipe that stops short uses those resets to try each other start.
- Unexpected starts are in the order that resets first led to them, even if an action had led to one earlier. They count as home in the report's other lists. `is_home` is asked about the screen itself, so marking one doesn't cover the rest of its page.

### Errors and inconsistencies
- A crash while a screen is read counts against the action that led there. So does a key that changes as it's read, and the message then names both keys. An action that crashed counts as tried, and makes no link. A control has at most one error, whose message is from the run in its recipe.
- If a control has three or more results, only the first two are reported as an inconsistency. The map has them all.

### Back
- Back should lead to a screen from which this one was entered, on the way here, so one that goes up to a parent that the user skipped by a shortcut is reported. It isn't judged on a page that any reset led to, even a later one, or on a page that an earlier Back landed on from nowhere on the way there.
- A Back that stays on its own page never goes astray, and one that leads to different screens isn't an inconsistency. One that stays on its screen is a dead control, or an inconsistency if it only does so sometimes.
- Back is tried after each link from another screen, even another Back. In two cases it's tried again in a fresh run, if there's one that uses no Back and no link that has behaved in two ways. If it didn't undo the link that opened its page, but went to where the run had entered that page from earlier, the fresh run enters the page only once, by that link. If it has always led to one other page, the fresh run never enters its page from that one.

### Ways home
- A way home is known if every link on it has always behaved the same, or if some run went home from that screen. So a shared Help screen's Back isn't a way out of a screen that only offers Help. A screen with no known way is opened in a fresh run, which is then undone by Backs and by moves within pages.
- A trap that several links enter from outside is one entrance, whose recipe ends with the first of them to be seen, unless it begins on another start. The map has them all.

### Dead controls
- A control that seems to do nothing is pressed a second time, after the others on its screen. The order of a screen's actions is ignored, so a control that only reorders them is dead.
- The shortest route on the map to each dead control is walked before the listed recipes, and again only if something new is found. Whatever a walk comes across is explored. If the route goes wrong, the shortest one whose links have always behaved the same is walked next. A route is skipped if a run as short has already pressed the control, or if too few steps are left for all of it, which doesn't make the search unfinished. The "shorter on the map, but not walked" line shows the route that was next to be walked, if it's shorter than the recipe and needs more steps than were left, even in an unfinished search. It never shows one that went wrong.

### Lists of problems
- Recipes with the same actions are one recipe. A problem keeps it once, and it's replayed once, however many problems list it. A problem's recipes stay in the order that they were listed or reported.
- A listed recipe was performed to its end if its own replay performed every action, even if the last one crashed. It doesn't count that the search happened to take the same steps.
- Within a line, a list has to be spelled just as it would be saved: single spaces, and no other escapes, such as `\u0041` for `A`. A comment can't follow a problem on its line. A byte order mark at the start is ignored.
