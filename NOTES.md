# Notes

## Open questions
None.

## Rules that must always hold
1. The explorer never presses something that the screen in front of it doesn't offer.
2. It never presses something that I've forbidden, not even to replay a route.
3. It calls a screen a trap only when it has tried every action that can be reached from there, and none of them led home.
4. Every link on the map is one that it saw happen in a real run.
5. The steps that it gives me for a problem are ones that it really performed, straight after a reset, and they ended in that problem.
6. It stops within the steps that I allow, and never passes off an unfinished search as a clean result.
7. It never presses anything on a screen whose key changed while it was being read.
8. A report is never clean if a reset led off the first reset's page, to a screen that I haven't marked as home.
9. A report never passes with a problem that I haven't listed, or after an incomplete search.
10. A problem is never called gone unless it was properly looked for.
11. Saved text reads back as the same problems and recipes, whatever characters the names hold.
12. Every dead control in a report has a recipe, which ends with that control.
13. No step is spent on a dead control's recipe unless a control still seems dead when there's nothing left to explore.
14. Saving never leaves a known problem with no recipe, if it was listed with one.
15. If a program isn't random and starts afresh, it takes the same steps and has the same problems with its own saved list as with none. So if that search was complete, it passes, and nothing is gone.

## Other rules
- Back should lead to a screen from which this one was entered, on the way here. So a Back that goes up to a parent that the user skipped by a shortcut is reported.
- A screen with a forbidden action isn't a trap. That action hasn't been tried, and might be the way out, so the screen only has "no known way home".
- A wizard's last screen is a trap unless it's marked as home.
- State that the keys leave out gets no harder search than this: Back is tried after each link, and a dead control gets one more press. So a screen that only opens a shared Help screen seems to have a way home if Help's return button isn't an `is_back`. And a Next that waits for a hidden tick is called dead if a Cancel clears the tick first.
- A reset counts as one step, even if it crashes, both against `max_steps` and in deciding which action is nearest. It loses a tie with a route that doesn't reset.
- Unexpected starts are in the order that resets first led to them, even if an action had led to one earlier. `is_home` is asked about the screen itself, so marking one doesn't cover the rest of its page.
- The first reset's screen is a welcome screen if every later reset has led elsewhere. The search makes at least ten of those, to tell it from one of several starts. It also makes a second reset before it ends with a dead control, if there's a step left.
- No route starts on a welcome screen. A recipe only does if no later run showed its problem, even if that makes a dead control's longer.
- If a replay begins on another screen than was planned, the same actions are performed from there, and it counts if it shows the problem. Otherwise the program is reset until it starts as planned, up to `max_retries` times.
- A crash while a screen's key or actions are read counts against the action that led there. Reading isn't a step. An action that crashed counts as tried, and makes no link.
- A control has at most one error, whatever its messages. The message is from the run in its recipe.
- A control that seems to do nothing is pressed a second time, after the others on its screen.
- Routes to dead controls are walked before the listed recipes, and again after them if those found something new. A route is skipped if a run as short has already pressed the control, or if too few steps are left for all of it, which doesn't make the search unfinished. Whatever a walk comes across is explored.
- If the shortest of those routes goes wrong, as through a shared Help screen's Back, the shortest one whose links have always behaved the same is walked. They're only tried again if something new is found.
- A dead control has a "shorter on the map, but not walked" line if the route that was next to be walked is shorter than its recipe, and needs more steps than were left. That goes for an unfinished search too. A route that was walked and went wrong is never printed.
- The order of a screen's actions is ignored, so a control that only reorders them is dead.
- If a control has three or more results, only the first two are reported as an inconsistency. The map has them all.
- A Back that leads to different screens isn't an inconsistency, even if some are on its own page. One that stays on its screen is a dead control, or an inconsistency if it only does so sometimes.
- Back isn't judged on a page that any reset led to, even a later one, or on a page that an earlier Back landed on from nowhere on the way there.
- If Back doesn't undo the link that opened its page, but goes to where the run had entered that page from earlier, it's tried after that link again, in a fresh run that enters the page only once. That run uses no Back and no link that has behaved in two ways, and is left out if there's no such run.
- A Back that has always led to one other page is tried once more, in a run of such links that never enters its page from that one. A Back that stays on its own page is never blamed.
- A way home is known if every link on it has always behaved the same, or if some run went home from that screen. So a shared Help screen's Back isn't a way out of a screen that only offers Help.
- A screen with no known way home is opened in a fresh run, which is then undone by Backs and by moves within pages. If only a welcome screen leads to it, there's no such run, so its way home is only known if the first run took it.
- A trap that several links enter from outside is one entrance, whose recipe ends with the first of them to be seen, unless it begins on another start. The map has them all.
- If a retry's first action isn't on offer, the program is reset first, so every retry takes at least one step.
- Running out of steps while recipes are being shortened doesn't make the search unfinished, unless a replay has come across something new to try, or a listed recipe is still to be replayed.
- Recipes with the same actions are one recipe. A problem keeps it once, and it's replayed once, however many problems list it. A problem's recipes stay in the order that they were listed or reported.
- A listed recipe that stops short is tried from each other start, for up to `max_retries` more resets.
- A listed recipe was performed to its end if its own replay performed every action, even if the last one crashed. It doesn't count that the search happened to take the same steps.
- Within a line, a list has to be spelled just as it would be saved: single spaces, and no other escapes, such as `\u0041` for `A`. A comment can't follow a problem on its line. A byte order mark at the start is ignored.
