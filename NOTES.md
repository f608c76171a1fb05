# Notes

## Open questions
- **Where should Back lead?** SPEC.md doesn't say. We take it to be a screen from which this one was entered, on the way here. A Back that goes up to a parent that the user skipped by a shortcut is therefore reported.
- **Can a screen with a forbidden action be a trap?** We say no. That action hasn't been tried, and might be the way out, so the screen only has "no known way home".
- **Is a wizard's last screen a trap?** It is, unless the caller says that it counts as home.

## Rules that must always hold
1. The explorer never presses something that the screen in front of it doesn't offer.
2. It never presses something that I've forbidden, not even to replay a route.
3. It calls a screen a trap only when it has tried every action that can be reached from there, and none of them led home.
4. Every link on the map is one that it saw happen in a real run.
5. The steps that it gives me for a problem are ones that it really performed, straight after a reset, and they ended in that problem.
6. It stops within the steps that I allow, and never passes off an unfinished search as a clean result.
