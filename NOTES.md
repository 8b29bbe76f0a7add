# Notes

## Open questions
None.

## Rules that must always hold
1. A remake stays attached to its original dish, and never counts as another sale.
2. Time when the server asked to hold a course is never charged to the kitchen, however long the party's food has been on hold. A plate that was only on its screen during a hold is never blamed.
3. No cooking time average has a plate that was bulk-cleared, is stale, or left before it was marked, even within one second.
4. No dish or station is blamed on the strength of a time that can't be trusted, and no lateness or delay is more than it would be if the real times were known.
5. Every second that a table or a plate waited is counted once: kitchen, hold or pickup.
6. A course stays one story when its guests move to another table.
7. No event is dropped in silence.
8. Others sat never includes time on hold or time that's in doubt, and never charges a station for its own plate that sat until it was remade.
9. With targets, a dish that's made once and within its target is never blamed.
10. When one period ends where the next begins, no round is in both, and none falls between them.

## Other rules

### Events
- Times lose their fractions of a second, in the log and in `--from` and `--to`. Events of the same second are taken in the order of the files and their rows.
- A remake, a void or a pickup may name any of a dish's items, and acts on its latest plate.
- An order that names another table moves the party there.
- A check's number is used by an order, a hold, or the fire of a course that has a plate that's neither marked nor gone. After 8 hours without use, an order or a hold begins a new party, unless the latest party has such a plate on hold and would accept the event. Other events always go to the number's latest party. A skipped event changes nothing, apart from the hold and the fire under README's Limits.
- A hold may come before its course's first order. If the course is never fired, or is held again first, the hold ends when a pickup leaves none of it in the kitchen. So a plate that's added after that pickup is only on hold, and only keeps the number, if the hold is later fired.

### Plates
- A plate that's replaced or voided before it's marked never counts as ready, even if it's left on its screen too long or bulk-cleared later.
- A plate is stale by when it's marked, even if it had already left. So if one that was left too long is marked later, its story says that it was bulk-cleared.
- Time on hold doesn't make a ticket old, and a fresh ticket that's marked during a bulk clear is bulk-cleared too.
- A remake has its own cooking time in the averages. A plate that's finished during a hold has none.
- A plate is lost if the log never has it leave, and it's either bulk-cleared or never marked. If it may have been cooking after everything else in its round, the table's wait isn't given.
- A station's load includes the plate in question, and leaves out plates that are on hold or lost. Any other plate whose time is in doubt counts until it's marked or gone. It's taken over all of a named plate's cooking time, and not just its delay.

### Blame without targets
- A station's delay begins when every other station has finished its plates that aren't passed over, and either another dish is ready or a remake has been ordered. A plate that's in doubt is taken to have finished as late as it could have.
- Stations that finish in the same second aren't blamed, but one that's last by a second gets all of the round's Others sat.
- A dish that's done and then voided still counts as ready, so another's delay runs on past the void.
- A plate that's voided within its 60 seconds is passed over whether or not it's marked, on hold or already picked up, and so is one that's ordered and done in the same second. A plate that's passed over still counts in waits, loads, Others sat, its own station's delay and whether another dish is ready. If all of a round's plates are, nobody is blamed, and the story gives the load for the one that ended last.
- A story only says that no dish held up the others if no time is in doubt, and no plate sat for another. One did if it was on the pass while the other was on a screen, outside a hold, even if it was later voided or never left.

### Blame with targets
- A dish's time on the pass or at the table counts against its remake.
- A story gives the longest delay first, with ties in the order grill, oven, cold.
- Dishes that have no target are named once each, with their station, in the order that they were first ordered. Skipped events aren't listed then, since there's no report.

### Stories
- If a station's plates tie for last, or for the most late seconds, the first trusted one to be ordered is named. A remake goes by its own order there, and not by its dish's.
- A dish that's voided late can still be the one that held the table up, unless its time is in doubt.
- A story says "at most" of the table's kitchen time if any of its plates is in doubt, and of a plate's wait if that takes in time when only doubtful plates were on a screen.
- A story's heading has the date of its first order. Where its timeline reaches another day, a line gives that date.
- A mark that follows its plate's void, remake or pickup in the same second came too late, and is last in that second's timeline. A late mark in a later second has the usual place.

### Choosing what's shown
- `--table` finds a party by any table that it sat at.
- `--branch`, `--table` and `--worst` change no number, and a period changes none in a story. Skipped events are listed whatever is shown.
- `--worst` ranks by kitchen time even if that's only known "at most". Rounds whose wait isn't given come last. With targets, all of that only breaks ties in late seconds.
- A course with rounds in two periods counts as a course in each, and its rounds keep their numbers. A period that has only a dish's remake lists the dish, with the remake and no sale. A void takes the sale away, even if it comes in a later period.
- Bulk clears are found in the whole log. One that's listed for a period gives all of its plates, even those of other periods.
- If neither `--from` nor `--to` can be read, only `--from` is named.
