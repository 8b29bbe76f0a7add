# Notes

## Open questions
None.

## Rules that must always hold
1. A remake stays attached to its original dish, and never counts as another sale.
2. Time when the server asked to hold a course is never charged to the kitchen, however long the party's food has been on hold.
3. Bulk-cleared tickets are left out of cooking time averages. No stale plate is in one.
4. No dish or station is blamed on the strength of a time that can't be trusted.
5. Every second that a table or a plate waited is counted once: kitchen, hold or pickup.
6. A course stays one story when its guests move to another table.
7. No event is dropped in silence.
8. Others sat never includes time on hold or time that's in doubt, and never charges a station for its own plate that sat until it was remade.
9. With targets, a dish that's made once and within its target is never blamed.
10. No lateness or delay is more than it would be if the doubtful plates' real times were known.
11. When one period ends where the next begins, no round is in both, and none falls between them.
12. Without `--from` or `--to`, the report covers the whole log.
13. A plate that left before it was marked is in no average, even within one second.
14. A plate that was only on its screen during a hold is never blamed.

## Other rules
- The command reads only its own CSV log, so a kitchen screen's export has to be converted.
- Times are whole seconds, and fractions are dropped. Events of the same second are taken in the order of the files and their rows.
- A mark that follows its plate's void, remake or pickup in the same second came too late, and is last in that second's timeline. A late mark in a later second has the usual place.
- A story's heading has the date of its first order. Where its timeline reaches another day, a line gives that date.
- A check's number is used by an order, a hold, or the fire of a course that has a plate that's neither marked nor gone.
- After 8 hours without use, an order or a hold begins a new party, unless the number's latest party has such a plate on hold. It still begins one if that party would refuse it, for a repeated item id or a course that's already on hold. Other events always go to the number's latest party.
- A plate that's added after a pickup emptied its held course is on hold only if that hold is later fired, so only then does it keep the number.
- An event that's skipped changes nothing. But a hold on a course that's never ordered still counts as a use of its check's number.
- A move to the party's present table is accepted, with no message and no line in the story.
- Each hold and fire of a course that's never ordered is reported as skipped.
- An order that names another table moves the party there. `--table` finds a party by any table that it sat at, and prints no totals. `--branch`, `--table` and `--worst` change no number, and a period changes none in a story.
- A hold may come before its course's first order. It lasts until the course is fired. If the course is never fired, or is held again first, it ends when a pickup leaves none of the course in the kitchen.
- A remake, a void or a pickup may name any of a dish's items, and acts on its latest plate.
- A dish that's added or sent back after the rest of its course has left starts a new round, which has its own story. A plate with no pickup stays on the pass, so any later dish of its course joins its round.
- Without targets, a station's delay begins when every other station has finished its plates that aren't passed over, and either another dish is ready or a remake has been ordered. Stations that finish in the same second aren't blamed. But a story only says that no dish held up the others if none sat for another, and no time is in doubt. For that, a plate sat for another if it was on the pass while the other was on a screen, outside a hold, even if it was later voided or never left.
- Without targets, a plate with a trusted time is passed over if it's voided 60 seconds or less after its own order, whether or not it's marked, on hold or already picked up. So is one that spent no time on its screen outside a hold, which includes one that's ordered and done in the same second.
- A plate that's passed over isn't taken as the last, and no other station's delay waits for it to finish. It still counts in waits, loads, Others sat, its own station's delay and whether another dish is ready. If all of a round's plates are passed over, nobody is blamed, and the story gives the load for the one that ended last.
- Without targets, if a station's plates tie for last, the one that was ordered first is named, unless its time is in doubt.
- Without targets, a round's Others sat all goes to the station that was last, even if that was only by a second.
- A dish that's voided late can still be the one that held the table up, unless its time is in doubt. Without targets, one that's done and then voided still counts as ready, so another's delay runs on past the void.
- A plate that's replaced or voided before it's marked never counts as ready, even if its ticket is bulk-cleared later.
- A plate that's bulk-cleared or picked up before it's marked has no cooking or cooling time. Without targets, nobody is blamed if it could have been last. Otherwise it's taken to have finished as late as it could have, so another station's delay is never overstated.
- A remake has its own cooking time in the averages. A plate that's replaced or voided before it's done has none.
- A plate that's finished during a hold isn't in the averages. One that's cooked during a hold and marked after the fire is, without its time on hold.
- A plate sits from its mark until it's picked up or remade. One that's voided on the pass isn't listed. Time when only doubtful plates were on a screen is left out of Others sat, and a story that takes it in says "at most".
- For bulk clears, a ticket is one course's plates at one station, and time on hold doesn't age it. A fresh ticket that's marked during a clear is bulk-cleared too. So are slow tickets that really were finished together, which look the same.
- A plate is stale by when it's marked, even if it had already been picked up, replaced or voided.
- A plate that was left on its screen too long is in doubt like one that's picked up unmarked, but never counts as ready. If it's marked later, that mark is stale, and the story says that it was bulk-cleared.
- A plate is lost if the log never has it leave, and it's either bulk-cleared or never marked. If it may have been cooking after everything else in its round, the table's wait isn't given.
- A station's load includes the plate in question, and leaves out plates that are on hold or lost. Any other plate whose time is in doubt counts until it's marked or gone.
- `--worst` ranks by kitchen time even if that's only known "at most". Rounds whose wait isn't given come last. With targets, all of that only breaks ties in late seconds.
- Dishes that have no target are named once each, with their station, in the order that they were first ordered. Skipped events aren't listed then, since there's no report.
- Only time on hold puts a target off, so a dish's time on the pass or at the table counts against its remake.
- For lateness, a doubtful plate is on its screen until it's marked, picked up, replaced or voided, whichever is first.
- If a station's plates tie for the most late seconds, the one that was ordered first is named. A remake goes by its own order there, and not by its dish's.
- A named plate's load is taken over all of its cooking time, and not just its late seconds.
- A story gives the longest delay first, with ties in the order grill, oven, cold.
- A dish is sold in the period of the round that has its original plate. A period that has only its remake lists the dish, with the remake and no sale. A void takes the sale away, even if it comes in a later period.
- A course with rounds in two periods counts as a course in each, and its rounds keep their numbers.
- With a period, Load then is taken beside that period's late dishes, and counts every plate that was cooking with them.
- Bulk clears are found in the whole log. One that's listed for a period gives all of its plates, even those of other periods.
- Skipped events are listed, and every order needs a target, whatever the period.
- `--from` and `--to` lose their fractions of a second before they're compared. If neither can be read, only `--from` is named.
