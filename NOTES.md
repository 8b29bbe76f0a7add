# Notes

## Open questions
- SPEC.md names no kitchen screen or export format. The command reads a CSV log of its own, so a real export will need converting.
- SPEC.md doesn't say how many tickets make a screenful, how old is old, or how fast is "at once". All three will be options.

## Rules that must always hold
1. A remake stays attached to its original dish, and never counts as another sale.
2. Time when the server asked to hold a course is never charged to the kitchen.
3. Bulk-cleared tickets are left out of cooking time averages.
4. No dish or station is blamed on the strength of a time that can't be trusted.
5. Every second that a table or a plate waited is counted once: kitchen, hold or pickup.
6. A course stays one story when its guests move to another table.
7. No event is dropped in silence.
