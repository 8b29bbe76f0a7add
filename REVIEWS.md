# Reviews

## 2027-01-08, at 888dc2a

Two bugs, both in rare logs. None was found in `--from` and `--to` themselves.

### What was tried
- Periods: both edges, UTC offsets, fractions, clock changes, unreadable times and equal ends.
- 4,000 random logs, with ties, reused numbers, rows that don't fit and years from 1 to 9999, with targets and without. None panicked, and each report without a period was the same as at 9b9ff57. Three periods that meet gave the whole log's stories, sums and bulk clears between them.
- Input: a BOM, CR LF, semicolons, tabs, stray quotes and commas, a repeated column, a file cut short, the same file twice, a link and pipes. Each was read rightly or refused with its line.
- 4.7 million events: right totals, in 11 s and 2 GB.
- The gaps that README.md and NOTES.md name. See "For the owner to decide".

### Bug 1: a skipped fire joins two earlier parties

    time,branch,check,event,course,table,item,dish,station
    2027-01-06 19:00:00,Moda,1,order,mains,5,1,Adana,grill
    2027-01-06 19:01:00,Moda,1,hold,mains,,,,
    2027-01-06 19:15:00,Moda,1,pickup,mains,,,,
    2027-01-06 19:20:00,Moda,1,order,mains,5,2,Salata,cold
    2027-01-07 19:00:00,Moda,1,order,mains,9,3,Pide,oven
    2027-01-07 19:10:00,Moda,1,done,,,3,,
    2027-01-07 19:11:00,Moda,1,pickup,mains,,,,
    2027-01-08 19:00:00,Moda,1,order,mains,2,1,Adana,grill
    2027-01-08 19:01:00,Moda,1,fire,mains,,,,

**The right answer** is the report that the log gives without its last row: table 9 has its own story on 7 January, and waited 11m. The program skips that row ("the course wasn't on hold"), and NOTES.md says that a skipped event changes nothing. It also says that a plate like the Salata only keeps the number if its hold is later fired, which this one never is.

**The program** joins table 9 to the party of 6 January, as "mains, round 2", with "moved from table 5 to 9" and "The table waited 1431m". With `--from "2027-01-07 00:00:00" --to "2027-01-08 00:00:00"` it says "No course matches."

### Bug 2: "No dish held up the others", though a plate sat 28m for them

    time,branch,check,event,course,table,item,dish,station
    2027-01-06 19:00:00,Moda,1,order,mains,5,1,Adana,grill
    2027-01-06 19:00:00,Moda,1,order,mains,5,2,Pide,oven
    2027-01-06 19:00:00,Moda,1,order,mains,5,3,Salata,cold
    2027-01-06 19:02:00,Moda,1,done,,,3,,
    2027-01-06 19:30:00,Moda,1,done,,,1,,
    2027-01-06 19:30:00,Moda,1,done,,,2,,

**The right answer** is "No one station is known to have held the table up.", as the program says if the course is picked up at 19:31. NOTES.md says that a plate with no pickup stays on the pass, and that a story only says that no dish held up the others if none sat for another. The Salata was on the pass from 19:02, while the others cooked until 19:30.

**The program** says "No dish held up the others.", and exits with 0. It says the same if only the Salata's pickup is missing, or if the Adana and the Pide are never done and all three are voided at 19:50.

### For the owner to decide
Each of these follows README.md or NOTES.md, but could mislead a manager. The first six exit with 0.

1. **A void at closing time is charged to the kitchen.** An Adana and a Salata are ordered at 19:00. The Adana is done at 19:10 and picked up. The Salata is never marked, and is voided at 23:30. "The cold station cost the table 260m", with targets or without, which would swamp a service's Delay.
2. **An abandoned order on hold swallows the next day's party,** if its item ids are new. That party's 45m Adana is all "on hold" and isn't timed, and a report on its day says "No course matches."
3. **A missed pickup joins lunch to dinner,** if the number is reused within 8 hours. Orders at 13:00 and 19:00 make one round: "The table waited 401m", and lunch's plate adds 40m to the oven's Others sat. That round belongs to lunch's period.
4. **A stray fire ends yesterday's hold.** A held course goes out unfired, and its remake then takes 35m. The next day, that number's course is fired just before its first order. The hold becomes 1440m, and the remake's kitchen time is gone.
5. **A small clear is averaged.** Three tickets that are marked in the same second, 108m to 110m after their orders, give an Average of 109m.
6. **Cooking during a hold shrinks the average.** An Adana that's held from its order for 30m, and marked 5s after the fire, has an Average of 5s.
7. **A reused number sends events to the wrong dish,** if item ids repeat. A dinner order is skipped, and its void takes away lunch's sale. Yesterday's late mark gives today's 14m Adana a time of 30s. Both exit with 1, but the message names another row.
8. **A misspelled hold can lose a whole party.** Parties order item 1 on the same number at 12:00 and 21:00. A hold on "mian" at 17:00 is reported as skipped, but keeps the number, so all of the second party's rows are skipped too.
9. **A hold 8 hours or more before the first order is lost.** Held at 10:00, ordered at 19:00, fired at 19:30 and done at 19:42, an Adana takes 42m and not 12m. The hold and the fire are reported as skipped.

Also, time grows with the square of one course's holds. A number that's never idle for 8 hours, with a hold on every order, took 1 s for 4,000 orders and 14 s for 16,000. A real log is unlikely to have that.
