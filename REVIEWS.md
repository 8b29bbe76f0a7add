# Reviews

## 2027-01-08, at 888dc2a

Two bugs, both in rare logs. None was found in `--from` and `--to` themselves.

### What was tried
- Periods: both edges, UTC offsets, fractions, clock changes, unreadable times and equal ends.
- 4,000 random logs, with ties, reused numbers, rows that don't fit and years from 1 to 9999, with targets and without. None panicked, and each report without a period was the same as at 9b9ff57. Three periods that meet gave the whole log's stories, sums and bulk clears between them.
- Input: a BOM, CR LF, semicolons, tabs, stray quotes and commas, a repeated column, a file cut short, the same file twice, a link and pipes. Each was read rightly or refused with its line.
- 4.7 million events: right totals, in 11 s and 2 GB.
- The gaps that README.md and NOTES.md name. See "For the owner to decide".

### Bug 1: a skipped fire joins two earlier parties

    time,branch,check,event,course,table,item,dish,station
    2027-01-06 19:00:00,Moda,1,order,mains,5,1,Adana,grill
    2027-01-06 19:01:00,Moda,1,hold,mains,,,,
    2027-01-06 19:15:00,Moda,1,pickup,mains,,,,
    2027-01-06 19:20:00,Moda,1,order,mains,5,2,Salata,cold
    2027-01-07 19:00:00,Moda,1,order,mains,9,3,Pide,oven
    2027-01-07 19:10:00,Moda,1,done,,,3,,
    2027-01-07 19:11:00,Moda,1,pickup,mains,,,,
    2027-01-08 19:00:00,Moda,1,order,mains,2,1,Adana,grill
    2027-01-08 19:01:00,Moda,1,fire,mains,,,,

**The right answer** is the report that the log gives without its last row: table 9 has its own story on 7 January, and waited 11m. The program skips that row ("the course wasn't on hold"), and NOTES.md says that a skipped event changes nothing. It also says that a plate like the Salata only keeps the number if its hold is later fired, which this one never is.

**The program** joins table 9 to the party of 6 January, as "mains, round 2", with "moved from table 5 to 9" and "The table waited 1431m". With `--from "2027-01-07 00:00:00" --to "2027-01-08 00:00:00"` it says "No course matches."

### Bug 2: "No dish held up the others", though a plate sat 28m for them

    time,branch,check,event,course,table,item,dish,station
    2027-01-06 19:00:00,Moda,1,order,mains,5,1,Adana,grill
    2027-01-06 19:00:00,Moda,1,order,mains,5,2,Pide,oven
    2027-01-06 19:00:00,Moda,1,order,mains,5,3,Salata,cold
    2027-01-06 19:02:00,Moda,1,done,,,3,,
    2027-01-06 19:30:00,Moda,1,done,,,1,,
    2027-01-06 19:30:00,Moda,1,done,,,2,,

**The right answer** is "No one station is known to have held the table up.", as the program says if the course is picked up at 19:31. NOTES.md says that a plate with no pickup stays on the pass, and that a story only says that no dish held up the others if none sat for another. The Salata was on the pass from 19:02, while the others cooked until 19:30.

**The program** says "No dish held up the others.", and exits with 0. It says the same if only the Salata's pickup is missing, or if the Adana and the Pide are never done and all three are voided at 19:50.

### For the owner to decide
Each of these follows README.md or NOTES.md, but could mislead a manager. The first six exit with 0.

1. **A void at closing time is charged to the kitchen.** An Adana and a Salata are ordered at 19:00. The Adana is done at 19:10 and picked up. The Salata is never marked, and is voided at 23:30. "The cold station cost the table 260m", with targets or without, which would swamp a service's Delay.
2. **An abandoned order on hold swallows the next day's party,** if its item ids are new. That party's 45m Adana is all "on hold" and isn't timed, and a report on its day says "No course matches."
3. **A missed pickup joins lunch to dinner,** if the number is reused within 8 hours. Orders at 13:00 and 19:00 make one round: "The table waited 401m", and lunch's plate adds 40m to the oven's Others sat. That round belongs to lunch's period.
4. **A stray fire ends yesterday's hold.** A held course goes out unfired, and its remake then takes 35m. The next day, that number's course is fired just before its first order. The hold becomes 1440m, and the remake's kitchen time is gone.
5. **A small clear is averaged.** Three tickets that are marked in the same second, 108m to 110m after their orders, give an Average of 109m.
6. **Cooking during a hold shrinks the average.** An Adana that's held from its order for 30m, and marked 5s after the fire, has an Average of 5s.
7. **A reused number sends events to the wrong dish,** if item ids repeat. A dinner order is skipped, and its void takes away lunch's sale. Yesterday's late mark gives today's 14m Adana a time of 30s. Both exit with 1, but the message names another row.
8. **A misspelled hold can lose a whole party.** Parties order item 1 on the same number at 12:00 and 21:00. A hold on "mian" at 17:00 is reported as skipped, but keeps the number, so all of the second party's rows are skipped too.
9. **A hold 8 hours or more before the first order is lost.** Held at 10:00, ordered at 19:00, fired at 19:30 and done at 19:42, an Adana takes 42m and not 12m. The hold and the fire are reported as skipped.

Also, time grows with the square of one course's holds. A number that's never idle for 8 hours, with a hold on every order, took 1 s for 4,000 orders and 14 s for 16,000. A real log is unlikely to have that.

## 2027-01-08, a second review, at c8da61e

Two more bugs, which both give a wrong answer with exit 0. The code hasn't changed since the review above, so its bugs are still open, and the numbers here go on from its own.

### What was tried
- Loads, bulk clears and filters: 500 random services over midnight, with holds, remakes, voids, moves, lost events and various `--clear-` options, half of them with targets. Every Usual load, and the time and size of all 1,280 bulk clears, matched a separate slow model. `--table`, and `--worst` with `--branch`, chose the right stories. Two exports that overlap gave the same report as one.
- Targets and options: 32 ways to write a length of time, 11 odd files of targets, zones and extreme numbers. The only slip is harmless: a target of `1.0000000001s` is taken as 1s, though `--clear-age` refuses it.
- Names with line breaks, escapes, direction marks and wide characters, a story over a clock change, and pipes that stall for over 2 minutes. All were handled rightly.
- Size: 7,300 files, 100,000 different dishes, a clear of 100,000 plates, a round of 10,000 and 300,000 skipped rows each took under 1 s. One check with 40,000 rounds and moves took 2.5 s.
- Rules that meet: a mark in the second that its plate leaves, and a dish that's added during a hold or just before the pickup. Both bugs are there.

### Bug 3: a ticket that's marked just after its void or remake counts as cooked

    time,branch,check,event,course,table,item,dish,station
    2027-01-06 19:00:00,Moda,1,order,mains,5,1,Adana,grill
    2027-01-06 19:00:00,Moda,1,order,mains,5,2,Pide,oven
    2027-01-06 19:00:20,Moda,1,void,,,2,,
    2027-01-06 19:00:20,Moda,1,done,,,2,,
    2027-01-06 19:12:00,Moda,1,done,,,1,,
    2027-01-06 19:13:00,Moda,1,pickup,mains,,,,

**The right answer** is "No dish held up the others.", with no delay and no Timed Pide, as the program says if the Pide's mark is at 19:00:21. README.md and NOTES.md say that rows of the same second are in the order that they happened. NOTES.md says that a plate that's replaced or voided before it's marked never counts as ready, and has no cooking time. A screen that closes a canceled ticket by itself would log this for every void.

**The program** says "Held up by Adana: the grill cost the table 11m40s.", and gives the Pide and the oven an Average of 20s. A remake does the same to the average. If a lone dish is replaced at 19:00:20, its old ticket is then marked in that second, and the remake takes 12m, it has Timed 2 and an Average of 6m10s. That should be 1 and 12m.

### Bug 4: a dish that was only ever on hold is blamed for another dish's delay

    time,branch,check,event,course,table,item,dish,station
    2027-01-06 19:00:00,Moda,1,order,mains,5,1,Adana,grill
    2027-01-06 19:00:00,Moda,1,order,mains,5,2,Salata,cold
    2027-01-06 19:02:00,Moda,1,done,,,2,,
    2027-01-06 19:30:00,Moda,1,done,,,1,,
    2027-01-06 19:31:00,Moda,1,hold,mains,,,,
    2027-01-06 19:32:00,Moda,1,order,mains,5,3,Köfte,grill
    2027-01-06 19:38:00,Moda,1,done,,,3,,
    2027-01-06 19:40:00,Moda,1,fire,mains,,,,
    2027-01-06 19:41:00,Moda,1,pickup,mains,,,,

**The right answer** is "Held up by Adana: the grill cost the table 28m." SPEC.md asks for the dish that held the table up, and never charges time on hold to the kitchen. The 28m ran from 19:02 to 19:30, when only the Adana was cooking. The Köfte was marked last, but it was ordered after that delay and was ready before the fire, so it cost the table nothing. With targets, the program does name the Adana.

**The program,** without targets, says "Held up by Köfte: the grill cost the table 28m." Held up is 1 for the Köfte and 0 for the Adana. It also doesn't say how busy the grill was: the story has no line for its load, and Load then is "-". The station and its 28m are right.

### For the owner to decide
These are named in README.md or NOTES.md, or look deliberate, but could mislead a manager. All but the last exit with 0.

10. **A slip at the till takes the blame.** Without targets, a Salata is done at 19:02 and an Adana at 19:30. A Pide is ordered at 19:30:10 and voided 5s later, before the pickup. The grill's Delay drops from 28m to 0s, and the oven gets 28m10s of Others sat. If the slip is a Köfte, it's "Held up by Köfte: the grill cost the table 28m05s."
11. **A mark just after the pickup is trusted, if it's in the same second.** An Adana is done at 19:10. The course is picked up at 19:30:00, and its Salata is then marked. The cold station is blamed for 20m and averages 30m, with targets or without. A second later, nobody is blamed. README.md says that a plate that's picked up before it's marked is in doubt, but src/attempts.tests expects this one to be ready. One of them should change.
12. **A void doesn't end a hold.** A course's only dish is held at 19:01 and voided at 19:05, so the server has nothing to fire. A Pide that's ordered for that course at 19:30 takes 45m, against a target of 10m. It's all "on hold", and "The kitchen was on time."
13. **A slow batch from the oven isn't late.** Four tables' pides take 37m to 40m, against a target of 10m, are marked within 6s and are picked up in the next minute. That's a bulk clear, so the heading says "0 late, 4 in doubt", and the oven's Delay is 0s.
14. **`--worst` can pass over the worst wait.** With targets, `--worst 1` chooses a table that was 1m late over one whose Adana took 125m, since that plate is stale.
15. **A misspelled target is ignored in silence,** if its station has a row with no dish. With `grill,adana,12m` and `grill,,40m`, a 30m Adana is "on time".
16. **Pickups at closing time raise the whole evening's load.** Three plates from 18:00 are never marked, and are picked up at 23:30. An Adana that's alone on the grill at 21:00 is told as "4.0 plates on at once".
17. **One day's log hides a clear of last night's tickets.** The grill marks four of them within 3s, and a 30s-old Adana with them. The four are skipped, since their orders aren't in the file. No bulk clear is listed, and the Adana has an Average of 30s.
