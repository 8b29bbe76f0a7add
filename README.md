# Why the Table Waited

`waited` is a command for kitchen managers. It reads a log of a restaurant's kitchen screen events, and tells which dish and station held each table up, how busy that station was, and how long the other plates sat cooling.

Here is a short log, examples/one-table.csv:

    time,branch,check,event,course,table,item,dish,station
    2027-01-06 19:00:00,Moda,41,order,mains,12,1,Adana kebap,grill
    2027-01-06 19:00:00,Moda,41,order,mains,12,2,Lahmacun,oven
    2027-01-06 19:06:00,Moda,41,done,,,2,,
    2027-01-06 19:15:00,Moda,41,done,,,1,,
    2027-01-06 19:16:00,Moda,41,pickup,mains,,,,

Build the command, and ask it about table 12:

    stet build -o tmp/waited
    tmp/waited examples/one-table.csv --table 12

It tells this story:

    Moda, table 12, mains (check 41, 2027-01-06)
      19:00:00  ordered       Adana kebap (grill), Lahmacun (oven)
      19:06:00  done          Lahmacun
      19:15:00  done          Adana kebap
      19:16:00  picked up     Adana kebap, Lahmacun
      The table waited 16m: 15m in the kitchen, 1m for pickup.
      Held up by Adana kebap: the grill cost the table 9m.
      The grill had 1.0 plates on at once, and usually has 1.0.
      Lahmacun sat 10m: 9m for other dishes, 1m for pickup.
      Adana kebap sat 1m: 1m for pickup.

## The log

Give the command one or more UTF-8 CSV files, or standard input. Columns are found by name, and rows may be in any order, except that those of the same second have to be in the order that they happened. Every row has a `time`, `branch`, `check` (the party's bill) and `event`. A time looks like `2027-01-06 19:00:00`, and is in Istanbul unless it has a UTC offset or you give `--zone`. The command reads no other form, so a kitchen screen's own export has to be converted.

| Event | Its other columns | Meaning |
|-|-|-|
| `order` | `course`, `table`, `item`, `dish`, `station` | One plate for the `grill`, `oven` or `cold` station. `item` is its id within the check |
| `hold`, `fire` | `course` | The server holds or releases the course |
| `done` | `item` | The station marks the plate finished |
| `remake` | `item`, `replaces` | A new plate, with a new id, in place of an earlier item |
| `void` | `item` | The dish is canceled |
| `move` | `table` | The party changes tables, unless it's there already |
| `pickup` | `item`, or else `course` | That dish leaves the kitchen, or all that's left of the course does |

## Words that this page uses

- A *dish* is what a guest ordered, and a *plate* is one attempt at it. A remake is another plate of the same dish.
- A plate is *on its screen* from its order until it's marked done, picked up, replaced or voided. Once it's done, it sits on *the pass* until it leaves.
- A *round* is the plates of a course that are in the kitchen together, and each round has its own story. Most courses have one. A dish that's added or sent back after all the rest have left starts another.
- A *ticket* is one course's plates at one station. In a *bulk clear*, a cook marks a screenful of old tickets at once, so the marks don't say when the food was ready.
- A plate's time is *in doubt* if it was bulk-cleared, was picked up before it was marked done, was left on its screen too long (2 hours, unless you change that), or is still on its screen when the log ends. Any other plate's time is *trusted*, and only such a plate can be blamed.

## The report

With no options, the report tells every round's story, and then gives each branch's totals. These commands choose from it, using a longer log:

    tmp/waited examples/evening.csv                              # every story, then the totals
    tmp/waited examples/evening.csv --branch Kadıköy --worst 2   # the most kitchen time
    tmp/waited examples/evening.csv --totals                     # no stories
    tmp/waited examples/evening.csv --table 12                   # no totals

The last of those finds a party that had a hold, a move and a remake:

    Kadıköy, table 7, mains (check 41, 2027-01-06)
      19:00:00  ordered       Adana kebap (grill), Kıymalı pide (oven), Çoban salata (cold)
      19:01:00  held          by the server
      19:06:00  released      after 5m
      19:08:00  moved         from table 12 to 7
      19:09:00  done          Çoban salata
      19:15:00  done          Kıymalı pide
      19:16:00  ordered       Adana kebap remake (grill)
      19:28:00  done          Adana kebap remake
      19:29:00  picked up     Kıymalı pide, Çoban salata, Adana kebap remake
      The table waited 29m: 23m in the kitchen, 5m on hold, 1m for pickup.
      Held up by Adana kebap remake: the grill cost the table 13m.
      The grill had 2.3 plates on at once, and usually has 2.3.
      Çoban salata sat 20m: 19m for other dishes, 1m for pickup.
      Kıymalı pide sat 14m: 13m for other dishes, 1m for pickup.
      Adana kebap remake sat 1m: 1m for pickup.

Unless you give target times, the blame goes to the station whose plate was last, or to nobody if one that's in doubt could have been. A trusted plate is *passed over* if it's voided 60 seconds or less after its own order, or if it spent no time on its screen outside a hold. It isn't taken as the last, and no other station's delay waits for it.

Each branch's totals have a row for each station and each dish, with these columns:

| Column | Meaning |
|-|-|
| Held up | Courses that it held up |
| Delay | Time in those courses when it alone kept the table waiting |
| Others sat | Time that finished plates are known to have waited on the kitchen in those courses, until their pickup or remake, added up. A station isn't charged for its own plate that sat until it was remade |
| Load then, Usual load | Plates cooking at once, on average, beside the late dishes and beside any dish |
| Sold, Remakes | Dishes ordered and not voided, and the extra plates that were ordered as remakes |
| Bulk-cleared | Plates marked done in a bulk clear |
| Timed, Average | Plates whose cooking time is known, and its average |

The exit code is 0 for a clean report, and 1 if events that didn't fit were skipped, which are listed on standard error. It's 2, with no report, for a bad option, a file or row that can't be read, or a target that's missing or repeated, and 3 if the report couldn't be written.

## Bulk clears

A bulk clear is one station marking 4 tickets done within 10 seconds, each at least 10 minutes old. Change that with `--clear-tickets`, `--clear-within` and `--clear-age`.

One stale plate also makes a bulk clear, which takes in all that its station marked within `--clear-within` before or after it. A plate is stale if it's marked 2 hours or more after it was ordered, not counting time on hold. Change that with `--clear-stale`. Clears that share a plate are joined.

A plate that's voided or replaced before it's marked, `--clear-stale` or more after its own order, not counting time on hold, was *left on its screen too long*. Its time is in doubt, so nobody is blamed for it, but only a mark makes a bulk clear.

## One service

`--from TIME` and `--to TIME` limit the report to a period. Either may be given alone. Each is written as a time in the log is, so it follows `--zone` unless it has a UTC offset. `--from` has to be before `--to`.

    tmp/waited examples/evening.csv --from "2027-01-06 19:10:00" --to "2027-01-06 19:30:00" --totals

That prints:

    == Kadıköy: 1 course

    Station  Held up  Delay  Others sat  Load then  Usual load
    grill          0     0s          0s          -         2.3
    oven           1  3m30s          9m        1.2         1.2

    Dish           Sold  Remakes  Bulk-cleared  Timed  Average  Held up
    grill             2        0             0      2      12m        0
      Adana kebap     1        0             0      1      11m        0
      Tavuk şiş       1        0             0      1      13m        0
    oven              1        0             0      1   16m30s        1
      Lahmacun        1        0             0      1   16m30s        1

A round is in the period if its first plate was ordered at or after `--from`, and before `--to`. It then counts in full, even if it ends later. The stories and the totals cover only those rounds, and `--branch`, `--table` and `--worst` choose among them. A bulk clear is listed only if it marked one of their plates. If the log has orders but the period has no round, the report is "No course matches."

Load then is taken beside the period's late dishes, and counts every plate that was cooking with them. Usual load is the whole log's, so the period can be compared with it.

## Target times

With `--targets FILE`, a station is blamed for being late, and not for being last. The file is a CSV that covers all branches, and its columns and names are read as the log's are. This is examples/targets.csv:

    station,dish,target
    grill,Adana kebap,12m
    grill,Tavuk şiş,14m
    oven,Kıymalı pide,10m
    oven,Lahmacun,7m
    cold,,4m

A target is written as for `--clear-age`, and is at least 1s. A row with no dish covers its station's other dishes. Every accepted order needs a target, even if it's voided, filtered out or outside the period, and no station and dish may have two rows.

    tmp/waited examples/evening.csv --targets examples/targets.csv --table 12

The story from Kadıköy above then has this verdict:

      The kitchen was 11m late.
      Held up by Adana kebap remake (target 12m): the grill cost the table 11m.
      The grill had 2.3 plates on at once, and usually has 2.3.

A plate is overdue once its target has passed since its dish was first ordered, not counting time on hold, so a remake gets no new time. A round is late in each second in which it isn't on hold, it has a plate with a trusted time on a screen, and all its plates that are on a screen are overdue. If any of its times is in doubt, its story says "at least", or that it isn't known to have been late. `--worst` ranks by late seconds first.

A station's delay is the late seconds in which it has a trusted plate of that round on its screen, and the one with the most late seconds is named. **Delays can overlap:** several stations can be blamed for the same second, so their delays can add up to more than the round was late.

A branch's heading counts the courses that had a late round, and as "in doubt" the others that have a doubtful time. These columns change, or are added:

| Column | Meaning with targets |
|-|-|
| Held up | Courses in which the station was blamed, or the dish was named |
| Delay | The station's delays, added up |
| Others sat | Time that finished plates sat during those delays, apart from its own that sat until they were remade |
| Target | The dish's target |
| Over | Timed plates whose own cooking time was more than the target |

## Limits

The log can't always tell two parties apart, because tills use a check's number again.

- A number that's reused within 8 hours joins two parties. If their item ids repeat, the second party's orders are skipped, and its marks and voids go to the first party's dishes.
- An abandoned order that's still on hold can join the next day's party to its own, and then all of that party's cooking counts as time on hold.
- A late mark goes to its number's latest party, so yesterday's ticket can give today's dish a short time.
- A hold with no unmarked plate doesn't keep a number past 8 hours. So one that comes 8 hours or more before the party's first order is skipped, along with its fire, and the kitchen is charged for the time on hold.
- A hold on a misspelled course is skipped but still keeps its number, so a later party can be joined to the earlier one, or have all of its rows skipped.
- If a held course goes out unfired, a stray fire on that number, even the next day, stretches the hold until then and hides any cooking in between.
- If such a course then gets a plate that's never marked, a later party's fire can join two earlier parties, even though that fire is skipped.

The log only shows what was marked, which isn't always what happened.

- A missed pickup can join two rounds, or even lunch to dinner if the number is reused.
- Cooking during a hold shrinks the average, so a dish that's held from its order and marked 5s after the fire counts as taking 5s.
- A void doesn't end a hold, so if a held course's only dish is voided, one that's ordered for it later is on hold too, however long it takes.
- An unmarked plate that's voided or replaced sooner than `--clear-stale` is believed to have been cooking until then.
- Unmarked plates that are only picked up at closing time raise their station's load for the whole evening.
- Without targets, a dish that's added late can take the blame, unless it's passed over.

Finding bulk clears is a guess.

- A clear that's smaller or slower than the options say, and has no stale plate, isn't detected, so its times are averaged.
- A slow batch that really was finished together, such as four tables' pides, looks like a bulk clear, so it's in doubt and isn't counted as late.
- With targets, `--worst` can miss the worst wait, since a plate that really took 2 hours is stale and adds no lateness.
- One day's log hides a clear of last night's tickets, whose marks are skipped for lack of orders, so a fresh plate that's cleared with them is averaged.

There are also limits on targets and on size.

- If a dish is misspelled in the targets, and its station has a row with no dish, it gets that row's target with no warning.
- A target's digits below a nanosecond are dropped, so `1.0000000001s` is taken as 1s, though `--clear-age` refuses it.
- The log is held in memory, and 4.7 million events took about 10 seconds and a little over 2 GB.
- The time grows with the square of one course's holds, and 16,000 of them took 14 seconds.

## What's proved, and what's only tested

A proof covers every input that the code gives an answer for, and a test only covers those that it tries. The proofs here begin at the events that were read, and end at the numbers that are handed over to be printed. `stet prove --thorough` checks them, and `stet test --thorough --scripts` runs the tests.

### Proved

Where a part of a rule is only tested, its last line says so.

**A remake is never another sale.**

- Only an order adds a dish, and only a void takes its sale away.
- A remake belongs to the same dish as the plate that it replaces.
- Sold counts each dish that wasn't voided once, in the round of its original plate. Remakes counts the extra plates.

**Time on hold is never charged to the kitchen.**

- No second on hold is in a table's kitchen time, a plate's wait for other dishes, a delay, Others sat or a cooking time.
- A plate that was only on its screen during a hold is never blamed.
- A hold that's accepted begins at once. Only its course's fire can end it, or a pickup that leaves none of the course behind.
- If a hold is fired before the course is held again, it lasts until that fire, even if the course went out meanwhile.
- It's only tested that a pickup does end a hold that's never fired.

**Bulk-cleared plates are left out of the averages.**

- A plate counts as bulk-cleared exactly when its station marked it in the same burst as enough old tickets, or within `--clear-within` of a stale plate. So every stale plate does.
- The Bulk-cleared column counts these plates, and they add nothing to Timed or to the seconds behind Average. Nor does a plate that left before it was marked, even within one second.
- Any other plate that was marked before it left, and not during a hold, adds its time once.
- Dividing for the average, and which clears join, are only tested.

**Without targets, the last plate takes the blame.**

- The plate that's named as last is trusted and isn't passed over, and any in its round that ended later is passed over.
- The last plate is only called unknown if one that's in doubt could have outlasted all the trusted ones that aren't passed over. Otherwise a round only has no last plate if all of its plates are passed over.
- The delay is exactly the seconds in which the last plate's station alone kept the table waiting, by the rule in NOTES.md.
- Delay and Others sat add up the rounds that the station held up, and Others sat leaves out its own plates that sat until they were remade.
- No round adds more to either than it would if every plate's real time were known.
- When a story says "No dish held up the others" is only tested.

**With targets, only a late plate takes the blame.**

- A round's lateness and each station's delay are exactly the seconds that "Target times" describes. Each station with a delay is blamed once, and no other is.
- The plate that's named is trusted and was late, and no other at its station was late for longer.
- A dish that's made once and within its target is never named.
- No lateness or delay is more than it would be if every plate's real time were known.
- Delay adds up a station's delays. Others sat adds up the time that plates sat during them, apart from its own that sat until they were remade. Over counts the Timed plates that took more than their target.
- Which row of the file gives a dish its target, refusing an order that has none, and the Target column are only tested.

**Every second of a wait is counted once.**

- Each second of a table's or a plate's wait goes to just one of kitchen, hold and pickup, and each plate is in just one round.
- The plates that count as having sat are just those that were marked done at a trusted time, and then picked up or remade.
- When a table's wait ends, and whether it's known at all, are only tested.

**A period has its own rounds, and no others.**

- A round is in a period exactly when its first plate was ordered in it, and no story is told of a round outside it.
- When one period ends where the next begins, no round is in both, and none falls between them.
- Sold, Remakes, Bulk-cleared, Timed, the seconds behind Average, Over, Delay and Others sat add up all of the period's rounds and no others. Without a period, they cover the whole log.
- It's only tested that a round's first plate is its earliest, and that each of the period's rounds gets its story.

**A move changes no course, dish or plate.**

- A known party's move is always accepted and leaves it at that table, and one to its present table changes nothing.
- It's only tested that an order moves its party.

**No event is dropped in silence.**

- Each event is either recorded for a party with its branch and check number, or listed as skipped.
- No event overwrites an earlier one, and refusing an event changes nothing that's been recorded so far. But a report isn't always the same without its skipped rows, as "Limits" shows.
- Which events are refused is only tested, and so is listing the holds and fires of a course that's never ordered.

### Only tested

Every rule above also relies on these jobs, which are only tested:

- Reading the log, the targets and the options, and putting the events in order of time.
- Deciding which party an event belongs to, when a check's number is reused.
- Applying an event to all the plates that it names, and no others. For example, a void cancels just one dish, and a course's pickup takes all that's left of it.
- Deciding where one round ends and the next begins.
- Breaking ties, and working out loads, the Held up column and the counts of courses.
- Choosing which stories, rows and bulk clears to show, and all wording and layout.

Indexes, overflow and a few internal lookups are checked at run time.

### Where the tests are

Each module's tests are beside it in src/. Those that run the whole command are in src/main.tests and in src/cases/, which has a file for each subject and one for this page's examples. src/samples.tests and src/setup.tests have the helpers that tests share. The scripts in test/ run the built program.

Random logs are also compared with three slow models in src/models/, which share no logic with the program.

- The *ledger* says what each event should do, in logs with repeated names, rows that don't fit and many events in one second.
- The *stopwatch* works out each figure from the ledger, a second at a time. It's compared with every line of the printed stories and every cell of the tables, with targets and without. It also checks the stories of short courses that are full of voids, remakes and holds, and the tables of random periods.
- The *service* acts out a random evening, writes its log and keeps its own count of sales, cooking times and waits. The program has to get the same figures from that log's rows, shuffled.

Periods that meet also have to give a random log's stories, counts of plates and bulk clears between them.
