# Why the Table Waited

`waited` rebuilds restaurant courses from kitchen screen events. It shows which dish and station held each table up, how busy that station was, and how long the other plates sat cooling. It also spots cooks clearing a screenful of old tickets, and keeps those times out of the averages.

## Running it

    stet build -o tmp/waited
    tmp/waited examples/evening.csv                              # every story, then the totals
    tmp/waited examples/evening.csv --branch Kadıköy --worst 2   # the most kitchen time
    tmp/waited examples/evening.csv --totals
    tmp/waited examples/evening.csv --table 12

The last of those prints:

    Kadıköy, table 7, mains (check 41, 2027-01-06)
      19:00:00  ordered       Adana kebap (grill), Kıymalı pide (oven), Çoban salata (cold)
      19:01:00  held          by the server
      19:06:00  released      after 5m
      19:08:00  moved         from table 12 to 7
      19:09:00  done          Çoban salata
      19:15:00  done          Kıymalı pide
      19:16:00  ordered       Adana kebap remake (grill)
      19:28:00  done          Adana kebap remake
      19:29:00  picked up     Kıymalı pide, Çoban salata, Adana kebap remake
      The table waited 29m: 23m in the kitchen, 5m on hold, 1m for pickup.
      Held up by Adana kebap remake: the grill cost the table 13m.
      The grill had 2.3 plates on at once, and usually has 2.3.
      Çoban salata sat 20m: 19m for other dishes, 1m for pickup.
      Kıymalı pide sat 14m: 13m for other dishes, 1m for pickup.
      Adana kebap remake sat 1m: 1m for pickup.

Each branch's totals are by station and by dish:

| Column | Meaning |
|-|-|
| Held up | Courses that it held up |
| Delay | Time in those courses when it alone kept the table waiting |
| Others sat | Time that finished plates waited on the kitchen in those courses, added up |
| Load then, Usual load | Plates cooking at once, on average, beside the late dishes and beside any dish |
| Sold, Remakes | Dishes ordered and not voided, and the extra plates that were ordered as remakes |
| Bulk-cleared | Plates marked done in a bulk clear |
| Timed, Average | Plates whose cooking time is known, and its average |

A bulk clear is one station marking 4 tickets done within 10 seconds, each at least 10 minutes old. Change that with `--clear-tickets`, `--clear-within` and `--clear-age`.

## The log

Give it one or more UTF-8 CSV files, or standard input. Columns are found by name, and rows may be in any order. Every row has a `time`, `branch`, `check` (the party's bill) and `event`. A time looks like `2027-01-06 19:00:00`, and is in Istanbul unless it has a UTC offset or you give `--zone`.

| Event | Its other columns | Meaning |
|-|-|-|
| `order` | `course`, `table`, `item`, `dish`, `station` | One plate for the `grill`, `oven` or `cold` station. `item` is its id within the check |
| `hold`, `fire` | `course` | The server holds or releases the course |
| `done` | `item` | The station marks the plate finished |
| `remake` | `item`, `replaces` | A new plate, with a new id, in place of an earlier item |
| `void` | `item` | The dish is canceled |
| `move` | `table` | The party changes tables |
| `pickup` | `item`, or else `course` | That dish leaves the pass, or all that's left of the course does |

The exit code is 0 for a clean report, and 1 if events that didn't fit were skipped, which are listed on standard error. It's 2, with no report, for a bad option or a file or row that can't be read, and 3 if the report couldn't be written. The log is held in memory: 4.7 million events took 7 seconds and 2 GB.

## What's proved, and what's tested

Proved, for any input that the code gives an answer for:
- Only an order adds a dish to those sold, and it adds one. A remake's plate is attached to the same dish as the plate that it replaces.
- When a wait is divided between kitchen, hold and pickup, each second is counted once, and none that's on hold goes to the kitchen.
- A plate that was found to be bulk-cleared never changes an average. A plate that counts adds exactly its time from order to done, less its holds.
- The plate that's named as last wasn't found to be bulk-cleared, didn't go out before it was marked, and no other plate that it was compared with was finished later.

Only tested: reading the log, working out when holds began and ended, following table moves, finding bulk clears, the size of each delay, station loads, and adding up and printing the report. Sales, bulk clears, kitchen time, cooling and averages are also compared with a second-by-second model on random services. Indexes and overflow are checked at run time.
