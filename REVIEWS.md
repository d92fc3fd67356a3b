# Reviews

## 2027-01-09, at 6d71c54
I read all of the code, and ran the built server over UDP on made-up feeds. I tried orders on ordinary,
exact and interval trips, and with turns, layovers, loops, silence and a restart. I also tried odd and
extreme `leave_at` values, 24 kinds of odd row before a good one, odd headers and requests, a file
that's emptied, removed or replaced by an older one, and a 16 MiB file with eight signs asking at once.

I found no bug in orders to leave, and two in reading the timetable. Below, a point is in meters east
and north, and the street with e0 to e4 and the trip `out` are those of the ticket on orders.

### Bugs
1. **A stop that's mapped nearer the opposite lane, close to a U-turn, lists a bus that has passed it.**
   - Input: a shape through (0, 0), (1090, 0), (1090, 25) and (0, 25). Its trip calls at `s` (0, 0) at
     08:00, `a` (1000, 20) at 08:04, `b` (1090, 12) at 08:05, and `z` (0, 25) at 08:10. The bus is at
     (0, 0) at 08:00:00, (1000, 0) at 08:04:00, (1080, 0) at 08:04:30, and (1020, 25) at 08:05:00.
     Signs ask then.
   - Right: `a` and `b` show nothing, as they do if `a` is at (1000, 5). `a` comes before `b`, which
     is at the U-turn, so the bus is 185 m past one and 83 m past the other. NOTES.md takes the nearer
     pass only if "the order of the stops allows either", and rule 1 forbids listing a passed stop.
   - Seen: `a` shows `0 live` and `b` shows `1 live`, and nothing is logged. With the U-turn and `b`
     at 1,110 m, the whole shape is dropped as one that "doesn't pass its stops", though it passes
     each within 20 m, in order.
2. **A repeated row in stop_times.txt lists one bus twice, and lists it where its trip ends.**
   - Input: add second copies of `out`'s rows for e1 and e4, with the same `stop_sequence`. The bus is
     at 0 m at 08:00:00, and signs ask at 08:00:30.
   - Right: the feed is refused, as for a repeated stop, route or trip, since GTFS forbids it. Or else
     e1 shows one `3 live`, and e4 nothing: "A bus isn't listed at the stop where its trip ends".
   - Seen: the server starts and logs nothing. e1 shows `3 live` twice, and e4 shows `15 live`. If all
     of the file's rows are there twice, its buses are listed twice too.

### For the owner to decide
Each of these follows a written rule or limit, but could hurt a rider. I saw each, and the worst is first.

1. **Should a bus that stands still be able to move on?** On a shape that goes out to 1,100 m and back
   along the same line, a bus is held at the stop at 1,000 m. Its next row, 30 s later, has the same
   coordinates, and puts it on the way back. That stop's `6 live` and the next one's `7 live` vanish,
   and the stop after them goes from 9 minutes to 6. On a plain street, one position that's 35 m too
   far does the like: e1 is blank for the nine minutes that the bus still stands there.
2. **Should an order send a bus off early from a layover?** This is NOTES.md's first question. With a
   layover until 08:14 and an order for 08:05:30, the sign says 9 minutes at 08:04, and the bus leaves
   in one. The ticket says that an order wins "whether sooner or later".
3. **Should a hold count as traffic?** After a bus is held at e1 for ten minutes, the next bus, of
   another route and four minutes away, shows `8 live` there in place of `3 live`. The ticket asks both
   that learning is unchanged and that an order changes no other bus's minutes.
4. **Should an order count in a row that has no position?** A bus was last seen at 500 m at 08:02, and
   by 08:13 has left the signs at e1 to e3. An order for 08:18:30, meant for wherever it is by then,
   brings it back to all three, with `5 stale` at e1.
5. **Should a bad `leave_at` cost the row its turn?** A row with a turn at e2 and a `leave_at` of `8:10`
   is logged and left out, so e3 still shows `7 live` for a bus that won't come.
6. **Should an order show that a bus at a loop's terminal is about to leave?** One that's held there
   for over half a lap vanishes from every sign if the server restarts with only its latest row.
7. **Should a trip come back after its bus was sent off early?** If the bus ends it before it was due to
   start, it never began. Without a block, it's back as `timetable` rows once the bus drives another.
8. **Should an order reach a bus that's resting and still names its last trip?** It doesn't, so w4
   shows `5 live` for a bus that has been told to leave in 15 minutes.
9. **Should a bus that's held for over 90 minutes stay on the signs?** This is NOTES.md's second
   question. Even its starting stop shows nothing.

## 2027-01-09, at b6118e2
I read the program's code, and ran the built server where the review above didn't look. These were right:
- feeds with byte-order marks, CR LF, quotes, empty files, huge numbers, accents and nine Mexican zone names;
- a position file that's reached through a link which then moves, or whose folder is replaced;
- 1,000 buses' random turns and keys, which gave the same signs read at once, doubled, or in ten parts;
- 200,000 rows on shapes of 3,000 points, which took 1 s to start, or 9 s with a layover at every stop.

I also drove 3,600 buses along made-up lines and loops, most with GPS noise, and compared the signs with
where they were. None was listed 150 m or more past a stop. Eleven were missing from a stop ahead, all
on routes that go out and back along one line, as in question 4 below and question 1 above.

I found two more bugs. The two above are still open. Points and the street are as above.

### Bugs
1. **A wait that's written as two calls never counts down, so riders miss the bus.**
   - Input: `out` calls at e0 at 08:00, e1 at 08:04, e1 again at 08:14, e2 at 08:18, and so on. Each row
     has its own `stop_sequence`, so unlike bug 2 above, it's a valid feed. The bus is at 0 m at
     08:00:00, and at 1,000 m at 08:04:00 and 08:13:30. Signs ask then.
   - Right: e1 shows one `0 live` and e2 shows `4 live`, as they do if one row has both times. The bus
     is on time and leaves in 30 s, and README.md has each bus listed "only once".
   - Seen: e1 shows `0 live` and `10 live`, and e2 shows `14 live`, and nothing is logged. If the first
     call takes no riders, e1 shows just `10 live`. So does a boarding bay 15 m on, with the bus in it.
2. **Buses that take other streets wipe out what was learned of a jam.**
   - Input: three buses take 14 minutes from e1 to e2, where the timetable has four, and reach e2 at
     08:08, 08:09 and 08:10. Five buses of another route, whose shape is 2,000 m long from e1 to e2, reach
     e2 on time, from 08:14 to 08:18. All report every 30 s. At 08:25:00, a bus is at e0 for a trip like
     `out` that leaves at 08:25:30. Signs ask then.
   - Right: e2 shows `18 live`, as it does without the other route. NOTES.md says that a bus whose way
     "differs in length by over a fifth doesn't count".
   - Seen: e2 shows `8 live`, as if there were no jam. With four of those buses, it shows `13 live`.

### For the owner to decide
Each of these follows a written rule or limit, or meets none, but could hurt a rider. I saw each, and
the worst is first.

1. **Should a turn take a different route's trip off the signs?** If the block's next trip leaves from e4
   by other streets, and its last stop is the nearest to e2, 1.5 km off, a turn at e2 blanks all of its
   stops.
2. **Should a bus that's first seen past its start wait for its time?** One that's parked 150 m past e0
   at 07:35 shows `3 live` at e1, where it's due in 29 minutes. And after a restart with only its latest
   row, one that has turned and is resting at w2 shows `0 live` there, in place of `18 live`.
3. **Should one wobble at a terminal begin a trip?** A shape leaves its first stop, makes a U-turn after
   150 m, and comes back 20 m away. A late bus stands at the stop, and one position is 15 m towards the
   other lane. That sign stays blank, though the bus's next rows are right at the stop.
4. **Should the timetable's times decide which pass a stop is on?** A shape goes out to 1,500 m and back
   along one line. The stop at 1,000 m is served on the way back, at 08:08, after one at 500 m at 08:02.
   It's put on the way out, and is blank at 08:04:30, when the bus is at 1,125 m and three minutes away.
5. **Should the drive between two trips be allowed for?** A block gives 25 minutes to reach a terminal
   10 km away. A bus that ends its trip 20 minutes late shows `5 live` there.
6. **Should a broken-down bus keep its block?** It stands at 500 m and still reports, while a relief bus
   on the same trip is at 3,500 m. w4 shows `18 live` or `7 live`, by which of them reported last.
7. **Should a turn that's left in the return trip's rows cancel that trip?** With e2 still in the row
   once the bus names `back`, w2 and w1 are blank. That's logged.
8. **Should a feed that contradicts itself always be refused?** These start with nothing logged. Trips
   at 08:00, 08:05 and 08:10 that share a block and overlap are shown at e0 as leaving at 08:00, 08:16 and
   08:21. Of two rows in calendar_dates.txt for one service and date, the last wins, and so does the last
   of two time zones. Either can blank every sign.
9. **Should every bad row be named in the log?** Only the first is, with a count. While one bus's bad row
   lasts, another bus can drop off the signs, and the log never says which.
