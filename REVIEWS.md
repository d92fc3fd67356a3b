# Reviews

## 2027-01-09, at 6d71c54
I read all of the code, and ran the built server over UDP on made-up feeds. I tried orders on ordinary,
exact and interval trips, and with turns, layovers, loops, silence and a restart. I also tried odd and
extreme `leave_at` values, 24 kinds of odd row before a good one, odd headers and requests, a file
that's emptied, removed or replaced by an older one, and a 16 MiB file with eight signs asking at once.

I found no bug in orders to leave, and two in reading the timetable. Below, a point is in meters east
and north, and the street with e0 to e4 and the trip `out` are those of the ticket on orders.

### Bugs
1. **A stop that's mapped nearer the opposite lane, close to a U-turn, lists a bus that has passed it.**
   - Input: a shape through (0, 0), (1090, 0), (1090, 25) and (0, 25). Its trip calls at `s` (0, 0) at
     08:00, `a` (1000, 20) at 08:04, `b` (1090, 12) at 08:05, and `z` (0, 25) at 08:10. The bus is at
     (0, 0) at 08:00:00, (1000, 0) at 08:04:00, (1080, 0) at 08:04:30, and (1020, 25) at 08:05:00.
     Signs ask then.
   - Right: `a` and `b` show nothing, as they do if `a` is at (1000, 5). `a` comes before `b`, which
     is at the U-turn, so the bus is 185 m past one and 83 m past the other. NOTES.md takes the nearer
     pass only if "the order of the stops allows either", and rule 1 forbids listing a passed stop.
   - Seen: `a` shows `0 live` and `b` shows `1 live`, and nothing is logged. With the U-turn and `b`
     at 1,110 m, the whole shape is dropped as one that "doesn't pass its stops", though it passes
     each within 20 m, in order.
2. **A repeated row in stop_times.txt lists one bus twice, and lists it where its trip ends.**
   - Input: add second copies of `out`'s rows for e1 and e4, with the same `stop_sequence`. The bus is
     at 0 m at 08:00:00, and signs ask at 08:00:30.
   - Right: the feed is refused, as for a repeated stop, route or trip, since GTFS forbids it. Or else
     e1 shows one `3 live`, and e4 nothing: "A bus isn't listed at the stop where its trip ends".
   - Seen: the server starts and logs nothing. e1 shows `3 live` twice, and e4 shows `15 live`. If all
     of the file's rows are there twice, its buses are listed twice too.

### For the owner to decide
Each of these follows a written rule or limit, but could hurt a rider. I saw each, and the worst is first.

1. **Should a bus that stands still be able to move on?** On a shape that goes out to 1,100 m and back
   along the same line, a bus is held at the stop at 1,000 m. Its next row, 30 s later, has the same
   coordinates, and puts it on the way back. That stop's `6 live` and the next one's `7 live` vanish,
   and the stop after them goes from 9 minutes to 6. On a plain street, one position that's 35 m too
   far does the like: e1 is blank for the nine minutes that the bus still stands there.
2. **Should an order send a bus off early from a layover?** This is NOTES.md's first question. With a
   layover until 08:14 and an order for 08:05:30, the sign says 9 minutes at 08:04, and the bus leaves
   in one. The ticket says that an order wins "whether sooner or later".
3. **Should a hold count as traffic?** After a bus is held at e1 for ten minutes, the next bus, of
   another route and four minutes away, shows `8 live` there in place of `3 live`. The ticket asks both
   that learning is unchanged and that an order changes no other bus's minutes.
4. **Should an order count in a row that has no position?** A bus was last seen at 500 m at 08:02, and
   by 08:13 has left the signs at e1 to e3. An order for 08:18:30, meant for wherever it is by then,
   brings it back to all three, with `5 stale` at e1.
5. **Should a bad `leave_at` cost the row its turn?** A row with a turn at e2 and a `leave_at` of `8:10`
   is logged and left out, so e3 still shows `7 live` for a bus that won't come.
6. **Should an order show that a bus at a loop's terminal is about to leave?** One that's held there
   for over half a lap vanishes from every sign if the server restarts with only its latest row.
7. **Should a trip come back after its bus was sent off early?** If the bus ends it before it was due to
   start, it never began. Without a block, it's back as `timetable` rows once the bus drives another.
8. **Should an order reach a bus that's resting and still names its last trip?** It doesn't, so w4
   shows `5 live` for a bus that has been told to leave in 15 minutes.
9. **Should a bus that's held for over 90 minutes stay on the signs?** This is NOTES.md's second
   question. Even its starting stop shows nothing.
