# Notes

## Rules that must always hold
A departure of a trip that's planned by frequency is a trip of its own in all of these.

1. Once a bus has begun its trip, a stop that it has passed never lists it again for that trip,
   whatever its driver keys. README.md says when a bus has begun. Until then, it's listed at a stop
   that it has passed only after it has come back to its starting stop, or by rule 8.
2. A bus is never listed for a call that takes no riders, or for one that it will turn back before.
3. An estimate from a stale position, or from the timetable alone, is never called live.
4. One bus is never predicted at a later stop sooner than at an earlier one.
5. Every route that's coming gets a row before any route gets two, and my sign never gets more rows
   than it can show.
6. Nobody can use the server to flood someone else: a reply is at most three times the size of its
   request.
7. A bus that's reporting from its starting stop, and hasn't begun its trip, is listed for that trip,
   whenever its driver signed on, unless that call takes no riders or is over 90 minutes off.
8. A trip that a bus only keyed by mistake is back on the signs once that bus drives another.
   README.md says which trips those are.
9. A bus that hasn't passed its layover is never predicted to leave it before the timetable says.
10. An interval trip counts down only to a departure that a bus has named.
11. An `every` row appears only where and while its period is in force, and never ahead of a bus of
    its route.
12. A live or stale bus is never predicted to leave its next stop before its ordered time, and an
    order changes the minutes of no other bus.
13. A bus that keeps reporting from the spot where it's placed on its trip's line, at least every
    90 seconds, passes no further stop. One that's parked over 30 m from that line isn't standing.
14. A bus whose way between two stops differs in length from mine by over a fifth never changes my
    bus's time between them.

## Other rules
These are the ones that neither SPEC.md nor README.md gives.

### The timetable
- A trip whose last call is within 30 m of the one before ends when the timetable leaves that one.
- A trip whose calls are all at one stop isn't listed, unless it has a shape and so may be a circuit.
- A layover whose arrival is before the bus has left the stop before begins at that stop's departure.
- A trip's periods may be listed in any order. Of two that clash, the refusal names the later line.
- The order of all of a trip's stops decides which pass of its shape each is on. So a stop that comes
  before the one at a U-turn is on the way out, whichever lane it's nearer. One that's up to 10 m out
  of order stays on its own side, and shares its place with its neighbor.
- Where that order allows either pass, the stop is put on the nearer. Up to 10 m of difference may go
  to the first. `shape_dist_traveled` isn't read.

### The position file
- A bus can be on a trip from an hour before it starts until three hours after it ends, and only on a
  day when the trip's service runs. Any other report puts it out of service.
- A `start_time` past 48:00:00 names no departure, even of an interval trip. Friday's `24:25:00` and
  Saturday's `00:25:00` are two departures, even of one trip.
- A report that's dated over 10 s ahead is refused, and stays refused while it's in the file.
- A row without a usable position still gives an order, or calls one off.
- A read of the file is abandoned after 5 s, and each next one gets twice as long, up to five minutes,
  until one ends. Signs are answered from the last forecast meanwhile.

### Placing a bus
- A bus has passed a stop once it's 30 m beyond it, or 100 m for the first stop of a trip.
- A bus never moves back along its trip, except to its starting stop before it has begun. Any other
  position is ignored if it's over 100 m from the part of the trip that the bus could have reached at
  30 m/s, so a bus on a detour goes stale.
- The 100 m within which a bus is at its starting stop are measured along the trip. A position that
  puts it there never begins its trip, even if it passes a stop.
- A bus that's seen at a layover, before it's due to leave that, isn't put on a later pass of the
  street.
- For a bus that stands still, a later pass begins where the trip has turned back by over 120 degrees,
  so it's followed round an ordinary corner.

### Turns and rests
- A bus isn't listed at the stop where its trip ends, or where it turns back.
- Any `turn_back_stop_id` counts as ordering a turn, even the trip's last stop or one that it lacks.
  If the trip never calls there, the bus is taken to turn at its next stop.
- A bus that turns back joins its block's next trip at the nearest stop, after a rest, and no sooner
  than the timetable says.
- A late driver rests five minutes between trips, or the timetable's gap if that's shorter. The rest
  counts from the bus's arrival, or else from when it was last seen on the trip before.
- A bus may count as having arrived before it has passed a stop that's just short of its trip's end or
  its turn. An order for that stop doesn't list it there, but its rest begins no sooner than that time.
- A bus's turn and rest carry over to its block's next trip whatever its driver keys in between,
  unless it drives that other trip or turns back on it. Any other trip is joined from the one that
  the bus named last. Until it has begun, where it joins and when its rest ends are worked out again
  each time that it signs on from an earlier trip.
- Three hours after a trip's timetabled end, its turn and its rest no longer affect the bus's next.
  Nor is a bus that's still on an earlier trip of its block given any trip beyond it.

### What's listed, and when it's due
- Stops that have the same code share one sign's rows.
- Buses that are on the same trip are all listed.
- A trip that its bus has left is no longer listed, unless a bus signs on to it again or rule 8 brings
  it back. Nor is a trip that nobody signed on to, while a bus is on a later one in its block, unless
  another bus that's on an earlier one will come to it.
- A stale bus is taken to drive on, and leaves a sign once it's overdue there. After 30 minutes of
  silence, the timetable is used for the stops that it hadn't passed.
- A bus that's over 100 m short of its starting stop gets there at the trip's average speed, not
  counting its layovers.
- The time from one stop to the next is the median of the timetable's and those of the last five
  buses whose way is alike, of any route, in the last 30 minutes. Rows that are labeled `timetable`
  ignore traffic.
- A way is alike if it's within a fifth of my own, from stop to stop. The parts that are timed, which
  leave out the 100 m at a trip's ends, also have to be within a fifth of the longer.
- The travel times that a bus gave on a wrongly keyed trip stay when that trip is forgotten.
