# Notes

## Open questions
- **What do the files and the datagrams look like?** SPEC.md doesn't say. The timetable is GTFS, the
  positions are CSV and the datagrams are text. README.md describes each.
- **Does the city plan any route by headway alone?** A feed with rows in frequencies.txt is refused,
  so each departure has to be written out as a trip.
- **Can the position file be trusted on which trip a bus is driving?** It is trusted. If a driver
  signs on to a trip while still heading for its start, the stops between there and the bus count as
  passed, and the bus looks early.
- **How long do drivers rest when they're late?** Five minutes is assumed, or the timetable's layover
  if that's shorter.
- **Should a bus be listed at the stop where its trip ends, or where it turns back?** It isn't, since
  nobody can ride on from there. A terminal's sign shows departures.

## Rules that must always hold
1. A bus that has passed my stop is never listed there for that trip.
2. A bus that will turn back before my stop is never listed there for that trip.
3. An estimate from a stale position, or from the timetable alone, is never called live.
4. One bus is never predicted at a later stop sooner than at an earlier one.
5. Every route that's coming gets a row before any route gets two, and my sign never gets more rows
   than it can show.
6. Nobody can use the server to flood someone else: a reply is at most three times the size of its
   request.

## Other rules
- A bus has passed a stop once it's 30 m beyond it, or 100 m for the first stop of a trip.
- A bus never moves back along its trip. A position is ignored if it's over 100 m from the part of
  the trip that the bus could have reached at 30 m/s, so a bus on a detour goes stale.
- Where a trip uses a street twice, the bus is put on the pass that best fits the timetable's pace.
- A bus can be on a trip from an hour before it starts until three hours after it ends. Any other
  report puts it out of service.
- A report that's dated over 10 s ahead is refused, and stays refused while it's in the file.
- A stale bus is taken to drive on, and leaves a sign once it's overdue there. After 30 minutes of
  silence, the timetable is used for the stops that it hadn't passed.
- A trip that its bus has left is no longer listed, unless a bus signs on to it again. Nor is a trip
  that nobody began, once a bus is on a later one in its block.
- A bus that turns back joins its block's next trip at the nearest stop, after a rest, and no sooner
  than the timetable says. It isn't listed at that trip's earlier stops.
- If a trip calls twice at the stop where the bus is to turn back, the first call after its start
  counts. If it never calls there, the bus is taken to turn back at its next stop.
- The time from one stop to the next is the median of the timetable's and those of the last five
  buses, of any route, in the last 30 minutes. A bus whose way between those stops differs in length
  by over a fifth doesn't count. Rows that are labeled `timetable` ignore traffic.
- A restart forgets all that's no longer in the position file. So a trip that ended early or was cut
  short can come back as `timetable` rows, unless its bus is on a later trip in the same block.
