# Next Bus Signs

This is a UDP server that tells the signs at bus stops which buses are coming, and in how many
minutes. It reads a city's timetable, and a file that says where the buses are. It estimates the rest
of each bus's way from others that have just covered the same streets, and allows for rests at the
terminal. When it has only the timetable to go on, the sign says so.

After [an example](#try-it) and [what is proved](#what-is-proved-and-what-is-only-tested), the rest is
for looking up: [the protocol](#the-protocol), [the files](#the-files),
[how buses are followed](#how-buses-are-followed), [the limits](#limits) and
[the finer proofs](#the-finer-proofs). NOTES.md has the rules that must always hold, and the small ones.

## Try it

Run these lines in bash, from the top of the project. They build the server, make up a town, and ask
as the sign at stop 103 would, with room for three rows. They need Python 3.

    stet build
    python3 example/town.py tmp/town &
    sleep 1
    tmp/main --listen 127.0.0.1:7000 --timetable tmp/town/gtfs --positions tmp/town/positions.csv &
    sleep 1
    exec 3<>/dev/udp/127.0.0.1/7000
    printf '%-90s' 'NEXT 7 103 3' >&3; timeout 1 cat <&3
    kill $(jobs -p)

The server prints `ready`, and then the sign gets a reply like this one:

    BUSES 7 3
    R1	2	live	Universidad
    R2	19	timetable	Universidad
    R1	9	live	Universidad

Route R1's buses report their positions, and the next two are 2 and 9 minutes away. Route R2 has no
GPS, so its 19 minutes come from the timetable. The town runs by the real clock, so **your minutes will
differ, and the first two rows swap when R2 is the sooner.** The rest is always as shown.

For a real city, give `--timetable` its GTFS folder and `--positions` its position file. The server
stops on SIGTERM, and exits with 2 for a bad option or timetable. It saves nothing, so after a restart
it knows only what's in the position file.

## What is proved, and what is only tested

`stet prove` shows that these hold for every input, once the files are read and each position has been
placed along its trip:

- **A bus that has passed a stop, or will turn back by then, isn't listed there for that trip.** Nor is
  one that takes no riders there.
- **A row is labeled `live` only if its bus gave a position,** on the trip that it's on, that's at most
  90 seconds old as the sign asks.
- **One bus's times never decrease along its way.** In one forecast, that holds on into its later
  trips, and when they're rounded to minutes.
- **Every route gets a row before any gets two,** among those that are forecast for the stop. A sign
  gets no more rows than it has room for, and no fewer while any are left, each as a line of the reply.
- **The server can't be used to flood someone.** It sends only in answer to a datagram, and then once,
  to its sender. The reply is at most three times the size of that datagram, and at most 1,200 bytes.

These jobs are **only tested,** and every proof relies on them:

- The server reads the files and the request, gives stops their numbers, and writes each row's text.
- It measures distances, and places stops and buses along a trip, using each row's position. That
  includes the rule that a bus which stands still passes no further stop.
- It works out which days a trip runs, which day's trip a row names, which trips are in a block and in
  what order, and when the timetable has run out.
- It picks which of one bus's rows counts, if they have the same time.
- It remembers the buses from one read to the next, gathers their predictions into one forecast, and
  keeps that current. The forecast is normally two seconds old at most.

**It's also only tested that every bus which is coming is listed, only once, and soonest first.** So are
the minutes themselves, which have never been compared with real buses. Nothing is proved about panics.
Once the server is answering, one would cost a reply or an update of the forecast.

`stet test --scripts` runs the tests. Those in src/rules check the signs, with a file for each subject.
Two more compare every sign in a town with a plain model (src/model.tests), while three buses drive,
turn back, get orders, key the wrong trips and fall silent, on ordinary, exact and interval trips. The
model has no loops, which other tests cover with one bus. The scripts in test/ run two large cities.
When measured, one of 16,000 stops and 2,400 buses started in 3 seconds, needed up to 370 MB, and
answered over 30,000 requests a second. One of 600 routes and 7,800 buses started in under a second.

## The protocol

A request is one datagram of UTF-8 text, `NEXT TAG STOP ROWS`:

- `TAG` is any number up to 65535. The reply repeats it, so that a sign can ignore a late one.
- `STOP` is the stop's `stop_code`, or its `stop_id` if it has no code and that's no other stop's
  code. It has to be one word. A stop that no sign can ask for is logged at the start.
- `ROWS` is how many rows the sign can show. More than 16 counts as 16.

Pad the request with spaces to at least 30 bytes for each row, and at most 1,200 in all. That keeps
a forged request from flooding someone else. A sign that gets no reply should ask again.

The reply is the line `BUSES TAG COUNT`, and then a line for each row. Every route's first row comes
before any route's second. A row has four fields, separated by tabs:

| Field | |
|-|-|
| Route | Its name, cut to 24 bytes |
| Minutes | From 0 to 90: until the bus comes, rounded down, or with `every`, between buses, rounded up |
| Basis | `live` from a position at most 90 seconds old, `stale` from an older one, `timetable`, or `every` |
| Destination | The trip's headsign, or the stop where the bus will turn back, cut to 32 bytes |

A refusal is `ERROR TAG unknown-stop` or `ERROR TAG needs-padding`. A datagram that isn't a request
gets no reply.

## The files

### The timetable

The timetable is an unzipped GTFS feed, which is read at the start. It needs agency.txt, stops.txt,
routes.txt, trips.txt, stop_times.txt, and calendar.txt or calendar_dates.txt. With shapes.txt, buses
are followed along their streets, and not in straight lines between stops. Give trips a `block_id`,
since that's how a delay or a turn is carried over to a bus's next trip.

A **call** is a trip's visit to a stop. One whose `pickup_type` is 1 gets no row, though a bus is
followed past it, and can turn back or join there. With 0, 2, 3 or nothing, it's listed.

Among the faults that refuse the timetable, with the line's number, are:

- any other `pickup_type`, or the later of two rows that give one trip the same `stop_sequence`;
- in frequencies.txt, an unknown trip, a malformed time, or an `exact_times` that isn't 0, 1 or empty;
- a headway that isn't a whole number of at least 1, or at least 60 if exact;
- a period that doesn't end after it starts, or whose end plus the pattern's length is past 48:00:00;
- two periods of one trip that overlap, or of which only one is exact. They may touch.

When no trip runs today or on any later date, in the feed's time zone, the server logs
`the timetable has run out`. It does so once, at the start or at that midnight. It keeps answering,
and trips that run past midnight are still listed.

### Layovers

A **layover** is a call between a trip's ends whose `departure_time` is at least two minutes after its
`arrival_time`. A shorter wait counts as part of the way to its stop.

A feed may write a wait as two calls. When a call is at most 30 m along the trip from the one before,
the time between them is a wait at the later call, and so a layover if it's two minutes or more. If both
are at one stop, they're one call, with the first's arrival and the second's departure, which takes
riders if either does.

- The timetable's way to a layover ends at its arrival, also for stops before it that have no time.
- A bus leaves it on getting there or at its departure, whichever is later, so a late bus doesn't wait,
  unless it's ordered to. That stop's sign shows when the bus leaves, and later stops count from then.
- A bus that has passed it isn't held, even if it has only parked over 30 m beyond the stop.
- A bus's time from the stop before to its own layover isn't learned as traffic. Nor is its time to
  the bays that lead up to one.

### Trips planned by frequency

Each row of frequencies.txt gives a trip a **period**, from `start_time` up to but not including
`end_time`, and a `headway_secs`. That trip's stop times become a **pattern**, which is never listed
itself. A **departure** is the pattern, layovers included, shifted to leave its first stop at a given
time. It's a trip of its own in all of the rules here, but in no block, whatever its `block_id`.

- With `exact_times` 1, it's an **exact** trip. It departs at each period's start, and at each headway
  after that within the period.
- With 0 or nothing, it's an **interval** trip. Its only departures are those that buses name.

A stop gets an `every` row if a period of an interval trip is in force there as the sign asks. That's
the period, on a day when the trip runs, shifted by the pattern's time from leaving its first stop to
leaving this one.

- There's none at the trip's last call, at a call that takes no riders, or for a headway over 90 minutes.
- A sign has at most one for each route and destination: the shortest. No position changes it.
- A route's `every` rows come after all of its buses, shortest first. Otherwise they're shared out and
  ordered by their minutes like any row, and follow a bus that has the same minutes.

### The position file

The position file is CSV of up to 16 MiB, and is read every two seconds. End every line, and replace
the file by renaming a new one over it.

    bus,time,trip_id,latitude,longitude,turn_back_stop_id
    12,2027-01-08T08:09:00-06:00,T104,19.4326,-99.1332,
    15,2027-01-08T08:09:04-06:00,T105,19.4270,-99.1677,S77

It may have just each bus's latest row, or recent ones too, in any order. But of one bus's rows that
have the same time, the last in the file says which trip it's on, where it turns and when it's to
leave. Leave `trip_id` empty for a bus that's out of service, and the coordinates for one with no fix.
Three columns are optional:

- `turn_back_stop_id` cuts the trip short. Repeat it in each row, since an empty one calls that off.
- `leave_at` has the same form as `time`, and holds a bus or sends it off early. See "Orders to leave".
- `start_time` names the departure of a trip that's planned by frequency. It goes by the timetable's
  clock, as `08:10:00` or `24:25:00`. On an exact trip, it has to be one of the departures. On an
  interval trip, it can be outside the periods. If it's missing or unusable, the row is logged and the
  bus is out of service. An ordinary trip ignores the cell.

A bad row is left out. The log names only the first, with a count of them all. If the file can't be
read, the buses go stale, and in time the signs show the timetable.

## How buses are followed

### Signing on early

A driver may sign on to a trip while still heading for its **starting stop**. That's the trip's first
stop, or the one where the bus joins after turning back. A position can't always show which way a bus
is heading, so:

- A bus has **begun** its trip once a position dated at or after the trip's timetabled departure
  takes it past a stop that it hadn't passed. Its first position on the trip never does.
- Until then, any newer position that would put it at its starting stop, if that were its first on
  the trip, does put it there, except as "Standing still" says. "At" means within 100 m, and not past
  it. Its earlier positions on the trip are forgotten, but the travel times that they gave stay.

### Standing still

A trip may come back along the same street. A position that's within 30 m, in a straight line, of where
the bus is placed on its trip's line, and at most 90 seconds after the last one that placed it, never
puts it on a later pass of the street. Any other is put on the pass that best fits the timetable's pace.

### Wrong keys

A trip that a bus has named and left is off the signs, and no report marks a mistake. So a bus
**drives** a trip when it passes a stop on it, having begun. Every other trip that it has named but not
begun then becomes as if that bus had never named it, unless its last row on that trip ordered a turn.

### Orders to leave

A `leave_at` is an **order** for the bus's next stop, the first on its trip that it hasn't passed.

- The bus leaves that stop at the ordered time, or on getting there if that's later. This replaces the
  time that the timetable or a rest would give it there, whether sooner or later, except at a layover.
- That stop's sign shows when the bus leaves, and its later stops and trips count from then.
- The bus's latest row decides. Repeat the order in each row, since an empty cell calls it off.
- An order stands while the bus is stale. It has no effect on `timetable` or `every` rows, or if that
  stop is where the trip ends or the bus turns back. To order a bus that's resting there, have it name
  its next trip.

## Limits

### Of the timetable
- Not every feed that contradicts itself is refused. Trips of one block that overlap are run one after
  another. Of two rows for one service and date, or of two time zones, the last counts.
- The timetable's times don't decide which pass a stop is on. Where a shape goes out and back along one
  line, and the order of the stops allows either, a stop is put on the way out.
- The time between calls that are over 30 m apart is driving, and doesn't count down while a bus stands.
- No time is allowed for the drive between two trips, apart from the rest.
- An interval says nothing of a day's first or last bus. There's no row before the period begins, and
  the row stays until it ends, even if the last bus has gone.
- A departure is in no block, so a bus's delay or turn reaches its next trip only when it names that.

### Of placing a bus
- One position that's over 30 m beyond a stop passes it, even if the bus is still standing there.
- After a bus signs on early, the signs are wrong until it reaches its starting stop: the stops in
  between omit it, and those beyond show it too soon. They stay wrong if it seemed to begin on the way,
  as when a late bus passes a stop on the last stretch of a loop, or its GPS wobbles past one. A bus
  that never reports within 100 m of its starting stop stays missing at the stops in between.
- A bus that's first seen past its starting stop doesn't wait for its time. After a restart, that
  includes one that has turned and is resting where it joins.
- A bus that seems to stand still, but really did go round, is on the earlier pass until it moves off.
- A bus that's parked over 30 m from its trip's line isn't standing, so it can be put on a later pass.
- A bus that turns up at a loop's terminal over half a lap after it was due to leave, allowing for its
  rest, is taken to have ended the lap. It vanishes, even if it's about to leave, or has an order.

### Of keys, blocks and restarts
- A wrongly keyed trip is missing until the bus drives. It stays off if the bus seemed to begin it, as
  when it passes a stop there before the driver corrects the key.
- A trip that a bus ran without beginning can come back as `timetable` rows, even at stops that it has
  passed. That happens if it had no GPS, or was sent off early and ended before it was due.
- Of two buses on one trip, the one that reported last gets the block's next trips, even if it has
  broken down.
- A restart forgets all that's no longer in the position file. So a trip that ended early or was cut
  short can come back as `timetable` rows, unless its bus is on a later trip in the same block. And
  unless the file shows that a bus has begun, it hasn't until it passes another stop.

### Of turns
- After a turn, the departure that counts for beginning is the trip's own, from its first stop, and not
  the later time at the stop where the bus joins. So the bus can begin before it's due to leave, and a
  wobble of 50 m while it rests can take it off that stop's sign.
- A turn can blank the whole of the block's next trip, if that takes other streets and its last stop is
  the nearest. So can a `turn_back_stop_id` that's left in that trip's rows, which is logged.
- A turned bus that goes to the terminal after all is missing from the signs up to where it was to
  join, unless its first position on that trip is before them.
- A turn on a circuit takes the next lap off its early stops, since the bus joins that lap at the
  nearest stop, which is the one where it turned.
- A turn at a stop that's called at twice is at the first call after the trip's start, even if the bus
  has passed that.
- A file with the newest rows first can hide a turn, if two of one bus's rows have the same time.

### Of orders
- An order names no stop, so it moves on to the next one if the bus drives off.
- At a layover, an order can only make a bus later. One that's sent off early is shown at the
  timetable's departure until it has passed the stop.
- The time that a bus stands at a stop is learned as traffic on the way there, whether it's held or not.
- A bus that's held for over 90 minutes is off the signs until its time is within 90 minutes, even at
  its starting stop.
- An order in a row with no position is for the stop after the bus's last known place, so it can bring
  a stale bus back to signs that it had left.
- A malformed `leave_at` makes a bad row, so it costs that row its position and its turn too.

## The finer proofs

These rely on the same tested jobs as those above. In all of the proofs, each departure is a trip, and
a wrong key that has been forgotten doesn't count as having been on a trip.

- **Which trip a row is for.** Each row that counts down is for a trip of its route that takes riders
  at a stop with the sign's number. If any bus has been on that trip, one is on it now that hasn't
  passed the stop, and isn't to turn back there or sooner. If none has, it's an ordinary trip of the
  timetable, or a departure of an exact one. A bus is put only on the departure at its `start_time`,
  which an exact trip has to have.
- **Intervals.** An `every` row gives the headway, rounded up, of a period that's in force at that stop
  as the sign asks. That call takes riders, and isn't the trip's last. Every bus of its route that's
  forecast there within 90 minutes is on the sign, above it. That only the shortest is shown for a
  destination is only tested.
- **Wrong keys.** When a bus's latest row has it drive, it's forgotten on each trip that it hasn't
  begun or been told to turn on. Until it drives, it keeps every trip that it has named, up to three
  hours after the trip's end. It isn't forgotten on a trip that it has begun, or whose turn stands, or
  because of another bus's rows. That a forgotten trip is listed as if never keyed is only tested.
- **Where a bus turns.** It's on the trip that its latest row names, and turns at that trip's first
  call at the row's `turn_back_stop_id` after the start, or at its next stop if there's no such call.
- **Going back.** A bus begins, and until then is put back at its starting stop, just as "Signing on
  early" says, though which pass it's standing on is only tested. Once it has begun, no row undoes that
  or moves it back, until three hours after the trip's timetabled end, or a restart.
- **Later trips.** Beyond its own trip, a bus is given only its block's next ones, up to any that a bus
  has been on. If it turns back, it joins the next at the stop nearest its turn. If every bus has left
  a trip, the next keeps to the turn of one of them. That it's the last one seen, and which turn and
  rest count when a driver signs on, are only tested.
- **Layovers.** A row at a layover never shows fewer minutes than are left until the timetable's
  departure, so the bus is no sooner at its later stops either. Which calls are layovers, and that a
  late bus doesn't wait, are only tested.
- **Orders to leave.** A bus has the order in its latest row, or none if that has none. While it's live
  or stale, it's never predicted sooner than that order, on this trip or a later one, unless its next
  stop is where it ends its trip or turns back. It's only tested that it's held no longer than ordered,
  that an order can send it off early, and that an order changes no other bus's minutes and no
  `timetable` row.
- **Other streets.** Recording a bus's time between two stops changes none of the recorded times that
  count for a way from which its own differs by over a fifth. Measuring those ways, and that the last
  five of the times give the estimate, are only tested.
- **Two steps towards listing every bus.** Given a block's current trips, every bus on them gets a
  plan, and so does every trip that nobody has been on, unless a bus is on a later one. Given the plans,
  each prediction is filed under its stop's number, unless it's over 90 seconds overdue. That every
  exact departure, and every period that's in force, gets its row is only tested.

That a trip's stops are in order along its course, that it's filed under its own id, and that no pattern
is in a block, are checked as the timetable is read.
