# Next Bus Signs

A UDP server that tells bus stop signs what is coming. It places buses on their routes from a
position file, estimates the rest of the way from buses that have just covered the same streets,
allows for rests at the terminal, and says so when it only has the timetable.

## Running it

Build it with `stet build`. Then, in bash, this makes up a town, serves it, and asks as a sign would:

    python3 example/town.py tmp/town &
    sleep 1
    tmp/main --listen 127.0.0.1:7000 --timetable tmp/town/gtfs --positions tmp/town/positions.csv &
    sleep 1
    exec 3<>/dev/udp/127.0.0.1/7000
    printf '%-90s' 'NEXT 7 103 3' >&3; timeout 1 cat <&3
    kill $(jobs -p)

The reply looks like this:

    BUSES 7 3
    R1	2	live	Universidad
    R2	19	timetable	Universidad
    R1	9	live	Universidad

The server prints `ready` once it's answering, and stops on SIGTERM. It exits with 2 for a bad option
or timetable. It saves nothing, so after a restart it knows only what's in the position file.

## The protocol

A request is one datagram of UTF-8 text, `NEXT TAG STOP ROWS`:

- `TAG` is any number up to 65535. The reply repeats it, so that a sign can ignore a late one.
- `STOP` is the stop's `stop_code`, or its `stop_id` if it has no code.
- `ROWS` is how many rows the sign can show. More than 16 counts as 16.

Pad the request with spaces to at least 30 bytes for each row, and at most 1,200 in all. That keeps
a forged request from flooding someone else. A sign that gets no reply should ask again.

The reply is the line `BUSES TAG COUNT`, and then a line for each row. Every route's first bus comes
before any route's second. A row has four fields, separated by tabs:

| Field | |
|-|-|
| Route | Its name, cut to 24 bytes |
| Minutes | From 0 to 90, rounded down |
| Basis | `live` from a position at most 90 seconds old, `stale` from an older one, or `timetable` |
| Destination | The trip's headsign, or the stop where the bus will turn back, cut to 32 bytes |

A refusal is `ERROR TAG unknown-stop` or `ERROR TAG needs-padding`. A datagram that isn't a request
gets no reply.

## The files

**The timetable** is an unzipped GTFS feed, which is read at the start. It needs agency.txt,
stops.txt, routes.txt, trips.txt, stop_times.txt, and calendar.txt or calendar_dates.txt. With
shapes.txt, buses are followed along their streets, and not in straight lines between stops. Give
trips a `block_id`, since that's how a delay or a turn is carried over to a bus's next trip.

**The position file** is CSV of up to 16 MiB, and is read every two seconds:

    bus,time,trip_id,latitude,longitude,turn_back_stop_id
    12,2027-01-08T08:09:00-06:00,T104,19.4326,-99.1332,
    15,2027-01-08T08:09:04-06:00,T105,19.4270,-99.1677,S77

- It may have just each bus's latest row, or recent ones too, in any order.
- Leave `trip_id` empty for a bus that's out of service, and the coordinates for one with no fix.
- `turn_back_stop_id` cuts the trip short. Repeat it in each row, since an empty one calls that off.
- End every line, and replace the file by renaming a new one over it.

A bad row is logged and left out. If the file can't be read, the buses go stale.

## Signing on early

A driver may sign on to a trip while still heading for its starting stop. That's the trip's first
stop, or the one where the bus joins after turning back. A position can't always show which way a bus
is heading, so there's one rule:

- A bus has **begun** its trip once a position dated at or after the trip's timetabled departure
  takes it past a stop that it hadn't passed. Its first position on the trip never does.
- Until then, any newer position that would put it at its starting stop, if that were its first on
  the trip, does put it there. "At" means within 100 m, and not past it. Its earlier positions on the
  trip are forgotten, but the travel times that they gave stay.

This has limits. **The signs are wrong until the bus reaches its starting stop:** the stops in
between omit it, and those beyond show it too soon. **They stay wrong if it seemed to begin on the
way,** as when a late bus passes a stop on the last stretch of a loop, or its GPS wobbles past one.
At a loop's terminal, a bus that's over half a lap later than expected is taken to have ended the lap.

## How sure it is

These are proved:

- A position that takes a bus past a stop, from the trip's departure on, begins the trip, unless it's
  the first or puts the bus at its starting stop. No other position does, and none undoes it.
  A bus moves back along its trip only before it has begun, and only to its starting stop. That a
  position from there is recognized, and puts the bus on the signs, is only tested.
- The stops that are predicted for the trip that a bus is on leave out any that its position has
  passed, and those from its turn onward. Placing the bus on the street, matching its reports to
  trips and stops, choosing each bus's trips, and putting each prediction on the right sign are only
  tested.
- An estimate is labeled live only if it rests on a position that's at most 90 seconds old as the
  sign asks. Carrying that position's time from the file to the estimate is only tested.
- In one forecast, a bus's times never decrease along its trip or on into the trips that are planned
  for it, and rounding to minutes keeps that order.
- Of the buses that are forecast for a stop, every route gets a row before any gets two, and a sign
  gets no more rows than it has room for, and no fewer while buses are left.
- A reply is at most three times the size of its request, and at most 1,200 bytes.

Reading the files, travel times, rests and rejoining after a turn are tested, but have never been
compared with real buses. A test also runs a city of 16,000 stops and 2,400 buses. When measured,
that started in 3 seconds, needed up to 330 MB, and answered over 30,000 requests a second. NOTES.md
has the open questions and the finer rules.
