#!/usr/bin/env python3
"""Makes up a town to try the server on: town.py FOLDER

Writes a timetable to FOLDER/gtfs, and then keeps FOLDER/positions.csv current for ten minutes.
Route 1's buses report their positions, and run three minutes late. Route 2's have no GPS.
"""
import os
import sys
import time

STOPS = {101: "Central", 102: "Mercado", 103: "Catedral", 104: "Hospital", 105: "Universidad"}
HEADWAYS = {1: 600, 2: 1800}
LINK_TIME = 240
TRIP_TIME = LINK_TIME * (len(STOPS) - 1)
DELAY = 180
DAY = 86400


def coordinates(stops_along):
    return f"19.0400,{-98.2 + 0.01 * stops_along:.5f}"


def save(path, lines):
    with open(f"{path}.new", "w") as file:
        file.writelines(f"{line}\n" for line in lines)
    os.replace(f"{path}.new", path)


def write_timetable(folder):
    trips = ["trip_id,route_id,service_id"]
    times = ["trip_id,stop_sequence,stop_id,arrival_time,departure_time"]
    for route, headway in HEADWAYS.items():
        for start in range(0, DAY, headway):
            trips.append(f"{route}-{start},{route},daily")
            for call, stop in enumerate(STOPS):
                due = start + call * LINK_TIME
                clock = f"{due // 3600}:{due // 60 % 60:02}:00"
                times.append(f"{route}-{start},{call},{stop},{clock},{clock}")

    week = "monday,tuesday,wednesday,thursday,friday,saturday,sunday"
    stops = [f"{stop},{STOPS[stop]},{coordinates(call)}" for call, stop in enumerate(STOPS)]
    os.makedirs(folder, exist_ok=True)
    save(f"{folder}/agency.txt", ["agency_timezone", "UTC"])
    save(f"{folder}/calendar.txt",
         [f"service_id,{week},start_date,end_date", "daily,1,1,1,1,1,1,1,20000101,29990101"])
    save(f"{folder}/routes.txt", ["route_id,route_short_name", "1,R1", "2,R2"])
    save(f"{folder}/stops.txt", ["stop_id,stop_name,stop_lat,stop_lon", *stops])
    save(f"{folder}/trips.txt", trips)
    save(f"{folder}/stop_times.txt", times)


def write_positions(path):
    now = int(time.time())
    stamp = time.strftime("%Y-%m-%dT%H:%M:%SZ", time.gmtime(now))
    rows = ["bus,time,trip_id,latitude,longitude"]
    next_trip = now // HEADWAYS[1] + 1
    for trip in range(next_trip - 2, next_trip + 1):
        start = trip * HEADWAYS[1]
        driven = min(max(now - start - DELAY, 0), TRIP_TIME)
        rows.append(f"{trip % 4},{stamp},1-{start % DAY},{coordinates(driven / LINK_TIME)}")
    save(path, rows)


write_timetable(f"{sys.argv[1]}/gtfs")
for _ in range(120):
    write_positions(f"{sys.argv[1]}/positions.csv")
    time.sleep(5)
