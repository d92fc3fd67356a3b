#!/usr/bin/env bash
# Runs the built server with a position file that hangs as it's opened. A pipe with no writer stands
# in for a dead mount. A scene can't show this, since a simulated read always gives up by itself.
set -eu

now=$(date +%s)
clock() { echo "$(($1 / 3600)):$(printf %02d $(($1 / 60 % 60))):00"; }
leaves=$(clock $((now % 86400 + 1800)))
arrives=$(clock $((now % 86400 + 2400)))

mkdir gtfs
printf '%s\n' agency_timezone UTC > gtfs/agency.txt
printf '%s\n' service_id,date,exception_type "s,$(date -u -d "@$now" +%Y%m%d),1" \
  > gtfs/calendar_dates.txt
printf '%s\n' route_id,route_short_name 1,R1 > gtfs/routes.txt
printf '%s\n' stop_id,stop_name,stop_lat,stop_lon a,A,19,-99 b,B,19.01,-99 > gtfs/stops.txt
printf '%s\n' trip_id,route_id,service_id t,1,s > gtfs/trips.txt
printf '%s\n' trip_id,stop_sequence,stop_id,arrival_time,departure_time \
  "t,1,a,$leaves,$leaves" "t,2,b,$arrives,$arrives" > gtfs/stop_times.txt
mkfifo positions.csv

"$PROGRAM" --listen "127.0.0.1:$PORT" --timetable gtfs --positions positions.csv &
server=$!
trap 'kill -KILL $server' EXIT

wait_for_basis() {
  for _ in $(seq 60); do
    exec 3<> "/dev/udp/127.0.0.1/$PORT"
    printf '%-30s' 'NEXT 1 a 1' >&3
    if [[ $(timeout 0.3 cat <&3 2> /dev/null) == *$1* ]]; then return; fi
    sleep 0.3
  done

  echo "the sign never said $1"
  exit 1
}

wait_for_basis timetable
printf '%s\n' bus,time,trip_id,latitude,longitude "12,$(date -u +%FT%TZ),t,19,-99" > positions.new
mv positions.new positions.csv
wait_for_basis live
