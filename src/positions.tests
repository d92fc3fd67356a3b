import ./town { at }

const header = "bus,time,trip_id,latitude,longitude,turn_back_stop_id\n"
const good_row = "12,2027-01-08T08:00:00-06:00,out,19.5,-99.25,e3\n"

test "a row says where a bus was, and any of its last four cells may be empty" {
  positions = parse("{header}{good_row}13,2027-01-08T14:00:05Z,,,,\r\n")
  point = Point { latitude: 19.5, longitude: -99.25 }
  expect positions.problems.is_empty()
  expect positions.reports == [
    Report { bus: "12", at: at("08:00:00"), trip_id: "out", point, turn_back_stop_id: "e3" },
    Report { bus: "13", at: at("08:00:05"), trip_id: none, point: none, turn_back_stop_id: none },
  ]
}

test "columns are found by name, and the one for turning back may be left out" {
  text = "time,speed,bus,longitude,latitude,trip_id\n2027-01-08T14:00:00Z,5,12,-99,19,out\n"
  expect parse(text).reports.map(report => report.point)
    == [Point { latitude: 19.0, longitude: -99.0 }]
}

test "a bad row is left out, and the rows after it are kept" {
  bad_row = each(
    "13,2027-01-08T14:00:00,out,19,-99,",
    "13,2027-01-08T14:00:00Z,out,91,-99,",
    "13,2027-01-08T14:00:00Z,out,NaN,-99,",
    ",2027-01-08T14:00:00Z,out,19,-99,",
    "\"13,2027-01-08T14:00:00Z,out,19,-99,",
    "13",
  )
  positions = parse("{header}{bad_row}\n{good_row}")
  expect positions.reports.map(report => report.bus) == ["12"]
  expect positions.problems is [problem] and problem.contains("line 2")
}

test "a line that's still being written is left out" {
  expect parse("{header}{good_row[..each(1..good_row.size)]}").reports.is_empty()
}

test "no bytes keep the row after them from being read" (junk: List<u8>) {
  expect parse(concat([header, junk, "\n", good_row])).reports.last()?.bus == "12"
}

test "start_time is read by the timetable's clock, and a bad one doesn't cost the row" {
  (cell, start_time) = each(
    ("08:10:00", some(8h + 10m)),
    ("24:25:01", some(24h + 25m + 1s)),
    ("", none),
    ("soon", none),
    ("08:10", none),
    ("-1:00:00", none),
    ("48:00:01", none),
    ("9223372036854775807:00:00", none),
    ("18446744073709551615:00:00", none),
  )
  text = "bus,time,trip_id,latitude,longitude,start_time\n12,2027-01-08T14:00:00Z,out,,,{cell}\n"
  expect parse(text).reports.map(report => report.start_time) == [start_time]
}

fn with_leave_at(cell: Str) -> Positions {
  parse("bus,time,trip_id,latitude,longitude,leave_at\n12,2027-01-08T14:00:00Z,out,,,{cell}\n")
}

test "leave_at has the same form as time, and may be empty" {
  (cell, leave_at) = each(
    ("2027-01-08T08:09:30-06:00", some(at("08:09:30"))),
    (" 2027-01-08T14:09:30Z ", some(at("08:09:30"))),
    ("", none),
    (" ", none),
  )
  expect with_leave_at(cell).reports.map(report => report.leave_at) == [leave_at]
}

test "a malformed leave_at makes a bad row" {
  positions = with_leave_at(each("soon", "08:09:30", "2027-01-08T08:09:30", "2027-02-30T08:09:30Z"))
  expect positions.reports.is_empty()
  expect positions.problems is [problem] and problem.contains("line 2")
}
