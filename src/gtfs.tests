const week =
  "service_id,monday,tuesday,wednesday,thursday,friday,saturday,sunday,start_date,end_date"

test "services come from both calendar files" {
  services = parse_services(Map.of_pairs([
    ("calendar.txt", "{week}\nweekend,0,0,0,0,0,1,1,20270101,20270110\n"),
    ("calendar_dates.txt", "service_id,date,exception_type\nweekend,20270103,2\nfair,20270106,1\n"),
  ]))
  january = parse_date("20270101").through(parse_date("20270131"))
  days = services.map(
    (id, service) => (id, january.filter(date => service.runs_on(date)).map(date => Int(date.day)))
  )
  expect days == [("weekend", [2, 9, 10]), ("fair", [6])]
}

test "a date has eight digits, and has to exist" {
  expect parse_date(each("20270230", "2027-01-08", "270108", "")) fails InvalidRow { .. }
}

test "a stop's number is its code, or else its id, and a station isn't a stop" {
  text = "stop_id,stop_code,stop_name,stop_lat,stop_lon,location_type\na,7,A,19,-99,\nb,,B,19,-99,0\nc,,C,,,3\n"
  expect parse_stops(Map.of_pairs([("stops.txt", text)])).map((_, stop) => stop.number)
    == ["7", "b"]
}
