import ./board { Banner }

fn row(route_name: Str, destination: Str) -> Row {
  banner = Frozen.of(Banner { route_id: "r", route_name, destination })
  Row { banner, minutes: 90, basis: :timetable }
}

test "a request has a tag, a stop number and a count of rows, and then any padding" {
  expected = Request { tag: 7, stop_number: "104", rows: 3 }
  expect parse_request("NEXT 7 104 3") == expected
  expect parse_request("NEXT 7 104 3      \r\n") == expected
}

test "a very tall sign gets as many rows as fit in a reply" {
  expect parse_request("NEXT 7 104 500")?.rows == 16
}

test "anything else isn't a request" {
  text =
    each("", "NEXT 7 104", "NEXT 7 104 3 4", "NEXT 65536 104 3", "NEXT 7 104 -1", "BUSES 7 1 1")
  expect parse_request(text) is none
  expect parse_request(concat(["NEXT 7 ", [0xff], " 3"])) is none
}

test "a name can't break a reply's lines, and is cut between characters" {
  expect reply(7, [row("R\t1", "Zócalo\nSur"), row("2", "a{"ñ".repeat(20)}")])
    == "BUSES 7 2\nR 1\t90\ttimetable\tZócalo Sur\n2\t90\ttimetable\ta{"ñ".repeat(15)}\n"
}

test "the longest reply is within three times its request, and fits in a packet" {
  count = each(1..=16)
  longest = reply(65535, List.filled(count, row("r".repeat(99), "d".repeat(99))))
  expect longest.size <= min(3 * 30 * count, 1200)
}
