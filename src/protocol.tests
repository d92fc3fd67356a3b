test "a request has a tag, a stop number and a count of rows, and then any padding" {
  expected = Request { tag: 7, stop_number: "104", rows: 3 }
  expect parse_request("NEXT 7 104 3") == expected
  expect parse_request("NEXT 7 104 3      \r\n") == expected
}

test "a very tall sign gets as many rows as fit in a reply" {
  expect parse_request("NEXT 7 104 500")?.rows == 16
}

test "anything else isn't a request" {
  text =
    each("", "NEXT 7 104", "NEXT 7 104 3 4", "NEXT 65536 104 3", "NEXT 7 104 -1", "BUSES 7 1 1")
  expect parse_request(text) is none
  expect parse_request(concat(["NEXT 7 ", [0xff], " 3"])) is none
}
