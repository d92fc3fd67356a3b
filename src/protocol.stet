// The datagrams that a sign sends and receives. README.md describes them.
import ./board { Row }

// A full reply has to fit in one packet, even over a tunnel.
pub const max_rows = 16
pub const max_request_bytes = 1200
const max_route_bytes = 24
const max_destination_bytes = 32
const max_line_bytes = 71

// A sender's address can be forged, so a request has to pay for its reply with bytes of its own.
const request_bytes_per_row = 30

pub type RowCount = Int where 0 <= it <= max_rows

// The reply repeats `tag`, so that a sign can tell it from a late reply to an earlier request.
pub data Request { tag: u16, stop_number: Text, rows: RowCount }

pub table Refusal | word: Str {
  unknown_stop    | "unknown-stop"
  needs_padding   | "needs-padding"
}

pub fn parse_request(datagram: [u8]) -> Request? {
  claim if result is not none { datagram.size >= "NEXT 0 0 0".size }

  ["NEXT", tag, stop_number, rows] = (try datagram.utf8()).words().list() else return none
  Request {
    tag: try u16.of(try tag.parse_digits(10)),
    stop_number,
    rows: try RowCount.of(min(try rows.parse_digits(10), max_rows)),
  }
}

pub fn Request.is_padded(self, datagram_size: Size) -> Bool {
  datagram_size >= @rows * request_bytes_per_row
}

pub fn refusal(tag: u16, reason: Refusal) -> Text { "ERROR {tag} {reason.word}\n" }

// A tab or a line break in a name would shift the fields that follow it.
fn field(name: Str, max_bytes: Size) -> Text {
  claim result.size <= max_bytes
  claim not result.has('\n') and not result.has('\t')

  var cleaned = ""
  for char in name.chars {
    cleaned.push_char(if char.is_unsafe_to_print() { ' ' } else { char })
  }

  cleaned.first_bytes(max_bytes)
}

fn line(row: Row) -> Text {
  claim result.size <= max_line_bytes
  claim result.bytes.count_of('\n') == 1

  route = field(row.banner.route_name, max_route_bytes)
  destination = field(row.banner.destination, max_destination_bytes)
  "{route}\t{row.minutes}\t{row.basis.name}\t{destination}\n"
}

pub fn reply(tag: u16, rows: [Row]) -> Text {
  require rows.size <= max_rows
  claim result.size <= 15 + rows.size * max_line_bytes
  claim result.bytes.count_of('\n') == 1 + rows.size

  var text = "BUSES {tag} {rows.size}\n"
  for row in rows { text.add(line(row)) }
  text
}
