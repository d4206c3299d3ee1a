// The station's side of the wire, for tests. It shares no code with wire.stet.
import codec
import cursor
import sha256
import server/scenarios { udp_connect_to, write_bytes }

fn key_of(station: Int) -> [u8; 32] { sha256.sha256("station {station}") }

// Stations 1 to 4 are on the roster.
pub fn roster_text() -> Text {
  List.filled_by(4, i => "{i + 1} {codec.hex(key_of(i + 1))}\n").join("")
}

fn tag(station: Int, message: [u8]) -> List<u8> {
  copy sha256.hmac_bytes(key_of(station), message)[..16]
}

// The fields of a report.
pub data Fields { station: Int = 1, boot: Int = 1, sequence: Int = 1 }

fn Fields.header(self, kind: u8) -> List<u8> {
  var bytes: List<u8> = [kind]
  for number in [@station, @boot, @sequence] { bytes.put_be32(u32(number)) }
  bytes
}

pub fn Fields.datagram(self) -> List<u8> {
  bytes = @header('R')
  bytes + tag(@station, bytes)
}

pub data HeardPlan { sleep: Int }

// All that came in answer to a report.
pub data Heard { plan: HeardPlan? = none }

// Sends a datagram, and returns those that arrive until there's a pause.
pub fn send_bytes(radio: Str, bytes: [u8]) -> List<List<u8>> {
  udp_connect_to(radio, 8090)
  var datagrams = List<List<u8>>(), next = write_bytes(radio, bytes, 5s).bytes()
  while not next.is_empty() {
    datagrams.push(next)
    next = write_bytes(radio, [], 10ms).bytes()
  }

  datagrams
}

fn Heard.add(edit self, report: Fields, datagram: [u8]) {
  message = datagram[..datagram.size - 16]
  expect datagram[message.size..] == tag(report.station, message)
  expect message.starts_with(report.header('P')) and @plan is none
  var body = cursor.new(message[13..])
  @plan = HeardPlan { sleep: body.be32() }
  expect body.is_at_end()
}

pub fn send(report: Fields, radio: Str = "radio") -> Heard {
  var heard = Heard {}
  for datagram in send_bytes(radio, report.datagram()) {
    heard.add(report, datagram) catch _ { panic("a datagram is cut short") }
  }

  heard
}
