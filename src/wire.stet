// The bytes of each datagram. Every one has a header, a body and a tag that signs them both.
import cursor
import sha256
import ./reports { Report, Stamp }
import ./roster { Key, Roster }

const tag_size = 16
pub const report_size = 13 + tag_size

table Kind | code: u8 {
  report   | 'R'
  plan     | 'P'
}

fn tag(key: Key, message: [u8]) -> List<u8> {
  copy sha256.hmac_bytes(key.bytes, message)[..tag_size]
}

fn seal(key: Key, kind: Kind, stamp: Stamp, body: [u8]) -> List<u8> {
  var bytes: List<u8> = [kind.code]
  bytes.put_be32(stamp.station)
  bytes.put_be32(stamp.boot)
  bytes.put_be32(stamp.sequence)
  bytes.extend(body)
  bytes + tag(key, bytes)
}

// A report that a station on the roster really sent. `body` is what follows the header.
pub type Signed { pub readonly key: Key, pub readonly stamp: Stamp, body: List<u8> }

pub fn verify(stations: Roster, datagram: [u8]) -> Signed? {
  if datagram.size != report_size or datagram[0] != Kind.report.code { return none }
  message = datagram[..report_size - tag_size]
  var fields = cursor.new(message[1..])
  stamp = Stamp { station: fields.be32(), boot: fields.be32(), sequence: fields.be32() } catch _ {
    panic("a report is longer than its header")
  }

  key = try stations.key(stamp.station)
  if not sha256.constant_time_eq(tag(key, message), datagram[message.size..]) { return none }
  Signed { key, stamp, body: copy fields.rest }
}

pub fn Signed.report(self) -> Report { Report { stamp: @stamp } }

// The reply repeats the report's stamp, so a station can't take it for the answer to another.
pub fn Signed.plan_datagram(self, sleep_seconds: u32) -> List<u8> {
  seal(@key, :plan, @stamp, sleep_seconds.be_bytes())
}
