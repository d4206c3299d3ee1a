// The stations that may report, and the key that each one signs with.
import codec
import sha256

const key_size = 32

pub type StationId = u32
pub type Key { pub readonly bytes: List<u8> } where bytes.size == key_size
pub type Roster { keys: Map<StationId, Key> }

// Tells one of a station's keys from another, and can be saved, since the key can't be worked out
// from it.
pub type KeyId = u64

// No datagram begins as this text does, so an id is no part of any tag. Ids are on disk, and if
// they were worked out another way, every station would seem to have a new key.
pub fn Key.id(self) -> KeyId {
  sha256.hmac_bytes(@bytes, "key id").be64(0) else panic("a hash has 32 bytes")
}

// These leave out the line itself, since it may hold a key.
pub type Invalid = bad_line(Int) | listed_twice(StationId)

pub Invalid is Shown {
  fn text(self) -> LogLine {
    match self {
      :bad_line(number) => "line {number} isn't a station's number and a key of 64 hex digits"
      :listed_twice(station) => "station {station} is listed twice"
    }
  }
}

fn parse_line(line: Str) -> (StationId, Key)? {
  [number, hex] = line.words().list()[..] else return none
  bytes = try codec.from_hex(hex)
  if bytes.size != key_size { return none }
  (try u32.of(try number.parse_digits(10)), Key { bytes })
}

// Each line has a station's number and its key. A `#` begins a comment.
pub fn parse(text: Str) -> Roster fails Invalid {
  var keys = Map<StationId, Key>()
  for index, line in text.lines() {
    (entry, _) = line.cut('#')
    if entry.is_blank() { continue }
    (station, key) = parse_line(entry) else fail :bad_line(index + 1)
    if keys.has(station) { fail :listed_twice(station) }
    keys[station] = key
  }

  Roster { keys }
}

pub fn Roster.key(self, station: StationId) -> read Key? { @keys.get(station) }
