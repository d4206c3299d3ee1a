// The stations that may report, and the key that each one signs with.
import codec

const key_size = 32

pub type StationId = u32
pub type Key { pub readonly bytes: List<u8> } where bytes.size == key_size
pub type Roster { keys: Map<StationId, Key> }

// These leave out the line itself, since it may hold a key.
pub type Invalid = bad_line(Int) | listed_twice(StationId)

pub Invalid is Shown {
  fn text(self) -> LogLine {
    match self {
      :bad_line(number) => "line {number} isn't a station's number and a key of 64 hex digits"
      :listed_twice(station) => "station {station} is listed twice"
    }
  }
}

fn parse_line(line: Str) -> (StationId, Key)? {
  [number, hex] = line.words().list()[..] else return none
  bytes = try codec.from_hex(hex)
  if bytes.size != key_size { return none }
  (try u32.of(try number.parse_digits(10)), Key { bytes })
}

// Each line has a station's number and its key. A `#` begins a comment.
pub fn parse(text: Str) -> Roster fails Invalid {
  var keys = Map<StationId, Key>()
  for index, line in text.lines() {
    (entry, _) = line.cut('#')
    if entry.is_blank() { continue }
    (station, key) = parse_line(entry) else fail :bad_line(index + 1)
    if keys.has(station) { fail :listed_twice(station) }
    keys[station] = key
  }

  Roster { keys }
}

pub fn Roster.key(self, station: StationId) -> read Key? { @keys.get(station) }
