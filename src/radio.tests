// The station's side of the wire, for tests. It shares no code with wire.stet.
import codec
import cursor
import sha256
import server/scenarios { udp_connect_to, write_bytes }

pub fn key_of(station: Int) -> [u8; 32] { sha256.sha256("station {station}") }

// Stations 1 to 8 are on the roster.
pub fn roster_text() -> Text {
  List.filled_by(8, i => "{i + 1} {codec.hex(key_of(i + 1))}\n").join("")
}

// The fields of a report.
pub data Fields {
  station: Int = 1,
  boot: Int = 1,
  sequence: Int = 1,
  followed: Int = 0,
  update: u64 = 0,
  saved: Int = 0,
  unsaved: Int = 0,
  buffer: Int = 8,
  charge: Int = 9000,
  reserve: Int = 1000,
  capacity: Int = 9500,
  harvest: Int = 3,
  block_cost: Int = 10,
  save_cost: Int = 50,
  save_block_cost: Int = 2,
  report_cost: Int = 5,
  map: u64? = none,       // With one it's a G report, and otherwise an R.
  key: List<u8>? = none,  // if it isn't the station's first
}

pub fn Fields.signing_key(self) -> List<u8> { @key else copy key_of(@station)[..] }

fn Fields.tag(self, message: [u8]) -> List<u8> {
  copy sha256.hmac_bytes(@signing_key(), message)[..16]
}

pub fn Fields.signed(self, message: [u8]) -> List<u8> { concat([message, @tag(message)]) }

// A station with a real one's costs, which has little to spare and no sun.
pub const snow_station = Fields {
  buffer: 64,
  charge: 410_000,
  reserve: 400_000,
  capacity: 600_000,
  harvest: 0,
  block_cost: 4000,
  save_cost: 20_000,
  save_block_cost: 500,
  report_cost: 3000,
}

// The same station with a full store, in strong sun. It sends G reports.
pub const full_station = Fields { ..snow_station, charge: 597_000, harvest: 400, map: 0 }

// The same station with no charge, in a store that pays for the reserve, a report, a block and its
// save, and has this much room to spare.
pub fn Fields.with_empty_store(self, spare_room: Int) -> Fields {
  least = @reserve + @report_cost + @block_cost + @save_cost + @save_block_cost
  Fields { ..self, charge: 0, capacity: least + spare_room }
}

fn Fields.header(self, kind: u8) -> List<u8> {
  var bytes: List<u8> = [kind]
  for number in [@station, @boot, @sequence] { bytes.put_be32(u32(number)) }
  bytes
}

pub fn Fields.datagram(self) -> List<u8> {
  var bytes = @header(if @map is none { 'R' } else { 'G' })
  bytes.put_be32(u32(@followed))
  bytes.put_be64(@update)
  bytes.put_be32(u32(@saved))
  bytes.put_be16(u16(@unsaved))
  bytes.put_be16(u16(@buffer))
  for amount in [@charge, @reserve, @capacity, @harvest] { bytes.put_be32(u32(amount)) }
  for cost in [@block_cost, @save_cost, @save_block_cost, @report_cost] {
    bytes.put_be32(u32(cost))
  }

  if @map is some(map) { bytes.put_be64(map) }
  @signed(bytes)
}

pub data HeardPlan {
  update: u64,
  size: Int,
  first: Int,
  count: Int,
  ending: Text,
  sleep: Int,
  map: u64?,
}

// The blocks that a map names, in order.
pub fn named_by(map: u64?, from: Int) -> List<Int> {
  List.filled_by(64, i => from + i).filter(it => (((map else 0) >> (it - from)) & 1) == 1)
}

pub fn HeardPlan.kept(self) -> List<Int> { named_by(@map, @first) }

pub fn HeardPlan.burst(self) -> List<Int> {
  kept = @kept()
  copy List.filled_by(@count + kept.size, i => @first + i).filter(it => not kept.has(it))[..@count]
}

// Writes blocks that are in order, such as 3, 10, 11 and 12, as "3 10-12".
fn as_runs(blocks: [Int]) -> Text {
  firsts = blocks.filter(it => not blocks.has(it - 1))
  lasts = blocks.filter(it => not blocks.has(it + 1))
  List
    .filled_by(firsts.size, i => {
      if firsts[i] == lasts[i] { "{firsts[i]}" } else { "{firsts[i]}-{lasts[i]}" }
    })
    .join(" ")
}

// The plan's burst, the blocks that it keeps past a gap and its ending, as in
// "get 3 32-61, keep 4-31, rest" or "get none from 118, done".
pub fn HeardPlan.outline(self) -> Text {
  burst = if @count == 0 { "none from {@first}" } else { as_runs(@burst()) }
  kept = if @kept().is_empty() { "" } else { ", keep {as_runs(@kept())}" }
  "get {burst}{kept}, {@ending}"
}

pub fn HeardPlan.outline_and_sleep(self) -> Text { "{@outline()}, sleep {@sleep}" }

// All that came in answer to a report.
pub data Heard { plan: HeardPlan? = none, blocks: List<(Int, List<u8>)> = [], refusal: Int? = none }

pub fn id_of(update: [u8]) -> u64 {
  sha256.sha256(update).be64(0) else panic("a hash has 32 bytes")
}

// The update on the simulated server's disk.
pub fn served_update() -> List<u8> {
  scenarios.read_file_bytes("firmware") else panic("there's no update")
}

// This station's report number `sequence`, once it has followed the plan for the one before, which
// was for the update that's being served now. Only a G report has room for `past_gap`.
pub fn Fields.later(
  self,
  sequence: Int,
  saved: Int = 0,
  unsaved: Int = 0,
  past_gap: u64 = 0,
) -> Fields {
  Fields {
    ..self,
    sequence,
    followed: sequence - 1,
    update: id_of(served_update()),
    saved,
    unsaved,
    map: @map.map(_ => past_gap),
  }
}

// Sends a datagram, and returns those that arrive until there's a pause.
pub fn send_bytes(radio: Str, bytes: [u8]) -> List<List<u8>> {
  udp_connect_to(radio, 8090)
  var datagrams = List<List<u8>>(), next = write_bytes(radio, bytes, 5s).bytes()
  while not next.is_empty() {
    datagrams.push(next)
    next = write_bytes(radio, [], 10ms).bytes()
  }

  datagrams
}

fn Heard.add(edit self, report: Fields, datagram: [u8]) {
  message = datagram[..datagram.size - 16]
  expect datagram[message.size..] == report.tag(message)
  expect message[1..13] == report.header(0)[1..]
  var body = cursor.new(message[13..])
  match message[0] {
    'P' | 'Q' => {
      expect @plan is none and (message[0] == 'P') == (report.map is none)
      @plan = HeardPlan {
        update: body.be64(),
        size: body.be32(),
        first: body.be32(),
        count: body.u8(),
        ending: ["rest", "save", "done"][body.u8()],
        sleep: body.be32(),
        map: if message[0] == 'Q' { body.be64() } else { none },
      }
    }
    'B' => @blocks.push((body.be32(), copy body.bytes(body.remaining())))
    'X' => @refusal = body.u8()
    else => panic("an unknown kind of datagram")
  }

  expect body.is_at_end()
}

pub fn hear(report: Fields, datagrams: [List<u8>]) -> Heard {
  var heard = Heard {}
  for datagram in datagrams {
    heard.add(report, datagram) catch _ { panic("a datagram is cut short") }
  }

  heard
}

pub fn send(report: Fields, radio: Str = "radio") -> Heard {
  hear(report, send_bytes(radio, report.datagram()))
}
