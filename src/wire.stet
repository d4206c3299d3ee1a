// The bytes of each datagram, as PROTOCOL.md gives them.
import cursor
import sha256
import ./block_maps { BlockMap }
import ./energy { Blocks, Costs, Power }
import ./plans { Ending, Plan, Window }
import ./reports { Refusal, Report, Stamp }
import ./roster { Key, KeyId, Roster }
import ./updates { Update }

const tag_size = 16
const header_size = 13
const map_size = 8
const report_size = header_size + 52 + tag_size
pub const max_report_size = report_size + map_size

table Kind        | code: u8 {
  report          | 'R'
  report_with_map | 'G'
  plan            | 'P'
  plan_with_map   | 'Q'
  block           | 'B'
  refusal         | 'X'
}

table ending_code(ending: Ending) -> u8 {
  :rest => 0
  :save => 1
  :done => 2
}

fn tag(key: Key, message: [u8]) -> List<u8> {
  copy sha256.hmac_bytes(key.bytes, message)[..tag_size]
}

// The unsigned number in `size` bytes from `at` on.
spec fn field(bytes: [u8], at: Int, size: Int) -> Int {
  if 0 <= at <= at + size <= bytes.size { big_endian(bytes[at..at + size]) } else { -1 }
}

spec fn has_header(datagram: [u8], kind: u8, stamp: Stamp) -> Bool {
  field(datagram, 0, 1) == kind
    and field(datagram, 1, 4) == stamp.station
    and field(datagram, 5, 4) == stamp.boot
    and field(datagram, 9, 4) == stamp.sequence
}

spec fn has_tag(datagram: [u8], key: Key) -> Bool {
  end = datagram.size - 16
  end >= 0 and datagram[end..] == sha256.hmac_of(key.bytes, datagram[..end])[..16]
}

fn seal(key: Key, kind: Kind, stamp: Stamp, body: [u8]) -> List<u8> {
  claim result.size == 13 + body.size + 16 and has_tag(result, key)
  claim has_header(result, kind.code, stamp) and result[13..13 + body.size] == body

  var bytes: List<u8> = [kind.code]
  bytes.put_be32(stamp.station)
  bytes.put_be32(stamp.boot)
  bytes.put_be32(stamp.sequence)
  bytes.extend(body)
  bytes + tag(key, bytes)
}

// A report that a station on the roster really sent. `body` is what follows the header.
pub type Signed { key: Key, pub readonly stamp: Stamp, has_map: Bool, body: List<u8> }

pub fn Signed.key_id(self) -> KeyId { @key.id() }

pub fn verify(stations: Roster, datagram: [u8]) -> Signed? {
  claim if result is some(signed) {
    datagram.size == (if signed.has_map { 89 } else { 81 })
      and has_header(datagram, if signed.has_map { 'G' } else { 'R' }, signed.stamp)
      and signed.body == datagram[13..datagram.size - 16]
      and stations.key(signed.stamp.station) == signed.key
      and has_tag(datagram, signed.key)
  }

  // Every report that a listed station signed gets in.
  spec is_report =
    (datagram.size == 81 and datagram[0] == 'R') or (datagram.size == 89 and datagram[0] == 'G')
  claim if is_report and datagram.be32(1) is some(station) {
    (result is not none) == (stations.key(station) is some(key) and has_tag(datagram, key))
  }

  has_map = datagram.size == max_report_size
  kind: Kind = if has_map { :report_with_map } else { :report }
  if not (has_map or datagram.size == report_size) or datagram[0] != kind.code { return none }
  message = datagram[..datagram.size - tag_size]
  var fields = cursor.new(message[1..])
  stamp = Stamp { station: fields.be32(), boot: fields.be32(), sequence: fields.be32() } catch _ {
    panic("a report is longer than its header")
  }

  key = try stations.key(stamp.station)
  if not sha256.constant_time_eq(tag(key, message), datagram[message.size..]) { return none }
  Signed { key, stamp, has_map, body: copy fields.rest }
}

fn read_report(stamp: Stamp, key: KeyId, has_map: Bool, edit fields: cursor.Cursor) -> Report? {
  followed = fields.be32()
  update = fields.be64()
  saved = try Blocks.of(fields.be32())
  unsaved = fields.be16()
  buffer = try Window.of(fields.be16())
  charge = fields.be32()
  reserve = fields.be32()
  capacity = fields.be32()
  harvest = fields.be32()
  block = fields.be32()
  if block == 0 or stamp.sequence == 0 { return none }
  costs = Costs { block, save: fields.be32(), save_per_block: fields.be32(), report: fields.be32() }
  power = Power { charge, reserve, capacity, harvest, costs }
  bits = if has_map { fields.be64() } else { 0 }
  if bits % 2 == 1 { return none }  // Bit 0 is the gap itself.
  Report {
    stamp,
    key,
    followed,
    update,
    saved,
    unsaved,
    buffer,
    power,
    past_gap: BlockMap { bits },
  }
}

// The body's fields, where PROTOCOL.md has them.
spec fn spells(body: [u8], has_map: Bool, report: Report) -> Bool {
  power = report.power
  report.followed == field(body, 0, 4)
    and report.update == field(body, 4, 8)
    and report.saved == field(body, 12, 4)
    and report.unsaved == field(body, 16, 2)
    and report.buffer == field(body, 18, 2)
    and power.charge == field(body, 20, 4)
    and power.reserve == field(body, 24, 4)
    and power.capacity == field(body, 28, 4)
    and power.harvest == field(body, 32, 4)
    and power.costs.block == field(body, 36, 4)
    and power.costs.save == field(body, 40, 4)
    and power.costs.save_per_block == field(body, 44, 4)
    and power.costs.report == field(body, 48, 4)
    and report.past_gap.bits == (if has_map { field(body, 52, 8) } else { 0 })
}

pub fn Signed.report(self) -> Report fails Refusal {
  claim if succeeds { result.stamp == @stamp and spells(@body, @has_map, result) }
  claim if succeeds { result.key == @key.id() }
  claim succeeds
    == (@stamp.sequence > 0
      and field(@body, 12, 4) <= energy.max_blocks
      and field(@body, 18, 2) > 0
      and field(@body, 36, 4) > 0
      and (not @has_map or field(@body, 52, 8) % 2 == 0))

  var fields = cursor.new(@body)
  report = read_report(@stamp, @key_id(), @has_map, edit fields) catch _ {
    panic("the report's size was checked")
  }

  report else fail :out_of_range
}

// Every reply repeats the report's stamp, so a station can't take it for the answer to another.
fn Signed.reply(self, kind: Kind, body: [u8]) -> List<u8> { seal(@key, kind, @stamp, body) }

spec fn spells_plan(datagram: [u8], to: Signed, plan: Plan, update: Update) -> Bool {
  ending = match plan.ending {
    :rest => 0
    :save => 1
    :done => 2
  }

  datagram.size == (if to.has_map { 59 } else { 51 })
    and has_header(datagram, if to.has_map { 'Q' } else { 'P' }, to.stamp)
    and field(datagram, 13, 8) == update.id
    and field(datagram, 21, 4) == update.bytes.size
    and field(datagram, 25, 4) == plan.first
    and field(datagram, 29, 1) == plan.count
    and field(datagram, 30, 1) == ending
    and field(datagram, 31, 4) == plan.sleep
    and (not to.has_map or field(datagram, 35, 8) == plan.kept.bits)
}

spec fn spells_block(datagram: [u8], stamp: Stamp, index: Int, update: Update) -> Bool {
  (start, end) = (index * 256, min(index * 256 + 256, update.bytes.size))
  0 <= start <= end
    and datagram.size == 17 + (end - start) + 16
    and has_header(datagram, 'B', stamp)
    and field(datagram, 13, 4) == index
    and datagram[17..datagram.size - 16] == update.bytes[start..end]
}

fn Signed.block_datagram(self, index: Blocks, update: Update) -> List<u8> {
  claim spells_block(result, @stamp, index, update) and has_tag(result, @key)

  var body = List<u8>()
  body.put_be32(u32(index))
  body.extend(update.block(index))
  @reply(:block, body)
}

// It has a map if the report did. One without can't have named any blocks for the plan to keep.
fn Signed.plan_datagram(self, plan: Plan, update: Update) -> List<u8> {
  claim spells_plan(result, self, plan, update) and has_tag(result, @key)

  var body = List<u8>()
  body.put_be64(update.id)
  body.put_be32(u32(update.bytes.size))
  body.put_be32(u32(plan.first))
  body.push(u8(plan.count))
  body.push(ending_code(plan.ending))
  body.put_be32(u32(plan.sleep))
  if not @has_map { return @reply(:plan, body) }
  body.put_be64(plan.kept.bits)
  @reply(:plan_with_map, body)
}

// The plan, and then each block of its burst.
pub fn Signed.plan_datagrams(self, plan: Plan, update: Update) -> List<List<u8>> {
  claim result.size == 1 + plan.count and spells_plan(result[0], self, plan, update)
  claim every i in 0..plan.count { spells_block(result[1 + i], @stamp, plan.block(i), update) }
  claim every datagram in result { has_tag(datagram, @key) }

  var datagrams: List<List<u8>> = [@plan_datagram(plan, update)]
  for i in 0..plan.count { datagrams.push(@block_datagram(plan.block(i), update)) }
  datagrams
}

pub fn Signed.refusal_datagram(self, refusal: Refusal) -> List<u8> {
  claim result.size == 30 and has_header(result, 'X', @stamp) and result[13] == refusal.code
  claim has_tag(result, @key)

  @reply(:refusal, [refusal.code])
}
