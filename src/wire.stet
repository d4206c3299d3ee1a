// The bytes of each datagram, as PROTOCOL.md gives them.
import cursor
import sha256
import ./energy { Blocks, Costs, Power }
import ./planner { Ending, Plan, Window }
import ./reports { Refusal, Report, Stamp }
import ./roster { Key, Roster }
import ./updates { Update }

const tag_size = 16
const header_size = 13
pub const report_size = header_size + 52 + tag_size

table Kind | code: u8 {
  report   | 'R'
  plan     | 'P'
  block    | 'B'
  refusal  | 'X'
}

table ending_code(ending: Ending) -> u8 {
  :rest => 0
  :save => 1
  :done => 2
}

fn tag(key: Key, message: [u8]) -> List<u8> {
  copy sha256.hmac_bytes(key.bytes, message)[..tag_size]
}

fn seal(key: Key, kind: Kind, stamp: Stamp, body: [u8]) -> List<u8> {
  var bytes: List<u8> = [kind.code]
  bytes.put_be32(stamp.station)
  bytes.put_be32(stamp.boot)
  bytes.put_be32(stamp.sequence)
  bytes.extend(body)
  bytes + tag(key, bytes)
}

// A report that a station on the roster really sent. `body` is what follows the header.
pub type Signed { pub readonly key: Key, pub readonly stamp: Stamp, body: List<u8> }

pub fn verify(stations: Roster, datagram: [u8]) -> Signed? {
  if datagram.size != report_size or datagram[0] != Kind.report.code { return none }
  message = datagram[..report_size - tag_size]
  var fields = cursor.new(message[1..])
  stamp = Stamp { station: fields.be32(), boot: fields.be32(), sequence: fields.be32() } catch _ {
    panic("a report is longer than its header")
  }

  key = try stations.key(stamp.station)
  if not sha256.constant_time_eq(tag(key, message), datagram[message.size..]) { return none }
  Signed { key, stamp, body: copy fields.rest }
}

fn read_report(stamp: Stamp, edit fields: cursor.Cursor) -> Report? {
  followed = fields.be32()
  update = fields.be64()
  saved = try Blocks.of(fields.be32())
  unsaved = fields.be16()
  buffer = try Window.of(fields.be16())
  charge = fields.be32()
  reserve = fields.be32()
  capacity = fields.be32()
  harvest = fields.be32()
  block = fields.be32()
  if block == 0 or stamp.sequence == 0 { return none }
  costs = Costs { block, save: fields.be32(), save_per_block: fields.be32(), report: fields.be32() }
  power = Power { charge, reserve, capacity, harvest, costs }
  Report { stamp, followed, update, saved, unsaved, buffer, power }
}

pub fn Signed.report(self) -> Report fails Refusal {
  var fields = cursor.new(@body)
  report = read_report(@stamp, edit fields) catch _ { panic("the report's size was checked") }
  report else fail :out_of_range
}

// Every reply repeats the report's stamp, so a station can't take it for the answer to another.
fn Signed.reply(self, kind: Kind, body: [u8]) -> List<u8> { seal(@key, kind, @stamp, body) }

// The plan, and then each block of its burst.
pub fn Signed.plan_datagrams(self, plan: Plan, update: Update) -> List<List<u8>> {
  var body = List<u8>()
  body.put_be64(update.id)
  body.put_be32(u32(update.bytes.size))
  body.put_be32(u32(plan.first))
  body.push(u8(plan.count))
  body.push(ending_code(plan.ending))
  body.put_be32(u32(plan.sleep))

  var datagrams: List<List<u8>> = [@reply(:plan, body)]
  for index in plan.first..plan.first + plan.count {
    datagrams.push(@reply(:block, concat([u32(index).be_bytes(), update.block(index)])))
  }

  datagrams
}

pub fn Signed.refusal_datagram(self, refusal: Refusal) -> List<u8> {
  @reply(:refusal, [refusal.code])
}
