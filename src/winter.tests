// Whole downloads by a model station, which follows PROTOCOL.md and meters its own energy. It
// speaks to the server's real parser, state and planner, through bad weather and a bad radio.
import ./books { Books, Meter, Sent }
import ./radio { Fields, Heard }
import ./roster
import ./state { State }
import ./updates
import ./wire

const firmware = List.filled_by(40 * 256 + 9, i => u8(i % 251))

type Trouble =
  | calm
  | report_lost
  | plan_lost
  | block_lost(u8)
  | dies_after(u8)
  | dies_saving
  | dies_asleep

// What happens from one report to the next. The station can't foresee the sunlight.
data Turn { trouble: Trouble, sunlight: u8 }

data Hardware { block: u8, save: u16, save_per_block: u8, report: u8, buffer: u8, storage: u16 }

type Model {
  // The next report, which has the station's costs and its true charge.
  now: Fields,
  permanent: List<List<u8>> = [],
  permanent_update: u64 = 0,
  working: List<List<u8>> = [],
  is_done: Bool = false,
  meter: Meter = Meter {},
}

// Its store is at least just large enough for two reports, a block and a save.
fn Model.new(hardware: Hardware) -> Model {
  block_cost = Int(hardware.block) + 1
  least = 1000 + 2 * Int(hardware.report) + block_cost + hardware.save + hardware.save_per_block
  Model {
    now: Fields {
      sequence: 0,
      buffer: Int(hardware.buffer) + 1,
      charge: 0,
      reserve: 1000,
      capacity: least + hardware.storage,
      block_cost,
      save_cost: hardware.save,
      save_block_cost: hardware.save_per_block,
      report_cost: hardware.report,
    },
  }
}

fn Model.spend(edit self, amount: Int) {
  @now.charge -= amount
  @meter.on_plans += amount
  expect @now.charge >= @now.reserve
}

fn Model.save_cost(self) -> Int { @now.save_cost + @working.size * @now.save_block_cost }

fn Model.die(edit self) {
  @now = Fields {
    ..@now,
    boot: @now.boot + 1,
    sequence: 0,
    followed: 0,
    update: @permanent_update,
    charge: 0,
  }

  @working.clear()
  @meter.in_memory = 0
  @meter.reports_before_boot = @meter.reports
}

fn Model.sleep(edit self, seconds: Int, sunlight: u8) {
  @now.harvest = sunlight
  @now.charge = min(@now.capacity, @now.charge + seconds * sunlight)
}

fn Model.follow(edit self, heard: Heard, turn: Turn) {
  plan = heard.plan else panic("a new report gets a plan")
  @now.followed = @now.sequence
  @now.update = plan.update
  @is_done = plan.ending == "done"
  expect plan.first == @permanent.size + @working.size and heard.blocks.size == plan.count
  for i, (index, data) in heard.blocks {
    if turn.trouble is :dies_after(n) and n % 32 == i { return @die() }
    @spend(@now.block_cost)
    is_lost = turn.trouble is :block_lost(n) and n % 32 == i
    if not is_lost and index == @permanent.size + @working.size {
      @working.push(data)
      @meter.in_memory += @now.block_cost
    }
  }

  expect @working.size <= @now.buffer
  if plan.count > 0 { expect @now.charge - @save_cost() >= @now.reserve }
  if plan.ending == "save" and not @working.is_empty() {
    @spend(@save_cost())
    if turn.trouble is :dies_saving { return @die() }
    @meter.on_saved += replace(edit @meter.in_memory, 0) + @save_cost()
    @permanent.append(replace(edit @working, []))
    @permanent_update = plan.update
  }

  if turn.trouble is :dies_asleep { @die() } else { @sleep(plan.sleep, turn.sunlight) }
}

type Site {
  station: Model,
  server: State = State(),
  stations: roster.Roster,
  update: updates.Update,
  books: Books = Books(),
}

fn Site.new(hardware: Hardware) -> Site {
  Site {
    station: Model(hardware),
    stations: roster.parse(radio.roster_text()) catch _ { panic("the roster is valid") },
    update: updates.of(firmware) else panic("the update is valid"),
  }
}

fn Site.play(edit self, turn: Turn) {
  edit station = @station
  if station.is_done { return }
  if station.now.charge < station.now.reserve + station.now.report_cost {
    return station.sleep(600, turn.sunlight)
  }

  station.now.charge -= station.now.report_cost
  station.meter.reports += 1
  station.now.sequence += 1
  station.now.saved = station.permanent.size
  station.now.unsaved = station.working.size
  if turn.trouble is :report_lost { return }

  signed = wire.verify(@stations, station.now.datagram()) else panic("the report is signed")
  plan = @server.answer(signed.report(), @update.manifest(), Moment.epoch())
  heard = radio.hear(station.now, signed.plan_datagrams(plan, @update))
  sent = Sent { report: station.now, meter: station.meter }
  @books.enter(sent, heard.plan else panic("a new report gets a plan"))
  expect @server.downloads_of(@update.id).map(books.as_account) == [@books.account]
  if turn.trouble is not :plan_lost { station.follow(heard, turn) }
}

// Even the smallest store gets a block saved in each turn of good weather.
fn Site.finish(edit self) {
  for _ in 0..100 { @play(Turn { trouble: :calm, sunlight: 255 }) }
  expect @station.is_done and @station.permanent.join([]) == firmware
}

test "whatever the winter brings, the reserve is kept, the update arrives and the energy adds up" (
  hardware: Hardware,
  turns: List<Turn>,
) {
  var site = Site(hardware)
  for turn in turns { site.play(turn) }
  site.finish()
  expect site.books.account.useful == site.station.meter.on_saved
}

test "a station that dies partway through any burst of over a few blocks still finishes" {
  var site = Site(Hardware {
    block: 9,
    save: 5000,
    save_per_block: 2,
    report: 5,
    buffer: 255,
    storage: 60_000,
  })

  trouble = Trouble.dies_after(u8(each(1..6)))
  for _ in 0..300 { site.play(Turn { trouble, sunlight: 255 }) }
  expect site.station.is_done and site.station.permanent.join([]) == firmware
}

test "a report that's only sent because the last plan was lost isn't counted" {
  var site =
    Site(Hardware { block: 0, save: 0, save_per_block: 0, report: 1, buffer: 40, storage: 99 })
  while site.station.permanent.size < 41 { site.play(Turn { trouble: :calm, sunlight: 2 }) }
  site.play(Turn { trouble: :plan_lost, sunlight: 2 })
  site.finish()
  expect site.server.downloads_of(site.update.id)[0].download.reporting
    == site.station.now.sequence - 1
}
