// Whole downloads by model stations, which follow PROTOCOL.md and meter their own energy. They
// speak to the server's real parser, state and planner, through bad weather and a bad radio.
import codec
import random
import sha256
import ./books { Books, Meter, Sent }
import ./radio { Fields, Heard, snow_station }
import ./roster
import ./state { State }
import ./stations { Stale }
import ./updates
import ./wire

// This one is short, so that a download of it often ends before the winter does.
const patch = List.filled_by(3 * 256, i => u8(i % 241))

type Trouble =
  | calm
  | report_lost
  | plan_lost
  | blocks_lost(u32)  // has a bit for each block of the burst
  | dies_after(u8)
  | dies_saving
  | dies_asleep
  | save_fails
  | memory_is_damaged  // It finds that out before its next report, and starts again.
  | hash_is_wrong

type Sunlight = u16 where it <= 400

// What happens from one report to the next. The station can't foresee the sunlight.
data Turn { trouble: Trouble, sunlight: Sunlight }

const fair_weather = Turn { trouble: :calm, sunlight: 255 }

const station_count = 2
type StationIndex = Int where 0 <= it < station_count
type Few = Int where 0 <= it <= 4

type Event =
  | spell(StationIndex, Turn, Few)  // the same turn, once and then this many times more
  | echo(StationIndex, Few)         // a recent report arrives, late or for a second time
  | hardware_changes(StationIndex, Hardware)
  | board_swapped(StationIndex)
  | key_changed(StationIndex)  // on a board that stays
  | update_replaced
  | clock_moves(i8)  // by this many hours

// For a count of blocks or a block's cost, neither of which can be 0.
type Positive = Int where 1 <= it <= 256

// What's drawn for a station, all of which may change with the cold.
data Hardware {
  block_cost: Positive,
  save_cost: u16,
  save_block_cost: u8,
  report_cost: u16,
  buffer: Positive,
  reserve: u16,
  spare_room: u16,
  sends_maps: Bool,
}

// Such a station, with an empty store.
fn Hardware.station(self) -> Fields {
  Fields {
    block_cost: @block_cost,
    save_cost: @save_cost,
    save_block_cost: @save_block_cost,
    report_cost: @report_cost,
    buffer: @buffer,
    reserve: @reserve,
    map: if @sends_maps { 0 } else { none },
  }.with_empty_store(@spare_room)
}

const hour = 3600
const day = 24 * hour

// The sun is up for the first `daylight` seconds of each day, and is weak in the first `dull_days`.
data Sky { daylight: Int = day, time: Int = 0, dull_days: Int = 0 }

const dull_sunlight = 5

fn Sky.harvest(self, sunlight: Sunlight) -> Int {
  if @time % day >= @daylight { return 0 }
  if @time / day < @dull_days { dull_sunlight } else { sunlight }
}

fn Sky.energy_so_far(self, sunlight: Sunlight) -> Int {
  light = @time / day * @daylight + min(@time % day, @daylight)
  dull = min(light, @dull_days * @daylight)
  dull * dull_sunlight + (light - dull) * sunlight
}

// A station pays for one of these at each multiple of `interval`, whatever its plans say.
data Measurement { interval: Int, cost: Int }

type Model {
  // The next report, which has the station's costs and its true charge.
  now: Fields,
  permanent: List<List<u8>> = [],
  permanent_update: u64 = 0,
  working: Map<Int, List<u8>> = Map(),  // by position
  arrivals: Int = 0,                    // of blocks, whether or not it kept them
  is_done: Bool = false,
  meter: Meter = Meter {},
  sent: List<Sent> = [],
  sky: Sky = Sky {},
  measurement: Measurement? = none,
}

// It's about to send its first report.
fn Model.new(station: Fields) -> Model { Model { now: Fields { ..station, sequence: 0 } } }

// Takes on another station's costs, reserve, store, buffer and kind of report. Its buffer still has
// room for the blocks that it holds.
fn Model.become(edit self, other: Fields) {
  @now = Fields {
    ..@now,
    buffer: max(other.buffer, (@working.keys().max() else 0) - @permanent.size + 1),
    charge: min(@now.charge, other.capacity),
    reserve: other.reserve,
    capacity: other.capacity,
    block_cost: other.block_cost,
    save_cost: other.save_cost,
    save_block_cost: other.save_block_cost,
    report_cost: other.report_cost,
    map: other.map,
  }
}

fn Model.spend(edit self, amount: Int) {
  @now.charge -= amount
  @meter.on_plans += amount
  expect @now.charge >= @now.reserve
}

fn Model.spent(self) -> Int { @meter.on_plans + @meter.reports * @now.report_cost }

fn Model.save_cost(self, blocks: Int) -> Int { @now.save_cost + blocks * @now.save_block_cost }

fn Model.first_gap(self) -> Int {
  var gap = @permanent.size
  while @working.has(gap) { gap += 1 }
  gap
}

fn Model.die(edit self) {
  @now = Fields {
    ..@now,
    boot: @now.boot + 1,
    sequence: 0,
    followed: 0,
    update: @permanent_update,
    charge: 0,
  }

  @working.clear()
  @meter.reports_before_boot = @meter.reports
}

fn Model.gather_until(edit self, time: Int, sunlight: Sunlight) {
  before = @sky.energy_so_far(sunlight)
  @sky.time = time
  @now.harvest = @sky.harvest(sunlight)
  @now.charge = min(@now.capacity, @now.charge + @sky.energy_so_far(sunlight) - before)
}

fn Model.sleep(edit self, seconds: Int, sunlight: Sunlight) {
  end = @sky.time + seconds
  if @measurement is some(Measurement { interval, cost }) {
    for number in @sky.time / interval + 1..=end / interval {
      @gather_until(number * interval, sunlight)
      @now.charge = max(@now.charge - cost, 0)
    }
  }

  @gather_until(end, sunlight)
}

fn Model.start_over(edit self) {
  @permanent.clear()
  @permanent_update = 0
}

// It has nothing of the old one's but its number, and counts its starts from 1.
fn Model.replace_board(edit self) {
  @start_over()
  @die()
  @now.boot = 1
  @is_done = false
}

// Returns none if it can't afford a report.
fn Model.report(edit self) -> Sent? {
  if @now.charge < @now.reserve + @now.report_cost { return none }
  @now.charge -= @now.report_cost
  @now.sequence += 1
  @now.saved = @permanent.size
  gap = @first_gap()
  @now.unsaved = gap - @permanent.size
  if @now.map is none {
    @working.retain((index, _) => index < gap)
  } else {
    var map: u64 = 0
    for index, _ in @working {
      if index > gap { map |= u64(1) << (index - gap) }
    }

    @now.map = map
  }

  @meter.reports += 1
  @sent.push(Sent { report: @now, meter: @meter })
  @sent.last()
}

// `for_kept` is the energy that went into the blocks that the plan keeps.
fn Model.follow(edit self, heard: Heard, turn: Turn, for_kept: Int) {
  plan = heard.plan else panic("a new report gets a plan")
  @now.followed = @now.sequence
  if plan.update != @now.update {
    expect plan.first == 0
    @start_over()
  }

  @now.update = plan.update
  past_gap = plan.kept()
  expect @permanent.size <= plan.first <= @first_gap() and past_gap.all(it => @working.has(it))
  @working.retain((index, _) => index < plan.first or past_gap.has(index))
  kept = @working.keys()
  @is_done = plan.ending == "done" and turn.trouble is not :hash_is_wrong
  if plan.ending == "done" and not @is_done { @start_over() }

  expect heard.blocks.map(it => it.0) == plan.burst()
  for i, (index, data) in heard.blocks {
    if turn.trouble is :dies_after(n) and n % 32 == i { return @die() }
    @spend(@now.block_cost)
    is_lost = turn.trouble is :blocks_lost(bits) and ((bits >> i) & 1) == 1
    if is_lost { continue }
    @working[index] = data
    @arrivals += 1
  }

  expect @working.size <= @now.buffer
  if plan.count > 0 {
    expect @now.charge - @save_cost(@working.size) >= @now.reserve
  }

  gap = @first_gap()
  to_write = gap - @permanent.size
  if plan.ending == "save" { expect to_write > 0 or plan.count > 0 }
  saves = plan.ending == "save" and to_write > 0
  if saves { @spend(@save_cost(to_write)) }
  if saves and turn.trouble is not :save_fails {
    if turn.trouble is :dies_saving { return @die() }
    earlier = kept.count(it => it < gap)
    for_earlier = if earlier == 0 { 0 } else { for_kept * earlier / kept.size }
    @meter.on_saved += for_earlier + (to_write - earlier) * @now.block_cost + @save_cost(to_write)
    while @working.swap_remove(@permanent.size) is some(data) { @permanent.push(data) }
    @permanent_update = plan.update
  }

  if turn.trouble is :memory_is_damaged and not @is_done {
    @start_over()
    @working.clear()
  }

  if turn.trouble is :dies_asleep { @die() } else { @sleep(plan.sleep, turn.sunlight) }
}

type Site {
  stations: List<Model>,
  books: List<Books>,
  server: State = State(),
  roster: roster.Roster,
  update: updates.Update,
  other_update: updates.Update,
  now: Moment = Moment.epoch(),
}

// The stations are numbered from 1.
fn Site.new(stations: [Fields], update_size: Int = 40 * 256 + 9) -> Site {
  firmware = List.filled_by(update_size, i => u8(i % 251))
  Site {
    stations: List.filled_by(stations.size, i => Model(Fields { ..stations[i], station: i + 1 })),
    books: List.filled(stations.size, Books()),
    roster: roster.parse(radio.roster_text()) catch _ { panic("the roster is valid") },
    update: updates.of(firmware) else panic("the update is valid"),
    other_update: updates.of(patch) else panic("the update is valid"),
  }
}

// This covers every station, since one's report mustn't change another's accounts.
fn Site.audit(self) {
  for id in [@update.id, @other_update.id] {
    entries = @server.downloads_of(id)
    for i, expected in @books {
      expect entries.filter(it => it.station == i + 1).map(it => books.as_account(id, it))
        == expected.accounts.filter(it => it.update == id)
    }
  }
}

// Lists a key that the station hasn't had before.
fn Site.change_key(edit self, index: StationIndex) {
  @stations[index].now.key = copy sha256.sha256(@stations[index].now.signing_key())[..]
  lines = @stations.map(it => "{it.now.station} {codec.hex(it.now.signing_key())}\n")
  @roster = roster.parse(lines.join("")) catch _ { panic("the roster is valid") }
}

// Hands a report to the server, and returns its answer if the report is new and its key is listed.
fn Site.deliver(edit self, sent: Sent) -> Heard? {
  index = sent.report.station - 1
  verified = wire.verify(@roster, sent.report.datagram())
  expect (verified is not none) == (sent.report.key == @stations[index].now.key)
  signed = try verified
  plan = @server.answer(signed.report(), @update.manifest(), @now) catch Stale(_) {
    expect not @books[index].is_new(sent)
    @audit()
    return none
  }

  expect @books[index].is_new(sent)
  heard = radio.hear(sent.report, signed.plan_datagrams(plan, @update))
  @books[index].enter(sent, heard.plan else panic("a new report gets a plan"))
  @audit()
  heard
}

fn Site.has_finished(self, index: StationIndex) -> Bool {
  station = @stations[index]
  station.is_done and station.permanent.join([]) == @update.bytes
}

fn Site.play(edit self, index: StationIndex, turn: Turn) {
  sent = @stations[index].report() else return @stations[index].sleep(600, turn.sunlight)
  if turn.trouble is :report_lost { return }
  heard = @deliver(sent) else panic("the latest report is new")
  if turn.trouble is :plan_lost { return }
  @stations[index].follow(heard, turn, @books[index].accounts.last()?.unsaved else 0)
  if @stations[index].is_done { expect @has_finished(index) }
}

fn Site.undergo(edit self, event: Event) {
  match event {
    :spell(index, turn, repeats) => for _ in 0..=repeats { @play(index, turn) }
    :echo(index, age) => {
      // The station has stopped listening for the answer to this one.
      sent = copy @stations[index].sent.last_items(age + 1).first() else return
      _ = @deliver(sent)
    }
    :hardware_changes(index, hardware) => @stations[index].become(hardware.station())
    :board_swapped(index) => {
      @stations[index].replace_board()
      @change_key(index)
    }
    :key_changed(index) => @change_key(index)
    :update_replaced => swap(edit @update, edit @other_update)
    :clock_moves(hours) => @now += 1h * Int(hours)
  }
}

// Even the smallest store gets a block saved in each turn of good weather.
fn Site.finish(edit self) {
  for _ in 0..100 {
    for index in 0..@stations.size {
      if not @has_finished(index) { @play(index, fair_weather) }
    }
  }

  for index in 0..@stations.size { expect @has_finished(index) }
}

test "whatever the winter brings, the reserve is kept, the update arrives and the energy adds up" (
  hardware: [Hardware; station_count],
  events: List<Event>,
) {
  var site = Site(hardware.map(it => it.station()))
  for event in events { site.undergo(event) }
  site.finish()
}

test "whenever a station gets a new key or board, it finishes and each row adds up" (
  hardware: Hardware,
  spells: List<(Turn, Few, Bool)>,
) {
  var site = Site([hardware.station()])
  for (turn, repeats, board_stays) in spells {
    site.stations[0].sleep(hour, turn.sunlight)
    site.undergo(:spell(0, turn, repeats))
    site.undergo(if board_stays { :key_changed(0) } else { :board_swapped(0) })
    site.undergo(:echo(0, repeats))
  }

  site.finish()
}

table Mishap | trouble: Trouble {
  calm       | :calm
  failed     | :save_fails
  damaged    | :memory_is_damaged
}

test "whenever saves fail or are undone, and however costs then change, each one is paid for" (
  hardware: Hardware,
  turns: List<(Mishap, Sunlight, Hardware?)>,
) {
  var site = Site([hardware.station()])
  for (mishap, sunlight, becomes) in turns {
    site.stations[0].sleep(hour, sunlight)
    site.play(0, Turn { trouble: mishap.trouble, sunlight })
    if becomes is some(colder) { site.stations[0].become(colder.station()) }
  }

  site.finish()
}

// Most of these turns leave a gap, and the hardware changes while it's open.
data Patchy { lost: u32, sunlight: u8, is_plan_lost: Bool, becomes: Hardware? }

test "gaps never leave a station stuck, whatever is lost and however its costs change" (
  hardware: Hardware,
  turns: List<Patchy>,
) {
  var site = Site([Fields { ..hardware.station(), map: 0 }])
  for turn in turns {
    site.stations[0].sleep(turn.lost % hour, turn.sunlight)
    site.play(0, Turn { trouble: :blocks_lost(turn.lost), sunlight: turn.sunlight })
    if turn.becomes is some(colder) {
      site.stations[0].become(Fields { ..colder.station(), map: 0 })
    }

    if turn.is_plan_lost { site.play(0, Turn { ..fair_weather, trouble: :plan_lost }) }
  }

  site.finish()
}

test "a station that dies partway through any burst of over a few blocks still finishes" {
  station = Fields {
    block_cost: 10,
    save_cost: 5000,
    save_block_cost: 2,
    report_cost: 5,
    buffer: 256,
  }.with_empty_store(60_000)

  var site = Site([station])
  trouble = Trouble.dies_after(u8(each(1..6)))
  for _ in 0..300 { site.play(0, Turn { trouble, sunlight: 255 }) }
  expect site.has_finished(0)
}

test "a report that's only sent because the last plan was lost isn't counted" {
  var site = Site([
    Fields {
      block_cost: 1,
      save_cost: 0,
      save_block_cost: 0,
      report_cost: 1,
      buffer: 41,
    }.with_empty_store(99),
  ])
  while site.stations[0].permanent.size < 41 { site.play(0, Turn { trouble: :calm, sunlight: 2 }) }
  site.play(0, Turn { trouble: :plan_lost, sunlight: 2 })
  site.finish()
  expect site.server.downloads_of(site.update.id)[0].download.reporting
    == site.stations[0].now.sequence - 1
}

test "a station finishes even if the cold makes the blocks that it holds too dear to save" {
  mild = Fields {
    block_cost: 1,
    save_cost: 0,
    save_block_cost: 0,
    report_cost: 0,
    buffer: 256,
  }.with_empty_store(99)

  var site = Site([mild])
  while site.stations[0].working.is_empty() { site.play(0, fair_weather) }
  site.stations[0].become(Fields { ..mild, save_block_cost: 10 }.with_empty_store(99))
  site.play(0, Turn { trouble: each(Trouble.calm, :plan_lost), sunlight: 255 })
  site.finish()
}

// The station gets the short update, and this much sun day and night.
fn finishes_in_steady_sun(station: Fields, sunlight: u8) -> Bool {
  var site = Site([station])
  site.undergo(:update_replaced)
  while not site.has_finished(0) and site.stations[0].meter.reports < 200 {
    site.play(0, Turn { trouble: :calm, sunlight })
  }

  site.has_finished(0)
}

test "a station finishes even if an hour's sun doesn't pay for a report" {
  dear_reports = Fields {
    block_cost: 100,
    save_cost: 500,
    save_block_cost: 5,
    report_cost: 5000,
    buffer: 9,
  }.with_empty_store(9000)

  expect finishes_in_steady_sun(dear_reports, 1)
}

// A day of the weakest pays for the dearest report, and so does an hour of the strongest, twice.
type WeakSun = u8 where 1 <= it <= 37

test "any station finishes in weak but steady sun" (hardware: Hardware, sunlight: WeakSun) {
  expect finishes_in_steady_sun(hardware.station(), sunlight)
}

// Whether the first station has the update within this many days.
fn Site.finishes_under(edit self, sky: Sky, sunlight: Sunlight, days: Int) -> Bool {
  @stations[0].sky = sky
  @stations[0].sleep(0, sunlight)
  while @stations[0].sky.time <= sky.time + days * day {
    @play(0, Turn { trouble: :calm, sunlight })
    if @has_finished(0) { return true }
  }

  false
}

test "with six hours of weak sun a day, reports in the dark don't eat what a station gathers" {
  (report_cost, size, days, most) =
    each((50_000, 30_000, 20, 2_500_000), (3000, 256 << 10, 65, 7_000_000))
  var site = Site([Fields { ..snow_station, report_cost, charge: 450_000 }], size)
  expect site.finishes_under(Sky { daylight: 6 * hour, time: each(0, 3, 6, 18) * hour }, 5, days)
  expect site.stations[0].spent() < most
}

// A whole day of the weakest pays for two of the dearest reports.
type Sun = u8 where it >= 2
type TimeOfDay = Int where 0 <= it < day

test "any station finishes if each day's even sun pays for two reports, however long the night" (
  hardware: Hardware,
  sunlight: Sun,
  spare_daylight: u16,
  time: TimeOfDay,
) {
  var site = Site([hardware.station()])
  site.undergo(:update_replaced)

  // If reports are nearly free, it gets more than that, or it could take years to fill its store.
  // Keeping half of each day's sun then fills it in 40 days, and the update has three blocks.
  daily = max(2 * Int(hardware.report_cost), site.stations[0].now.capacity.ceil_div(20))
  daylight = min(daily.ceil_div(sunlight) + spare_daylight, day)
  expect site.finishes_under(Sky { daylight, time }, sunlight, 150)
}

// One station that begins with its reserve and one report's worth.
fn Site.measuring(station: Fields, interval: Int, cost: Int) -> Site {
  charge = station.reserve + station.report_cost
  var site = Site([Fields { ..station, charge, map: 0 }], 30_000)
  site.stations[0].measurement = Measurement { interval, cost }
  site
}

// The sun is up from 06:00 to 18:00.
fn half_past(hours: Int) -> Sky {
  Sky { daylight: 12 * hour, time: ((hours + 18) * hour + 1800) % day }
}

test "a station that measures every hour finishes in strong sun, after two dull days" {
  var site = Site.measuring(Fields { ..snow_station, capacity: 450_000 }, hour, 5000)
  expect site.finishes_under(Sky { ..half_past(9), dull_days: 2 }, 400, 12)
}

test "a station that measures at sunset isn't always woken just after that" {
  var site = Site.measuring(Fields { ..snow_station, report_cost: 50_000 }, 6 * hour, 100_000)
  expect site.finishes_under(half_past(0), 13, 40)
}

test "even a measurement of a few microjoules doesn't stall a small store" {
  station = Fields { ..snow_station, report_cost: 13_780, capacity: 438_285 }
  var site = Site.measuring(station, hour, 5)
  expect site.finishes_under(Sky { daylight: 12 * hour, dull_days: 2 }, 400, 60)
}

type Hours = Int where 1 <= it <= 12

test "in strong sun, any station that takes measurements finishes, whenever its dark spell began" (
  report_cost: u16,
  spare_room: u16,
  hours_apart: Hours,
  measurement_cost: u16,
  dull_days: Few,
  time: TimeOfDay,
) {
  station = Fields { ..snow_station, report_cost }.with_empty_store(spare_room)
  var site = Site.measuring(station, hours_apart * hour, measurement_cost)
  expect site.finishes_under(Sky { daylight: 12 * hour, time, dull_days }, 400, 60)
}

// All that a download takes in fair weather, by the station's own meter.
fn energy_to_finish(station: Fields, after_a_failure: Bool) -> Int {
  var site = Site([station])

  // It hears no plan for its first report, so the failure itself loses no blocks.
  while site.stations[0].meter.reports == 0 {
    site.play(0, Turn { ..fair_weather, trouble: :plan_lost })
  }

  if after_a_failure { site.stations[0].die() }
  site.finish()
  site.stations[0].spent()
}

test "one failure doesn't cost a station with cheap saves a report for every block" {
  cheap_saves = Fields {
    block_cost: 40,
    save_cost: 0,
    save_block_cost: 5,
    report_cost: 500,
    buffer: 64,
  }.with_empty_store(9000)

  expect energy_to_finish(cheap_saves, true) <= 2 * energy_to_finish(cheap_saves, false)
}

// At worst it gets 8, 16 and 17 blocks, with three saves where one would have done.
test "whichever cost is the dear one, a failure's shorter bursts don't triple a download's" {
  station = Fields {
    block_cost: each(1, 40, 256),
    save_cost: each(0, 30, 500, 60_000),
    save_block_cost: 5,
    report_cost: each(0, 30, 500, 20_000),
    buffer: each(8, 64),
  }.with_empty_store(each(0, 3000, 60_000))

  expect energy_to_finish(station, true) <= 3 * energy_to_finish(station, false)
}

test "a store that's just big enough for a spare report costs no more than a smaller one" {
  capacity = each(524_499, 524_500)
  station = Fields { ..snow_station, report_cost: 50_000, capacity, charge: capacity }
  var site = Site([station], 30_000)
  site.finish()

  // That's 118 blocks, in ten bursts with a report and a save each, and then the last report.
  expect site.stations[0].spent() == 118 * 4500 + 10 * 70_000 + 50_000
}

// ## A lossy radio

// Each datagram is lost with this chance in a hundred.
fn lossy_turn(edit rng: random.Rng, loss: Int) -> Trouble {
  if rng.below(100) < loss { return :report_lost }
  if rng.below(100) < loss { return :plan_lost }
  var lost: u32 = 0
  for i in 0..32 {
    if rng.below(100) < loss { lost |= u32(1) << i }
  }

  :blocks_lost(lost)
}

test "a lossy radio only costs a station the blocks that it lost, and its row matches its meter" {
  (loss, most) = each((10, 6_200_000), (20, 7_000_000))
  var rng = random.new(u64(each(0..25)))
  var site = Site([Fields { ..snow_station, charge: 600_000, map: 0 }], 256 << 10)
  site.stations[0].sleep(0, 400)

  // The server can't count reports from before the first that it hears.
  site.play(0, Turn { trouble: :plan_lost, sunlight: 400 })
  while site.stations[0].permanent.size < 1024 {
    site.play(0, Turn { trouble: lossy_turn(edit rng, loss), sunlight: 400 })
  }

  site.finish()
  station = site.stations[0]
  row = site.server.downloads_of(site.update.id)[0].download
  expect station.arrivals == 1024 and station.spent() < most
  expect row.spent == station.spent() and row.useful == station.meter.on_saved
}
