// A model station, which follows PROTOCOL.md and meters its own energy.
import ./books { Meter, Sent }
import ./radio { Fields, Heard }
import ./sky { Sky, Sunlight }

pub type Trouble =
  | calm
  | report_lost
  | plan_lost
  | blocks_lost(u32)  // has a bit for each block of the burst
  | dies_after(u8)
  | dies_saving
  | dies_asleep
  | save_fails
  | memory_is_damaged  // It finds that out before its next report, and starts again.
  | hash_is_wrong

// What happens from one report to the next. The station can't foresee the sunlight.
pub data Turn { trouble: Trouble, sunlight: Sunlight }

pub const fair_weather = Turn { trouble: :calm, sunlight: 255 }

// A station pays for one of these at each multiple of `interval`, whatever its plans say.
pub data Measurement { interval: Int, cost: Int }

pub data Model {
  // The next report, which has the station's costs and its true charge.
  now: Fields,
  permanent: List<List<u8>> = [],
  permanent_update: u64 = 0,
  working: Map<Int, List<u8>> = Map(),  // by position
  arrivals: Int = 0,                    // of blocks, whether or not it kept them
  is_done: Bool = false,
  meter: Meter = Meter {},
  sent: List<Sent> = [],
  sky: Sky = Sky {},
  measurement: Measurement? = none,
}

// It's about to send its first report.
pub fn Model.new(station: Fields) -> Model { Model { now: Fields { ..station, sequence: 0 } } }

// Takes on another station's costs, reserve, store, buffer and kind of report. Its buffer still has
// room for the blocks that it holds.
pub fn Model.become(edit self, other: Fields) {
  @now = Fields {
    ..@now,
    buffer: max(other.buffer, (@working.keys().max() else 0) - @permanent.size + 1),
    charge: min(@now.charge, other.capacity),
    reserve: other.reserve,
    capacity: other.capacity,
    block_cost: other.block_cost,
    save_cost: other.save_cost,
    save_block_cost: other.save_block_cost,
    report_cost: other.report_cost,
    map: other.map,
  }
}

fn Model.spend(edit self, amount: Int) {
  @now.charge -= amount
  @meter.on_plans += amount
  expect @now.charge >= @now.reserve
}

pub fn Model.spent(self) -> Int { @meter.on_plans + @meter.reports * @now.report_cost }

fn Model.save_cost(self, blocks: Int) -> Int { @now.save_cost + blocks * @now.save_block_cost }

fn Model.first_gap(self) -> Int {
  var gap = @permanent.size
  while @working.has(gap) { gap += 1 }
  gap
}

pub fn Model.die(edit self) {
  @now = Fields {
    ..@now,
    boot: @now.boot + 1,
    sequence: 0,
    followed: 0,
    update: @permanent_update,
    charge: 0,
  }

  @working.clear()
  @meter.reports_before_boot = @meter.reports
}

fn Model.gather_until(edit self, time: Int, sunlight: Sunlight) {
  before = @sky.energy_so_far(sunlight)
  @sky.time = time
  @now.harvest = @sky.harvest(sunlight)
  @now.charge = min(@now.capacity, @now.charge + @sky.energy_so_far(sunlight) - before)
}

pub fn Model.sleep(edit self, seconds: Int, sunlight: Sunlight) {
  end = @sky.time + seconds
  if @measurement is some(Measurement { interval, cost }) {
    for number in @sky.time / interval + 1..=end / interval {
      @gather_until(number * interval, sunlight)
      @now.charge = max(@now.charge - cost, 0)
    }
  }

  @gather_until(end, sunlight)
}

fn Model.start_over(edit self) {
  @permanent.clear()
  @permanent_update = 0
}

// It has nothing of the old one's but its number, and counts its starts from 1.
pub fn Model.replace_board(edit self) {
  @start_over()
  @die()
  @now.boot = 1
  @is_done = false
}

// Returns none if it can't afford a report.
pub fn Model.report(edit self) -> Sent? {
  if @now.charge < @now.reserve + @now.report_cost { return none }
  @now.charge -= @now.report_cost
  @now.sequence += 1
  @now.saved = @permanent.size
  gap = @first_gap()
  @now.unsaved = gap - @permanent.size
  if @now.map is none {
    @working.retain((index, _) => index < gap)
  } else {
    var map: u64 = 0
    for index, _ in @working {
      if index > gap { map |= u64(1) << (index - gap) }
    }

    @now.map = map
  }

  @meter.reports += 1
  @sent.push(Sent { report: @now, meter: @meter })
  @sent.last()
}

// `for_kept` is the energy that went into the blocks that the plan keeps.
pub fn Model.follow(edit self, heard: Heard, turn: Turn, for_kept: Int) {
  plan = heard.plan else panic("a new report gets a plan")
  @now.followed = @now.sequence
  if plan.update != @now.update {
    expect plan.first == 0
    @start_over()
  }

  @now.update = plan.update
  past_gap = plan.kept()
  expect @permanent.size <= plan.first <= @first_gap() and past_gap.all(it => @working.has(it))
  @working.retain((index, _) => index < plan.first or past_gap.has(index))
  kept = @working.keys()
  @is_done = plan.ending == "done" and turn.trouble is not :hash_is_wrong
  if plan.ending == "done" and not @is_done { @start_over() }

  expect heard.blocks.map(it => it.0) == plan.burst()
  for i, (index, data) in heard.blocks {
    if turn.trouble is :dies_after(n) and n % 32 == i { return @die() }
    @spend(@now.block_cost)
    is_lost = turn.trouble is :blocks_lost(bits) and ((bits >> i) & 1) == 1
    if is_lost { continue }
    @working[index] = data
    @arrivals += 1
  }

  expect @working.size <= @now.buffer
  if plan.count > 0 {
    expect @now.charge - @save_cost(@working.size) >= @now.reserve
  }

  gap = @first_gap()
  to_write = gap - @permanent.size
  if plan.ending == "save" { expect to_write > 0 or plan.count > 0 }
  saves = plan.ending == "save" and to_write > 0
  if saves { @spend(@save_cost(to_write)) }
  if saves and turn.trouble is not :save_fails {
    if turn.trouble is :dies_saving { return @die() }
    earlier = kept.count(it => it < gap)
    for_earlier = if earlier == 0 { 0 } else { for_kept * earlier / kept.size }
    @meter.on_saved += for_earlier + (to_write - earlier) * @now.block_cost + @save_cost(to_write)
    while @working.swap_remove(@permanent.size) is some(data) { @permanent.push(data) }
    @permanent_update = plan.update
  }

  if turn.trouble is :memory_is_damaged and not @is_done {
    @start_over()
    @working.clear()
  }

  if turn.trouble is :dies_asleep { @die() } else { @sleep(plan.sleep, turn.sunlight) }
}
