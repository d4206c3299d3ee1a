// Whole downloads by model stations, through bad weather and a bad radio.
import random
import ./model { Measurement, Trouble, Turn, fair_weather }
import ./radio { Fields, snow_station }
import ./site { Event, Few, Hardware, Site, station_count }
import ./sky { Sky, Sunlight, day, hour }

// ## Troubles of every kind

test "whatever the winter brings, the reserve is kept, the update arrives and the energy adds up" (
  hardware: [Hardware; station_count],
  events: List<Event>,
) {
  var site = Site(hardware.map(it => it.station()))
  for event in events { site.undergo(event) }
  site.finish()
}

test "whenever a station gets a new key or board, it finishes and each row adds up" (
  hardware: Hardware,
  spells: List<(Turn, Few, Bool)>,
) {
  var site = Site([hardware.station()])
  for (turn, repeats, board_stays) in spells {
    site.stations[0].sleep(hour, turn.sunlight)
    site.undergo(:spell(0, turn, repeats))
    site.undergo(if board_stays { :key_changed(0) } else { :board_swapped(0) })
    site.undergo(:echo(0, repeats))
  }

  site.finish()
}

table Mishap | trouble: Trouble {
  calm       | :calm
  failed     | :save_fails
  damaged    | :memory_is_damaged
}

test "whenever saves fail or are undone, and however costs then change, each one is paid for" (
  hardware: Hardware,
  turns: List<(Mishap, Sunlight, Hardware?)>,
) {
  var site = Site([hardware.station()])
  for (mishap, sunlight, becomes) in turns {
    site.stations[0].sleep(hour, sunlight)
    site.play(0, Turn { trouble: mishap.trouble, sunlight })
    if becomes is some(colder) { site.stations[0].become(colder.station()) }
  }

  site.finish()
}

// Most of these turns leave a gap, and the hardware changes while it's open.
data Patchy { lost: u32, sunlight: u8, is_plan_lost: Bool, becomes: Hardware? }

test "gaps never leave a station stuck, whatever is lost and however its costs change" (
  hardware: Hardware,
  turns: List<Patchy>,
) {
  var site = Site([Fields { ..hardware.station(), map: 0 }])
  for turn in turns {
    site.stations[0].sleep(turn.lost % hour, turn.sunlight)
    site.play(0, Turn { trouble: :blocks_lost(turn.lost), sunlight: turn.sunlight })
    if turn.becomes is some(colder) {
      site.stations[0].become(Fields { ..colder.station(), map: 0 })
    }

    if turn.is_plan_lost { site.play(0, Turn { ..fair_weather, trouble: :plan_lost }) }
  }

  site.finish()
}

test "a report that's only sent because the last plan was lost isn't counted" {
  var site = Site([
    Fields {
      block_cost: 1,
      save_cost: 0,
      save_block_cost: 0,
      report_cost: 1,
      buffer: 41,
    }.with_empty_store(99),
  ])
  while site.stations[0].permanent.size < 41 { site.play(0, Turn { trouble: :calm, sunlight: 2 }) }
  site.play(0, Turn { trouble: :plan_lost, sunlight: 2 })
  site.finish()
  expect site.server.downloads_of(site.update.id)[0].download.reporting
    == site.stations[0].now.sequence - 1
}

test "a station finishes even if the cold makes the blocks that it holds too dear to save" {
  mild = Fields {
    block_cost: 1,
    save_cost: 0,
    save_block_cost: 0,
    report_cost: 0,
    buffer: 256,
  }.with_empty_store(99)

  var site = Site([mild])
  while site.stations[0].working.is_empty() { site.play(0, fair_weather) }
  site.stations[0].become(Fields { ..mild, save_block_cost: 10 }.with_empty_store(99))
  site.play(0, Turn { trouble: each(Trouble.calm, :plan_lost), sunlight: 255 })
  site.finish()
}

// ## Weak sun and long nights

// The station gets the short update, and this much sun day and night.
fn finishes_in_steady_sun(station: Fields, sunlight: u8) -> Bool {
  var site = Site([station])
  site.undergo(:update_replaced)
  while not site.has_finished(0) and site.stations[0].meter.reports < 200 {
    site.play(0, Turn { trouble: :calm, sunlight })
  }

  site.has_finished(0)
}

test "a station finishes even if an hour's sun doesn't pay for a report" {
  dear_reports = Fields {
    block_cost: 100,
    save_cost: 500,
    save_block_cost: 5,
    report_cost: 5000,
    buffer: 9,
  }.with_empty_store(9000)

  expect finishes_in_steady_sun(dear_reports, 1)
}

// A day of the weakest pays for the dearest report, and so does an hour of the strongest, twice.
type WeakSun = u8 where 1 <= it <= 37

test "any station finishes in weak but steady sun" (hardware: Hardware, sunlight: WeakSun) {
  expect finishes_in_steady_sun(hardware.station(), sunlight)
}

test "with six hours of weak sun a day, reports in the dark don't eat what a station gathers" {
  (report_cost, size, days, most) =
    each((50_000, 30_000, 20, 2_500_000), (3000, 256 << 10, 65, 7_000_000))
  var site = Site([Fields { ..snow_station, report_cost, charge: 450_000 }], size)
  expect site.finishes_under(Sky { daylight: 6 * hour, time: each(0, 3, 6, 18) * hour }, 5, days)
  expect site.stations[0].spent() < most
}

// A whole day of the weakest pays for two of the dearest reports.
type DailySun = u8 where it >= 2
type TimeOfDay = Int where 0 <= it < day

test "any station finishes if each day's even sun pays for two reports, however long the night" (
  hardware: Hardware,
  sunlight: DailySun,
  spare_daylight: u16,
  time: TimeOfDay,
) {
  var site = Site([hardware.station()])
  site.undergo(:update_replaced)

  // If reports are nearly free, it gets more than that, or it could take years to fill its store.
  // Keeping half of each day's sun then fills it in 40 days, and the update has three blocks.
  daily = max(2 * Int(hardware.report_cost), site.stations[0].now.capacity.ceil_div(20))
  daylight = min(daily.ceil_div(sunlight) + spare_daylight, day)
  expect site.finishes_under(Sky { daylight, time }, sunlight, 150)
}

// ## Stations that pay for their measurements

// One station that begins with its reserve and one report's worth.
fn measuring_site(station: Fields, interval: Int, cost: Int) -> Site {
  charge = station.reserve + station.report_cost
  var site = Site([Fields { ..station, charge, map: 0 }], 30_000)
  site.stations[0].measurement = Measurement { interval, cost }
  site
}

// The sun is up from 06:00 to 18:00.
fn half_past(hours: Int) -> Sky {
  Sky { daylight: 12 * hour, time: ((hours + 18) * hour + 1800) % day }
}

test "a station that measures every hour finishes in strong sun, after two dull days" {
  var site = measuring_site(Fields { ..snow_station, capacity: 450_000 }, hour, 5000)
  expect site.finishes_under(Sky { ..half_past(9), dull_days: 2 }, 400, 12)
}

test "a station that measures at sunset isn't always woken just after that" {
  var site = measuring_site(Fields { ..snow_station, report_cost: 50_000 }, 6 * hour, 100_000)
  expect site.finishes_under(half_past(0), 13, 40)
}

test "even a measurement of a few microjoules doesn't stall a small store" {
  station = Fields { ..snow_station, report_cost: 13_780, capacity: 438_285 }
  var site = measuring_site(station, hour, 5)
  expect site.finishes_under(Sky { daylight: 12 * hour, dull_days: 2 }, 400, 60)
}

type Hours = Int where 1 <= it <= 12

test "in strong sun, any station that takes measurements finishes, whenever its dark spell began" (
  report_cost: u16,
  spare_room: u16,
  hours_apart: Hours,
  measurement_cost: u16,
  dull_days: Few,
  time: TimeOfDay,
) {
  station = Fields { ..snow_station, report_cost }.with_empty_store(spare_room)
  var site = measuring_site(station, hours_apart * hour, measurement_cost)
  expect site.finishes_under(Sky { daylight: 12 * hour, time, dull_days }, 400, 60)
}

// ## What power failures and small stores cost

test "a station that dies partway through any burst of over a few blocks still finishes" {
  station = Fields {
    block_cost: 10,
    save_cost: 5000,
    save_block_cost: 2,
    report_cost: 5,
    buffer: 256,
  }.with_empty_store(60_000)

  var site = Site([station])
  trouble = Trouble.dies_after(u8(each(1..6)))
  for _ in 0..300 { site.play(0, Turn { trouble, sunlight: 255 }) }
  expect site.has_finished(0)
}

// All that a download takes in fair weather, by the station's own meter.
fn energy_to_finish(station: Fields, after_a_failure: Bool) -> Int {
  var site = Site([station])

  // It hears no plan for its first report, so the failure itself loses no blocks.
  while site.stations[0].meter.reports == 0 {
    site.play(0, Turn { ..fair_weather, trouble: :plan_lost })
  }

  if after_a_failure { site.stations[0].die() }
  site.finish()
  site.stations[0].spent()
}

test "one failure doesn't cost a station with cheap saves a report for every block" {
  cheap_saves = Fields {
    block_cost: 40,
    save_cost: 0,
    save_block_cost: 5,
    report_cost: 500,
    buffer: 64,
  }.with_empty_store(9000)

  expect energy_to_finish(cheap_saves, true) <= 2 * energy_to_finish(cheap_saves, false)
}

// At worst it gets 8, 16 and 17 blocks, with three saves where one would have done.
test "whichever cost is the dear one, a failure's shorter bursts don't triple a download's" {
  station = Fields {
    block_cost: each(1, 40, 256),
    save_cost: each(0, 30, 500, 60_000),
    save_block_cost: 5,
    report_cost: each(0, 30, 500, 20_000),
    buffer: each(8, 64),
  }.with_empty_store(each(0, 3000, 60_000))

  expect energy_to_finish(station, true) <= 3 * energy_to_finish(station, false)
}

test "a store that's just big enough for a spare report costs no more than a smaller one" {
  capacity = each(524_499, 524_500)
  station = Fields { ..snow_station, report_cost: 50_000, capacity, charge: capacity }
  var site = Site([station], 30_000)
  site.finish()

  // That's 118 blocks, in ten bursts with a report and a save each, and then the last report.
  expect site.stations[0].spent() == 118 * 4500 + 10 * 70_000 + 50_000
}

// ## A lossy radio

// Each datagram is lost with this chance in a hundred.
fn lossy_turn(edit rng: random.Rng, loss: Int) -> Trouble {
  if rng.below(100) < loss { return :report_lost }
  if rng.below(100) < loss { return :plan_lost }
  var lost: u32 = 0
  for i in 0..32 {
    if rng.below(100) < loss { lost |= u32(1) << i }
  }

  :blocks_lost(lost)
}

test "a lossy radio only costs a station the blocks that it lost, and its row matches its meter" {
  (loss, most) = each((10, 6_200_000), (20, 7_000_000))
  var rng = random.new(u64(each(0..25)))
  var site = Site([Fields { ..snow_station, charge: 600_000, map: 0 }], 256 << 10)
  site.stations[0].sleep(0, 400)

  // The server can't count reports from before the first that it hears.
  site.play(0, Turn { trouble: :plan_lost, sunlight: 400 })
  while site.stations[0].permanent.size < 1024 {
    site.play(0, Turn { trouble: lossy_turn(edit rng, loss), sunlight: 400 })
  }

  site.finish()
  station = site.stations[0]
  row = site.server.downloads_of(site.update.id)[0].download
  expect station.arrivals == 1024 and station.spent() < most
  expect row.spent == station.spent() and row.useful == station.meter.on_saved
}
