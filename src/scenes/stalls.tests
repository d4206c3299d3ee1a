// The log's line for a download that saves nothing for a week.
import codec
import tasks
import server/scenarios { checkpoint, kill, move_clock, power_loss, set_disk_fault, start, wait }
import ../main {
  firmware, is_answered, long_firmware, relist, second_key, with_old_data, with_server,
}
import ../model { Model, Turn }
import ../radio { Fields, Heard, full_station, id_of, send, served_update }
import ../sky { Sky, day, hour }

with scenarios

const stall_line = "station 6 has saved nothing for 7 days"
const week = 7 * day

// Sets the server's clock to this many seconds after `origin`, and has station 6 report. Returns
// what it heard, and whether it was logged as stalled.
fn report_at(origin: scenarios.Checkpoint, seconds: Int, report: Fields) -> (Heard, Bool) {
  move_clock(1s * seconds - Duration.from_ms(checkpoint().at - origin.at))
  since = checkpoint()
  heard = send(Fields { ..report, station: 6 })
  expect heard.plan is not none
  lines = since.log_lines().filter(it => it.contains("saved nothing"))
  expect lines.is_empty() or lines == [stall_line]
  (heard, not lines.is_empty())
}

// Six hours a day of 9.25 µW on average. It's four hours after sunrise.
const weak_sun = Sky { daylight: 6 * hour, time: 4 * hour, haze: 4 }
const weak_sunlight = 37

// A small store with dear reports begins with its reserve, and the server restarts on days 4 and
// 10. Returns how many blocks it saves, and for each of its reports, the seconds since its first
// and whether it was logged.
fn download_under(sky: Sky, days: Int) -> (Int, List<(Int, Bool)>) {
  small = Fields { ..full_station, report_cost: 50_000, capacity: 474_500, charge: 400_000 }
  var station = Model { ..Model(small), sky }
  var restarts: List<Int> = [4, 10], reports = List<(Int, Bool)>()
  origin = checkpoint()
  while station.sky.time < days * day and not station.is_done {
    time = station.sky.time
    if restarts.first() is some(number) and time >= number * day {
      _ = restarts.remove(0)
      kill()
      start([])
    }

    if station.report() is some(sent) {
      (heard, is_logged) = report_at(origin, time, sent.report)
      reports.push((time, is_logged))

      // Its store is so small that each burst is saved at once, and no plan keeps any blocks.
      station.follow(heard, Turn { trouble: :calm, sunlight: weak_sunlight }, for_kept: 0)
    } else {
      station.sleep(600, weak_sunlight)
    }
  }

  (station.permanent.size, reports.map(it => (it.0 - reports[0].0, it.1)))
}

test "a download that stalls in fading sun is logged after a week, once, despite restarts" {
  with_server(long_firmware, () => {
    (saved, reports) = download_under(Sky { ..weak_sun, is_fading: true }, 30)
    due = reports.first_where(it => it.0 >= week) else panic("it goes on reporting")
    expect saved == 0 and reports.filter(it => it.1) == [(due.0, true)]
  })
}

test "with the same energy in even sun, that station finishes and is never logged" {
  with_server(long_firmware, () => {
    (saved, reports) = download_under(weak_sun, 100)
    expect saved == 118 and not reports.any(it => it.1)
  })
}

// Its store is too small for a block.
const stuck_station = Fields { ..full_station, capacity: 420_000, charge: 417_000 }

test "a stall is logged at seven days to the second, and again seven days after a rise" {
  with_server(long_firmware, () => {
    origin = checkpoint()
    for i, (seconds, saved, is_logged) in [
      (0, 0, false),
      (week - 1, 0, false),
      (week, 0, true),
      (week + 60, 32, false),
      (2 * week + 59, 32, false),
      (2 * week + 60, 32, true),
    ] {
      expect report_at(origin, seconds, stuck_station.later(i + 1, saved)).1 == is_logged
    }
  })
}

test "a station that's done is never logged as stalled" {
  with_server(long_firmware, () => {
    origin = checkpoint()
    for days in 0..=10 {
      expect not report_at(origin, days * day, stuck_station.later(days + 1, saved: 118)).1
    }
  })
}

test "a stall is logged once, after reports that are refused or can't be saved, or arrive at once" {
  with_server(long_firmware, () => {
    expect is_answered(stuck_station.later(1))
    move_clock(7 * 24h)
    since = checkpoint()
    expect send(stuck_station.later(1)) == Heard {}
      and send(stuck_station.later(2, saved: 119)) == Heard { refusal: 2 }
    set_disk_fault(:full)
    expect not is_answered(stuck_station.later(2)) and not since.was_logged("saved nothing")
    set_disk_fault(:ok)
    wait(10s)
    _ = simulate(
      only: [],
      () => tasks.map_index(3, i => is_answered(stuck_station.later(i + 3), "r{i}")),
    )
    expect since.log_lines().count(it => it.contains("saved nothing")) == 1
  })
}

test "in an older release's data, a stall counts from the station's first report to this one" {
  with_old_data(radio.roster_text(), () => {
    start([])
    for i, (days, is_logged) in [(30, false), (6, false), (1, true)] {
      move_clock(days * 24h)
      since = checkpoint()
      expect is_answered(Fields { ..stuck_station.later(i + 2), station: 7, boot: 40 })
      expect since.was_logged("station 7 has saved nothing for 7 days") == is_logged
    }
  })
}

// What may happen just before a report.
type Upset = calm | server_restarts | station_restarts | board_swapped | update_replaced
type Wait = Int where -1 <= it <= 8
type Third = Int where 0 <= it <= 3

// The clock moves by `days`. The station then has `moves_to` thirds of the update, or what it had.
data Visit { days: Wait, upset: Upset, moves_to: Third? }

test "whatever the cause, each week-long stall is logged at its first report, and nothing else is" (
  visits: [Visit; 10],
) {
  // Each has three blocks.
  updates = [firmware[..768], long_firmware[..768]]
  with_server(updates[0], () => {
    origin = checkpoint()
    var report = full_station, today = 0, swaps = 0, replacements = 0

    // The day and the saved position of the download's reports, from its last rise on.
    var since_rise = List<(Int, Int)>()
    for i, visit in visits {
      match visit.upset {
        :calm => {}
        :server_restarts => {
          power_loss()
          start([])
        }
        :station_restarts => report.boot += 1
        :board_swapped => {
          swaps += 1
          report.key = second_key(swaps)
          relist("6 {codec.hex(second_key(swaps))}")
        }
        :update_replaced => {
          replacements += 1
          kill()
          scenarios.write_file("firmware", updates[replacements % 2])
          start([])
        }
      }

      today += visit.days
      report.sequence += 1
      report.update = id_of(served_update())
      report.saved = visit.moves_to else report.saved
      has_risen = since_rise.last() is some((_, before)) and report.saved > before
      if has_risen or visit.upset is :board_swapped | :update_replaced { since_rise.clear() }
      since_rise.push((today, report.saved))

      first_overdue = since_rise.find_where(it => it.0 - since_rise[0].0 >= 7 and it.1 < 3)

      // Each is a minute later in its day than the last. A restart takes time, and the store's
      // clock stands still if it's only set back a little.
      is_logged = report_at(origin, today * day + 60 * (i + 1), report).1
      expect is_logged == (first_overdue == since_rise.size - 1)
    }
  })
}
