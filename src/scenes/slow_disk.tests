// Reports whose saves come near the time limit for a plan, or miss it.
import tasks
import server/scenarios { checkpoint, send_sigterm, set_disk_fault, start, wait }
import ../main { firmware_id, first_burst, is_answered, long_firmware, plan_for, with_server }
import ../radio { Fields, Heard, full_station, send }

with scenarios

fn too_slow(station: Int) -> Text { "station {station} got no plan: saving took too long" }

test "a report that's saved too late for its plan is logged once, and the next one is answered" {
  with_server(long_firmware, () => {
    wait(1s)  // The server logs other things as it starts.
    since = checkpoint()
    first = Fields { ..full_station, station: 6 }
    set_disk_fault(:slow(4500ms))
    expect send(first) == Heard {}
    wait(10s)  // The simulated disk begins its delay again at the time limit.
    expect since.log_lines() == [too_slow(6)]
    expect send(first) == Heard {}
    set_disk_fault(:ok)
    expect plan_for(Fields { ..first, sequence: 2 }).outline() == first_burst
    wait(30s)
    set_disk_fault(:slow(3s))
    expect is_answered(Fields { ..first, sequence: 3 })
    expect since.log_lines() == [too_slow(6)]
  })
}

test "a lone report gets its plan if it's saved in 3.8 s, and a line in the log if in 4.2 s" {
  (delay, is_in_time) = each((3800ms, true), (4200ms, false))
  with_server(long_firmware, () => {
    wait(1s)  // The server logs other things as it starts.
    since = checkpoint()
    set_disk_fault(:slow(delay))
    expect is_answered(full_station) == is_in_time
    wait(10s)
    expect since.log_lines() == if is_in_time { [] } else { [too_slow(1)] }
  })
}

test "a report whose save outlasts a shutdown is logged too" {
  with_server(() => {
    wait(1s)  // The server logs other things as it starts.
    since = checkpoint()
    set_disk_fault(:slow(5s))
    (was_answered, _) = tasks.all(
      () => is_answered(Fields {}),
      () => {
        wait(1s)
        send_sigterm()
      },
    )
    expect not was_answered and since.log_lines().count(it => it == too_slow(1)) == 1
    set_disk_fault(:ok)
    start([])
    expect not is_answered(Fields {})
  })
}

type Small = Int where 1 <= it <= 3
type Tenths = Int where 0 <= it <= 90

// A station's first report, which may name more blocks than there are.
data Caller { station: Small, delay: Tenths, is_past_end: Bool }

test "however slow the disk, each report on record gets either its plan or a line in the log" (
  slowness: Tenths,
  callers: [Caller; 5],
  is_stopped: Bool,
) {
  with_server(() => {
    wait(1s)  // The server logs other things as it starts.
    since = checkpoint()
    set_disk_fault(:slow(100ms * slowness))
    (planned, _) = tasks.all(
      () => tasks.map_index(callers.size, i => {
        Caller { station, delay, is_past_end } = callers[i]
        wait(10ms * delay)
        report = Fields { station, update: firmware_id, saved: if is_past_end { 22 } else { 0 } }
        if is_answered(report, "r{i}") { station } else { 0 }
      }),
      () => {
        wait(1s)
        if is_stopped { send_sigterm() }
      },
    )

    wait(30s)
    for station in 1..=3 {
      is_on_record = callers.any(it => it.station == station and not it.is_past_end)
      lines = since.log_lines().count(it => it == too_slow(station))

      // A shutdown may give up on a save that's past the limit. It can't tell which of the waiting
      // reports are on record, so each gets a line.
      given_up = since.log_lines().count(it => it.starts_with("can't save station {station}"))
      expect given_up == 0 or (is_stopped and slowness >= 40)
      others = planned.count(it => it == station) + lines - given_up
      expect others == Int(is_on_record) or (others == 0 and given_up > 0)
    }

    expect scenarios.stored_rows("stations").size
      == Set.of(callers.filter(it => not it.is_past_end).map(it => it.station)).size
  })
}
