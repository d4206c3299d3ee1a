// What the CSV files say, and when they're written.
import codec
import io
import server/scenarios { checkpoint, kill, power_loss, send_sigterm, set_disk_fault, start, wait }
import ../main {
  abc_id, before_start, csv_lines, firmware_id, is_answered, long_firmware, long_id, plan_for, rows,
  with_server,
}
import ../radio { Fields, full_station, send, snow_station }

with scenarios

test "an update's CSV file has each station's energy, and their total" {
  with_server(() => {
    _ = send(Fields { buffer: 21 })
    _ = send(Fields {}.later(2, saved: 21))
    _ = send(Fields { station: 2 })
    _ = send(Fields { station: 2, boot: 2, charge: 1091 })
    _ = send(Fields { station: 2, boot: 2 }.later(2, unsaved: 3))
    wait(10s)
    expect csv_lines(firmware_id) == [
      "1,complete,21,21,0,302,0,0,10,312",
      "2,downloading,0,21,1,0,146,30,15,191",
      "total,,21,42,1,302,146,30,25,503",
    ]
  })
}

test "a CSV file is named by all 16 digits of its update's id, and is in order of station" {
  stations = [4294967295, 10, 0, 9]
  listed = stations.map(it => "{it} {codec.hex(radio.key_of(it))}\n").join("")
  before_start(listed, "286", () => {
    since = checkpoint()
    start([])
    expect since.output() == "listening on 127.0.0.1:8090 with update 00328ce57bbc14b3\n"
    for station in stations {
      expect plan_for(Fields { ..full_station, station }).outline() == "get 0, save"
    }

    send_sigterm()
    expect scenarios.read_file("reports/00328ce57bbc14b3.csv") == """
      station,status,saved_blocks,blocks,restarts,useful_uj,wasted_uj,unsaved_uj,reports_uj,spent_uj
      0,downloading,0,1,0,0,0,0,3000,3000
      9,downloading,0,1,0,0,0,0,3000,3000
      10,downloading,0,1,0,0,0,0,3000,3000
      4294967295,downloading,0,1,0,0,0,0,3000,3000
      total,,0,4,0,0,0,0,12000,12000

      """
  })
}

test "a CSV file catches up after a shutdown, a power failure or a full disk" {
  with_server(() => {
    _ = send(Fields {})
    _ = send(Fields {}.later(2, saved: 8))
    match each("shutdown", "power", "disk") {
      "shutdown" => send_sigterm()
      "power" => {
        power_loss()
        start([])
        wait(1s)
      }
      else => {
        set_disk_fault(:full)
        wait(30s)
        set_disk_fault(:ok)
        wait(10s)
      }
    }

    expect csv_lines(firmware_id)[0] == "1,downloading,8,21,0,146,0,0,10,156"
  })
}

test "when the update is replaced, stations start again and the old CSV file says what was lost" {
  with_server(() => {
    _ = send(Fields {})
    _ = send(Fields {}.later(2, saved: 8))
    third = Fields {}.later(3, saved: 16)
    send_sigterm()
    io.save("firmware", "abc")
    start([])
    expect send(third).blocks == [(0, copy "abc".bytes)]
    wait(10s)
    expect csv_lines(firmware_id)[0] == "1,abandoned,0,21,0,0,292,0,10,302"
    expect csv_lines(abc_id)[0] == "1,downloading,0,1,0,0,0,0,5,5"
  })
}

test "a download isn't charged for reports from before it began" {
  with_server(() => {
    expect is_answered(Fields { ..snow_station, station: 5, sequence: 5000 })
    wait(10s)
    expect csv_lines(firmware_id)[0] == "5,downloading,0,21,0,0,0,0,3000,3000"
    expect is_answered(Fields { ..snow_station, station: 5, sequence: 5003 })
    send_sigterm()
    expect csv_lines(firmware_id)[0] == "5,downloading,0,21,0,0,0,0,12000,12000"

    io.save("firmware", "abc")
    start([])
    expect is_answered(Fields { ..snow_station, station: 5, sequence: 5100 })
    wait(10s)
    expect csv_lines(firmware_id)[0] == "5,abandoned,0,21,0,0,0,0,12000,12000"
    expect csv_lines(abc_id)[0] == "5,downloading,0,1,0,0,0,0,3000,3000"
  })
}

test "a save is waste in full if the hash is found wrong just after it" {
  update = each(long_id, 0)
  (buffer, followed, row) = each(
    (64, 4, "1,downloading,0,118,0,0,571000,0,15000,586000"),
    (64, 3, "1,downloading,0,118,0,0,436000,0,15000,451000"),
    (32, 4, "1,downloading,0,118,0,0,611000,0,15000,626000"),
  )
  with_server(long_firmware, () => {
    var report = Fields { ..full_station, buffer }
    for first in [0, 32, 64, 96] {
      plan = plan_for(report)
      end = min(first + 32, 118)
      expect plan.outline() == "get {first}-{end - 1}, {plan.ending}"
      saved = if plan.ending == "save" { end } else { report.saved }
      report = report.later(report.sequence + 1, saved, unsaved: end - saved)
    }

    expect report.saved == 118 and is_answered(Fields { ..report, update, followed, saved: 0 })
    expect rows() == [row]
  })
}

test "a failed save costs what it had to write, even if its blocks are then given up" {
  (unsaved, kept, row) = each(
    (32, 17, "1,downloading,0,118,0,0,96000,68000,6000,170000"),
    (0, 0, "1,downloading,0,118,0,0,128000,0,6000,134000"),  // It looks as if nothing arrived.
  )
  with_server(long_firmware, () => {
    first = Fields { ..full_station, harvest: 0 }
    expect plan_for(first).outline() == "get 0-31, save"
    plan = plan_for(Fields { ..first.later(2, unsaved: unsaved), save_block_cost: 10_000 })
    expect plan.first == kept and plan.ending == "save"
    expect rows() == [row]
  })
}

test "a download that began with blocks saved loses its useful energy with those that it paid for" {
  // Each later report has a saved position and a charge.
  (later, row): (List<(Int, Int)>, Text) = each(
    ([(64, 400_000)], "1,downloading,64,118,0,0,164000,0,9000,173000"),
    ([(80, 400_000)], "1,downloading,80,118,0,82000,82000,0,9000,173000"),
    (
      [(32, 597_000), (64, 400_000), (48, 400_000)],
      "1,downloading,48,118,0,82000,246000,0,15000,343000",
    ),
  )
  with_server(long_firmware, () => {
    first = Fields { ..full_station, harvest: 0, update: long_id, saved: 64 }
    expect plan_for(first).outline() == "get 64-95, save"
    var report = Fields { ..first.later(2, saved: 96), charge: 400_000 }
    expect plan_for(report).count == 0
    send_sigterm()
    start([])
    for (saved, charge) in later {
      report = Fields { ..report.later(report.sequence + 1, saved), charge }
      expect is_answered(report)
    }

    expect rows() == [row]
  })
}

// A report changes both updates' accounts, while there's a folder in the place of one's file.
fn with_blocked_file(blocked: u64, scenario: fn()) {
  with_server(() => {
    io.make_folders("reports/{blocked.hex(16)}.csv")
    _ = send(Fields {})
    second = Fields {}.later(2, saved: 8)
    kill()
    io.save("firmware", "abc")
    start([])
    _ = send(second)
    scenario()
  })
}

test "a file that can't be written doesn't hold up another update's" {
  with_blocked_file(abc_id, () => {
    wait(10s)
    expect csv_lines(firmware_id)[0] == "1,abandoned,0,21,0,0,146,0,5,151"
  })
}

test "whichever file is blocked, the other is written, and the failure is logged or exited with" {
  (blocked, other, row) = each(
    (abc_id, firmware_id, "1,abandoned,0,21,0,0,146,0,5,151"),
    (firmware_id, abc_id, "1,downloading,0,1,0,0,0,0,5,5"),
  )
  with_blocked_file(blocked, () => {
    since = checkpoint()
    if each(true, false) {
      send_sigterm()
      expect since.exit_codes() == [1]
    } else {
      wait(10s)
    }

    expect csv_lines(other)[0] == row and since.was_logged(blocked.hex(16))
  })
}

// Both updates have a file, and the server is sending the second.
fn with_two_files(scenario: fn()) {
  with_server(() => {
    _ = send(Fields {})
    second = Fields {}.later(2, saved: 8)
    send_sigterm()
    io.save("firmware", "abc")
    start([])
    _ = send(second)
    wait(10s)
    scenario()
  })
}

test "if the reports folder is moved, a new one gets every update's file" {
  with_two_files(() => {
    since = checkpoint()
    io.rename("reports", "moved")
    expect is_answered(Fields { station: 2 })
    send_sigterm()
    expect since.exit_codes() == [0]
    expect csv_lines(firmware_id)[0] == "1,abandoned,0,21,0,0,146,0,5,151"
    expect csv_lines(abc_id)[1] == "2,downloading,0,1,0,0,0,0,5,5"
  })
}

fn csv_files() -> List<(Text, Text?)> {
  names = io.list_names("reports") catch e { panic("{e}") }
  names.map(name => (name, scenarios.read_file("reports/{name}")))
}

test "whatever is taken from the CSV files, the next round leaves what a fresh start would write" {
  loss = each("the folder", "every file", "the old update's file", "the new update's file")
  (has_news, is_stopped) = (each(false, true), each(false, true))
  with_two_files(() => {
    since = checkpoint()
    match loss {
      "the old update's file" => io.remove("reports/{firmware_id.hex(16)}.csv")
      "the new update's file" => io.remove("reports/{abc_id.hex(16)}.csv")
      else => io.rename("reports", "moved")
    }

    if loss == "every file" { io.make_folders("reports") }
    if has_news { expect is_answered(Fields { station: 2 }) }
    if is_stopped { send_sigterm() } else { wait(10s) }
    files = csv_files()
    if not is_stopped { send_sigterm() }
    expect since.exit_codes() == [0] and not since.was_logged("can't write")

    start([])
    wait(1s)
    expect files.size == 2 and files == csv_files()
  })
}
