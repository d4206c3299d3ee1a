// Swapping a station's board, and keeping its keys secret.
import codec
import io
import tasks
import server/rules
import server/saved_state
import server/scenarios {
  checkpoint, kill, power_loss, run_command, send_sigterm, set_disk_fault, start, wait,
}
import ../main {
  arguments, before_start, csv_lines, firmware, first_burst, is_answered, long_firmware, long_id,
  plan_for, relist, rows, second_burst, second_key, swap_board, went_back, with_old_data,
  with_server,
}
import ../radio { Fields, Heard, full_station, send, send_bytes }
import ../roster
import ../state { database }
import ../updates { Manifest }
import ../wire

with scenarios

// ## New boards

fn old_board(station: Int) -> Fields { Fields { ..full_station, station, boot: 40 } }

test "a new board starts a row of its own, and the old one's unfinished download is waste" {
  with_server(long_firmware, () => {
    second = old_board(1).later(2, unsaved: 32)
    expect plan_for(old_board(1)).outline() == first_burst
      and plan_for(second).outline() == second_burst
    expect plan_for(second.later(3, saved: 64)).outline() == "get 64-95, rest"
    expect rows() == ["1,downloading,64,118,0,308000,0,0,9000,317000"]
    board = swap_board(1)
    expect rows() == ["1,downloading,64,118,0,308000,0,0,9000,317000"]

    since = checkpoint()
    expect plan_for(board).outline_and_sleep() == "get 0-31, rest, sleep 293"
    expect since.log_lines() == ["station 1 has a new board"]
    abandoned = "1,abandoned,0,118,0,0,436000,0,9000,445000"
    expect rows() == [abandoned, "1,downloading,0,118,0,0,0,0,3000,3000"]

    kill()
    start([])
    expect plan_for(board.later(2, unsaved: 32)).outline() == second_burst
    expect rows() == [abandoned, "1,downloading,0,118,0,0,0,128000,6000,134000"]
    expect since.log_lines().count(it => it.contains("new board")) == 1
  })
}

test "an old board's finished download stays as it is, even if the update is replaced too" {
  is_replaced = each(false, true)
  with_server(long_firmware, () => {
    var report = old_board(2)
    for (saved, unsaved) in [(0, 32), (64, 0), (64, 32), (118, 0)] {
      expect is_answered(report)
      report = report.later(report.sequence + 1, saved, unsaved)
    }

    expect plan_for(report).ending == "done"
    finished = "2,complete,118,118,0,571000,0,0,15000,586000"
    expect rows() == [finished]
    if is_replaced {
      io.save("firmware", firmware)
      expect plan_for(swap_board(2)).outline() == "get 0-20, save"
      expect rows() == ["2,downloading,0,21,0,0,0,0,3000,3000"]
      expect csv_lines(long_id) == [finished, "total,,118,118,0,571000,0,0,15000,586000"]
    } else {
      expect plan_for(swap_board(2)).outline() == first_burst
      expect rows() == [finished, "2,downloading,0,118,0,0,0,0,3000,3000"]
    }
  })
}

test "a new board inherits no failures, and the swap isn't a restart" {
  with_server(long_firmware, () => {
    after_one_failure = "get 0-7, save"
    expect is_answered(Fields { ..full_station, station: 3 })
    expect plan_for(Fields { ..full_station, station: 3, boot: 2 }).outline() == after_one_failure
    board = swap_board(3)
    expect plan_for(Fields { ..board, boot: 7 }).outline() == first_burst
    expect plan_for(Fields { ..board, boot: 8 }).outline() == after_one_failure
    expect rows() == [
      "3,abandoned,0,118,1,0,184000,0,6000,190000",
      "3,downloading,0,118,1,0,128000,0,6000,134000",
    ]
  })
}

test "a swap waits for a report that gets a plan, and that one's saved position is believed" {
  with_server(long_firmware, () => {
    expect is_answered(old_board(5))
    board = swap_board(5)
    (since, stored) = (checkpoint(), scenarios.stored_rows())
    expect send(Fields { ..old_board(5), boot: 41 }) == Heard {}
    expect send(Fields { ..board, buffer: 0 }) == Heard { refusal: 1 }
    expect send(Fields { ..board, update: long_id, saved: 119 }) == Heard { refusal: 2 }
    expect rows() == ["5,downloading,0,118,0,0,0,0,3000,3000"]
    expect since.log_lines().is_empty() and scenarios.stored_rows() == stored

    expect plan_for(Fields { ..board, sequence: 2, update: long_id, saved: 118 }).ending == "done"
    expect since.log_lines() == ["station 5 has a new board"]
    expect rows() == [
      "5,abandoned,0,118,0,0,128000,0,3000,131000",
      "5,complete,118,118,0,0,0,0,3000,3000",
    ]
  })
}

test "the same key written another way is no swap, and nor is a new one before any report" {
  with_server(long_firmware, () => {
    expect is_answered(old_board(6))
    (six, nine) = (codec.hex(radio.key_of(6)), codec.hex(radio.key_of(9)))
    relist("9 {nine}\n6 {six}")
    relist("6 {six.upper_ascii()}  # the col\n9 {codec.hex(second_key(9))}")
    since = checkpoint()
    expect send(Fields { ..full_station, station: 6 }) == Heard {}
    expect plan_for(Fields { ..full_station, station: 9, key: second_key(9) }).outline()
      == first_burst
    expect since.log_lines() == [went_back(6, 1, 40)]
  })
}

test "a station that's taken off the list and put back with the same key goes on where it was" {
  with_server(long_firmware, () => {
    station = Fields { ..full_station, station: 2 }
    expect plan_for(station).outline() == first_burst
    since = checkpoint()
    relist("1 {codec.hex(radio.key_of(1))}")
    expect send(station.later(2, unsaved: 32)) == Heard {}
    expect rows() == ["2,downloading,0,118,0,0,0,0,3000,3000"]

    relist(radio.roster_text())
    expect plan_for(Fields { ..station.later(3, unsaved: 32), followed: 1 }).outline()
      == second_burst
    expect rows() == ["2,downloading,0,118,0,0,0,128000,9000,137000"]
    expect not since.was_logged("new board")
  })
}

test "a key that's put back before the new board has had a plan is no swap" {
  with_server(long_firmware, () => {
    expect is_answered(old_board(1))
    _ = swap_board(1)
    relist(radio.roster_text())
    expect not is_answered(old_board(1))
    expect plan_for(old_board(1).later(2, unsaved: 32)).outline() == second_burst
      and rows().size == 1
  })
}

test "a key that's put back later is a swap, but its old reports get no second plan" {
  with_server(long_firmware, () => {
    expect is_answered(old_board(1)) and is_answered(swap_board(1))
    relist(radio.roster_text())
    since = checkpoint()
    expect send(old_board(1)) == Heard {} and send(full_station) == Heard {}
    expect since.log_lines() == [went_back(1, 1, 40)]
    expect plan_for(old_board(1).later(2, unsaved: 32)).outline() == first_burst
      and rows().size == 3
    expect send(swap_board(1)) == Heard {}
  })
}

test "a new board's first reports that arrive at once make one row and one line in the log" {
  with_server(long_firmware, () => {
    expect is_answered(old_board(1))
    board = swap_board(1)
    since = checkpoint()
    reports = [board, board, Fields { ..board, sequence: 2 }, old_board(1).later(2, unsaved: 32)]
    answered = simulate(only: [], () => tasks.map_index(4, i => is_answered(reports[i], "r{i}")))
    expect not (answered[0] and answered[1]) and answered[2] and not answered[3]
    expect since.log_lines() == ["station 1 has a new board"] and rows().size == 2
  })
}

test "a swap that can't be saved isn't logged until it is" {
  with_server(long_firmware, () => {
    expect is_answered(old_board(1))
    board = swap_board(1)
    since = checkpoint()
    set_disk_fault(:full)
    expect not is_answered(board) and not since.was_logged("new board")
    set_disk_fault(:ok)
    wait(10s)
    expect is_answered(Fields { ..board, sequence: 2 }) and since.was_logged("new board")
  })
}

test "whatever fails on the server, a swap happens once" {
  with_server(long_firmware, () => {
    expect is_answered(old_board(1))
    board = swap_board(1)
    since = checkpoint()

    // The network may repeat this reply later, so it goes to an address of its own.
    was_answered = simulate(() => is_answered(board, "first"))
    expect not (is_answered(board) and was_answered)
    expect plan_for(Fields { ..board, sequence: 2 }).outline() == first_burst
    expect Int(was_answered) <= since.log_lines().count(it => it.contains("new board")) <= 1
    expect rows() == [
      "1,abandoned,0,118,0,0,128000,0,3000,131000",
      "1,downloading,0,118,0,0,0,0,6000,6000",
    ]
  })
}

// ## Data from before keys were noted

test "an older release's records belong to the first keys listed, even if nobody reports" {
  with_old_data(radio.roster_text(), () => {
    start([])
    if each(true, false) { send_sigterm() } else { power_loss() }
    start([])
    board = swap_board(7)
    since = checkpoint()
    expect plan_for(board).outline() == first_burst
    expect plan_for(old_board(8).later(2, unsaved: 32)).outline() == second_burst
    expect since.log_lines() == ["station 7 has a new board"]
    expect rows() == [
      "7,abandoned,0,118,0,0,128000,0,3000,131000",
      "7,downloading,0,118,0,0,0,0,3000,3000",
      "8,downloading,0,118,0,0,0,128000,6000,134000",
    ]
  })
}

test "an older release's record waits for its station to be listed, and then keeps that key" {
  with_old_data("", () => {
    start([])
    board = swap_board(7)
    expect send(board) == Heard {}
    relist("")
    relist(radio.roster_text())
    expect plan_for(Fields { ..full_station, station: 7 }).outline() == first_burst
    expect plan_for(old_board(8).later(2, unsaved: 32)).outline() == second_burst
      and rows().size == 3
  })
}

test "the server doesn't start if it can't give an older release's records their keys" {
  with_old_data("", () => {
    start([])
    send_sigterm()
    scenarios.write_file("stations", radio.roster_text())
    set_disk_fault(:full)
    outcome = run_command(arguments)
    expect outcome.exit_code == 1 and outcome.stdout.is_empty()
    set_disk_fault(:ok)
    start([])
    expect plan_for(swap_board(7)).outline() == first_burst
  })
}

// Writes a data folder in which each of these reports has had its plan, but no key is noted.
fn write_data_without_keys(listed: Str, reports: [Fields]) {
  stations = roster.parse(listed)
  with saved_state.Store = database.open_in("data") {
    for fields in reports {
      signed = wire.verify(stations, fields.datagram()) else panic("the station is listed")
      report = signed.report()
      database.change(rules.no_caller(), (stored, tx) => {
        state.answer_without_noting_key(
          edit stored,
          report,
          Manifest { id: long_id, blocks: 118 },
          tx.now,
        )
      })
    }
  }
}

test "an older release's records all get their keys, even if there are over a thousand" {
  boards = List.filled_by(1001, i => old_board(i + 1))
  listed = boards.map(it => "{it.station} {codec.hex(it.signing_key())}\n").join("")
  before_start(listed, long_firmware, () => {
    write_data_without_keys(listed, boards) catch e { panic("{e}") }
    start([])
    key = second_key(1001)
    relist(listed.replace(codec.hex(radio.key_of(1001)), codec.hex(key)))
    since = checkpoint()
    expect plan_for(Fields { ..full_station, station: 1001, key }).outline() == first_burst
    expect since.log_lines() == ["station 1001 has a new board"]
    expect rows()[1000..] == [
      "1001,abandoned,0,118,0,0,128000,0,3000,131000",
      "1001,downloading,0,118,0,0,0,0,3000,3000",
    ]
  })
}

// ## Keys

const key_in_hex = codec.hex(radio.key_of(1))

test "a station's key isn't logged or printed, even when its report can't be saved" {
  with_server(() => {
    since = checkpoint()
    expect is_answered(Fields {})
    expect send(Fields { sequence: 2, buffer: 0 }) == Heard { refusal: 1 }
    expect send_bytes("radio", Fields {}.datagram()[..80] + [0]).is_empty()
    set_disk_fault(:full)
    expect not is_answered(Fields { sequence: 2 })
    wait(10s)
    expect since.was_logged("can't save station 1")
    for form in [key_in_hex, "{radio.key_of(1).map(byte => Int(byte))}"] {
      expect since.places_reached(form[..12]).is_empty()
    }
  })
}

test "neither board's key is written to any file, or logged" {
  // These keys' bytes can be searched for as text.
  keys = ["thirty-two bytes that are secret", "another thirty-two for the swap!"]
  with_server(() => {
    since = checkpoint()
    for key in keys {
      relist("1 {codec.hex(key)}")
      expect is_answered(Fields { key: copy key.bytes })
    }

    send_sigterm()
    expect scenarios.count_writes_containing("abandoned") > 0 and since.was_logged("new board")
    for key in keys {
      for form in [key, codec.hex(key)] {
        expect scenarios.count_writes_containing(form[..8]) == 0
        expect since.places_reached(form[..8]).is_empty()
      }
    }
  })
}
