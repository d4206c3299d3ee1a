// These tests run the real main on a simulated network, disk and clock.
import codec
import io
import sha256
import tasks
import server/scenarios {
  checkpoint, kill, move_clock, power_loss, run_command, send_sigterm, set_disk_fault, start, wait,
}
import ./radio { Fields, Heard, HeardPlan, send, send_bytes, full_station, snow_station }

with scenarios

const arguments =
  "--listen 127.0.0.1:8090 --stations stations --update firmware --data data --reports reports"

// ## The server

// Twenty whole blocks and a short one, no two of them alike.
const firmware = List.filled_by(20 * 256 + 7, i => u8(i % 251))
const firmware_id = id_of(firmware)

// This has 118 blocks.
const long_firmware = List.filled_by(30_000, i => u8(i % 241))
const long_id = id_of(long_firmware)

// The id of the update "abc".
const abc_id: u64 = 0xba7816bf8f01cfea

fn id_of(update: [u8]) -> u64 {
  sha256.sha256(update).be64(0) else panic("a hash has 32 bytes")
}

fn served_update() -> List<u8> {
  scenarios.read_file_bytes("firmware") else panic("there's no update")
}

fn with_server(update: [u8] = firmware, scenario: fn()) {
  scenarios.run(
    main,
    settings: arguments.words().list(),
    files: [("stations", radio.roster_text()), ("firmware", update)],
    scenario,
  )
}

// The release before keys were noted wrote this folder. Stations 7 and 8 have each had their first
// plan for the long update, in boot 40.
const data_before_keys = embed "../test/data_before_keys/"

// The server hasn't been started yet.
fn with_old_data(listed: Str, scenario: fn()) {
  scenarios.run(
    main,
    autostart: false,
    settings: arguments.words().list(),
    files: [("stations", listed), ("firmware", long_firmware)],
    () => {
      io.make_folders("data") catch e { panic("{e}") }
      for (name, bytes) in data_before_keys { scenarios.write_file("data/{name}", bytes) }
      scenario()
    },
  )
}

// Restarts the server with another list of stations.
fn relist(text: Str) {
  send_sigterm()
  scenarios.write_file("stations", text)
  start([])
  wait(1s)  // The server logs other things as it starts.
}

fn second_key(station: Int) -> List<u8> { copy sha256.sha256("station {station} again")[..] }

// Lists a new key for the station and restarts the server. Returns its new board's first report.
fn swap_board(station: Int) -> Fields {
  key = second_key(station)
  relist(radio.roster_text().replace(codec.hex(radio.key_of(station)), codec.hex(key)))
  Fields { ..full_station, station, key }
}

// ## Reports and plans

fn is_answered(report: Fields, radio_name: Str = "radio") -> Bool {
  send(report, radio_name).plan is not none
}

// Sends a report and returns its plan, after checking that just the plan's blocks came with it.
fn plan_for(report: Fields) -> HeardPlan {
  bytes = served_update()
  heard = send(report)
  plan = heard.plan else panic("there's no plan")
  expect plan.update == id_of(bytes) and plan.size == bytes.size
  expect heard.blocks == plan.burst().map(it => (it, copy bytes[it * 256..].first_items(256)))
  plan
}

// The outlines of the first two plans that a full station gets for the long update.
const first_burst = "get 0-31, rest"
const second_burst = "get 32-63, save"

// This station's report number `sequence`, once it has followed the plan for the one before, which
// was for the update that's being served now. Only a G report has room for `past_gap`.
fn Fields.later(
  self,
  sequence: Int,
  saved: Int = 0,
  unsaved: Int = 0,
  past_gap: u64 = 0,
) -> Fields {
  Fields {
    ..self,
    sequence,
    followed: sequence - 1,
    update: id_of(served_update()),
    saved,
    unsaved,
    map: @map.map(_ => past_gap),
  }
}

// ## CSV files and the log

// What an update's CSV file has after its header, just now.
fn csv_lines(update: u64) -> List<Text> {
  text = io.read_text("reports/{update.hex(16)}.csv") catch e { panic("{e}") }
  text.lines()[1..].map(line => Text(line))
}

// Waits for the CSV files to catch up, and returns the served update's rows without their total.
fn rows() -> List<Text> {
  wait(10s)
  csv_lines(id_of(served_update())).filter(it => not it.starts_with("total"))
}

fn went_back(station: Int, sent: Int, on_record: Int) -> Text {
  "ignoring station {station}: its count of starts is {sent}, but {on_record} is on record"
}

// ## Who gets an answer

test "a stranger gets no reply, and nor does a report with any byte changed" {
  map: u64? = each(none, some(0))
  with_server(() => {
    expect send(Fields { station: 9, map }) == Heard {}
    whole = Fields { map }.datagram()
    for at in 0..whole.size {
      var changed = copy whole
      changed[at] ^= 2
      expect send_bytes("radio", changed).is_empty()
    }

    expect send_bytes("radio", whole[1..]).is_empty()
    expect send_bytes("radio", whole + [0]).is_empty()
    expect is_answered(Fields {})
  })
}

test "a report of one kind with the other's size gets no reply" {
  with_server(() => {
    for (report, kind) in [(Fields {}, 'G'), (Fields { map: 0 }, 'R')] {
      var message = report.datagram()
      message.truncate(message.size - 16)
      message[0] = u8(Int(kind))
      expect send_bytes("radio", report.signed(message)).is_empty()
    }
  })
}

test "a copy of a report gets no reply, and nor does one that was overtaken" {
  with_server(() => {
    expect is_answered(Fields { boot: 2, sequence: 5 })
    for (boot, sequence) in [(2, 5), (2, 4), (1, 9)] {
      expect send(Fields { boot, sequence }) == Heard {}
    }

    expect is_answered(Fields { station: 2 })
    expect is_answered(Fields { boot: 3, sequence: 1 })
  })
}

test "of several copies that arrive at once, exactly one is answered" {
  with_server(() => {
    answered = simulate(only: [], () => tasks.map_index(3, i => is_answered(Fields {}, "r{i}")))
    expect answered.count(it => it) == 1
  })
}

test "reports that overtake each other are each counted once, beside another station's" {
  with_server(() => {
    expect is_answered(Fields {})
    reports = List.filled_by(3, i => Fields { sequence: i + 2 }) + [Fields { station: 2 }]
    answered = simulate(only: [], () => tasks.map_index(4, i => is_answered(reports[i], "r{i}")))
    expect answered[2] and answered[3]
    for report in reports { expect not is_answered(report) }
    wait(10s)
    expect csv_lines(firmware_id)[..2]
      == ["1,downloading,0,21,0,0,0,0,20,20", "2,downloading,0,21,0,0,0,0,5,5"]
  })
}

test "whatever fails on the server, a report isn't answered twice" {
  with_server(() => {
    // The network may repeat this reply later, so it goes to an address of its own.
    was_answered = simulate(() => is_answered(Fields {}, "first"))
    expect not (is_answered(Fields {}) and was_answered)
    expect is_answered(Fields { sequence: 2 })
    power_loss()
    start([])
    expect not is_answered(Fields { sequence: 2 })
  })
}

test "a report that makes no sense is refused, and doesn't use up its number" {
  with_server(() => {
    for report in [
      Fields { buffer: 0 },
      Fields { block_cost: 0 },
      Fields { sequence: 0 },
      Fields { saved: 0xffff_ffff },
      Fields { map: 1 },
    ] {
      expect send(report) == Heard { refusal: 1 }
    }

    expect send(Fields { update: firmware_id, saved: 22 }) == Heard { refusal: 2 }
    expect is_answered(Fields {})
  })
}

test "a refused report isn't refused again once a newer one has had a plan" {
  with_server(() => {
    expect send(Fields { buffer: 0 }) == Heard { refusal: 1 }
    expect is_answered(Fields { sequence: 2 })
    expect send(Fields { buffer: 0 }) == Heard {}
  })
}

test "an old report gets no reply, whatever it says" {
  (boot, sequence) = each((2, 5), (2, 4), (2, 0), (1, 9))
  body = each(
    Fields {},
    Fields { buffer: 0 },
    Fields { block_cost: 0 },
    Fields { saved: 0xffff_ffff },
    Fields { map: 0 },
    Fields { map: 1 },
    Fields { update: firmware_id, saved: 22 },
  )
  with_server(() => {
    expect is_answered(Fields { boot: 2, sequence: 5 })
    expect send(Fields { ..body, boot, sequence }) == Heard {}
  })
}

// ## A count of starts that goes back

fn with_wrong_tag(report: Fields) -> List<u8> {
  var datagram = report.datagram()
  datagram[datagram.size - 1] ^= 1
  datagram
}

test "a new board with the old one's key gets no reply, but one line in the log" {
  with_server(() => {
    expect is_answered(Fields { station: 6, boot: 40 }) and is_answered(Fields { boot: 9 })
    (since, rows) = (checkpoint(), scenarios.stored_rows())
    expect send(Fields { station: 6, boot: 40 }) == Heard {}
    expect send_bytes("radio", with_wrong_tag(Fields {})).is_empty()
    expect since.log_lines().is_empty()

    for sequence in 1..=3 { expect send(Fields { station: 6, sequence }) == Heard {} }
    expect since.log_lines() == [went_back(6, 1, 40)]
    expect scenarios.stored_rows() == rows
    expect is_answered(Fields { station: 6, boot: 41 })
  })
}

type Small = Int where 1 <= it <= 3
type Flaw = flawless | wrong_tag | bad_field
data Arrival { station: Small, boot: Small, sequence: Small, flaw: Flaw }

test "each run logs the first true report of each station whose count went back, and no other" (
  runs: [[Arrival; 8]; 2],
) {
  with_server(() => {
    var on_record = Map<Int, Int>()
    for arrivals in runs {
      wait(1s)  // The server logs other things as it starts.
      since = checkpoint()
      var lines = Map<Int, Text>()
      for arrival in arrivals {
        Arrival { station, boot, sequence, flaw } = arrival
        report = Fields { station, boot, sequence, buffer: if flaw is :bad_field { 0 } else { 1 } }
        datagram = if flaw is :wrong_tag { with_wrong_tag(report) } else { report.datagram() }
        heard = radio.hear(report, send_bytes("radio", datagram))
        if heard.plan is not none { on_record[station] = boot }
        if flaw is not :wrong_tag and on_record.get(station) is some(count) and boot < count {
          expect heard == Heard {}
          _ = lines.get_or_insert(station, went_back(station, boot, count))
        }
      }

      expect since.log_lines() == lines.values()
      kill()
      start([])
    }
  })
}

test "a report that loses a race to a higher count is logged, and several at once add no line" {
  with_server(() => {
    expect is_answered(Fields {})
    since = checkpoint()
    simulate(only: [], () => {
      racers = [Fields { boot: 2 }, Fields { sequence: 2 }]
      answered = tasks.map_index(2, i => is_answered(racers[i], "r{i}"))
      expect since.log_lines().is_empty() == answered[1]
      _ = tasks.map_index(3, i => is_answered(Fields { sequence: i + 3 }, "r{i}"))
    })

    expect since.log_lines() == [went_back(1, 1, 2)]
  })
}

// ## Sending the update

test "an update arrives in bursts, until it's all saved" {
  with_server(() => {
    expect plan_for(Fields {}).outline() == "get 0-7, save"
    expect plan_for(Fields {}.later(2, saved: 8)).outline() == "get 8-15, save"
    expect plan_for(Fields {}.later(3, saved: 16)).outline() == "get 16-20, save"
    expect plan_for(Fields {}.later(4, saved: 21)).outline() == "get none from 21, done"
  })
}

test "a weak station gets a short burst and a rest, and goes on from its working memory" {
  with_server(() => {
    expect plan_for(Fields { charge: 1091 }).outline_and_sleep() == "get 0-2, rest, sleep 22"

    // The third block was lost on the way, and the server restarts too.
    power_loss()
    start([])
    expect plan_for(Fields {}.later(2, unsaved: 2)).outline() == "get 2-7, save"
  })
}

test "after a restart, sending resumes from the saved position" {
  with_server(() => {
    expect plan_for(Fields { update: firmware_id, saved: 8, charge: 1091 }).outline()
      == "get 8-10, rest"
    expect plan_for(Fields { charge: 1073 }.later(2, saved: 8, unsaved: 3)).outline()
      == "get 11, rest"

    // Even if the station still claims those blocks, and even if the first plan is lost.
    expect plan_for(Fields { boot: 2 }.later(3, saved: 8, unsaved: 4)).first == 8
    expect plan_for(Fields {
      ..Fields {}.later(4, saved: 8, unsaved: 4),
      boot: 2,
      followed: 0,
    }).first == 8
  })
}

test "blocks that were never sent can't be acknowledged" {
  with_server(() => {
    expect plan_for(Fields { charge: 1091 }).outline() == "get 0-2, rest"
    expect plan_for(Fields {}.later(2, unsaved: 4)).outline() == "get 0-7, save"
    expect plan_for(Fields {}.later(3, saved: 8, unsaved: 0xffff)).outline() == "get 8-15, save"
  })
}

test "a station that has part of another update starts this one from the beginning" {
  with_server(() => {
    expect plan_for(Fields { update: 77, saved: 500, unsaved: 3 }).outline() == "get 0-7, save"
  })
}

// ## Short of energy

test "a burst only keeps a spare report if it's left unsaved" {
  with_server(long_firmware, () => {
    sunny = Fields { ..snow_station, harvest: 400 }
    dear_reports = Fields { ..sunny, report_cost: 50_000, capacity: 524_500, charge: 474_500 }
    expect plan_for(Fields { ..dear_reports, station: 3 }).outline_and_sleep()
      == "get 0-11, save, sleep 310"
    expect plan_for(Fields { ..sunny, station: 4, charge: 451_500 }).outline_and_sleep()
      == "get 0-5, rest, sleep 364"
  })
}

test "after a day with no full burst, a station rests for up to 25 hours, until it has had one" {
  is_restarted = each(false, true)
  with_server(long_firmware, () => {
    for sequence in 1..=24 {
      expect plan_for(snow_station.later(sequence)).outline_and_sleep()
        == "get none from 0, rest, sleep 3600"
      if sequence == 12 and is_restarted {
        power_loss()
        start([])
      }
    }

    expect plan_for(snow_station.later(25)).outline_and_sleep()
      == "get none from 0, rest, sleep 90000"
    expect plan_for(Fields { ..snow_station.later(26), harvest: 4 }).outline_and_sleep()
      == "get none from 0, rest, sleep 40000"
    expect plan_for(Fields { ..snow_station.later(27), charge: 451_500 }).outline_and_sleep()
      == "get 0-6, save, sleep 90000"
    expect plan_for(Fields { ..snow_station.later(28, saved: 7), charge: 580_000 })
        .outline_and_sleep()
      == "get 7-38, save, sleep 3600"
    expect plan_for(snow_station.later(29, saved: 39)).outline_and_sleep()
      == "get none from 39, rest, sleep 3600"
  })
}

test "25 hours limit a rest in a dark spell, but a station that's done still reports daily" {
  with_server(long_firmware, () => {
    drained = Fields { ..snow_station, charge: 400_000, map: 0 }
    for sequence in 1..=24 {
      expect plan_for(Fields { ..drained, sequence }).outline_and_sleep()
        == "get none from 0, rest, sleep 3600"
    }

    for (sequence, harvest, charge, sleep) in [
      (25, 0, 400_000, 90_000),
      (26, 1, 400_000, 90_000),
      (27, 2, 400_000, 85_000),
      (28, 2, 394_000, 88_000),
    ] {
      expect plan_for(Fields { ..drained, sequence, harvest, charge }).outline_and_sleep()
        == "get none from 0, rest, sleep {sleep}"
    }

    finished = Fields { ..drained, sequence: 29, update: long_id, saved: 118 }
    expect plan_for(finished).outline_and_sleep() == "get none from 118, done, sleep 86400"
  })
}

// ## Gaps

// The station gets its first burst. Returns the report that it sends next.
fn after_first_burst(station: Int, unsaved: Int, map: u64, buffer: Int = 64) -> Fields {
  first = Fields { ..full_station, station, buffer }
  expect plan_for(first).outline() == "get 0-31, rest"
  first.later(2, unsaved: unsaved, past_gap: map)
}

const without_3_and_10: u64 = 0x1fff_ff7e
const without_0: u64 = 0xffff_fffe

test "a G report with an empty map gets the numbers that an R would" {
  with_server(long_firmware, () => {
    expect plan_for(full_station).outline_and_sleep() == "get 0-31, rest, sleep 293"
    expect plan_for(Fields { ..full_station, station: 2, map: none }).outline_and_sleep()
      == "get 0-31, rest, sleep 293"
  })
}

test "only the blocks that were lost are sent again, even if the server restarts" {
  with_server(long_firmware, () => {
    second = after_first_burst(1, 3, without_3_and_10)
    expect plan_for(second).outline() == "get 3 10 32-61, keep 4-9 11-31, rest"
    power_loss()
    start([])
    third = second.later(3, unsaved: 40, past_gap: 0x3f_fffe)
    expect plan_for(third).outline() == "get 40 62-63, keep 41-61, save"
    expect plan_for(third.later(4, saved: 62, past_gap: 0x2)).outline()
      == "get 62 64-94, keep 63, rest"
    expect rows() == ["1,downloading,62,118,0,299000,16000,4000,12000,331000"]
  })
}

test "a block that closes a gap waits until the long save is paid for" {
  with_server(long_firmware, () => {
    short = Fields { ..after_first_burst(2, 0, without_0), charge: 442_999, harvest: 0 }
    expect plan_for(short).outline_and_sleep() == "get none from 0, keep 1-31, rest, sleep 3600"
    expect plan_for(Fields { ..short.later(3, past_gap: without_0), charge: 443_000 }).outline()
      == "get 0, keep 1-31, save"
  })
}

test "no block counts if one was never sent, or after a restart, and the gap can't be named" {
  with_server(long_firmware, () => {
    boastful = after_first_burst(3, 3, 0x3fff_fffe)
    expect plan_for(boastful).outline() == "get 0-31, rest"
    expect send(boastful.later(3, unsaved: 3, past_gap: 0x1)) == Heard { refusal: 1 }
    expect plan_for(Fields { ..after_first_burst(4, 3, without_3_and_10), boot: 2 }).outline()
      == "get 0-7, save"
  })
}

test "if the reserve rises too far to close a gap, as few blocks are given up as must be" {
  with_server(long_firmware, () => {
    cold = Fields { ..after_first_burst(5, 0, without_0), reserve: 563_000 }
    expect plan_for(cold).outline() == "get 0, keep 1-19, save"
    expect rows() == ["5,downloading,0,118,0,0,52000,76000,6000,134000"]

    // They're written off even if that plan is lost, so naming them makes the others not count.
    expect plan_for(Fields { ..cold, sequence: 3 }).outline() == "get 0-1, rest"
  })
}

test "a small store keeps its blocks past a gap, and saves at once with no spare report" {
  with_server(long_firmware, () => {
    small = Fields {
      ..full_station,
      station: 6,
      report_cost: 50_000,
      capacity: 524_500,
      charge: 474_500,
    }

    expect plan_for(small).outline() == "get 0-11, save"
    expect plan_for(small.later(2, past_gap: 0xffe)).outline() == "get 0 12-20, keep 1-11, save"
    expect rows() == ["6,downloading,0,118,0,0,4000,44000,100000,148000"]
  })
}

test "while one block keeps being lost, bursts stop 63 past it" {
  with_server(long_firmware, () => {
    second = after_first_burst(7, 0, without_0, buffer: 200)
    expect plan_for(second).outline() == "get 0 32-62, keep 1-31, rest"
    (up_to_62, up_to_63) = (u64.max_value() / 2 - 1, u64.max_value() - 1)
    third = second.later(3, past_gap: up_to_62)
    expect plan_for(third).outline() == "get 0 63, keep 1-62, rest"
    expect plan_for(third.later(4, past_gap: up_to_63)).outline() == "get 0, keep 1-63, rest"
  })
}

test "an R report gives up what's past the gap, and shares its sequence with G reports" {
  with_server(long_firmware, () => {
    second = after_first_burst(8, 3, without_3_and_10)
    expect is_answered(second)
    expect plan_for(Fields { ..second, map: none }.later(3, unsaved: 10)).outline()
      == "get 10-41, rest"
    expect send(second.later(3, unsaved: 10, past_gap: 0x2)) == Heard {}
    expect rows() == ["8,downloading,0,118,0,0,216000,40000,9000,265000"]
  })
}

// ## New boards

fn old_board(station: Int) -> Fields { Fields { ..full_station, station, boot: 40 } }

test "a new board starts a row of its own, and the old one's unfinished download is waste" {
  with_server(long_firmware, () => {
    second = old_board(1).later(2, unsaved: 32)
    expect plan_for(old_board(1)).outline() == first_burst
      and plan_for(second).outline() == second_burst
    expect plan_for(second.later(3, saved: 64)).outline() == "get 64-95, rest"
    expect rows() == ["1,downloading,64,118,0,308000,0,0,9000,317000"]
    board = swap_board(1)
    expect rows() == ["1,downloading,64,118,0,308000,0,0,9000,317000"]

    since = checkpoint()
    expect plan_for(board).outline_and_sleep() == "get 0-31, rest, sleep 293"
    expect since.log_lines() == ["station 1 has a new board"]
    abandoned = "1,abandoned,0,118,0,0,436000,0,9000,445000"
    expect rows() == [abandoned, "1,downloading,0,118,0,0,0,0,3000,3000"]

    kill()
    start([])
    expect plan_for(board.later(2, unsaved: 32)).outline() == second_burst
    expect rows() == [abandoned, "1,downloading,0,118,0,0,0,128000,6000,134000"]
    expect since.log_lines().count(it => it.contains("new board")) == 1
  })
}

test "an old board's finished download stays as it is, even if the update is replaced too" {
  is_replaced = each(false, true)
  with_server(long_firmware, () => {
    var report = old_board(2)
    for (saved, unsaved) in [(0, 32), (64, 0), (64, 32), (118, 0)] {
      expect is_answered(report)
      report = report.later(report.sequence + 1, saved, unsaved)
    }

    expect plan_for(report).ending == "done"
    finished = "2,complete,118,118,0,571000,0,0,15000,586000"
    expect rows() == [finished]
    if is_replaced {
      io.save("firmware", firmware)
      expect plan_for(swap_board(2)).outline() == "get 0-20, save"
      expect rows() == ["2,downloading,0,21,0,0,0,0,3000,3000"]
      expect csv_lines(long_id) == [finished, "total,,118,118,0,571000,0,0,15000,586000"]
    } else {
      expect plan_for(swap_board(2)).outline() == first_burst
      expect rows() == [finished, "2,downloading,0,118,0,0,0,0,3000,3000"]
    }
  })
}

test "a new board inherits no failures, and the swap isn't a restart" {
  with_server(long_firmware, () => {
    after_one_failure = "get 0-7, save"
    expect is_answered(Fields { ..full_station, station: 3 })
    expect plan_for(Fields { ..full_station, station: 3, boot: 2 }).outline() == after_one_failure
    board = swap_board(3)
    expect plan_for(Fields { ..board, boot: 7 }).outline() == first_burst
    expect plan_for(Fields { ..board, boot: 8 }).outline() == after_one_failure
    expect rows() == [
      "3,abandoned,0,118,1,0,184000,0,6000,190000",
      "3,downloading,0,118,1,0,128000,0,6000,134000",
    ]
  })
}

test "a new board doesn't have the old one's working memory, even if it names just those blocks" {
  with_server(long_firmware, () => {
    (up_to_62, up_to_63) = (u64.max_value() / 2 - 1, u64.max_value() - 1)
    second = after_first_burst(4, 0, without_0, buffer: 200)
    third = second.later(3, past_gap: up_to_62)
    fourth = third.later(4, past_gap: up_to_63)
    expect is_answered(second) and is_answered(third)
    expect plan_for(fourth).outline() == "get 0, keep 1-63, rest"
    expect rows() == ["4,downloading,0,118,0,0,12000,252000,12000,276000"]
    expect plan_for(Fields { ..fourth.later(5, past_gap: up_to_63), key: swap_board(4).key })
        .outline()
      == first_burst
    expect rows() == [
      "4,abandoned,0,118,0,0,268000,0,12000,280000",
      "4,downloading,0,118,0,0,0,0,3000,3000",
    ]
  })
}

test "a swap waits for a report that gets a plan, and that one's saved position is believed" {
  with_server(long_firmware, () => {
    expect is_answered(old_board(5))
    board = swap_board(5)
    (since, stored) = (checkpoint(), scenarios.stored_rows())
    expect send(Fields { ..old_board(5), boot: 41 }) == Heard {}
    expect send(Fields { ..board, buffer: 0 }) == Heard { refusal: 1 }
    expect send(Fields { ..board, update: long_id, saved: 119 }) == Heard { refusal: 2 }
    expect rows() == ["5,downloading,0,118,0,0,0,0,3000,3000"]
    expect since.log_lines().is_empty() and scenarios.stored_rows() == stored

    expect plan_for(Fields { ..board, sequence: 2, update: long_id, saved: 118 }).ending == "done"
    expect since.log_lines() == ["station 5 has a new board"]
    expect rows() == [
      "5,abandoned,0,118,0,0,128000,0,3000,131000",
      "5,complete,118,118,0,0,0,0,3000,3000",
    ]
  })
}

test "the same key written another way is no swap, and nor is a new one before any report" {
  with_server(long_firmware, () => {
    expect is_answered(old_board(6))
    (six, nine) = (codec.hex(radio.key_of(6)), codec.hex(radio.key_of(9)))
    relist("9 {nine}\n6 {six}")
    relist("6 {six.upper_ascii()}  # the col\n9 {codec.hex(second_key(9))}")
    since = checkpoint()
    expect send(Fields { ..full_station, station: 6 }) == Heard {}
    expect plan_for(Fields { ..full_station, station: 9, key: second_key(9) }).outline()
      == first_burst
    expect since.log_lines() == [went_back(6, 1, 40)]
  })
}

test "a key that's put back before the new board has had a plan is no swap" {
  with_server(long_firmware, () => {
    expect is_answered(old_board(1))
    _ = swap_board(1)
    relist(radio.roster_text())
    expect not is_answered(old_board(1))
    expect plan_for(old_board(1).later(2, unsaved: 32)).outline() == second_burst
      and rows().size == 1
  })
}

test "a key that's put back later is a swap, but its old reports get no second plan" {
  with_server(long_firmware, () => {
    expect is_answered(old_board(1)) and is_answered(swap_board(1))
    relist(radio.roster_text())
    since = checkpoint()
    expect send(old_board(1)) == Heard {} and send(full_station) == Heard {}
    expect since.log_lines() == [went_back(1, 1, 40)]
    expect plan_for(old_board(1).later(2, unsaved: 32)).outline() == first_burst
      and rows().size == 3
    expect send(swap_board(1)) == Heard {}
  })
}

test "a new board's first reports that arrive at once make one row and one line in the log" {
  with_server(long_firmware, () => {
    expect is_answered(old_board(1))
    board = swap_board(1)
    since = checkpoint()
    reports = [board, board, Fields { ..board, sequence: 2 }, old_board(1).later(2, unsaved: 32)]
    answered = simulate(only: [], () => tasks.map_index(4, i => is_answered(reports[i], "r{i}")))
    expect not (answered[0] and answered[1]) and answered[2] and not answered[3]
    expect since.log_lines() == ["station 1 has a new board"] and rows().size == 2
  })
}

test "a swap that can't be saved isn't logged until it is" {
  with_server(long_firmware, () => {
    expect is_answered(old_board(1))
    board = swap_board(1)
    since = checkpoint()
    set_disk_fault(:full)
    expect not is_answered(board) and not since.was_logged("new board")
    set_disk_fault(:ok)
    wait(10s)
    expect is_answered(Fields { ..board, sequence: 2 }) and since.was_logged("new board")
  })
}

test "whatever fails on the server, a swap happens once" {
  with_server(long_firmware, () => {
    expect is_answered(old_board(1))
    board = swap_board(1)
    since = checkpoint()

    // The network may repeat this reply later, so it goes to an address of its own.
    was_answered = simulate(() => is_answered(board, "first"))
    expect not (is_answered(board) and was_answered)
    expect plan_for(Fields { ..board, sequence: 2 }).outline() == first_burst
    expect Int(was_answered) <= since.log_lines().count(it => it.contains("new board")) <= 1
    expect rows() == [
      "1,abandoned,0,118,0,0,128000,0,3000,131000",
      "1,downloading,0,118,0,0,0,0,6000,6000",
    ]
  })
}

test "an older release's records belong to the first keys listed, even if nobody reports" {
  with_old_data(radio.roster_text(), () => {
    start([])
    if each(true, false) { send_sigterm() } else { power_loss() }
    start([])
    board = swap_board(7)
    since = checkpoint()
    expect plan_for(board).outline() == first_burst
    expect plan_for(old_board(8).later(2, unsaved: 32)).outline() == second_burst
    expect since.log_lines() == ["station 7 has a new board"]
    expect rows() == [
      "7,abandoned,0,118,0,0,128000,0,3000,131000",
      "7,downloading,0,118,0,0,0,0,3000,3000",
      "8,downloading,0,118,0,0,0,128000,6000,134000",
    ]
  })
}

test "an older release's record waits for its station to be listed, and then keeps that key" {
  with_old_data("", () => {
    start([])
    board = swap_board(7)
    expect send(board) == Heard {}
    relist("")
    relist(radio.roster_text())
    expect plan_for(Fields { ..full_station, station: 7 }).outline() == first_burst
    expect plan_for(old_board(8).later(2, unsaved: 32)).outline() == second_burst
      and rows().size == 3
  })
}

test "the server doesn't start if it can't give an older release's records their keys" {
  with_old_data("", () => {
    start([])
    send_sigterm()
    scenarios.write_file("stations", radio.roster_text())
    set_disk_fault(:full)
    outcome = run_command(arguments)
    expect outcome.exit_code == 1 and outcome.stdout.is_empty()
    set_disk_fault(:ok)
    start([])
    expect plan_for(swap_board(7)).outline() == first_burst
  })
}

// ## Stalls

const stall_line = "station 6 has saved nothing for 7 days"
const day_in_seconds = 24 * 3600
const week_in_seconds = 7 * day_in_seconds

// Sets the server's clock to this many seconds after `origin`, and has station 6 report. Returns
// its plan, and whether it was logged as stalled.
fn report_at(origin: scenarios.Checkpoint, seconds: Int, report: Fields) -> (HeardPlan, Bool) {
  move_clock(1s * seconds - Duration.from_ms(checkpoint().at - origin.at))
  since = checkpoint()
  plan = plan_for(Fields { ..report, station: 6 })
  lines = since.log_lines().filter(it => it.contains("saved nothing"))
  expect lines.is_empty() or lines == [stall_line]
  (plan, not lines.is_empty())
}

// Six hours a day, which fall evenly from 18.5 µW to 0, or else are 9.25 µW throughout.
type Sun = fading | even

const daylight = 6 * 3600

fn Sun.harvest(self, time: Int) -> Int {
  left = daylight - time % day_in_seconds
  if left <= 0 { 0 } else if self is :even { 9 } else { 37 * left / (2 * daylight) }
}

fn Sun.energy_so_far(self, time: Int) -> Int {
  light = min(time % day_in_seconds, daylight)
  today = if self is :even { light } else { 2 * light - light * light / daylight }
  37 * (time / day_in_seconds * daylight + today) / 4
}

// A small store with dear reports begins with its reserve, four hours after sunrise, and the server
// restarts on days 4 and 10. Returns how many blocks it saves, and for each of its reports, the
// seconds since its first and whether it was logged.
fn download_in(sun: Sun, days: Int) -> (Int, List<(Int, Bool)>) {
  var station = Fields { ..full_station, report_cost: 50_000, capacity: 474_500, charge: 400_000 }
  var time = 4 * 3600, restarts: List<Int> = [4, 10], reports = List<(Int, Bool)>()
  origin = checkpoint()
  while time < days * day_in_seconds {
    if restarts.first() is some(number) and time >= number * day_in_seconds {
      _ = restarts.remove(0)
      kill()
      start([])
    }

    var sleep = 600
    if station.charge >= station.reserve + station.report_cost {
      station.charge -= station.report_cost
      station.harvest = sun.harvest(time)
      (plan, is_logged) = report_at(origin, time, station)
      reports.push((time, is_logged))
      if plan.ending == "done" { break }

      // Its store is so small that each burst is saved at once.
      if plan.count > 0 { station.charge -= 20_000 + 4500 * plan.count }
      station = station.later(station.sequence + 1, station.saved + plan.count)
      sleep = plan.sleep
    }

    gathered = sun.energy_so_far(time + sleep) - sun.energy_so_far(time)
    station.charge = min(station.charge + gathered, station.capacity)
    time += sleep
  }

  (station.saved, reports.map(it => (it.0 - reports[0].0, it.1)))
}

test "a download that stalls in fading sun is logged after a week, once, despite restarts" {
  with_server(long_firmware, () => {
    (saved, reports) = download_in(:fading, 30)
    due = reports.first_where(it => it.0 >= week_in_seconds) else panic("it goes on reporting")
    expect saved == 0 and reports.filter(it => it.1) == [(due.0, true)]
  })
}

test "with the same energy in even sun, that station finishes and is never logged" {
  with_server(long_firmware, () => {
    (saved, reports) = download_in(:even, 100)
    expect saved == 118 and not reports.any(it => it.1)
  })
}

// Its store is too small for a block.
const stuck_station = Fields { ..full_station, capacity: 420_000, charge: 417_000 }

test "a stall is logged at seven days to the second, and again seven days after a rise" {
  with_server(long_firmware, () => {
    origin = checkpoint()
    for i, (seconds, saved, is_logged) in [
      (0, 0, false),
      (week_in_seconds - 1, 0, false),
      (week_in_seconds, 0, true),
      (week_in_seconds + 60, 32, false),
      (2 * week_in_seconds + 59, 32, false),
      (2 * week_in_seconds + 60, 32, true),
    ] {
      expect report_at(origin, seconds, stuck_station.later(i + 1, saved)).1 == is_logged
    }
  })
}

test "a station that's done is never logged as stalled" {
  with_server(long_firmware, () => {
    origin = checkpoint()
    for days in 0..=10 {
      expect not report_at(
        origin,
        days * day_in_seconds,
        stuck_station.later(days + 1, saved: 118),
      ).1
    }
  })
}

test "a stall is logged once, after reports that are refused or can't be saved, or arrive at once" {
  with_server(long_firmware, () => {
    expect is_answered(stuck_station.later(1))
    move_clock(7 * 24h)
    since = checkpoint()
    expect send(stuck_station.later(1)) == Heard {}
      and send(stuck_station.later(2, saved: 119)) == Heard { refusal: 2 }
    set_disk_fault(:full)
    expect not is_answered(stuck_station.later(2)) and not since.was_logged("saved nothing")
    set_disk_fault(:ok)
    wait(10s)
    _ = simulate(
      only: [],
      () => tasks.map_index(3, i => is_answered(stuck_station.later(i + 3), "r{i}")),
    )
    expect since.log_lines().count(it => it.contains("saved nothing")) == 1
  })
}

test "in an older release's data, a stall counts from the station's first report to this one" {
  with_old_data(radio.roster_text(), () => {
    start([])
    for i, (days, is_logged) in [(30, false), (6, false), (1, true)] {
      move_clock(days * 24h)
      since = checkpoint()
      expect is_answered(Fields { ..stuck_station.later(i + 2), station: 7, boot: 40 })
      expect since.was_logged("station 7 has saved nothing for 7 days") == is_logged
    }
  })
}

// What may happen just before a report.
type Upset = calm | server_restarts | station_restarts | board_swapped | update_replaced
type Wait = Int where -1 <= it <= 8
type Third = Int where 0 <= it <= 3

// The clock moves by `days`. The station then has `moves_to` thirds of the update, or what it had.
data Visit { days: Wait, upset: Upset, moves_to: Third? }

test "whatever the cause, each week-long stall is logged at its first report, and nothing else is" (
  visits: [Visit; 10],
) {
  // Each has three blocks.
  updates = [firmware[..768], long_firmware[..768]]
  with_server(updates[0], () => {
    origin = checkpoint()
    var report = full_station, today = 0, swaps = 0, replacements = 0

    // The day and the saved position of the download's reports, from its last rise on.
    var since_rise = List<(Int, Int)>()
    for i, visit in visits {
      match visit.upset {
        :calm => {}
        :server_restarts => {
          power_loss()
          start([])
        }
        :station_restarts => report.boot += 1
        :board_swapped => {
          swaps += 1
          report.key = second_key(swaps)
          relist("6 {codec.hex(second_key(swaps))}")
        }
        :update_replaced => {
          replacements += 1
          kill()
          scenarios.write_file("firmware", updates[replacements % 2])
          start([])
        }
      }

      today += visit.days
      report.sequence += 1
      report.update = id_of(served_update())
      report.saved = visit.moves_to else report.saved
      has_risen = since_rise.last() is some((_, before)) and report.saved > before
      if has_risen or visit.upset is :board_swapped | :update_replaced { since_rise.clear() }
      since_rise.push((today, report.saved))

      first_overdue = since_rise.find_where(it => it.0 - since_rise[0].0 >= 7 and it.1 < 3)

      // Each is a minute later in its day than the last. A restart takes time, and the store's
      // clock stands still if it's only set back a little.
      is_logged = report_at(origin, today * day_in_seconds + 60 * (i + 1), report).1
      expect is_logged == (first_overdue == since_rise.size - 1)
    }
  })
}

// ## Power failures

test "a station that keeps failing gets shorter bursts, until it has been steady for a while" {
  with_server(() => {
    counts = List.filled_by(6, i => plan_for(Fields { boot: i + 1, buffer: 20 }).count)
    expect counts == [20, 8, 4, 2, 2, 1]
    expect plan_for(Fields { station: 2, buffer: 20 }).outline() == "get 0-19, save"

    kill()
    start([])
    expect plan_for(Fields { boot: 6, buffer: 20 }.later(2, saved: 1)).outline() == "get 1, save"
    expect plan_for(Fields { boot: 6, buffer: 20 }.later(3, saved: 2)).outline() == "get 2-3, save"
    move_clock(72h)
    expect plan_for(Fields { boot: 6, buffer: 20 }.later(4, saved: 4)).outline() == "get 4-20, save"
  })
}

test "a restart between downloads isn't held against a station" {
  with_server(() => {
    expect plan_for(Fields { update: firmware_id, saved: 21 }).outline() == "get none from 21, done"
    expect plan_for(Fields { boot: 2, buffer: 20 }).outline() == "get 0-19, save"
  })
}

// ## CSV files

test "an update's CSV file has each station's energy, and their total" {
  with_server(() => {
    _ = send(Fields { buffer: 21 })
    _ = send(Fields {}.later(2, saved: 21))
    _ = send(Fields { station: 2 })
    _ = send(Fields { station: 2, boot: 2, charge: 1091 })
    _ = send(Fields { station: 2, boot: 2 }.later(2, unsaved: 3))
    wait(10s)
    expect csv_lines(firmware_id) == [
      "1,complete,21,21,0,302,0,0,10,312",
      "2,downloading,0,21,1,0,146,30,15,191",
      "total,,21,42,1,302,146,30,25,503",
    ]
  })
}

test "a CSV file catches up after a shutdown, a power failure or a full disk" {
  with_server(() => {
    _ = send(Fields {})
    _ = send(Fields {}.later(2, saved: 8))
    match each("shutdown", "power", "disk") {
      "shutdown" => send_sigterm()
      "power" => {
        power_loss()
        start([])
        wait(1s)
      }
      else => {
        set_disk_fault(:full)
        wait(30s)
        set_disk_fault(:ok)
        wait(10s)
      }
    }

    expect csv_lines(firmware_id)[0] == "1,downloading,8,21,0,146,0,0,10,156"
  })
}

test "when the update is replaced, stations start again and the old CSV file says what was lost" {
  with_server(() => {
    _ = send(Fields {})
    _ = send(Fields {}.later(2, saved: 8))
    third = Fields {}.later(3, saved: 16)
    send_sigterm()
    io.save("firmware", "abc")
    start([])
    expect send(third).blocks == [(0, copy "abc".bytes)]
    wait(10s)
    expect csv_lines(firmware_id)[0] == "1,abandoned,0,21,0,0,292,0,10,302"
    expect csv_lines(abc_id)[0] == "1,downloading,0,1,0,0,0,0,5,5"
  })
}

test "a download isn't charged for reports from before it began" {
  with_server(() => {
    expect is_answered(Fields { ..snow_station, station: 5, sequence: 5000 })
    wait(10s)
    expect csv_lines(firmware_id)[0] == "5,downloading,0,21,0,0,0,0,3000,3000"
    expect is_answered(Fields { ..snow_station, station: 5, sequence: 5003 })
    send_sigterm()
    expect csv_lines(firmware_id)[0] == "5,downloading,0,21,0,0,0,0,12000,12000"

    io.save("firmware", "abc")
    start([])
    expect is_answered(Fields { ..snow_station, station: 5, sequence: 5100 })
    wait(10s)
    expect csv_lines(firmware_id)[0] == "5,abandoned,0,21,0,0,0,0,12000,12000"
    expect csv_lines(abc_id)[0] == "5,downloading,0,1,0,0,0,0,3000,3000"
  })
}

test "a save is waste in full if the hash is found wrong just after it" {
  update = each(long_id, 0)
  (buffer, followed, row) = each(
    (64, 4, "1,downloading,0,118,0,0,571000,0,15000,586000"),
    (64, 3, "1,downloading,0,118,0,0,436000,0,15000,451000"),
    (32, 4, "1,downloading,0,118,0,0,611000,0,15000,626000"),
  )
  with_server(long_firmware, () => {
    var report = Fields { ..full_station, buffer }
    for first in [0, 32, 64, 96] {
      plan = plan_for(report)
      end = min(first + 32, 118)
      expect plan.outline() == "get {first}-{end - 1}, {plan.ending}"
      saved = if plan.ending == "save" { end } else { report.saved }
      report = report.later(report.sequence + 1, saved, unsaved: end - saved)
    }

    expect report.saved == 118 and is_answered(Fields { ..report, update, followed, saved: 0 })
    expect rows() == [row]
  })
}

test "a failed save costs what it had to write, even if its blocks are then given up" {
  (unsaved, kept, row) = each(
    (32, 17, "1,downloading,0,118,0,0,96000,68000,6000,170000"),
    (0, 0, "1,downloading,0,118,0,0,128000,0,6000,134000"),  // It looks as if nothing arrived.
  )
  with_server(long_firmware, () => {
    first = Fields { ..full_station, harvest: 0 }
    expect plan_for(first).outline() == "get 0-31, save"
    plan = plan_for(Fields { ..first.later(2, unsaved: unsaved), save_block_cost: 10_000 })
    expect plan.first == kept and plan.ending == "save"
    expect rows() == [row]
  })
}

test "a download that began with blocks saved loses its useful energy with those that it paid for" {
  // Each later report has a saved position and a charge.
  (later, row): (List<(Int, Int)>, Text) = each(
    ([(64, 400_000)], "1,downloading,64,118,0,0,164000,0,9000,173000"),
    ([(80, 400_000)], "1,downloading,80,118,0,82000,82000,0,9000,173000"),
    (
      [(32, 597_000), (64, 400_000), (48, 400_000)],
      "1,downloading,48,118,0,82000,246000,0,15000,343000",
    ),
  )
  with_server(long_firmware, () => {
    first = Fields { ..full_station, harvest: 0, update: long_id, saved: 64 }
    expect plan_for(first).outline() == "get 64-95, save"
    var report = Fields { ..first.later(2, saved: 96), charge: 400_000 }
    expect plan_for(report).count == 0
    send_sigterm()
    start([])
    for (saved, charge) in later {
      report = Fields { ..report.later(report.sequence + 1, saved), charge }
      expect is_answered(report)
    }

    expect rows() == [row]
  })
}

// A report changes both updates' accounts, while there's a folder in the place of one's file.
fn with_blocked_file(blocked: u64, scenario: fn()) {
  with_server(() => {
    io.make_folders("reports/{blocked.hex(16)}.csv")
    _ = send(Fields {})
    second = Fields {}.later(2, saved: 8)
    kill()
    io.save("firmware", "abc")
    start([])
    _ = send(second)
    scenario()
  })
}

test "a file that can't be written doesn't hold up another update's" {
  with_blocked_file(abc_id, () => {
    wait(10s)
    expect csv_lines(firmware_id)[0] == "1,abandoned,0,21,0,0,146,0,5,151"
  })
}

test "whichever file is blocked, the other is written, and the failure is logged or exited with" {
  (blocked, other, row) = each(
    (abc_id, firmware_id, "1,abandoned,0,21,0,0,146,0,5,151"),
    (firmware_id, abc_id, "1,downloading,0,1,0,0,0,0,5,5"),
  )
  with_blocked_file(blocked, () => {
    since = checkpoint()
    if each(true, false) {
      send_sigterm()
      expect since.exit_codes() == [1]
    } else {
      wait(10s)
    }

    expect csv_lines(other)[0] == row and since.was_logged(blocked.hex(16))
  })
}

// Both updates have a file, and the server is sending the second.
fn with_two_files(scenario: fn()) {
  with_server(() => {
    _ = send(Fields {})
    second = Fields {}.later(2, saved: 8)
    send_sigterm()
    io.save("firmware", "abc")
    start([])
    _ = send(second)
    wait(10s)
    scenario()
  })
}

test "if the reports folder is moved, a new one gets every update's file" {
  with_two_files(() => {
    since = checkpoint()
    io.rename("reports", "moved")
    expect is_answered(Fields { station: 2 })
    send_sigterm()
    expect since.exit_codes() == [0]
    expect csv_lines(firmware_id)[0] == "1,abandoned,0,21,0,0,146,0,5,151"
    expect csv_lines(abc_id)[1] == "2,downloading,0,1,0,0,0,0,5,5"
  })
}

fn csv_files() -> List<(Text, Text?)> {
  names = io.list_names("reports") catch e { panic("{e}") }
  names.map(name => (name, scenarios.read_file("reports/{name}")))
}

test "whatever is taken from the CSV files, the next round leaves what a fresh start would write" {
  loss = each("the folder", "every file", "the old update's file", "the new update's file")
  (has_news, is_stopped) = (each(false, true), each(false, true))
  with_two_files(() => {
    since = checkpoint()
    match loss {
      "the old update's file" => io.remove("reports/{firmware_id.hex(16)}.csv")
      "the new update's file" => io.remove("reports/{abc_id.hex(16)}.csv")
      else => io.rename("reports", "moved")
    }

    if loss == "every file" { io.make_folders("reports") }
    if has_news { expect is_answered(Fields { station: 2 }) }
    if is_stopped { send_sigterm() } else { wait(10s) }
    files = csv_files()
    if not is_stopped { send_sigterm() }
    expect since.exit_codes() == [0] and not since.was_logged("can't write")

    start([])
    wait(1s)
    expect files.size == 2 and files == csv_files()
  })
}

// ## A slow disk

fn too_slow(station: Int) -> Text { "station {station} got no plan: saving took too long" }

test "a report that's saved too late for its plan is logged once, and the next one is answered" {
  with_server(long_firmware, () => {
    wait(1s)  // The server logs other things as it starts.
    since = checkpoint()
    first = Fields { ..full_station, station: 6 }
    set_disk_fault(:slow(4500ms))
    expect send(first) == Heard {}
    wait(10s)  // The simulated disk begins its delay again at the time limit.
    expect since.log_lines() == [too_slow(6)]
    expect send(first) == Heard {}
    set_disk_fault(:ok)
    expect plan_for(Fields { ..first, sequence: 2 }).outline() == first_burst
    wait(30s)
    set_disk_fault(:slow(3s))
    expect is_answered(Fields { ..first, sequence: 3 })
    expect since.log_lines() == [too_slow(6)]
  })
}

test "a report whose save outlasts a shutdown is logged too" {
  with_server(() => {
    wait(1s)  // The server logs other things as it starts.
    since = checkpoint()
    set_disk_fault(:slow(5s))
    (was_answered, _) = tasks.all(
      () => is_answered(Fields {}),
      () => {
        wait(1s)
        send_sigterm()
      },
    )
    expect not was_answered and since.log_lines().count(it => it == too_slow(1)) == 1
    set_disk_fault(:ok)
    start([])
    expect not is_answered(Fields {})
  })
}

type Tenths = Int where 0 <= it <= 90

// A station's first report, which may name more blocks than there are.
data Caller { station: Small, delay: Tenths, is_past_end: Bool }

test "however slow the disk, each report on record gets either its plan or a line in the log" (
  slowness: Tenths,
  callers: [Caller; 5],
  is_stopped: Bool,
) {
  with_server(() => {
    wait(1s)  // The server logs other things as it starts.
    since = checkpoint()
    set_disk_fault(:slow(100ms * slowness))
    (planned, _) = tasks.all(
      () => tasks.map_index(callers.size, i => {
        Caller { station, delay, is_past_end } = callers[i]
        wait(10ms * delay)
        report = Fields { station, update: firmware_id, saved: if is_past_end { 22 } else { 0 } }
        if is_answered(report, "r{i}") { station } else { 0 }
      }),
      () => {
        wait(1s)
        if is_stopped { send_sigterm() }
      },
    )

    wait(30s)
    for station in 1..=3 {
      is_on_record = callers.any(it => it.station == station and not it.is_past_end)
      lines = since.log_lines().count(it => it == too_slow(station))

      // A shutdown may give up on a save that's past the limit. It can't tell which of the waiting
      // reports are on record, so each gets a line.
      given_up = since.log_lines().count(it => it.starts_with("can't save station {station}"))
      expect given_up == 0 or (is_stopped and slowness >= 40)
      others = planned.count(it => it == station) + lines - given_up
      expect others == Int(is_on_record) or (others == 0 and given_up > 0)
    }

    expect scenarios.stored_rows("stations").size
      == Set.of(callers.filter(it => not it.is_past_end).map(it => it.station)).size
  })
}

// ## Keys

const key_in_hex = codec.hex(radio.key_of(1))

test "a station's key isn't logged or printed, even when its report can't be saved" {
  with_server(() => {
    since = checkpoint()
    expect is_answered(Fields {})
    expect send(Fields { sequence: 2, buffer: 0 }) == Heard { refusal: 1 }
    expect send_bytes("radio", Fields {}.datagram()[..80] + [0]).is_empty()
    set_disk_fault(:full)
    expect not is_answered(Fields { sequence: 2 })
    wait(10s)
    expect since.was_logged("can't save station 1")
    for form in [key_in_hex, "{radio.key_of(1).map(byte => Int(byte))}"] {
      expect since.places_reached(form[..12]).is_empty()
    }
  })
}

test "neither board's key is written to any file, or logged" {
  // These keys' bytes can be searched for as text.
  keys = ["thirty-two bytes that are secret", "another thirty-two for the swap!"]
  with_server(() => {
    since = checkpoint()
    for key in keys {
      relist("1 {codec.hex(key)}")
      expect is_answered(Fields { key: copy key.bytes })
    }

    send_sigterm()
    expect scenarios.count_writes_containing("abandoned") > 0 and since.was_logged("new board")
    for key in keys {
      for form in [key, codec.hex(key)] {
        expect scenarios.count_writes_containing(form[..8]) == 0
        expect since.places_reached(form[..8]).is_empty()
      }
    }
  })
}

test "a bad roster's error doesn't show a key" {
  line =
    each("1 {key_in_hex} extra", "x {key_in_hex}", "{key_in_hex}", "1 {key_in_hex}\n".repeat(2))
  scenarios.run(main, autostart: false, files: [("stations", line)], () => {
    since = checkpoint()
    expect run_command(arguments).exit_code == 2
    expect since.was_logged("--stations") and not since.was_logged(key_in_hex[..8])
  })
}

// ## Starting and stopping

test "a shutdown answers the report that's being saved" {
  with_server(() => {
    since = checkpoint()
    set_disk_fault(:slow(1s))
    (was_answered, _) = tasks.all(
      () => is_answered(Fields {}),
      () => {
        wait(100ms)
        send_sigterm()
      },
    )
    expect was_answered and since.exit_codes() == [0]
  })
}

test "the server doesn't start with a bad roster" {
  scenarios.run(main, autostart: false, files: [("stations", "1 abc")], () => {
    since = checkpoint()
    expect run_command(arguments).exit_code == 2
    expect since.was_logged("line 1 isn't a station's number")
  })
}

test "the server doesn't start with an empty update" {
  scenarios.run(main, autostart: false, files: [("stations", ""), ("firmware", "")], () => {
    expect run_command(arguments).exit_code == 2
  })
}
