// Runs the real main on a simulated network, disk and clock. This has the helpers for that, and the
// tests of starting and stopping. The other topics are in scenes/.
import codec
import io
import sha256
import tasks
import server/scenarios { checkpoint, run_command, send_sigterm, set_disk_fault, start, wait }
import ./radio { Fields, HeardPlan, full_station, id_of, send, served_update }

with scenarios

// ## The server

pub const arguments =
  "--listen 127.0.0.1:8090 --stations stations --update firmware --data data --reports reports"

// Twenty whole blocks and a short one, no two of them alike.
pub const firmware = List.filled_by(20 * 256 + 7, i => u8(i % 251))
pub const firmware_id = id_of(firmware)

// This has 118 blocks.
pub const long_firmware = List.filled_by(30_000, i => u8(i % 241))
pub const long_id = id_of(long_firmware)

// The id of the update "abc".
pub const abc_id: u64 = 0xba7816bf8f01cfea

pub fn with_server(update: [u8] = firmware, scenario: fn()) {
  scenarios.run(
    main,
    settings: arguments.words().list(),
    files: [("stations", radio.roster_text()), ("firmware", update)],
    scenario,
  )
}

// The server hasn't been started yet.
pub fn before_start(listed: Str, update: [u8], scenario: fn()) {
  scenarios.run(
    main,
    autostart: false,
    settings: arguments.words().list(),
    files: [("stations", listed), ("firmware", update)],
    scenario,
  )
}

// The release before keys were noted wrote this folder. Stations 7 and 8 have each had their first
// plan for the long update, in boot 40.
const data_before_keys = embed "../test/data_before_keys/"

// The server hasn't been started on it yet.
pub fn with_old_data(listed: Str, scenario: fn()) {
  before_start(listed, long_firmware, () => {
    io.make_folders("data") catch e { panic("{e}") }
    for (name, bytes) in data_before_keys { scenarios.write_file("data/{name}", bytes) }
    scenario()
  })
}

// Restarts the server with another list of stations.
pub fn relist(text: Str) {
  send_sigterm()
  scenarios.write_file("stations", text)
  start([])
  wait(1s)  // The server logs other things as it starts.
}

pub fn second_key(station: Int) -> List<u8> { copy sha256.sha256("station {station} again")[..] }

// Lists a new key for the station and restarts the server. Returns its new board's first report.
pub fn swap_board(station: Int) -> Fields {
  key = second_key(station)
  relist(radio.roster_text().replace(codec.hex(radio.key_of(station)), codec.hex(key)))
  Fields { ..full_station, station, key }
}

// ## Reports and plans

pub fn is_answered(report: Fields, radio_name: Str = "radio") -> Bool {
  send(report, radio_name).plan is not none
}

// Sends a report and returns its plan, after checking that just the plan's blocks came with it.
pub fn plan_for(report: Fields) -> HeardPlan {
  bytes = served_update()
  heard = send(report)
  plan = heard.plan else panic("there's no plan")
  expect plan.update == id_of(bytes) and plan.size == bytes.size
  expect heard.blocks == plan.burst().map(it => (it, copy bytes[it * 256..].first_items(256)))
  plan
}

// The outlines of the first two plans that a full station gets for the long update.
pub const first_burst = "get 0-31, rest"
pub const second_burst = "get 32-63, save"

// ## CSV files and the log

// What an update's CSV file has after its header, just now.
pub fn csv_lines(update: u64) -> List<Text> {
  text = io.read_text("reports/{update.hex(16)}.csv") catch e { panic("{e}") }
  text.lines()[1..].map(line => Text(line))
}

// Waits for the CSV files to catch up, and returns the served update's rows without their total.
pub fn rows() -> List<Text> {
  wait(10s)
  csv_lines(id_of(served_update())).filter(it => not it.starts_with("total"))
}

pub fn went_back(station: Int, sent: Int, on_record: Int) -> Text {
  "ignoring station {station}: its count of starts is {sent}, but {on_record} is on record"
}

// ## Starting and stopping

test "a shutdown answers the report that's being saved" {
  with_server(() => {
    since = checkpoint()
    set_disk_fault(:slow(1s))
    (was_answered, _) = tasks.all(
      () => is_answered(Fields {}),
      () => {
        wait(100ms)
        send_sigterm()
      },
    )
    expect was_answered and since.exit_codes() == [0]
  })
}

test "the server doesn't start with a bad roster" {
  scenarios.run(main, autostart: false, files: [("stations", "1 abc")], () => {
    since = checkpoint()
    expect run_command(arguments).exit_code == 2
    expect since.was_logged("line 1 isn't a station's number")
  })
}

test "a bad roster's error doesn't show a key" {
  key_in_hex = codec.hex(radio.key_of(1))
  line =
    each("1 {key_in_hex} extra", "x {key_in_hex}", "{key_in_hex}", "1 {key_in_hex}\n".repeat(2))
  scenarios.run(main, autostart: false, files: [("stations", line)], () => {
    since = checkpoint()
    expect run_command(arguments).exit_code == 2
    expect since.was_logged("--stations") and not since.was_logged(key_in_hex[..8])
  })
}

test "the server doesn't start with an empty update" {
  scenarios.run(main, autostart: false, files: [("stations", ""), ("firmware", "")], () => {
    expect run_command(arguments).exit_code == 2
  })
}

test "the server doesn't start with a station that's listed twice" {
  before_start("7 {codec.hex(radio.key_of(7))}\n".repeat(2), firmware, () => {
    since = checkpoint()
    expect run_command(arguments).exit_code == 2
    expect since.was_logged("--stations: station 7 is listed twice")
  })
}

test "the server doesn't start if a file is missing, and names its option" {
  (file, option) = each(("firmware", "--update"), ("stations", "--stations"))
  before_start(radio.roster_text(), firmware, () => {
    scenarios.remove_file(file)
    since = checkpoint()
    expect run_command(arguments).exit_code == 2 and since.was_logged(option)
  })
}

// ## The data folder

test "a second server on the same data folder doesn't start, and the first goes on" {
  with_server(long_firmware, () => {
    expect plan_for(full_station).outline() == first_burst
    second = run_command(arguments.replace("8090", "8091"))
    expect second.exit_code == 3 and second.stdout.is_empty()
    expect plan_for(full_station.later(2, unsaved: 32)).outline() == second_burst
  })
}

test "the server doesn't start if its data was cut short after a clean stop" {
  with_server(long_firmware, () => {
    expect is_answered(full_station)
    send_sigterm()
    files = ["data/state.0", "data/state.1"].map(
      path => (path, scenarios.read_file_bytes(path) else panic("it exists"))
    )
    (path, bytes) = files.max_by(it => it.1.size) else panic("there are two")
    scenarios.write_file(path, bytes[..100])
    outcome = run_command(arguments)
    expect outcome.exit_code == 4 and outcome.stdout.is_empty()
  })
}

test "with DATA_THERE and BACKUP_SENT set, the log is quiet, and missing data stops the server" {
  with_server(long_firmware, () => {
    expect is_answered(full_station)
    send_sigterm()
    since = checkpoint()
    start(["DATA_THERE=1", "BACKUP_SENT=none"])
    wait(1s)
    send_sigterm()
    expect since.exit_codes() == [0] and since.log_lines().is_empty()

    io.rename("data", "elsewhere")
    outcome = run_command("DATA_THERE=1 BACKUP_SENT=none {arguments}")
    expect outcome.exit_code == 2 and outcome.stdout.is_empty()
  })
}
