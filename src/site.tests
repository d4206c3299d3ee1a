// Model stations that speak to the server's real parser, state and planner. After every report,
// the server's accounts are checked against the stations' own books.
import codec
import sha256
import ./books { Books, Sent }
import ./model { Model, Turn, fair_weather }
import ./radio { Fields, Heard }
import ./roster
import ./sky { Sky, Sunlight, day }
import ./state { State }
import ./stations { Stale }
import ./updates
import ./wire

// For a count of blocks or a block's cost, neither of which can be 0.
type Positive = Int where 1 <= it <= 256

// What's drawn for a station, all of which may change with the cold.
pub data Hardware {
  block_cost: Positive,
  save_cost: u16,
  save_block_cost: u8,
  report_cost: u16,
  buffer: Positive,
  reserve: u16,
  spare_room: u16,
  sends_maps: Bool,
}

// Such a station, with an empty store.
pub fn Hardware.station(self) -> Fields {
  Fields {
    block_cost: @block_cost,
    save_cost: @save_cost,
    save_block_cost: @save_block_cost,
    report_cost: @report_cost,
    buffer: @buffer,
    reserve: @reserve,
    map: if @sends_maps { 0 } else { none },
  }.with_empty_store(@spare_room)
}

pub const station_count = 2
pub type StationIndex = Int where 0 <= it < station_count
pub type Few = Int where 0 <= it <= 4

pub type Event =
  | spell(StationIndex, Turn, Few)  // the same turn, once and then this many times more
  | echo(StationIndex, Few)         // a recent report arrives, late or for a second time
  | hardware_changes(StationIndex, Hardware)
  | board_swapped(StationIndex)
  | key_changed(StationIndex)  // on a board that stays
  | update_replaced
  | clock_moves(i8)  // by this many hours

// This one is short, so that a download of it often ends before the winter does.
const patch = List.filled_by(3 * 256, i => u8(i % 241))

pub data Site {
  stations: List<Model>,
  books: List<Books>,
  server: State = State(),
  roster: roster.Roster,
  update: updates.Update,
  other_update: updates.Update,
  now: Moment = Moment.epoch(),
}

// The stations are numbered from 1.
pub fn Site.new(stations: [Fields], update_size: Int = 40 * 256 + 9) -> Site {
  firmware = List.filled_by(update_size, i => u8(i % 251))
  Site {
    stations: List.filled_by(stations.size, i => Model(Fields { ..stations[i], station: i + 1 })),
    books: List.filled(stations.size, Books()),
    roster: roster.parse(radio.roster_text()) catch _ { panic("the roster is valid") },
    update: updates.of(firmware) else panic("the update is valid"),
    other_update: updates.of(patch) else panic("the update is valid"),
  }
}

// This covers every station, since one's report mustn't change another's accounts.
fn Site.audit(self) {
  for id in [@update.id, @other_update.id] {
    entries = @server.downloads_of(id)
    for i, expected in @books {
      expect entries.filter(it => it.station == i + 1).map(it => books.as_account(id, it))
        == expected.accounts.filter(it => it.update == id)
    }
  }
}

// Lists a key that the station hasn't had before.
fn Site.change_key(edit self, index: StationIndex) {
  @stations[index].now.key = copy sha256.sha256(@stations[index].now.signing_key())[..]
  lines = @stations.map(it => "{it.now.station} {codec.hex(it.now.signing_key())}\n")
  @roster = roster.parse(lines.join("")) catch _ { panic("the roster is valid") }
}

// Hands a report to the server, and returns its answer if the report is new and its key is listed.
fn Site.deliver(edit self, sent: Sent) -> Heard? {
  index = sent.report.station - 1
  verified = wire.verify(@roster, sent.report.datagram())
  expect (verified is not none) == (sent.report.key == @stations[index].now.key)
  signed = try verified
  plan = @server.answer(signed.report(), @update.manifest(), @now).plan catch Stale(_) {
    expect not @books[index].is_new(sent)
    @audit()
    return none
  }

  expect @books[index].is_new(sent)
  heard = radio.hear(sent.report, signed.plan_datagrams(plan, @update))
  @books[index].enter(sent, heard.plan else panic("a new report gets a plan"))
  @audit()
  heard
}

pub fn Site.has_finished(self, index: StationIndex) -> Bool {
  station = @stations[index]
  station.is_done and station.permanent.join([]) == @update.bytes
}

pub fn Site.play(edit self, index: StationIndex, turn: Turn) {
  sent = @stations[index].report() else return @stations[index].sleep(600, turn.sunlight)
  if turn.trouble is :report_lost { return }
  heard = @deliver(sent) else panic("the latest report is new")
  if turn.trouble is :plan_lost { return }
  @stations[index].follow(heard, turn, @books[index].accounts.last()?.unsaved else 0)
  if @stations[index].is_done { expect @has_finished(index) }
}

pub fn Site.undergo(edit self, event: Event) {
  match event {
    :spell(index, turn, repeats) => for _ in 0..=repeats { @play(index, turn) }
    :echo(index, age) => {
      // The station has stopped listening for the answer to this one.
      sent = copy @stations[index].sent.last_items(age + 1).first() else return
      _ = @deliver(sent)
    }
    :hardware_changes(index, hardware) => @stations[index].become(hardware.station())
    :board_swapped(index) => {
      @stations[index].replace_board()
      @change_key(index)
    }
    :key_changed(index) => @change_key(index)
    :update_replaced => swap(edit @update, edit @other_update)
    :clock_moves(hours) => @now += 1h * Int(hours)
  }
}

// Even the smallest store gets a block saved in each turn of good weather.
pub fn Site.finish(edit self) {
  for _ in 0..100 {
    for index in 0..@stations.size {
      if not @has_finished(index) { @play(index, fair_weather) }
    }
  }

  for index in 0..@stations.size { expect @has_finished(index) }
}

// Whether the first station has the update within this many days.
pub fn Site.finishes_under(edit self, sky: Sky, sunlight: Sunlight, days: Int) -> Bool {
  @stations[0].sky = sky
  @stations[0].sleep(0, sunlight)
  while @stations[0].sky.time <= sky.time + days * day {
    @play(0, Turn { trouble: :calm, sunlight })
    if @has_finished(0) { return true }
  }

  false
}
