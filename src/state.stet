// What the server keeps on disk.
import server/saved_state
import server/store
import ./bills { Attempt }
import ./download_rules
import ./downloads { Download }
import ./plans { Progress }
import ./reports { Refusal, Report, Stamp }
import ./roster { KeyId, StationId }
import ./stations { Exchange, Link, Outcome, Stale, Station }
import ./updates { Manifest, UpdateId }

type DownloadKey = (UpdateId, StationId, Int)

fn key_of(exchange: Exchange) -> DownloadKey {
  (exchange.update, exchange.stamp.station, exchange.download)
}

// Only stations on the roster get rows, and only the operator can make them start new downloads.
pub type State {
  stations: store.Table<StationId, Station> = store.Table(),
  downloads: store.Table<DownloadKey, Download> = store.Table(),

  // How many times each update's downloads have changed.
  pub readonly revisions: store.Table<UpdateId, Int> = store.Table(),
}

pub State is store.Tables

pub State is saved_state.Stored {
  fn rules(before: State, after: State, edit tx: saved_state.Tx) {
    // Otherwise a report that has had its plan could get another.
    only_moves_on = after.stations.all_changes(before.stations, (_, was, now) => {
      (now else Station()).moves_on_from(was else Station())
    })

    kept_only_moves_on = tx.keeps_rule("a station's latest report never goes back", only_moves_on)
    proved require kept_only_moves_on

    if not tx.skips_proof {
      proved require if before.is_valid() { after.is_valid() }
    }
  }
}

pub const database = saved_state.Database<State>.new()

pub fn State.new() -> State { State {} }

fn State.station(self, id: StationId) -> Station { @stations.get(id) else Station() }

// ## What's true of every state that the server can reach

// No report adds more than 2^53 microjoules, so a station runs out of stamps before a total can
// overflow.
spec fn most_spent(stamp: Stamp) -> Int {
  (stamp.boot * (1 << 32) + stamp.sequence + 1) * (1 << 53)
}

// The station's last plan can be settled, in a download that's as far along as the plan took it to
// be.
spec fn State.has_account_for(self, id: StationId, last: Exchange) -> Bool {
  download = @downloads.row(key_of(last)) else return false
  last.stamp.station == id
    and download.progress == last.progress
    and (last.plan.first, last.plan.kept) == (last.progress.received, last.progress.past_gap)
    and last.plan.end() <= last.progress.total
    and download.restarts <= last.stamp.boot
    and download.spent <= most_spent(last.stamp)
}

// A station's earlier downloads are either whole or all waste, and it has no later ones.
spec fn State.is_in_order(self, key: DownloadKey, download: Download) -> Bool {
  last = @stations.row(key.1)?.last else return false
  progress = download.progress
  is_closed = progress.is_complete() or (progress.received == 0 and progress.past_gap.is_empty())
  key == key_of(last) or (key.2 < last.download and is_closed)
}

spec fn State.is_valid(self) -> Bool {
  (every id: StationId {
    if @stations.row(id)?.last is some(last) { @has_account_for(id, last) }
  })
    and every key: DownloadKey {
      if @downloads.row(key) is some(download) { @is_in_order(key, download) }
    }
}

pub proof fn new_state_is_valid() { claim State {}.is_valid() }

// ## Records from before keys were noted

pub fn State.stations_without_keys(self) -> List<StationId> {
  var ids = List<StationId>()
  @stations.scan_from(0, (id, station) => {
    if station.key is none { ids.push(id) }
    true
  })

  ids
}

pub inline fn State.adopt_keys(edit self, keys: [(StationId, KeyId)]) {
  for (id, key) in keys {
    _ = @stations.update(id, (edit station) => station.adopt_key(key))
  }
}

// ## Answering

spec fn State.is_stale(self, report: Report) -> Bool {
  not stations.is_new(@station(report.stamp.station), report)
}

// Whether this report, or a newer one that the same key signed, has had a plan.
pub fn State.has_answered(self, key: KeyId, stamp: Stamp) -> Bool {
  claim every report: Report {
    if report.key == key and report.stamp == stamp { result == @is_stale(report) }
  }

  @station(stamp.station).has_answered(key, stamp)
}

// The station's count of starts, as of its latest report under this key that had a plan.
pub fn State.boot_on_record(self, id: StationId, key: KeyId) -> u32? {
  @station(id).latest(key)?.boot
}

// An old board's download stays as it is if it's finished. Otherwise none of it is useful or
// unsaved, and the new board adds no restart and no report to it.
spec fn is_ended_by_swap(was: Download, now: Download) -> Bool {
  if was.progress.is_complete() { return now == was }
  (now.progress.saved, now.useful, now.unsaved) == (0, 0, 0)
    and (now.restarts, now.reporting) == (was.restarts, was.reporting)
}

// A save in a plan that the station followed is paid for, as far as its report shows that it went.
spec fn has_paid_for_save(last: Exchange, report: Report, was: Download, now: Download) -> Bool {
  (saved, gap) = if report.update == last.update {
    (report.saved, report.saved + report.unsaved)
  } else {
    (0, 0)
  }

  end = download_rules.end_of_save(last.plan, last.progress.saved, saved, gap)
  (report.stamp.boot, report.followed) != (last.stamp.boot, last.stamp.sequence)
    or download_rules.pays_for_save(last.plan, last.costs, end, was, now)
}

// A report only charges a download for the last plan of the station that sent it. It changes no
// other download that was there, and one that it begins has had nothing but that report.
spec fn is_settled(
  key: DownloadKey,
  was: Download?,
  now: Download?,
  before: Station,
  report: Report,
) -> Bool {
  later = now else return was is none
  earlier = was else return later.spent == later.reporting == report.power.costs.report
  if before.last is some(last) and key == key_of(last) {
    was_heard = stations.is_swapped(before, report.key)
      or report.stamp.boot > last.stamp.boot
      or report.followed == last.stamp.sequence
    download_rules.is_charged_once(last.plan, last.costs, was_heard, earlier, later)
      and has_paid_for_save(last, report, earlier, later)
      and (is_ended_by_swap(earlier, later) or not stations.is_swapped(before, report.key))
  } else {
    later == earlier
  }
}

pub inline fn State.answer(edit self, report: Report, update: Manifest, now: Moment) -> Outcome {
  spec before = (old self).station(report.stamp.station)
  claim if succeeds { stations.is_safe(result.plan, before, report, update) }
  claim if succeeds { stations.makes_progress(result.plan, before, report, update) }
  claim if succeeds {
    stations.is_well_paced(before, @station(report.stamp.station), report)
  }

  claim if succeeds {
    (result.link is :new_board(_)) == stations.is_swapped(before, report.key)
  }

  // Every new report gets a plan, unless it claims more than the whole update.
  claim succeeds
    == (stations.is_new(before, report)
      and stations.saved_position(report, update) <= update.blocks)

  // Once a report has had a plan, it and all that it overtook are stale, and they stay so. A record
  // with no key stands for every key, until it's given one.
  claim if succeeds {
    every other: Report {
      is_overtaken = other.stamp.station == report.stamp.station
        and other.key == report.key
        and (other.stamp.boot, other.stamp.sequence) <= (report.stamp.boot, report.stamp.sequence)
      is_disowned = other.stamp.station == report.stamp.station
        and other.key != report.key
        and before.key is none
      @is_stale(other) == (is_overtaken or ((old self).is_stale(other) and not is_disowned))
    }
  }

  claim if (old self).is_stale(report) { fails Stale } else if fails { fails Refusal }
  claim if fails { identical(self, old self) }

  // The other stations' records and accounts are left alone.
  claim @stations.differs_only_at(old @stations, report.stamp.station)
  claim if (old self).is_valid() {
    every key: DownloadKey {
      key.1 == report.stamp.station or @downloads.row(key) == (old @downloads).row(key)
    }
  }

  // The plan goes on record as it's given, and the next report that's answered settles it.
  claim if succeeds {
    @station(report.stamp.station).last is some(last)
      and (last.stamp, last.update, last.plan, last.costs)
        == (report.stamp, update.id, result.plan, report.power.costs)
      and (last.progress.saved, last.progress.total)
        == (stations.saved_position(report, update), update.blocks)
  }

  claim if succeeds and (old self).is_valid() {
    every key: DownloadKey {
      is_settled(key, (old @downloads).row(key), @downloads.row(key), before, report)
    }
  }

  claim if (old self).is_valid() { @is_valid() }

  var station = @station(report.stamp.station)
  outcome = station.answer(report, update, now)
  @stations.put(report.stamp.station, station)
  @count_energy(outcome.link, station.last else panic("the report was just answered"), report)

  // The state stays valid. That's a long search, unless it's shown a part at a time.
  prove if (old self).is_valid() and station.last is some(last) {
    @downloads.row(key_of(last)) is some(download) and download.progress == last.progress
  }

  prove if (old self).is_valid() and station.last is some(last) {
    @downloads.row(key_of(last)) is some(download) and download.restarts <= last.stamp.boot
  }

  prove if (old self).is_valid() and station.last is some(last) {
    @downloads.row(key_of(last)) is some(download) and download.spent <= most_spent(last.stamp)
  }

  prove if (old self).is_valid() and station.last is some(last) {
    @has_account_for(report.stamp.station, last)
  }

  prove if (old self).is_valid() {
    every id: StationId {
      if @stations.row(id)?.last is some(last) { @has_account_for(id, last) }
    }
  }

  prove if (old self).is_valid() {
    every key: DownloadKey {
      if @downloads.row(key) is some(download) { @is_in_order(key, download) }
    }
  }

  outcome
}

// Nothing calls this. It's here for its claim, which covers the plan and the accounts. The
// functions on the way are inline so that their guards are proved here, where the state is valid.
pub fn answer_never_panics(edit state: State, report: Report, update: Manifest, now: Moment) {
  proved require state.is_valid()
  claim never panics except [stations.one_more]

  _ = state.answer(report, update, now)
}

// ## Counting energy

inline fn State.edit_download(edit self, exchange: Exchange, change: fn(edit Download)) {
  @revisions.put(exchange.update, stations.one_more(@revisions.get(exchange.update) else 0))
  if not @downloads.update(key_of(exchange), change) { panic("every plan is for a download") }
}

inline fn State.add_reports(edit self, current: Exchange, count: u32) {
  @edit_download(current, (edit download) => download.add_reports(count, current.costs.report))
}

// What a board did with its last plan, going by its next report. A restart leaves no sign of that.
fn attempt_at(last: Exchange, report: Report) -> Attempt {
  if report.stamp.boot != last.stamp.boot { return :assumed_whole }
  if report.followed != last.stamp.sequence { return :unheard }

  // A station that names another update has nothing of this one.
  :followed(if report.update == last.update { report.saved + report.unsaved } else { 0 })
}

inline fn State.settle(
  edit self,
  last: Exchange,
  attempt: Attempt,
  after: Progress,
  report: Report,
) {
  @edit_download(last, (edit download) => {
    download.settle(last.plan, last.costs, attempt, after)
    download.add_restarts(report.stamp.boot - last.stamp.boot)
  })
}

// Settles the last plan of an update that has been replaced. Unless the station has all of it, it's
// about to drop what it has.
inline fn State.end_replaced_download(edit self, last: Exchange, report: Report) {
  total = last.progress.total
  is_whole = report.update == last.update and report.saved == total
  if is_whole and last.progress.is_complete() { return }
  saved = if is_whole { total } else { 0 }
  attempt: Attempt = if attempt_at(last, report) is :unheard { :unheard } else { :assumed_whole }
  @settle(last, attempt, Progress { saved, received: saved, total }, report)
}

// The old board can't say how its last plan went, and the new one's report says nothing about it.
inline fn State.end_old_boards_download(edit self, last: Exchange) {
  if last.progress.is_complete() { return }
  nothing = Progress { saved: 0, received: 0, total: last.progress.total }
  @edit_download(last, (edit download) => {
    download.settle(last.plan, last.costs, :assumed_whole, nothing)
  })
}

// Settles the last plan of a download that goes on, and counts the reports since then.
inline fn State.continue_download(edit self, last: Exchange, current: Exchange, report: Report) {
  // The daily reports of a station that's done are no part of its download.
  if last.progress.is_complete() and current.progress == last.progress { return }
  @settle(last, attempt_at(last, report), current.progress, report)

  // A gap in the sequence is reports that were lost, which the station paid for too.
  counted = if last.stamp.boot == report.stamp.boot { last.stamp.sequence } else { 0 }
  @add_reports(current, report.stamp.sequence - counted)
}

// `current` is the exchange that `report` began.
inline fn State.count_energy(edit self, link: Link, current: Exchange, report: Report) {
  match link {
    :same_download(last) => return @continue_download(last, current, report)
    :new_update(last) => @end_replaced_download(last, report)
    :new_board(last) => @end_old_boards_download(last)
    :first_report => {}
  }

  @downloads.insert(key_of(current), Download(current.progress))
  @add_reports(current, 1)
}

// ## Reading

pub type Status = downloading | complete | abandoned
pub data Entry { station: StationId, status: Status, download: Download }

fn State.status(self, key: DownloadKey, download: Download) -> Status {
  if download.progress.is_complete() { return :complete }
  if @station(key.1).last is some(last) and key_of(last) == key { :downloading } else { :abandoned }
}

// In the order of the stations' numbers.
pub fn State.downloads_of(self, update: UpdateId) -> List<Entry> {
  @downloads.all().under(update).to_list().map(((key, download)) => {
    Entry { station: key.1, status: @status(key, download), download }
  })
}
