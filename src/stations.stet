// What the server remembers of one station, and how it answers that station's reports.
part station_rules

import server/store
import ./block_maps
import ./energy { Costs }
import ./failures { History }
import ./plan_rules
import ./planner
import ./plans { Plan, Progress, SumOfSleeps }
import ./reports { Refusal, Report, Stamp }
import ./roster { KeyId }
import ./updates { Manifest, UpdateId }

pub const stall_days = 7

// `since` is when a report last showed that a download's saved position had risen, or else the time
// of its first. It's `stalled` from the report that finds that too long ago, until the next rise.
pub type Headway = unknown | since(Moment) | stalled

// The latest report that was answered, and its answer.
pub data Exchange {
  stamp: Stamp,
  update: UpdateId,
  download: Int,  // counts the station's downloads, since it may get the same update again later
  progress: Progress,
  costs: Costs,
  plan: Plan,
  slept: SumOfSleeps = 0,
  headway: Headway = :unknown,  // which older releases didn't note
}

// A key that a station stopped using, and the latest report that was answered under it by then.
data Retired { key: KeyId, latest: Stamp }

pub type Station {
  pub readonly last: Exchange? = none,
  history: History = History(),
  pub readonly key: KeyId? = none,  // the one that signed `last`, which older releases didn't note
  retired: List<Retired> = [],      // one for each swap, with the oldest first
} where if key is none { retired.is_empty() } else { last is not none }

pub Station is store.Row

pub fn Station.new() -> Station { Station {} }

// A record that has no key belongs to the first that it's given.
pub fn Station.adopt_key(edit self, key: KeyId) {
  if @last is not none and @key is none { @key = key }
}

// Whether a report under this key is from another board than the one on record.
fn Station.has_new_board(self, key: KeyId) -> Bool { @key is some(own) and own != key }

// The latest report that this key signed, of those that were answered.
pub fn Station.latest(self, key: KeyId) -> Stamp? {
  if @has_new_board(key) { @retired.last_where(it => it.key == key)?.latest } else { @last?.stamp }
}

pub fn Station.has_answered(self, key: KeyId, stamp: Stamp) -> Bool {
  @latest(key) is some(latest) and not stamp.is_after(latest)
}

// Whether no key's latest report has gone back or been forgotten since `before`.
pub fn Station.moves_on_from(self, before: Station) -> Bool {
  own = before.key else return is_as_late(@last?.stamp, before.last?.stamp)
  @key is not none
    and is_as_late(@latest(own), before.latest(own))
    and before.retired.all(it => is_as_late(@latest(it.key), before.latest(it.key)))
}

fn is_as_late(now: Stamp?, was: Stamp?) -> Bool {
  earlier = was else return true
  now is some(later) and (later.boot, later.sequence) >= (earlier.boot, earlier.sequence)
}

// The report is a copy of one that was answered, or a newer one has overtaken it.
pub data Stale {}

// How a report is related to the station's last exchange, which each case holds if there was one.
pub type Link =
  | first_report
  | same_download(Exchange)
  | new_update(Exchange)
  | new_board(Exchange)  // whether or not the update is new too

// A report's plan, and what else the report caused. A download stalls once, until its next rise.
pub data Outcome { plan: Plan, link: Link, has_just_stalled: Bool }

// ## Answering

// For a count that goes up by a few for each report, and so can't be filled in practice.
pub fn one_more(count: Int) -> Int { count.checked_add(1) else panic("a count has reached 2^63") }

// Whether the station may have this block in working memory, if it has all those before `end`.
fn Exchange.allows(self, block: Size, end: Size) -> Bool {
  @progress.saved <= block and (block < end or @plan.kept.has(block - @plan.first))
}

// Working memory only counts if it's from this boot, and holds blocks that the server sent to this
// board. A station that never heard the last plan has none of its burst, whatever else it may hold
// there.
fn Station.trusts_working_memory(self, report: Report) -> Bool {
  claim result == names_only_what_counts(self, report)

  last = @last else return false
  if report.stamp.boot != last.stamp.boot or report.followed == 0 { return false }
  if report.update != last.update or @has_new_board(report.key) { return false }

  end = if report.followed == last.stamp.sequence { last.plan.end() } else { last.plan.first }
  gap = report.saved + report.unsaved
  prove if report.unsaved > 0 { names(report, report.saved) }
  if report.unsaved > 0 and report.saved < last.progress.saved { return false }
  for block in max(report.saved, end)..gap {
    if not last.allows(block, end) { return false }
  }

  for offset in 0..block_maps.width {
    invariant every block in gap..gap + offset {
      if names(report, block) { counts(self, report, block) }
    }

    if report.past_gap.has(offset) and not last.allows(gap + offset, end) { return false }
  }

  true
}

fn Station.progress(self, report: Report, update: Manifest) -> Progress fails Refusal {
  claim if succeeds {
    if is_in_step(self, report, update) {
      unsaved = planner.worth_keeping(report.power, report.unsaved)
      result.received == report.saved + unsaved
        and result.past_gap
          == planner.worth_keeping_past_gap(report.power, report.unsaved, report.past_gap)
    } else {
      result.received == result.saved and result.past_gap.is_empty()
    }
  }

  Report { saved, unsaved, past_gap, power, .. } = report
  total = update.blocks
  if report.update != update.id { return Progress { saved: 0, received: 0, total } }
  if saved > total { fail :past_end }
  received = saved + unsaved
  fits = received <= total and past_gap.ends_by(total - received)
  if not (fits and @trusts_working_memory(report)) {
    return Progress { saved, received: saved, total }
  }

  kept = planner.worth_keeping(power, unsaved)
  if kept < unsaved { return Progress { saved, received: saved + kept, total } }
  kept_past_gap = planner.worth_keeping_past_gap(power, unsaved, past_gap)
  Progress { saved, received, total, past_gap: kept_past_gap }
}

// Several restarts between two reports count as one failure, since only the first could lose any
// blocks. One that comes between downloads doesn't count.
fn Station.learn_from(edit self, report: Report, now: Moment) {
  last = @last else return
  newly_saved = if report.update == last.update {
    max(report.saved - last.progress.saved, 0)
  } else {
    0
  }

  @history.advance(newly_saved, now)
  if report.stamp.boot != last.stamp.boot and not last.progress.is_complete() {
    @history.add_failure(now)
  }
}

// Once the download's next report has shown this progress.
fn Exchange.headway_after(self, progress: Progress, now: Moment) -> Headway {
  if progress.saved > @progress.saved or @headway is :unknown { return :since(now) }
  is_overdue = @headway is :since(then) and now - then >= stall_days * 24h
  if is_overdue and not progress.is_complete() { :stalled } else { @headway }
}

fn Station.link_to(self, report: Report, update: Manifest) -> Link {
  last = @last else return :first_report
  if @has_new_board(report.key) { return :new_board(last) }
  if last.update == update.id { :same_download(last) } else { :new_update(last) }
}

// The old key may be listed again, and the reports that it signed still mustn't get a second plan.
fn Station.retire_board(edit self) {
  if @key is some(key) and @last is some(last) {
    @retired.push(Retired { key, latest: last.stamp })
  }

  @history = History()
}

pub fn Station.answer(edit self, report: Report, update: Manifest, now: Moment) -> Outcome {
  claim if succeeds { is_safe(result.plan, old self, report, update) }
  claim if succeeds { makes_progress(result.plan, old self, report, update) }
  claim if succeeds { is_well_paced(old self, self, report) }

  // No report gets a second plan, and a new one that fits the update always gets its first.
  claim if succeeds { is_new(old self, report) and not is_new(self, report) }
  claim if is_new(old self, report) and saved_position(report, update) <= update.blocks { succeeds }
  claim if succeeds { @last is some(last) and last.stamp == report.stamp }

  // The record now belongs to the report's key, and no other key's latest report has changed.
  claim if succeeds { @key == report.key }
  claim if succeeds {
    every key: KeyId {
      key == report.key
        or latest_under(self, key)
          == if old @key is none { none } else { latest_under(old self, key) }
    }
  }

  // A new board inherits no working memory and no failures.
  claim if succeeds and old @key is some(key) and key != report.key {
    result.plan.first == saved_position(report, update)
      and result.plan.kept.is_empty()
      and @history == History()
  }

  // The plan on record is for the progress on record.
  claim if succeeds {
    @last is some(last)
      and last.plan == result.plan
      and (result.plan.first, result.plan.kept) == (last.progress.received, last.progress.past_gap)
      and result.plan.end() <= last.progress.total
  }

  // Only a change of update or of board begins another download.
  claim if succeeds {
    @last is some(last)
      and last.update == update.id
      and last.download == match (old self).last {
        some(earlier) =>
          earlier.download + Int(earlier.update != update.id or is_swapped(old self, report.key))
        none => 1
      }
  }

  // Callers are told which of those it was.
  claim if succeeds {
    match result.link {
      :first_report => old @last is none
      :new_board(last) => old @last == last and is_swapped(old self, report.key)
      :new_update(last) =>
        old @last == last and not is_swapped(old self, report.key) and last.update != update.id
      :same_download(last) =>
        old @last == last and not is_swapped(old self, report.key) and last.update == update.id
    }
  }

  // A block only comes to be on record as sent by being in a burst.
  claim if succeeds {
    every key: KeyId, boot: u32, id: UpdateId, block: Int {
      if was_sent(self, key, boot, id, block) and not was_sent(old self, key, boot, id, block) {
        key == report.key
          and boot == report.stamp.boot
          and id == update.id
          and result.plan.sends(block)
      }
    }
  }

  if @has_answered(report.key, report.stamp) { fail Stale {} }
  progress = @progress(report, update)
  link = @link_to(report, update)
  if link is :new_board(_) { @retire_board() } else { @learn_from(report, now) }
  (download, slept_before, headway) = match link {
    :first_report => (1, 0, Headway.since(now))
    :same_download(last) => (last.download, last.slept, last.headway_after(progress, now))
    :new_update(last) | :new_board(last) => (one_more(last.download), 0, Headway.since(now))
  }

  has_just_stalled = headway is :stalled and @last?.headway != Headway.stalled

  costs = report.power.costs
  window = @history.window(costs, report.buffer)
  plan = planner.plan(report.power, progress, window, slept_before)
  slept = planner.slept_after(plan, report.power, progress, window, slept_before)
  @last = Exchange {
    stamp: report.stamp,
    update: update.id,
    download,
    progress,
    costs,
    plan,
    slept,
    headway,
  }

  @key = report.key
  Outcome { plan, link, has_just_stalled }
}
