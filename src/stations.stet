// What the server remembers of one station, and how it answers that station's reports.
import server/store
import ./energy { Costs }
import ./failures { History }
import ./planner { Plan, Progress, Seconds }
import ./reports { Refusal, Report, Stamp }
import ./updates { Manifest, UpdateId }

// The latest report that was answered, and its answer.
pub data Exchange {
  stamp: Stamp,
  update: UpdateId,
  download: Int,  // counts the station's downloads, since it may get the same update again later
  progress: Progress,
  costs: Costs,
  plan: Plan,
  slept: Seconds = 0,  // the download's sleeps from its last full burst on, as far as a day
}

pub type Station { pub readonly last: Exchange? = none, history: History = History() }

pub Station is store.Row

pub fn Station.new() -> Station { Station {} }

// The report is a copy of one that was answered, or a newer one has overtaken it.
pub data Stale {}

// ## The rules

// What a station has saved of some other update is no part of this one.
pub spec fn saved_position(report: Report, update: Manifest) -> Int {
  if report.update == update.id { report.saved } else { 0 }
}

pub spec fn is_new(station: Station, report: Report) -> Bool {
  last = station.last else return true
  report.stamp.boot > last.stamp.boot
    or (report.stamp.boot == last.stamp.boot and report.stamp.sequence > last.stamp.sequence)
}

// A restart lasts until the station has followed a plan, since the first one after it may be lost.
spec fn is_after_restart(station: Station, report: Report) -> Bool {
  last = station.last else return true
  report.stamp.boot != last.stamp.boot or report.followed == 0
}

// Whether the record shows that this block went out in this boot.
pub spec fn was_sent(station: Station, boot: u32, update: UpdateId, block: Int) -> Bool {
  last = station.last else return false
  last.stamp.boot == boot
    and last.update == update
    and last.progress.saved <= block < last.plan.first + last.plan.count
}

// A plan skips no block, unless the station has saved it, or holds it and got it in this boot.
spec fn leaves_no_gap(plan: Plan, station: Station, report: Report, update: Manifest) -> Bool {
  saved = saved_position(report, update)
  held = if report.update == update.id { report.saved + report.unsaved } else { 0 }
  saved <= plan.first <= held
    and every block in saved..plan.first { was_sent(station, report.stamp.boot, update.id, block) }
}

pub spec fn is_safe(plan: Plan, station: Station, report: Report, update: Manifest) -> Bool {
  saved = saved_position(report, update)
  planner.spares_reserve(plan, report.power, saved)
    and planner.can_save_burst(plan, report.power, saved)
    and (plan.first == saved or not is_after_restart(station, report))
    and leaves_no_gap(plan, station, report, update)
    and plan.first + plan.count <= update.blocks
    and (plan.count == 0 or plan.first + plan.count - saved <= report.buffer)
    and (plan.ending is :done) == (saved == update.blocks)
}

// Its working memory is just what the record says that it could be, after following plans.
spec fn is_in_step(station: Station, report: Report, update: Manifest) -> Bool {
  last = station.last else return false
  held = report.saved + report.unsaved
  report.update == update.id
    and not is_after_restart(station, report)
    and held <= update.blocks
    and (report.followed == last.stamp.sequence or held <= last.plan.first)
    and was_sent(station, report.stamp.boot, update.id, report.saved)
    and was_sent(station, report.stamp.boot, update.id, held - 1)
}

// A plan that did nothing, or that always started again from the saved position, would be safe.
pub spec fn makes_progress(plan: Plan, station: Station, report: Report, update: Manifest) -> Bool {
  power = report.power
  saved = saved_position(report, update)
  when_full = power.capacity - power.costs.report
  keeps_its_blocks = plan.first == saved + report.unsaved
    or not is_in_step(station, report, update)
    or not planner.can_afford_save(max(power.charge, when_full), power, report.unsaved)

  // If blocks that it already holds are all that's in the way, sunshine will get them saved.
  is_never_stuck = planner.has_work(plan, saved)
    or plan.ending is :done
    or not planner.can_afford_a_block(power.charge, power, 0)
    or (plan.first > saved and planner.can_afford_save(when_full, power, plan.first - saved))

  planner.never_stalls(plan, power, saved)
    and planner.sleeps_enough(plan, power, saved)
    and planner.gains_by_resting(plan, power, saved)
    and keeps_its_blocks
    and is_never_stuck
}

// The plan on record has the burst and the sleep that the station's window and the download's
// earlier sleeps call for, and its own sleep has been added to those.
pub spec fn is_well_paced(before: Station, after: Station, report: Report) -> Bool {
  now = after.last else return false
  (plan, power, progress) = (now.plan, report.power, now.progress)
  window = after.history.window(power.costs, report.buffer)
  slept = if before.last is some(last) and last.update == now.update { last.slept } else { 0 }
  planner.uses_its_charge(plan, power, progress, window)
    and planner.waits_out_the_dark(plan, power, progress.saved, slept)
    and planner.wakes_in_time(plan, power, progress, window, slept)
    and now.slept == planner.sum_of_sleeps(plan, power, progress, window, slept)
}

// ## Answering

// For a count that goes up by a few for each report, and so can't be filled in practice.
pub fn one_more(count: Int) -> Int { count.checked_add(1) else panic("a count has reached 2^63") }

// Working memory only counts if it's from this boot, and holds blocks that the server sent. A
// station that never heard the last plan has none of its burst, whatever else it may hold there.
fn Station.trusts_working_memory(self, report: Report) -> Bool {
  last = @last else return false
  heard = if report.followed == last.stamp.sequence { last.plan.count } else { 0 }
  report.stamp.boot == last.stamp.boot
    and report.followed != 0
    and report.update == last.update
    and report.saved >= last.progress.saved
    and report.saved + report.unsaved <= last.plan.first + heard
}

fn Station.progress(self, report: Report, update: Manifest) -> Progress fails Refusal {
  total = update.blocks
  if report.update != update.id { return Progress { saved: 0, received: 0, total } }
  if report.saved > total { fail :past_end }
  fits = report.saved + report.unsaved <= total
  unsaved = if fits and @trusts_working_memory(report) { report.unsaved } else { 0 }
  received = report.saved + planner.worth_keeping(report.power, unsaved)
  Progress { saved: report.saved, received, total }
}

// Several restarts between two reports count as one failure, since only the first could lose any
// blocks. One that comes between downloads doesn't count.
fn Station.learn_from(edit self, report: Report, now: Moment) {
  last = @last else return
  newly_saved = if report.update == last.update {
    max(report.saved - last.progress.saved, 0)
  } else {
    0
  }

  @history.advance(newly_saved, now)
  if report.stamp.boot != last.stamp.boot and not last.progress.is_complete() {
    @history.add_failure(now)
  }
}

pub fn Station.answer(edit self, report: Report, update: Manifest, now: Moment) -> Plan {
  claim if succeeds { is_safe(result, old self, report, update) }
  claim if succeeds { makes_progress(result, old self, report, update) }
  claim if succeeds { is_well_paced(old self, self, report) }

  // No report gets a second plan, and a new one that fits the update always gets its first.
  claim if succeeds { is_new(old self, report) and not is_new(self, report) }
  claim if is_new(old self, report) and saved_position(report, update) <= update.blocks { succeeds }
  claim if succeeds { @last is some(last) and last.stamp == report.stamp }

  // A block only comes to be on record as sent by being in a burst.
  claim if succeeds {
    every boot: u32, id: UpdateId, block: Int {
      if was_sent(self, boot, id, block) and not was_sent(old self, boot, id, block) {
        boot == report.stamp.boot and id == update.id and 0 <= block - result.first < result.count
      }
    }
  }

  if @last is some(last) and not report.stamp.is_after(last.stamp) { fail Stale {} }
  progress = @progress(report, update)
  @learn_from(report, now)
  (download, slept_before) = match @last {
    some(last) if last.update == update.id => (last.download, last.slept)
    some(last) => (one_more(last.download), 0)
    none => (1, 0)
  }

  costs = report.power.costs
  window = @history.window(costs, report.buffer)
  plan = planner.plan(report.power, progress, window, slept_before)
  slept = plan.slept_after(report.power, progress, window, slept_before)
  @last = Exchange {
    stamp: report.stamp,
    update: update.id,
    download,
    progress,
    costs,
    plan,
    slept,
  }

  plan
}
