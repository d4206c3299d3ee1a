// The rules that the claims in stations.stet hold every answer to.
part of stations

// ## Which reports are new

// The record belongs to another key. One that has no key yet belongs to any.
pub spec fn is_swapped(station: Station, key: KeyId) -> Bool {
  station.key is not none and station.key != key
}

spec fn latest_under(station: Station, key: KeyId) -> Stamp? {
  if is_swapped(station, key) {
    station.retired.last_where(it => it.key == key)?.latest
  } else {
    station.last?.stamp
  }
}

pub spec fn is_new(station: Station, report: Report) -> Bool {
  latest = latest_under(station, report.key) else return true
  report.stamp.boot > latest.boot
    or (report.stamp.boot == latest.boot and report.stamp.sequence > latest.sequence)
}

// ## Which blocks count

// What a station has saved of some other update is no part of this one.
pub spec fn saved_position(report: Report, update: Manifest) -> Int {
  if report.update == update.id { report.saved } else { 0 }
}

// A restart lasts until the station has followed a plan, since the first one after it may be lost.
// A new board has no more in working memory than one that has restarted.
spec fn is_after_restart(station: Station, report: Report) -> Bool {
  last = station.last else return true
  is_swapped(station, report.key) or report.stamp.boot != last.stamp.boot or report.followed == 0
}

// Whether the record shows that this block went out to this board, in this boot.
pub spec fn was_sent(
  station: Station,
  key: KeyId,
  boot: u32,
  update: UpdateId,
  block: Int,
) -> Bool {
  last = station.last else return false
  not is_swapped(station, key)
    and last.stamp.boot == boot
    and last.update == update
    and last.progress.saved <= block
    and (block < last.plan.end() or last.plan.keeps(block))
}

// Whether the report says that this block is in working memory.
spec fn names(report: Report, block: Int) -> Bool {
  gap = report.saved + report.unsaved
  report.saved <= block < gap or has_bit(report.past_gap.bits, block - gap)
}

// Whether the record shows that this block went out in a plan that the station followed.
spec fn counts(station: Station, report: Report, block: Int) -> Bool {
  last = station.last else return false
  was_sent(station, report.key, report.stamp.boot, report.update, block)
    and (report.followed == last.stamp.sequence or not last.plan.sends(block))
}

spec fn names_only_what_counts(station: Station, report: Report) -> Bool {
  station.last?.update == report.update
    and not is_after_restart(station, report)
    and every block: Int {
      if names(report, block) { counts(station, report, block) }
    }
}

// Its working memory is just what the record says that it could be, after following plans.
spec fn is_in_step(station: Station, report: Report, update: Manifest) -> Bool {
  gap = report.saved + report.unsaved
  report.update == update.id
    and gap <= update.blocks
    and report.past_gap.ends_by(update.blocks - gap)
    and names_only_what_counts(station, report)
}

// ## Safe plans

// A plan skips no block, unless the station has saved it, or holds it and got it in this boot.
spec fn leaves_no_gap(plan: Plan, station: Station, report: Report, update: Manifest) -> Bool {
  saved = saved_position(report, update)
  held = if report.update == update.id { report.saved + report.unsaved } else { 0 }
  saved <= plan.first <= held and every block: Int {
    if saved <= block < plan.first or plan.keeps(block) {
      names(report, block) and was_sent(station, report.key, report.stamp.boot, update.id, block)
    }
  }
}

pub spec fn is_safe(plan: Plan, station: Station, report: Report, update: Manifest) -> Bool {
  saved = saved_position(report, update)
  starts_from_saved = plan.first == saved and plan.kept.is_empty()
  plan_rules.spares_reserve(plan, report.power, saved)
    and plan_rules.can_save_burst(plan, report.power, saved)
    and (starts_from_saved or not is_after_restart(station, report))
    and (starts_from_saved or is_in_step(station, report, update))
    and leaves_no_gap(plan, station, report, update)
    and plan.end() <= update.blocks
    and (every block: Int {
      if plan.sends(block) { block - saved < report.buffer }
    })
    and (plan.ending is not :save or plan_rules.has_work(plan, saved))
    and (plan.ending is :done) == (saved == update.blocks)
}

// ## Plans that get somewhere

// A block past a gap that counts is kept, and so isn't sent again, unless not even a full store
// would pay for closing the gap and saving it with the lower ones.
spec fn keeps_past_gap(plan: Plan, report: Report) -> Bool {
  power = report.power
  most = max(power.charge, power.capacity - power.costs.report)
  every offset in 0..64 {
    if has_bit(report.past_gap.bits, offset) {
      up_to_it = report.unsaved + report.past_gap.held_before(offset) + 1
      plan.keeps(report.saved + report.unsaved + offset)
        == plan_rules.can_close_gap(most, power, up_to_it)
    }
  }
}

// A plan that did nothing, or that always started again from the saved position, would be safe.
pub spec fn makes_progress(plan: Plan, station: Station, report: Report, update: Manifest) -> Bool {
  power = report.power
  saved = saved_position(report, update)
  when_full = power.capacity - power.costs.report
  keeps_its_blocks = plan.first == saved + report.unsaved
    or not is_in_step(station, report, update)
    or not plan_rules.can_afford_save(max(power.charge, when_full), power, report.unsaved)

  // If blocks that it already holds are all that's in the way, sunshine will get them saved, or
  // will pay for the first block of their gap.
  held = plan.first - saved + plan_rules.kept_past_gap(plan)
  is_never_stuck = plan_rules.has_work(plan, saved)
    or plan.ending is :done
    or not plan_rules.can_afford_a_block(power.charge, power, 0)
    or (plan.first > saved and plan_rules.can_afford_save(when_full, power, plan.first - saved))
    or (not plan.kept.is_empty() and plan_rules.can_close_gap(when_full, power, held))

  plan_rules.never_stalls(plan, power, saved)
    and plan_rules.sleeps_enough(plan, power, saved)
    and plan_rules.gains_by_resting(plan, power, saved)
    and plan_rules.tries_another_time_of_day(plan, power)
    and plan_rules.suits_a_small_store(plan, power, saved)
    and keeps_its_blocks
    and (keeps_past_gap(plan, report) or not is_in_step(station, report, update))
    and is_never_stuck
}

// The plan on record has the burst and the sleep that the station's window and the download's
// earlier sleeps call for, and its own sleep has been added to those. A new board has had no
// failures and no sleeps.
pub spec fn is_well_paced(before: Station, after: Station, report: Report) -> Bool {
  now = after.last else return false
  (plan, power, progress) = (now.plan, report.power, now.progress)
  is_same_board = not is_swapped(before, report.key)
  window = if is_same_board {
    after.history.window(power.costs, report.buffer)
  } else {
    report.buffer
  }

  slept = if is_same_board and before.last is some(last) and last.update == now.update {
    last.slept
  } else {
    0
  }

  plan_rules.uses_its_charge(plan, power, progress, window)
    and plan_rules.waits_out_the_dark(plan, power, progress.saved, slept)
    and plan_rules.wakes_in_time(plan, power, progress, window, slept)
    and now.slept == plan_rules.sum_of_sleeps(plan, power, progress, window, slept)
}
