// The rules that planner.stet's claims hold every plan to. They do their own arithmetic, so that a
// slip in Costs can't hide in both a plan and its rule.
must not panic

import ./block_maps { BlockMap }
import ./energy { Power }
import ./plans { Plan, Progress, SumOfSleeps, Window, day, hour, max_burst }

// ## The reserve, and saving a burst

pub spec fn kept_past_gap(plan: Plan) -> Int { plan.kept.held_before(64) }

// The charge that's left after the plan's burst, and after saving up to the first gap if `saves`.
// A block that's lost only makes that save shorter.
spec fn charge_left(plan: Plan, power: Power, saved: Int, saves: Bool) -> Int {
  unsaved = plan.end() - saved
  save_cost = if saves { power.costs.save + unsaved * power.costs.save_per_block } else { 0 }
  power.charge - plan.count * power.costs.block - save_cost
}

// The same, after saving all that the station would hold, on both sides of any gap.
spec fn charge_left_saving_all(plan: Plan, power: Power, saved: Int) -> Int {
  costs = power.costs
  held = plan.first - saved + kept_past_gap(plan) + plan.count
  power.charge - plan.count * costs.block - costs.save - held * costs.save_per_block
}

// A station that's already below its reserve spends nothing.
pub spec fn spares_reserve(plan: Plan, power: Power, saved: Int) -> Bool {
  charge_left(plan, power, saved, plan.ending is :save) >= min(power.reserve, power.charge)
}

// The station can save its burst, even if it gets no more sun. Unless it's told to save at once, it
// can send its next report first.
pub spec fn can_save_burst(plan: Plan, power: Power, saved: Int) -> Bool {
  first_report = if plan.ending is :save { 0 } else { power.costs.report }
  plan.count == 0 or charge_left_saving_all(plan, power, saved) - first_report >= power.reserve
}

// ## The size of a burst

// The most that a burst may have, whatever the charge.
pub spec fn most_blocks(
  saved: Int,
  received: Int,
  past_gap: BlockMap,
  total: Int,
  window: Int,
) -> Int {
  min(past_gap.missing_before(min(min(saved + window, total) - received, 64)), max_burst)
}

// Every burst costs a report, so none stops while the station could pay for another block. Only one
// that's left unsaved holds anything back, which is the report that gets it saved.
pub spec fn uses_its_charge(plan: Plan, power: Power, progress: Progress, window: Window) -> Bool {
  costs = power.costs
  held_back = if plan.ending is :save { 0 } else { costs.report }
  left_over = charge_left_saving_all(plan, power, progress.saved) - power.reserve - held_back
  plan.count == 0
    or plan.count == most_blocks(progress.saved, plan.first, plan.kept, progress.total, window)
    or left_over < costs.block + costs.save_per_block
}

// The charge didn't shorten the burst, or the store was full.
pub spec fn has_full_burst(plan: Plan, power: Power, progress: Progress, window: Window) -> Bool {
  plan.count > 0
    and (plan.count == most_blocks(progress.saved, plan.first, plan.kept, progress.total, window)
      or power.charge + power.costs.report >= power.capacity)
}

// ## Having something to do

// It may be left to wait for enough to report again too, but not if its store was already full.
pub spec fn can_afford_a_block(charge: Int, power: Power, unsaved: Int) -> Bool {
  costs = power.costs
  left = charge - power.reserve - costs.block - costs.save - (unsaved + 1) * costs.save_per_block
  left >= costs.report or (left >= 0 and charge + costs.report >= power.capacity)
}

pub spec fn can_afford_save(charge: Int, power: Power, unsaved: Int) -> Bool {
  charge - power.reserve >= power.costs.save + unsaved * power.costs.save_per_block
}

// Whether this charge pays for the first missing block, and for a save of it and `held` others.
pub spec fn can_close_gap(charge: Int, power: Power, held: Int) -> Bool {
  can_afford_save(charge - power.costs.block, power, held + 1)
}

spec fn can_go_on(charge: Int, power: Power, plan: Plan, saved: Int) -> Bool {
  unsaved = plan.first - saved
  can_afford_a_block(charge, power, unsaved + kept_past_gap(plan))
    or (unsaved > 0 and can_afford_save(charge, power, unsaved))
}

// A save with nothing to write doesn't count.
pub spec fn has_work(plan: Plan, saved: Int) -> Bool {
  plan.count > 0 or (plan.ending is :save and plan.first > saved)
}

// A station that can afford a block gets one, unless it's done or it's time to save the ones that
// it has. One that can afford to save its blocks is never told just to sleep on them.
pub spec fn never_stalls(plan: Plan, power: Power, saved: Int) -> Bool {
  has_work(plan, saved) or plan.ending is :done or not can_go_on(power.charge, power, plan, saved)
}

// A store that's too small to close a gap and spare a report isn't left waiting for that report.
pub spec fn suits_a_small_store(plan: Plan, power: Power, saved: Int) -> Bool {
  held = plan.first - saved + kept_past_gap(plan)
  plan.kept.is_empty()
    or can_close_gap(power.capacity - 2 * power.costs.report, power, held)
    or not can_close_gap(power.charge, power, held)
    or (plan.ending is :save and has_work(plan, saved))
}

// ## Resting long enough

// Reports don't drain a station either. One with nothing to do sleeps, and a rest is only cut
// short if the station will be able to pay for its report from above the reserve.
pub spec fn sleeps_enough(plan: Plan, power: Power, saved: Int) -> Bool {
  on_waking = charge_left(plan, power, saved, plan.ending is :save) + power.harvest * plan.sleep
  (has_work(plan, saved) or plan.sleep > 0)
    and (plan.sleep >= hour or on_waking >= power.reserve + power.costs.report)
}

// Waiting gets a station somewhere. If it has nothing to do and there's any sun, then it wakes able
// to go on, or it keeps at least half of what it gathers, or it sleeps for a day or more.
pub spec fn gains_by_resting(plan: Plan, power: Power, saved: Int) -> Bool {
  gathered = power.harvest * plan.sleep
  next_charge = min(power.charge + gathered, power.capacity) - power.costs.report
  has_work(plan, saved)
    or power.harvest == 0
    or can_go_on(next_charge, power, plan, saved)
    or gathered >= 2 * power.costs.report
    or plan.sleep >= day
}

// In a dark spell, reports don't eat the day's sun. A station with nothing to do only reports again
// within 25 hours if the sun that it reported will let it go on by then, or has filled its store.
pub spec fn waits_out_the_dark(plan: Plan, power: Power, saved: Int, slept: SumOfSleeps) -> Bool {
  on_waking = power.charge + power.harvest * plan.sleep
  slept < day
    or has_work(plan, saved)
    or plan.ending is :done
    or plan.sleep == day + hour
    or can_go_on(on_waking - power.costs.report, power, plan, saved)
    or (power.harvest > 0 and on_waking >= power.capacity)
}

// ## Waking in time

// What a station needs to report, get a burst of `count`, save it along with the `held` that it has
// and report again, or else all that it can store.
pub spec fn charge_for_burst(power: Power, held: Int, count: Int) -> Int {
  costs = power.costs
  for_burst = count * costs.block + costs.save + (held + count) * costs.save_per_block
  min(power.reserve + 2 * costs.report + for_burst, power.capacity)
}

// That, for a full burst after the plan.
spec fn full_charge(plan: Plan, power: Power, progress: Progress, window: Window) -> Int {
  received = plan.end()
  past_gap = plan.kept.past(plan.kept.gap_after(plan.count))
  saved = if plan.ending is :save { received } else { progress.saved }
  count = max(1, most_blocks(saved, received, past_gap, progress.total, window))
  charge_for_burst(power, received - saved + past_gap.held_before(64), count)
}

// A rest only goes on past an hour until the sun has paid for two reports. In a dark spell, which
// is a day of sleep with no full burst, it may go on until the sun has paid for such a burst. Only
// then may it go on past a day.
pub spec fn wakes_in_time(
  plan: Plan,
  power: Power,
  progress: Progress,
  window: Window,
  slept: SumOfSleeps,
) -> Bool {
  gathered = power.harvest * (plan.sleep - 1)
  charge = charge_left(plan, power, progress.saved, plan.ending is :save) + gathered
  is_dark_spell = slept >= day and not has_full_burst(plan, power, progress, window)
  if plan.ending is :done { return plan.sleep == day }
  plan.sleep <= (if is_dark_spell { day + hour } else { day })
    and (plan.sleep <= hour
      or 0 < gathered < 2 * power.costs.report
      or (is_dark_spell
        and (power.harvest == 0 or charge < full_charge(plan, power, progress, window))))
}

// Whatever leaves a station short at one time of night may do so every night, so one that reports
// no sun isn't woken at the same time tomorrow.
pub spec fn tries_another_time_of_day(plan: Plan, power: Power) -> Bool {
  plan.ending is :done or power.harvest > 0 or plan.sleep != day
}

// The sleeps are added up afresh from each plan with a full burst, as far as a day.
pub spec fn sum_of_sleeps(
  plan: Plan,
  power: Power,
  progress: Progress,
  window: Window,
  slept: SumOfSleeps,
) -> Int {
  earlier = if has_full_burst(plan, power, progress, window) { 0 } else { slept }
  min(earlier + plan.sleep, day)
}
