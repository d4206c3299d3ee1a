// Decides what a station does next. A plan only spends charge that the station already has.
// Sunlight that's still to come decides how long it sleeps, and whether a save can wait.
must not panic

import ./block_maps { BlockMap }
import ./energy { Blocks, Microjoules, Power }

// A longer burst would overflow the queues on the way to a slow radio.
pub const max_burst = 32

// These are in seconds.
const hour = 3600
const day = 24 * hour

// No report says when the sun comes, so a station in a dark spell tries an hour later each day.
const longest_sleep = 25 * hour

// One sleep, in seconds.
pub type Sleep = Int where 0 <= it <= longest_sleep

// A download's sleeps from its last full burst on, in seconds. The count stops at a day, but the
// bound is part of the saved data's type, which can't be narrowed.
pub type SumOfSleeps = Int where 0 <= it <= longest_sleep

// The most blocks that a station should hold in working memory before it saves them.
pub type Window = Int where 1 <= it <= 0xffff

// The blocks before `saved` are in permanent memory. The rest of those before `received` are in
// working memory, and so are those in `past_gap`, which is counted from there.
pub data Progress {
  saved: Blocks,
  received: Blocks,
  total: Blocks,
  past_gap: BlockMap = BlockMap {},
} where saved <= received <= total and past_gap.ends_by(total - received)

// The blocks that a save would write, which stops at the first gap.
pub fn Progress.unsaved(self) -> Blocks { @received - @saved }

// All the blocks in working memory.
pub fn Progress.held(self) -> Blocks { @unsaved() + @past_gap.size() }

pub fn Progress.missing(self) -> Blocks {
  claim @past_gap.is_empty() or result > 0

  @total - @received - @past_gap.size()
}

pub fn Progress.is_complete(self) -> Bool { @saved == @total }

// Once the lowest `count` missing blocks have arrived.
pub fn Progress.after_burst(self, count: Blocks) -> Progress {
  proved require count <= @missing()
  claim result.saved == @saved and result.total == @total
  claim result.received == @received + @past_gap.gap_after(count)
  claim result.past_gap == @past_gap.past(@past_gap.gap_after(count))
  claim result.held() == @held() + count
  claim if count == 0 { result == self }

  gap = @past_gap.gap_after(count)
  Progress { ..self, received: @received + gap, past_gap: @past_gap.past(gap) }
}

// What follows the burst. After `rest`, the blocks stay in working memory.
pub type Ending = rest | save | done

// Of the blocks from `first` on, keep those in `kept` and receive the lowest `count` of the others.
// Then do what `ending` says, sleep, and report again.
pub data Plan {
  first: Blocks,
  count: Blocks,
  ending: Ending,
  sleep: Sleep,
  kept: BlockMap = BlockMap {},
}

// Where the first gap is, if the burst arrives whole.
pub fn Plan.end(self) -> Size { @first + @kept.gap_after(@count) }

// The burst's blocks, in order from 0. Each fills the first gap that those before it leave.
pub fn Plan.block(self, index: Blocks) -> Size {
  claim if index < @count { @sends(result) }
  claim @kept.missing_before(result - @first) == index

  @first + @kept.gap_after(index)
}

pub spec fn Plan.keeps(self, block: Int) -> Bool { has_bit(@kept.bits, block - @first) }

pub spec fn Plan.sends(self, block: Int) -> Bool { @first <= block < @end() and not @keeps(block) }

// ## The rules
// These do their own arithmetic, so that a slip in Costs can't hide in both a plan and its rule.

pub spec fn kept_past_gap(plan: Plan) -> Int { plan.kept.held_before(64) }

// The charge that's left after the plan's burst, and after saving up to the first gap if `saves`.
// A block that's lost only makes that save shorter.
spec fn charge_left(plan: Plan, power: Power, saved: Int, saves: Bool) -> Int {
  unsaved = plan.end() - saved
  save_cost = if saves { power.costs.save + unsaved * power.costs.save_per_block } else { 0 }
  power.charge - plan.count * power.costs.block - save_cost
}

// The same, after saving all that the station would hold, on both sides of any gap.
spec fn charge_left_saving_all(plan: Plan, power: Power, saved: Int) -> Int {
  costs = power.costs
  held = plan.first - saved + kept_past_gap(plan) + plan.count
  power.charge - plan.count * costs.block - costs.save - held * costs.save_per_block
}

// A station that's already below its reserve spends nothing.
pub spec fn spares_reserve(plan: Plan, power: Power, saved: Int) -> Bool {
  charge_left(plan, power, saved, plan.ending is :save) >= min(power.reserve, power.charge)
}

// The station can save its burst, even if it gets no more sun. Unless it's told to save at once, it
// can send its next report first.
pub spec fn can_save_burst(plan: Plan, power: Power, saved: Int) -> Bool {
  first_report = if plan.ending is :save { 0 } else { power.costs.report }
  plan.count == 0 or charge_left_saving_all(plan, power, saved) - first_report >= power.reserve
}

// The most that a burst may have, whatever the charge.
spec fn most_blocks(saved: Int, received: Int, past_gap: BlockMap, total: Int, window: Int) -> Int {
  min(past_gap.missing_before(min(min(saved + window, total) - received, 64)), max_burst)
}

// Every burst costs a report, so none stops while the station could pay for another block. Only one
// that's left unsaved holds anything back, which is the report that gets it saved.
pub spec fn uses_its_charge(plan: Plan, power: Power, progress: Progress, window: Window) -> Bool {
  costs = power.costs
  held_back = if plan.ending is :save { 0 } else { costs.report }
  left_over = charge_left_saving_all(plan, power, progress.saved) - power.reserve - held_back
  plan.count == 0
    or plan.count == most_blocks(progress.saved, plan.first, plan.kept, progress.total, window)
    or left_over < costs.block + costs.save_per_block
}

// It may be left to wait for enough to report again too, but not if its store was already full.
pub spec fn can_afford_a_block(charge: Int, power: Power, unsaved: Int) -> Bool {
  costs = power.costs
  left = charge - power.reserve - costs.block - costs.save - (unsaved + 1) * costs.save_per_block
  left >= costs.report or (left >= 0 and charge + costs.report >= power.capacity)
}

pub spec fn can_afford_save(charge: Int, power: Power, unsaved: Int) -> Bool {
  charge - power.reserve >= power.costs.save + unsaved * power.costs.save_per_block
}

// Whether this charge pays for the first missing block, and for a save of it and `held` others.
pub spec fn can_close_gap(charge: Int, power: Power, held: Int) -> Bool {
  can_afford_save(charge - power.costs.block, power, held + 1)
}

spec fn can_go_on(charge: Int, power: Power, plan: Plan, saved: Int) -> Bool {
  unsaved = plan.first - saved
  can_afford_a_block(charge, power, unsaved + kept_past_gap(plan))
    or (unsaved > 0 and can_afford_save(charge, power, unsaved))
}

// A save with nothing to write doesn't count.
pub spec fn has_work(plan: Plan, saved: Int) -> Bool {
  plan.count > 0 or (plan.ending is :save and plan.first > saved)
}

// A station that can afford a block gets one, unless it's done or it's time to save the ones that
// it has. One that can afford to save its blocks is never told just to sleep on them.
pub spec fn never_stalls(plan: Plan, power: Power, saved: Int) -> Bool {
  has_work(plan, saved) or plan.ending is :done or not can_go_on(power.charge, power, plan, saved)
}

// A store that's too small to close a gap and spare a report isn't left waiting for that report.
pub spec fn suits_a_small_store(plan: Plan, power: Power, saved: Int) -> Bool {
  held = plan.first - saved + kept_past_gap(plan)
  plan.kept.is_empty()
    or can_close_gap(power.capacity - 2 * power.costs.report, power, held)
    or not can_close_gap(power.charge, power, held)
    or (plan.ending is :save and has_work(plan, saved))
}

// Reports don't drain a station either. One with nothing to do sleeps, and a rest is only cut
// short if the station will be able to pay for its report from above the reserve.
pub spec fn sleeps_enough(plan: Plan, power: Power, saved: Int) -> Bool {
  on_waking = charge_left(plan, power, saved, plan.ending is :save) + power.harvest * plan.sleep
  (has_work(plan, saved) or plan.sleep > 0)
    and (plan.sleep >= hour or on_waking >= power.reserve + power.costs.report)
}

// The charge didn't shorten the burst, or the store was full.
pub spec fn has_full_burst(plan: Plan, power: Power, progress: Progress, window: Window) -> Bool {
  plan.count > 0
    and (plan.count == most_blocks(progress.saved, plan.first, plan.kept, progress.total, window)
      or power.charge + power.costs.report >= power.capacity)
}

// What a station needs to report, get a burst of `count`, save it along with the `held` that it has
// and report again, or else all that it can store.
spec fn charge_for_burst(power: Power, held: Int, count: Int) -> Int {
  costs = power.costs
  for_burst = count * costs.block + costs.save + (held + count) * costs.save_per_block
  min(power.reserve + 2 * costs.report + for_burst, power.capacity)
}

// That, for a full burst after the plan.
spec fn full_charge(plan: Plan, power: Power, progress: Progress, window: Window) -> Int {
  received = plan.end()
  past_gap = plan.kept.past(plan.kept.gap_after(plan.count))
  saved = if plan.ending is :save { received } else { progress.saved }
  count = max(1, most_blocks(saved, received, past_gap, progress.total, window))
  charge_for_burst(power, received - saved + past_gap.held_before(64), count)
}

// A rest only goes on past an hour until the sun has paid for two reports. In a dark spell, which
// is a day of sleep with no full burst, it may go on until the sun has paid for such a burst. Only
// then may it go on past a day.
pub spec fn wakes_in_time(
  plan: Plan,
  power: Power,
  progress: Progress,
  window: Window,
  slept: SumOfSleeps,
) -> Bool {
  gathered = power.harvest * (plan.sleep - 1)
  charge = charge_left(plan, power, progress.saved, plan.ending is :save) + gathered
  is_dark_spell = slept >= day and not has_full_burst(plan, power, progress, window)
  if plan.ending is :done { return plan.sleep == day }
  plan.sleep <= (if is_dark_spell { day + hour } else { day })
    and (plan.sleep <= hour
      or 0 < gathered < 2 * power.costs.report
      or (is_dark_spell
        and (power.harvest == 0 or charge < full_charge(plan, power, progress, window))))
}

// In a dark spell, reports don't eat the day's sun. A station with nothing to do only reports again
// within 25 hours if the sun that it reported will let it go on by then, or has filled its store.
pub spec fn waits_out_the_dark(plan: Plan, power: Power, saved: Int, slept: SumOfSleeps) -> Bool {
  on_waking = power.charge + power.harvest * plan.sleep
  slept < day
    or has_work(plan, saved)
    or plan.ending is :done
    or plan.sleep == day + hour
    or can_go_on(on_waking - power.costs.report, power, plan, saved)
    or (power.harvest > 0 and on_waking >= power.capacity)
}

// Whatever leaves a station short at one time of night may do so every night, so one that reports
// no sun isn't woken at the same time tomorrow.
pub spec fn tries_another_time_of_day(plan: Plan, power: Power) -> Bool {
  plan.ending is :done or power.harvest > 0 or plan.sleep != day
}

// The sleeps are added up afresh from each plan with a full burst, as far as a day.
pub spec fn sum_of_sleeps(
  plan: Plan,
  power: Power,
  progress: Progress,
  window: Window,
  slept: SumOfSleeps,
) -> Int {
  earlier = if has_full_burst(plan, power, progress, window) { 0 } else { slept }
  min(earlier + plan.sleep, day)
}

// Waiting gets a station somewhere. If it has nothing to do and there's any sun, then it wakes able
// to go on, or it keeps at least half of what it gathers, or it sleeps for a day or more.
pub spec fn gains_by_resting(plan: Plan, power: Power, saved: Int) -> Bool {
  gathered = power.harvest * plan.sleep
  next_charge = min(power.charge + gathered, power.capacity) - power.costs.report
  has_work(plan, saved)
    or power.harvest == 0
    or can_go_on(next_charge, power, plan, saved)
    or gathered >= 2 * power.costs.report
    or plan.sleep >= day
}

// ## Planning

// How many of the blocks in working memory a station should keep. Costs and the reserve can rise
// after a burst, until even a full store wouldn't pay for saving them all. No rest would end that,
// so it keeps those that it can save now.
pub fn worth_keeping(power: Power, unsaved: Blocks) -> Blocks {
  costs = power.costs
  spare = power.charge - power.reserve
  spare_when_full = power.capacity - costs.report - power.reserve
  if costs.to_save(unsaved) <= max(spare, spare_when_full) { return unsaved }
  if unsaved == 0 or spare < costs.to_save(1) { return unsaved }
  (spare - costs.save) / costs.save_per_block
}

// Blocks past a gap can't be saved until it's closed. If a full store wouldn't pay for the first
// missing block and a save of everything, no rest would get that sent, so the highest ones go.
pub fn worth_keeping_past_gap(power: Power, unsaved: Blocks, past_gap: BlockMap) -> BlockMap {
  spec when_full = max(power.charge, power.capacity - power.costs.report)
  claim every offset in 0..64 {
    has_bit(result.bits, offset)
      == (has_bit(past_gap.bits, offset)
        and can_close_gap(when_full, power, unsaved + past_gap.held_before(offset) + 1))
  }

  claim result.is_empty() or can_close_gap(when_full, power, unsaved + result.held_before(64))

  costs = power.costs
  most = max(power.charge, power.capacity - costs.report)
  spare = most - power.reserve - costs.block - costs.save - (unsaved + 1) * costs.save_per_block
  if spare < 0 { return BlockMap {} }
  if past_gap.size() * costs.save_per_block <= spare { return past_gap }
  past_gap.lowest(spare / costs.save_per_block)
}

// The next burst's size, if there were no shortage of energy. It only reaches as far as a map does,
// so that the station can report whatever arrives.
fn Progress.room(self, window: Window) -> Blocks {
  claim result == max(0, most_blocks(@saved, @received, @past_gap, @total, window))
  claim result <= @missing()
  claim (result == 0) == (@unsaved() >= window or @received == @total)

  reach = min(min(window - @unsaved(), @total - @received), block_maps.width)
  max(0, min(reach - @past_gap.count_before(reach), max_burst))
}

// A station waits for a burst until it could report again too, unless its store is too small. With
// no gap it can make room by saving what it holds, but blocks past a gap can't be saved yet.
fn spares_a_report(power: Power, progress: Progress) -> Bool {
  costs = power.costs
  to_save = if progress.past_gap.is_empty() { 1 } else { progress.held() + 1 }
  power.capacity - power.reserve >= 2 * costs.report + costs.to_receive(1) + costs.to_save(to_save)
}

// The charge that it holds back for that report.
fn spare_report(power: Power, progress: Progress) -> Microjoules {
  if spares_a_report(power, progress) { power.costs.report } else { 0 }
}

// The charge that a station has to report to be given `count` more blocks, or with none, a save.
fn charge_needed(power: Power, progress: Progress, count: Blocks) -> Int {
  proved require count <= progress.missing()

  costs = power.costs
  if count == 0 { return power.reserve + costs.to_save(progress.unsaved()) }
  for_burst = costs.to_receive(count) + costs.to_save(progress.held() + count)
  power.reserve + for_burst + spare_report(power, progress)
}

// The most blocks that a station can receive and save, and still have `next_report` left for that.
fn burst_size(
  power: Power,
  progress: Progress,
  window: Window,
  next_report: Microjoules,
) -> Blocks {
  spec left = power.charge
    - power.reserve
    - next_report
    - result * power.costs.block
    - power.costs.save
    - (progress.held() + result) * power.costs.save_per_block
  claim result <= progress.room(window) and (result == 0 or left >= 0)
  claim result == progress.room(window) or left < power.costs.block + power.costs.save_per_block

  costs = power.costs
  set_aside = power.reserve + next_report + costs.save + progress.held() * costs.save_per_block
  if power.charge < set_aside { return 0 }
  min((power.charge - set_aside) / (costs.block + costs.save_per_block), progress.room(window))
}

// Whether the station had all the charge that it could use, or could hold.
fn is_full_burst(power: Power, progress: Progress, window: Window, count: Blocks) -> Bool {
  is_store_full = power.charge + power.costs.report >= power.capacity
  count > 0 and (count == progress.room(window) or is_store_full)
}

// A station reports every hour, in case the weather has changed. In weak sun that would use up all
// that it gathers, so it waits until it can keep half.
fn longest_usual_rest(power: Power) -> Sleep {
  if power.harvest == 0 { return hour }
  (2 * power.costs.report).ceil_div(power.harvest).clamp(hour, day)
}

// In a dark spell it only reports every 25 hours, unless its store would fill sooner. That's still
// no sooner than usual.
fn longest_dark_rest(power: Power, charge: Int) -> Sleep {
  require charge >= 0

  if power.harvest == 0 { return longest_sleep }
  to_gather = max(power.capacity - charge, 2 * power.costs.report)
  to_gather.ceil_div(power.harvest).clamp(hour, longest_sleep)
}

// How long a station with this charge has to sleep before it can afford a report and a full burst,
// or else its store is full. Returns none if that will never be, or if it would be no use.
fn time_to_recharge(power: Power, charge: Int, progress: Progress, window: Window) -> Size? {
  require charge >= 0
  claim if result is some(seconds) {
    on_waking = min(charge + power.harvest * seconds, power.capacity) - power.costs.report
    on_waking >= power.reserve
      and (progress.is_complete()
        or can_afford_a_block(on_waking, power, progress.held())
        or (progress.unsaved() > 0 and can_afford_save(on_waking, power, progress.unsaved())))
  }

  spec full = charge_for_burst(power, progress.held(), max(1, progress.room(window)))
  claim if result is some(seconds) {
    seconds == 0 or charge + power.harvest * (seconds - 1) < full
  }

  claim if result is none { power.harvest == 0 or full == power.capacity }

  room = progress.room(window)
  if power.costs.report + charge_needed(power, progress, min(room, 1)) > power.capacity {
    return none
  }

  // The smallest stores are left to fill, since a report takes most of what they hold.
  for_full_burst = power.costs.report + charge_needed(power, progress, room)
  goal = if spares_a_report(power, progress) {
    min(for_full_burst, power.capacity)
  } else {
    power.capacity
  }

  if charge >= goal { return 0 }
  if power.harvest == 0 { return none }
  (goal - charge).ceil_div(power.harvest)
}

// Each save has a cost of its own, so it waits for more blocks, if those will come soon. Returns
// the time until they do, or none if a burst of `count` has to be saved at once.
fn rest_unsaved(power: Power, progress: Progress, window: Window, count: Blocks) -> Sleep? {
  proved require count <= progress.missing()
  require power.costs.to_receive(count) <= power.charge

  after_burst = progress.after_burst(count)
  if not spares_a_report(power, progress) or after_burst.room(window) == 0 { return none }
  charge = power.charge - power.costs.to_receive(count)
  seconds = try time_to_recharge(power, charge, after_burst, window)
  if seconds <= hour { seconds } else { none }
}

// `slept` is what `Plan.slept_after` gave for the download's last plan.
pub fn plan(power: Power, progress: Progress, window: Window, slept: SumOfSleeps = 0) -> Plan {
  claim spares_reserve(result, power, progress.saved)
  claim can_save_burst(result, power, progress.saved)

  // The burst begins at the first gap, and stays inside the update, the window and a map's reach.
  claim result.first == progress.received and result.kept == progress.past_gap
  claim result.end() <= progress.total
  claim every block: Int {
    if result.sends(block) {
      block - progress.saved < window and block - result.first <= 63
    }
  }

  claim result.count <= max_burst
  claim if result.ending is :save { has_work(result, progress.saved) }
  claim (result.ending is :done) == (progress.saved == progress.total)

  claim uses_its_charge(result, power, progress, window)
  claim never_stalls(result, power, progress.saved)
  claim suits_a_small_store(result, power, progress.saved)
  claim sleeps_enough(result, power, progress.saved)
  claim gains_by_resting(result, power, progress.saved)
  claim waits_out_the_dark(result, power, progress.saved, slept)
  claim tries_another_time_of_day(result, power)
  claim wakes_in_time(result, power, progress, window, slept)

  // The last blocks of a window, or of the update, are saved at once.
  spec end = result.end()
  claim if result.count > 0 and (end == progress.total or end - progress.saved >= window) {
    result.ending is :save
  }

  (first, kept) = (progress.received, progress.past_gap)
  if progress.is_complete() {
    return Plan { first, count: 0, ending: :done, sleep: day, kept }
  }

  sparing = burst_size(power, progress, window, spare_report(power, progress))
  if sparing > 0 and rest_unsaved(power, progress, window, sparing) is some(sleep) {
    return Plan { first, count: sparing, ending: :rest, sleep, kept }
  }

  // No report comes between this burst and its save, so it keeps nothing for one.
  count = if sparing > 0 { burst_size(power, progress, window, 0) } else { 0 }
  after_burst = progress.after_burst(count)
  charge = power.charge - power.costs.to_receive(count)

  // It saves even with no burst. The sun that was expected didn't come, and more reports would use
  // up the save's charge.
  save_cost = power.costs.to_save(after_burst.unsaved())
  saves = after_burst.unsaved() > 0 and charge - save_cost >= power.reserve
  prove if count > 0 { saves }
  (left, after) = if saves {
    (charge - save_cost, Progress { ..after_burst, saved: after_burst.received })
  } else {
    (charge, after_burst)
  }

  is_dark_spell = slept >= day and not is_full_burst(power, progress, window, count)
  longest = if is_dark_spell { longest_dark_rest(power, left) } else { longest_usual_rest(power) }
  sleep = min(time_to_recharge(power, left, after, window) else longest, longest)
  Plan { first, count, ending: if saves { :save } else { :rest }, sleep, kept }
}

// How long a station has been told to sleep since its last full burst, once it has had this plan.
// More than a day makes no difference.
pub fn Plan.slept_after(
  self,
  power: Power,
  progress: Progress,
  window: Window,
  slept: SumOfSleeps,
) -> SumOfSleeps {
  if is_full_burst(power, progress, window, @count) { @sleep } else { min(slept + @sleep, day) }
}
