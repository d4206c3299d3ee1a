// Decides what a station does next. A plan only spends charge that the station already has.
// Sunlight that's still to come decides how long it sleeps, and whether a save can wait.
must not panic

import ./block_maps { BlockMap }
import ./energy { Blocks, Microjoules, Power }
import ./plan_rules {
  can_afford_a_block, can_afford_save, can_close_gap, can_save_burst, charge_for_burst,
  gains_by_resting, has_work, most_blocks, never_stalls, sleeps_enough, spares_reserve,
  suits_a_small_store, tries_another_time_of_day, uses_its_charge, waits_out_the_dark,
  wakes_in_time,
}
import ./plans { Plan, Progress, Sleep, SumOfSleeps, Window, day, hour, longest_sleep, max_burst }

// ## Which blocks to keep

// How many of the blocks in working memory a station should keep. Costs and the reserve can rise
// after a burst, until even a full store wouldn't pay for saving them all. No rest would end that,
// so it keeps those that it can save now.
pub fn worth_keeping(power: Power, unsaved: Blocks) -> Blocks {
  costs = power.costs
  spare = power.charge - power.reserve
  spare_when_full = power.capacity - costs.report - power.reserve
  if costs.to_save(unsaved) <= max(spare, spare_when_full) { return unsaved }
  if unsaved == 0 or spare < costs.to_save(1) { return unsaved }
  (spare - costs.save) / costs.save_per_block
}

// Blocks past a gap can't be saved until it's closed. If a full store wouldn't pay for the first
// missing block and a save of everything, no rest would get that sent, so the highest ones go.
pub fn worth_keeping_past_gap(power: Power, unsaved: Blocks, past_gap: BlockMap) -> BlockMap {
  spec when_full = max(power.charge, power.capacity - power.costs.report)
  claim every offset in 0..64 {
    has_bit(result.bits, offset)
      == (has_bit(past_gap.bits, offset)
        and can_close_gap(when_full, power, unsaved + past_gap.held_before(offset) + 1))
  }

  claim result.is_empty() or can_close_gap(when_full, power, unsaved + result.held_before(64))

  costs = power.costs
  most = max(power.charge, power.capacity - costs.report)
  spare = most - power.reserve - costs.block - costs.save - (unsaved + 1) * costs.save_per_block
  if spare < 0 { return BlockMap {} }
  if past_gap.size() * costs.save_per_block <= spare { return past_gap }
  past_gap.lowest(spare / costs.save_per_block)
}

// ## Bursts

// The next burst's size, if there were no shortage of energy. It only reaches as far as a map does,
// so that the station can report whatever arrives.
fn room_for_burst(progress: Progress, window: Window) -> Blocks {
  claim result == max(
    0,
    most_blocks(progress.saved, progress.received, progress.past_gap, progress.total, window),
  )
  claim result <= progress.missing()
  claim (result == 0) == (progress.unsaved() >= window or progress.received == progress.total)

  reach =
    min(min(window - progress.unsaved(), progress.total - progress.received), block_maps.width)
  max(0, min(reach - progress.past_gap.count_before(reach), max_burst))
}

// A station waits for a burst until it could report again too, unless its store is too small. With
// no gap it can make room by saving what it holds, but blocks past a gap can't be saved yet.
fn spares_a_report(power: Power, progress: Progress) -> Bool {
  costs = power.costs
  to_save = if progress.past_gap.is_empty() { 1 } else { progress.held() + 1 }
  power.capacity - power.reserve >= 2 * costs.report + costs.to_receive(1) + costs.to_save(to_save)
}

// The charge that it holds back for that report.
fn spare_report(power: Power, progress: Progress) -> Microjoules {
  if spares_a_report(power, progress) { power.costs.report } else { 0 }
}

// The charge that a station has to report to be given `count` more blocks, or with none, a save.
fn charge_needed(power: Power, progress: Progress, count: Blocks) -> Int {
  proved require count <= progress.missing()

  costs = power.costs
  if count == 0 { return power.reserve + costs.to_save(progress.unsaved()) }
  for_burst = costs.to_receive(count) + costs.to_save(progress.held() + count)
  power.reserve + for_burst + spare_report(power, progress)
}

// The most blocks that a station can receive and save, and still have `next_report` left for that.
fn burst_size(
  power: Power,
  progress: Progress,
  window: Window,
  next_report: Microjoules,
) -> Blocks {
  spec left = power.charge
    - power.reserve
    - next_report
    - result * power.costs.block
    - power.costs.save
    - (progress.held() + result) * power.costs.save_per_block
  claim result <= room_for_burst(progress, window) and (result == 0 or left >= 0)
  claim result == room_for_burst(progress, window)
    or left < power.costs.block + power.costs.save_per_block

  costs = power.costs
  set_aside = power.reserve + next_report + costs.save + progress.held() * costs.save_per_block
  if power.charge < set_aside { return 0 }
  min(
    (power.charge - set_aside) / (costs.block + costs.save_per_block),
    room_for_burst(progress, window),
  )
}

// Whether the station had all the charge that it could use, or could hold.
fn is_full_burst(power: Power, progress: Progress, window: Window, count: Blocks) -> Bool {
  is_store_full = power.charge + power.costs.report >= power.capacity
  count > 0 and (count == room_for_burst(progress, window) or is_store_full)
}

// ## Rests

// A station reports every hour, in case the weather has changed. In weak sun that would use up all
// that it gathers, so it waits until it can keep half.
fn longest_usual_rest(power: Power) -> Sleep {
  if power.harvest == 0 { return hour }
  (2 * power.costs.report).ceil_div(power.harvest).clamp(hour, day)
}

// In a dark spell it only reports every 25 hours, unless its store would fill sooner. That's still
// no sooner than usual.
fn longest_dark_rest(power: Power, charge: Int) -> Sleep {
  require charge >= 0

  if power.harvest == 0 { return longest_sleep }
  to_gather = max(power.capacity - charge, 2 * power.costs.report)
  to_gather.ceil_div(power.harvest).clamp(hour, longest_sleep)
}

// How long a station with this charge has to sleep before it can afford a report and a full burst,
// or else its store is full. Returns none if that will never be, or if it would be no use.
fn time_to_recharge(power: Power, charge: Int, progress: Progress, window: Window) -> Size? {
  require charge >= 0
  claim if result is some(seconds) {
    on_waking = min(charge + power.harvest * seconds, power.capacity) - power.costs.report
    on_waking >= power.reserve
      and (progress.is_complete()
        or can_afford_a_block(on_waking, power, progress.held())
        or (progress.unsaved() > 0 and can_afford_save(on_waking, power, progress.unsaved())))
  }

  spec full = charge_for_burst(power, progress.held(), max(1, room_for_burst(progress, window)))
  claim if result is some(seconds) {
    seconds == 0 or charge + power.harvest * (seconds - 1) < full
  }

  claim if result is none { power.harvest == 0 or full == power.capacity }

  room = room_for_burst(progress, window)
  if power.costs.report + charge_needed(power, progress, min(room, 1)) > power.capacity {
    return none
  }

  // The smallest stores are left to fill, since a report takes most of what they hold.
  for_full_burst = power.costs.report + charge_needed(power, progress, room)
  goal = if spares_a_report(power, progress) {
    min(for_full_burst, power.capacity)
  } else {
    power.capacity
  }

  if charge >= goal { return 0 }
  if power.harvest == 0 { return none }
  (goal - charge).ceil_div(power.harvest)
}

// Each save has a cost of its own, so it waits for more blocks, if those will come soon. Returns
// the time until they do, or none if a burst of `count` has to be saved at once.
fn rest_unsaved(power: Power, progress: Progress, window: Window, count: Blocks) -> Sleep? {
  proved require count <= progress.missing()
  require power.costs.to_receive(count) <= power.charge

  after_burst = progress.after_burst(count)
  if not spares_a_report(power, progress) or room_for_burst(after_burst, window) == 0 {
    return none
  }

  charge = power.charge - power.costs.to_receive(count)
  seconds = try time_to_recharge(power, charge, after_burst, window)
  if seconds <= hour { seconds } else { none }
}

// ## The plan

// `slept` is what `slept_after` gave for the download's last plan.
pub fn plan(power: Power, progress: Progress, window: Window, slept: SumOfSleeps = 0) -> Plan {
  claim spares_reserve(result, power, progress.saved)
  claim can_save_burst(result, power, progress.saved)

  // The burst begins at the first gap, and stays inside the update, the window and a map's reach.
  claim result.first == progress.received and result.kept == progress.past_gap
  claim result.end() <= progress.total
  claim every block: Int {
    if result.sends(block) {
      block - progress.saved < window and block - result.first <= 63
    }
  }

  claim result.count <= max_burst
  claim if result.ending is :save { has_work(result, progress.saved) }
  claim (result.ending is :done) == (progress.saved == progress.total)

  claim uses_its_charge(result, power, progress, window)
  claim never_stalls(result, power, progress.saved)
  claim suits_a_small_store(result, power, progress.saved)
  claim sleeps_enough(result, power, progress.saved)
  claim gains_by_resting(result, power, progress.saved)
  claim waits_out_the_dark(result, power, progress.saved, slept)
  claim tries_another_time_of_day(result, power)
  claim wakes_in_time(result, power, progress, window, slept)

  // The last blocks of a window, or of the update, are saved at once.
  spec end = result.end()
  claim if result.count > 0 and (end == progress.total or end - progress.saved >= window) {
    result.ending is :save
  }

  (first, kept) = (progress.received, progress.past_gap)
  if progress.is_complete() {
    return Plan { first, count: 0, ending: :done, sleep: day, kept }
  }

  sparing = burst_size(power, progress, window, spare_report(power, progress))
  if sparing > 0 and rest_unsaved(power, progress, window, sparing) is some(sleep) {
    return Plan { first, count: sparing, ending: :rest, sleep, kept }
  }

  // No report comes between this burst and its save, so it keeps nothing for one.
  count = if sparing > 0 { burst_size(power, progress, window, 0) } else { 0 }
  after_burst = progress.after_burst(count)
  charge = power.charge - power.costs.to_receive(count)

  // It saves even with no burst. The sun that was expected didn't come, and more reports would use
  // up the save's charge.
  save_cost = power.costs.to_save(after_burst.unsaved())
  saves = after_burst.unsaved() > 0 and charge - save_cost >= power.reserve
  prove if count > 0 { saves }
  (left, after) = if saves {
    (charge - save_cost, Progress { ..after_burst, saved: after_burst.received })
  } else {
    (charge, after_burst)
  }

  is_dark_spell = slept >= day and not is_full_burst(power, progress, window, count)
  longest = if is_dark_spell { longest_dark_rest(power, left) } else { longest_usual_rest(power) }
  sleep = min(time_to_recharge(power, left, after, window) else longest, longest)
  Plan { first, count, ending: if saves { :save } else { :rest }, sleep, kept }
}

// How long a station has been told to sleep since its last full burst, once it has had this plan.
// More than a day makes no difference.
pub fn slept_after(
  given: Plan,
  power: Power,
  progress: Progress,
  window: Window,
  slept: SumOfSleeps,
) -> SumOfSleeps {
  if is_full_burst(power, progress, window, given.count) {
    given.sleep
  } else {
    min(slept + given.sleep, day)
  }
}
