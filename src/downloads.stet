// Where the energy of one station's download went. The server can't measure that, so it prices
// each plan at the costs that it was made for, once the next report shows how it turned out.
import server/store
import ./block_maps
import ./energy { Blocks, Costs, Microjoules }
import ./plans { Plan, Progress }

// A sum of microjoules. One report can already account for more than an Int holds.
pub type Total = i128 where it >= 0

// What a station did with a plan, as far as the server can tell.
pub type Attempt =
  | unheard
  | followed(gap: Size)  // Its next report has the first gap here, whatever the server then keeps.
  | assumed_whole        // No report shows how far it got, so it's taken to have paid for it all.

pub type Download {
  pub readonly progress: Progress,
  pub readonly restarts: Int = 0,
  pub readonly spent: Total = 0,
  pub readonly useful: Total = 0,     // on receiving and saving the blocks that are saved
  pub readonly wasted: Total = 0,     // on blocks that were lost, and saves that didn't take
  pub readonly unsaved: Total = 0,    // on the blocks in working memory, which may end up as either
  pub readonly reporting: Total = 0,  // on reports

  // The lowest saved block that it paid for, which older releases didn't note.
  paid_from: Blocks? = none,
}
  // Each microjoule is counted once.
  claim @spent - @useful - @wasted - @unsaved == @reporting

  // Blocks that are gone count as neither useful nor unsaved.
  claim if @progress.saved == 0 { @useful == 0 }
  claim if @paid_from is some(block) { block < @progress.saved }
  claim if @progress.received == @progress.saved and @progress.past_gap.is_empty() { @unsaved == 0 }

pub Download is store.Row

pub fn Download.new(progress: Progress) -> Download { Download { progress } }

pub inline fn Download.add_reports(edit self, count: u32, cost: Microjoules) {
  amount = i128(count) * cost
  @reporting += amount
  @spent += amount
}

pub inline fn Download.add_restarts(edit self, count: u32) { @restarts += count }

// The part of the energy for `whole` blocks that went to `part` of them, at their average price.
// That's amount * part / whole, worked out so that it can't overflow.
fn share(amount: Total, part: Int, whole: Int) -> Total {
  require 0 <= part <= whole <= energy.max_blocks
  claim never panics
  claim result <= amount
  claim if whole > 0 { result == amount * part / whole }

  if part == whole { return amount }
  (per_block, left_over) = (amount / whole, amount % whole)
  per_block * part + left_over * part / whole
}

// A plan is charged for its listening, unless it went unheard, and for one save at most.
pub spec fn is_charged_once(
  plan: Plan,
  costs: Costs,
  was_heard: Bool,
  was: Download,
  now: Download,
) -> Bool {
  listening = if was_heard { plan.count * costs.block } else { 0 }
  to_write = was.progress.held() + plan.count
  may_have_saved = now.progress.saved > was.progress.saved or (plan.ending is :save and was_heard)
  saving = if may_have_saved { costs.save + to_write * costs.save_per_block } else { 0 }
  listening <= (now.spent - now.reporting) - (was.spent - was.reporting) <= listening + saving
}

// A plan that was carried out is charged at least for its listening, and for a save of the blocks
// before `end`, if it had one.
pub spec fn pays_for_save(
  plan: Plan,
  costs: Costs,
  end: Int,
  was: Download,
  now: Download,
) -> Bool {
  written = min(end, plan.end()) - was.progress.saved
  plan.ending is not :save
    or written <= 0
    or (now.spent - now.reporting) - (was.spent - was.reporting)
      >= plan.count * costs.block + costs.save + written * costs.save_per_block
}

// Where that save ended, going by the saved position and the first gap in the next report, and not
// by what the server keeps. If the position has gone back, it's as far as was planned.
pub spec fn end_of_save(plan: Plan, was_saved: Int, saved: Int, gap: Int) -> Int {
  if saved > was_saved { return saved }
  if saved == was_saved { max(gap, plan.first) } else { plan.end() }
}

// Blocks that a station still has: `earlier` ones that it held before a plan, and the `latest` from
// that plan's burst.
data Tally { earlier: Size, latest: Size }

// As if it had lost none of those before `end`, from a burst of `listened`.
fn tally_before(before: Progress, listened: Blocks, end: Size) -> Tally {
  claim result.earlier <= before.held() and result.latest <= listened
  claim result.earlier + result.latest <= max(end - before.saved, 0)
  claim result.earlier + result.latest
    >= min(end, before.received + before.past_gap.gap_after(listened)) - before.saved

  reach = max(end - before.received, 0)
  past_gap = before.past_gap.count_before(reach)
  Tally {
    earlier: (end - before.saved).clamp(0, before.unsaved()) + past_gap,
    latest: min(reach - past_gap, listened),
  }
}

// Those that it has afterward, on both sides of any gap.
fn tally_kept(before: Progress, listened: Blocks, after: Progress) -> Tally {
  spec before_gap = tally_before(before, listened, after.received)
  claim before_gap.earlier <= result.earlier <= before.held()
  claim before_gap.latest <= result.latest <= listened
  claim if after.past_gap.is_empty() { result == before_gap }

  var kept = tally_before(before, listened, after.received)
  for offset in 0..block_maps.width {
    invariant before_gap.earlier
      <= kept.earlier
      <= tally_before(before, listened, after.received + offset).earlier
    invariant before_gap.latest
      <= kept.latest
      <= tally_before(before, listened, after.received + offset).latest

    if not after.past_gap.has(offset) { continue }
    without = tally_before(before, listened, after.received + offset)
    with_it = tally_before(before, listened, after.received + offset + 1)
    kept.earlier += with_it.earlier - without.earlier
    kept.latest += with_it.latest - without.latest
  }

  kept
}

// Blocks from before the latest burst go at their average price.
fn Download.price_of(self, earlier: Size) -> Total {
  require earlier <= @progress.held()
  claim result <= @unsaved
  claim result == if earlier == 0 { 0 } else { @unsaved * earlier / @progress.held() }

  if earlier == 0 { 0 } else { share(@unsaved, earlier, @progress.held()) }
}

// The lowest saved block that it paid for, if that's before `end`.
fn Download.paid_before(self, end: Blocks) -> Blocks? {
  lowest = if @paid_from is none and @useful > 0 { 0 } else { try @paid_from }
  if lowest < end { lowest } else { none }
}

// The useful energy of the blocks before `end`. It's spread evenly from the lowest that was paid
// for, up to the saved position.
fn Download.useful_before(self, end: Blocks) -> Total {
  claim never panics
  claim result <= @useful
  claim if end >= @progress.saved { result == @useful }
  claim if @paid_before(end) is none { result == 0 }

  lowest = @paid_before(end) else return 0
  share(@useful, min(end, @progress.saved) - lowest, @progress.saved - lowest)
}

// The lowest block before `end` that a station held before a plan, or got in a burst of `listened`.
fn lowest_before(before: Progress, listened: Blocks, end: Blocks) -> Blocks? {
  skipped = if before.unsaved() > 0 or listened > 0 { 0 } else { try before.past_gap.first() }
  if before.saved + skipped < end { before.saved + skipped } else { none }
}

// How many blocks a save that didn't take had to write. A station that has lost some of its saved
// blocks can't show how much of the burst arrived, so all of it counts.
inline fn unwritten(before: Progress, plan: Plan, attempt: Attempt, saved: Blocks) -> Blocks {
  if plan.ending is not :save { return 0 }
  planned = before.unsaved() + before.past_gap.gap_after(plan.count)
  match attempt {
    :unheard => 0
    :followed(gap) if saved >= before.saved => (gap - before.saved).clamp(before.unsaved(), planned)
    :followed(_) | :assumed_whole => planned
  }
}

// Counts the plan that was made at the current progress, and moves on to `after`.
pub inline fn Download.settle(
  edit self,
  plan: Plan,
  costs: Costs,
  attempt: Attempt,
  after: Progress,
) {
  claim @progress == after and @wasted >= old @wasted

  spec was = old @progress
  spec was_carried_out =
    attempt is not :unheard and (plan.first, plan.kept) == (was.received, was.past_gap)
  spec save_end = end_of_save(
    plan,
    was.saved,
    after.saved,
    if attempt is :followed(gap) { gap } else { plan.end() },
  )
  claim is_charged_once(plan, costs, attempt is not :unheard, old self, self)
  claim if was_carried_out { pays_for_save(plan, costs, save_end, old self, self) }
  claim @spent - old @spent <= 1 << 52
  claim @reporting == old @reporting and @restarts == old @restarts

  // Energy only becomes useful by a save, and only stops being useful if saved blocks are lost.
  claim if after.saved <= old @progress.saved { @useful <= old @useful }
  claim if after.saved >= old @progress.saved { @useful >= old @useful }

  // None is left once the lowest block that was paid for is lost.
  claim if after.saved <= (old @paid_from else 0) { @useful == 0 }

  before = @progress
  listened = if attempt is :unheard { 0 } else { plan.count }
  kept = tally_kept(before, listened, after)
  before_gap = tally_before(before, listened, after.received)
  savable = before_gap.earlier + before_gap.latest
  written = tally_before(before, listened, after.saved)
  newly_saved = written.earlier + written.latest

  // A save that took is priced by what it wrote, and one that didn't by what it had to write.
  not_saved = if newly_saved > 0 { 0 } else { unwritten(before, plan, attempt, after.saved) }

  (good_save, failed_save) = (costs.to_save(newly_saved), costs.to_save(not_saved))
  spec least = min(save_end, plan.end()) - was.saved
  prove if was_carried_out and plan.ending is :save { least <= newly_saved + not_saved }
  prove if 0 < least <= newly_saved + not_saved {
    good_save + failed_save >= costs.save + least * costs.save_per_block
  }

  for_earlier = @price_of(kept.earlier)
  for_kept = for_earlier + costs.to_receive(kept.latest)
  for_savable = @price_of(before_gap.earlier) + costs.to_receive(before_gap.latest)
  prove @unsaved * before_gap.earlier <= @unsaved * kept.earlier
  prove @price_of(before_gap.earlier) <= for_earlier
  prove for_savable <= for_kept
  for_saved = if newly_saved == 0 { 0 } else { share(for_savable, newly_saved, savable) }
  still_useful = @useful_before(after.saved)
  paid_from = @paid_before(after.saved) else lowest_before(before, listened, after.saved)

  @spent += costs.to_receive(listened) + good_save + failed_save
  @wasted += costs.to_receive(listened - kept.latest)
    + failed_save
    + (@unsaved - for_earlier)
    + (@useful - still_useful)
  @useful = still_useful + for_saved + good_save
  @unsaved = for_kept - for_saved
  @paid_from = paid_from
  @progress = after
}
