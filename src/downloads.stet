// Where the energy of one station's download went. bills.stet prices each plan, and this splits
// that between useful, wasted and unsaved, by what became of the blocks.
import server/store
import ./bills { Attempt, Bill }
import ./download_rules { end_of_save, is_charged_once, pays_for_save }
import ./energy { Blocks, Costs, Microjoules }
import ./plans { Plan, Progress }
import ./survivors { Survivors, Tally }

// A sum of microjoules. One report can already account for more than an Int holds.
pub type Total = i128 where it >= 0

pub type Download {
  pub readonly progress: Progress,
  pub readonly restarts: Int = 0,
  pub readonly spent: Total = 0,
  pub readonly useful: Total = 0,     // on receiving and saving the blocks that are saved
  pub readonly wasted: Total = 0,     // on blocks that were lost, and saves that didn't take
  pub readonly unsaved: Total = 0,    // on the blocks in working memory, which may end up as either
  pub readonly reporting: Total = 0,  // on reports

  // The lowest saved block that it paid for. Older releases didn't note it, so use `lowest_paid`.
  paid_from: Blocks? = none,
}
  // Each microjoule is counted once.
  claim @spent - @useful - @wasted - @unsaved == @reporting

  // Blocks that are gone count as neither useful nor unsaved.
  claim if @progress.saved == 0 { @useful == 0 }
  claim if @paid_from is some(block) { block < @progress.saved }
  claim if @progress.received == @progress.saved and @progress.past_gap.is_empty() { @unsaved == 0 }

pub Download is store.Row

pub fn Download.new(progress: Progress) -> Download { Download { progress } }

pub inline fn Download.add_reports(edit self, count: u32, cost: Microjoules) {
  amount = i128(count) * cost
  @reporting += amount
  @spent += amount
}

pub inline fn Download.add_restarts(edit self, count: u32) { @restarts += count }

// ## What blocks are worth

// The part of the energy for `whole` blocks that went to `part` of them, at their average price.
// That's amount * part / whole, worked out so that it can't overflow.
fn share(amount: Total, part: Int, whole: Int) -> Total {
  require 0 <= part <= whole <= energy.max_blocks
  claim never panics
  claim result <= amount
  claim if whole > 0 { result == amount * part / whole }

  if part == whole { return amount }
  (per_block, left_over) = (amount / whole, amount % whole)
  per_block * part + left_over * part / whole
}

// Blocks from before the latest burst go at their average price.
fn Download.price_of(self, earlier: Size) -> Total {
  require earlier <= @progress.held()
  claim result <= @unsaved
  claim result == if earlier == 0 { 0 } else { @unsaved * earlier / @progress.held() }

  if earlier == 0 { 0 } else { share(@unsaved, earlier, @progress.held()) }
}

// The latest go at their own.
inline fn Download.worth_of(self, blocks: Tally, costs: Costs) -> Total {
  @price_of(blocks.earlier) + costs.to_receive(blocks.latest)
}

// Settling notes `paid_from` as soon as any energy is useful. So useful energy without it can only
// be an older release's, and otherwise an empty one means that no saved block was paid for.
fn Download.predates_paid_from(self) -> Bool { @paid_from is none and @useful > 0 }

// The lowest saved block that it paid for, if that's before `end`. An older release's download is
// taken to have paid from the start.
fn Download.lowest_paid(self, end: Blocks) -> Blocks? {
  lowest = if @predates_paid_from() { 0 } else { try @paid_from }
  if lowest < end { lowest } else { none }
}

// The useful energy of the blocks before `end`. It's spread evenly from the lowest that was paid
// for, up to the saved position.
fn Download.useful_before(self, end: Blocks) -> Total {
  claim never panics
  claim result <= @useful
  claim if end >= @progress.saved { result == @useful }
  claim if @lowest_paid(end) is none { result == 0 }

  lowest = @lowest_paid(end) else return 0
  share(@useful, min(end, @progress.saved) - lowest, @progress.saved - lowest)
}

// ## Settling a plan

// The part of a download's energy that went into plans, by what became of it.
data Split { useful: Total, wasted: Total, unsaved: Total }

// How it stands once this bill is added, and the saved position is `saved`.
inline fn Download.split(
  self,
  bill: Bill,
  costs: Costs,
  blocks: Survivors,
  saved: Blocks,
) -> Split {
  proved require blocks.up_to_gap.earlier <= blocks.all.earlier <= @progress.held()
  proved require blocks.up_to_gap.latest <= blocks.all.latest <= energy.max_blocks
  proved require blocks.saved.size() <= blocks.up_to_gap.size() <= energy.max_blocks
  proved require costs.to_receive(blocks.all.latest) <= bill.listening

  for_all = @worth_of(blocks.all, costs)
  for_up_to_gap = @worth_of(blocks.up_to_gap, costs)
  prove @unsaved * blocks.up_to_gap.earlier <= @unsaved * blocks.all.earlier
  prove @price_of(blocks.up_to_gap.earlier) <= @price_of(blocks.all.earlier)
  prove for_up_to_gap <= for_all

  // Those that were saved go at the average of all before the gap.
  wrote = blocks.saved.size()
  for_saved = if wrote == 0 { 0 } else { share(for_up_to_gap, wrote, blocks.up_to_gap.size()) }
  prove 0 <= for_saved <= for_all <= @unsaved + bill.listening

  // Blocks may have been lost on the way or from working memory, or after they were saved.
  lost_unsaved = @unsaved + bill.listening - for_all
  still_useful = @useful_before(saved)
  Split {
    useful: still_useful + for_saved + bill.good_save,
    wasted: @wasted + lost_unsaved + (@useful - still_useful) + bill.failed_save,
    unsaved: for_all - for_saved,
  }
}

// Counts the plan that was made at the current progress, and moves on to `after`.
pub inline fn Download.settle(
  edit self,
  plan: Plan,
  costs: Costs,
  attempt: Attempt,
  after: Progress,
) {
  claim @progress == after and @wasted >= old @wasted

  spec was = old @progress
  spec was_carried_out =
    attempt is not :unheard and (plan.first, plan.kept) == (was.received, was.past_gap)
  spec save_end = end_of_save(
    plan,
    was.saved,
    after.saved,
    if attempt is :followed(gap) { gap } else { plan.end() },
  )
  claim is_charged_once(plan, costs, attempt is not :unheard, old self, self)
  claim if was_carried_out { pays_for_save(plan, costs, save_end, old self, self) }
  claim if was_carried_out and save_end >= plan.end() {
    every end: Int { pays_for_save(plan, costs, end, old self, self) }
  }

  claim @spent - old @spent <= 1 << 52
  claim @reporting == old @reporting and @restarts == old @restarts

  // Energy only becomes useful by a save, and only stops being useful if saved blocks are lost.
  claim if after.saved <= old @progress.saved { @useful <= old @useful }
  claim if after.saved >= old @progress.saved { @useful >= old @useful }

  // Useful energy has its lowest block on record, and none is left once that's lost.
  claim not @predates_paid_from()
  claim if after.saved <= (old @paid_from else 0) { @useful == 0 }

  before = @progress
  listened = attempt.listened(plan)
  blocks = survivors.of(before, listened, after)
  bill = bills.of(plan, costs, attempt, before, after.saved, wrote: blocks.saved.size())
  spec least = min(save_end, plan.end()) - was.saved
  prove if was_carried_out and plan.ending is :save and least > 0 {
    bill.good_save + bill.failed_save >= costs.save + least * costs.save_per_block
  }

  Split { useful, wasted, unsaved } = @split(bill, costs, blocks, after.saved)
  paid_from = @lowest_paid(after.saved) else survivors.lowest_before(before, listened, after.saved)

  @spent += bill.total()
  (@useful, @wasted, @unsaved) = (useful, wasted, unsaved)
  @paid_from = paid_from
  @progress = after
}
