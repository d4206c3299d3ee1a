// A station's progress through an update, and a plan for what it does next.
must not panic

import ./block_maps { BlockMap }
import ./energy { Blocks }

// A longer burst would overflow the queues on the way to a slow radio.
pub const max_burst = 32

// These are in seconds.
pub const hour = 3600
pub const day = 24 * hour

// No report says when the sun comes, so a station in a dark spell tries an hour later each day.
pub const longest_sleep = 25 * hour

// One sleep, in seconds.
pub type Sleep = Int where 0 <= it <= longest_sleep

// A download's sleeps from its last full burst on, in seconds. The count stops at a day, but the
// bound is part of the saved data's type, which can't be narrowed.
pub type SumOfSleeps = Int where 0 <= it <= longest_sleep

// The most blocks that a station should hold in working memory before it saves them.
pub type Window = Int where 1 <= it <= 0xffff

// The blocks before `saved` are in permanent memory. The rest of those before `received` are in
// working memory, and so are those in `past_gap`, which is counted from there.
pub data Progress {
  saved: Blocks,
  received: Blocks,
  total: Blocks,
  past_gap: BlockMap = BlockMap {},
} where saved <= received <= total and past_gap.ends_by(total - received)

// The blocks that a save would write, which stops at the first gap.
pub fn Progress.unsaved(self) -> Blocks { @received - @saved }

// All the blocks in working memory.
pub fn Progress.held(self) -> Blocks { @unsaved() + @past_gap.size() }

pub fn Progress.missing(self) -> Blocks {
  claim @past_gap.is_empty() or result > 0

  @total - @received - @past_gap.size()
}

pub fn Progress.is_complete(self) -> Bool { @saved == @total }

// Once the lowest `count` missing blocks have arrived.
pub fn Progress.after_burst(self, count: Blocks) -> Progress {
  proved require count <= @missing()
  claim result.saved == @saved and result.total == @total
  claim result.received == @received + @past_gap.gap_after(count)
  claim result.past_gap == @past_gap.past(@past_gap.gap_after(count))
  claim result.held() == @held() + count
  claim if count == 0 { result == self }

  gap = @past_gap.gap_after(count)
  Progress { ..self, received: @received + gap, past_gap: @past_gap.past(gap) }
}

// What follows the burst. After `rest`, the blocks stay in working memory.
pub type Ending = rest | save | done

// Of the blocks from `first` on, keep those in `kept` and receive the lowest `count` of the others.
// Then do what `ending` says, sleep, and report again.
pub data Plan {
  first: Blocks,
  count: Blocks,
  ending: Ending,
  sleep: Sleep,
  kept: BlockMap = BlockMap {},
}

// Where the first gap is, if the burst arrives whole.
pub fn Plan.end(self) -> Size { @first + @kept.gap_after(@count) }

// The burst's blocks, in order from 0. Each fills the first gap that those before it leave.
pub fn Plan.block(self, index: Blocks) -> Size {
  claim if index < @count { @sends(result) }
  claim @kept.missing_before(result - @first) == index

  @first + @kept.gap_after(index)
}

pub spec fn Plan.keeps(self, block: Int) -> Bool { has_bit(@kept.bits, block - @first) }

pub spec fn Plan.sends(self, block: Int) -> Bool { @first <= block < @end() and not @keeps(block) }
