// Which blocks a station still has after a plan, of those that it held before it or listened for.
import ./block_maps
import ./energy { Blocks }
import ./plans { Progress }

// The `earlier` blocks were held before the plan, and the `latest` are from its burst.
pub data Tally { earlier: Size, latest: Size }

pub fn Tally.size(self) -> Int { @earlier + @latest }

// Each tally includes the one above it.
pub data Survivors {
  saved: Tally,      // those that are now in permanent memory
  up_to_gap: Tally,  // with the unsaved ones before the first gap
  all: Tally,        // with the ones past it
}

// The station listened for a burst of `listened`, and went from `before` to `after`.
pub inline fn of(before: Progress, listened: Blocks, after: Progress) -> Survivors {
  Survivors {
    saved: tally_before(before, listened, after.saved),
    up_to_gap: tally_before(before, listened, after.received),
    all: tally_all(before, listened, after),
  }
}

// As if it had lost none of those before `end`, from a burst of `listened`.
fn tally_before(before: Progress, listened: Blocks, end: Size) -> Tally {
  claim result.earlier <= before.held() and result.latest <= listened
  claim result.earlier + result.latest <= max(end - before.saved, 0)
  claim result.earlier + result.latest
    >= min(end, before.received + before.past_gap.gap_after(listened)) - before.saved

  reach = max(end - before.received, 0)
  past_gap = before.past_gap.count_before(reach)
  Tally {
    earlier: (end - before.saved).clamp(0, before.unsaved()) + past_gap,
    latest: min(reach - past_gap, listened),
  }
}

// Those that it has afterward, on both sides of any gap.
fn tally_all(before: Progress, listened: Blocks, after: Progress) -> Tally {
  spec up_to_gap = tally_before(before, listened, after.received)
  claim up_to_gap.earlier <= result.earlier <= before.held()
  claim up_to_gap.latest <= result.latest <= listened
  claim if after.past_gap.is_empty() { result == up_to_gap }

  var tally = tally_before(before, listened, after.received)
  for offset in 0..block_maps.width {
    invariant up_to_gap.earlier
      <= tally.earlier
      <= tally_before(before, listened, after.received + offset).earlier
    invariant up_to_gap.latest
      <= tally.latest
      <= tally_before(before, listened, after.received + offset).latest

    if not after.past_gap.has(offset) { continue }
    without = tally_before(before, listened, after.received + offset)
    with_it = tally_before(before, listened, after.received + offset + 1)
    tally.earlier += with_it.earlier - without.earlier
    tally.latest += with_it.latest - without.latest
  }

  tally
}

// The lowest block before `end` that a station held before a plan, or got in a burst of `listened`.
pub fn lowest_before(before: Progress, listened: Blocks, end: Blocks) -> Blocks? {
  skipped = if before.unsaved() > 0 or listened > 0 { 0 } else { try before.past_gap.first() }
  if before.saved + skipped < end { before.saved + skipped } else { none }
}
