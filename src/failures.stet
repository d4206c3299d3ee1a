// A station's recent power failures, and how often they make it save.
import server/store
import ./energy { Blocks, Costs }
import ./plans { Window }

// A failure is forgotten once any of these is reached.
const max_failures = 8
const max_blocks_since = 1024
const max_age = 72h

// Right after a single failure, a station is expected to last this many blocks.
const initial_run = 8

// `blocks_since` is how many blocks the station has saved since then.
data Failure { at: Moment, blocks_since: Blocks }

// The oldest is first.
pub type History { failures: List<Failure> = [] } where failures.size <= max_failures

pub History is store.Row

pub fn History.new() -> History { History {} }

pub fn History.add_failure(edit self, now: Moment) {
  if @failures.size == max_failures { _ = @failures.remove(0) }
  @failures.push(Failure { at: now, blocks_since: 0 })
}

// Notes that time has passed, and that the station has saved some more blocks.
pub fn History.advance(edit self, newly_saved: Blocks, now: Moment) {
  @failures = @failures.filter_map(failure => {
    blocks_since = failure.blocks_since + newly_saved
    if blocks_since >= max_blocks_since or now - failure.at >= max_age { return none }
    Failure { ..failure, blocks_since }
  })
}

// How many blocks the station can be expected to last. That's its average since one of its
// failures, whichever gives the least, so that a quiet past doesn't hide a bad spell.
fn History.expected_run(self) -> Int? {
  count = @failures.size
  List.filled_by(count, i => (@failures[i].blocks_since + initial_run) / (count - i)).min()
}

// A save ends a burst, so a checkpoint costs the save and the report that gets the next burst. One
// every n blocks costs checkpoint / n for each block. A failure loses n / 2 blocks on average,
// which costs n * block / (2 * run) for each, if one comes every `run` blocks. The sum is least
// at n = sqrt(2 * run * checkpoint / block), which is Young's rule.
//
// The window is also never longer than a run. So a station that keeps failing before it saves gets
// down to one block, however dear its saves are.
pub fn History.window(self, costs: Costs, buffer: Window) -> Window {
  claim result <= buffer

  run = @expected_run() else return buffer
  checkpoint = costs.save + costs.report
  cheapest = (2 * run * checkpoint / costs.block).isqrt()
  max(1, min(buffer, min(run, cheapest)))
}
