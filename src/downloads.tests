import ./block_maps { BlockMap }
import ./samples { at, costs }

// A station that followed its plan reports just the progress that the server then keeps.
type Fate = unheard | followed | restarted

// Settles a plan, and returns the energy that's then useful, wasted and unsaved.
fn Download.after(
  edit self,
  count: Int,
  ending: plans.Ending,
  fate: Fate,
  progress: Progress,
  block_cost: Int = costs.block,
) -> (i128, i128, i128) {
  plan = Plan { first: @progress.received, count, ending, sleep: 0, kept: @progress.past_gap }
  attempt: Attempt = match fate {
    :unheard => :unheard
    :followed => :followed(progress.received)
    :restarted => :assumed_whole
  }

  @settle(plan, Costs { ..costs, block: block_cost }, attempt, progress)
  (@useful, @wasted, @unsaved)
}

test "blocks become useful when they're saved, along with the save" {
  var download = Download(at(0, 0))
  expect download.after(3, :rest, :followed, at(0, 3)) == (0, 0, 30)
  expect download.after(5, :save, :followed, at(8, 8)) == (80 + 66, 0, 0)
}

test "a plan that the station never heard costs nothing" {
  var download = Download(at(0, 0))
  expect download.after(3, :rest, :followed, at(0, 3)) == (0, 0, 30)
  expect download.after(5, :save, :unheard, at(0, 3)) == (0, 0, 30)
}

test "listening for a block that's lost is waste" {
  var download = Download(at(0, 0))
  expect download.after(8, :save, :followed, at(5, 5)) == (50 + 60, 30, 0)

  // If none arrives, there's no save to pay for.
  expect download.after(8, :save, :followed, at(5, 5)) == (110, 30 + 80, 0)
}

test "a restart wastes what was in working memory, and the plan that it cut short" {
  var download = Download(at(20, 20))
  expect download.after(3, :rest, :followed, at(20, 23)) == (0, 0, 30)
  expect download.after(5, :save, :restarted, at(20, 20)) == (0, 80 + 66, 0)
}

test "a restart after the save wastes nothing" {
  var download = Download(at(0, 0))
  expect download.after(8, :save, :restarted, at(8, 8)) == (146, 0, 0)
}

test "a save that doesn't take is waste, though its blocks can still be saved" {
  var download = Download(at(0, 0))
  expect download.after(8, :save, :followed, at(0, 8)) == (0, 66, 80)
  expect download.after(0, :save, :followed, at(8, 8)) == (146, 66, 0)
}

test "saved blocks that are lost take their share of the useful energy with them" {
  var download = Download(at(0, 0))
  expect download.after(8, :save, :followed, at(8, 8)) == (146, 0, 0)
  expect download.after(0, :rest, :followed, at(4, 4)) == (73, 73, 0)
  expect download.after(0, :rest, :followed, at(0, 0)) == (0, 146, 0)
}

test "blocks that are given up are waste, at their own price if they're the latest" {
  var download = Download(at(0, 0))
  dearer = Costs { ..costs, block: 40 }
  expect download.after(2, :rest, :followed, at(0, 2)) == (0, 0, 20)
  download.settle(
    Plan { first: 2, count: 3, ending: :rest, sleep: 0 },
    dearer,
    :followed(5),
    at(0, 4),
  )
  expect (download.wasted, download.unsaved) == (40, 100)
  expect download.after(0, :rest, :followed, at(0, 3)) == (0, 65, 75)
}

// ## Gaps

fn with_gap(saved: Int, received: Int, bits: u64) -> Progress {
  Progress { ..at(saved, received), past_gap: BlockMap { bits } }
}

// It listened for blocks 0 to 7, and lost 0 and 4.
fn with_two_gaps() -> Download {
  var download = Download(at(0, 0))
  expect download.after(8, :save, :followed, with_gap(0, 0, 0b1110_1110)) == (0, 20, 60)
  download
}

test "blocks past a gap are unsaved until a save reaches them" {
  var download = with_two_gaps()
  expect download.after(2, :save, :unheard, with_gap(0, 0, 0b1110_1110)) == (0, 20, 60)
  expect download.after(2, :save, :followed, with_gap(4, 4, 0b1110)) == (40 + 58, 30, 30)
  expect download.after(1, :save, :followed, at(8, 8)) == (80 + 2 * 58, 30, 0)
}

test "blocks past a gap are waste once they're dropped" {
  var download = with_two_gaps()
  expect download.after(0, :rest, :followed, with_gap(0, 0, 0b0010_1010)) == (0, 50, 30)
  expect download.after(1, :rest, :followed, at(0, 2)) == (0, 70, 20)
}

test "a save that fails, or that a restart cuts short, is priced up to the first gap" {
  var download = with_two_gaps()
  if each(true, false) {
    expect download.after(2, :save, :followed, with_gap(0, 4, 0b1110)) == (0, 30 + 58, 70)
  } else {
    expect download.after(1, :save, :restarted, at(0, 0)) == (0, 90 + 58, 0)
  }
}

test "on both sides of a gap, the latest blocks go at their own price" {
  var download = with_two_gaps()

  // Blocks 0 and 8 arrive at the new price, and 4 is lost again.
  expect download.after(3, :save, :followed, with_gap(4, 4, 0b1_1110), block_cost: 40)
    == (40 + 30 + 58, 20 + 40, 30 + 40)
}

test "earlier blocks are saved at their average, even if others are given up just then" {
  var download = Download(at(0, 0))
  _ = download.after(3, :rest, :followed, with_gap(0, 0, 0b110), block_cost: 1)
  expect download.after(4, :rest, :followed, with_gap(0, 0, 0b11_0110), block_cost: 4) == (0, 9, 10)
  expect download.after(1, :save, :followed, with_gap(3, 3, 0b10)) == (5 + 10 + 56, 9 + 3, 2)
}

test "blocks that a saved position has gone back from are still unsaved" {
  var download = Download(at(8, 8))
  expect download.after(3, :rest, :followed, at(8, 11)) == (0, 0, 30)
  expect download.after(0, :rest, :followed, with_gap(6, 6, 0b1_0100)) == (0, 10, 20)
}

// ## Saved positions that move

type Position = Int where 0 <= it <= 12

// What a station does with a plan of `count` blocks and a save.
type Move =
  | saves(Position)
  | holds_past_gap(Position)  // It loses the burst's first block, and so saves nothing.
  | goes_to(Position)         // It never hears the plan, and its saved position moves by itself.

test "useful energy is spread from the lowest saved block that was paid for, and goes with them" (
  start: Position,
  moves: List<Move>,
) {
  var download = Download(at(start, start)), paid = List<Int>(), held = List<Int>()
  for move in moves.first_items(7) {
    (was, useful) = (download.progress.saved, download.useful)
    lowest = paid.min()
    match move {
      :saves(count) => {
        end = was + download.progress.past_gap.gap_after(count)
        rest = download.progress.past_gap.past(end - was)
        _ = download.after(count, :save, :followed, Progress { ..at(end, end), past_gap: rest })
        paid += List.filled_by(end - was, i => was + i)
        held.retain(it => it >= end)
      }
      :holds_past_gap(count) => if held.is_empty() and count > 0 {
        _ = download.after(count, :save, :followed, with_gap(was, was, (u64(1) << count) - 2))
        held = List.filled_by(count - 1, i => was + 1 + i)
      }
      :goes_to(saved) => {
        _ = download.after(8, :save, :unheard, at(saved, saved))
        paid = (paid + held).filter(it => it < saved)
        held = []
        if saved <= was and lowest is some(from) {
          expect download.useful == useful * max(saved - from, 0) / (was - from)
        }
      }
    }

    if paid.is_empty() { expect download.useful == 0 }
  }
}

test "a block past a gap may be the lowest that was paid for" {
  var download = with_two_gaps()
  expect download.after(0, :rest, :unheard, at(4, 4)) == (30 + 56, 20 + 30, 0)
  expect download.after(0, :rest, :unheard, at(1, 1)) == (0, 86 + 50, 0)
}

test "an older release's useful energy is spread from block 0, but any that's new isn't" {
  (earlier, expected) = each((134, (210, 70, 0)), (0, (73, 73, 0)))
  var download = Download { progress: at(8, 8), useful: earlier, spent: earlier }
  _ = download.after(8, :save, :followed, at(16, 16))
  expect download.after(0, :rest, :followed, at(12, 12)) == expected
}
