const costs = Costs { block: 10, save: 50, save_per_block: 2, report: 5 }

fn at(saved: Int, received: Int) -> Progress { Progress { saved, received, total: 100 } }

// Settles a plan, and returns the energy that's then useful, wasted and unsaved.
fn Download.after(
  edit self,
  count: Int,
  ending: planner.Ending,
  attempt: Attempt,
  progress: Progress,
) -> (i128, i128, i128) {
  @settle(Plan { first: @progress.received, count, ending, sleep: 0 }, costs, attempt, progress)
  (@useful, @wasted, @unsaved)
}

test "blocks become useful when they're saved, along with the save" {
  var download = Download(at(0, 0))
  expect download.after(3, :rest, :followed, at(0, 3)) == (0, 0, 30)
  expect download.after(5, :save, :followed, at(8, 8)) == (80 + 66, 0, 0)
}

test "a plan that the station never heard costs nothing" {
  var download = Download(at(0, 0))
  expect download.after(3, :rest, :followed, at(0, 3)) == (0, 0, 30)
  expect download.after(5, :save, :unheard, at(0, 3)) == (0, 0, 30)
}

test "listening for a block that's lost is waste" {
  var download = Download(at(0, 0))
  expect download.after(8, :save, :followed, at(5, 5)) == (50 + 60, 30, 0)

  // If none arrives, there's no save to pay for.
  expect download.after(8, :save, :followed, at(5, 5)) == (110, 30 + 80, 0)
}

test "a restart wastes what was in working memory, and the plan that it cut short" {
  var download = Download(at(20, 20))
  expect download.after(3, :rest, :followed, at(20, 23)) == (0, 0, 30)
  expect download.after(5, :save, :lost_memory, at(20, 20)) == (0, 80 + 66, 0)
}

test "a restart after the save wastes nothing" {
  var download = Download(at(0, 0))
  expect download.after(8, :save, :lost_memory, at(8, 8)) == (146, 0, 0)
}

test "a save that doesn't take is waste, though its blocks can still be saved" {
  var download = Download(at(0, 0))
  expect download.after(8, :save, :followed, at(0, 8)) == (0, 66, 80)
  expect download.after(0, :save, :followed, at(8, 8)) == (146, 66, 0)
}

test "saved blocks that are lost take their share of the useful energy with them" {
  var download = Download(at(0, 0))
  expect download.after(8, :save, :followed, at(8, 8)) == (146, 0, 0)
  expect download.after(0, :rest, :followed, at(4, 4)) == (73, 73, 0)
  expect download.after(0, :rest, :followed, at(0, 0)) == (0, 146, 0)
}

test "blocks that are given up are waste, at their own price if they're the latest" {
  var download = Download(at(0, 0))
  dearer = Costs { ..costs, block: 40 }
  expect download.after(2, :rest, :followed, at(0, 2)) == (0, 0, 20)
  download.settle(Plan { first: 2, count: 3, ending: :rest, sleep: 0 }, dearer, :followed, at(0, 4))
  expect (download.wasted, download.unsaved) == (40, 100)
  expect download.after(0, :rest, :followed, at(0, 3)) == (0, 65, 75)
}
