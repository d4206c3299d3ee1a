import ./samples

const start = Moment.epoch()
const cheap_saves = Costs { ..samples.costs, save: 10 }
const dear_saves = Costs { ..samples.costs, save: 1_000_000 }

fn after_failures(count: Int) -> History {
  var history = History()
  for _ in 0..count { history.add_failure(start) }
  history
}

expect History().window(cheap_saves, 500) == 500

test "failures with no progress bring the window down to one block" {
  windows = List.filled_by(10, i => after_failures(i + 1).window(dear_saves, 500))
  expect windows == [8, 4, 2, 2, 1, 1, 1, 1, 1, 1]
}

test "the window grows with each save, and is back to the whole buffer after 1,024 blocks" {
  var history = after_failures(1)
  for (blocks, window) in [(0, 4), (42, 12), (150, 24), (831, 55), (1, 500)] {
    history.advance(blocks, start)
    expect history.window(cheap_saves, 500) == window
  }
}

test "an old failure doesn't hide a bad spell, so forgetting it doesn't narrow the window" {
  var history = after_failures(1)
  history.advance(1000, start)
  for _ in 0..4 { history.add_failure(start) }
  expect history.window(dear_saves, 500) == 2
  history.advance(23, start)
  expect history.window(dear_saves, 500) == 7
  history.advance(1, start)
  expect history.window(dear_saves, 500) == 8
}

test "a failure is forgotten after three days" {
  var history = after_failures(1)
  history.advance(0, start + 72h - 1s)
  expect history.window(cheap_saves, 500) == 4
  history.advance(0, start + 72h)
  expect history.window(cheap_saves, 500) == 500
}

test "a failure never widens the window, and a save never narrows it" (
  runs: List<u8>,
  any_costs: Costs,
  buffer: Window,
) {
  var history = History()
  for run in runs {
    before = history.window(any_costs, buffer)
    history.add_failure(start)
    after = history.window(any_costs, buffer)
    expect after <= before
    history.advance(run, start)
    expect history.window(any_costs, buffer) >= after
  }
}
