import ./energy { Costs }
import ./plans { Ending }
import ./samples { at, costs }

// With its reserve, a save and a report, a burst needs 1,055, and 12 more for each block.
fn in_sun(charge: Int) -> Power {
  Power { charge, reserve: 1000, capacity: 9000, harvest: 2, costs }
}

fn in_dark(charge: Int) -> Power { Power { ..in_sun(charge), harvest: 0 } }

test "with charge to spare, a station fills its window, saves and carries on" {
  expect plan(in_sun(9000), at(20, 20), 8) == Plan { first: 20, count: 8, ending: :save, sleep: 0 }
  expect plan(in_sun(9000), at(98, 98), 8) == Plan { first: 98, count: 2, ending: :save, sleep: 0 }
}

test "a large window takes several bursts and one save" {
  expect plan(in_dark(9000), at(0, 0), 40) == Plan { first: 0, count: 32, ending: :rest, sleep: 0 }
  expect plan(in_dark(9000), at(0, 32), 40) == Plan { first: 32, count: 8, ending: :save, sleep: 0 }
}

test "a burst is as long as the charge allows, to the microjoule" {
  for (charge, count) in [(1066, 0), (1067, 1), (1090, 2), (1091, 3)] {
    expect plan(in_sun(charge), at(0, 0), 8).count == count
  }

  // The three blocks in working memory have to be saved too.
  expect plan(in_sun(1072), at(0, 3), 8).count == 0
  expect plan(in_sun(1073), at(0, 3), 8).count == 1
}

test "after a short burst, a station rests if the sun is out, and saves if it isn't" {
  // It has 1,061 left, and needs 1,126 to report, fill the window, save and report again.
  expect plan(in_sun(1091), at(0, 0), 8) == Plan { first: 0, count: 3, ending: :rest, sleep: 33 }
  expect plan(in_dark(1091), at(0, 0), 8) == Plan { first: 0, count: 3, ending: :save, sleep: 3600 }
}

test "a burst that's saved at once spends the spare report, but none begins without it" {
  for (charge, count) in [(1066, 0), (1067, 1), (1073, 1), (1074, 2)] {
    expect plan(in_dark(charge), at(0, 0), 8).count == count
  }
}

test "if the sun goes in during a rest, the charge that was set aside saves the blocks" {
  expect plan(in_dark(1056), at(0, 3), 8) == Plan { first: 3, count: 0, ending: :save, sleep: 3600 }
  expect plan(in_sun(1056), at(0, 3), 8) == Plan { first: 3, count: 0, ending: :save, sleep: 78 }
}

test "the reserve isn't touched even to save blocks" {
  expect plan(in_dark(1055), at(0, 3), 8) == Plan { first: 3, count: 0, ending: :rest, sleep: 3600 }
  expect plan(in_sun(0), at(0, 8), 8) == Plan { first: 8, count: 0, ending: :rest, sleep: 536 }
}

test "a station that holds more than its window saves before it gets any more" {
  expect plan(in_sun(9000), at(0, 20), 8) == Plan { first: 20, count: 0, ending: :save, sleep: 0 }
}

test "a station wakes when its store is full, unless that wouldn't pay for a block" {
  expect plan(Power { ..in_sun(1000), capacity: 1072 }, at(0, 0), 8).sleep == 36
  expect plan(Power { ..in_sun(1000), capacity: 1071 }, at(0, 0), 8).sleep == 36
  expect plan(Power { ..in_sun(1000), capacity: 1067 }, at(0, 0), 8).sleep == 34
  expect plan(Power { ..in_sun(1000), capacity: 1066 }, at(0, 0), 8).sleep == 3600
}

test "in weak sun, a rest lasts until two reports are paid for, and a day at most" {
  for (harvest, report, sleep) in [
    (1, 1800, 3600),
    (1, 1801, 3602),
    (3, 10_000, 6667),
    (1, 50_000, 86_400),
    (0, 50_000, 3600),
  ] {
    power = Power { ..in_sun(1000), capacity: 200_000, harvest, costs: Costs { ..costs, report } }
    expect plan(power, at(0, 0), 8) == Plan { first: 0, count: 0, ending: :rest, sleep }
  }
}

test "blocks aren't left unsaved for a rest of over an hour" {
  // Unsaved, it would get one block, and need 5,084 seconds to afford a report and the other seven.
  power = Power {
    ..in_sun(6062),
    capacity: 20_000,
    harvest: 1,
    costs: Costs { ..costs, report: 5000 },
  }

  expect plan(power, at(0, 0), 8) == Plan { first: 0, count: 8, ending: :save, sleep: 5230 }
}

test "in a dark spell, only a burst that's full keeps the usual rest" {
  for (charge, capacity, count, sleep) in [
    (1066, 9000, 0, 25 * hour),
    (1145, 9000, 7, 25 * hour),
    (1146, 9000, 8, hour),  // It's only full because it keeps no spare report.
    (1100, 1106, 4, 25 * hour),
    (1100, 1105, 4, hour),
    (1061, 1066, 0, 25 * hour),  // A full store with no burst doesn't count.
  ] {
    power = Power { ..in_dark(charge), capacity }
    expect plan(power, at(0, 0), 8, day) is Plan { count: got, sleep: rest, .. }
      and (got, rest) == (count, sleep)
    expect plan(power, at(0, 0), 8, day - 1).sleep == hour
  }
}

test "in a dark spell, a station wakes for a full burst or a full store, and saves as usual" {
  dear_saves = Power { ..in_sun(1000), capacity: 90_000, costs: Costs { ..costs, save: 20_000 } }
  expect plan(dear_saves, at(0, 0), 8, day).sleep == 10_053
  expect plan(Power { ..dear_saves, capacity: 21_050 }, at(0, 0), 8, day).sleep == 10_025
  expect plan(in_sun(1091), at(0, 0), 8, day) == plan(in_sun(1091), at(0, 0), 8)

  // A full store could save its three blocks, but has no room for a fourth.
  expect plan(Power { ..dear_saves, capacity: 21_022 }, at(0, 3), 8, day).sleep == 10_011
  expect plan(Power { ..in_sun(1000), capacity: 1072 }, at(0, 3), 8, day).sleep == hour
}

test "a dark spell only changes the sleep, and never shortens it" (
  power: Power,
  progress: Progress,
  window: Window,
) {
  (usual, dark) = (plan(power, progress, window), plan(power, progress, window, day))
  expect dark == Plan { ..usual, sleep: dark.sleep } and dark.sleep >= usual.sleep
}

test "blocks are only given up if a full store couldn't save them, and some can be saved now" {
  // Reporting and then saving thirty blocks takes 1,115.
  for (charge, capacity, kept) in [
    (1060, 1115, 30),
    (1060, 1114, 5),
    (1109, 1114, 29),
    (1110, 1114, 30),
    (1052, 1114, 1),
    (1051, 1114, 30),
  ] {
    expect worth_keeping(Power { ..in_sun(charge), capacity }, 30) == kept
  }
}

expect plan(in_sun(0), at(100, 100), 8)
  == Plan { first: 100, count: 0, ending: :done, sleep: 86400 }

test "a full store that pays for a block and its save gets one, even with no report to spare" {
  small = Power { ..in_sun(1062), capacity: 1067 }
  expect plan(small, at(0, 0), 8) == Plan { first: 0, count: 1, ending: :save, sleep: 34 }
}

// ## Gaps

// It has `unsaved` blocks before its gap, and those of the map past it.
fn with_gap(unsaved: Int, bits: u64, total: Int = 100) -> Progress {
  Progress { saved: 0, received: unsaved, total, past_gap: BlockMap { bits } }
}

fn outline(plan: Plan) -> (Int, Ending, Int) { (plan.count, plan.ending, plan.sleep) }

test "a burst fills the window, or ends the update, if it leaves nothing missing there" {
  expect outline(plan(in_sun(9000), with_gap(2, 0b1_0110), 8)) == (3, :save, 0)
  expect outline(plan(in_sun(9000), with_gap(2, 0b1_0110, total: 7), 8)) == (2, :save, 0)

  // The window has shrunk, and what the station holds beyond it is kept.
  expect plan(in_sun(9000), with_gap(0, 0b1011_1110), 4)
    == Plan { first: 0, count: 1, ending: :save, sleep: 0, kept: BlockMap { bits: 0b1011_1110 } }
}

test "a burst goes no more than 63 blocks past the gap" {
  expect outline(plan(in_sun(9000), with_gap(0, (1 << 63) - 2), 200)) == (2, :rest, 0)
}

test "a burst leaves enough to save the blocks on both sides of the gap, to the microjoule" {
  // Saving the 3 before it and the 4 past it adds 14 to the 1,067 that one block needs.
  for (charge, count) in [(1080, 0), (1081, 1), (1092, 1), (1093, 2)] {
    expect plan(in_sun(charge), with_gap(3, 0b1111_0000), 20).count == count
  }
}

test "with no burst, only the blocks before a gap are saved, and with none there's no save" {
  expect outline(plan(in_dark(1056), with_gap(3, 0b110), 8)) == (0, :save, hour)
  expect outline(plan(in_dark(1055), with_gap(3, 0b110), 8)) == (0, :rest, hour)
  expect outline(plan(in_dark(1056), with_gap(0, 0b110), 8)) == (0, :rest, hour)
}

test "a rest is planned as if the burst will arrive whole" {
  // It then has 1,065, and needs 1,106 to report, get the three that are left, save and report.
  expect outline(plan(in_sun(1075), with_gap(0, 0b10_1110), 8)) == (1, :rest, 21)

  // Saving four blocks leaves 1,007. The next window lacks three, and all four have to be saved.
  expect outline(plan(in_sun(1075), with_gap(0, 0b10_1110), 4)) == (1, :save, 46)
}

test "a store that's too small to close a gap and spare a report does without the report" {
  // A report, the block, a save of five and another report take 1,080.
  for (capacity, expected) in [(1080, (0, Ending.rest, 5)), (1079, (1, Ending.save, 40))] {
    expect outline(plan(Power { ..in_sun(1070), capacity }, with_gap(0, 0b1_1110), 8)) == expected
  }

  expect outline(plan(Power { ..in_sun(1069), capacity: 1079 }, with_gap(0, 0b1_1110), 8))
    == (0, :rest, 5)
}

test "the highest blocks past a gap are only given up if a full store couldn't close it" {
  // Reporting, getting the block and saving it with 2 before it and 4 past it takes 1,079.
  past_gap = BlockMap { bits: 0b1011_0010 }
  for (charge, capacity, bits) in [
    (1000, 1079, 0b1011_0010),
    (1000, 1078, 0b0011_0010),
    (1074, 1078, 0b1011_0010),
    (1000, 1073, 0b0000_0010),
    (1000, 1072, 0),
    (1000, 1000, 0),
  ] {
    expect worth_keeping_past_gap(Power { ..in_sun(charge), capacity }, 2, past_gap).bits == bits
  }
}
