import ./block_maps { BlockMap }
import ./energy { Costs, Power }
import ./reports { Stamp }
import ./samples

const first_update = Manifest { id: 1, blocks: 16 }
const second_update = Manifest { id: 2, blocks: 16 }

// A burst of eight blocks and its save cost 146.
const power = Power {
  charge: 9000,
  reserve: 1000,
  capacity: 9500,
  harvest: 3,
  costs: samples.costs,
}

fn report(sequence: u32, update: UpdateId, saved: Int, boot: u32 = 1) -> Report {
  stamp = Stamp { station: 7, boot, sequence }
  Report { stamp, key: 1, followed: sequence - 1, update, saved, unsaved: 0, buffer: 8, power }
}

fn State.hear(edit self, heard: Report, update: Manifest = first_update) {
  _ = @answer(heard, update, Moment.epoch())
}

// The useful, wasted and reporting energy of each download of an update.
fn State.energy(self, update: Manifest = first_update) -> List<(i128, i128, i128)> {
  @downloads.all().under(update.id).values().map(it => (it.useful, it.wasted, it.reporting))
}

test "reports count until the download is done, even those that were lost" {
  var state = State {}
  state.hear(report(1, 0, 0))
  state.hear(Report { ..report(4, 1, 8), followed: 1 })
  state.hear(report(5, 1, 16))
  expect state.energy() == [(292, 0, 25)]
  state.hear(report(6, 1, 16))
  state.hear(report(1, 1, 16, boot: 2))
  expect state.energy() == [(292, 0, 25)]
}

test "a lost plan costs nothing, and one that a restart cut short is wasted" {
  var state = State {}
  state.hear(report(1, 0, 0))
  state.hear(Report { ..report(2, 0, 0), followed: 0 })
  expect state.energy() == [(0, 0, 10)]
  state.hear(report(1, 0, 0, boot: 4))
  expect state.energy() == [(0, 146, 15)]
  expect state.downloads.all().values().map(it => it.restarts) == [3]
}

test "an unfinished download is wasted when another update replaces it" {
  var state = State {}
  state.hear(report(1, 0, 0))
  state.hear(report(2, 1, 8))
  state.hear(report(3, 1, 12), second_update)
  expect state.energy() == [(0, 292, 10)] and state.energy(second_update) == [(0, 0, 5)]
}

test "a finished download stays useful, even if its update is replaced and then sent again" {
  var state = State {}
  state.hear(report(1, 0, 0))
  state.hear(report(2, 1, 8))
  state.hear(report(3, 1, 16), second_update)
  state.hear(report(4, 2, 8))
  expect state.energy() == [(292, 0, 10), (0, 0, 5)]
}

test "a station that finds its whole update damaged gets it again" {
  var state = State {}
  for i, saved in [0, 8, 16, 0, 8] { state.hear(report(u32(i + 1), 1, saved)) }
  expect state.energy() == [(146, 292, 25)]
}

test "a finished download is wasted if it's found damaged just as its update is replaced" {
  var state = State {}
  for i, saved in [0, 8, 16] { state.hear(report(u32(i + 1), 1, saved)) }
  state.hear(report(4, 1, 0), second_update)
  expect state.energy() == [(0, 292, 15)]
}

test "blocks that were written off aren't taken for those of a plan that was lost" {
  var state = State {}
  state.hear(report(1, 0, 0))

  // It holds three blocks, and hears no more plans while the update is replaced and put back.
  for i, update in [second_update, first_update, first_update] {
    holding = Report { ..report(u32(i + 2), 1, 0), followed: 1, unsaved: 3 }
    expect state.answer(holding, update, Moment.epoch()).plan.first == 0
  }
}

test "a failed save costs the same if its blocks are given up because another doesn't count" {
  (unsaved, bits, wasted) = each((8, 0, 66), (8, 0b10, 66 + 80), (9, 0, 66 + 80))
  var state = State {}
  state.hear(report(1, 0, 0))
  state.hear(Report {
    ..report(2, 1, 0),
    unsaved: u16(unsaved),
    past_gap: BlockMap { bits: u64(bits) },
  })

  expect state.energy() == [(0, wasted, 10)]
}

test "working memory past the update's end doesn't count, even if a longer one had the same id" {
  var state = State {}
  state.hear(report(1, 0, 0))
  shorter = Manifest { ..first_update, blocks: 4 }
  expect state.answer(Report { ..report(2, 1, 0), unsaved: 8 }, shorter, Moment.epoch()).plan.first
    == 0
}

test "a download's sleeps outlast a station's restart, and another update's begin at zero" {
  dark = Power { ..power, charge: 1000, harvest: 0 }
  var state = State {}, sleeps = List<Int>()
  for i, update in List.filled(25, first_update) + [second_update, first_update] {
    heard = Report { ..report(1, 0, 0, boot: u32(i)), power: dark }
    sleeps.push(state.answer(heard, update, Moment.epoch()).plan.sleep)
  }

  expect sleeps == List.filled(24, 3600) + [90_000, 3600, 3600]
}

test "the largest numbers that a report can hold are counted exactly" {
  most = 0xffff_ffff
  costs = Costs { block: most, save: most, save_per_block: most, report: most }
  extreme = Power { charge: most, reserve: 0, capacity: most, harvest: most, costs }
  update = Manifest { id: 1, blocks: energy.max_blocks }
  var state = State {}
  for boot in [u32(0), 1, 0xffff_ffff] {
    state.hear(Report { ..report(0xffff_ffff, 1, 0, boot), power: extreme, buffer: 0xffff }, update)
  }

  expect state.energy() == [(0, 0, most + 2 * i128(most) * most)]
}

fn keeps_rules(before: State, change: fn(edit State)) -> Bool {
  var after = copy before, tx = saved_state.fake_tx("", Moment.epoch())
  change(edit after)
  saved_state.run_rules(before, after, edit tx)
  tx.broken_rule is none
}

fn after_hearing(heard: Report) -> State {
  var state = State {}
  state.hear(heard)
  state
}

test "no change can take a station's latest report back, or forget it" {
  before = after_hearing(report(5, 0, 0, boot: 2))
  for (boot, sequence, is_allowed) in [(2, 6, true), (3, 1, true), (2, 4, false), (1, 9, false)] {
    record = after_hearing(report(u32(sequence), 0, 0, u32(boot))).station(7)
    expect keeps_rules(before, (edit state) => state.stations.put(7, record)) == is_allowed
  }

  expect not keeps_rules(before, (edit state) => state.stations.put(7, Station()))
  expect not keeps_rules(before, (edit state) => state.stations.remove(7))
}

// Answers a station's first report as a release from before keys were noted did.
pub fn answer_without_noting_key(edit state: State, first: Report, update: Manifest, now: Moment) {
  _ = state.answer(first, update, now)
  id = first.stamp.station
  state.stations.put(id, stations.without_key(state.station(id)))
}

test "a record keeps the key of its report, and a station that hasn't reported gets no record" {
  var state = after_hearing(report(1, 0, 0))
  state.adopt_keys([(7, 2), (8, 2)])
  expect state.station(7).key == 1 and not state.stations.has(8)
  expect state.stations_without_keys().is_empty()
}

// ## New boards

fn new_board(heard: Report, key: KeyId = 2) -> Report { Report { ..heard, key } }

test "an old board's download is all waste, even if its last plan would have finished it" {
  var state = after_hearing(report(1, 0, 0))
  state.hear(report(2, 1, 8))
  state.hear(new_board(report(3, 1, 16)))
  expect state.energy() == [(0, 292, 10), (0, 0, 5)]
  expect state.downloads_of(1).map(it => it.status) == [:abandoned, :complete]
}

test "an old board's last plan is priced in full, whatever the new board says that it followed" {
  var state = after_hearing(report(5, 0, 0))
  state.hear(new_board(report(1, 0, 0)), second_update)
  expect state.energy() == [(0, 146, 5)] and state.energy(second_update) == [(0, 0, 5)]
}

test "a new board inherits no dark spell" {
  dark = Power { ..power, charge: 1000, harvest: 0 }
  var state = State {}, sleeps = List<Int>()
  for i, key in List.filled(25, u64(1)) + List.filled(25, u64(2)) {
    heard = Report { ..report(u32(i + 1), 0, 0), key, power: dark }
    sleeps.push(state.answer(heard, first_update, Moment.epoch()).plan.sleep)
  }

  expect sleeps == List.filled(24, 3600) + [90_000] + List.filled(24, 3600) + [90_000]
}

// Station 7's record, once it has sent a report with each key and sequence.
fn after_keys(reports: [(KeyId, u32)]) -> State {
  var state = State {}
  for (key, sequence) in reports { state.hear(new_board(report(sequence, 0, 0), key)) }
  state
}

test "no change can take an earlier key's latest report back, or forget it" {
  before = after_keys([(1, 5), (2, 3)])
  (reports, is_allowed): (List<(KeyId, u32)>, Bool) = each(
    ([(1, 5), (2, 3), (3, 1)], true),
    ([(1, 5), (2, 3), (1, 6)], true),
    ([(1, 4), (2, 4)], false),
    ([(2, 4)], false),
    ([(1, 6)], false),
    ([(1, 5), (2, 2), (3, 9)], false),
  )
  record = after_keys(reports).station(7)
  expect keeps_rules(before, (edit state) => state.stations.put(7, record)) == is_allowed
}

type Small = Int where 1 <= it <= 3

test "however keys come and go, a report gets a plan just if it's the newest that its key signed" (
  arrivals: List<(Small, Small, Small)>,
) {
  var state = State {}, answered = List<(Int, Int, Int)>(), boards = 0
  for (key, boot, sequence) in arrivals {
    heard = new_board(report(u32(sequence), 0, 0, u32(boot)), u64(key))
    if answered.any(it => it.0 == key and (it.1, it.2) >= (boot, sequence)) {
      expect state.hear(heard) fails Stale {}
    } else {
      expect keeps_rules(state, (edit after) => after.hear(heard) catch _ { panic("it's new") })
      state.hear(heard)
      boards += Int(answered.last()?.0 != key)
      answered.push((key, boot, sequence))
    }

    expect state.energy().size == boards
  }
}
