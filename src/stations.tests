import ./block_maps { BlockMap }
import ./energy { Power }
import ./samples { costs }

type Few = Int where 0 <= it <= 12

// A report by a station that may be confused about what it has. It can afford `affords` blocks.
data Claimed {
  restarts: Bool,
  has_followed: Bool,
  is_of_other_update: Bool,
  saved: Few,
  unsaved: Few,
  affords: Few,
}

// Hears the reports in order, and returns where each plan begins. It keeps its own list of the
// blocks that were sent, to check the station's record against.
fn first_blocks(claims: [Claimed]) -> List<Int> {
  update = Manifest { id: 1, blocks: 12 }
  var station = Station(), boot: u32 = 1, sent = Set<Int>(), firsts = List<Int>()
  for i, claimed in claims {
    if claimed.restarts {
      boot += 1
      sent = Set()
    }

    charge = 1055 + 12 * claimed.affords
    report = Report {
      stamp: Stamp { station: 7, boot, sequence: u32(i + 1) },
      key: 1,
      followed: if claimed.has_followed { u32(i) } else { 0 },
      update: if claimed.is_of_other_update { 2 } else { 1 },
      saved: claimed.saved,
      unsaved: u16(claimed.unsaved),
      buffer: 8,
      power: Power { charge, reserve: 1000, capacity: 9000, harvest: 3, costs },
    }

    plan = station.answer(report, update, Moment.epoch()) catch _ { panic("the report is valid") }
    (saved, unsaved) = if claimed.is_of_other_update {
      (0, 0)
    } else {
      (claimed.saved, claimed.unsaved)
    }

    expect saved <= plan.first <= saved + unsaved
    for block in saved..plan.first { expect sent.has(block) }
    for block in plan.first..plan.first + plan.count { sent.add(block) }
    firsts.push(plan.first)
  }

  firsts
}

test "a plan only builds on blocks that the station holds, and that were sent in this boot" (
  claims: List<Claimed>,
) {
  expect first_blocks(claims).size == claims.size
}

fn holding(saved: Few, unsaved: Few) -> Claimed {
  Claimed {
    restarts: false,
    has_followed: true,
    is_of_other_update: false,
    saved,
    unsaved,
    affords: 3,
  }
}

test "if the saved position goes back, working memory can't make up for it" {
  expect first_blocks([holding(8, 0), holding(8, 3)]) == [8, 11]
  expect first_blocks([holding(8, 0), holding(7, 4)]) == [8, 7]
}

// ## Gaps

// What a station does before its next report. The masks have a bit for each block of the update.
data Step {
  hears_plan: Bool = true,
  loses: u16 = 0,
  invents: Few? = none,  // a block that it names whether or not it has it
  saved_moves_to: Few? = none,
  restarts: Bool = false,
  affords: Few = 12,
}

// Returns each plan's burst. It keeps its own list of the blocks that count, and expects each plan
// to keep all that the report names if they're on it, and otherwise none.
fn bursts(steps: [Step]) -> List<List<Int>> {
  update = Manifest { id: 1, blocks: 16 }
  all_blocks = List.filled_by(16, i => i)
  var station = Station(), boot: u32 = 1, followed: u32 = 0, saved = 0
  var held = List<Int>(), counting = List<Int>(), sent = List<List<Int>>()
  for i, step in steps {
    if step.restarts {
      boot += 1
      followed = 0
      counting = []
    }

    saved = step.saved_moves_to else saved
    named = all_blocks.filter(it => it >= saved and (held.has(it) or step.invents == it))
    gap = all_blocks.first_where(it => it >= saved and not named.has(it)) else 16
    bits = u64(named.filter(it => it > gap).sum(it => 1 << (it - gap)))
    charge = 1055 + 12 * step.affords + 2 * named.size
    report = Report {
      stamp: Stamp { station: 7, boot, sequence: u32(i + 1) },
      key: 1,
      followed,
      update: 1,
      saved,
      unsaved: u16(gap - saved),
      buffer: 16,
      power: Power { charge, reserve: 1000, capacity: 9000, harvest: 3, costs },
      past_gap: BlockMap { bits },
    }

    plan = station.answer(report, update, Moment.epoch()) catch _ { panic("the report is valid") }
    kept = all_blocks.filter(it => saved <= it < plan.first or plan.kept.has(it - plan.first))
    expect kept == if named.all(it => counting.has(it)) { named } else { [] }
    burst = copy all_blocks.filter(it => it >= saved and not kept.has(it))[..plan.count]
    sent.push(burst)
    counting = copy kept
    if step.hears_plan {
      followed = u32(i + 1)
      counting += burst
      held = kept + burst.filter(it => ((step.loses >> it) & 1) == 0)
    }
  }

  sent
}

test "a station keeps all the blocks that it names if each of them counts, and otherwise none" (
  steps: List<Step>,
) {
  expect bursts(steps).size == steps.size
}

test "blocks past a gap outlast a lost plan, but that plan's own don't count" {
  first = Step { affords: 5, loses: 0b1010 }
  unheard = Step { affords: 3, hears_plan: false }
  expect bursts([first, unheard, Step { affords: 3 }]) == [[0, 1, 2, 3, 4], [1, 3, 5], [1, 3, 5]]
  for invents in [1, 3, 5] {
    expect bursts([first, unheard, Step { affords: 3, invents }])[2][..3] == [0, 1, 2]
  }
}

test "if the saved position goes back, the blocks in working memory are past a gap" {
  steps = [Step { saved_moves_to: 8, affords: 2 }, Step { saved_moves_to: 7, affords: 2 }]
  expect bursts(steps) == [[8, 9], [7, 10]]
}

// ## Keys

// This record as a release from before keys were noted would have it.
pub fn without_key(station: Station) -> Station { Station { ..station, key: none } }

test "a record with no key belongs to the first that it's given" {
  last = Exchange {
    stamp: Stamp { station: 7, boot: 1, sequence: 1 },
    update: 1,
    download: 1,
    progress: Progress { saved: 0, received: 0, total: 12 },
    costs,
    plan: Plan { first: 0, count: 0, ending: :rest, sleep: 60 },
  }

  var station = Station { last }
  station.adopt_key(1)
  station.adopt_key(2)
  expect station.key == 1
}
