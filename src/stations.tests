import ./energy { Power }

const costs = Costs { block: 10, save: 50, save_per_block: 2, report: 5 }

type Few = Int where 0 <= it <= 12

// A report by a station that may be confused about what it has. It can afford `affords` blocks.
data Claimed {
  restarts: Bool,
  has_followed: Bool,
  is_of_other_update: Bool,
  saved: Few,
  unsaved: Few,
  affords: Few,
}

// Hears the reports in order, and returns where each plan begins. It keeps its own list of the
// blocks that were sent, to check the station's record against.
fn first_blocks(claims: [Claimed]) -> List<Int> {
  update = Manifest { id: 1, blocks: 12 }
  var station = Station(), boot: u32 = 1, sent = Set<Int>(), firsts = List<Int>()
  for i, claimed in claims {
    if claimed.restarts {
      boot += 1
      sent = Set()
    }

    charge = 1055 + 12 * claimed.affords
    report = Report {
      stamp: Stamp { station: 7, boot, sequence: u32(i + 1) },
      followed: if claimed.has_followed { u32(i) } else { 0 },
      update: if claimed.is_of_other_update { 2 } else { 1 },
      saved: claimed.saved,
      unsaved: u16(claimed.unsaved),
      buffer: 8,
      power: Power { charge, reserve: 1000, capacity: 9000, harvest: 3, costs },
    }

    plan = station.answer(report, update, Moment.epoch()) catch _ { panic("the report is valid") }
    (saved, unsaved) = if claimed.is_of_other_update {
      (0, 0)
    } else {
      (claimed.saved, claimed.unsaved)
    }

    expect saved <= plan.first <= saved + unsaved
    for block in saved..plan.first { expect sent.has(block) }
    for block in plan.first..plan.first + plan.count { sent.add(block) }
    firsts.push(plan.first)
  }

  firsts
}

test "a plan only builds on blocks that the station holds, and that were sent in this boot" (
  claims: List<Claimed>,
) {
  expect first_blocks(claims).size == claims.size
}

fn holding(saved: Few, unsaved: Few) -> Claimed {
  Claimed {
    restarts: false,
    has_followed: true,
    is_of_other_update: false,
    saved,
    unsaved,
    affords: 3,
  }
}

test "if the saved position goes back, working memory can't make up for it" {
  expect first_blocks([holding(8, 0), holding(8, 3)]) == [8, 11]
  expect first_blocks([holding(8, 0), holding(7, 4)]) == [8, 7]
}
