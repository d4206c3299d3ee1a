import ./block_maps { BlockMap }
import ./energy { Power }
import ./samples { costs }

// ## Which blocks count

type Few = Int where 0 <= it <= 12

// What a station does before its next report.
data Step {
  hears_plan: Bool = true,
  loses: u16 = 0,        // has a bit for each block of the update
  invents: Few? = none,  // a block that it names whether or not it has it
  saved_moves_to: Few? = none,
  restarts: Bool = false,
  affords: Few = 12,  // blocks, on top of a save of those that it has
}

// What a confused station says in that report, whatever it did and holds. It has no charge set
// aside for saving the blocks that it names.
data Mixup { has_followed: Bool = true, is_of_other_update: Bool = false, unsaved: Few }

// A report and its plan, as lists of the update's blocks.
data Round {
  saved: Int,
  named: List<Int>,     // those that the report says are in working memory
  counting: List<Int>,  // those that it has a right to name
  sent: List<Int>,      // all that earlier plans sent in this boot
  first: Int,           // where the plan begins
  kept: List<Int>,      // the unsaved ones that the plan doesn't send again
  burst: List<Int>,
}

fn Round.skips_only_what_is_held_and_was_sent(self) -> Bool {
  @first >= @saved and @kept.all(it => @named.has(it) and @sent.has(it))
}

fn Round.keeps_all_if_all_count_or_else_none(self) -> Bool {
  @kept == if @named.all(it => @counting.has(it)) { @named } else { [] }
}

// A station and the server's record of it. It keeps its own lists of blocks, to check the record
// against.
type Trial {
  blocks: Int = 16,
  buffer: Int = 16,
  record: Station = Station(),
  boot: u32 = 1,
  sequence: u32 = 0,
  followed: u32 = 0,
  saved: Int = 0,
  held: List<Int> = [],
  sent: List<Int> = [],
  last: Round? = none,  // in this boot
}

// A confused station may name blocks past the update's end.
const positions = List.filled_by(32, i => i)

// The blocks that count, if the next report says that it followed this plan.
fn Trial.counting(self, followed: u32) -> List<Int> {
  last = @last else return []
  if followed == 0 { return [] }
  if followed == @sequence { last.kept + last.burst } else { last.kept }
}

fn Trial.play(edit self, step: Step, mixup: Mixup? = none) -> Round {
  if step.restarts {
    @boot += 1
    @followed = 0
    @sent = []
    @last = none
  }

  @saved = step.saved_moves_to else @saved
  var named = positions.filter(it => it >= @saved and (@held.has(it) or step.invents == it))
  var followed = @followed, charge = 1055 + 12 * step.affords
  if mixup is some(Mixup { has_followed, unsaved, .. }) {
    named = List.filled_by(unsaved, i => @saved + i)
    followed = if has_followed { @sequence } else { 0 }
  } else {
    charge += 2 * named.size
  }

  is_of_other_update = mixup?.is_of_other_update else false
  gap = positions.first_where(it => it >= @saved and not named.has(it)) else panic("there's room")
  report = Report {
    stamp: Stamp { station: 7, boot: @boot, sequence: @sequence + 1 },
    key: 1,
    followed,
    update: if is_of_other_update { 2 } else { 1 },
    saved: @saved,
    unsaved: u16(gap - @saved),
    buffer: @buffer,
    power: Power { charge, reserve: 1000, capacity: 9000, harvest: 3, costs },
    past_gap: BlockMap { bits: u64(named.filter(it => it > gap).sum(it => 1 << (it - gap))) },
  }

  update = Manifest { id: 1, blocks: @blocks }
  plan = @record.answer(report, update, Moment.epoch()).plan catch _ {
    panic("the report is valid")
  }

  saved = if is_of_other_update { 0 } else { @saved }
  kept = positions.filter(it => saved <= it < plan.first or plan.kept.has(it - plan.first))
  round = Round {
    saved,
    named: if is_of_other_update { [] } else { named },
    counting: @counting(followed),
    sent: @sent,
    first: plan.first,
    kept,
    burst: copy positions.filter(it => it >= saved and not kept.has(it))[..plan.count],
  }

  @sequence += 1
  @sent += round.burst
  @last = round
  if step.hears_plan {
    @followed = @sequence
    @held = kept + round.burst.filter(it => ((step.loses >> it) & 1) == 0)
  }

  round
}

test "a plan only builds on blocks that the station holds, and that were sent in this boot" (
  steps: List<(Step, Few, Mixup)>,
) {
  var trial = Trial { blocks: 12, buffer: 8 }
  for (step, saved, mixup) in steps {
    round = trial.play(Step { ..step, saved_moves_to: saved }, mixup)
    expect round.skips_only_what_is_held_and_was_sent()
    expect round.keeps_all_if_all_count_or_else_none()
  }
}

test "a station keeps all the blocks that it names if each of them counts, and otherwise none" (
  steps: List<Step>,
) {
  var trial = Trial {}
  for step in steps {
    round = trial.play(step)
    expect round.keeps_all_if_all_count_or_else_none()
    expect round.skips_only_what_is_held_and_was_sent()
  }
}

// Plays a step, and returns its burst after checking both of the rules above.
fn Trial.burst_after(edit self, step: Step, mixup: Mixup? = none) -> List<Int> {
  round = @play(step, mixup)
  expect round.skips_only_what_is_held_and_was_sent()
  expect round.keeps_all_if_all_count_or_else_none()
  round.burst
}

test "if the saved position goes back, working memory can't make up for it" {
  (saved, unsaved, first) = each((8, 3, 11), (7, 4, 7))
  var trial = Trial { blocks: 12, buffer: 8 }
  expect trial.burst_after(Step { saved_moves_to: 8, affords: 3 }) == [8, 9, 10]
  expect trial.burst_after(Step { saved_moves_to: saved, affords: 3 }, Mixup { unsaved })[0]
    == first
}

test "if the saved position goes back, the blocks in working memory are past a gap" {
  var trial = Trial {}
  expect trial.burst_after(Step { saved_moves_to: 8, affords: 2 }) == [8, 9]
  expect trial.burst_after(Step { saved_moves_to: 7, affords: 2 }) == [7, 10]
}

test "blocks past a gap outlast a lost plan, but that plan's own don't count" {
  var trial = Trial {}
  expect trial.burst_after(Step { affords: 5, loses: 0b1010 }) == [0, 1, 2, 3, 4]
  expect trial.burst_after(Step { affords: 3, hears_plan: false }) == [1, 3, 5]
  if each(true, false) {
    expect trial.burst_after(Step { affords: 3 }) == [1, 3, 5]
  } else {
    expect trial.burst_after(Step { affords: 3, invents: each(1, 3, 5) })[..3] == [0, 1, 2]
  }
}

// ## Keys

// This record as a release from before keys were noted would have it.
pub fn without_key(station: Station) -> Station { Station { ..station, key: none } }

test "a record with no key belongs to the first that it's given" {
  last = Exchange {
    stamp: Stamp { station: 7, boot: 1, sequence: 1 },
    update: 1,
    download: 1,
    progress: Progress { saved: 0, received: 0, total: 12 },
    costs,
    plan: Plan { first: 0, count: 0, ending: :rest, sleep: 60 },
  }

  var station = Station { last }
  station.adopt_key(1)
  station.adopt_key(2)
  expect station.key == 1
}
