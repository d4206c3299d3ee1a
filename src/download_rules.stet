// The rules for what a download is charged. They do their own arithmetic, apart from bills.stet.
import ./downloads { Download }
import ./energy { Costs }
import ./plans { Plan }

// A plan is charged for its listening, unless it went unheard, and for one save at most.
pub spec fn is_charged_once(
  plan: Plan,
  costs: Costs,
  was_heard: Bool,
  was: Download,
  now: Download,
) -> Bool {
  listening = if was_heard { plan.count * costs.block } else { 0 }
  to_write = was.progress.held() + plan.count
  may_have_saved = now.progress.saved > was.progress.saved or (plan.ending is :save and was_heard)
  saving = if may_have_saved { costs.save + to_write * costs.save_per_block } else { 0 }
  listening <= (now.spent - now.reporting) - (was.spent - was.reporting) <= listening + saving
}

// A plan that was carried out is charged at least for its listening, and for a save of the blocks
// before `end`, if it had one.
pub spec fn pays_for_save(
  plan: Plan,
  costs: Costs,
  end: Int,
  was: Download,
  now: Download,
) -> Bool {
  written = min(end, plan.end()) - was.progress.saved
  plan.ending is not :save
    or written <= 0
    or (now.spent - now.reporting) - (was.spent - was.reporting)
      >= plan.count * costs.block + costs.save + written * costs.save_per_block
}

// Where that save ended, going by the saved position and the first gap in the next report, and not
// by what the server keeps. If the position has gone back, it's as far as was planned.
pub spec fn end_of_save(plan: Plan, was_saved: Int, saved: Int, gap: Int) -> Int {
  if saved > was_saved { return saved }
  if saved == was_saved { max(gap, plan.first) } else { plan.end() }
}
