// What a plan cost. The server can't measure that, so it prices the plan at the costs that it was
// made for, once the next report shows how it turned out.
import ./energy { Blocks, Costs }
import ./plans { Plan, Progress }

// What a station did with a plan, as far as the server can tell.
pub type Attempt =
  | unheard
  | followed(gap: Size)  // Its next report has the first gap here, whatever the server then keeps.
  | assumed_whole        // No report shows how far it got, so it's taken to have paid for it all.

// How many blocks it listened for.
pub fn Attempt.listened(self, plan: Plan) -> Blocks {
  if self is :unheard { 0 } else { plan.count }
}

// In microjoules. A plan has one save at most, so at least one of the two is 0.
pub data Bill { listening: Size, good_save: Size, failed_save: Size }

pub fn Bill.total(self) -> Int { @listening + @good_save + @failed_save }

// How many blocks a save that didn't take had to write. A station that has lost some of its saved
// blocks can't show how much of the burst arrived, so all of it counts.
inline fn failed_save_size(
  before: Progress,
  plan: Plan,
  attempt: Attempt,
  saved: Blocks,
) -> Blocks {
  if plan.ending is not :save { return 0 }
  planned = before.unsaved() + before.past_gap.gap_after(plan.count)
  match attempt {
    :unheard => 0
    :followed(gap) if saved >= before.saved => (gap - before.saved).clamp(before.unsaved(), planned)
    :followed(_) | :assumed_whole => planned
  }
}

// The plan was made at `before`, and the saved position is now `saved`. A save that took is priced
// by the blocks that it `wrote`, and one that didn't by those that it had to write.
pub inline fn of(
  plan: Plan,
  costs: Costs,
  attempt: Attempt,
  before: Progress,
  saved: Blocks,
  wrote: Blocks,
) -> Bill {
  // Its save costs no less than one of fewer blocks.
  spec size = if wrote > 0 { wrote } else { failed_save_size(before, plan, attempt, saved) }
  claim every least in 1..=size {
    result.good_save + result.failed_save >= costs.save + least * costs.save_per_block
  }

  failed = if wrote > 0 { 0 } else { failed_save_size(before, plan, attempt, saved) }
  Bill {
    listening: costs.to_receive(attempt.listened(plan)),
    good_save: costs.to_save(wrote),
    failed_save: costs.to_save(failed),
  }
}
