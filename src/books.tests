// What a model station's accounts should say. They're worked out from its own meter and the rules
// in NOTES.md, and share no code with downloads.stet.
import ./radio { Fields, HeardPlan }
import ./state { Entry, Status }

// What a station has really spent, since it was set up.
pub data Meter {
  on_plans: Int = 0,  // on listening and saving, however that turned out
  on_saved: Int = 0,  // the part of that which got blocks into permanent memory
  reports: Int = 0,
  reports_before_boot: Int = 0,
}

// A report, and what the meter read as it was sent.
pub data Sent { report: Fields, meter: Meter }

// One download. `on_plans` is its useful, wasted and unsaved energy together.
pub data Account {
  update: u64,
  status: Status = :downloading,
  restarts: Int = 0,
  on_plans: Int = 0,
  useful: Int = 0,
  unsaved: Int = 0,
  reporting: Int = 0,
}

pub fn as_account(update: u64, entry: Entry) -> Account {
  download = entry.download
  Account {
    update,
    status: entry.status,
    restarts: download.restarts,
    on_plans: Int(download.useful + download.wasted + download.unsaved),
    useful: Int(download.useful),
    unsaved: Int(download.unsaved),
    reporting: Int(download.reporting),
  }
}

data Answered { sent: Sent, plan: HeardPlan }

// How much of the plan's update a report shows to be saved.
fn saved_of(plan: HeardPlan, report: Fields) -> Int {
  if report.update == plan.update { report.saved } else { 0 }
}

// The blocks that a plan leaves in working memory, before its burst.
fn kept_by(plan: HeardPlan, report: Fields) -> List<Int> {
  saved = saved_of(plan, report)
  List.filled_by(plan.first - saved, i => saved + i) + plan.kept()
}

// What the plan costs if these blocks of its burst arrive, and nothing else goes wrong.
fn Answered.price(self, arrived: [Int]) -> Int {
  report = @sent.report
  held = kept_by(@plan, report) + arrived
  var to_write = 0
  while held.has(saved_of(@plan, report) + to_write) { to_write += 1 }
  save = if @plan.ending == "save" and to_write > 0 {
    report.save_cost + to_write * report.save_block_cost
  } else {
    0
  }

  @plan.count * report.block_cost + save
}

fn Answered.full_price(self) -> Int { @price(@plan.burst()) }

pub type Books { pub readonly accounts: List<Account> = [], last: Answered? = none }

pub fn Books.new() -> Books { Books {} }

// Whether the station sent this after every report that has had a plan.
pub fn Books.is_new(self, sent: Sent) -> Bool {
  sent.meter.reports > (@last?.sent.meter.reports else 0)
}

// The energy that's still unsaved, if the station keeps these blocks of its working memory. The
// latest burst's go at their own price, and earlier ones at their average.
fn Account.price_of_kept(self, kept: [Int], last: Answered, saved: Int) -> Int {
  earlier = kept_by(last.plan, last.sent.report)
  for_latest = kept.count(it => not earlier.has(it)) * last.sent.report.block_cost
  if earlier.is_empty() { return for_latest }
  now_saved = earlier.count(it => it < saved)
  not_lost = now_saved + earlier.count(it => kept.has(it))
  for_latest + @unsaved * not_lost / earlier.size - @unsaved * now_saved / earlier.size
}

// Counts what the station did between the last report that was answered and this one.
fn Account.settle(edit self, last: Answered, sent: Sent, plan: HeardPlan) {
  is_replaced = plan.update != last.plan.update
  saved = saved_of(last.plan, sent.report)
  is_whole = saved * 256 >= last.plan.size
  if @status is :complete and is_whole { return }
  @status = if is_whole { :complete } else if is_replaced { :abandoned } else { :downloading }

  paid = sent.meter.on_plans - last.sent.meter.on_plans
  newly_useful = sent.meter.on_saved - last.sent.meter.on_saved
  restarts = sent.report.boot - last.sent.report.boot
  expect paid <= last.full_price()

  // These are the only cases in which the accounts may overstate what was spent.
  was_saved = saved_of(last.plan, last.sent.report)
  is_priced_in_full = if @status is :abandoned or saved < was_saved {
    restarts > 0 or sent.report.followed == last.sent.report.sequence
  } else {
    restarts > 0 and saved == was_saved
  }

  // This is the only one in which they may understate it.
  looks_empty = saved == was_saved and sent.report.unsaved == 0 and paid > 0
  @on_plans += if is_priced_in_full {
    last.full_price()
  } else if looks_empty {
    last.price([])
  } else {
    paid
  }

  @useful = if @status is :abandoned or saved == 0 { 0 } else { @useful + newly_useful }
  @unsaved = @price_of_kept(kept_by(plan, sent.report), last, saved)
  @restarts += restarts
}

// The old board is never heard from again, so only a download that's known to be whole is kept.
fn Account.end_at_swap(edit self, last: Answered) {
  if @status is :complete { return }
  @status = :abandoned
  @on_plans += last.full_price()
  @useful = 0
  @unsaved = 0
}

// Enters a report that got a plan.
pub fn Books.enter(edit self, sent: Sent, plan: HeardPlan) {
  Sent { report, meter } = sent
  previous = replace(edit @last, Answered { sent, plan })
  is_swap = previous is some(last) and last.sent.report.key != report.key
  is_new_download = is_swap or previous?.plan.update != plan.update
  is_done = plan.ending == "done"
  if previous is some(last) {
    if not is_new_download and last.plan.ending == "done" and is_done { return }
    edit account = @accounts[@accounts.size - 1]
    if is_swap { account.end_at_swap(last) } else { account.settle(last, sent, plan) }
  }

  if is_new_download {
    status: Status = if is_done { :complete } else { :downloading }
    @accounts.push(Account { update: plan.update, status, reporting: report.report_cost })
    return
  }

  counted = max(previous?.sent.meter.reports else 0, meter.reports_before_boot)
  @accounts[@accounts.size - 1].reporting += (meter.reports - counted) * report.report_cost
}
