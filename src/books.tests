// What a model station's accounts should say. They're worked out from its own meter and the rules
// in NOTES.md, and share no code with downloads.stet.
import ./radio { Fields, HeardPlan }
import ./state { Entry }

// What a station has really spent, since it was set up.
pub data Meter {
  on_plans: Int = 0,   // on listening and saving, however that turned out
  on_saved: Int = 0,   // the part of that which got blocks into permanent memory
  in_memory: Int = 0,  // the part that went on the blocks that are now in working memory
  reports: Int = 0,
  reports_before_boot: Int = 0,
}

// A report, and what the meter read as it was sent.
pub data Sent { report: Fields, meter: Meter }

// One download. `on_plans` is its useful, wasted and unsaved energy together.
pub data Account {
  is_complete: Bool = false,
  restarts: Int = 0,
  on_plans: Int = 0,
  useful: Int = 0,
  unsaved: Int = 0,
  reporting: Int = 0,
}

pub fn as_account(entry: Entry) -> Account {
  download = entry.download
  Account {
    is_complete: entry.status is :complete,
    restarts: download.restarts,
    on_plans: Int(download.useful + download.wasted + download.unsaved),
    useful: Int(download.useful),
    unsaved: Int(download.unsaved),
    reporting: Int(download.reporting),
  }
}

data Answered { sent: Sent, plan: HeardPlan }

// What the plan costs if every block arrives and nothing goes wrong.
fn Answered.full_price(self) -> Int {
  report = @sent.report
  to_write = @plan.first + @plan.count - report.saved
  save = if @plan.ending == "save" {
    report.save_cost + to_write * report.save_block_cost
  } else {
    0
  }

  @plan.count * report.block_cost + save
}

pub type Books { pub readonly accounts: List<Account> = [], last: Answered? = none }

pub fn Books.new() -> Books { Books {} }

// Whether the station sent this after every report that has had a plan.
pub fn Books.is_new(self, sent: Sent) -> Bool {
  sent.meter.reports > (@last?.sent.meter.reports else 0)
}

// Counts what the station did between the last report that was answered and this one.
fn Account.settle(edit self, last: Answered, sent: Sent) {
  paid = sent.meter.on_plans - last.sent.meter.on_plans
  newly_useful = sent.meter.on_saved - last.sent.meter.on_saved
  restarts = sent.report.boot - last.sent.report.boot

  // This is the only way in which the accounts may overstate what was spent.
  is_unknown = restarts > 0 and newly_useful == 0
  expect paid <= last.full_price()
  @on_plans += if is_unknown { last.full_price() } else { paid }
  @useful += newly_useful
  @restarts += restarts
}

// Enters a report that got a plan.
pub fn Books.enter(edit self, sent: Sent, plan: HeardPlan) {
  Sent { report, meter } = sent
  previous = replace(edit @last, Answered { sent, plan })
  if previous is none { @accounts.push(Account {}) }
  edit account = @accounts[@accounts.size - 1]
  is_complete = plan.ending == "done"
  if account.is_complete and is_complete { return }
  if previous is some(last) { account.settle(last, sent) }

  counted = max(previous?.sent.meter.reports else 0, meter.reports_before_boot)
  account.reporting += (meter.reports - counted) * report.report_cost
  account.unsaved = meter.in_memory
  account.is_complete = is_complete
}
