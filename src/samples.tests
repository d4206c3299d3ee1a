// Small, round numbers for the tests that call a module directly.
import ./energy { Costs }
import ./plans { Progress }

// A block costs 12 in all, and a burst also needs 50 for its save and 5 for a report.
pub const costs = Costs { block: 10, save: 50, save_per_block: 2, report: 5 }

// Progress through an update of 100 blocks, with none past a gap.
pub fn at(saved: Int, received: Int) -> Progress { Progress { saved, received, total: 100 } }
