// A station's energy, as it reports it. Amounts are in microjoules.
must not panic

pub type Microjoules = Int where 0 <= it <= 0xffff_ffff
pub type Microwatts = Int where 0 <= it <= 0xffff_ffff

// An update has at most this many blocks.
pub const max_blocks = 1 << 18

// A number of blocks, or a position in an update, which is the number of blocks before it.
pub type Blocks = Int where 0 <= it <= max_blocks

pub data Costs {
  block: Microjoules,           // to listen for one block
  save: Microjoules,            // for each save, whatever its size
  save_per_block: Microjoules,  // for each block that a save writes
  report: Microjoules,          // to send a report and listen for its plan
} where block > 0

pub fn Costs.to_receive(self, count: Blocks) -> Int { count * @block }

// With no blocks to write, there's no save.
pub fn Costs.to_save(self, count: Blocks) -> Int {
  if count == 0 { 0 } else { @save + count * @save_per_block }
}

pub data Power {
  charge: Microjoules,    // what's left once this report is paid for
  reserve: Microjoules,   // what the next snow measurement needs
  capacity: Microjoules,  // the most that the station can store
  harvest: Microwatts,    // how fast the charge is rising while it sleeps
  costs: Costs,
}
