// Which blocks a station holds past a gap. Bit i stands for the block i places after the first one
// that it's missing, so bit 0 is never set.
must not panic

import ./energy { Blocks }

pub const width = 64

pub data BlockMap { bits: u64 = 0 } where bits % 2 == 0

pub fn BlockMap.is_empty(self) -> Bool { @bits == 0 }

pub fn BlockMap.has(self, offset: Int) -> Bool {
  claim result == has_bit(@bits, offset)

  0 <= offset < width and ((@bits >> offset) & 1) == 1
}

// The offset of its lowest block.
pub fn BlockMap.first(self) -> Size? {
  if @is_empty() { none } else { @bits.trailing_zeros() }
}

// Whether it has no block from `end` on.
pub fn BlockMap.ends_by(self, end: Size) -> Bool {
  claim result == every offset in 0..width { offset < end or not has_bit(@bits, offset) }
  claim if result { @held_before(end) == @held_before(width) } by {
    if end < width { rest_holds_nothing(self, end, width) }
  }

  end >= width or (@bits >> end) == 0
}

// How many of the blocks before `end` are held, and how many are missing.
pub spec fn BlockMap.held_before(self, end: Int) -> Int {
  opaque

  claim 0 <= result <= max(end - 1, 0)

  if end <= 0 { 0 } else { @held_before(end - 1) + Int(has_bit(@bits, end - 1)) }
}

pub spec fn BlockMap.missing_before(self, end: Int) -> Int { end - @held_before(end) }

proof fn counts_grow(map: BlockMap, low: Int, high: Int) {
  about map.held_before(low), map.held_before(high)
  claim if low <= high {
    0 <= map.held_before(high) - map.held_before(low) <= high - low
  }

  claim if width <= low <= high { map.held_before(high) == map.held_before(low) }
}

proof fn empty_holds_nothing(map: BlockMap, end: Int) {
  about map.held_before(end)
  claim if map.bits == 0 { map.held_before(end) == 0 }
}

pub fn BlockMap.count_before(self, end: Int) -> Int {
  claim result == @held_before(end) and 0 <= result <= width

  var count = 0
  for offset in 0..min(end, width) {
    if @has(offset) { count += 1 }
  }

  count
}

pub fn BlockMap.size(self) -> Int {
  claim result == @held_before(width) and 0 <= result <= width
  claim (result == 0) == @is_empty()

  @count_before(width)
}

// Where the first gap is, once the lowest `count` missing blocks have arrived.
pub fn BlockMap.gap_after(self, count: Blocks) -> Size {
  claim @missing_before(result) == count and not @has(result)
  claim count <= result <= count + width
  claim every offset in 0..result { has_bit(@bits, offset) or @missing_before(offset) < count }
  claim if count == 0 { result == 0 }

  var gap: Int = count
  for offset in 0..width {
    invariant gap == count + @held_before(min(offset, gap))
    invariant gap >= offset or not @has(gap)

    if offset <= gap and @has(offset) { gap += 1 }
  }

  gap
}

// `part` has the same blocks as `whole` has from `start` on, for `size` places.
proof fn part_counts_alike(part: BlockMap, whole: BlockMap, start: Int, size: Int) {
  require start >= 0, size >= 0
  require every i in 0..size { has_bit(part.bits, i) == has_bit(whole.bits, start + i) }
  claim part.held_before(size) == whole.held_before(start + size) - whole.held_before(start)

  if size > 0 { part_counts_alike(part, whole, start, size - 1) }
}

proof fn rest_holds_nothing(map: BlockMap, start: Int, end: Int) {
  require 0 <= start <= end, every i in start..end { not has_bit(map.bits, i) }
  claim map.held_before(end) == map.held_before(start)

  if start < end { rest_holds_nothing(map, start, end - 1) }
}

// The blocks past a later gap, counted from there.
pub fn BlockMap.past(self, gap: Size) -> BlockMap {
  require not @has(gap)
  claim every offset in 0..width { has_bit(result.bits, offset) == has_bit(@bits, gap + offset) }
  claim result.held_before(width) == @held_before(width) - @held_before(gap)
  claim if gap == 0 { result == self }

  rest = BlockMap { bits: if gap < width { @bits >> gap } else { 0 } }
  proof part_counts_alike(rest, self, gap, width)
  rest
}

fn BlockMap.before(self, end: Int) -> BlockMap {
  require 0 <= end < width
  claim every offset in 0..width {
    has_bit(result.bits, offset) == (has_bit(@bits, offset) and offset < end)
  }

  BlockMap { bits: @bits & ((u64(1) << end) - 1) }
}

// The lowest `count` blocks, or all of them if there are no more.
pub fn BlockMap.lowest(self, count: Size) -> BlockMap {
  claim every offset in 0..width {
    has_bit(result.bits, offset) == (has_bit(@bits, offset) and @held_before(offset) < count)
  }

  claim result.held_before(width) == min(count, @held_before(width))

  var taken = 0
  for offset in 0..width {
    invariant taken == @held_before(offset) and taken <= count

    if not @has(offset) { continue }
    if taken == count {
      lowest = @before(offset)
      proof part_counts_alike(lowest, self, 0, offset)
      proof rest_holds_nothing(lowest, offset, width)
      return lowest
    }

    taken += 1
  }

  self
}
