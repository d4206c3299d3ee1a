fn BlockMap.offsets(self) -> List<Int> { List.filled_by(width, i => i).filter(i => @has(i)) }

// It's missing blocks 0, 3, 4 and 6, and all from 8 on.
const patchy = BlockMap { bits: 0b1010_0110 }
const fullest = BlockMap { bits: u64.max_value() - 1 }

expect patchy.offsets() == [1, 2, 5, 7]
expect (patchy.size(), fullest.size(), BlockMap {}.size()) == (4, 63, 0)
expect [-1, 0, 2, 3, 8, 1000].map(end => patchy.count_before(end)) == [0, 0, 1, 2, 4, 4]
expect patchy.ends_by(8) and not patchy.ends_by(7) and fullest.ends_by(64)

test "a block that closes a gap moves it past all the blocks that were held behind it" {
  expect List.filled_by(6, count => patchy.gap_after(count)) == [0, 3, 4, 6, 8, 9]
  expect patchy.past(3).offsets() == [2, 4] and patchy.past(8).is_empty()
  expect fullest.gap_after(1) == 64 and fullest.past(64).is_empty()
}

test "keeping the lowest blocks drops just the highest" (map: BlockMap, count: u8) {
  expect map.lowest(count).offsets() == map.offsets().first_items(count)
}
