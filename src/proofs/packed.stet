// What a split's blocks hold, and why counting their bits counts villages.
part of packed

// Has a bit for each of `count` villages from `start` on, with the last one's lowest.
spec fn bits_of(split: [Side?], side: Side, start: Int, count: Int) -> u64 {
  if count <= 0 { return 0 }
  with_bit(bits_of(split, side, start, count - 1), side_at(split, start + count - 1) == side)
}

spec fn are_blocks_of(blocks: [u64], split: [Side?], side: Side) -> Bool {
  blocks.size == split.size.ceil_div(block_size)
    and every at, block in blocks { block == bits_of(split, side, block_size * at, block_size) }
}

spec fn on_both_before(
  one: [Side?],
  side: Side,
  other: [Side?],
  other_side: Side,
  end: Int,
) -> Int {
  range_list(0, end).count(i => side_at(one, i) == side and side_at(other, i) == other_side)
}

// The bits that two blocks share are the villages that are on both sides.
proof fn blocks_count_villages(
  one: [Side?],
  side: Side,
  other: [Side?],
  other_side: Side,
  start: Int,
  count: Int,
) {
  require start >= 0, 0 <= count <= block_size

  spec shared = bits_of(one, side, start, count) & bits_of(other, other_side, start, count)
  claim count == block_size or shared >> count == 0
  claim on_both_before(one, side, other, other_side, start + count)
    == on_both_before(one, side, other, other_side, start) + shared.count_ones()

  if count > 0 {
    blocks_count_villages(one, side, other, other_side, start, count - 1)
    one_more_bit(
      bits_of(one, side, start, count - 1),
      side_at(one, start + count - 1) == side,
      bits_of(other, other_side, start, count - 1),
      side_at(other, start + count - 1) == other_side,
      count - 1,
    )
  }
}

proof fn one_more_bit(one: u64, is_set: Bool, other: u64, is_other_set: Bool, used: Int) {
  require 0 <= used < block_size, (one & other) >> used == 0

  spec shared = with_bit(one, is_set) & with_bit(other, is_other_set)
  claim used + 1 == block_size or shared >> (used + 1) == 0
  claim shared.count_ones() == (one & other).count_ones() + Int(is_set and is_other_set)
}
