// Splits with a bit for each village, so that two can be compared 64 villages at a time.
part proofs/packed

import ./sweep { Side }

// The side of a line that each village is on, or none for a village that doesn't count.
pub type Split = List<Side?>

// The side that a village is on, if it counts.
pub spec fn side_at(split: [Side?], village: Int) -> Side? {
  if 0 <= village < split.size { split[village] } else { none }
}

pub spec fn on_both(one: [Side?], side: Side, other: [Side?], other_side: Side) -> Int {
  range_list(0, one.size).count(i => side_at(one, i) == side and side_at(other, i) == other_side)
}

const block_size = 64

pub type Packed { pub readonly split: Split, first: List<u64>, second: List<u64> }
  claim are_blocks_of(@first, @split, :first) and are_blocks_of(@second, @split, :second)

pub fn Packed.of(split: Split) -> Packed {
  claim result.split == split

  Packed { split, first: blocks_of(split, :first), second: blocks_of(split, :second) }
}

// How many villages are on `side` of this split and `other_side` of the other.
pub fn Packed.count_on(self, side: Side, other: Packed, other_side: Side) -> Int {
  require @split.size == other.split.size
  claim result == on_both(@split, side, other.split, other_side)

  blocks = if side == :first { @first } else { @second }
  other_blocks = if other_side == :first { other.first } else { other.second }
  var count = 0
  for at, block in blocks {
    invariant count == on_both_before(@split, side, other.split, other_side, block_size * at)

    proof blocks_count_villages(@split, side, other.split, other_side, block_size * at, block_size)
    count += (block & other_blocks[at]).count_ones()
  }

  count
}

fn blocks_of(split: [Side?], side: Side) -> List<u64> {
  claim are_blocks_of(result, split, side)

  List.filled_by(split.size.ceil_div(block_size), at => block_of(split, side, block_size * at))
}

fn block_of(split: [Side?], side: Side, start: Size) -> u64 {
  claim result == bits_of(split, side, start, block_size)

  var block: u64 = 0
  for done in 0..block_size {
    block = with_bit(block, start + done < split.size and split[start + done] == side)
  }

  block
}

fn with_bit(block: u64, is_set: Bool) -> u64 {
  (block <<% 1) | if is_set { 1 } else { 0 }
}
