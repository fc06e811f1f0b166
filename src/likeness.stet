// Measures how alike two boundaries split the villages.
part proofs/likeness

import ./packed { Packed, on_both, side_at }
import ./sweep { Side }

// `percent` is rounded down. `compared` is the number of villages that count for both boundaries.
pub data Likeness { percent: Int, compared: Int }

// Only villages that count for both boundaries are compared.
spec fn on_either(one: [Side?], side: Side, other: [Side?], other_side: Side) -> Int {
  range_list(0, one.size).count(
    i => side_at(one, i) is some(a)
      and side_at(other, i) is some(b)
      and (a == side or b == other_side)
  )
}

// Whether two sides have a village in common, and `percent` of those on either are on both.
spec fn sides_match(
  one: [Side?],
  side: Side,
  other: [Side?],
  other_side: Side,
  percent: Int,
) -> Bool {
  common = on_both(one, side, other, other_side)
  common > 0 and 100 * common >= percent * on_either(one, side, other, other_side)
}

pub spec fn are_alike(one: [Side?], other: [Side?], percent: Int) -> Bool {
  (sides_match(one, :first, other, :first, percent)
      and sides_match(one, :second, other, :second, percent))
    or (sides_match(one, :first, other, :second, percent)
      and sides_match(one, :second, other, :first, percent))
}

// The percent of a side that's shared, as if the lines disagreed on one more village.
spec fn side_strength(one: [Side?], side: Side, other: [Side?], other_side: Side) -> Int {
  100 * on_both(one, side, other, other_side) / (on_either(one, side, other, other_side) + 1)
}

pub spec fn strength_of(one: [Side?], other: [Side?]) -> Int {
  opaque
  max(
    min(side_strength(one, :first, other, :first), side_strength(one, :second, other, :second)),
    min(side_strength(one, :first, other, :second), side_strength(one, :second, other, :first)),
  )
}

pub spec fn counted_for_both(one: [Side?], other: [Side?]) -> Int {
  range_list(0, one.size).count(i => side_at(one, i) is not none and side_at(other, i) is not none)
}

// Of the villages that either line puts on a side, the share that both put there. It's taken for
// the side where it's lower, so two lines that cut off different corners aren't alike. Which side
// happens to be first doesn't matter.
pub fn Likeness.of(one: Packed, other: Packed) -> Likeness {
  require one.split.size == other.split.size
  claim every percent in 1..=100 {
    (result.percent >= percent) == are_alike(one.split, other.split, percent)
  }

  claim 0 <= result.percent <= 100 and result.compared == counted_for_both(one.split, other.split)

  tally = Tally.of(one, other)
  proof either_adds_up(one.split, other.split)
  Likeness { percent: tally.percent(doubted: 0), compared: tally.total() }
}

pub type Strength = Int where 0 <= it < 100

// The percent alike, as if the lines disagreed on one more village. That costs a pair little if
// many villages were compared, and a lot if few were.
pub fn strength(one: Packed, other: Packed) -> Strength {
  require one.split.size == other.split.size
  claim result == strength_of(one.split, other.split)

  tally = Tally.of(one, other)
  proof either_adds_up(one.split, other.split)
  spec straight = tally.both_first + tally.both_second
  spec crosswise = tally.only_one + tally.only_other
  proof lower_side_counts(tally.both_first, tally.both_second, crosswise + 1)
  proof lower_side_counts(tally.only_one, tally.only_other, straight + 1)
  tally.percent(doubted: 1)
}

// The villages that count for both boundaries, by which of the two lines put them on the first
// side.
data Tally { both_first: Int, both_second: Int, only_one: Int, only_other: Int }

fn Tally.of(one: Packed, other: Packed) -> Tally {
  Tally {
    both_first: one.count_on(:first, other, :first),
    both_second: one.count_on(:second, other, :second),
    only_one: one.count_on(:first, other, :second),
    only_other: one.count_on(:second, other, :first),
  }
}

fn Tally.total(self) -> Int { @both_first + @both_second + @only_one + @only_other }

// `doubted` is how many more villages the lines are taken to disagree on.
fn Tally.percent(self, doubted: Size) -> Int {
  straight = share(min(@both_first, @both_second), @only_one + @only_other + doubted)
  crosswise = share(min(@only_one, @only_other), @both_first + @both_second + doubted)
  max(straight, crosswise)
}

fn share(agreed: Int, disputed: Int) -> Int {
  require agreed >= 0, disputed >= 0
  claim 0 <= result <= 100
  claim every percent in 1..=100 {
    (result >= percent) == (agreed > 0 and 100 * agreed >= percent * (agreed + disputed))
  }

  if agreed == 0 { 0 } else { 100 * agreed / (agreed + disputed) }
}
