// Lemmas about likeness and strength.
part of likeness

proof fn either_adds_up(one: [Side?], other: [Side?]) {
  spec ff = on_both(one, :first, other, :first)
  spec fs = on_both(one, :first, other, :second)
  spec sf = on_both(one, :second, other, :first)
  spec ss = on_both(one, :second, other, :second)
  claim on_either(one, :first, other, :first) == ff + fs + sf
  claim on_either(one, :second, other, :second) == ss + fs + sf
  claim on_either(one, :first, other, :second) == fs + ff + ss
  claim on_either(one, :second, other, :first) == sf + ff + ss
  claim counted_for_both(one, other) == ff + fs + sf + ss
}

pub proof fn likeness_is_mutual(one: [Side?], other: [Side?], percent: Int) {
  require one.size == other.size
  claim are_alike(one, other, percent) == are_alike(other, one, percent)
  claim counted_for_both(one, other) == counted_for_both(other, one)

  either_adds_up(one, other)
  either_adds_up(other, one)
  prove on_both(one, :first, other, :first) == on_both(other, :first, one, :first)
  prove on_both(one, :first, other, :second) == on_both(other, :second, one, :first)
  prove on_both(one, :second, other, :first) == on_both(other, :first, one, :second)
  prove on_both(one, :second, other, :second) == on_both(other, :second, one, :second)
}

pub proof fn alike_lines_part_villages(one: [Side?], other: [Side?], percent: Int) {
  require are_alike(one, other, percent)
  claim one.has(:first) and one.has(:second)
}

proof fn lower_side_counts(first: Int, second: Int, disputed: Int) {
  require first >= 0, second >= 0, disputed >= 1

  spec fewer = min(first, second)
  claim 100 * fewer / (fewer + disputed)
    == min(100 * first / (first + disputed), 100 * second / (second + disputed))
}
