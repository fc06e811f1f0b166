// Lemmas about likeness, and what stays true as groups are joined.
part of grouping

proof fn either_adds_up(one: [Side?], other: [Side?]) {
  spec ff = on_both(one, :first, other, :first)
  spec fs = on_both(one, :first, other, :second)
  spec sf = on_both(one, :second, other, :first)
  spec ss = on_both(one, :second, other, :second)
  claim on_either(one, :first, other, :first) == ff + fs + sf
  claim on_either(one, :second, other, :second) == ss + fs + sf
  claim on_either(one, :first, other, :second) == fs + ff + ss
  claim on_either(one, :second, other, :first) == sf + ff + ss
  claim answered_both(one, other) == ff + fs + sf + ss
}

proof fn likeness_is_mutual(one: [Side?], other: [Side?], percent: Int) {
  require one.size == other.size
  claim are_alike(one, other, percent) == are_alike(other, one, percent)
  claim answered_both(one, other) == answered_both(other, one)

  either_adds_up(one, other)
  either_adds_up(other, one)
  prove on_both(one, :first, other, :first) == on_both(other, :first, one, :first)
  prove on_both(one, :first, other, :second) == on_both(other, :second, one, :first)
  prove on_both(one, :second, other, :first) == on_both(other, :first, one, :second)
  prove on_both(one, :second, other, :second) == on_both(other, :second, one, :second)
}

proof fn alike_lines_part_villages(one: [Side?], other: [Side?], percent: Int) {
  require are_alike(one, other, percent)
  claim one.has(:first) and one.has(:second)
}

spec fn is_square(likenesses: [List<Likeness>]) -> Bool {
  every row in likenesses { row.size == likenesses.size }
}

spec fn are_close(likenesses: [List<Likeness>], a: Int, b: Int, threshold: Int) -> Bool {
  likenesses.get(min(a, b)) is some(row)
    and row.get(max(a, b)) is some(found)
    and found.percent >= threshold
}

// Whether every close pair that comes before (one, other) is listed.
spec fn has_pairs_before(
  pairs: [(Int, Int)],
  likenesses: [List<Likeness>],
  threshold: Int,
  one: Int,
  other: Int,
) -> Bool {
  every b in 0..likenesses.size {
    every a in 0..b {
      if (a < one or (a == one and b < other)) and are_close(likenesses, a, b, threshold) {
        pairs.has((a, b))
      }
    }
  }
}

// Whether two splits have one leader, or a pair that isn't alike keeps their groups apart.
spec fn is_settled(
  leaders: [Int],
  likenesses: [List<Likeness>],
  threshold: Int,
  one: Int,
  other: Int,
) -> Bool {
  leaders.get(one) == leaders.get(other) or any a in 0..leaders.size {
    any b in 0..leaders.size {
      leaders[a] == leaders.get(one)
        and leaders[b] == leaders.get(other)
        and not are_close(likenesses, a, b, threshold)
    }
  }
}

// Whether a group has just the splits that have one leader.
spec fn is_led(group: Group, leaders: [Int]) -> Bool {
  group.members.size >= 2
    and (every a in group.members { 0 <= a < leaders.size })
    and every a in group.members {
      every b in 0..leaders.size { group.members.has(b) == (leaders[a] == leaders[b]) }
    }
}

proof fn settled_groups_are_complete(
  groups: [Group],
  splits: [Split],
  leaders: [Int],
  likenesses: [List<Likeness>],
  threshold: Int,
) {
  require leaders.size == splits.size, every split in splits { split.size == splits[0].size }
  require every b in 0..splits.size {
    every a in 0..b {
      are_close(likenesses, a, b, threshold) == are_alike(splits[a], splits[b], threshold)
    }
  }

  require every a in 0..splits.size {
    every b in 0..splits.size { are_together(groups, a, b) == (leaders[a] == leaders[b]) }
  }

  require every b in 0..splits.size {
    every a in 0..b { is_settled(leaders, likenesses, threshold, a, b) }
  }

  claim are_complete(groups, splits, threshold)

  prove every a in 0..splits.size {
    every b in 0..splits.size {
      a == b or are_close(likenesses, a, b, threshold) == are_alike(splits[a], splits[b], threshold)
    }
  } by {
    likeness_is_mutual(splits[a], splits[b], threshold)
  }
}

// A group's figures

spec fn is_table_of(likenesses: [List<Likeness>], splits: [Split]) -> Bool {
  likenesses.size == splits.size and is_square(likenesses) and every a, row in likenesses {
    every b, found in row {
      0 <= found.percent <= 100
        and found.compared == answered_both(splits[a], splits[b])
        and every percent in 1..=100 {
          (found.percent >= percent) == are_alike(splits[a], splits[b], percent)
        }
    }
  }
}

spec fn is_at_most(lowest: Likeness, found: Likeness) -> Bool {
  lowest.percent <= found.percent and lowest.compared <= found.compared
}

spec fn entry(likenesses: [List<Likeness>], a: Int, b: Int) -> Likeness? {
  (try likenesses.get(a)).get(b)
}

// Whether each figure is that of some two members.
spec fn is_reached(lowest: Likeness, likenesses: [List<Likeness>], members: [Int]) -> Bool {
  (any a in members {
    any b in members {
      a != b and entry(likenesses, a, b)?.percent == lowest.percent
    }
  })
    and any a in members {
      any b in members {
        a != b and entry(likenesses, a, b)?.compared == lowest.compared
      }
    }
}

proof fn table_is_mutual(likenesses: [List<Likeness>], splits: [Split], a: Int, b: Int) {
  require is_table_of(likenesses, splits), 0 <= a < splits.size, 0 <= b < splits.size
  require splits[a].size == splits[b].size
  claim likenesses[a][b] == likenesses[b][a]

  likeness_is_mutual(splits[a], splits[b], likenesses[a][b].percent)
  likeness_is_mutual(splits[a], splits[b], likenesses[b][a].percent)
}

proof fn lowest_figures_are_right(
  group: Group,
  splits: [Split],
  likenesses: [List<Likeness>],
  threshold: Int,
) {
  require is_table_of(likenesses, splits), every split in splits { split.size == splits[0].size }
  require group.is_drawn_from(splits), threshold >= 1
  require every a in group.members {
    every b in group.members { a >= b or likenesses[a][b].percent >= threshold }
  }

  require is_reached(group.weakest, likenesses, group.members)
  require every at, one in group.members {
    every other in group.members[..at] { is_at_most(group.weakest, likenesses[one][other]) }
  }

  claim threshold <= group.weakest.percent <= 100
  claim group.has_right_figures(splits)

  prove every a in group.members {
    every b in group.members {
      a == b
        or (is_at_most(group.weakest, likenesses[a][b]) and likenesses[a][b].percent >= threshold)
    }
  } by {
    table_is_mutual(likenesses, splits, a, b)
  }
}
