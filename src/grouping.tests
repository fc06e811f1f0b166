import ./likeness { likeness_of, split }

fn name(thing: Str, word: Str) -> Name { Name { thing, labels: [word], sides: [[word]] } }

// Groups splits whose names are in the same order as they are.
fn groups_in_order(splits: [Split], threshold: Percent) -> List<Group> {
  names = List.filled_by(splits.size, index => name(index.zero_pad(9), ""))
  groups_of(splits, names, threshold)
}

fn members(pictures: [Str], threshold: Percent) -> List<List<Int>> {
  groups_in_order(pictures.map(picture => split(picture)), threshold).map(group => group.members)
}

test "a fan of lines isn't chained into one group" {
  expect members(["<<<<>>>>>>", "<<<<<>>>>>", "<<<<<<>>>>"], 80) == [[0, 1]]
  expect members(["<<<<>>>>>>", "<<<<<>>>>>", "<<<<<<>>>>"], 66) == [[0, 1, 2]]
}

test "the closest lines are grouped first" {
  fan = ["<<<<<<<<>>>>>>>>>>>>", "<<<<<<<<<<>>>>>>>>>>", "<<<<<<<<<<<>>>>>>>>>"]
  expect members(fan, 80) == [[1, 2]]
}

test "a tie goes to the pair whose earlier name comes first, and then whose later one does" {
  fan = [split("<<<<>>>>>>"), split("<<<<<>>>>>"), split("<<<<<<>>>>")]
  (first, second) = each(
    (name("hay", "z"), name("hay rick", "a")),
    (name("hay", "Z"), name("hay", "a")),
    (name("\u{ff41}", "a"), name("\u{1d51e}", "a")),
  )
  middle = name(each("A", "\u{10ffff}"), "a")
  expect groups_of(fan, [first, middle, second], 80).map(group => group.members) == [[0, 1]]
  expect groups_of(fan, [second, middle, first], 80).map(group => group.members) == [[1, 2]]
}

test "a group has the figures of its weakest pairs" {
  expect groups_in_order([split("<<<<<>>>>>"), split("<<<<>>>>>>"), split("..<<<>>>>>")], 50)
    == [Group { members: [0, 1, 2], weakest: Likeness { percent: 66, compared: 8 } }]
}

type Place = Int where 0 <= it <= 12

test "groups are alike within, and none could be joined" (cuts: List<Place>, threshold: Percent) {
  splits = cuts.map(cut => split("<".repeat(cut) + ">".repeat(12 - cut)))
  var all = groups_in_order(splits, threshold).map(group => group.members)
  for index in 0..splits.size {
    if not all.any(group => group.has(index)) { all.push([index]) }
  }

  expect all.sum(group => group.size) == splits.size
  for i, one in all {
    for j, other in all {
      expect (i == j) == one.all(
        a => other.all(b => a == b or likeness_of(splits[a], splits[b]).percent >= threshold)
      )
    }
  }
}
