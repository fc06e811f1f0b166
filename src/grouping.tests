// "<" and ">" are the two sides, and "." is a village that doesn't count.
fn split(picture: Str) -> Split {
  picture.bytes.map(mark => match mark {
    '<' => some(Side.first)
    '>' => some(Side.second)
    else => none
  })
}

fn likeness_of(one: Split, other: Split) -> Likeness { likeness(Packed.of(one), Packed.of(other)) }

fn percent(one: Str, other: Str) -> Int { likeness_of(split(one), split(other)).percent }

fn name(thing: Str, word: Str) -> Name { Name { thing, labels: [word], sides: [[word]] } }

// Groups splits whose names are in the same order as they are.
fn groups_in_order(splits: [Split], threshold: Percent) -> List<Group> {
  names = List.filled_by(splits.size, index => name(index.zero_pad(9), ""))
  groups_of(splits, names, threshold)
}

fn members(pictures: [Str], threshold: Percent) -> List<List<Int>> {
  groups_in_order(pictures.map(picture => split(picture)), threshold).map(group => group.members)
}

test "lines are alike whichever side comes first" {
  expect percent("<<>>", "<<>>") == 100
  expect percent("<<>>", ">><<") == 100
  expect percent("<<<<<>>>>>", "<<<<>>>>>>") == 80
  expect percent("<<>>", "<><>") == 33
}

test "lines that cut off different corners aren't alike" {
  expect percent("<>>>>>>>>>>>>>>>>>>>", ">>>>>>>>>>>>>>>>>>><") < 10
}

test "lines that part none of the same villages aren't alike" {
  expect percent("<<<<", "<<<<") == 0
  expect percent("<>..", "..<>") == 0
}

test "a village that doesn't count isn't compared" (pairs: List<(Side?, Side?)>) {
  counted = pairs.filter(pair => pair.0 is not none and pair.1 is not none)
  found = likeness_of(pairs.map(pair => pair.0), pairs.map(pair => pair.1))
  expect found == likeness_of(counted.map(pair => pair.0), counted.map(pair => pair.1))
  expect found.compared == counted.size
}

fn strength_between(one: Str, other: Str) -> Int {
  strength(Packed.of(split(one)), Packed.of(split(other)))
}

test "strength counts one more village against a pair" {
  expect strength_between("<<<<<>>>>>", each("<<<<<<>>>>", ">>>>>><<<<")) == 66
  expect strength_between("<<<<<>>>>>", "....<>....") == 50
  expect strength_between("<<<<<>>>>>", "<<<<<>>>>>") == 83
  expect strength_between("<>..", "..<>") == 0
}

test "a fan of lines isn't chained into one group" {
  expect members(["<<<<>>>>>>", "<<<<<>>>>>", "<<<<<<>>>>"], 80) == [[0, 1]]
  expect members(["<<<<>>>>>>", "<<<<<>>>>>", "<<<<<<>>>>"], 66) == [[0, 1, 2]]
}

test "the closest lines are grouped first" {
  fan = ["<<<<<<<<>>>>>>>>>>>>", "<<<<<<<<<<>>>>>>>>>>", "<<<<<<<<<<<>>>>>>>>>"]
  expect members(fan, 80) == [[1, 2]]
}

test "a tie goes to the pair whose earlier name comes first, and then whose later one does" {
  fan = [split("<<<<>>>>>>"), split("<<<<<>>>>>"), split("<<<<<<>>>>")]
  (first, second) = each(
    (name("hay", "z"), name("hay rick", "a")),
    (name("hay", "Z"), name("hay", "a")),
    (name("\u{ff41}", "a"), name("\u{1d51e}", "a")),
  )
  middle = name(each("A", "\u{10ffff}"), "a")
  expect groups_of(fan, [first, middle, second], 80).map(group => group.members) == [[0, 1]]
  expect groups_of(fan, [second, middle, first], 80).map(group => group.members) == [[1, 2]]
}

test "a group has the figures of its weakest pairs" {
  expect groups_in_order([split("<<<<<>>>>>"), split("<<<<>>>>>>"), split("..<<<>>>>>")], 50)
    == [Group { members: [0, 1, 2], weakest: Likeness { percent: 66, compared: 8 } }]
}

type Place = Int where 0 <= it <= 12

test "groups are alike within, and none could be joined" (cuts: List<Place>, threshold: Percent) {
  splits = cuts.map(cut => split("<".repeat(cut) + ">".repeat(12 - cut)))
  var all = groups_in_order(splits, threshold).map(group => group.members)
  for index in 0..splits.size {
    if not all.any(group => group.has(index)) { all.push([index]) }
  }

  expect all.sum(group => group.size) == splits.size
  for i, one in all {
    for j, other in all {
      expect (i == j) == one.all(
        a => other.all(b => a == b or likeness_of(splits[a], splits[b]).percent >= threshold)
      )
    }
  }
}
