import ./packed { Split }

// "<" and ">" are the two sides, and "." is a village that doesn't count.
pub fn split(picture: Str) -> Split {
  picture.bytes.map(mark => match mark {
    '<' => some(Side.first)
    '>' => some(Side.second)
    else => none
  })
}

pub fn likeness_of(one: Split, other: Split) -> Likeness {
  Likeness.of(Packed.of(one), Packed.of(other))
}

fn percent(one: Str, other: Str) -> Int { likeness_of(split(one), split(other)).percent }

test "lines are alike whichever side comes first" {
  expect percent("<<>>", "<<>>") == 100
  expect percent("<<>>", ">><<") == 100
  expect percent("<<<<<>>>>>", "<<<<>>>>>>") == 80
  expect percent("<<>>", "<><>") == 33
}

test "lines that cut off different corners aren't alike" {
  expect percent("<>>>>>>>>>>>>>>>>>>>", ">>>>>>>>>>>>>>>>>>><") < 10
}

test "lines that part none of the same villages aren't alike" {
  expect percent("<<<<", "<<<<") == 0
  expect percent("<>..", "..<>") == 0
}

test "a village that doesn't count isn't compared" (pairs: List<(Side?, Side?)>) {
  counted = pairs.filter(pair => pair.0 is not none and pair.1 is not none)
  found = likeness_of(pairs.map(pair => pair.0), pairs.map(pair => pair.1))
  expect found == likeness_of(counted.map(pair => pair.0), counted.map(pair => pair.1))
  expect found.compared == counted.size
}

fn strength_between(one: Str, other: Str) -> Int {
  strength(Packed.of(split(one)), Packed.of(split(other)))
}

test "strength counts one more village against a pair" {
  expect strength_between("<<<<<>>>>>", each("<<<<<<>>>>", ">>>>>><<<<")) == 66
  expect strength_between("<<<<<>>>>>", "....<>....") == 50
  expect strength_between("<<<<<>>>>>", "<<<<<>>>>>") == 83
  expect strength_between("<>..", "..<>") == 0
}
