import ./geometry { max_coordinate }

// Writes ax + by = c to three places.
fn written(a: Int, b: Int, c: i128, relation: Relation = :on) -> Text {
  DecimalLine.rounded(Line { a, b, c }, 3).text(relation)
}

test "a line is solved for y, unless it's steeper than 45 degrees" {
  expect written(4, 586, 189441) == "y = -0.007x + 323.278"
  expect written(6, 4, -39) == "x = -0.667y - 6.5"
  expect written(1, 1, 4) == "y = -x + 4"
  expect written(10_000, -10_001, 0) == "y = x"
  expect written(10_001, -10_000, 0) == "x = y"
}

test "halves go away from zero, whichever way the line faces" {
  sign = each(1, -1)
  expect written(sign, 16 * sign, sign) == "y = -0.063x + 0.063"
  expect written(-sign, 16 * sign, -sign) == "y = 0.063x - 0.063"
  expect written(sign, 2000 * sign, 19_999 * sign) == "y = -0.001x + 10"
}

test "a term that comes to 0 is left out, and has no sign" {
  expect written(2, 0, 5) == "x = 2.5"
  expect written(-1, 4, 0) == "y = 0.25x"
  expect written(1, 2001, -1000) == "y = -0.5"
  expect written(1000, 4000, -1) == "y = -0.25x"
  expect written(1, 2001, -1) == "y = 0"
  expect written(2001, 1, -1) == "x = 0"
}

test "only a slope loses its 1, and only a fraction its zeros" {
  expect written(3, 2, 3) == "x = -0.667y + 1"
  expect written(10_001, 10_000, -10_001) == "x = -y - 1"
  expect written(0, 1, 1) == "y = 1"
  expect written(0, 1, -1_000_000) == "y = -1000000"
  expect written(-1, 10, 1000) == "y = 0.1x + 100"
}

test "dividing by a negative number turns a side around" {
  expect written(-1, 3, 6, :above) == "y > 0.333x + 2"
  expect written(-1, 3, 6, :below) == "y < 0.333x + 2"
  expect written(1, -3, -6, :above) == "y < 0.333x + 2"
  expect written(-2, 1, 0, :below) == "x > 0.5y"
}

test "the largest numbers keep every digit" {
  far = max_coordinate
  expect written(2, 0, 4 * far - 1) == "x = 1999999999999999999.5"
  expect written(0, 3, -8 * i128(far) * far) == "y = -2666666666666666666666666666666666666.667"
}
