import ./geometry { max_coordinate }
import ./samples { points }

// Writes ax + by = c, with no village in the way.
fn written(a: Int, b: Int, c: i128, relation: Relation = :on) -> Text {
  DecimalLine.of(Line { a, b, c }, []).text(relation)
}

test "a line is solved for y, unless it's steeper than 45 degrees" {
  expect written(4, 586, 189441) == "y = -0.007x + 323.278"
  expect written(6, 4, -39) == "x = -0.667y - 6.5"
  expect written(1, 1, 4) == "y = -x + 4"
  expect written(10_000, -10_001, 0) == "y = x"
  expect written(10_001, -10_000, 0) == "x = y"
}

test "halves go away from zero, whichever way the line faces" {
  sign = each(1, -1)
  expect written(sign, 16 * sign, sign) == "y = -0.063x + 0.063"
  expect written(-sign, 16 * sign, -sign) == "y = 0.063x - 0.063"
  expect written(sign, 2000 * sign, 19_999 * sign) == "y = -0.001x + 10"
}

test "a term that comes to 0 is left out, and has no sign" {
  expect written(2, 0, 5) == "x = 2.5"
  expect written(-1, 4, 0) == "y = 0.25x"
  expect written(1, 2001, -1000) == "y = -0.5"
  expect written(1000, 4000, -1) == "y = -0.25x"
  expect written(1, 2001, -1) == "y = 0"
  expect written(2001, 1, -1) == "x = 0"
}

test "only a slope loses its 1, and only a fraction its zeros" {
  expect written(3, 2, 3) == "x = -0.667y + 1"
  expect written(10_001, 10_000, -10_001) == "x = -y - 1"
  expect written(0, 1, 1) == "y = 1"
  expect written(0, 1, -1_000_000) == "y = -1000000"
  expect written(-1, 10, 1000) == "y = 0.1x + 100"
}

test "dividing by a negative number turns a side around" {
  expect written(-1, 3, 6, :above) == "y > 0.333x + 2"
  expect written(-1, 3, 6, :below) == "y < 0.333x + 2"
  expect written(1, -3, -6, :above) == "y < 0.333x + 2"
  expect written(-2, 1, 0, :below) == "x > 0.5y"
}

test "the largest numbers keep every digit" {
  far = max_coordinate
  expect written(2, 0, 4 * far - 1) == "x = 1999999999999999999.5"
  expect written(0, 3, -8 * i128(far) * far) == "y = -2666666666666666666666666666666666666.667"
}

fn written_among(line: Line, villages: [(Int, Int)]) -> Text {
  DecimalLine.of(each(line, line.flipped()), points(villages)).text(:on)
}

test "a line takes more places if three would move it across a village" {
  line = Line { a: 4, b: 586, c: 189441 }
  expect written_among(line, [(0, 323), (0, 324), (600, 319), (600, 320)])
    == "y = -0.007x + 323.278"
  expect written_among(line, [(0, 323), (625, 319)]) == "y = -0.0068x + 323.2782"
  expect written_among(Line { a: 586, b: 4, c: 189441 }, [(319, 625)]) == "x = -0.0068y + 323.2782"
}

test "a line takes more places if three would move it by more than half a unit" {
  sign = each(1, -1)
  shallow = Line { a: -1, b: 3, c: 0 }
  expect written_among(shallow, [(1500 * sign, 0)]) == "y = 0.333x"
  expect written_among(shallow, [(1501 * sign, 0)]) == "y = 0.3333x"
  expect written_among(shallow, [(0, 1501 * sign)]) == "y = 0.333x"

  steep = Line { a: 3, b: -1, c: 0 }
  expect written_among(steep, [(0, 1500 * sign)]) == "x = 0.333y"
  expect written_among(steep, [(0, 1501 * sign)]) == "x = 0.3333y"
  expect written_among(steep, [(1501 * sign, 0)]) == "x = 0.333y"
}

test "a line isn't rounded onto a village" {
  expect written_among(Line { a: -1, b: 3000, c: 0 }, [(each(-1, 1), 0)]) == "y = 0.0003x"
}

test "a line can pass a village by a hair, at the edge of the grid" {
  far = max_coordinate
  line = Line { a: -far, b: 3 * far + 1, c: 0 }
  expect written_among(line, [(far - 1, far / 3)]) == "y = 0.333333333333333333x"
  expect written_among(line, [(far - 1, far / 3), (far - 1, far / 3 - 1)])
    == "y = 0.333333333333333333x"

  // These are Fibonacci numbers, which put each village within 10^-17 of the line.
  golden = Line { a: -1779979416004714189, b: 2880067194370816120, c: 0 }
  expect written_among(golden, [
    (679891637638612258, 420196140727489673),
    (420196140727489673, 259695496911122585),
  ]) == "y = 0.61803398874989484820458683436563812x"
}
