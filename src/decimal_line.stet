// Lines as y = mx + k or x = my + k, with m and k in decimals. These are only for writing.
//
// `across` is the coordinate that a line is solved for, and `along` is the other. Their factors are
// their coefficients in the exact line, ax + by = c.
part proofs/decimal_line

import big { Integer }
import ./geometry { Point, max_coordinate }
import ./line { Line, Relation }

const usual_places = 3

// No line needs more, however near it a point of the grid is. Only the proof uses this.
const enough_places = 37

// m and k are counted in units of the last place, which can outgrow an i128.
pub type DecimalLine {
  is_steep: Bool,     // Whether it's x = my + k.
  is_backward: Bool,  // Whether "above" is where y < mx + k, or x < my + k.
  pub readonly places: Size,
  slope: Integer,
  intercept: Integer,
}

// Whether `units` is dividend / divisor to this many places, with halves going away from zero.
spec fn is_rounded(units: Int, dividend: Int, divisor: Int, places: Int) -> Bool {
  exact = dividend * big.power(10, places)
  excess = if exact < 0 { exact - units * divisor } else { units * divisor - exact }
  -divisor.abs() < 2 * excess <= divisor.abs()
}

// Whether this is ax + by = c solved for y, or for x if that's steeper than 45°, and then rounded.
pub spec fn DecimalLine.is_rounding_of(self, line: Line) -> Bool {
  (across_factor, along_factor) = if @is_steep { (line.a, line.b) } else { (line.b, line.a) }
  @is_steep == (line.a.abs() > line.b.abs())
    and @is_backward == (across_factor < 0)
    and is_rounded(@slope.value(), -along_factor, across_factor, @places)
    and is_rounded(@intercept.value(), line.c, across_factor, @places)
}

// Positive on the side that's written for "above", negative on the other, and zero on the line.
pub spec fn DecimalLine.height(self, point: Point) -> Int {
  (across, along) = if @is_steep { (point.x, point.y) } else { (point.y, point.x) }
  surplus = big.power(10, @places) * across - (@slope.value() * along + @intercept.value())
  if @is_backward { -surplus } else { surplus }
}

// Whether a point is on the same side of both lines, and on neither.
pub spec fn DecimalLine.keeps_side(self, line: Line, point: Point) -> Bool {
  exact = line.a * point.x + line.b * point.y - line.c
  (exact > 0 and @height(point) > 0) or (exact < 0 and @height(point) < 0)
}

// Whether the two lines' y are at most half a unit apart at a point's x, or for a steep line, their
// x at its y. Both are scaled by `across_factor` and `one`, to keep them whole.
pub spec fn DecimalLine.stays_near(self, line: Line, point: Point) -> Bool {
  (across_factor, along_factor, along) = if @is_steep {
    (line.a, line.b, point.y)
  } else {
    (line.b, line.a, point.x)
  }

  one = big.power(10, @places)
  written = across_factor * (@slope.value() * along + @intercept.value())
  exact = one * (line.c - along_factor * along)
  -across_factor.abs() * one <= 2 * (written - exact) <= across_factor.abs() * one
}

// Whether this can stand for the exact line, as far as one point can tell.
pub spec fn DecimalLine.is_true_at(self, line: Line, point: Point) -> Bool {
  @keeps_side(line, point) and @stays_near(line, point)
}

// Rounding moves a line, so this takes more than the usual places if one of the points would end up
// on the line or across it, or if the line would move by more than half a unit at one of them.
pub fn DecimalLine.of(line: Line, points: [Point]) -> DecimalLine {
  require line.a != 0 or line.b != 0
  require points.all(point => line.height(point) != 0)
  claim terminates
  claim result.is_rounding_of(line)
  claim every point in points { result.is_true_at(line, point) }

  // It has three places, or else the fewest that will do.
  claim result.places >= 3 and every fewer in 3..result.places {
    any point in points { not DecimalLine.rounded(line, fewer).is_true_at(line, point) }
  }

  var places: Size = usual_places
  loop {
    decreases enough_places - places

    candidate = DecimalLine.rounded(line, places)
    if candidate.is_true_at_all(line, points) { return candidate }

    prove if places == enough_places {
      every point in points { candidate.is_true_at(line, point) }
    } by {
      prove every point in points { candidate.is_true_at(line, point) } by {
        enough_places_will_do(candidate, line, point)
      }
    }

    places += 1
  }
}

// This and the two checks below are the code for the spec functions that they're named after. They
// share no code with them, so that one slip can't change both.
fn DecimalLine.is_true_at_all(self, line: Line, points: [Point]) -> Bool {
  proved require every point in points { line.height(point) != 0 }
  claim result == every point in points { @is_true_at(line, point) }

  one = units_in_one(@places)
  points.all(point => @check_keeps_side(line, point, one) and @check_stays_near(line, point, one))
}

fn DecimalLine.check_keeps_side(self, line: Line, point: Point, one: Integer) -> Bool {
  proved require line.height(point) != 0, one.value() == big.power(10, @places)
  claim result == @keeps_side(line, point)

  (across, along) = if @is_steep { (point.x, point.y) } else { (point.y, point.x) }
  order = one.mul_int(across).compare(@slope.mul_int(along).add(@intercept))
  (if @is_backward { -order } else { order }) == line.height(point).sign()
}

fn DecimalLine.check_stays_near(self, line: Line, point: Point, one: Integer) -> Bool {
  proved require one.value() == big.power(10, @places)
  claim result == @stays_near(line, point)

  (across_factor, along_factor, along) = if @is_steep {
    (line.a, line.b, point.y)
  } else {
    (line.b, line.a, point.x)
  }

  written = @slope.mul_int(along).add(@intercept).mul_int(across_factor)
  exact = one.mul(Integer.from_i128(line.c - i128(along_factor) * along))
  written.sub(exact).abs().mul_int(2).compare(one.mul_int(across_factor.abs())) <= 0
}

pub fn DecimalLine.rounded(line: Line, places: Size) -> DecimalLine {
  require line.a != 0 or line.b != 0
  claim result.places == places and result.is_rounding_of(line)

  is_steep = line.a.abs() > line.b.abs()
  (across_factor, along_factor) = if is_steep { (line.a, line.b) } else { (line.b, line.a) }
  DecimalLine {
    is_steep,
    is_backward: across_factor < 0,
    places,
    slope: quotient(-along_factor, across_factor, places),
    intercept: quotient(line.c, across_factor, places),
  }
}

fn quotient(dividend: i128, divisor: Int, places: Size) -> Integer {
  require divisor != 0
  claim is_rounded(result.value(), dividend, divisor, places)

  units = Integer.from_i128(dividend).mul(units_in_one(places))
  units.div_rounded(Integer.from_int(divisor), :half_up) else panic("the divisor isn't 0")
}

fn units_in_one(places: Size) -> Integer { Integer.from_int(10).pow(places) }

// Writes the line or one of its sides, as in "y > 0.333x + 2".
pub fn DecimalLine.text(self, relation: Relation) -> Text {
  (across_name, along_name) = if @is_steep { ("x", "y") } else { ("y", "x") }
  sign = if @is_backward { relation.mirrored } else { relation.sign }
  formula = if @slope.is_zero() {
    number(@intercept, @places)
  } else if @intercept.is_zero() {
    @first_term(along_name)
  } else {
    operator = if @intercept.negative { "-" } else { "+" }
    "{@first_term(along_name)} {operator} {number(@intercept.abs(), @places)}"
  }

  "{across_name} {sign} {formula}"
}

fn DecimalLine.first_term(self, along_name: Str) -> Text {
  factor = number(@slope, @places)
  match factor {
    "1" => "{along_name}"
    "-1" => "-{along_name}"
    else => "{factor}{along_name}"
  }
}

fn number(units: Integer, places: Size) -> Text {
  digits = units.magnitude.decimal().pad_start(places + 1, '0')
  point = digits.size - places
  sign = if units.negative { "-" } else { "" }
  "{sign}{digits[..point]}.{digits[point..]}".without_trailing_zeros()
}
